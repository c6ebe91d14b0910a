b2db488e24e6b3fc4e694c615b044abc6e28c13b3ae0b3b97098b86836076180
{"signer":"ann","version":{"language":"es","races":[{"contest":"SENATE","candidates":["ADAMS","BAKER","CHEN"]},{"contest":"MAYOR","candidates":["DIAZ","EVANS"]},{"contest":"LIBRARY-BOND","candidates":["YES","NO"]}]},"portions":["101-A"]}
