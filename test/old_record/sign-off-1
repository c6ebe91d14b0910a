71f4998ad1bb03059c667d809264c429ead528f7f8bcc5259b1878e81111f69a
{"signer":"ann","version":{"language":"en","races":[{"contest":"SENATE","candidates":["ADAMS","BAKER","CHEN"]},{"contest":"MAYOR","candidates":["DIAZ","EVANS"]},{"contest":"LIBRARY-BOND","candidates":["YES","NO"]}]},"portions":["101-A","104-A"]}
