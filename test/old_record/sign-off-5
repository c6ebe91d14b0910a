0ae15fbecc6e9256a43fe5b83ca96357e77644ac98267357899e4852f95db163
{"signer":"ann","version":{"language":"en","races":[{"contest":"SENATE","candidates":["BAKER","CHEN","ADAMS"]},{"contest":"MAYOR","candidates":["EVANS","DIAZ"]},{"contest":"LIBRARY-BOND","candidates":["YES","NO"]}]},"portions":["102-A"]}
