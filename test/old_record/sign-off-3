75386651fe1d404fa7b8d3190a140b0d4f9c7c4463155694dd24569b1ede172f
{"signer":"ann","version":{"language":"en","races":[{"contest":"SENATE","candidates":["ADAMS","BAKER","CHEN"]},{"contest":"LIBRARY-BOND","candidates":["YES","NO"]},{"contest":"ROAD-LEVY","candidates":["YES","NO"]}]},"portions":["101-B"]}
