a8e294669697da8925139b1d7ea3cbd77bbd4f341010eca9d4d4cd5bb76c9a62
{"signer":"ann","version":{"language":"en","races":[{"contest":"SENATE","candidates":["CHEN","ADAMS","BAKER"]},{"contest":"ROAD-LEVY","candidates":["YES","NO"]}]},"portions":["103-A"]}
