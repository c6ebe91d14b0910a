831bd0f1bd9c29517331aca138639ee48030f9b5b5ea39730b9408185bbbf08e
{"signer":"ann","version":{"language":"es","races":[{"contest":"SENATE","candidates":["CHEN","ADAMS","BAKER"]},{"contest":"ROAD-LEVY","candidates":["YES","NO"]}]},"portions":["103-A"]}
