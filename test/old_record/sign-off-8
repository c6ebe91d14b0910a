1bee336c828057d26f00f9de29015dba58e5fc54ba451b5902f477dab6eff695
{"signer":"ann","version":{"language":"en","races":[{"contest":"SENATE","candidates":["CHEN","ADAMS","BAKER"]}]},"portions":["103-F"]}
