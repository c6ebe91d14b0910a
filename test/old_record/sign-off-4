9e17c0d152bdeca57d608ec9d6a8da193fcbbcc3a9633d1ba486f350378b0688
{"signer":"ann","version":{"language":"es","races":[{"contest":"SENATE","candidates":["ADAMS","BAKER","CHEN"]},{"contest":"LIBRARY-BOND","candidates":["YES","NO"]},{"contest":"ROAD-LEVY","candidates":["YES","NO"]}]},"portions":["101-B"]}
