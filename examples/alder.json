{
  "name": "Alder County General Election",
  "languages": ["en", "es"],
  "electorates": ["resident", "federal-only"],
  "districts": ["COUNTY", "CITY", "SCHOOL", "EAST", "WEST"],
  "precincts": ["101", "102", "103", "104"],
  "rotation": "by_precinct",
  "portions": [
    {"code": "101-A", "precinct": "101", "electorate": "resident", "languages": ["en", "es"],
     "districts": ["COUNTY", "EAST", "CITY", "SCHOOL"], "voters": 900},
    {"code": "101-B", "precinct": "101", "electorate": "resident", "languages": ["en", "es"],
     "districts": ["COUNTY", "EAST", "SCHOOL"], "voters": 300},
    {"code": "102-A", "precinct": "102", "electorate": "resident", "languages": ["en"],
     "districts": ["COUNTY", "EAST", "CITY"], "voters": 1500},
    {"code": "103-A", "precinct": "103", "electorate": "resident", "languages": ["en", "es"],
     "districts": ["COUNTY", "WEST"], "voters": 400},
    {"code": "103-F", "precinct": "103", "electorate": "federal-only", "languages": ["en"],
     "districts": ["COUNTY", "WEST"], "voters": 10},
    {"code": "104-A", "precinct": "104", "electorate": "resident", "languages": ["en"],
     "districts": ["COUNTY", "EAST", "CITY", "SCHOOL"], "voters": 700}
  ],
  "contests": [
    {"code": "SENATE", "districts": ["COUNTY"], "open_to": ["resident", "federal-only"],
     "candidates": ["ADAMS", "BAKER", "CHEN"]},
    {"code": "MAYOR", "districts": ["CITY"], "open_to": ["resident"],
     "candidates": ["DIAZ", "EVANS"]},
    {"code": "LIBRARY-BOND", "districts": ["CITY", "SCHOOL"], "open_to": ["resident"],
     "candidates": ["YES", "NO"], "rotation": "fixed"},
    {"code": "ROAD-LEVY", "districts": ["COUNTY"], "except": ["CITY"], "open_to": ["resident"],
     "candidates": ["YES", "NO"], "rotation": "fixed"}
  ]
}
