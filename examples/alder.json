{
  "name": "Alder County General Election",
  "languages": ["en", "es"],
  "districts": ["COUNTY", "CITY", "SCHOOL", "EAST", "WEST"],
  "precincts": ["101", "102", "103", "104"],
  "portions": [
    {"code": "101-A", "precinct": "101", "languages": ["en", "es"],
     "districts": ["COUNTY", "EAST", "CITY", "SCHOOL"]},
    {"code": "101-B", "precinct": "101", "languages": ["en", "es"],
     "districts": ["COUNTY", "EAST", "SCHOOL"]},
    {"code": "102-A", "precinct": "102", "languages": ["en"],
     "districts": ["COUNTY", "EAST", "CITY"]},
    {"code": "103-A", "precinct": "103", "languages": ["en", "es"],
     "districts": ["COUNTY", "WEST"]},
    {"code": "104-A", "precinct": "104", "languages": ["en"],
     "districts": ["COUNTY", "EAST", "CITY", "SCHOOL"]}
  ],
  "contests": [
    {"code": "SENATE", "districts": ["COUNTY"],
     "candidates": ["ADAMS", "BAKER", "CHEN"]},
    {"code": "MAYOR", "districts": ["CITY"],
     "candidates": ["DIAZ", "EVANS"]},
    {"code": "LIBRARY-BOND", "districts": ["CITY", "SCHOOL"],
     "candidates": ["YES", "NO"]}
  ]
}
