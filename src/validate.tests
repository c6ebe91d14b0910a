import json
import ./election { Scheme }
import ./sample

// Makes a change to the sample election, and returns what's then wrong with it.
fn mistake_after(change: fn(edit Election)) -> Text {
  var election = sample.alder()
  change(edit election)
  check_declarations(election) catch mistake { return mistake.message }
  "nothing"
}

expect mistake_after(_ => {}) == "nothing"

test "a code can't be used twice" {
  expect mistake_after(e => e.languages.push("en")) == "the election lists language en twice"
  expect mistake_after(e => e.districts.push("CITY")) == "the election lists district CITY twice"
  expect mistake_after(e => e.precincts.push("101")) == "the election lists precinct 101 twice"
  expect mistake_after(e => e.portions[1].code = "101-A")
    == "the election lists portion 101-A twice"
  expect mistake_after(e => e.contests[1].code = "SENATE")
    == "the election lists contest SENATE twice"
  expect mistake_after(e => e.contests[0].candidates.push("ADAMS"))
    == "contest SENATE lists candidate ADAMS twice"
  expect mistake_after(e => e.portions[0].languages.push("en"))
    == "portion 101-A lists language en twice"
}

test "a misspelled code is refused" {
  expect mistake_after(e => e.portions[0].precinct = "1O1")
    == "portion 101-A names precinct 1O1, which isn't declared"
  expect mistake_after(e => e.portions[0].languages.push("EN"))
    == "portion 101-A names language EN, which isn't declared"
  expect mistake_after(e => e.portions[0].districts.push("CTY"))
    == "portion 101-A names district CTY, which isn't declared"
  expect mistake_after(e => e.contests[1].districts.push("CTY"))
    == "contest MAYOR names district CTY, which isn't declared"
  expect mistake_after(e => e.contests[1].except.push("CTY"))
    == "contest MAYOR names district CTY, which isn't declared"
  expect mistake_after(e => e.portions[0].electorate = "residents")
    == "portion 101-A names electorate residents, which isn't declared"
  expect mistake_after(e => e.contests[1].open_to.push("federal"))
    == "contest MAYOR names electorate federal, which isn't declared"
}

test "every portion and every contest has to be printed somewhere" {
  expect mistake_after(e => e.portions[0].languages.clear()) == "portion 101-A has no language"
  expect mistake_after(e => e.contests[1].districts.clear())
    == "contest MAYOR is on nobody's ballot"
}

test "each portion has to be in just one of the districts that its contests rotate by" {
  expect mistake_after(e => e.rotation = :by_district(["EAST", "WEST"])) == "nothing"
  expect mistake_after(e => e.contests[1].rotation = :by_district(["EAST"])) == "nothing"
  expect mistake_after(e => e.rotation = :by_district(["EAST"]))
    == "portion 103-A is in 0 of the districts that SENATE rotates by"
  expect mistake_after(e => e.rotation = :by_district(["EAST", "WEST", "CITY"]))
    == "portion 101-A is in 2 of the districts that SENATE rotates by"
  expect mistake_after(e => e.rotation = :by_district(["EAST", "WSET"]))
    == "the election's rotation names district WSET, which isn't declared"
  expect mistake_after(e => e.contests[0].rotation = :by_district(["EAST", "WSET"]))
    == "the rotation of contest SENATE names district WSET, which isn't declared"
}

test "the jurisdiction's rotation is checked even if every contest has its own" {
  for (district, mistake) in [
    ("WEST", "nothing"),
    ("WSET", "the election's rotation names district WSET, which isn't declared"),
    ("EAST", "the election's rotation lists district EAST twice"),
  ] {
    expect mistake == mistake_after(e => {
      for edit contest in e.contests { contest.rotation = :fixed }
      e.rotation = :by_district(["EAST", Code(district)])
    })
  }
}

fn is_accepted(text: Str) -> Bool {
  check_declarations(json.decode_strict<Election>(text)) catch Mistake { .. } { return false }
  true
}

// This goes by the file's text, and so knows nothing of which fields are checked. The sample uses
// each code that it declares.
test "a declared code can't be misspelled or repeated, anywhere in the file" {
  var election = sample.alder()
  schemes: List<Scheme> = [:fixed, :by_district(["EAST", "WEST"])]
  election.rotation = schemes[each(0, 1)]
  own = schemes.get(each(0, 1, 2))
  for edit contest in election.contests { contest.rotation = own }
  text = json.encode(election)
  expect is_accepted(text)

  declared = election.languages + election.electorates + election.districts + election.precincts
  for code in declared {
    quoted = "\"{code}\""
    for at in 0..text.size {
      rest = text[at..].strip_prefix(quoted) else continue
      expect not is_accepted("{text[..at]}\"TYPO\"{rest}")
      is_in_list = not text[..at].ends_with(":")
      if is_in_list {
        expect not is_accepted("{text[..at]}{quoted},{quoted}{rest}")
      }
    }
  }
}

test "a repeated or undeclared code is reported ahead of voters who have no ballot" {
  var election = sample.alder()
  if each(true, false) {
    election.precincts.insert(0, "100")
    expect checked_catalog(election) fails Mistake { message: "precinct 100 has no portion" }
  } else {
    election.portions[0].districts.clear()
    expect checked_catalog(election) fails Mistake { message: "portion 101-A has no contests" }
  }

  election.contests[3].candidates.push("NO")
  expect checked_catalog(election) fails Mistake {
    message: "contest ROAD-LEVY lists candidate NO twice",
  }

  election.contests[3].except.push("CTY")
  expect checked_catalog(election) fails Mistake {
    message: "contest ROAD-LEVY names district CTY, which isn't declared",
  }
}
