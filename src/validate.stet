// Finds the mistakes in an election's file. A misspelled district would otherwise leave a contest
// off some ballots, and every proof that lacked it would pass.
import ./election { Code, Contest, Election, Portion }

pub data Mistake { message: Text }

pub Mistake is Shown {
  fn text(self) -> Text { @message }
}

// The codes of one kind that an election declares.
type Declared { kind: Str, codes: Set<Code> }

fn Declared.new(kind: Str, codes: [Code]) -> Declared fails Mistake {
  check_distinct("the election", kind, codes)
  Declared { kind, codes: Set.of(codes) }
}

fn Declared.check(self, owner: Str, used: [Code]) fails Mistake {
  check_distinct(owner, @kind, used)
  if used.first_where(code => not @codes.has(code)) is some(code) {
    fail Mistake { message: "{owner} names {@kind} {code}, which isn't declared" }
  }
}

fn check_distinct(owner: Str, kind: Str, codes: [Code]) fails Mistake {
  claim succeeds == codes.all_distinct(code => code)

  var seen = Set<Code>()
  for code in codes {
    if not seen.add(code) {
      fail Mistake { message: "{owner} lists {kind} {code} twice" }
    }
  }
}

// Fails with the first mistake that it finds.
pub fn check_election(election: Election) fails Mistake {
  claim if succeeds { election.contests.all_distinct(contest => contest.code) }

  languages = Declared("language", election.languages)
  electorates = Declared("electorate", election.electorates)
  districts = Declared("district", election.districts)
  precincts = Declared("precinct", election.precincts)
  check_distinct("the election", "portion", election.portions.map(portion => portion.code))
  check_distinct("the election", "contest", election.contests.map(contest => contest.code))

  for portion in election.portions {
    owner = "portion {portion.code}"
    precincts.check(owner, [portion.precinct])
    electorates.check(owner, [portion.electorate])
    languages.check(owner, portion.languages)
    districts.check(owner, portion.districts)
    if portion.languages.is_empty() { fail Mistake { message: "{owner} has no language" } }
  }

  for contest in election.contests {
    owner = "contest {contest.code}"
    districts.check(owner, contest.districts)
    districts.check(owner, contest.except)
    electorates.check(owner, contest.open_to)
    check_distinct(owner, "candidate", contest.candidates)
    if not election.portions.any(portion => portion.is_entitled_to(contest)) {
      fail Mistake { message: "{owner} is on nobody's ballot" }
    }

    if election.scheme_for(contest) is :by_district(listed) {
      districts.check("the rotation of {owner}", listed)
      check_one_district_each(election.portions, contest, Set.of(listed))
    }
  }
}

// A portion in two of the districts that a contest rotates by would have two orders.
fn check_one_district_each(portions: [Portion], contest: Contest, listed: Set<Code>) fails Mistake {
  for portion in portions {
    if not portion.is_entitled_to(contest) { continue }
    count = portion.districts.count(district => listed.has(district))
    if count != 1 {
      fail Mistake {
        message: "portion {portion.code} is in {count} of the districts that {contest.code} rotates by",
      }
    }
  }
}
