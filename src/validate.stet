// Finds the mistakes in an election's file. A misspelled district would otherwise leave a contest
// off some ballots, and every proof that lacked it would pass.
import system
import ./election { Code, Contest, Election, Portion }

pub data Mistake { message: Text }

pub Mistake is Shown {
  fn text(self) -> LogLine { system.unquoted_line(@message) }
}

// A mistake that would leave some voters without a ballot.
pub type NoBallot =
  | no_portion(precinct: Code)
  | no_contests(portion: Code)
  | no_precincts
  | unused_language(language: Code)

pub NoBallot is Shown {
  fn text(self) -> LogLine {
    match self {
      :no_portion(precinct) => "precinct {precinct} has no portion"
      :no_contests(portion) => "portion {portion} has no contests"
      :no_precincts => "the election has no precincts"
      :unused_language(language) => "language {language} is on nobody's ballot"
    }
  }
}

// Each code is used once, and has been declared.
spec fn are_among(used: [Code], declared: [Code]) -> Bool {
  used.all_distinct(code => code) and every code in used { declared.has(code) }
}

spec fn is_valid_portion(portion: Portion, election: Election) -> Bool {
  election.precincts.has(portion.precinct)
    and election.electorates.has(portion.electorate)
    and are_among(portion.languages, election.languages)
    and are_among(portion.districts, election.districts)
    and portion.languages.size > 0
}

// Each portion that votes in the contest lies in just one of the listed districts.
spec fn are_in_one_each(portions: [Portion], contest: Contest, listed: [Code]) -> Bool {
  every portion in portions {
    not portion.is_entitled_to(contest)
      or portion.districts.count(district => listed.has(district)) == 1
  }
}

spec fn is_valid_contest(contest: Contest, election: Election) -> Bool {
  are_among(contest.districts, election.districts)
    and are_among(contest.except, election.districts)
    and are_among(contest.open_to, election.electorates)
    and contest.candidates.all_distinct(code => code)
    and (any portion in election.portions { portion.is_entitled_to(contest) })
    and if (contest.rotation else election.rotation) is :by_district(listed) {
      are_among(listed, election.districts) and every portion in election.portions {
        not portion.is_entitled_to(contest)
          or portion.districts.count(district => listed.has(district)) == 1
      }
    }
}

pub spec fn is_valid(election: Election) -> Bool {
  election.languages.all_distinct(code => code)
    and election.electorates.all_distinct(code => code)
    and election.districts.all_distinct(code => code)
    and election.precincts.all_distinct(code => code)
    and election.portions.all_distinct(portion => portion.code)
    and election.contests.all_distinct(contest => contest.code)
    and (if election.rotation is :by_district(listed) { are_among(listed, election.districts) })
    and (every portion in election.portions { is_valid_portion(portion, election) })
    and every contest in election.contests { is_valid_contest(contest, election) }
}

// The codes of one kind that an election declares.
type Declared { kind: Str, codes: Set<Code> }

fn Declared.new(kind: Str, codes: [Code]) -> Declared fails Mistake {
  check_distinct("the election", kind, codes)
  Declared { kind, codes: Set.of(codes) }
}

fn Declared.check(self, owner: Str, used: [Code]) fails Mistake {
  check_distinct(owner, @kind, used)
  if used.first_where(code => not @codes.has(code)) is some(code) {
    fail Mistake { message: "{owner} names {@kind} {code}, which isn't declared" }
  }
}

fn check_distinct(owner: Str, kind: Str, codes: [Code]) fails Mistake {
  claim succeeds == codes.all_distinct(code => code)

  var seen = Set<Code>()
  for code in codes {
    if not seen.add(code) {
      fail Mistake { message: "{owner} lists {kind} {code} twice" }
    }
  }
}

// Fails with the first mistake that it finds.
pub fn check_election(election: Election) fails Mistake {
  claim succeeds == is_valid(election)

  languages = Declared("language", election.languages)
  electorates = Declared("electorate", election.electorates)
  districts = Declared("district", election.districts)
  precincts = Declared("precinct", election.precincts)
  check_distinct("the election", "portion", election.portions.map(portion => portion.code))
  check_distinct("the election", "contest", election.contests.map(contest => contest.code))
  if election.rotation is :by_district(listed) {
    districts.check("the election's rotation", listed)
  }

  for portion in election.portions {
    owner = "portion {portion.code}"
    precincts.check(owner, [portion.precinct])
    electorates.check(owner, [portion.electorate])
    languages.check(owner, portion.languages)
    districts.check(owner, portion.districts)
    if portion.languages.is_empty() { fail Mistake { message: "{owner} has no language" } }
  }

  for at, contest in election.contests {
    invariant every checked in election.contests[..at] { is_valid_contest(checked, election) }

    owner = "contest {contest.code}"
    districts.check(owner, contest.districts)
    districts.check(owner, contest.except)
    electorates.check(owner, contest.open_to)
    check_distinct(owner, "candidate", contest.candidates)
    if not election.portions.any(portion => portion.is_entitled_to(contest)) {
      fail Mistake { message: "{owner} is on nobody's ballot" }
    }

    if election.scheme_for(contest) is :by_district(listed) {
      districts.check("the rotation of {owner}", listed)
      check_one_district_each(election.portions, contest, listed)
    }
  }
}

// A portion in two of the districts that a contest rotates by would have two orders.
fn check_one_district_each(portions: [Portion], contest: Contest, listed: [Code]) fails Mistake {
  claim succeeds == are_in_one_each(portions, contest, listed)

  rotating = Set.of(listed)
  for portion in portions {
    if not portion.is_entitled_to(contest) { continue }
    count = portion.districts.count(district => rotating.has(district))
    prove count == portion.districts.count(district => listed.has(district))
    if count != 1 {
      fail Mistake {
        message: "portion {portion.code} is in {count} of the districts that {contest.code} rotates by",
      }
    }
  }
}
