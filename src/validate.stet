// Finds the mistakes in an election's file. A misspelled district would otherwise leave a contest
// off some ballots, and every proof that lacked it would pass.
import system
import ./ballot
import ./catalog { Catalog }
import ./election { Code, Contest, Election, Portion }
import ./protocol

pub data Mistake { message: Text }

pub Mistake is Shown {
  fn text(self) -> LogLine { system.unquoted_line(@message) }
}

// Makes every check of an election, and fails with the first mistake. The last two are about its
// ballots, which can't be worked out until the first has passed.
pub fn checked_catalog(election: Election) -> Catalog fails Mistake {
  claim if succeeds { is_valid(election) }
  claim if is_valid(election) and Catalog(election) returns derived {
    succeeds == (are_sendable(derived) and covers_everyone(derived, election))
      and if succeeds { identical(result, derived) }
  }

  check_declarations(election)
  catalog = Catalog(election)
  check_proof_sizes(catalog)
  check_coverage(catalog, election)
  catalog
}

// Each code is used once, and has been declared.
spec fn are_among(used: [Code], declared: [Code]) -> Bool {
  used.all_distinct(code => code) and every code in used { declared.has(code) }
}

spec fn is_valid_portion(portion: Portion, election: Election) -> Bool {
  election.precincts.has(portion.precinct)
    and election.electorates.has(portion.electorate)
    and are_among(portion.languages, election.languages)
    and are_among(portion.districts, election.districts)
    and portion.languages.size > 0
}

// Each portion that votes in the contest lies in just one of the listed districts.
spec fn are_in_one_each(portions: [Portion], contest: Contest, listed: [Code]) -> Bool {
  every portion in portions {
    not portion.is_entitled_to(contest)
      or portion.districts.count(district => listed.has(district)) == 1
  }
}

spec fn is_valid_contest(contest: Contest, election: Election) -> Bool {
  are_among(contest.districts, election.districts)
    and are_among(contest.except, election.districts)
    and are_among(contest.open_to, election.electorates)
    and contest.candidates.all_distinct(code => code)
    and (any portion in election.portions { portion.is_entitled_to(contest) })
    and if (contest.rotation else election.rotation) is :by_district(listed) {
      are_among(listed, election.districts) and are_in_one_each(election.portions, contest, listed)
    }
}

pub spec fn is_valid(election: Election) -> Bool {
  election.languages.all_distinct(code => code)
    and election.electorates.all_distinct(code => code)
    and election.districts.all_distinct(code => code)
    and election.precincts.all_distinct(code => code)
    and election.portions.all_distinct(portion => portion.code)
    and election.contests.all_distinct(contest => contest.code)
    and (if election.rotation is :by_district(listed) { are_among(listed, election.districts) })
    and (every portion in election.portions { is_valid_portion(portion, election) })
    and every contest in election.contests { is_valid_contest(contest, election) }
}

// The codes of one kind that an election declares.
type Declared { kind: Str, codes: Set<Code> }

fn Declared.new(kind: Str, codes: [Code]) -> Declared fails Mistake {
  check_distinct("the election", kind, codes)
  Declared { kind, codes: Set.of(codes) }
}

fn Declared.check(self, owner: Str, used: [Code]) fails Mistake {
  check_distinct(owner, @kind, used)
  if used.first_where(code => not @codes.has(code)) is some(code) {
    fail Mistake { message: "{owner} names {@kind} {code}, which isn't declared" }
  }
}

fn check_distinct(owner: Str, kind: Str, codes: [Code]) fails Mistake {
  claim succeeds == codes.all_distinct(code => code)

  var seen = Set<Code>()
  for code in codes {
    if not seen.add(code) {
      fail Mistake { message: "{owner} lists {kind} {code} twice" }
    }
  }
}

// Checks the election's own lists, then each portion, and then each contest.
fn check_declarations(election: Election) fails Mistake {
  claim succeeds == is_valid(election)

  languages = Declared("language", election.languages)
  electorates = Declared("electorate", election.electorates)
  districts = Declared("district", election.districts)
  precincts = Declared("precinct", election.precincts)
  check_distinct("the election", "portion", election.portions.map(portion => portion.code))
  check_distinct("the election", "contest", election.contests.map(contest => contest.code))
  if election.rotation is :by_district(listed) {
    districts.check("the election's rotation", listed)
  }

  for portion in election.portions {
    owner = "portion {portion.code}"
    precincts.check(owner, [portion.precinct])
    electorates.check(owner, [portion.electorate])
    languages.check(owner, portion.languages)
    districts.check(owner, portion.districts)
    if portion.languages.is_empty() { fail Mistake { message: "{owner} has no language" } }
  }

  for at, contest in election.contests {
    invariant every checked in election.contests[..at] { is_valid_contest(checked, election) }

    owner = "contest {contest.code}"
    districts.check(owner, contest.districts)
    districts.check(owner, contest.except)
    electorates.check(owner, contest.open_to)
    check_distinct(owner, "candidate", contest.candidates)
    if not election.portions.any(portion => portion.is_entitled_to(contest)) {
      fail Mistake { message: "{owner} is on nobody's ballot" }
    }

    if election.scheme_for(contest) is :by_district(listed) {
      districts.check("the rotation of {owner}", listed)
      check_one_district_each(election.portions, contest, listed)
    }
  }
}

// A portion in two of the districts that a contest rotates by would have two orders.
fn check_one_district_each(portions: [Portion], contest: Contest, listed: [Code]) fails Mistake {
  claim succeeds == are_in_one_each(portions, contest, listed)

  rotating = Set.of(listed)
  for portion in portions {
    if not portion.is_entitled_to(contest) { continue }
    count = portion.districts.count(district => rotating.has(district))
    prove count == portion.districts.count(district => listed.has(district))
    if count != 1 {
      fail Mistake {
        message: "portion {portion.code} is in {count} of the districts that {contest.code} rotates by",
      }
    }
  }
}

pub spec fn are_sendable(catalog: Catalog) -> Bool {
  every portion in catalog.portions {
    protocol.format_races(ballot.races_for(portion, catalog.contests)).size
      <= protocol.max_proof_size
  }
}

// No station could check a ballot that's too long to send, so the operator is told at the start.
fn check_proof_sizes(catalog: Catalog) fails Mistake {
  claim succeeds == are_sendable(catalog)

  for at, portion in catalog.portions {
    size = protocol.format_races(catalog.races_at(at)).size
    if size > protocol.max_proof_size {
      fail Mistake {
        message: "portion {portion.code}'s ballot is {size} bytes, which is too long for a datagram",
      }
    }
  }
}

pub spec fn covers_everyone(catalog: Catalog, election: Election) -> Bool {
  are_none_blank(catalog)
    and election.precincts.size > 0
    and (every precinct in election.precincts {
      any portion in catalog.portions { portion.precinct == precinct }
    })
    and every language in election.languages {
      any portion in catalog.portions { portion.languages.has(language) }
    }
}

pub spec fn are_none_blank(catalog: Catalog) -> Bool {
  every portion in catalog.portions { ballot.races_for(portion, catalog.contests).size > 0 }
}

// A precinct with no portion would go unproofed, and shift the rotation of those after it. For a
// portion with no contests, a blank proof would pass. With no precincts, or none that prints a
// language, TODO would say that all is signed though ballots have fallen out of the file.
fn check_coverage(catalog: Catalog, election: Election) fails Mistake {
  claim succeeds == covers_everyone(catalog, election)

  covered = Set.of(catalog.portions.map(portion => portion.precinct))
  if election.precincts.first_where(each => not covered.has(each)) is some(precinct) {
    fail Mistake { message: "precinct {precinct} has no portion" }
  }

  for at, portion in catalog.portions {
    if catalog.races_at(at).is_empty() {
      fail Mistake { message: "portion {portion.code} has no contests" }
    }
  }

  if election.precincts.is_empty() { fail Mistake { message: "the election has no precincts" } }
  printed = Set.of(catalog.portions.flat_map(portion => portion.languages))
  if election.languages.first_where(each => not printed.has(each)) is some(language) {
    fail Mistake { message: "language {language} is on nobody's ballot" }
  }
}
