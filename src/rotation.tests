import ./sample

expect rotate(["A", "B", "C"], 1) == ["B", "C", "A"]
expect rotate(["A", "B", "C"], 5) == ["C", "A", "B"]
expect rotate([], 3).is_empty()

// Returns the top name for each portion that votes in the contest.
fn leaders(election: Election, contest: Contest) -> Text {
  planned = plan(election, contest)
  election.portions
    .filter(portion => portion.is_entitled_to(contest))
    .map(portion => "{portion.code}:{planned.order_for(portion)[0]}")
    .join(" ")
}

fn senate_leaders(take election: Election, scheme: Scheme) -> Text {
  election.rotation = scheme
  leaders(election, election.contests[0])
}

expect senate_leaders(sample.alder(), :fixed)
  == "101-A:ADAMS 101-B:ADAMS 102-A:ADAMS 103-A:ADAMS 103-F:ADAMS 104-A:ADAMS"

expect senate_leaders(sample.alder(), :by_precinct)
  == "101-A:ADAMS 101-B:ADAMS 102-A:BAKER 103-A:CHEN 103-F:CHEN 104-A:ADAMS"

expect senate_leaders(sample.alder(), :by_district(["WEST", "EAST"]))
  == "101-A:BAKER 101-B:BAKER 102-A:BAKER 103-A:ADAMS 103-F:ADAMS 104-A:BAKER"

// The precincts have 1,200, 1,500, 410 and 700 voters, so 103 joins 104.
expect senate_leaders(sample.alder(), :by_voters)
  == "101-A:BAKER 101-B:BAKER 102-A:ADAMS 103-A:CHEN 103-F:CHEN 104-A:CHEN"

test "a precinct or a district that doesn't vote in a contest doesn't use up a turn" {
  var alder = sample.alder()
  mayor = copy alder.contests[1]
  expect leaders(alder, mayor) == "101-A:DIAZ 102-A:EVANS 104-A:DIAZ"

  alder.rotation = :by_district(["WEST", "EAST"])
  expect leaders(alder, mayor) == "101-A:DIAZ 102-A:DIAZ 104-A:DIAZ"
}

test "precincts take turns in the order that they're declared" {
  var alder = sample.alder()
  alder.precincts.reverse()
  expect senate_leaders(alder, :by_precinct)
    == "101-A:ADAMS 101-B:ADAMS 102-A:CHEN 103-A:BAKER 103-F:BAKER 104-A:ADAMS"
}

test "a contest's own scheme overrides the jurisdiction's" {
  alder = sample.alder()
  expect leaders(alder, alder.contests[2]) == "101-A:YES 101-B:YES 102-A:YES 104-A:YES"
}

test "names still rotate where nobody has registered" {
  var alder = sample.alder()
  for edit portion in alder.portions { portion.voters = 0 }
  expect senate_leaders(alder, :by_voters) == senate_leaders(alder, :by_precinct)
}

test "a contest may have only write-ins" {
  var alder = sample.alder()
  alder.rotation = each(Scheme.fixed, :by_precinct, :by_voters, :by_district(["EAST", "WEST"]))
  alder.contests[0].candidates.clear()
  expect plan(alder, alder.contests[0]).order_for(alder.portions[0]).is_empty()
}

type Field = Int where 1 <= it <= 5

test "by voters, no candidate is ahead by more than one precinct" (sizes: List<u32>, field: Field) {
  precincts = List.filled_by(sizes.size, number => Code("P{number}"))
  var voters = Map<Code, Int>(), totals = List.filled(field, 0)
  for number, size in sizes { voters[precincts[number]] = size }

  turns = balanced(precincts, voters, field)
  for precinct, size in voters { totals[turns[precinct]] += size }
  for ahead in totals {
    for behind in totals { expect ahead - behind <= (sizes.max() else 0) }
  }
}
