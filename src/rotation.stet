// Decides which candidate is at the top of a contest on each ballot.
import ./election { Code, Contest, Election, Portion, Scheme }

// Moves the top name to the bottom, `turns` times.
pub fn rotate(names: [Code], turns: Size) -> List<Code> {
  claim is_permutation(result, names)
  claim every place in 0..names.size { result[place] == names[(place + turns) % names.size] }

  if names.is_empty() { return [] }
  top = turns % names.size
  names[top..] + names[..top]
}

// A contest, with its rotation worked out. `turns` has an entry for each precinct that votes in it,
// or for each district if that's what the scheme goes by.
pub type PlannedContest { pub readonly contest: Contest, scheme: Scheme, turns: Map<Code, Size> }

// The precincts that vote in the contest, in their declared order.
spec fn voting_precincts(election: Election, contest: Contest) -> [Code] {
  election.precincts.filter(precinct => any portion in election.portions {
    portion.precinct == precinct and portion.is_entitled_to(contest)
  })
}

// The listed districts that vote in the contest, in their listed order.
spec fn voting_districts(election: Election, contest: Contest, listed: [Code]) -> [Code] {
  listed.filter(district => any portion in election.portions {
    portion.districts.has(district) and portion.is_entitled_to(contest)
  })
}

// The first place gets no turns, the second gets one, and so on. No other place has an entry.
spec fn counts_off(turns: Map<Code, Size>, places: [Code]) -> Bool {
  (every place in places { turns.has(place) })
    and every place, count in turns { places.get(count) == place }
}

// The election has to have passed `validate.check_declarations`.
pub fn plan(election: Election, contest: Contest) -> PlannedContest {
  claim result.contest == contest
  claim result.scheme == (contest.rotation else election.rotation)
  claim match result.scheme {
    :by_precinct => counts_off(result.turns, voting_precincts(election, contest))
    :by_district(listed) => counts_off(result.turns, voting_districts(election, contest, listed))
    :fixed | :by_voters => true
  }

  var voters = Map<Code, Int>(), districts = Set<Code>()
  for at, portion in election.portions {
    invariant every code: Code {
      voters.has(code) == any each in election.portions[..at] {
        each.precinct == code and each.is_entitled_to(contest)
      }
    }

    invariant every code: Code {
      districts.has(code) == any each in election.portions[..at] {
        each.districts.has(code) and each.is_entitled_to(contest)
      }
    }

    if not portion.is_entitled_to(contest) { continue }
    voters.get_or_insert(portion.precinct, 0) += portion.voters
    districts.extend(portion.districts)
  }

  precincts = election.precincts.filter(precinct => voters.has(precinct))
  scheme = election.scheme_for(contest)
  prove if scheme is :by_district(listed) {
    listed.filter(district => districts.has(district))
      == voting_districts(election, contest, listed)
  }

  turns = match scheme {
    :fixed => Map<Code, Size>()
    :by_precinct => in_sequence(precincts)
    :by_district(listed) => in_sequence(listed.filter(district => districts.has(district)))
    :by_voters => balanced(precincts, voters, contest.candidates.size)
  }

  PlannedContest { contest, scheme, turns }
}

fn in_sequence(places: [Code]) -> Map<Code, Size> {
  claim counts_off(result, places)

  var turns = Map<Code, Size>()
  for position, place in places { turns[place] = position }
  turns
}

// How much of the electorate sees one candidate at the top.
data Lead { voters: Int = 0, precincts: Int = 0 }

// Takes the precincts from the largest down, and gives each to the candidate who so far leads for
// the fewest voters. Ties go by the number of precincts, so that names still rotate where nobody
// has registered yet.
fn balanced(precincts: [Code], voters: Map<Code, Int>, candidate_count: Size) -> Map<Code, Size> {
  var leads = List.filled(candidate_count, Lead {}), turns = Map<Code, Size>()
  for precinct in precincts.sorted_by(each => -voters[each]) {
    top = leads.find_min_by(lead => (lead.voters, lead.precincts))
      else return in_sequence(precincts)
    leads[top].voters += voters[precinct]
    leads[top].precincts += 1
    turns[precinct] = top
  }

  turns
}

// Returns the candidates from top to bottom, for a portion that votes in this contest.
pub fn PlannedContest.order_for(self, portion: Portion) -> List<Code> {
  claim is_permutation(result, @contest.candidates)

  // Names only move from the top to the bottom, and are never shuffled.
  claim any top in 0..=result.size {
    result == @contest.candidates[top..] + @contest.candidates[..top]
  }

  claim match @scheme {
    :fixed => result == @contest.candidates
    :by_precinct | :by_voters =>
      @turns.get(portion.precinct) is some(count) and result == rotate(@contest.candidates, count)
    :by_district(_) => any district in portion.districts {
      @turns.get(district) is some(count) and result == rotate(@contest.candidates, count)
    }
  }

  turns = @turns_for(portion) else panic("the plan covers every portion that votes in its contest")
  rotate(@contest.candidates, turns)
}

fn PlannedContest.turns_for(self, portion: Portion) -> Size? {
  match @scheme {
    :fixed => 0
    :by_precinct | :by_voters => @turns.get(portion.precinct)
    :by_district(_) => @turns.get(try portion.districts.first_where(each => @turns.has(each)))
  }
}
