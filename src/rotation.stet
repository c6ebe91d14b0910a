// Decides which candidate is at the top of a contest on each ballot.
import ./election { Code, Contest, Election, Portion, Scheme }

// Moves the top name to the bottom, `turns` times.
pub fn rotate(names: [Code], turns: Size) -> List<Code> {
  claim is_permutation(result, names)
  claim every place in 0..names.size { result[place] == names[(place + turns) % names.size] }

  if names.is_empty() { return [] }
  top = turns % names.size
  names[top..] + names[..top]
}

// A contest, with its rotation worked out. `turns` has an entry for each precinct that votes in it,
// or for each district if that's what the scheme goes by.
pub type PlannedContest { pub readonly contest: Contest, scheme: Scheme, turns: Map<Code, Size> }

// The election has to have passed `validate.check_election`.
pub fn plan(election: Election, contest: Contest) -> PlannedContest {
  claim result.contest == contest

  var voters = Map<Code, Int>(), districts = Set<Code>()
  for portion in election.portions {
    if not portion.is_entitled_to(contest) { continue }
    voters.get_or_insert(portion.precinct, 0) += portion.voters
    districts.extend(portion.districts)
  }

  precincts = election.precincts.filter(precinct => voters.has(precinct))
  scheme = election.scheme_for(contest)
  turns = match scheme {
    :fixed => Map<Code, Size>()
    :by_precinct => in_sequence(precincts)
    :by_district(listed) => in_sequence(listed.filter(district => districts.has(district)))
    :by_voters => balanced(precincts, voters, contest.candidates.size)
  }

  PlannedContest { contest, scheme, turns }
}

fn in_sequence(places: [Code]) -> Map<Code, Size> {
  var turns = Map<Code, Size>()
  for position, place in places { turns[place] = position }
  turns
}

// How much of the electorate sees one candidate at the top.
data Lead { voters: Int = 0, precincts: Int = 0 }

// Takes the precincts from the largest down, and gives each to the candidate who so far leads for
// the fewest voters. Ties go by the number of precincts, so that names still rotate where nobody
// has registered yet.
fn balanced(precincts: [Code], voters: Map<Code, Int>, candidate_count: Size) -> Map<Code, Size> {
  var leads = List.filled(candidate_count, Lead {}), turns = Map<Code, Size>()
  for precinct in precincts.sorted_by(each => -voters[each]) {
    top = leads.find_min_by(lead => (lead.voters, lead.precincts))
      else return in_sequence(precincts)
    leads[top].voters += voters[precinct]
    leads[top].precincts += 1
    turns[precinct] = top
  }

  turns
}

// Returns the candidates from top to bottom, for a portion that votes in this contest.
pub fn PlannedContest.order_for(self, portion: Portion) -> List<Code> {
  claim is_permutation(result, @contest.candidates)

  // Names only move from the top to the bottom, and are never shuffled.
  claim any top in 0..=result.size {
    result == @contest.candidates[top..] + @contest.candidates[..top]
  }

  turns = @turns_for(portion) else panic("the plan covers every portion that votes in its contest")
  rotate(@contest.candidates, turns)
}

fn PlannedContest.turns_for(self, portion: Portion) -> Size? {
  match @scheme {
    :fixed => 0
    :by_precinct | :by_voters => @turns.get(portion.precinct)
    :by_district(_) => @turns.get(try portion.districts.first_where(each => @turns.has(each)))
  }
}
