// Finds how a proof differs from the expected ballot.
import ./align { Difference }
import ./ballot { Race }
import ./election { Code }

pub type Finding = contest(Difference) | candidate(contest: Code, Difference)

// Findings about contests come first. A contest that's missing or extra is a single finding, and
// one that's misplaced still has its candidates checked.
pub fn findings(expected: [Race], found: [Race]) -> List<Finding> {
  // A proof passes if it's exactly the expected ballot, and never otherwise.
  claim result.is_empty() == (expected == found)

  contests = align.align(contest_codes(expected), contest_codes(found))
  var all = contests.differences.map(difference => Finding.contest(difference))
  for at, race in expected {
    invariant all.is_empty() == (contests.differences.is_empty() and expected[..at] == found[..at])

    found_at = contests.partners[at] else continue
    candidates = align.align(race.candidates, found[found_at].candidates)
    all.append(candidates.differences.map(each => Finding.candidate(race.contest, each)))
  }

  all
}

fn contest_codes(races: [Race]) -> List<Code> { races.map(race => race.contest) }
