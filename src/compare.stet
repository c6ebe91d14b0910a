// Finds how a proof differs from the expected ballot.
import ./align { Difference }
import ./ballot { Race }
import ./election { Code }

pub type Finding = contest(Difference) | candidate(contest: Code, Difference)

// This copy of a contest isn't as the ballot has it, and another copy on the proof is.
spec fn is_wrong_copy(race: Race, expected: [Race], found: [Race]) -> Bool {
  not expected.has(race)
    and any right in found { right.contest == race.contest and expected.has(right) }
}

// Findings about contests come first. A contest that's missing or extra is a single finding, and
// one that's misplaced still has its candidates checked.
pub fn findings(expected: [Race], found: [Race]) -> List<Finding> {
  // A proof passes if it's exactly the expected ballot, and never otherwise.
  claim result.is_empty() == (expected == found)

  // Whatever else is wrong with a proof, no contest with wrong candidates goes unmentioned.
  claim every at, race in expected {
    found.has(race)
      or result.has(:contest(:missing(race.contest, at)))
      or result.any(finding => finding is :candidate(contest, _) and contest == race.contest)
  }

  // Nobody is told to mend a contest's candidates when the proof has a right copy of that contest.
  claim if expected.all_distinct(race => race.contest) {
    every race in expected {
      not found.has(race)
        or not result.any(finding => finding is :candidate(contest, _) and contest == race.contest)
    }
  }

  // Beside a right copy, every copy that isn't right is extra, wherever it stands.
  claim every at, race in found {
    if is_wrong_copy(race, expected, found) { result.has(:contest(:extra(race.contest, at))) }
  }

  // The findings are just the differences among the contests, and those among the candidates of
  // every contest that was found, wherever it was.
  claim if align.align(
    contest_codes(expected),
    contest_codes(found),
    wrong_copies(expected, found),
  ) returns contests {
    every finding: Finding {
      result.has(finding) == match finding {
        :contest(difference) => contests.differences.has(difference)
        :candidate(contest, difference) => any at, race in expected {
          race.contest == contest
            and contests.partners[at] is some(found_at)
            and align.align(race.candidates, found[found_at].candidates).differences.has(difference)
        }
      }
    }
  }

  contests =
    align.align(contest_codes(expected), contest_codes(found), wrong_copies(expected, found))
  var all = contests.differences.map(difference => Finding.contest(difference))
  for at, race in expected {
    invariant all.is_empty() == (contests.differences.is_empty() and expected[..at] == found[..at])

    found_at = contests.partners[at] else continue
    candidates = align.align(race.candidates, found[found_at].candidates)
    all.append(candidates.differences.map(each => Finding.candidate(race.contest, each)))
  }

  all
}

// Returns the positions of the copies that lose to a right one.
fn wrong_copies(expected: [Race], found: [Race]) -> Set<Size> {
  claim every at: Size {
    result.has(at) == (at < found.size and is_wrong_copy(found[at], expected, found))
  }

  // Most proofs have no contest twice, and this saves copying the ballot for them.
  if Set.of(found.map(race => race.contest[..])).size == found.size { return Set() }

  right = Set.of(expected)
  has_right_copy = Set.of(found.filter(race => right.has(race)).map(race => race.contest))
  var positions = Set<Size>()
  for at, race in found {
    invariant every each: Size {
      positions.has(each) == (each < at and is_wrong_copy(found[each], expected, found))
    }

    if has_right_copy.has(race.contest) and not right.has(race) { positions.add(at) }
  }

  positions
}

fn contest_codes(races: [Race]) -> List<Code> {
  claim result.size == races.size and every at, race in races { result[at] == race.contest }

  races.map(race => race.contest)
}
