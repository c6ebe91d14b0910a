// What belongs on one portion's ballot.
import ./election { Code, Portion }
import ./rotation { PlannedContest }

// A contest as it's printed, with its candidates from top to bottom.
pub data Race { contest: Code, candidates: List<Code> }

pub fn races_for(portion: Portion, contests: [PlannedContest]) -> List<Race> {
  // A contest is there exactly once if these voters are entitled to it, and otherwise not at all.
  claim if contests.all_distinct(planned => planned.contest.code) {
    every planned in contests {
      result.count(race => race.contest == planned.contest.code)
        == Int(portion.is_entitled_to(planned.contest))
    }
  }

  // Nothing else is there, and each contest has just the candidates who were filed for it.
  claim every race in result {
    any planned in contests {
      race.contest == planned.contest.code
        and is_permutation(race.candidates, planned.contest.candidates)
    }
  }

  contests
    .filter(planned => portion.is_entitled_to(planned.contest))
    .map(planned => Race { contest: planned.contest.code, candidates: planned.order_for(portion) })
}
