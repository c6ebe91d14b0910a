// What belongs on one portion's ballot.
import ./election { Code, Contest, Portion }

// A contest as it's printed, with its candidates from top to bottom.
pub data Race { contest: Code, candidates: List<Code> }

pub fn races_for(portion: Portion, contests: [Contest]) -> List<Race> {
  // A contest is there exactly once if these voters are entitled to it, and otherwise not at all.
  claim if contests.all_distinct(contest => contest.code) {
    every contest in contests {
      result.count(race => race.contest == contest.code) == Int(portion.is_entitled_to(contest))
    }
  }

  contests
    .filter(contest => portion.is_entitled_to(contest))
    .map(contest => Race { contest: contest.code, candidates: contest.candidates })
}
