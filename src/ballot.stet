// What belongs on one portion's ballot.
import ./election { Code, Contest, Portion }

// A contest as it's printed, with its candidates from top to bottom.
pub data Race { contest: Code, candidates: List<Code> }

pub fn races_for(portion: Portion, contests: [Contest]) -> List<Race> {
  contests
    .filter(contest => portion.is_entitled_to(contest))
    .map(contest => Race { contest: contest.code, candidates: contest.candidates })
}
