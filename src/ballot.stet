// What belongs on one portion's ballot.
import ./election { Code, Portion }
import ./rotation { PlannedContest }

// A contest as it's printed, with its candidates from top to bottom.
pub data Race { contest: Code, candidates: List<Code> }

// A contest is there exactly once if these voters are entitled to it, and otherwise not at all.
// Nothing else is there, and each contest has just the candidates who were filed for it.
pub spec fn is_complete(races: [Race], portion: Portion, contests: [PlannedContest]) -> Bool {
  (every planned in contests {
    races.count(race => race.contest == planned.contest.code)
      == Int(portion.is_entitled_to(planned.contest))
  })
    and every race in races {
      any planned in contests {
        race.contest == planned.contest.code
          and is_permutation(race.candidates, planned.contest.candidates)
      }
    }
}

pub fn races_for(portion: Portion, contests: [PlannedContest]) -> List<Race> {
  claim if contests.all_distinct(planned => planned.contest.code) {
    is_complete(result, portion, contests) and result.all_distinct(race => race.contest)
  }

  // The contests stay in their printed order.
  claim result.map(race => race.contest)
    == contests
      .filter(planned => portion.is_entitled_to(planned.contest))
      .map(planned => planned.contest.code)

  claim every race in result {
    any planned in contests {
      race.contest == planned.contest.code
        and portion.is_entitled_to(planned.contest)
        and race.candidates == planned.order_for(portion)
    }
  }

  // A `filter` here would copy each contest's whole plan, for every portion.
  var races = List<Race>()
  for at, planned in contests {
    invariant if contests.all_distinct(each => each.contest.code) {
      is_complete(races, portion, contests[..at])
    }

    if portion.is_entitled_to(planned.contest) {
      races.push(Race { contest: planned.contest.code, candidates: planned.order_for(portion) })
    }
  }

  races
}
