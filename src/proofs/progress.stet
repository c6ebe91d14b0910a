// What the loop in `outstanding_in` has built. Its keys are the position of a style, and a
// language.
part of progress

// Each entry has only portions that get its version.
spec fn are_grouped(versions: Map<(Size, Code), Outstanding>, ballots: Catalog) -> Bool {
  every key, version in versions {
    version.signed_at is none and version.language == key.1 and every code in version.portions {
      any at, portion in ballots.portions {
        portion.code == code and ballots.style_of[at] == key.0 and portion.languages.has(key.1)
      }
    }
  }
}

// The ballot is signed, or it's in its version's entry.
spec fn is_placed(
  versions: Map<(Size, Code), Outstanding>,
  ballots: Catalog,
  saved: Record,
  at: Int,
  language: Code,
) -> Bool {
  portion = ballots.portions.get(at) else return false
  id = BallotId { portion: portion.code, language }
  record.is_signed_in(saved.sign_offs, id, ballot.races_for(portion, ballots.contests))
    or (versions.get((ballots.style_of[at], language)) is some(version)
      and version.portions.has(portion.code))
}

// The sign-off has been added, and a version is only ticked off if it has just that one's ballots.
spec fn is_step(before: Progress, after: Progress, added: SignOff) -> Bool {
  after.record.sign_offs == before.record.sign_offs + [added]
    and after.count_at_start == before.count_at_start
    and after.outstanding.size == before.outstanding.size
    and every at, was in before.outstanding {
      now = after.outstanding[at]
      now.language == was.language
        and now.portions == was.portions
        and (now.signed_at == was.signed_at
          or (now.signed_at == before.record.sign_offs.size
            and was.language == added.version.language
            and was.portions == added.portions))
    }
}

proof fn still_misses_nothing(before: Progress, after: Progress, added: SignOff, ballots: Catalog) {
  require is_step(before, after, added)
  require every portion in ballots.portions {
    not added.portions.has(portion.code)
      or added.version.races == ballot.races_for(portion, ballots.contests)
  }

  claim if before.misses_nothing(ballots) { after.misses_nothing(ballots) }

  if not before.misses_nothing(ballots) { return }
  prove every count in after.count_at_start..=after.record.sign_offs.size {
    every portion in ballots.portions {
      every language in portion.languages {
        after.keeps_track_of(
          ballots,
          count,
          BallotId { portion: portion.code, language },
          ballot.races_for(portion, ballots.contests),
        )
      }
    }
  } by {
    still_tracked(
      before,
      after,
      added,
      ballots,
      count,
      BallotId { portion: portion.code, language },
      ballot.races_for(portion, ballots.contests),
    )
  }
}

proof fn still_tracked(
  before: Progress,
  after: Progress,
  added: SignOff,
  ballots: Catalog,
  count: Int,
  id: BallotId,
  races: [Race],
) {
  require is_step(before, after, added)
  require not added.portions.has(id.portion) or added.version.races == races
  require 0 <= count <= after.record.sign_offs.size
  require before.keeps_track_of(ballots, min(count, before.record.sign_offs.size), id, races)
  claim after.keeps_track_of(ballots, count, id, races)
}
