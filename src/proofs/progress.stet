// What the loop in `histories_from` has built.
part of progress

// Each entry has only portions that get its version.
spec fn are_grouped(versions: Map<VersionKey, History>, ballots: Catalog) -> Bool {
  every key, history in versions {
    version = history.at_start
    history.stages.is_empty() and version.language == key.1 and every code in version.portions {
      any at, portion in ballots.portions {
        portion.code == code and ballots.style_of[at] == key.0 and portion.languages.has(key.1)
      }
    }
  }
}

// The ballot is signed, or it's in its version's entry.
spec fn is_placed(
  versions: Map<VersionKey, History>,
  ballots: Catalog,
  saved: Record,
  at: Int,
  language: Code,
) -> Bool {
  portion = ballots.portions.get(at) else return false
  id = BallotId { portion: portion.code, language }
  record.is_signed_in(saved.changes, id, ballot.races_for(portion, ballots.contests))
    or (versions.get((ballots.style_of[at], language)) is some(history)
      and history.at_start.portions.has(portion.code))
}
