// What the loop in `histories_from` has built, and why `Progress.add` loses track of no ballot.
part of progress

// Each entry has only portions that get its version.
spec fn are_grouped(versions: Map<VersionKey, History>, catalog: Catalog) -> Bool {
  every key, history in versions {
    version = history.at_start
    history.stages.is_empty() and version.language == key.1 and every code in version.portions {
      any at, portion in catalog.portions {
        portion.code == code and catalog.style_of[at] == key.0 and portion.languages.has(key.1)
      }
    }
  }
}

// The ballot is signed, or it's in its version's entry.
spec fn is_placed(
  versions: Map<VersionKey, History>,
  catalog: Catalog,
  saved: Record,
  at: Int,
  language: Code,
) -> Bool {
  portion = catalog.portions.get(at) else return false
  id = BallotId { portion: portion.code, language }
  record.is_signed_in(saved.changes, id, ballot.races_for(portion, catalog.contests))
    or (versions.get((catalog.style_of[at], language)) is some(history)
      and history.at_start.portions.has(portion.code))
}

// The change has been added, and only the version with this key has a new stage.
spec fn is_step(
  before: Progress,
  after: Progress,
  change: Change,
  key: VersionKey,
  left: Outstanding,
) -> Bool {
  after.record.changes == before.record.changes + [change]
    and after.count_at_start == before.count_at_start
    and (every other: VersionKey {
      other == key or after.versions.get(other) == before.versions.get(other)
    })
    and before.versions.get(key) is some(was)
    and after.versions.get(key) is some(now)
    and now.at_start == was.at_start
    and now.stages == was.stages + [Stage { count: after.record.changes.size, left }]
}

// If the ballot is of this key's version, the change leaves it signed or in `left`. If not, the
// change isn't about it.
spec fn is_settled(
  catalog: Catalog,
  changes: [Change],
  change: Change,
  key: VersionKey,
  left: Outstanding,
  at: Int,
  language: Code,
) -> Bool {
  portion = catalog.portions.get(at) else return false
  id = BallotId { portion: portion.code, language }
  races = ballot.races_for(portion, catalog.contests)
  if (catalog.style_of[at], language) != key { return not record.is_about(change, id) }
  record.is_signed_in(changes + [change], id, races) or left.accounts_for(catalog, id, races)
}

proof fn Progress.settles_ballot(
  self,
  catalog: Catalog,
  change: Change,
  key: VersionKey,
  at: Int,
  language: Code,
) {
  require @is_for_a_version(catalog, change) and key == key_for(catalog, change)
  require 0 <= at < catalog.portions.size and catalog.portions[at].languages.has(language)
  claim is_settled(catalog, @record.changes, change, key, left_by(change), at, language)

  first = first_position(catalog, change)
  catalog.styles_differ(first, at)
}

proof fn still_misses_nothing(
  before: Progress,
  after: Progress,
  catalog: Catalog,
  change: Change,
  key: VersionKey,
  left: Outstanding,
) {
  require is_step(before, after, change, key, left)
  require every at, portion in catalog.portions {
    every language in portion.languages {
      is_settled(catalog, before.record.changes, change, key, left, at, language)
    }
  }

  claim if before.misses_nothing(catalog) { after.misses_nothing(catalog) }

  if not before.misses_nothing(catalog) { return }
  prove every count in after.count_at_start..=after.record.changes.size {
    every at, portion in catalog.portions {
      every language in portion.languages { after.keeps_track_of(catalog, count, at, language) }
    }
  } by {
    still_tracked(before, after, catalog, change, key, left, count, at, language)
  }
}

proof fn still_tracked(
  before: Progress,
  after: Progress,
  catalog: Catalog,
  change: Change,
  key: VersionKey,
  left: Outstanding,
  count: Int,
  at: Int,
  language: Code,
) {
  require is_step(before, after, change, key, left)
  require is_settled(catalog, before.record.changes, change, key, left, at, language)
  require 0 <= count <= after.record.changes.size
  require before.keeps_track_of(catalog, min(count, before.record.changes.size), at, language)
  claim after.keeps_track_of(catalog, count, at, language)
}
