// The record, as it bears on today's election: what's left to proof, and what's no longer printed.
import json
import ./ballot { Race }
import ./catalog { Catalog, Version }
import ./election { Code }
import ./protocol { Edition }
import ./record { BallotId, Change, Entry, Record, SignOff, TakeBack }

part proofs/progress

// What's left to sign of one version.
pub data Outstanding {
  language: Code,
  portions: List<Code> = [],  // those that aren't signed, in order
  is_changed: Bool = false,
}

// What was left of a version once the record had `count` changes.
data Stage { count: Size, left: Outstanding }

// What was left of a version when the server started, and after each change to it since.
data History { at_start: Outstanding, stages: List<Stage> = [] }

fn History.left_after(self, count: Int) -> read Outstanding {
  at = @stages.find_last_where(stage => stage.count <= count) else return @at_start
  @stages[at].left
}

// The position of a style, and a language.
type VersionKey = (Size, Code)

// The line for this names a portion that gets the version, and it counts the ballot.
pub spec fn Outstanding.accounts_for(self, catalog: Catalog, id: BallotId, races: [Race]) -> Bool {
  @language == id.language
    and @portions.has(id.portion)
    and @portions.first() is some(named)
    and any at, portion in catalog.portions {
      portion.code == named and catalog.gets(at, id.language, races)
    }
}

// The election doesn't change while the server runs, and a change finishes or reopens its whole
// version. So what's left is worked out once, and from then on each version keeps its history. That
// lets a report be made as it stood at any moment since the start, with nothing kept for the
// station that's fetching it. A moment is a count of changes, and each has an edition, from
// `count_at_start` on.
pub type Progress {
  pub readonly record: Record,
  pub readonly version_count: Size,
  pub readonly dropped: List<BallotId>,
  versions: Map<VersionKey, History>,
  count_at_start: Size,
  editions: List<Edition>,
}
  claim @editions.size > 0 and @count_at_start + @editions.size == @record.changes.size + 1
  claim every _, history in @versions {
    every stage in history.stages { stage.count <= @record.changes.size }
  }

// At each moment since the start, each ballot is signed or is in what's left of its version.
pub spec fn Progress.misses_nothing(self, catalog: Catalog) -> Bool {
  every count in @count_at_start..=@record.changes.size {
    every at, portion in catalog.portions {
      every language in portion.languages { @keeps_track_of(catalog, count, at, language) }
    }
  }
}

pub spec fn Progress.keeps_track_of(
  self,
  catalog: Catalog,
  count: Int,
  at: Int,
  language: Code,
) -> Bool {
  portion = catalog.portions.get(at) else return false
  id = BallotId { portion: portion.code, language }
  races = ballot.races_for(portion, catalog.contests)
  0 <= count <= @record.changes.size
    and (record.is_signed_in(@record.changes[..count], id, races)
      or (@versions.get((catalog.style_of[at], language)) is some(history)
        and history.left_after(count).accounts_for(catalog, id, races)))
}

pub fn Progress.new(catalog: Catalog, take saved: Record, election_edition: Edition) -> Progress {
  claim result.misses_nothing(catalog)
  claim result.record.changes == old saved.changes
  claim result.version_count == catalog.listings().size

  var edition = copy election_edition
  for change in saved.changes { edition = edition_after(edition, change) }
  Progress {
    version_count: catalog.listings().size,
    dropped: dropped_from(catalog, saved),
    versions: histories_from(catalog, saved),
    count_at_start: saved.size(),
    editions: [edition],
    record: saved,
  }
}

fn edition_after(before: Edition, change: Change) -> Edition {
  protocol.edition_of("{before}{json.encode(change)}")
}

fn histories_from(catalog: Catalog, saved: Record) -> Map<VersionKey, History> {
  claim are_grouped(result, catalog)
  claim every at, portion in catalog.portions {
    every language in portion.languages { is_placed(result, catalog, saved, at, language) }
  }

  // Signed ballots make an entry too, since a version's place goes by its first portion.
  var versions = Map<VersionKey, History>()
  for at, portion in catalog.portions {
    invariant are_grouped(versions, catalog)
    invariant every earlier in 0..at {
      every each in catalog.portions[earlier].languages {
        is_placed(versions, catalog, saved, earlier, each)
      }
    }

    for done, language in portion.languages {
      invariant are_grouped(versions, catalog)
      invariant every earlier in 0..at {
        every each in catalog.portions[earlier].languages {
          is_placed(versions, catalog, saved, earlier, each)
        }
      }

      invariant every each in portion.languages[..done] {
        is_placed(versions, catalog, saved, at, each)
      }

      empty = History { at_start: Outstanding { language } }
      edit version = versions.get_or_insert((catalog.style_of[at], language), empty).at_start
      id = BallotId { portion: portion.code, language }
      standing = saved.standing(id, catalog.races_at(at), saved.size())
      if standing is not :signed(_) { version.portions.push(portion.code) }
      if standing is :changed(_) { version.is_changed = true }
    }
  }

  versions
}

fn dropped_from(catalog: Catalog, saved: Record) -> List<BallotId> {
  printed = Set.of(catalog.portions.flat_map(portion => portion.languages.map(language => BallotId {
    portion: portion.code,
    language,
  })))

  saved.ballots_with_sign_off()
    .filter(id => not printed.has(id))
    .sorted_by(id => (id.portion[..], id.language[..]))
}

// Returns the portions that get this version and aren't signed. The others keep their signers.
pub fn Progress.unsigned_with(self, catalog: Catalog, version: Version) -> List<Code> {
  claim every at, portion in catalog.portions {
    result.has(portion.code)
      == (catalog.gets(at, version.language, version.races)
        and not record.is_signed_in(
          @record.changes,
          BallotId { portion: portion.code, language: version.language },
          version.races,
        ))
  }

  claim every code in result {
    any portion in catalog.portions { portion.code == code }
  }

  language = version.language
  codes_with(catalog, version)
    .filter(portion => not @record.is_signed(BallotId { portion, language }, version.races))
}

// Returns what a request to sign this version adds to the record. A repeat adds nothing, or it
// could sign what nobody has proofed since a take-back or a late change.
pub fn Progress.to_sign(
  self,
  catalog: Catalog,
  fingerprint: Str,
  version: Version,
  signer: Code,
) -> Entry? {
  if @record.has_heard(fingerprint) { return none }
  portions = @unsigned_with(catalog, version)
  if portions.is_empty() { return Entry { fingerprint, change: none } }
  Entry { fingerprint, change: :sign_off(SignOff { signer, version, portions }) }
}

// Returns what a request to unsign this version adds to the record. A repeat adds nothing, or it
// could take back a later sign-off.
pub fn Progress.to_unsign(self, catalog: Catalog, fingerprint: Str, version: Version) -> Entry? {
  if @record.has_heard(fingerprint) { return none }
  language = version.language
  portions = codes_with(catalog, version)
  if not portions.any(portion => @record.has_sign_off(BallotId { portion, language })) {
    return Entry { fingerprint, change: none }
  }

  Entry { fingerprint, change: :take_back(TakeBack { language, portions }) }
}

fn codes_with(catalog: Catalog, version: Version) -> List<Code> {
  claim every at, portion in catalog.portions {
    result.has(portion.code) == catalog.gets(at, version.language, version.races)
  }

  claim every code in result {
    any portion in catalog.portions { portion.code == code }
  }

  catalog.portions_with(version).map(at => catalog.portions[at].code)
}

// A sign-off is for just its version's ballots that aren't signed, and a take-back is for them all.
fn Progress.is_for_a_version(self, catalog: Catalog, change: Change) -> Bool {
  match change {
    :sign_off(sign_off) => sign_off.portions == @unsigned_with(catalog, sign_off.version)
    :take_back(take_back) => catalog.version_for(
      first_position(catalog, change),
      take_back.language,
    ) is some(version) and take_back.portions == codes_with(catalog, version)
  }
}

fn first_position(catalog: Catalog, change: Change) -> Size {
  first = change.portions()[0]
  catalog.portions.find_where(portion => portion.code == first)
    else panic("a new change is for portions of this election")
}

fn key_for(catalog: Catalog, change: Change) -> VersionKey {
  (catalog.style_of[first_position(catalog, change)], change.language())
}

// Returns what's left of a version just after this change to it.
fn left_by(change: Change) -> Outstanding {
  match change {
    :sign_off(sign_off) => Outstanding { language: sign_off.version.language }
    :take_back(take_back) => Outstanding {
      language: take_back.language,
      portions: take_back.portions,
    }
  }
}

pub fn Progress.add(edit self, catalog: Catalog, take entry: Entry) {
  require if entry.change is some(change) { @is_for_a_version(catalog, change) }
  claim if (old self).misses_nothing(catalog) { @misses_nothing(catalog) }
  claim @version_count == old @version_count
  claim @record.changes == old @record.changes + record.changes_in(old entry)
  claim every fingerprint: Text {
    @record.has_heard(fingerprint)
      == ((old @record).has_heard(fingerprint) or (old entry).fingerprint == fingerprint)
  }

  spec before = self
  change = entry.change else return @record.add(entry)
  key = key_for(catalog, change)
  prove every at, portion in catalog.portions {
    every language in portion.languages {
      is_settled(catalog, @record.changes, change, key, left_by(change), at, language)
    }
  } by {
    @settles_ballot(catalog, change, key, at, language)
  }

  edition = edition_after(@latest_edition(), change)
  edit history = @versions.get(key) else panic("each version has a history")
  history.stages.push(Stage { count: @record.size() + 1, left: left_by(change) })
  @editions.push(edition)
  spec added = change
  @record.add(entry)
  proof still_misses_nothing(before, self, catalog, added, key, left_by(added))
}

pub fn Progress.latest_edition(self) -> Edition { @editions[@editions.size - 1] }

// Returns how many changes there were at this edition, or how many there are if none is named.
pub fn Progress.count_at(self, edition: Edition?) -> Size? {
  claim if result is some(count) { @count_at_start <= count <= @record.changes.size }
  claim if edition is none { result == @record.changes.size }

  named = edition else return @record.size()
  @count_at_start + (try @editions.find_last_where(each => each == named))
}

// Returns the versions that were left after the first `count` changes.
pub fn Progress.left_after(self, count: Size) -> List<read Outstanding> {
  require count >= @count_at_start
  claim result == @versions.values()
    .map(history => history.left_after(count))
    .filter(version => not version.portions.is_empty())

  var left = List<read Outstanding>()
  for _, history in @versions {
    version = history.left_after(count)
    if not version.portions.is_empty() { left.push(version) }
  }

  left
}
