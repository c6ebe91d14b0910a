// Who has signed what, and so how each ballot stands.
import json { Json }
import ./ballot { Race }
import ./catalog { Version }
import ./election { Code }

pub data BallotId { portion: Code, language: Code }

// One proof that matched, and the portions that were signed with it. It's kept whole, so that it
// can be compared with whatever their ballots become.
pub data SignOff { signer: Code, version: Version, portions: List<Code> }

pub SignOff is Json { is_saved = true }

// The portions whose ballots in this language are to be as if they had never been signed.
pub data TakeBack { language: Code, portions: List<Code> }

pub type Change = sign_off(SignOff) | take_back(TakeBack)

pub Change is Json

// What's saved of one SIGN or UNSIGN: its fingerprint, which old records lack, and any change that
// it made. One that changed nothing is kept too, since a repeat of it might come when it would.
pub data Entry { fingerprint: Text?, change: Change? }

pub Entry is Json {
  is_saved = true
  fingerprint as "request"
}

pub fn Change.language(self) -> read Code {
  match self {
    :sign_off(sign_off) => sign_off.version.language
    :take_back(take_back) => take_back.language
  }
}

pub fn Change.portions(self) -> [Code] {
  match self {
    :sign_off(sign_off) => sign_off.portions
    :take_back(take_back) => take_back.portions
  }
}

fn Change.covers(self, id: BallotId) -> Bool {
  @language() == id.language and @portions().has(id.portion)
}

pub spec fn is_about(change: Change, id: BallotId) -> Bool {
  match change {
    :sign_off(each) => each.version.language == id.language and each.portions.has(id.portion)
    :take_back(each) => each.language == id.language and each.portions.has(id.portion)
  }
}

pub type Standing = unsigned | signed(read SignOff) | changed(read SignOff)

// Returns the position of the last change to this portion in this language.
pub spec fn latest_for(changes: [Change], id: BallotId) -> Int? {
  changes.find_last_where(each => is_about(each, id))
}

// Returns the ballot's latest sign-off, unless it has been taken back.
pub spec fn sign_off_for(changes: [Change], id: BallotId) -> SignOff? {
  at = latest_for(changes, id) else return none
  if changes[at] is :sign_off(sign_off) { sign_off } else { none }
}

pub spec fn is_signed_in(changes: [Change], id: BallotId, races: [Race]) -> Bool {
  sign_off_for(changes, id) is some(sign_off) and sign_off.version.races == races
}

// Changes are only ever added, so the first so many are the record as it once stood. `latest` has
// the position of each ballot's latest one, and `heard` the fingerprint of each request that was
// carried out.
pub type Record {
  pub readonly changes: List<Change> = [],
  latest: Map<BallotId, Size> = Map(),
  heard: Set<Text> = Set(),
}
  claim every id: BallotId { @latest.get(id) == latest_for(@changes, id) }

pub fn Record.new() -> Record { Record {} }

pub fn Record.size(self) -> Size { @changes.size }

pub fn Record.add(edit self, take entry: Entry) {
  claim @changes == old @changes + changes_in(old entry)
  claim every fingerprint: Text {
    @heard.has(fingerprint)
      == ((old @heard).has(fingerprint) or old entry.fingerprint == fingerprint)
  }

  if entry.fingerprint is some(fingerprint) { @heard.add(fingerprint) }
  if take entry.change is some(change) { @apply(change) }
}

pub spec fn changes_in(entry: Entry) -> [Change] {
  if entry.change is some(change) { [change] } else { [] }
}

fn Record.apply(edit self, take change: Change) {
  claim @changes == old @changes + [old change]

  for done, portion in change.portions() {
    invariant every id: BallotId {
      if id.language == change.language() and change.portions()[..done].has(id.portion) {
        @latest.get(id) == @changes.size
      } else {
        @latest.get(id) == latest_for(@changes, id)
      }
    }

    @latest[BallotId { portion, language: change.language() }] = @changes.size
  }

  @changes.push(change)
}

// How a ballot that has these races today stood after the first `count` changes.
pub fn Record.standing(self, id: BallotId, races: [Race], count: Size) -> Standing {
  require count <= @changes.size
  claim (result is :signed(_)) == is_signed_in(@changes[..count], id, races)
  claim match result {
    :unsigned => sign_off_for(@changes[..count], id) is none
    :signed(latest) | :changed(latest) => sign_off_for(@changes[..count], id) == latest
  }

  at = @find_latest(id, count) else return :unsigned
  :sign_off(latest) = @changes[at] else return :unsigned
  if latest.version.races == races { :signed(latest) } else { :changed(latest) }
}

pub fn Record.is_signed(self, id: BallotId, races: [Race]) -> Bool {
  claim result == is_signed_in(@changes, id, races)

  @standing(id, races, @changes.size) is :signed(_)
}

pub fn Record.has_sign_off(self, id: BallotId) -> Bool {
  claim result == (sign_off_for(@changes, id) is not none)

  @latest.get(id) is some(at) and @changes[at] is :sign_off(_)
}

fn Record.find_latest(self, id: BallotId, count: Size) -> Size? {
  require count <= @changes.size
  claim result == latest_for(@changes[..count], id)

  at = try @latest.get(id)
  if at < count { at } else { @changes[..count].find_last_where(each => each.covers(id)) }
}

// Each is listed once, whether it's signed, changed or no longer printed.
pub fn Record.ballots_with_sign_off(self) -> List<BallotId> {
  @latest.keys().filter(id => @has_sign_off(id))
}

pub fn Record.has_heard(self, fingerprint: Str) -> Bool { @heard.has(fingerprint) }
