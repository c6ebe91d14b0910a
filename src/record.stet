// Who has signed what, and so how each ballot stands.
import json { Json }
import ./ballot { Race }
import ./catalog { Version }
import ./election { Code }

pub data BallotId { portion: Code, language: Code }

// One proof that matched, and the portions that were signed with it. It's kept whole, so that it
// can be compared with whatever their ballots become.
pub data SignOff { signer: Code, version: Version, portions: List<Code> }

pub SignOff is Json { is_saved = true }

pub fn SignOff.covers(self, id: BallotId) -> Bool {
  @version.language == id.language and @portions.has(id.portion)
}

pub type Standing = unsigned | signed(read SignOff) | changed(read SignOff)

// Returns the position of the last sign-off for this portion in this language.
pub spec fn latest_for(sign_offs: [SignOff], id: BallotId) -> Int? {
  sign_offs.find_last_where(
    each => each.version.language == id.language and each.portions.has(id.portion)
  )
}

pub spec fn is_signed_in(sign_offs: [SignOff], id: BallotId, races: [Race]) -> Bool {
  latest_for(sign_offs, id) is some(at) and sign_offs[at].version.races == races
}

// Sign-offs are only ever added, so the first so many are the record as it once stood. `latest` has
// the position of each ballot's latest one.
pub type Record { pub readonly sign_offs: List<SignOff> = [], latest: Map<BallotId, Size> = Map() }
  claim every id: BallotId { @latest.get(id) == latest_for(@sign_offs, id) }

pub fn Record.new() -> Record { Record {} }

pub fn Record.size(self) -> Size { @sign_offs.size }

pub fn Record.add(edit self, take sign_off: SignOff) {
  claim @sign_offs == old @sign_offs + [old sign_off]

  for done, portion in sign_off.portions {
    invariant every id: BallotId {
      if id.language == sign_off.version.language and sign_off.portions[..done].has(id.portion) {
        @latest.get(id) == @sign_offs.size
      } else {
        @latest.get(id) == latest_for(@sign_offs, id)
      }
    }

    @latest[BallotId { portion, language: sign_off.version.language }] = @sign_offs.size
  }

  @sign_offs.push(sign_off)
}

// How a ballot that has these races today stood after the first `count` sign-offs.
pub fn Record.standing(self, id: BallotId, races: [Race], count: Size) -> Standing {
  require count <= @sign_offs.size
  claim (result is :signed(_)) == is_signed_in(@sign_offs[..count], id, races)
  claim match result {
    :unsigned => latest_for(@sign_offs[..count], id) is none
    :signed(latest) | :changed(latest) =>
      latest_for(@sign_offs[..count], id) is some(at) and latest == @sign_offs[at]
  }

  at = @find_latest(id, count) else return :unsigned
  latest = @sign_offs[at]
  if latest.version.races == races { :signed(latest) } else { :changed(latest) }
}

pub fn Record.is_signed(self, id: BallotId, races: [Race]) -> Bool {
  claim result == is_signed_in(@sign_offs, id, races)

  @standing(id, races, @sign_offs.size) is :signed(_)
}

fn Record.find_latest(self, id: BallotId, count: Size) -> Size? {
  require count <= @sign_offs.size
  claim result == latest_for(@sign_offs[..count], id)

  at = try @latest.get(id)
  if at < count { at } else { @sign_offs[..count].find_last_where(each => each.covers(id)) }
}

// Returns each ballot that has a sign-off, once.
pub fn Record.ballots(self) -> List<BallotId> { @latest.keys() }
