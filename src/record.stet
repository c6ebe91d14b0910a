// Who has signed what, and so how each ballot stands.
import json { Json }
import ./ballot { Race }
import ./catalog { Version }
import ./election { Code }

pub data BallotId { portion: Code, language: Code }

// One proof that matched, and the portions that were signed with it. It's kept whole, so that it
// can be compared with whatever their ballots become.
pub data SignOff { signer: Code, version: Version, portions: List<Code> }

pub SignOff is Json { is_saved = true }

pub fn SignOff.covers(self, id: BallotId) -> Bool {
  @version.language == id.language and @portions.has(id.portion)
}

pub type Standing = unsigned | signed(read SignOff) | changed(read SignOff)

// Sign-offs are only ever added, so the first so many are the record as it once stood. `latest` has
// the position of each ballot's latest one.
pub type Record { pub readonly sign_offs: List<SignOff> = [], latest: Map<BallotId, Size> = Map() }

pub fn Record.new() -> Record { Record {} }

pub fn Record.size(self) -> Size { @sign_offs.size }

pub fn Record.add(edit self, take sign_off: SignOff) {
  for portion in sign_off.portions {
    @latest[BallotId { portion, language: sign_off.version.language }] = @sign_offs.size
  }

  @sign_offs.push(sign_off)
}

// How a ballot that has these races today stood after the first `count` sign-offs.
pub fn Record.standing(self, id: BallotId, races: [Race], count: Size) -> Standing {
  require count <= @sign_offs.size

  at = @find_latest(id, count) else return :unsigned
  latest = @sign_offs[at]
  if latest.version.races == races { :signed(latest) } else { :changed(latest) }
}

pub fn Record.is_signed(self, id: BallotId, races: [Race]) -> Bool {
  @standing(id, races, @sign_offs.size) is :signed(_)
}

fn Record.find_latest(self, id: BallotId, count: Size) -> Size? {
  require count <= @sign_offs.size

  at = try @latest.get(id)
  if at < count { at } else { @sign_offs[..count].find_last_where(each => each.covers(id)) }
}

// Returns each ballot that has a sign-off, once.
pub fn Record.ballots(self) -> List<BallotId> { @latest.keys() }
