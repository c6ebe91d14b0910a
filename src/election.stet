// An election, as its JSON file describes it.
import json { Json }

pub const max_code_size = 32

// The name of a language, a district, a contest or anything else in an election. It has no spaces,
// so it's always one word in a datagram.
pub type Code = Text
  where is_code(it), "must be 1 to 32 letters, digits, dots, dashes or underscores"

pub fn is_code(text: Str) -> Bool {
  1 <= text.size <= max_code_size
    and text.bytes.all(byte => byte is 'A'..='Z' | 'a'..='z' | '0'..='9' | '.' | '-' | '_')
}

// The part of a precinct whose voters all get the same ballot.
pub data Portion {
  code: Code,
  precinct: Code,
  electorate: Code,       // the kind of voter, such as a resident or one party's member
  languages: List<Code>,  // those that its ballot is printed in
  districts: List<Code>,  // every district that it lies in
  voters: u32,            // how many are registered
}

// How names rotate. Each turn moves the top name to the bottom.
pub type Scheme =
  | fixed  // They don't.
  | by_precinct  // one more turn for each precinct that votes in the contest
  | by_district(List<Code>)  // one more turn for each of these districts that votes in it
  | by_voters  // by precinct, so that each name is at the top for about as many voters

pub data Contest {
  code: Code,
  districts: List<Code>,     // It's held in each of these, and they may overlap.
  except: List<Code> = [],   // Nobody in any of these votes in it.
  open_to: List<Code>,       // the electorates that vote in it
  candidates: List<Code>,    // in the order that they were filed or drawn
  rotation: Scheme? = none,  // if it isn't the jurisdiction's
}

pub data Election {
  name: Text,
  languages: List<Code>,
  electorates: List<Code>,
  districts: List<Code>,
  precincts: List<Code>,  // in the order that they take turns
  rotation: Scheme,
  portions: List<Portion>,
  contests: List<Contest>,  // in the order that they're printed
}

pub Election is Json

pub fn Election.scheme_for(self, contest: Contest) -> Scheme { contest.rotation else @rotation }

pub fn Portion.is_entitled_to(self, contest: Contest) -> Bool {
  claim result
    == (contest.open_to.has(@electorate)
      and (any district in @districts { contest.districts.has(district) })
      and (every district in @districts { not contest.except.has(district) }))

  contest.open_to.has(@electorate)
    and @is_in_any(contest.districts)
    and not @is_in_any(contest.except)
}

fn Portion.is_in_any(self, districts: [Code]) -> Bool {
  districts.any(district => @districts.has(district))
}
