// The election that the tests and README.md use.
import json
import ./election { Election }

const alder_bytes: [u8] = embed "../examples/alder.json"

pub fn alder_json() -> Text { alder_bytes.utf8_lossy() }

pub fn alder() -> Election { json.decode_strict<Election>(alder_bytes) }

pub fn alder_after(change: fn(edit Election)) -> Election {
  var election = alder()
  change(edit election)
  election
}

// A late change, in which a candidate for mayor has withdrawn.
pub fn without_evans() -> Election { alder_after(e => e.contests[1].candidates = ["DIAZ"]) }

// The ballot of 101-A and 104-A, which lie in the city, and the line that 101-A's report ends with.
pub const senate: Str = "SENATE ADAMS BAKER CHEN"
pub const bond: Str = "LIBRARY-BOND YES NO"
pub const city_proof: Str = "{senate}\nMAYOR DIAZ EVANS\n{bond}"
pub const city_proof_without_evans: Str = "{senate}\nMAYOR DIAZ\n{bond}"
pub const shared_with_104: Str = "shared precinct 104 portion 104-A"
