// The election that the tests and README.md use.
import json
import ./election { Election }

const alder_bytes: [u8] = embed "../examples/alder.json"

pub fn alder_json() -> Text { alder_bytes.utf8_lossy() }

pub fn alder() -> Election { json.decode_strict<Election>(alder_bytes) }
