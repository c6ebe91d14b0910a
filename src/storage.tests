import system { FakeDisk }
import ./ballot { Race }
import ./catalog { Version }
import ./election { Code }
import ./record { Change, TakeBack }

with Fs, Disk, FileInfo, FileControl = FakeDisk.new()

const races: List<Race> = [Race { contest: "MAYOR", candidates: ["DIAZ", "EVANS"] }]

fn sign_off_by(signer: Code) -> Change {
  :sign_off(SignOff { signer, version: Version { language: "en", races }, portions: ["A", "B"] })
}

fn save_all(signers: [Code]) {
  var storage = open("county/record", "General").0
  for signer in signers {
    storage.save(Entry { request: signer, change: sign_off_by(signer) })
  }
}

// Returns why the record can't be opened, and checks that trying left it alone.
fn refusal(election_name: Str = "General") -> Text {
  before = copy Fs.files
  _ = open("county/record", election_name) catch why {
    expect Fs.files == before
    return "{why}"
  }

  "nothing"
}

test "sign-offs are read back in the order that they were saved, over several runs" {
  signers = List.filled_by(12, number => Code("signer-{number}"))
  save_all(signers[..3])
  save_all(signers[3..])
  Fs.files["county/record/sign-off-12.bak"] = []
  expect open("county/record", "General").1.changes == signers.map(name => sign_off_by(name))
}

test "a take-back is read back in its place, after a sign-off that's in the old format" {
  take_back = Change.take_back(TakeBack { language: "en", portions: ["A"] })
  save_all([])
  var storage = open("county/record", "General").0
  version = `{"language":"en","races":[{"contest":"MAYOR","candidates":["DIAZ","EVANS"]}]}`
  storage.write("sign-off-1", `{"signer":"ann","version":` + version + `,"portions":["A","B"]}`)
  _ = take storage

  storage = open("county/record", "General").0
  storage.save(Entry { request: "undo", change: take_back })
  _ = take storage

  save_all(["bob"])
  expect open("county/record", "General").1.changes
    == [sign_off_by("ann"), take_back, sign_off_by("bob")]
}

test "a record belongs to its election, even before anything is signed" {
  save_all(if each(true, false) { ["ann"] } else { [] })
  expect refusal(each("Primary", "general", "General ", "")) == "the record is for another election"
  expect refusal() == "nothing"
}

test "only one server has the record at a time" {
  first = open("county/record", "General")
  expect refusal() == "the record is in use by another server"
  _ = take first
  expect refusal() == "nothing"
}

test "a file that's changed or cut anywhere is damaged, even the last" {
  save_all(["ann", "bob"])
  path = "county/record/{each("election", "sign-off-1", "sign-off-2")}"
  whole = copy Fs.files[path]
  for at in 0..whole.size {
    Fs.files[path] = copy whole
    Fs.files[path][at] ^= 1
    expect refusal() == "the record can't be read: {path} is damaged"

    Fs.files[path] = copy whole[..at]
    expect refusal() == "the record can't be read: {path} is damaged"
  }
}

test "a file can't be lost from before the last, or take another's place" {
  save_all(["ann", "bob"])
  path = "county/record/{each("election", "sign-off-1")}"
  Fs.files[path] = copy Fs.files["county/record/sign-off-2"]
  expect refusal() == "the record can't be read: {path} is damaged"

  Fs.files.swap_remove(path)
  expect refusal() == "the record can't be read: \"{path}\": no such file or folder"
}
