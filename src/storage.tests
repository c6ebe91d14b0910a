import file_details
import system { FakeDisk }
import ./ballot { Race }
import ./catalog { Version }
import ./election { Code }
import ./record { Change, TakeBack }

with Fs, Disk, FileInfo, FileControl = FakeDisk.new()

const races: List<Race> = [Race { contest: "MAYOR", candidates: ["DIAZ", "EVANS"] }]

fn sign_off_by(signer: Code) -> Change {
  :sign_off(SignOff { signer, version: Version { language: "en", races }, portions: ["A", "B"] })
}

fn save_all(signers: [Code]) {
  var storage = open("county/record", "General").0
  for signer in signers {
    storage.save(Entry { fingerprint: signer, change: sign_off_by(signer) })
  }
}

// Returns why the record can't be opened, and checks that trying left it alone.
fn refusal(election_name: Str = "General") -> Text {
  before = copy Fs.files
  _ = open("county/record", election_name) catch why {
    expect Fs.files == before
    return "{why}"
  }

  "nothing"
}

test "sign-offs are read back in the order that they were saved, over several runs" {
  signers = List.filled_by(12, number => Code("signer-{number}"))
  save_all(signers[..3])
  save_all(signers[3..])
  Fs.files["county/record/sign-off-12.bak"] = []
  expect open("county/record", "General").1.changes == signers.map(name => sign_off_by(name))
}

test "a take-back is read back in its place, after a sign-off that's in the old format" {
  take_back = Change.take_back(TakeBack { language: "en", portions: ["A"] })
  save_all([])
  var storage = open("county/record", "General").0
  version = `{"language":"en","races":[{"contest":"MAYOR","candidates":["DIAZ","EVANS"]}]}`
  _ = storage.write("sign-off-1", `{"signer":"ann","version":` + version + `,"portions":["A","B"]}`)
  _ = take storage

  storage = open("county/record", "General").0
  storage.save(Entry { fingerprint: "undo", change: take_back })
  _ = take storage

  save_all(["bob"])
  expect open("county/record", "General").1.changes
    == [sign_off_by("ann"), take_back, sign_off_by("bob")]
}

// An older program saved a repeated SIGN again, if a late change had left it something to sign.
test "a request that was saved twice counts both times" {
  save_all(["ann", "bob", "ann"])
  expect open("county/record", "General").1.changes
    == [sign_off_by("ann"), sign_off_by("bob"), sign_off_by("ann")]
}

test "a record belongs to its election, even before anything is signed" {
  save_all(if each(true, false) { ["ann"] } else { [] })
  expect refusal(each("Primary", "general", "General ", "")) == "the record is for another election"
  expect refusal() == "nothing"
}

test "only one server has the record at a time" {
  first = open("county/record", "General")
  expect refusal() == "the record is in use by another server"
  _ = take first
  expect refusal() == "nothing"
}

test "a file that's changed or cut anywhere is damaged, even the last" {
  save_all(["ann", "bob"])
  path = "county/record/{each("election", "sign-off-1", "sign-off-2")}"
  whole = copy Fs.files[path]
  for at in 0..whole.size {
    Fs.files[path] = copy whole
    Fs.files[path][at] ^= 1
    expect refusal() == "the record can't be read: {path} is damaged"

    Fs.files[path] = copy whole[..at]
    expect refusal() == "the record can't be read: {path} is damaged"
  }
}

test "a file can't be lost from before the last, or take another's place" {
  save_all(["ann", "bob"])
  path = "county/record/{each("election", "sign-off-1")}"
  Fs.files[path] = copy Fs.files["county/record/sign-off-2"]
  expect refusal() == "the record can't be read: {path} is damaged"

  Fs.files.swap_remove(path)
  expect refusal() == "the record can't be read: \"{path}\": no such file or folder"
}

// The server is given county/record, which is a link to disk/kept.
type Place = above_link | link | above_folder | folder | title | last_file

fn Place.path(self, entry_count: Size) -> Path {
  match self {
    :above_link => "county"
    :link => "county/record"
    :above_folder => "disk"
    :folder => "disk/kept"
    :last_file if entry_count > 0 => "disk/kept/sign-off-{entry_count}"
    :title | :last_file => "disk/kept/election"
  }
}

// What's put where something has been taken away.
type StandIn = nothing | empty_folder | duplicate | broken_link | link_to_original

fn duplicate(from: Path, to: Path) {
  if io.stat(from)?.kind == :file { return io.copy_file(from, to) }
  io.make_folders(to)
  for name in io.list_names(from) {
    inner: Path = "{from}/{name}"
    duplicate(inner.any_links(), "{to}/{name}")
  }
}

fn put_aside(path: Path, stand_in: StandIn) {
  io.rename(path, "aside")
  match stand_in {
    :nothing => {}
    :empty_folder => io.make_folders(path)
    :duplicate => duplicate("aside", path)
    :broken_link => file_details.make_symlink("/here/nowhere", at: path)
    :link_to_original => file_details.make_symlink("/here/aside", at: path)
  }
}

// Returns what a new server would find. It reads a copy, since the record itself is locked.
fn changes_after_restart() -> List<Change> {
  io.remove_tree("restarted")
  duplicate("county/record", "restarted")
  open("restarted", "General").1.changes
}

// Returns whether it was saved. If so, the next start has it, and if not, nothing was written.
fn try_saving(edit storage: Storage, edit saved: List<Change>) -> Bool {
  change = sign_off_by("signer-{saved.size}")
  before = copy Fs.files
  storage.save(Entry { fingerprint: none, change }) catch _ {
    expect Fs.files == before
    return false
  }

  saved.push(change)
  expect changes_after_restart() == saved
  true
}

test "whatever is moved or replaced, the next start finds just what was said to be saved" (
  mishaps: [(Place, StandIn); 4],
) {
  io.make_folders("county")
  io.make_folders("disk/kept")
  file_details.make_symlink("/here/disk/kept", at: "county/record")
  var storage = open("county/record", "General").0, saved = List<Change>()
  for (place, stand_in) in mishaps {
    path = place.path(saved.size)
    put_aside(path, stand_in)

    // A copy of a file is as good as the file, but a folder has to be the one that was opened.
    harmless = if place is :title | :last_file { StandIn.duplicate } else { :link_to_original }
    expect try_saving(edit storage, edit saved) == (stand_in == harmless)

    io.remove_tree(path)
    io.rename("aside", path)
    expect try_saving(edit storage, edit saved)
  }
}
