// Keeps the record in a folder. One file has the election's name, and each entry has a numbered
// file of its own. A file is saved whole or not at all, so no crash leaves a torn one. Anything
// that's amiss is therefore damage, which is reported and never repaired by dropping an entry.
import codec
import io
import json { Json }
import sha256
import system
import ./record { Entry, Record, SignOff }

const title_file: Str = "election"

// A take-back's file has this name too, since records that are on disk already do.
const entry_prefix: Str = "sign-off-"

data Title { name: Text }

Title is Json { is_saved = true }

pub type Unusable = other_election | in_use | damaged(file: Text) | unreadable(io.Error)

pub Unusable is Shown {
  fn text(self) -> LogLine {
    match self {
      :other_election => "the record is for another election"
      :in_use => "the record is in use by another server"
      :damaged(file) => "the record can't be read: {system.unquoted_line(file)} is damaged"
      :unreadable(e) => "the record can't be read: {e}"
    }
  }
}

pub data Moved { folder: Text }

pub Moved is Shown {
  fn text(self) -> LogLine {
    "{system.unquoted_line(@folder)} no longer leads to the folder that the server opened"
  }
}

// A file's first line is a checksum of the rest and of the file before it, so one that's out of
// place counts as damaged. `checksum` is the last file's.
pub type Storage {
  path: Path,
  folder: io.Folder,
  lock: io.Lock,
  entry_count: Size = 0,
  checksum: Text = "",
}

// Creates the record if there's none. Other servers are kept out until the storage is dropped.
pub fn open(path: Path, election_name: Str) -> (Storage, Record) fails Unusable {
  {
    folder = io.Folder.open_or_create(path)
    lock = folder.lock(0s) catch io.Error { reason: :busy, .. } { fail Unusable.in_use }
    var storage = Storage { path, folder, lock }
    record = storage.load(election_name)
    (storage, record)
  } catch io.Error(e) {
    fail :unreadable(e)
  }
}

fn Storage.load(edit self, election_name: Str) -> Record fails Unusable | io.Error {
  names = @folder.list_names()
  last = names.filter_map(name => entry_number(name)).max()
  if last is none and not names.has(title_file) {
    @checksum = @write(title_file, json.encode(Title { name: election_name }))
    return Record()
  }

  (title, title_checksum) = @read(title_file, body => json.decode_strict<Title>(body))
  if title.name != election_name { fail Unusable.other_election }
  @checksum = title_checksum
  var record = Record()
  while @entry_count < (last else 0) {
    (entry, checksum) = @read(@next_file(), decode_entry)
    record.add(entry)
    @count_entry(checksum)
  }

  // The last server may have been killed partway through a save. Its file now counts, so it has to
  // outlast a power cut.
  @folder.sync()
  record
}

// Files from before there were take-backs hold a bare sign-off.
fn decode_entry(body: [u8]) -> Entry fails json.Error {
  json.decode_strict<Entry>(body) catch _ {
    Entry { fingerprint: none, change: :sign_off(json.decode_strict<SignOff>(body)) }
  }
}

// If this fails, the file may be there or not. The next entry then takes its place.
pub fn Storage.save(edit self, entry: Entry) fails Moved | io.Error {
  claim if succeeds {
    last io.Folder.save(_, _, _, _, durable) returned _ and durable
  }

  file = @next_file()
  @check_in_place([title_file, @last_file()])
  checksum = @write(file, json.encode(entry))

  // The folder may have been moved or emptied during the write, too.
  @check_in_place([title_file, @last_file(), file])
  @count_entry(checksum)
}

// Makes the next file, which has this checksum, the last. `read` and `write` leave that to their
// callers, since a file that was written may still not count.
fn Storage.count_entry(edit self, take checksum: Text) {
  @checksum = checksum
  @entry_count += 1
}

// An open folder can be written to wherever it has gone, but the next start will go by the path.
fn Storage.check_in_place(self, files: [Str]) fails Moved | io.Error {
  is_there =
    io.stat(@path) is some(found) and @folder.stat() is some(opened) and found.is_same_file(opened)
  if not is_there { fail Moved { folder: @folder.name } }

  for file in files {
    if @folder.stat(file)?.kind != :file { fail @folder.error(file, :missing) }
  }
}

fn Storage.last_file(self) -> Text {
  if @entry_count == 0 { title_file } else { "{entry_prefix}{@entry_count}" }
}

fn Storage.next_file(self) -> Text { "{entry_prefix}{@entry_count + 1}" }

fn entry_number(file: Str) -> Int? { (try file.strip_prefix(entry_prefix)).to_int() }

fn Storage.next_checksum(self, body: [u8]) -> Text {
  codec.hex(sha256.sha256(concat([@checksum, body])))
}

// Returns the file's checksum.
fn Storage.write(self, file: Str, contents: Str) -> Text fails io.Error {
  body = "{contents}\n"
  checksum = @next_checksum(body)
  @folder.save(file, "{checksum}\n{body}")
  checksum
}

// Returns what the file holds, and its checksum.
fn Storage.read<T: Owned>(self, file: Str, decode: fn([u8]) -> T fails json.Error) -> (T, Text)
    fails Unusable | io.Error {
  contents = @folder.read(file)
  (first_line, rest) = contents.cut('\n')
  body = rest else []
  checksum = @next_checksum(body)
  if first_line != checksum.bytes { fail Unusable.damaged(@folder.name_of(file)) }
  value = decode(body) catch _ { fail Unusable.damaged(@folder.name_of(file)) }
  (value, checksum)
}
