// Requests that are refused or ignored, padding, and editions.
import io
import server/scenarios { write_file }
import ../driver { edition_in }
import ../sample { alder_json, city_proof }
import ./steps { files_in, launch, send, serve, sign, status, unsign, with_record, with_server }

with scenarios

test "a request that can't be answered is told why" {
  with_server(() => {
    expect send("BALLOT 1 0 999-A en") == "ERROR 1 unknown_portion\n"
    expect send("BALLOT 2 0 102-A es") == "ERROR 2 language_not_printed\n"
    expect send("BALLOT 3 0 101-A") == "ERROR 3 bad_request\n"
    expect send("BALLOT 4 0 101-A en\nSENATE") == "ERROR 4 bad_request\n"
    expect send("BALLOT ? 0 101-A en") == "ERROR - bad_request\n"
    expect send("BALLOT 5 -1 101-A en") == "ERROR 5 bad_request\n"
    expect send("BALLOT 6 99999999999999999999 101-A en") == "ERROR 6 bad_request\n"
    expect send("BALLOT 7 1000 101-A en") == "ERROR 7 bad_offset\n"
    expect send("CHECK 8 0 101-A en\nSENATE AD@MS") == "ERROR 8 bad_proof\n"
    expect send("CHECK 9 0 102-A es\nSENATE") == "ERROR 9 language_not_printed\n"
  })
}

test "without a record, only a well-formed request is told so" {
  with_server(() => {
    portion = each("101-A", "999-A")
    expect send("SIGN 1 0 {portion} en ann\n{city_proof}") == "ERROR 1 no_record\n"
    expect send("STATUS 1 0 {portion} en") == "ERROR 1 no_record\n"
    expect send("TODO 1 0") == "ERROR 1 no_record\n"
    expect send(each("TODO 1 0 en", "TODO 1 0\nSENATE")) == "ERROR 1 bad_request\n"
    expect send("STATUS 1 0 101-A") == "ERROR 1 bad_request\n"
    expect send("SIGN 1 0 101-A en\n{city_proof}") == "ERROR 1 bad_request\n"
    expect send("SIGN 1 0 101-A en ann\nSENATE AD@MS") == "ERROR 1 bad_proof\n"
  })
}

test "a STATUS has BALLOT's errors" {
  with_record(() => {
    for rest in ["0 999-A en", "0 102-A es", "0 101-A", "0 101-A en\nSENATE", "999 101-A en"] {
      expect send("STATUS 1 {rest}") == send("BALLOT 1 {rest}")
    }
  })
}

test "a short request is asked for padding, if even that fits" {
  with_server(() => {
    expect send("BALLOT 1 0 101-A en", size: 255) == "PAD 256\n"
    expect send("BALLOT 1 0 101-A en", size: 256).starts_with("REPORT 1 ")
    expect send("BALLOT 1", size: 0) == "PAD 256\n"
    expect send("BALLOT ", size: 0) == ""
  })
}

test "a datagram that isn't a request gets no reply" {
  with_server(() => {
    expect send(each("ERROR 1 bad_request\n", "PAD 256\n", "REPORT 1", "GET / HTTP/1.1", "\0"))
      == ""
    expect send("BALLOT 1 0 103-A en").starts_with("REPORT 1")
  })
}

test "a SIGN that doesn't begin as a request does is ignored, though its words are right" {
  with_record(() => {
    expect send("{each(" SIGN ", "SIGN\t")}a 0 101-A en ann\n{city_proof}") == ""
    expect status("101-A en") == "unsigned" and files_in("record").size == 1
  })
}

// Restarts the server on a file with these contents, and returns the edition that it then gives.
fn edition_serving(contents: Str) -> Text {
  write_file("election.json", contents)
  launch(serve)
  edition_in(send("VERSIONS 1 0"))
}

test "a station can tell that a portion has moved to another district between two pages" {
  with_server(() => {
    before = edition_serving(alder_json())
    expect edition_serving(alder_json().replace("\n", "\n ")) == before

    moved = alder_json().replace(`"EAST", "SCHOOL"]`, `"EAST", "CITY"]`)
    expect edition_serving(moved) != before
  })
}

// The last checksum covers every byte of every file.
test "editions and the record's files stay the same, to the byte" {
  with_record(() => {
    sign("a", "101-A en", "ann")
    unsign("b", "104-A en")
    unsign("c", "102-A en")
    expect edition_in(send("VERSIONS 1 0")) == "55fea3a35dfb2bb7"
    expect edition_in(send("TODO 1 0")) == "92c5fdec180d8d77"
    expect io.read_text("record/sign-off-3")
      .starts_with("bf72759a8a0fbcdd8fd1116142adb38cda062dd5ae40cbac542fee60e90965fb\n")
  })
}
