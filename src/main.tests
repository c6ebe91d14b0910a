// These tests run the real main on a simulated network and clock.
import server/scenarios {
  checkpoint, kill, power_loss, read_file, remove_file, run_command, send_sigterm, set_disk_fault,
  start, udp_connect_to, write_bytes, write_file,
}
import codec
import file_details
import io
import json
import sha256
import tasks
import ./sample

with scenarios

fn with_server(scene: fn()) {
  scenarios.run(
    main,
    settings: ["serve", "--listen", "127.0.0.1:8090", "--election", "alder.json"],
    files: [("alder.json", sample.alder_json())],
    () => {
      udp_connect_to("station", 8090)
      scene()
    },
  )
}

// Returns the reply, which is empty if none comes.
fn send_unpadded(datagram: [u8]) -> Text {
  reply = write_bytes("station", datagram, 1s).bytes()
  expect reply.size <= datagram.size
  reply.utf8_lossy()
}

fn send(request: Str, size: Size = 1200) -> Text { send_unpadded(request.pad_end(size)) }

// Returns a report that fits on one page, without its header.
fn report(request: Str) -> Text {
  (header, rest) = send(request).cut('\n')
  body = rest else panic("there's no header")
  expect header.starts_with("REPORT ") and header.ends_with(" 0 {body.size}")
  body
}

test "a ballot has the contests of its districts, once each even where they overlap" {
  with_server(() => {
    expect report("BALLOT 1 0 101-A en")
      == "SENATE ADAMS BAKER CHEN\nMAYOR DIAZ EVANS\nLIBRARY-BOND YES NO\n"
    expect report("BALLOT 2 0 103-A es\n") == "SENATE CHEN ADAMS BAKER\nROAD-LEVY YES NO\n"
  })
}

test "the expected ballot passes as a proof" {
  with_server(() => {
    portion = each("101-A", "101-B", "102-A", "103-A", "103-F", "104-A")
    proof = report("BALLOT 1 0 {portion} en")
    expect report("CHECK 2 0 {portion} en\n{proof}").starts_with("matches\n")
  })
}

test "a wrong proof is told what's missing, extra and misplaced" {
  with_server(() => {
    proof = "LIBRARY-BOND YES\nSENATE BAKER CHEN ADAMS\nMAYOR DIAZ EVANS CHEN\nROAD-LEVY YES NO"
    expect report("CHECK 1 0 101-A en\n{proof}") == """
      differs
      misplaced contest LIBRARY-BOND expected 3 found 1
      extra contest ROAD-LEVY found 4
      misplaced candidate SENATE ADAMS expected 1 found 3
      extra candidate MAYOR CHEN found 3
      missing candidate LIBRARY-BOND NO expected 2
      shared precinct 104 portion 104-A

      """
  })
}

test "a version is shared only where the language, the contests and the orders all match" {
  with_server(() => {
    proof = "SENATE ADAMS BAKER CHEN\nMAYOR DIAZ EVANS\nLIBRARY-BOND YES NO"
    expect report("CHECK 1 0 101-A en\n{proof}") == "matches\nshared precinct 104 portion 104-A\n"
    expect report("CHECK 2 0 104-A en\n{proof}") == "matches\nshared precinct 101 portion 101-A\n"

    // 104-A isn't printed in Spanish.
    expect report("CHECK 3 0 101-A es\n{proof}") == "matches\n"

    // 102-A has the same contests as those two, in another rotation.
    expect report("CHECK 4 0 102-A en\n{proof}") == """
      differs
      misplaced candidate SENATE ADAMS expected 3 found 1
      misplaced candidate MAYOR EVANS expected 1 found 2
      fits precinct 101 portion 101-A
      fits precinct 104 portion 104-A

      """
  })
}

test "a blank proof lacks every contest" {
  with_server(() => {
    expect report("CHECK 1 0 103-A es")
      == "differs\nmissing contest SENATE expected 1\nmissing contest ROAD-LEVY expected 2\n"
  })
}

test "a contest that's printed twice is extra once" {
  with_server(() => {
    expect report("CHECK 1 0 103-F en\nSENATE CHEN ADAMS BAKER\nSENATE CHEN ADAMS BAKER")
      == "differs\nextra contest SENATE found 2\n"
  })
}

const senate: Str = "SENATE ADAMS BAKER CHEN"
const bond: Str = "LIBRARY-BOND YES NO"
const shared_with_104: Str = "shared precinct 104 portion 104-A"

fn expect_differs(portion: Str, proof: [Str], lines: [Str]) {
  expect report("CHECK 1 0 {portion} en\n{proof.join("\n")}") == "differs\n{lines.join("\n")}\n"
}

test "the right copy of a doubled contest is kept, wherever it stands" {
  with_server(() => {
    expect_differs(
      "101-A",
      [senate, "MAYOR DIAZ", "MAYOR DIAZ EVANS", bond],
      ["extra contest MAYOR found 2", shared_with_104],
    )
    expect_differs(
      "101-A",
      [senate, "MAYOR EVANS DIAZ", bond, "MAYOR DIAZ EVANS"],
      [
        "misplaced contest MAYOR expected 2 found 4",
        "extra contest MAYOR found 2",
        shared_with_104,
      ],
    )

    // The first copy has the order in which the names were filed, which isn't this portion's.
    expect_differs(
      "102-A",
      [senate, "SENATE BAKER CHEN ADAMS", "MAYOR EVANS DIAZ", bond],
      ["extra contest SENATE found 1"],
    )
  })
}

test "if both copies of a contest are right, or neither is, the choice goes by position" {
  with_server(() => {
    expect_differs(
      "101-A",
      [senate, "MAYOR DIAZ EVANS", "MAYOR DIAZ EVANS", bond],
      ["extra contest MAYOR found 3", shared_with_104],
    )
    expect_differs(
      "101-A",
      ["SENATE CHEN", "SENATE ADAMS BAKER", "MAYOR DIAZ EVANS", bond],
      [
        "extra contest SENATE found 2",
        "missing candidate SENATE ADAMS expected 1",
        "missing candidate SENATE BAKER expected 2",
        shared_with_104,
      ],
    )
  })
}

test "each version is listed once, with how many portions get it" {
  with_server(() => {
    expect report("VERSIONS 1 0") == """
      101-A en 2
      101-A es 1
      101-B en 1
      101-B es 1
      102-A en 1
      103-A en 1
      103-A es 1
      103-F en 1

      """
    expect send("VERSIONS 2 0 en") == "ERROR 2 bad_request\n"
  })
}

test "a request that can't be answered is told why" {
  with_server(() => {
    expect send("BALLOT 1 0 999-A en") == "ERROR 1 unknown_portion\n"
    expect send("BALLOT 2 0 102-A es") == "ERROR 2 language_not_printed\n"
    expect send("BALLOT 3 0 101-A") == "ERROR 3 bad_request\n"
    expect send("BALLOT 4 0 101-A en\nSENATE") == "ERROR 4 bad_request\n"
    expect send("BALLOT ? 0 101-A en") == "ERROR - bad_request\n"
    expect send("BALLOT 5 -1 101-A en") == "ERROR 5 bad_request\n"
    expect send("BALLOT 6 99999999999999999999 101-A en") == "ERROR 6 bad_request\n"
    expect send("BALLOT 7 1000 101-A en") == "ERROR 7 bad_offset\n"
    expect send("CHECK 8 0 101-A en\nSENATE AD@MS") == "ERROR 8 bad_proof\n"
    expect send("CHECK 9 0 102-A es\nSENATE") == "ERROR 9 language_not_printed\n"
  })
}

test "a short request is asked for padding, if even that fits" {
  with_server(() => {
    expect send("BALLOT 1 0 101-A en", size: 255) == "PAD 256\n"
    expect send("BALLOT 1 0 101-A en", size: 256).starts_with("REPORT 1 ")
    expect send_unpadded("BALLOT 1") == "PAD 256\n"
    expect send_unpadded("BALLOT ") == ""
  })
}

test "a datagram that isn't a request gets no reply" {
  with_server(() => {
    expect send(each("ERROR 1 bad_request\n", "PAD 256\n", "REPORT 1", "GET / HTTP/1.1", "\0"))
      == ""
    expect send("BALLOT 1 0 103-A en").starts_with("REPORT 1")
  })
}

// Asks until a reply comes, as a station does, and returns it. It's empty if none ever does.
fn ask_patiently(station: Str, request: Str) -> Text {
  udp_connect_to(station, 8090)
  for _ in 0..5 {
    reply = write_bytes(station, request.pad_end(1200), 1s).bytes()
    if not reply.is_empty() { return reply.utf8_lossy() }
  }

  ""
}

const checks: List<Text> = [
  "CHECK a 0 103-F en\nSENATE CHEN ADAMS BAKER",
  "CHECK b 0 103-F en\nSENATE ADAMS BAKER CHEN",
  "CHECK c 0 101-A es\nMAYOR",
]

test "stations that ask at once each get their own answer" {
  with_server(() => {
    alone = checks.map(request => send(request))
    together = simulate(only: [], () => tasks.map_index(3, i => ask_patiently("s{i}", checks[i])))
    expect together == alone
  })
}

test "faults may lose an answer, but never change it" {
  with_server(() => {
    before = send(checks[1])
    during = simulate(() => ask_patiently("unlucky", checks[1]))
    expect during == before or during == ""

    start(["serve", "--listen", "127.0.0.1:8090", "--election", "alder.json"])
    expect send(checks[1]) == before
  })
}

test "SIGTERM stops the server at once" {
  with_server(() => {
    since = checkpoint()
    send_sigterm()
    expect since.exit_codes() == [0] and checkpoint().at - since.at < 1000
  })
}

// A supervisor would take a 0 to mean that the server was told to stop, and wouldn't restart it.
test "the server exits with 1 if its socket fails" {
  scenarios.run(main, autostart: false, files: [("alder.json", sample.alder_json())], () => {
    Udp.receive.answer_next(each(:closed, :malformed))
    outcome = run_command("serve --listen 127.0.0.1:8090 --election alder.json")
    expect outcome.exit_code == 1 and outcome.stderr == "ballots: the socket failed\n"
  })
}

// Restarts the server on this election, and returns the edition that a station is then told.
fn edition_serving(election: Str) -> Text {
  send_sigterm()
  write_file("alder.json", election)
  start(["serve", "--listen", "127.0.0.1:8090", "--election", "alder.json"])
  send("VERSIONS 1 0").words().get(2) else panic("there's no header")
}

test "a station can tell that a portion has moved to another district between two pages" {
  with_server(() => {
    before = edition_serving(sample.alder_json())
    expect edition_serving(sample.alder_json().replace("\n", "\n ")) == before

    moved = sample.alder_json().replace(`"EAST", "SCHOOL"]`, `"EAST", "CITY"]`)
    expect edition_serving(moved) != before
  })
}

// Starts the server on the sample election with a piece of its text replaced.
fn expect_refused(before: Str, after: Str, message: Str) {
  scenarios.run(main, autostart: false, () => {
    write_file("bad.json", sample.alder_json().replace(before, after))
    outcome = run_command("serve --listen 127.0.0.1:8090 --election bad.json")
    expect outcome.exit_code == 2 and outcome.stdout == ""
    expect outcome.stderr.starts_with("ballots: {message}")
  })
}

test "the server doesn't start on an election with a mistake" {
  expect_refused(`"CHEN"`, `"ADAMS"`, "contest SENATE lists candidate ADAMS twice\n")
  expect_refused(`"languages": ["en"]`, `"languages": []`, "portion 102-A has no language\n")
}

fn expect_refused_exactly(election: Election, message: Str) {
  scenarios.run(main, autostart: false, files: [("bad.json", json.encode(election))], () => {
    outcome = run_command("serve --listen 127.0.0.1:8090 --election bad.json")
    expect outcome.exit_code == 2 and outcome.stdout == ""
    expect outcome.stderr == "ballots: {message}\n"
  })
}

test "the server doesn't start if a precinct has no portion, until it's left out too" {
  var election = sample.alder()
  election.portions.retain(portion => portion.code != "102-A")
  expect_refused_exactly(election, "precinct 102 has no portion")

  election.precincts.retain(precinct => precinct != "102")
  with_server(() => {
    _ = edition_serving(json.encode(election))
    expect report("BALLOT 1 0 103-A en") == "SENATE BAKER CHEN ADAMS\nROAD-LEVY YES NO\n"
  })
}

test "the server doesn't start if a portion has no contests, though a precinct is named first" {
  var election = sample.alder()
  election.portions[4].districts = ["WEST"]
  expect_refused_exactly(election, "portion 103-F has no contests")

  election.portions.retain(portion => portion.code != "102-A")
  expect_refused_exactly(election, "precinct 102 has no portion")
}

test "the server doesn't start if a language is on nobody's ballot, until it's left out too" {
  var election = sample.alder()
  for edit portion in election.portions { portion.languages = ["en"] }
  expect_refused_exactly(election, "language es is on nobody's ballot")

  election.languages = ["zh", "en", "es"]
  expect_refused_exactly(election, "language zh is on nobody's ballot")

  portions = election.portions.filter(portion => portion.code != "102-A")
  expect_refused_exactly(Election { ..election, portions }, "precinct 102 has no portion")

  election.languages = ["en"]
  with_server(() => {
    restart_on(election)
    expect whats_left().starts_with("signed 0 of 5 versions / ")
  })
}

test "the server doesn't start on an election with no precincts" {
  var election = Election { ..sample.alder(), precincts: [], portions: [], contests: [] }
  expect_refused_exactly(election, "the election has no precincts")

  election.languages.clear()
  expect_refused_exactly(election, "the election has no precincts")
}

test "a portion with no voters is still a portion, and its precinct takes its turn" {
  var election = sample.alder()
  election.portions[2].voters = 0
  requests = election.portions.flat_map(
    portion => portion.languages.map(language => "BALLOT 1 0 {portion.code} {language}")
  )
  with_server(() => {
    before = requests.map(request => report(request))
    _ = edition_serving(json.encode(election))
    expect requests.map(request => report(request)) == before
  })
}

test "the server doesn't start on a code that isn't one word" {
  reason = "must be 1 to 32 letters, digits, dots, dashes or underscores"
  expect_refused(`"es"`, `"es MX"`, "bad.json:3: \"languages[1]\": {reason}")
}

test "the server doesn't start on a misspelled field" {
  expect_refused(
    `"name"`,
    `"nmae"`,
    `bad.json:2: line 2: nmae isn't allowed here. Did you mean name?`,
  )
}

// Other Stet programs take this variable as leave to skip unknown fields. Skipping this one would
// put the road levy on the city's ballots.
test "no environment variable lets a misspelled field through" {
  scenarios.run(main, autostart: false, () => {
    write_file("bad.json", sample.alder_json().replace(`"except"`, `"excepts"`))
    command = "serve --listen 127.0.0.1:8090 --election bad.json"
    server = scenarios.start_command("STET_UNKNOWN_KEYS=warn {command}")
    expect server.wait_for_exit(5s) == 2
  })
}

// A list that was taken to be empty would quietly leave a contest or its names off a ballot.
test "the server doesn't start if a field is left out" {
  (line, owner, field, value) = each(
    (13, "portions[2]", "districts", `["COUNTY", "EAST", "CITY"],`),
    (17, "portions[4]", "electorate", `"federal-only",`),
    (23, "contests[0]", "open_to", `["resident", "federal-only"],`),
    (27, "contests[2]", "candidates", `["YES", "NO"],`),
  )
  expect_refused("\"{field}\": {value}", "", "bad.json:{line}: \"{owner}.{field}\": is needed")
}

test "the server doesn't start on a file that's absent, cut short or ambiguous" {
  expect_refused("\n}", "", "bad.json:32: must be JSON, but ends too soon")
  twice = `"except": [], "except"`
  expect_refused(`"except"`, twice, `bad.json:29: "contests[3].except": appears twice`)
  scenarios.run(main, autostart: false, () => {
    outcome = run_command("serve --listen 127.0.0.1:8090 --election absent.json")
    expect outcome.exit_code == 2
    expect outcome.stderr == "ballots: \"absent.json\": no such file or folder\n"
  })
}

test "an invented election can be served" {
  scenarios.run(main, autostart: false, () => {
    invented = run_command("invent --seed 7 --precincts 12")
    expect invented.exit_code == 0
    write_file("invented.json", invented.stdout)
    start(["serve", "--listen", "127.0.0.1:8090", "--election", "invented.json"])
    udp_connect_to("station", 8090)
    expect report("BALLOT 1 0 0012-1 en").starts_with("SENATE ")

    expect run_command("invent --precincts 0").exit_code == 2
    expect run_command("invent --precincts 20001").exit_code == 2
  })
}

test "the election that README.md invents stays the same, to the byte" {
  scenarios.run(main, autostart: false, () => {
    expect codec.hex(sha256.sha256(run_command("invent --seed 1 --precincts 300").stdout))
      == "33e850ae3cff651110c0b590ac701706bf3ea272d477445c9ae7354f09bcaea9"
  })
}

const serve_with_record: Str = "serve --listen 127.0.0.1:8090 --election alder.json --record record"

// Restarts the server on this election, with the record that it had.
fn restart_on(election: Election) {
  send_sigterm()
  write_file("alder.json", json.encode(election))
  start(serve_with_record.words().map(word => Text(word)))
}

fn with_record(scene: fn()) {
  with_server(() => {
    restart_on(sample.alder())
    scene()
  })
}

fn expect_no_start(message: Str) {
  outcome = run_command(serve_with_record)
  expect outcome.exit_code == 2 and outcome.stdout == ""
  expect outcome.stderr == "ballots: {message}\n"
}

test "the server doesn't start on a record that's in use, another election's or unreadable" {
  with_record(() => {
    expect_no_start("the record is in use by another server")

    send_sigterm()
    write_file("alder.json", sample.alder_json().replace("General Election", "Primary"))
    expect_no_start("the record is for another election")

    write_file("record/election", "")
    expect_no_start("the record can't be read: record/election is damaged")
  })
}

const city_proof: Str = "{senate}\nMAYOR DIAZ EVANS\n{bond}"

// Returns a report as the ticket writes it, with a slash between lines.
fn slashed(request: Str) -> Text { report(request).lines().join(" / ") }

fn status(ballot: Str) -> Text { slashed("STATUS 1 0 {ballot}") }

fn sign(ballot: Str, signer: Str) -> Text {
  slashed("SIGN 1 0 {ballot} {signer}\n{report("BALLOT 1 0 {ballot}")}")
}

test "a SIGN gets just what a CHECK would" {
  with_record(() => {
    for (target, proof) in [
      ("0 101-A en", "{senate}\n{bond}"),
      ("0 102-A en", city_proof),
      ("0 999-A en", city_proof),
      ("0 104-A es", city_proof),
      ("0 101-A en", "SENATE AD@MS"),
      ("999 101-A en", city_proof),
    ] {
      expect send("SIGN 1 {target} ann\n{proof}") == send("CHECK 1 {target}\n{proof}")
    }

    expect send("SIGN 1 0 101-A en ann\n{city_proof}", size: 255) == "PAD 256\n"
    for name in ["", "ann lee", "a?n"] {
      expect send("SIGN 1 0 101-A en {name}\n{city_proof}") == "ERROR 1 bad_request\n"
    }

    checked = send("CHECK 1 0 101-A en\n{city_proof}")
    expect read_file("record/sign-off-1") is none

    for _ in 0..2 {
      expect send("SIGN 1 0 101-A en ann\n{city_proof}") == checked
    }

    expect read_file("record/sign-off-1") is not none and read_file("record/sign-off-2") is none
  })
}

test "a SIGN that can't be saved isn't answered until it can be, and holds up no CHECK" {
  with_record(() => {
    since = checkpoint()
    set_disk_fault(each(:full, :error))
    expect send("SIGN 1 0 101-A en ann\n{city_proof}") == ""
    expect since.was_logged("a sign-off wasn't saved")
    expect report("CHECK 2 0 101-A en\n{city_proof}").starts_with("matches\n")
    expect status("101-A en") == "unsigned"

    set_disk_fault(:ok)
    expect report("SIGN 1 0 101-A en ann\n{city_proof}").starts_with("matches\n")
  })
}

test "without a record, only a well-formed request is told so" {
  with_server(() => {
    portion = each("101-A", "999-A")
    expect send("SIGN 1 0 {portion} en ann\n{city_proof}") == "ERROR 1 no_record\n"
    expect send("STATUS 1 0 {portion} en") == "ERROR 1 no_record\n"
    expect send("TODO 1 0") == "ERROR 1 no_record\n"
    expect send(each("TODO 1 0 en", "TODO 1 0\nSENATE")) == "ERROR 1 bad_request\n"
    expect send("STATUS 1 0 101-A") == "ERROR 1 bad_request\n"
    expect send("SIGN 1 0 101-A en\n{city_proof}") == "ERROR 1 bad_request\n"
    expect send("SIGN 1 0 101-A en ann\nSENATE AD@MS") == "ERROR 1 bad_proof\n"
  })
}

test "a STATUS has BALLOT's errors" {
  with_record(() => {
    for rest in ["0 999-A en", "0 102-A es", "0 101-A", "0 101-A en\nSENATE", "999 101-A en"] {
      expect send("STATUS 1 {rest}") == send("BALLOT 1 {rest}")
    }
  })
}

test "a sign-off covers the shared ballots, keeps its signer and outlasts the server" {
  with_record(() => {
    expect sign("101-A en", "ann") == "matches / shared precinct 104 portion 104-A"
    expect sign("104-A en", "bob") == "matches / shared precinct 101 portion 101-A"
    if each(true, false) { kill() } else { power_loss() }
    start([])
    expect status("101-A en") == "signed by ann" and status("104-A en") == "signed by ann"
    expect status("101-A es") == "unsigned" and status("102-A en") == "unsigned"
  })
}

test "a ballot whose candidates have only been rotated has changed" {
  with_record(() => {
    _ = sign("103-F en", "ann")
    restart_on(Election { ..sample.alder(), rotation: :fixed })
    expect status("103-F en")
      == "changed since ann signed / misplaced candidate SENATE CHEN expected 3 found 1"
  })
}

// The first two stations sign one version, through different portions.
const signs: List<(Text, Text, Text)> = [
  ("101-A en", "ann", "{city_proof}"),
  ("104-A en", "bob", "{city_proof}"),
  ("103-F en", "cy", "SENATE CHEN ADAMS BAKER"),
]

fn try_signing(at: Int) -> Bool {
  (ballot, signer, proof) = signs[at]
  ask_patiently("s{at}", "SIGN 1 0 {ballot} {signer}\n{proof}").contains("\nmatches\n")
}

test "stations that sign at once are all answered, and a version gets one signer" {
  with_record(() => {
    expect simulate(only: [], () => tasks.map_index(3, try_signing)) == [true, true, true]
    signer = status("101-A en")
    expect signer == "signed by ann" or signer == "signed by bob"

    start([])
    expect status("101-A en") == signer and status("104-A en") == signer
    expect status("103-F en") == "signed by cy"
  })
}

test "whatever fails, a sign-off that was answered survives, and none is half saved" {
  with_record(() => {
    were_answered = simulate(() => tasks.map_index(3, try_signing))
    before = signs.map(each => status(each.0))
    for at, was_answered in were_answered {
      if was_answered { expect before[at].starts_with("signed by ") }
    }

    expect before[0] == before[1]

    // What a failed save left behind mustn't pass for saved, or spoil the next one.
    ballot = each("101-A en", "103-F en", "102-A en")
    expect sign(ballot, "di").starts_with("matches")
    signer = status(ballot)
    power_loss()
    start([])
    expect signer.starts_with("signed by ") and status(ballot) == signer
    for at, was_answered in were_answered {
      if was_answered { expect status(signs[at].0) == before[at] }
    }
  })
}

test "a first start that's cut short leaves a record that can be used" {
  with_server(() => {
    send_sigterm()
    simulate(() => start(serve_with_record.words().map(word => Text(word))))
    start([])
    expect sign("102-A en", "ann") == "matches"
  })
}

fn whats_left() -> Text { slashed("TODO 1 0") }

fn alder_after(change: fn(edit Election)) -> Election {
  var election = sample.alder()
  change(edit election)
  election
}

fn expect_nothing_signed_by_mistake() {
  expect slashed("CHECK 1 0 101-A en\n{city_proof}") == "matches / {shared_with_104}"
  expect slashed("SIGN 2 0 101-A en ann\n{senate}\n{bond}")
    == "differs / missing contest MAYOR expected 2 / {shared_with_104}"
  expect send("SIGN 3 999 101-A en ann\n{city_proof}") == "ERROR 3 bad_offset\n"
  expect status("101-A en") == "unsigned"
  expect report("TODO 4 0") == """
    signed 0 of 8 versions
    101-A en 2 unsigned
    101-A es 1 unsigned
    101-B en 1 unsigned
    101-B es 1 unsigned
    102-A en 1 unsigned
    103-A en 1 unsigned
    103-A es 1 unsigned
    103-F en 1 unsigned

    """
}

fn sign_everything() {
  reply = send("SIGN 1 0 101-A en ann\n{city_proof}")
  expect reply.ends_with("\nmatches\n{shared_with_104}\n")
  expect send("SIGN 1 0 101-A en ann\n{city_proof}") == reply
  expect sign("104-A en", "bob") == "matches / shared precinct 101 portion 101-A"
  kill()
  start([])
  expect status("104-A en") == "signed by ann" and status("101-A es") == "unsigned"
  expect whats_left().starts_with("signed 1 of 8 versions / 101-A es 1 unsigned / ")
  for ballot in [
    "101-A es", "101-B en", "101-B es", "102-A en", "103-A en", "103-A es", "103-F en",
  ] {
    expect sign(ballot, "bob") == "matches"
  }

  expect whats_left() == "signed 8 of 8 versions"
}

fn withdraw_a_candidate() {
  restart_on(alder_after(e => e.contests[1].candidates = ["DIAZ"]))
  expect whats_left()
    == "signed 5 of 8 versions / 101-A en 2 changed / 101-A es 1 changed / 102-A en 1 changed"
  expect status("102-A en") == "changed since bob signed / extra candidate MAYOR EVANS found 1"
  expect status("103-A en") == "signed by bob"

  restart_on(sample.alder())
  expect whats_left() == "signed 8 of 8 versions"
}

fn move_onto_a_signed_version() {
  restart_on(alder_after(e => e.portions[5].districts.retain(district => district != "CITY")))
  expect whats_left() == "signed 7 of 8 versions / 104-A en 1 changed"
  expect status("104-A en")
    == "changed since ann signed / missing contest ROAD-LEVY expected 3 / extra contest MAYOR found 2"
  expect slashed("SIGN 1 0 101-B en cy\n{senate}\n{bond}\nROAD-LEVY YES NO")
    == "matches / {shared_with_104}"
  expect status("104-A en") == "signed by cy" and status("101-B en") == "signed by bob"
  expect whats_left() == "signed 8 of 8 versions"
}

fn move_back() {
  restart_on(sample.alder())
  expect whats_left() == "signed 7 of 8 versions / 104-A en 1 changed"
  expect status("104-A en")
    == "changed since cy signed / missing contest MAYOR expected 2 / extra contest ROAD-LEVY found 3"
  expect status("101-A en") == "signed by ann"
}

fn drop_two_ballots() {
  restart_on(alder_after(e => {
    e.portions[1].languages = ["en"]
    e.portions[5].languages = ["en", "es"]
    e.portions.remove(4)
  }))

  expect report("TODO 1 0") == """
    signed 4 of 6 versions
    104-A en 1 changed
    104-A es 1 unsigned
    dropped 101-B es
    dropped 103-F en

    """
  expect send("STATUS 2 0 103-F en") == "ERROR 2 unknown_portion\n"
  expect send("STATUS 3 0 101-B es") == "ERROR 3 language_not_printed\n"
}

fn start_without_the_record() {
  send_sigterm()
  write_file("alder.json", json.encode(alder_after(e => e.name = "Alder County Primary")))
  expect_no_start("the record is for another election")

  write_file("alder.json", sample.alder_json())
  start(["serve", "--listen", "127.0.0.1:8090", "--election", "alder.json"])
  expect send("TODO 1 0") == "ERROR 1 no_record\n"
}

test "one record follows an election through its late changes" {
  with_record(() => {
    expect_nothing_signed_by_mistake()
    sign_everything()
    withdraw_a_candidate()
    move_onto_a_signed_version()
    move_back()
    drop_two_ballots()
    start_without_the_record()
    move_back()
    expect status("103-F en") == "signed by bob"
  })
}

fn unsign(id: Str, ballot: Str) { expect report("UNSIGN {id} 0 {ballot}") == "unsigned\n" }

fn sign_as(id: Str, ballot: Str, signer: Str, proof: Str = city_proof) {
  expect report("SIGN {id} 0 {ballot} {signer}\n{proof}").starts_with("matches\n")
}

const only_spanish_signed: Str = """
  signed 1 of 8 versions
  101-A en 2 unsigned
  101-B en 1 unsigned
  101-B es 1 unsigned
  102-A en 1 unsigned
  103-A en 1 unsigned
  103-A es 1 unsigned
  103-F en 1 unsigned

  """

fn take_back_a_shared_version() {
  sign_as("a", "101-A en", "ann")
  sign_as("b", "101-A es", "ann")
  unsign("c", "104-A en")
  expect status("101-A en") == "unsigned" and status("104-A en") == "unsigned"
  expect status("101-A es") == "signed by ann"
  expect report("TODO 1 0") == only_spanish_signed
}

fn sign_it_again() {
  kill()
  start([])
  expect report("TODO 1 0") == only_spanish_signed
  sign_as("d", "101-A en", "ann")
  expect status("104-A en") == "signed by ann"
  unsign("e", "101-A en")
  sign_as("f", "101-A en", "bob")
  expect status("104-A en") == "signed by bob"
  expect whats_left().starts_with("signed 2 of 8 versions / 101-B en 1 unsigned / ")
}

fn take_back_nothing() {
  before = send("TODO 1 0")
  unsign("g", "102-A en")
  expect send("UNSIGN h 0 999-Z en") == "ERROR h unknown_portion\n"
  expect send("UNSIGN i 0 102-A es") == "ERROR i language_not_printed\n"
  expect send("UNSIGN j 999 101-A en") == "ERROR j bad_offset\n"
  expect send("TODO 1 0") == before

  send_sigterm()
  start(["serve", "--listen", "127.0.0.1:8090", "--election", "alder.json"])
  expect send("UNSIGN k 0 101-A en") == "ERROR k no_record\n"
}

fn without_evans() -> Election { alder_after(e => e.contests[1].candidates = ["DIAZ"]) }

fn take_back_a_later_sign_off() {
  restart_on(without_evans())
  sign_as("l", "101-A en", "cy", "{senate}\nMAYOR DIAZ\n{bond}")
  unsign("m", "101-A en")
  restart_on(sample.alder())
  expect status("101-A en") == "unsigned" and status("104-A en") == "unsigned"
  expect report("TODO 1 0") == only_spanish_signed
}

fn take_back_a_changed_ballot() {
  restart_on(without_evans())
  expect status("101-A es").starts_with("changed since ann signed / ")
  unsign("n", "101-A es")
  expect status("101-A es") == "unsigned"
  expect whats_left()
    .starts_with("signed 0 of 8 versions / 101-A en 2 unsigned / 101-A es 1 unsigned / ")

  restart_on(alder_after(e => e.portions[0].languages = ["en"]))
  expect whats_left().starts_with("signed 0 of 7 versions / ")
    and not whats_left().contains("dropped")
}

test "one record has sign-offs taken back, through restarts and late changes" {
  with_record(() => {
    take_back_a_shared_version()
    sign_it_again()
    take_back_nothing()
    take_back_a_later_sign_off()
    take_back_a_changed_ballot()
  })
}

test "an UNSIGN is refused as a STATUS is, and then changes nothing" {
  refused = [
    "0 999-A en", "0 102-A es", "0 101-A", "0 101-A en ann", "0 101-A en\nSENATE", "99 101-A en",
  ]
  with_server(() => {
    for rest in refused { expect send("UNSIGN 1 {rest}") == send("STATUS 1 {rest}") }

    restart_on(sample.alder())
    sign_as("a", "101-A en", "ann")
    for rest in refused { expect send("UNSIGN 1 {rest}") == send("STATUS 1 {rest}") }
    expect send("UNSIGN 1 10 101-A en") == "ERROR 1 bad_offset\n"
    expect send("UNSIGN 1 0 101-A en 0123456789abcdef") == "ERROR 1 bad_request\n"
    expect send("UNSIGN 1 0 101-A en", size: 255) == "PAD 256\n"
    expect status("101-A en") == "signed by ann" and read_file("record/sign-off-2") is none
  })
}

test "an UNSIGN that can't be saved isn't answered until it can be" {
  with_record(() => {
    sign_as("a", "101-A en", "ann")
    since = checkpoint()
    set_disk_fault(each(:full, :error))
    expect send("UNSIGN b 0 101-A en") == ""
    expect since.was_logged("a take-back wasn't saved")
    expect status("101-A en") == "signed by ann"

    set_disk_fault(:ok)
    unsign("b", "101-A en")
    expect status("101-A en") == "unsigned"
  })
}

// Nothing happens, the server crashes, or it restarts after a change to some other ballot.
fn interrupt(how: Int) {
  if how == 1 {
    power_loss()
    start([])
  } else if how == 2 {
    restart_on(alder_after(e => e.contests[3].candidates.reverse()))
  }
}

test "a repeated SIGN doesn't undo a take-back, even if it had nothing to sign" {
  with_record(() => {
    requests = ["ann", "bob"].map(signer => "SIGN a 0 101-A en {signer}\n{city_proof}")
    reports = requests.map(request => report(request))
    how = each(0..3)
    interrupt(how)
    unsign("b", "104-A en")
    interrupt(how)
    expect requests.map(request => report(request)) == reports
    expect send("SIGN a 8 101-A en ann\n{city_proof}").ends_with("\n{shared_with_104}\n")
    expect status("101-A en") == "unsigned" and status("104-A en") == "unsigned"
  })
}

test "a repeated UNSIGN doesn't take back a later sign-off, even if it had nothing to take back" {
  with_record(() => {
    if each(true, false) { sign_as("a", "101-A en", "ann") }
    unsign("b", "101-A en")
    how = each(0..3)
    interrupt(how)
    sign_as("c", "101-A en", "ann")
    interrupt(how)
    unsign("b", "101-A en")
    expect status("101-A en") == "signed by ann" and status("104-A en") == "signed by ann"
  })
}

test "a request isn't a repeat just because its ID was used before" {
  with_record(() => {
    sign_as("1", "101-A en", "ann")
    unsign("1", "101-A en")
    sign_as("1", "101-A en", "bob")
    expect status("101-A en") == "signed by bob"

    unsign("1", "104-A en")
    expect status("101-A en") == "unsigned"

    restart_on(without_evans())
    expect sign("101-A en", "ann").starts_with("matches") and status("101-A en") == "signed by ann"

    // This one is the same to the byte, so it is a repeat.
    restart_on(sample.alder())
    sign_as("2", "101-A en", "cy")
    restart_on(without_evans())
    expect sign("101-A en", "ann").starts_with("matches")
    expect status("101-A en") == "changed since cy signed / extra candidate MAYOR EVANS found 2"
  })
}

// The first two stations take back one version, through different portions.
fn try_unsigning(at: Int) -> Bool {
  ask_patiently("u{at}", "UNSIGN u{at} 0 {signs[at].0}").ends_with("\nunsigned\n")
}

test "whatever fails, a take-back that was answered survives, and other ballots stay signed" {
  with_record(() => {
    for ballot in ["101-A en", "101-A es", "103-F en"] { _ = sign(ballot, "ann") }
    were_answered = simulate(() => tasks.map_index(3, try_unsigning))
    power_loss()
    start([])
    for at, was_answered in were_answered {
      if was_answered { expect status(signs[at].0) == "unsigned" }
    }

    expect status("101-A en") == status("104-A en") and status("101-A es") == "signed by ann"
  })
}

// A save that fails may leave its file behind, which a restart would then read.
test "a SIGN that went unanswered doesn't come back after an UNSIGN" {
  with_record(() => {
    _ = simulate(() => try_signing(0))
    unsign("b", "101-A en")
    if each(true, false) { kill() } else { power_loss() }
    start([])
    expect status("101-A en") == "unsigned"
  })
}

test "an UNSIGN that went unanswered doesn't come back after a SIGN" {
  with_record(() => {
    sign_as("a", "101-A en", "ann")
    _ = simulate(() => try_unsigning(0))
    sign_as("b", "101-A en", "ann")
    if each(true, false) { kill() } else { power_loss() }
    start([])
    expect status("101-A en") == "signed by ann"
  })
}

test "stations that sign and unsign at once are all answered, and leave a version all one way" {
  with_record(() => {
    _ = sign("103-F en", "ann")
    were_answered = simulate(only: [], () => tasks.map_index(4, at => if at < 2 {
      try_signing(at)
    } else {
      try_unsigning(at - 2)
    }))

    expect were_answered == [true, true, true, true]
    outcome = status("101-A en")
    expect status("104-A en") == outcome
    expect whats_left().starts_with("signed {if outcome == "unsigned" { 1 } else { 2 }} of 8 ")

    kill()
    start([])
    expect status("101-A en") == outcome and status("104-A en") == outcome
    expect status("103-F en") == "signed by ann"
  })
}

// Returns the name and the contents of each file.
fn files_in(folder: Path) -> List<(Text, Text)> {
  io.list_names(folder).sorted().map(name => (name, io.read_text("{folder}/{name}")))
}

fn copy_folder(from: Path, to: Path) {
  io.make_folders(to)
  for (name, contents) in files_in(from) { io.save("{to}/{name}", contents) }
}

fn expect_not_saved(request: Str, kind: Str) {
  since = checkpoint()
  expect send(request) == ""
  expect since.log_lines().any(line => line.starts_with("ballots: a {kind} wasn't saved: "))
}

test "nothing is saved while a copy stands in for the record's folder" {
  with_record(() => {
    sign_as("a", "101-A en", "ann")
    before = files_in("record")
    io.rename("record", "moved")
    copy_folder("moved", "record")
    expect_not_saved("UNSIGN b 0 101-A en", "take-back")
    expect files_in("record") == before and files_in("moved") == before

    // These need no save.
    expect status("101-A en") == "signed by ann"
    expect report("CHECK c 0 101-A en\n{city_proof}").starts_with("matches\n")
    sign_as("a", "101-A en", "ann")

    io.remove_tree("record")
    io.rename("moved", "record")
    unsign("b", "101-A en")
    start([])
    expect status("101-A en") == "unsigned"
  })
}

test "nothing is saved while the record lacks its election file or its last file" {
  with_record(() => {
    sign_as("a", "101-A en", "ann")
    copy_folder("record", "backup")
    deleted: List<Text> = each(["election", "sign-off-1"], ["election"], ["sign-off-1"])
    for name in deleted { remove_file("record/{name}") }
    left = files_in("record")
    expect_not_saved("SIGN b 0 101-A es bob\n{city_proof}", "sign-off")
    expect status("101-A es") == "unsigned" and files_in("record") == left

    copy_folder("backup", "record")
    sign_as("b", "101-A es", "bob")
    start([])
    expect status("101-A es") == "signed by bob"
  })
}

test "a record can be reached by a link, be backed up and hold other files" {
  with_server(() => {
    io.make_folders("linked")
    file_details.make_symlink("linked", at: "record")
    restart_on(sample.alder())
    sign_as("a", "101-A en", "ann")
    copy_folder("linked", "backup")
    write_file("linked/notes.txt", "Backed up on Friday.")
    sign_as("b", "101-A es", "bob")
    start([])
    expect whats_left().starts_with("signed 2 of 8 versions / ")
  })
}

// Each sync takes 2 s, and a save has one for its file and then one for the folder.
test "a change isn't answered if the folder is swapped or emptied while it's being saved" {
  with_record(() => {
    sign_as("a", "101-A en", "ann")
    copy_folder("record", "backup")
    delay = each(1s, 3s)
    is_swapped = each(true, false)
    set_disk_fault(:slow(2s))
    (reply, _) = tasks.all(
      () => write_bytes("station", "UNSIGN b 0 101-A en".pad_end(1200), 10s).bytes(),
      () => {
        scenarios.wait(delay)
        if is_swapped {
          io.rename("record", "moved", durable: false)
          io.rename("backup", "record", durable: false)
        } else {
          for name in ["election", "sign-off-1"] { io.remove("record/{name}", durable: false) }
        }
      },
    )

    expect reply.utf8_lossy() == "" and status("101-A en") == "signed by ann"

    // What that save left behind mustn't spoil the next one.
    set_disk_fault(:ok)
    if is_swapped {
      io.remove_tree("record")
      io.rename("moved", "record")
    } else {
      copy_folder("backup", "record")
    }

    sign_as("c", "101-A es", "bob")
    start([])
    expect status("101-A en") == "signed by ann" and status("101-A es") == "signed by bob"
  })
}

test "a repeated SIGN doesn't replace a later sign-off, once the file has changed back" {
  with_record(() => {
    request = "SIGN a1 0 101-A en ann\n{city_proof}"
    _ = send(request)
    restart_on(without_evans())
    sign_as("b1", "101-A en", "bob", "{senate}\nMAYOR DIAZ\n{bond}")
    restart_on(sample.alder())
    before = files_in("record")
    expect slashed(request) == "matches / {shared_with_104}"
    expect files_in("record") == before
    expect status("101-A en")
      == "changed since bob signed / missing candidate MAYOR EVANS expected 2"
    expect whats_left().starts_with("signed 0 of 8 versions / 101-A en 2 changed / ")

    sign_as("a2", "101-A en", "ann")
    expect status("101-A en") == "signed by ann"
  })
}

test "a repeated SIGN doesn't sign a portion that has joined its version since" {
  with_record(() => {
    request = "SIGN a1 0 101-A en ann\n{city_proof}"
    _ = send(request)
    restart_on(alder_after(e => e.portions[1].districts.push("CITY")))
    expect slashed(request) == "matches / shared precinct 101 portion 101-B / {shared_with_104}"
    expect status("101-B en") == "unsigned" and status("101-A en") == "signed by ann"
    expect whats_left().starts_with("signed 0 of 6 versions / 101-B en 1 unsigned / ")
  })
}

test "a SIGN that differed wasn't carried out, so it signs if it's sent again and matches" {
  with_record(() => {
    request = "SIGN c1 0 101-A en cy\n{senate}\nMAYOR DIAZ\n{bond}"
    expect slashed(request)
      == "differs / missing candidate MAYOR EVANS expected 2 / {shared_with_104}"
    restart_on(without_evans())
    expect slashed(request).starts_with("matches / ") and status("101-A en") == "signed by cy"
  })
}
