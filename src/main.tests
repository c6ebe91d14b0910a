// These tests run the real main on a simulated network and clock.
import codec
import file_details
import io
import json
import sha256
import tasks
import server/scenarios {
  checkpoint, remove_file, run_command, send_sigterm, set_disk_fault, start, write_bytes,
  write_file,
}
import ./sample { alder_json, city_proof }
import ./scenes/steps {
  Crash, ask_patiently, expect_no_start, files_in, launch, proof_of, report, restart_after,
  restart_on, send, serve_with_record, sign, slashed, status, unsign, whats_left, with_machine,
  with_record, with_server,
}

with scenarios

const checks: List<Text> = [
  "CHECK a 0 103-F en\nSENATE CHEN ADAMS BAKER",
  "CHECK b 0 103-F en\nSENATE ADAMS BAKER CHEN",
  "CHECK c 0 101-A es\nMAYOR",
]

test "stations that ask at once each get their own answer" {
  with_server(() => {
    alone = checks.map(request => send(request))
    together = simulate(only: [], () => tasks.map_index(3, i => ask_patiently("s{i}", checks[i])))
    expect together == alone
  })
}

test "faults may lose an answer, but never change it" {
  with_server(() => {
    before = send(checks[1])
    during = simulate(() => ask_patiently("unlucky", checks[1]))
    expect during == before or during == ""

    start([])
    expect send(checks[1]) == before
  })
}

test "SIGTERM stops the server at once" {
  with_server(() => {
    since = checkpoint()
    send_sigterm()
    expect since.exit_codes() == [0] and checkpoint().at - since.at < 1000
  })
}

// A supervisor would take a 0 to mean that the server was told to stop, and wouldn't restart it.
test "the server exits with 1 if its socket fails" {
  with_machine(() => {
    Udp.receive.answer_next(each(:closed, :malformed))
    outcome = run_command(steps.serve)
    expect outcome.exit_code == 1 and outcome.stderr == "ballots: the socket failed\n"
  })
}

test "the server doesn't start on an election with a mistake" {
  with_machine(() => {
    expect_no_start(
      alder_json().replace(`"CHEN"`, `"ADAMS"`),
      "contest SENATE lists candidate ADAMS twice",
    )
    expect_no_start(
      alder_json().replace(`"languages": ["en"]`, `"languages": []`),
      "portion 102-A has no language",
    )
  })
}

test "the server doesn't start if a precinct has no portion, until it's left out too" {
  with_machine(() => {
    var election = sample.alder()
    election.portions.retain(portion => portion.code != "102-A")
    expect_no_start(json.encode(election), "precinct 102 has no portion")

    election.precincts.retain(precinct => precinct != "102")
    restart_on(election, steps.serve)
    expect report("BALLOT 1 0 103-A en") == "SENATE BAKER CHEN ADAMS\nROAD-LEVY YES NO\n"
  })
}

test "the server doesn't start if a portion has no contests, though a precinct is named first" {
  with_machine(() => {
    var election = sample.alder()
    election.portions[4].districts = ["WEST"]
    expect_no_start(json.encode(election), "portion 103-F has no contests")

    election.portions.retain(portion => portion.code != "102-A")
    expect_no_start(json.encode(election), "precinct 102 has no portion")
  })
}

test "the server doesn't start if a language is on nobody's ballot, until it's left out too" {
  with_machine(() => {
    var election = sample.alder()
    for edit portion in election.portions { portion.languages = ["en"] }
    expect_no_start(json.encode(election), "language es is on nobody's ballot")

    election.languages = ["zh", "en", "es"]
    expect_no_start(json.encode(election), "language zh is on nobody's ballot")

    portions = election.portions.filter(portion => portion.code != "102-A")
    expect_no_start(json.encode(Election { ..election, portions }), "precinct 102 has no portion")

    election.languages = ["en"]
    restart_on(election)
    expect whats_left().starts_with("signed 0 of 5 versions / ")
  })
}

test "the server doesn't start on an election with no precincts" {
  with_machine(() => {
    var election = Election { ..sample.alder(), precincts: [], portions: [], contests: [] }
    expect_no_start(json.encode(election), "the election has no precincts")

    election.languages.clear()
    expect_no_start(json.encode(election), "the election has no precincts")
  })
}

test "the server doesn't start on a code that isn't one word" {
  with_machine(() => {
    reason = "must be 1 to 32 letters, digits, dots, dashes or underscores"
    expect_no_start(
      alder_json().replace(`"es"`, `"es MX"`),
      "alder.json:3: \"languages[1]\": {reason}",
    )
  })
}

test "the server doesn't start on a misspelled field" {
  with_machine(() => {
    expect_no_start(
      alder_json().replace(`"name"`, `"nmae"`),
      `alder.json:2: line 2: nmae isn't allowed here. Did you mean name?`,
    )
  })
}

// Other Stet programs take this variable as leave to skip unknown fields. Skipping this one would
// put the road levy on the city's ballots.
test "no environment variable lets a misspelled field through" {
  with_machine(() => {
    write_file("alder.json", alder_json().replace(`"except"`, `"excepts"`))
    server = scenarios.start_command("STET_UNKNOWN_KEYS=warn {steps.serve}")
    expect server.wait_for_exit(5s) == 2
  })
}

// A list that was taken to be empty would quietly leave a contest or its names off a ballot.
test "the server doesn't start if a field is left out" {
  (line, owner, field, value) = each(
    (13, "portions[2]", "districts", `["COUNTY", "EAST", "CITY"],`),
    (17, "portions[4]", "electorate", `"federal-only",`),
    (23, "contests[0]", "open_to", `["resident", "federal-only"],`),
    (27, "contests[2]", "candidates", `["YES", "NO"],`),
  )
  with_machine(() => {
    expect_no_start(
      alder_json().replace("\"{field}\": {value}", ""),
      "alder.json:{line}: \"{owner}.{field}\": is needed",
    )
  })
}

test "the server doesn't start on a file that's absent, cut short or ambiguous" {
  with_machine(() => {
    expect_no_start(
      alder_json().replace("\n}", ""),
      "alder.json:32: must be JSON, but ends too soon",
    )
    expect_no_start(
      alder_json().replace(`"except"`, `"except": [], "except"`),
      `alder.json:29: "contests[3].except": appears twice`,
    )
    expect_no_start(
      alder_json(),
      `"absent.json": no such file or folder`,
      steps.serve.replace("alder.json", "absent.json"),
    )
  })
}

test "an invented election can be served" {
  with_machine(() => {
    invented = run_command("invent --seed 7 --precincts 12")
    expect invented.exit_code == 0
    write_file("alder.json", invented.stdout)
    launch(steps.serve)
    expect report("BALLOT 1 0 0012-1 en").starts_with("SENATE ")

    expect run_command("invent --precincts 0").exit_code == 2
    expect run_command("invent --precincts 20001").exit_code == 2
  })
}

test "the election that README.md invents stays the same, to the byte" {
  with_machine(() => {
    expect codec.hex(sha256.sha256(run_command("invent --seed 1 --precincts 300").stdout))
      == "33e850ae3cff651110c0b590ac701706bf3ea272d477445c9ae7354f09bcaea9"
  })
}

test "the server doesn't start on a record that's in use, another election's or unreadable" {
  with_record(() => {
    expect_no_start(alder_json(), "the record is in use by another server", serve_with_record)

    send_sigterm()
    primary = alder_json().replace("General Election", "Primary")
    expect_no_start(primary, "the record is for another election", serve_with_record)

    write_file("record/election", "")
    expect_no_start(
      primary,
      "the record can't be read: record/election is damaged",
      serve_with_record,
    )
  })
}

test "a SIGN that can't be saved isn't answered until it can be, and holds up no CHECK" {
  with_record(() => {
    since = checkpoint()
    set_disk_fault(each(:full, :error))
    expect send("SIGN 1 0 101-A en ann\n{city_proof}") == ""
    expect since.was_logged("a sign-off wasn't saved")
    expect report("CHECK 2 0 101-A en\n{city_proof}").starts_with("matches\n")
    expect status("101-A en") == "unsigned"

    set_disk_fault(:ok)
    expect report("SIGN 1 0 101-A en ann\n{city_proof}").starts_with("matches\n")
  })
}

// The first two stations sign one version, through different portions.
const signs: List<(Text, Text, Text)> = [
  ("101-A en", "ann", "{city_proof}"),
  ("104-A en", "bob", "{city_proof}"),
  ("103-F en", "cy", "SENATE CHEN ADAMS BAKER"),
]

fn try_signing(at: Int) -> Bool {
  (ballot, signer, proof) = signs[at]
  ask_patiently("s{at}", "SIGN 1 0 {ballot} {signer}\n{proof}").contains("\nmatches\n")
}

test "stations that sign at once are all answered, and a version gets one signer" {
  with_record(() => {
    expect simulate(only: [], () => tasks.map_index(3, try_signing)) == [true, true, true]
    signer = status("101-A en")
    expect signer == "signed by ann" or signer == "signed by bob"

    start([])
    expect status("101-A en") == signer and status("104-A en") == signer
    expect status("103-F en") == "signed by cy"
  })
}

test "whatever fails, a sign-off that was answered survives, and none is half saved" {
  with_record(() => {
    were_answered = simulate(() => tasks.map_index(3, try_signing))
    before = signs.map(each => status(each.0))
    for at, was_answered in were_answered {
      if was_answered { expect before[at].starts_with("signed by ") }
    }

    expect before[0] == before[1]

    // What a failed save left behind mustn't pass for saved, or spoil the next one.
    ballot = each("101-A en", "103-F en", "102-A en")
    sign("1", ballot, "di", proof_of(ballot))
    signer = status(ballot)
    restart_after(:power_cut)
    expect signer.starts_with("signed by ") and status(ballot) == signer
    for at, was_answered in were_answered {
      if was_answered { expect status(signs[at].0) == before[at] }
    }
  })
}

test "a first start that's cut short leaves a record that can be used" {
  with_server(() => {
    send_sigterm()
    simulate(() => launch(serve_with_record))
    start([])
    expect slashed("SIGN 1 0 102-A en ann\n{proof_of("102-A en")}") == "matches"
  })
}

test "an UNSIGN that can't be saved isn't answered until it can be" {
  with_record(() => {
    sign("a", "101-A en", "ann")
    since = checkpoint()
    set_disk_fault(each(:full, :error))
    expect send("UNSIGN b 0 101-A en") == ""
    expect since.was_logged("a take-back wasn't saved")
    expect status("101-A en") == "signed by ann"

    set_disk_fault(:ok)
    unsign("b", "101-A en")
    expect status("101-A en") == "unsigned"
  })
}

// The first two stations take back one version, through different portions.
fn try_unsigning(at: Int) -> Bool {
  ask_patiently("u{at}", "UNSIGN u{at} 0 {signs[at].0}").ends_with("\nunsigned\n")
}

test "whatever fails, a take-back that was answered survives, and other ballots stay signed" {
  with_record(() => {
    for ballot in ["101-A en", "101-A es", "103-F en"] {
      sign("1", ballot, "ann", proof_of(ballot))
    }

    were_answered = simulate(() => tasks.map_index(3, try_unsigning))
    restart_after(:power_cut)
    for at, was_answered in were_answered {
      if was_answered { expect status(signs[at].0) == "unsigned" }
    }

    expect status("101-A en") == status("104-A en") and status("101-A es") == "signed by ann"
  })
}

// A save that fails may leave its file behind, which a restart would then read.
test "a SIGN that went unanswered doesn't come back after an UNSIGN" {
  with_record(() => {
    _ = simulate(() => try_signing(0))
    unsign("b", "101-A en")
    restart_after(each(Crash.all))
    expect status("101-A en") == "unsigned"
  })
}

test "an UNSIGN that went unanswered doesn't come back after a SIGN" {
  with_record(() => {
    sign("a", "101-A en", "ann")
    _ = simulate(() => try_unsigning(0))
    sign("b", "101-A en", "ann")
    restart_after(each(Crash.all))
    expect status("101-A en") == "signed by ann"
  })
}

test "stations that sign and unsign at once are all answered, and leave a version all one way" {
  with_record(() => {
    sign("1", "103-F en", "ann", proof_of("103-F en"))
    were_answered = simulate(only: [], () => tasks.map_index(4, at => if at < 2 {
      try_signing(at)
    } else {
      try_unsigning(at - 2)
    }))

    expect were_answered == [true, true, true, true]
    outcome = status("101-A en")
    expect status("104-A en") == outcome
    expect whats_left().starts_with("signed {if outcome == "unsigned" { 1 } else { 2 }} of 8 ")

    restart_after(:killed)
    expect status("101-A en") == outcome and status("104-A en") == outcome
    expect status("103-F en") == "signed by ann"
  })
}

fn copy_folder(from: Path, to: Path) {
  io.make_folders(to)
  for (name, contents) in files_in(from) { io.save("{to}/{name}", contents) }
}

fn expect_not_saved(request: Str, kind: Str) {
  since = checkpoint()
  expect send(request) == ""
  expect since.log_lines().any(line => line.starts_with("ballots: a {kind} wasn't saved: "))
}

test "nothing is saved while a copy stands in for the record's folder" {
  with_record(() => {
    sign("a", "101-A en", "ann")
    before = files_in("record")
    io.rename("record", "moved")
    copy_folder("moved", "record")
    expect_not_saved("UNSIGN b 0 101-A en", "take-back")
    expect files_in("record") == before and files_in("moved") == before

    // These need no save.
    expect status("101-A en") == "signed by ann"
    expect report("CHECK c 0 101-A en\n{city_proof}").starts_with("matches\n")
    sign("a", "101-A en", "ann")

    io.remove_tree("record")
    io.rename("moved", "record")
    unsign("b", "101-A en")
    start([])
    expect status("101-A en") == "unsigned"
  })
}

test "nothing is saved while the record lacks its election file or its last file" {
  with_record(() => {
    sign("a", "101-A en", "ann")
    copy_folder("record", "backup")
    deleted: List<Text> = each(["election", "sign-off-1"], ["election"], ["sign-off-1"])
    for name in deleted { remove_file("record/{name}") }
    left = files_in("record")
    expect_not_saved("SIGN b 0 101-A es bob\n{city_proof}", "sign-off")
    expect status("101-A es") == "unsigned" and files_in("record") == left

    copy_folder("backup", "record")
    sign("b", "101-A es", "bob")
    start([])
    expect status("101-A es") == "signed by bob"
  })
}

test "a record can be reached by a link, be backed up and hold other files" {
  with_machine(() => {
    io.make_folders("linked")
    file_details.make_symlink("linked", at: "record")
    launch(serve_with_record)
    sign("a", "101-A en", "ann")
    copy_folder("linked", "backup")
    write_file("linked/notes.txt", "Backed up on Friday.")
    sign("b", "101-A es", "bob")
    start([])
    expect whats_left().starts_with("signed 2 of 8 versions / ")
  })
}

// Each sync takes 2 s, and a save has one for its file and then one for the folder.
test "a change isn't answered if the folder is swapped or emptied while it's being saved" {
  with_record(() => {
    sign("a", "101-A en", "ann")
    copy_folder("record", "backup")
    delay = each(1s, 3s)
    is_swapped = each(true, false)
    set_disk_fault(:slow(2s))
    (reply, _) = tasks.all(
      () => write_bytes("station", "UNSIGN b 0 101-A en".pad_end(1200), 10s).bytes(),
      () => {
        scenarios.wait(delay)
        if is_swapped {
          io.rename("record", "moved", durable: false)
          io.rename("backup", "record", durable: false)
        } else {
          for name in ["election", "sign-off-1"] { io.remove("record/{name}", durable: false) }
        }
      },
    )

    expect reply.utf8_lossy() == "" and status("101-A en") == "signed by ann"

    // What that save left behind mustn't spoil the next one.
    set_disk_fault(:ok)
    if is_swapped {
      io.remove_tree("record")
      io.rename("moved", "record")
    } else {
      copy_folder("backup", "record")
    }

    sign("c", "101-A es", "bob")
    start([])
    expect status("101-A en") == "signed by ann" and status("101-A es") == "signed by bob"
  })
}
