// The commands: what keeps the server from starting, how it stops, and what `invent` prints. The
// scenes about a server that's running are in scenes/, with a file for each subject.
import codec
import io
import json
import sha256
import server/scenarios { checkpoint, run_command, send_sigterm, write_file }
import ./sample { alder_after, alder_json }
import ./scenes/steps {
  expect_no_start, launch, report, restart_on, serve_with_record, whats_left, with_machine,
  with_record, with_server,
}

with scenarios

test "the server doesn't start on an election with a mistake" {
  with_machine(() => {
    expect_no_start(
      alder_json().replace(`"CHEN"`, `"ADAMS"`),
      "contest SENATE lists candidate ADAMS twice",
    )
    expect_no_start(
      alder_json().replace(`"languages": ["en"]`, `"languages": []`),
      "portion 102-A has no language",
    )
  })
}

test "the server doesn't start if a precinct has no portion, until it's left out too" {
  with_machine(() => {
    var election = sample.alder()
    election.portions.retain(portion => portion.code != "102-A")
    expect_no_start(json.encode(election), "precinct 102 has no portion")

    election.precincts.retain(precinct => precinct != "102")
    restart_on(election, steps.serve)
    expect report("BALLOT 1 0 103-A en") == "SENATE BAKER CHEN ADAMS\nROAD-LEVY YES NO\n"
  })
}

test "the server doesn't start if a portion has no contests, though a precinct is named first" {
  with_machine(() => {
    var election = sample.alder()
    election.portions[4].districts = ["WEST"]
    expect_no_start(json.encode(election), "portion 103-F has no contests")

    election.portions.retain(portion => portion.code != "102-A")
    expect_no_start(json.encode(election), "precinct 102 has no portion")
  })
}

test "the server doesn't start if a language is on nobody's ballot, until it's left out too" {
  with_machine(() => {
    var election = sample.alder()
    for edit portion in election.portions { portion.languages = ["en"] }
    expect_no_start(json.encode(election), "language es is on nobody's ballot")

    election.languages = ["zh", "en", "es"]
    expect_no_start(json.encode(election), "language zh is on nobody's ballot")

    portions = election.portions.filter(portion => portion.code != "102-A")
    expect_no_start(json.encode(Election { ..election, portions }), "precinct 102 has no portion")

    election.languages = ["en"]
    restart_on(election)
    expect whats_left().starts_with("signed 0 of 5 versions / ")
  })
}

test "the server doesn't start on an election with no precincts" {
  with_machine(() => {
    var election = Election { ..sample.alder(), precincts: [], portions: [], contests: [] }
    expect_no_start(json.encode(election), "the election has no precincts")

    election.languages.clear()
    expect_no_start(json.encode(election), "the election has no precincts")
  })
}

test "the server doesn't start on a code that isn't one word" {
  with_machine(() => {
    reason = "must be 1 to 32 letters, digits, dots, dashes or underscores"
    expect_no_start(
      alder_json().replace(`"es"`, `"es MX"`),
      "election.json:3: \"languages[1]\": {reason}",
    )
  })
}

test "the server doesn't start on a misspelled field" {
  with_machine(() => {
    expect_no_start(
      alder_json().replace(`"name"`, `"nmae"`),
      `election.json:2: line 2: nmae isn't allowed here. Did you mean name?`,
    )
  })
}

// Other Stet programs take this variable as leave to skip unknown fields. Skipping this one would
// put the road levy on the city's ballots.
test "no environment variable lets a misspelled field through" {
  with_machine(() => {
    write_file("election.json", alder_json().replace(`"except"`, `"excepts"`))
    server = scenarios.start_command("STET_UNKNOWN_KEYS=warn {steps.serve}")
    expect server.wait_for_exit(5s) == 2
  })
}

// A list that was taken to be empty would quietly leave a contest or its names off a ballot.
test "the server doesn't start if a field is left out" {
  (line, owner, field, value) = each(
    (13, "portions[2]", "districts", `["COUNTY", "EAST", "CITY"],`),
    (17, "portions[4]", "electorate", `"federal-only",`),
    (23, "contests[0]", "open_to", `["resident", "federal-only"],`),
    (27, "contests[2]", "candidates", `["YES", "NO"],`),
  )
  with_machine(() => {
    expect_no_start(
      alder_json().replace("\"{field}\": {value}", ""),
      "election.json:{line}: \"{owner}.{field}\": is needed",
    )
  })
}

test "the server doesn't start on a file that's absent, cut short or ambiguous" {
  with_machine(() => {
    expect_no_start(
      alder_json().replace("\n}", ""),
      "election.json:32: must be JSON, but ends too soon",
    )
    expect_no_start(
      alder_json().replace(`"except"`, `"except": [], "except"`),
      `election.json:29: "contests[3].except": appears twice`,
    )
    expect_no_start(
      alder_json(),
      `"absent.json": no such file or folder`,
      steps.serve.replace("election.json", "absent.json"),
    )
  })
}

test "the server doesn't start on a record that's in use, another election's or unreadable" {
  with_record(() => {
    expect_no_start(alder_json(), "the record is in use by another server", serve_with_record)

    send_sigterm()
    primary = alder_json().replace("General Election", "Primary")
    expect_no_start(primary, "the record is for another election", serve_with_record)

    write_file("record/election", "")
    expect_no_start(
      primary,
      "the record can't be read: record/election is damaged",
      serve_with_record,
    )
  })
}

test "the election is checked first, then the record, and then the port" {
  // The server that this starts has no record, and only keeps the port in use.
  with_server(() => {
    without_102 = alder_after(e => e.portions.retain(portion => portion.code != "102-A"))
    expect_no_start(json.encode(without_102), "precinct 102 has no portion", serve_with_record)
    expect io.stat("record") is none

    write_file("election.json", alder_json())
    expect run_command(serve_with_record).exit_code == 1
    expect io.list_names("record") == ["election"]

    primary = alder_after(e => e.name = "Primary")
    expect_no_start(json.encode(primary), "the record is for another election", serve_with_record)
  })
}

test "a ballot that's too long is reported after a repeated code, and ahead of an empty precinct" {
  with_machine(() => {
    var election = sample.alder()
    election.portions.retain(portion => portion.code != "102-A")
    for number in 0..6500 { election.contests[0].candidates.push(number.zero_pad(9)) }
    expect_no_start(
      json.encode(election),
      "portion 101-A's ballot is 65061 bytes, which is too long for a datagram",
    )

    election.contests[3].candidates.push("NO")
    expect_no_start(json.encode(election), "contest ROAD-LEVY lists candidate NO twice")
  })
}

test "SIGTERM stops the server at once" {
  with_server(() => {
    since = checkpoint()
    send_sigterm()
    expect since.exit_codes() == [0] and checkpoint().at - since.at < 1000
  })
}

// A supervisor would take a 0 to mean that the server was told to stop, and wouldn't restart it.
test "the server exits with 1 if its socket fails" {
  with_machine(() => {
    Udp.receive.answer_next(each(:closed, :malformed))
    outcome = run_command(steps.serve)
    expect outcome.exit_code == 1 and outcome.stderr == "ballots: the socket failed\n"
  })
}

test "an invented election can be served" {
  with_machine(() => {
    invented = run_command("invent --seed 7 --precincts 12")
    expect invented.exit_code == 0
    write_file("election.json", invented.stdout)
    launch(steps.serve)
    expect report("BALLOT 1 0 0012-1 en").starts_with("SENATE ")

    expect run_command("invent --precincts 0").exit_code == 2
    expect run_command("invent --precincts 20001").exit_code == 2
  })
}

test "the election that README.md invents stays the same, to the byte" {
  with_machine(() => {
    expect codec.hex(sha256.sha256(run_command("invent --seed 1 --precincts 300").stdout))
      == "33e850ae3cff651110c0b590ac701706bf3ea272d477445c9ae7354f09bcaea9"
  })
}
