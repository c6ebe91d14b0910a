// These tests run the real main on a simulated network and clock.
import server/scenarios {
  checkpoint, run_command, send_sigterm, udp_connect_to, write_bytes, write_file,
}
import ./sample

with scenarios

fn with_server(scene: fn()) {
  scenarios.run(
    main,
    settings: ["serve", "--listen", "127.0.0.1:8090", "--election", "alder.json"],
    files: [("alder.json", sample.alder_json())],
    () => {
      udp_connect_to("station", 8090)
      scene()
    },
  )
}

// Returns the reply, which is empty if none comes.
fn send(datagram: [u8]) -> Text { write_bytes("station", datagram, 1s).bytes().utf8_lossy() }

test "a ballot has the contests of its districts, once each even where they overlap" {
  with_server(() => {
    expect send("BALLOT 1 101-A en")
      == "REPORT 1\nSENATE ADAMS BAKER CHEN\nMAYOR DIAZ EVANS\nLIBRARY-BOND YES NO\n"
    expect send("BALLOT 2 103-A es\n") == "REPORT 2\nSENATE ADAMS BAKER CHEN\nROAD-LEVY YES NO\n"
  })
}

test "a request that can't be answered is told why" {
  with_server(() => {
    expect send("BALLOT 1 999-A en") == "ERROR 1 unknown_portion\n"
    expect send("BALLOT 2 102-A es") == "ERROR 2 language_not_printed\n"
    expect send("BALLOT 3 101-A") == "ERROR 3 bad_request\n"
    expect send("BALLOT 4 101-A en\nSENATE") == "ERROR 4 bad_request\n"
    expect send("BALLOT ? 101-A en") == "ERROR - bad_request\n"
  })
}

test "a datagram that isn't a request gets no reply" {
  with_server(() => {
    expect send(each("ERROR 1 bad_request\n", "REPORT 1\n", "GET / HTTP/1.1\r\n", "\0")) == ""
    expect send("BALLOT 1 103-A en").starts_with("REPORT 1")
  })
}

test "SIGTERM stops the server at once" {
  with_server(() => {
    since = checkpoint()
    send_sigterm()
    expect since.exit_codes() == [0] and checkpoint().at - since.at < 1000
  })
}

// Starts the server on the sample election with a piece of its text replaced.
fn expect_refused(before: Str, after: Str, message: Str) {
  scenarios.run(main, autostart: false, () => {
    write_file("bad.json", sample.alder_json().replace(before, after))
    outcome = run_command("serve --listen 127.0.0.1:8090 --election bad.json")
    expect outcome.exit_code == 2 and outcome.stdout == ""
    expect outcome.stderr.starts_with("ballots: {message}")
  })
}

test "the server doesn't start on an election with a mistake" {
  expect_refused(`"CHEN"`, `"ADAMS"`, `"contest SENATE lists candidate ADAMS twice"`)
}

test "the server doesn't start on a code that isn't one word" {
  reason = "must be 1 to 32 letters, digits, dots, dashes or underscores"
  expect_refused(`"es"`, `"es MX"`, "\"bad.json\":3: languages: {reason}")
}

test "the server doesn't start on a misspelled field" {
  expect_refused(`"name"`, `"nmae"`, `"bad.json":2: nmae isn't allowed here. Did you mean name?`)
}
