// Stations that act at once, while a simulation reorders them, kills the server and fails its disk.
import tasks
import server/scenarios { send_sigterm, start, udp_connect_to }
import ../sample { city_proof }
import ./steps {
  Crash, launch, proof_of, restart_after, send, serve_with_record, sign, slashed, status, unsign,
  whats_left, with_record, with_server,
}

with scenarios

// Asks until a reply comes, as a station does, and returns it. It's empty if none ever does.
fn ask_patiently(station: Str, request: Str) -> Text {
  udp_connect_to(station, 8090)
  for _ in 0..5 {
    reply = send(request, station: station)
    if not reply.is_empty() { return reply }
  }

  ""
}

const checks: List<Text> = [
  "CHECK a 0 103-F en\nSENATE CHEN ADAMS BAKER",
  "CHECK b 0 103-F en\nSENATE ADAMS BAKER CHEN",
  "CHECK c 0 101-A es\nMAYOR",
]

test "stations that ask at once each get their own answer" {
  with_server(() => {
    alone = checks.map(request => send(request))
    together = simulate(only: [], () => tasks.map_index(3, i => ask_patiently("s{i}", checks[i])))
    expect together == alone
  })
}

test "faults may lose an answer, but never change it" {
  with_server(() => {
    before = send(checks[1])
    during = simulate(() => ask_patiently("unlucky", checks[1]))
    expect during == before or during == ""

    start([])
    expect send(checks[1]) == before
  })
}

// The first two stations sign one version, through different portions.
const sign_offs: List<(Text, Text, Text)> = [
  ("101-A en", "ann", "{city_proof}"),
  ("104-A en", "bob", "{city_proof}"),
  ("103-F en", "cy", "SENATE CHEN ADAMS BAKER"),
]

fn try_signing(at: Int) -> Bool {
  (ballot, signer, proof) = sign_offs[at]
  ask_patiently("s{at}", "SIGN 1 0 {ballot} {signer}\n{proof}").contains("\nmatches\n")
}

// The first two stations take back one version, through different portions.
fn try_unsigning(at: Int) -> Bool {
  ask_patiently("u{at}", "UNSIGN u{at} 0 {sign_offs[at].0}").ends_with("\nunsigned\n")
}

test "stations that sign at once are all answered, and a version gets one signer" {
  with_record(() => {
    expect simulate(only: [], () => tasks.map_index(3, try_signing)) == [true, true, true]
    signer = status("101-A en")
    expect signer == "signed by ann" or signer == "signed by bob"

    start([])
    expect status("101-A en") == signer and status("104-A en") == signer
    expect status("103-F en") == "signed by cy"
  })
}

test "stations that sign and unsign at once are all answered, and leave a version all one way" {
  with_record(() => {
    sign("1", "103-F en", "ann", proof_of("103-F en"))
    were_answered = simulate(only: [], () => tasks.map_index(4, at => if at < 2 {
      try_signing(at)
    } else {
      try_unsigning(at - 2)
    }))

    expect were_answered == [true, true, true, true]
    outcome = status("101-A en")
    expect status("104-A en") == outcome
    expect whats_left().starts_with("signed {if outcome == "unsigned" { 1 } else { 2 }} of 8 ")

    restart_after(:killed)
    expect status("101-A en") == outcome and status("104-A en") == outcome
    expect status("103-F en") == "signed by ann"
  })
}

test "whatever fails, a sign-off that was answered survives, and none is half saved" {
  with_record(() => {
    were_answered = simulate(() => tasks.map_index(3, try_signing))
    before = sign_offs.map(each => status(each.0))
    for at, was_answered in were_answered {
      if was_answered { expect before[at].starts_with("signed by ") }
    }

    expect before[0] == before[1]

    // What a failed save left behind mustn't pass for saved, or spoil the next one.
    ballot = each("101-A en", "103-F en", "102-A en")
    sign("1", ballot, "di", proof_of(ballot))
    signer = status(ballot)
    restart_after(:power_cut)
    expect signer.starts_with("signed by ") and status(ballot) == signer
    for at, was_answered in were_answered {
      if was_answered { expect status(sign_offs[at].0) == before[at] }
    }
  })
}

test "whatever fails, a take-back that was answered survives, and other ballots stay signed" {
  with_record(() => {
    for ballot in ["101-A en", "101-A es", "103-F en"] {
      sign("1", ballot, "ann", proof_of(ballot))
    }

    were_answered = simulate(() => tasks.map_index(3, try_unsigning))
    restart_after(:power_cut)
    for at, was_answered in were_answered {
      if was_answered { expect status(sign_offs[at].0) == "unsigned" }
    }

    expect status("101-A en") == status("104-A en") and status("101-A es") == "signed by ann"
  })
}

// A save that fails may leave its file behind, which a restart would then read.
test "a SIGN that went unanswered doesn't come back after an UNSIGN" {
  with_record(() => {
    _ = simulate(() => try_signing(0))
    unsign("b", "101-A en")
    restart_after(each(Crash.all))
    expect status("101-A en") == "unsigned"
  })
}

test "an UNSIGN that went unanswered doesn't come back after a SIGN" {
  with_record(() => {
    sign("a", "101-A en", "ann")
    _ = simulate(() => try_unsigning(0))
    sign("b", "101-A en", "ann")
    restart_after(each(Crash.all))
    expect status("101-A en") == "signed by ann"
  })
}

test "a first start that's cut short leaves a record that can be used" {
  with_server(() => {
    send_sigterm()
    simulate(() => launch(serve_with_record))
    start([])
    expect slashed("SIGN 1 0 102-A en ann\n{proof_of("102-A en")}") == "matches"
  })
}
