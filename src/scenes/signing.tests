// SIGN, STATUS and TODO, through restarts and late changes to the election.
import json
import server/scenarios { read_file, send_sigterm }
import ../election { Election }
import ../sample { alder_after, bond, city_proof, senate, shared_with_104 }
import ./steps {
  Crash, expect_no_start, proof_of, report, restart_after, restart_on, send, serve,
  serve_with_record, sign, slashed, status, whats_left, with_record,
}

with scenarios

test "a SIGN gets just what a CHECK would" {
  with_record(() => {
    for (target, proof) in [
      ("0 101-A en", "{senate}\n{bond}"),
      ("0 102-A en", city_proof),
      ("0 999-A en", city_proof),
      ("0 104-A es", city_proof),
      ("0 101-A en", "SENATE AD@MS"),
      ("999 101-A en", city_proof),
    ] {
      expect send("SIGN 1 {target} ann\n{proof}") == send("CHECK 1 {target}\n{proof}")
    }

    expect send("SIGN 1 0 101-A en ann\n{city_proof}", size: 255) == "PAD 256\n"
    for name in ["", "ann lee", "a?n"] {
      expect send("SIGN 1 0 101-A en {name}\n{city_proof}") == "ERROR 1 bad_request\n"
    }

    checked = send("CHECK 1 0 101-A en\n{city_proof}")
    expect read_file("record/sign-off-1") is none

    for _ in 0..2 {
      expect send("SIGN 1 0 101-A en ann\n{city_proof}") == checked
    }

    expect read_file("record/sign-off-1") is not none and read_file("record/sign-off-2") is none
  })
}

test "a sign-off covers the shared ballots, keeps its signer and outlasts the server" {
  with_record(() => {
    expect slashed("SIGN 1 0 101-A en ann\n{city_proof}")
      == "matches / shared precinct 104 portion 104-A"
    expect slashed("SIGN 1 0 104-A en bob\n{city_proof}")
      == "matches / shared precinct 101 portion 101-A"
    restart_after(each(Crash.all))
    expect status("101-A en") == "signed by ann" and status("104-A en") == "signed by ann"
    expect status("101-A es") == "unsigned" and status("102-A en") == "unsigned"
  })
}

test "a ballot whose candidates have only been rotated has changed" {
  with_record(() => {
    sign("1", "103-F en", "ann", proof_of("103-F en"))
    restart_on(Election { ..sample.alder(), rotation: :fixed })
    expect status("103-F en")
      == "changed since ann signed / misplaced candidate SENATE CHEN expected 3 found 1"
  })
}

fn expect_nothing_signed_by_mistake() {
  expect slashed("CHECK 1 0 101-A en\n{city_proof}") == "matches / {shared_with_104}"
  expect slashed("SIGN 2 0 101-A en ann\n{senate}\n{bond}")
    == "differs / missing contest MAYOR expected 2 / {shared_with_104}"
  expect send("SIGN 3 999 101-A en ann\n{city_proof}") == "ERROR 3 bad_offset\n"
  expect status("101-A en") == "unsigned"
  expect report("TODO 4 0") == """
    signed 0 of 8 versions
    101-A en 2 unsigned
    101-A es 1 unsigned
    101-B en 1 unsigned
    101-B es 1 unsigned
    102-A en 1 unsigned
    103-A en 1 unsigned
    103-A es 1 unsigned
    103-F en 1 unsigned

    """
}

fn sign_everything() {
  reply = send("SIGN 1 0 101-A en ann\n{city_proof}")
  expect reply.ends_with("\nmatches\n{shared_with_104}\n")
  expect send("SIGN 1 0 101-A en ann\n{city_proof}") == reply
  expect slashed("SIGN 1 0 104-A en bob\n{city_proof}")
    == "matches / shared precinct 101 portion 101-A"
  restart_after(:killed)
  expect status("104-A en") == "signed by ann" and status("101-A es") == "unsigned"
  expect whats_left().starts_with("signed 1 of 8 versions / 101-A es 1 unsigned / ")
  for ballot in [
    "101-A es", "101-B en", "101-B es", "102-A en", "103-A en", "103-A es", "103-F en",
  ] {
    expect slashed("SIGN 1 0 {ballot} bob\n{proof_of(ballot)}") == "matches"
  }

  expect whats_left() == "signed 8 of 8 versions"
}

fn withdraw_a_candidate() {
  restart_on(alder_after(e => e.contests[1].candidates = ["DIAZ"]))
  expect whats_left()
    == "signed 5 of 8 versions / 101-A en 2 changed / 101-A es 1 changed / 102-A en 1 changed"
  expect status("102-A en") == "changed since bob signed / extra candidate MAYOR EVANS found 1"
  expect status("103-A en") == "signed by bob"

  restart_on(sample.alder())
  expect whats_left() == "signed 8 of 8 versions"
}

fn move_onto_a_signed_version() {
  restart_on(alder_after(e => e.portions[5].districts.retain(district => district != "CITY")))
  expect whats_left() == "signed 7 of 8 versions / 104-A en 1 changed"
  expect status("104-A en")
    == "changed since ann signed / missing contest ROAD-LEVY expected 3 / extra contest MAYOR found 2"
  expect slashed("SIGN 1 0 101-B en cy\n{senate}\n{bond}\nROAD-LEVY YES NO")
    == "matches / {shared_with_104}"
  expect status("104-A en") == "signed by cy" and status("101-B en") == "signed by bob"
  expect whats_left() == "signed 8 of 8 versions"
}

fn move_back() {
  restart_on(sample.alder())
  expect whats_left() == "signed 7 of 8 versions / 104-A en 1 changed"
  expect status("104-A en")
    == "changed since cy signed / missing contest MAYOR expected 2 / extra contest ROAD-LEVY found 3"
  expect status("101-A en") == "signed by ann"
}

fn drop_two_ballots() {
  restart_on(alder_after(e => {
    e.portions[1].languages = ["en"]
    e.portions[5].languages = ["en", "es"]
    e.portions.remove(4)
  }))

  expect report("TODO 1 0") == """
    signed 4 of 6 versions
    104-A en 1 changed
    104-A es 1 unsigned
    dropped 101-B es
    dropped 103-F en

    """
  expect send("STATUS 2 0 103-F en") == "ERROR 2 unknown_portion\n"
  expect send("STATUS 3 0 101-B es") == "ERROR 3 language_not_printed\n"
}

fn start_without_the_record() {
  send_sigterm()
  primary = json.encode(alder_after(e => e.name = "Alder County Primary"))
  expect_no_start(primary, "the record is for another election", serve_with_record)

  restart_on(sample.alder(), serve)
  expect send("TODO 1 0") == "ERROR 1 no_record\n"
}

test "one record follows an election through its late changes" {
  with_record(() => {
    expect_nothing_signed_by_mistake()
    sign_everything()
    withdraw_a_candidate()
    move_onto_a_signed_version()
    move_back()
    drop_two_ballots()
    start_without_the_record()
    move_back()
    expect status("103-F en") == "signed by bob"
  })
}
