// UNSIGN, through restarts and late changes to the election.
import server/scenarios { read_file }
import ../sample {
  alder_after, city_proof, city_proof_without_evans, shared_with_104, without_evans,
}
import ./steps {
  launch, report, restart_after, restart_on, send, serve, sign, status, unsign, whats_left,
  with_record, with_server,
}

with scenarios

test "an UNSIGN is refused as a STATUS is, and then changes nothing" {
  refused = [
    "0 999-A en", "0 102-A es", "0 101-A", "0 101-A en ann", "0 101-A en\nSENATE", "99 101-A en",
  ]
  with_server(() => {
    for rest in refused { expect send("UNSIGN 1 {rest}") == send("STATUS 1 {rest}") }

    restart_on(sample.alder())
    sign("a", "101-A en", "ann")
    for rest in refused { expect send("UNSIGN 1 {rest}") == send("STATUS 1 {rest}") }
    expect send("UNSIGN 1 10 101-A en") == "ERROR 1 bad_offset\n"
    expect send("UNSIGN 1 0 101-A en 0123456789abcdef") == "ERROR 1 bad_request\n"
    expect send("UNSIGN 1 0 101-A en", size: 255) == "PAD 256\n"
    expect status("101-A en") == "signed by ann" and read_file("record/sign-off-2") is none
  })
}

test "a SIGN or an UNSIGN acts at any offset that its report has" {
  with_record(() => {
    expect send("SIGN a 8 101-A en ann\n{city_proof}").ends_with(" 8 42\n{shared_with_104}\n")
    expect status("104-A en") == "signed by ann"
    expect send("UNSIGN b 9 101-A en").ends_with(" 9 9\n")
    expect status("104-A en") == "unsigned"
  })
}

test "a renamed portion is unsigned, and its old code is dropped and can't be taken back" {
  with_record(() => {
    sign("a", "103-F en", "ann", "SENATE CHEN ADAMS BAKER")
    restart_on(alder_after(e => e.portions[4].code = "103-G"))
    expect send("UNSIGN b 0 103-F en") == "ERROR b unknown_portion\n"
    unsign("c", "103-G en")
    expect whats_left().starts_with("signed 0 of 8 versions / ")
    expect whats_left().ends_with(" / 103-G en 1 unsigned / dropped 103-F en")

    restart_on(sample.alder())
    expect status("103-F en") == "signed by ann"
  })
}

const only_spanish_signed: Str = """
  signed 1 of 8 versions
  101-A en 2 unsigned
  101-B en 1 unsigned
  101-B es 1 unsigned
  102-A en 1 unsigned
  103-A en 1 unsigned
  103-A es 1 unsigned
  103-F en 1 unsigned

  """

fn take_back_a_shared_version() {
  sign("a", "101-A en", "ann")
  sign("b", "101-A es", "ann")
  unsign("c", "104-A en")
  expect status("101-A en") == "unsigned" and status("104-A en") == "unsigned"
  expect status("101-A es") == "signed by ann"
  expect report("TODO 1 0") == only_spanish_signed
}

fn sign_it_again() {
  restart_after(:killed)
  expect report("TODO 1 0") == only_spanish_signed
  sign("d", "101-A en", "ann")
  expect status("104-A en") == "signed by ann"
  unsign("e", "101-A en")
  sign("f", "101-A en", "bob")
  expect status("104-A en") == "signed by bob"
  expect whats_left().starts_with("signed 2 of 8 versions / 101-B en 1 unsigned / ")
}

fn take_back_nothing() {
  before = send("TODO 1 0")
  unsign("g", "102-A en")
  expect send("UNSIGN h 0 999-Z en") == "ERROR h unknown_portion\n"
  expect send("UNSIGN i 0 102-A es") == "ERROR i language_not_printed\n"
  expect send("UNSIGN j 999 101-A en") == "ERROR j bad_offset\n"
  expect send("TODO 1 0") == before

  launch(serve)
  expect send("UNSIGN k 0 101-A en") == "ERROR k no_record\n"
}

fn take_back_a_later_sign_off() {
  restart_on(without_evans())
  sign("l", "101-A en", "cy", city_proof_without_evans)
  unsign("m", "101-A en")
  restart_on(sample.alder())
  expect status("101-A en") == "unsigned" and status("104-A en") == "unsigned"
  expect report("TODO 1 0") == only_spanish_signed
}

fn take_back_a_changed_ballot() {
  restart_on(without_evans())
  expect status("101-A es").starts_with("changed since ann signed / ")
  unsign("n", "101-A es")
  expect status("101-A es") == "unsigned"
  expect whats_left()
    .starts_with("signed 0 of 8 versions / 101-A en 2 unsigned / 101-A es 1 unsigned / ")

  restart_on(alder_after(e => e.portions[0].languages = ["en"]))
  expect whats_left().starts_with("signed 0 of 7 versions / ")
    and not whats_left().contains("dropped")
}

test "one record has sign-offs taken back, through restarts and late changes" {
  with_record(() => {
    take_back_a_shared_version()
    sign_it_again()
    take_back_nothing()
    take_back_a_later_sign_off()
    take_back_a_changed_ballot()
  })
}
