// A SIGN or an UNSIGN that arrives again after it was carried out.
import server/scenarios { start }
import ../sample {
  alder_after, city_proof, city_proof_without_evans, shared_with_104, without_evans,
}
import ./steps {
  files_in, report, restart_after, restart_on, send, sign, slashed, status, unsign, whats_left,
  with_record,
}

with scenarios

type Interruption = nothing | power_cut | change_to_another_ballot

fn interrupt(how: Interruption) {
  match how {
    :nothing => {}
    :power_cut => restart_after(:power_cut)
    :change_to_another_ballot => restart_on(alder_after(e => e.contests[3].candidates.reverse()))
  }
}

test "a repeated SIGN doesn't undo a take-back, even if it had nothing to sign" {
  with_record(() => {
    requests = ["ann", "bob"].map(signer => "SIGN a 0 101-A en {signer}\n{city_proof}")
    reports = requests.map(request => report(request))
    how = each(Interruption.all)
    interrupt(how)
    unsign("b", "104-A en")
    interrupt(how)
    expect requests.map(request => report(request)) == reports
    expect send("SIGN a 8 101-A en ann\n{city_proof}").ends_with("\n{shared_with_104}\n")
    expect status("101-A en") == "unsigned" and status("104-A en") == "unsigned"
  })
}

test "a repeated UNSIGN doesn't take back a later sign-off, even if it had nothing to take back" {
  with_record(() => {
    if each(true, false) { sign("a", "101-A en", "ann") }
    unsign("b", "101-A en")
    how = each(Interruption.all)
    interrupt(how)
    sign("c", "101-A en", "ann")
    interrupt(how)
    unsign("b", "101-A en")
    expect status("101-A en") == "signed by ann" and status("104-A en") == "signed by ann"
  })
}

test "a repeated SIGN doesn't replace a later sign-off, once the file has changed back" {
  with_record(() => {
    request = "SIGN a1 0 101-A en ann\n{city_proof}"
    _ = send(request)
    restart_on(without_evans())
    sign("b1", "101-A en", "bob", city_proof_without_evans)
    restart_on(sample.alder())
    before = files_in("record")
    expect slashed(request) == "matches / {shared_with_104}"
    expect files_in("record") == before
    expect status("101-A en")
      == "changed since bob signed / missing candidate MAYOR EVANS expected 2"
    expect whats_left().starts_with("signed 0 of 8 versions / 101-A en 2 changed / ")

    sign("a2", "101-A en", "ann")
    expect status("101-A en") == "signed by ann"
  })
}

test "a repeated SIGN doesn't sign a portion that has joined its version since" {
  with_record(() => {
    request = "SIGN a1 0 101-A en ann\n{city_proof}"
    _ = send(request)
    restart_on(alder_after(e => e.portions[1].districts.push("CITY")))
    expect slashed(request) == "matches / shared precinct 101 portion 101-B / {shared_with_104}"
    expect status("101-B en") == "unsigned" and status("101-A en") == "signed by ann"
    expect whats_left().starts_with("signed 0 of 6 versions / 101-B en 1 unsigned / ")
  })
}

test "a repeat may differ in its spacing, its line ends and its padding" {
  with_record(() => {
    sign("a", "101-A en", "ann")
    unsign("b", "101-A en")
    start([])
    before = files_in("record")
    respaced = "SIGN a 0 101-A en ann\n\n{city_proof}\n".replace(" ", "  ").replace("\n", "\r\n")
    expect send(respaced, size: 256).ends_with(" 0 42\nmatches\n{shared_with_104}\n")
    expect files_in("record") == before and status("101-A en") == "unsigned"
  })
}

test "a request isn't a repeat just because its ID was used before" {
  with_record(() => {
    sign("1", "101-A en", "ann")
    unsign("1", "101-A en")
    sign("1", "101-A en", "bob")
    expect status("101-A en") == "signed by bob"

    unsign("1", "104-A en")
    expect status("101-A en") == "unsigned"

    restart_on(without_evans())
    sign("1", "101-A en", "ann", city_proof_without_evans)
    expect status("101-A en") == "signed by ann"

    // This one is the same to the byte, so it is a repeat.
    restart_on(sample.alder())
    sign("2", "101-A en", "cy")
    restart_on(without_evans())
    sign("1", "101-A en", "ann", city_proof_without_evans)
    expect status("101-A en") == "changed since cy signed / extra candidate MAYOR EVANS found 2"
  })
}

test "a SIGN that differed wasn't carried out, so it signs if it's sent again and matches" {
  with_record(() => {
    request = "SIGN c1 0 101-A en cy\n{city_proof_without_evans}"
    expect slashed(request)
      == "differs / missing candidate MAYOR EVANS expected 2 / {shared_with_104}"
    restart_on(without_evans())
    expect slashed(request).starts_with("matches / ") and status("101-A en") == "signed by cy"
  })
}
