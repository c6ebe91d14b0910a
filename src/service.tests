import ./driver { Driver, edition_in, with_record, without_record }
import ./election { Portion }
import ./record { SignOff }
import ./sample

// The sample, with so many candidates for the Senate that a ballot takes several pages.
fn crowded_alder() -> Election {
  var election = sample.alder()
  for number in 0..200 { election.contests[0].candidates.push("HOPEFUL-{number}") }
  election
}

test "pages of any size join up to the whole report" {
  server = without_record(crowded_alder())
  whole = server.service.report(:ballot("101-A", "en"))
  size = each(256, 257, 1200, 65_507)
  id = "i".repeat(32)

  var joined = ""
  while joined.size < whole.size {
    page = server.send("BALLOT {id} {joined.size} 101-A en", size)
    header = "REPORT {id} {server.service.edition} {joined.size} {whole.size}\n"
    joined.add(page.strip_prefix(header) else panic("the header is wrong"))
    expect page.size == size or joined.size == whole.size
  }

  expect joined == whole
  expect server.send("BALLOT 1 {whole.size + 1} 101-A en") == "ERROR 1 bad_offset\n"
}

test "the edition changes when the election does, and only then" {
  expect Service(sample.alder()).edition == Service(sample.alder()).edition
  expect Service(sample.alder()).edition != Service(crowded_alder()).edition
}

fn edition_after(change: fn(edit Election)) -> Text {
  // With a second portion, precinct 104 can spare its first.
  var election = sample.alder()
  election.portions.push(Portion { ..election.portions[5], code: "104-B" })
  change(edit election)
  Service(election).edition
}

// None of these adds or removes a portion or a contest, so counting those wouldn't do.
test "a change to any one field gives an edition of its own" {
  at = each(0, 3, 5)
  editions = [
    edition_after(_ => {}),
    edition_after(e => e.name = "Alder County Special Election"),
    edition_after(e => e.languages.reverse()),
    edition_after(e => e.electorates.push("overseas")),
    edition_after(e => e.districts.push("NORTH")),
    edition_after(e => e.precincts.reverse()),
    edition_after(e => e.rotation = :by_voters),
    edition_after(e => e.rotation = :by_district(["EAST", "WEST"])),
    edition_after(e => e.rotation = :by_district(["WEST", "EAST"])),
    edition_after(e => e.portions.swap(at, 1)),
    edition_after(e => e.portions[at].code = "105-A"),
    edition_after(e => e.portions[at].precinct = "102"),
    edition_after(e => e.portions[at].electorate = "federal-only"),
    edition_after(e => e.portions[at].languages = ["es"]),
    edition_after(e => e.portions[at].districts[0] = if at == 3 { "CITY" } else { "WEST" }),
    edition_after(e => e.portions[at].voters += 1),
    edition_after(e => e.contests.swap(0, 1)),
    edition_after(e => e.contests[3].code = "PARK-LEVY"),
    edition_after(e => e.contests[3].districts[0] = "EAST"),
    edition_after(e => e.contests[3].except[0] = "SCHOOL"),
    edition_after(e => e.contests[3].open_to[0] = "federal-only"),
    edition_after(e => e.contests[3].candidates[1] = "NAY"),
    edition_after(e => e.contests[3].candidates.reverse()),
    edition_after(e => e.contests[3].rotation = none),
  ]
  expect Set.of(editions).size == editions.size
}

// The sample, with more candidates for the Senate, so that its longest ballot has this many bytes.
fn alder_with_ballot_of(size: Size) -> Election {
  var election = sample.alder()
  room = size - Service(election).report(:ballot("101-A", "en")).size
  for number in 1..room / 10 { election.contests[0].candidates.push(number.zero_pad(9)) }
  election.contests[0].candidates.push("x".repeat(9 + room % 10))
  election
}

test "the longest ballot that's allowed can be checked, and a longer one is refused at the start" {
  server = without_record(alder_with_ballot_of(65_000))
  request = "CHECK {"i".repeat(32)} 0 101-A en\n{server.service.report(:ballot("101-A", "en"))}"
  expect 65_000 < request.size <= 65_507
  expect server.send(request).contains("\nmatches\n")

  expect Service(alder_with_ballot_of(65_001)) fails validate.Mistake {
    message: "portion 101-A's ballot is 65001 bytes, which is too long for a datagram",
  }
}

test "a contest with no candidates is enough for a ballot, which a blank proof doesn't match" {
  var election = sample.alder()
  election.contests[0].candidates.clear()
  server = without_record(election)
  expect server.service.report(:check("103-F", "en", []))
    == "differs\nmissing contest SENATE expected 1\n"
  expect server.send("CHECK 1 0 103-F en\nSENATE").ends_with("\nmatches\n")
}

test "a damaged request gets a report, a refusal or nothing" (damage: List<(u8, u8)>) {
  var datagram =
    "CHECK 1 0 101-A en\nSENATE BAKER ADAMS\nMAYOR DIAZ EVANS\n".pad_end(256).into_bytes()
  for (at, byte) in damage { datagram[at % 64] = byte }

  reply = without_record(sample.alder()).reply_to(datagram) else {
    expect not datagram.starts_with("CHECK ")
    return
  }

  expect reply.starts_with("REPORT ") or reply.starts_with("ERROR ")
  expect reply.is_ascii() and not protocol.is_request(reply)
}

fn sign(edit server: Driver, portion: Code, language: Code) {
  request = "SIGN 1 0 {portion} {language} ann\n{server.service.report(:ballot(portion, language))}"
  expect server.carry_out(request).contains("\nmatches\n")
}

test "an edition gives the report as it stood, whatever has been signed since" {
  var before_change = with_record(sample.alder())
  sign(edit before_change, "101-A", "en")
  var server = with_record(crowded_alder(), before_change.saved)
  request = each("TODO 1 0", "TODO 1 20", "STATUS 1 0 104-A en", "STATUS 1 3 103-F en")

  var pages: List<Text> = [server.send(request)]
  for listing in server.service.catalog.listings() {
    sign(edit server, listing.portion, listing.language)
    pages.push(server.send(request))
  }

  expect Set.of(pages.map(page => edition_in(page))).size == pages.size
  for page in pages { expect server.send("{request} {edition_in(page)}") == page }
}

test "a take-back reopens its version in its place, and earlier editions stay as they were" {
  var server = with_record(sample.alder())
  nothing_signed = server.service.report(:todo(none))
  sign(edit server, "101-A", "en")
  signed = server.send("TODO 1 0")
  _ = server.carry_out("UNSIGN 1 0 104-A en")
  expect server.service.report(:todo(none)) == nothing_signed
  expect server.send("TODO 1 0 {edition_in(signed)}") == signed
}

test "an edition from before a restart is only known if nothing has changed since" {
  var server = with_record(sample.alder())
  sign(edit server, "101-A", "en")
  request = each("TODO 1 0", "STATUS 1 0 101-A en")
  page = server.send(request)
  again = "{request} {edition_in(page)}"
  expect with_record(sample.alder(), server.saved).send(again) == page
  expect with_record(crowded_alder(), server.saved).send(again) == "ERROR 1 unknown_edition\n"

  var other = with_record(sample.alder())
  sign(edit other, "103-F", "en")
  expect other.send(again) == "ERROR 1 unknown_edition\n"

  sign(edit server, "103-F", "en")
  expect with_record(sample.alder(), server.saved).send(again) == "ERROR 1 unknown_edition\n"
  expect server.send("{again} {edition_in(page)}") == "ERROR 1 bad_request\n"
  expect server.send("{again}0") == "ERROR 1 bad_request\n"
}

test "signing changes no reply to a VERSIONS, a BALLOT, a CHECK or a SIGN" {
  var server = with_record(sample.alder())
  sign(edit server, "103-F", "en")
  sign(edit server, "101-A", "en")
  plain = without_record(sample.alder())
  check = "CHECK 1 0 103-F en\nSENATE CHEN ADAMS BAKER"
  for request in ["VERSIONS 1 0", "BALLOT 1 0 101-A en", check] {
    expect server.send(request) == plain.send(request)
  }

  expect server.carry_out("SIGN 1 0 103-F en bob\nSENATE CHEN ADAMS BAKER") == plain.send(check)
}

test "dropped ballots are sorted by the bytes of the portion, and then of the language" {
  var saved = List<Entry>()
  for language in ["es", "ZH"] {
    version = Version { language: Code(language), races: [] }
    sign_off = SignOff { signer: "ann", version, portions: ["a", "B-1", "9", "B", "10"] }
    saved.push(Entry { fingerprint: none, change: :sign_off(sign_off) })
  }

  report = with_record(sample.alder(), saved).service.report(:todo(none))
  expect report.lines().filter_map(line => line.strip_prefix("dropped ")).join(", ")
    == "10 ZH, 10 es, 9 ZH, 9 es, B ZH, B es, B-1 ZH, B-1 es, a ZH, a es"
}

test "a damaged request signs nothing but a right proof" (damage: List<(u8, u8)>, verb: u8) {
  request = ["SIGN 1 0 103-F en ann\nSENATE CHEN ADAMS BAKER", "STATUS 1 0 103-F en", "TODO 1 0"]
  var datagram = request[verb % 3].pad_end(256).into_bytes()
  for (at, byte) in damage { datagram[at % 64] = byte }

  var server = with_record(sample.alder())
  if server.save_for(datagram) {
    expect datagram.utf8_lossy().words().list()[6..].join(" ") == "SENATE CHEN ADAMS BAKER"
  }

  expect (server.reply_to(datagram) is not none) == protocol.is_request(datagram)
}

test "a damaged UNSIGN takes back nothing but the ballot that it names" (damage: List<(u8, u8)>) {
  var datagram = "UNSIGN 1 0 103-F en".pad_end(256).into_bytes()
  for (at, byte) in damage { datagram[at % 64] = byte }

  var server = with_record(sample.alder())
  sign(edit server, "103-F", "en")
  _ = server.save_for(datagram)
  expect (server.reply_to(datagram) is not none) == protocol.is_request(datagram)
  if server.service.report(:status("103-F", "en", none)) != "signed by ann\n" {
    words = datagram.utf8_lossy().words().map(word => Text(word))
    expect words[0] == "UNSIGN" and words[3..].join(" ") == "103-F en"
  }
}

test "the longest ballot that's allowed can be signed, under the longest name" {
  var server = with_record(alder_with_ballot_of(65_000))
  name = "n".repeat(32)
  request =
    "SIGN {"i".repeat(32)} 0 101-A en {name}\n{server.service.report(:ballot("101-A", "en"))}"
  expect 65_000 < request.size <= 65_507
  expect server.save_for(request)
  expect server.send(request).contains("\nmatches\n")
  expect server.service.report(:status("101-A", "en", none)) == "signed by {name}\n"
}
