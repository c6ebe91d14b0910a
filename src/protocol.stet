// Reads and writes datagrams. README.md describes them.
import codec
import sha256
import ./align { Difference }
import ./ballot { Race }
import ./catalog { Listing }
import ./compare { Finding }
import ./election { Code, Portion }
import ./progress { Outstanding }
import ./record { BallotId, Standing }

// A sender's address can be forged, so a reply is never longer than its request, which a station
// pads with spaces. This much leaves room for any refusal, or for a header and part of a report.
pub const min_request_size = 256

// A proof this long still fits in one datagram, of at most 65,507 bytes, with its first line.
pub const max_proof_size = 65_000

pub const ask_for_padding: Str = "PAD {min_request_size}\n"

// Identifies the data that a report is made from, so that a station can't join pages from before
// and after a change.
pub type Edition = Text where it.size == 16

pub fn edition_of(data: [u8]) -> Edition { codec.hex(sha256.sha256(data)[..8]) }

// A station names an edition to get more of a report that sign-offs may since have changed.
pub type Question =
  | ballot(portion: Code, language: Code)
  | check(portion: Code, language: Code, proof: List<Race>)
  | versions
  | sign(portion: Code, language: Code, signer: Code, proof: List<Race>)
  | unsign(portion: Code, language: Code)
  | status(portion: Code, language: Code, edition: Edition?)
  | todo(edition: Edition?)

// `offset` is how many bytes of the report the station already has.
pub data Request { id: Code, offset: Size, question: Question }

// Tells a SIGN or an UNSIGN from any other, but not from a repeat or a later page of itself. No
// other request has one. Fingerprints are saved, so the way that they're made mustn't change.
pub fn Request.fingerprint(self) -> Text? {
  claim match @question {
    :sign(portion, language, signer, proof) =>
      result == digest(@id, [portion, language, signer], proof)
    :unsign(portion, language) => result == digest(@id, [portion, language], [])
    else => result is none
  }

  match @question {
    :sign(portion, language, signer, proof) => digest(@id, [portion, language, signer], proof)
    :unsign(portion, language) => digest(@id, [portion, language], [])
    :ballot(_, _) | :check(_, _, _) | :versions | :status(_, _, _) | :todo(_) => none
  }
}

fn digest(id: Code, operands: [Code], proof: [Race]) -> Text {
  codec.hex(sha256.sha256("{id} {operands.join(" ")}\n{format_races(proof)}"))
}

pub type Refusal =
  | bad_request
  | bad_proof
  | no_record
  | unknown_edition
  | unknown_portion
  | language_not_printed
  | bad_offset

// Nothing else gets a reply. Two servers that answered each other's errors would never stop.
pub fn is_request(datagram: [u8]) -> Bool {
  ["CHECK ", "BALLOT ", "VERSIONS ", "SIGN ", "UNSIGN ", "STATUS ", "TODO "].any(
    start => datagram.starts_with(start)
  )
}

fn parse_code(word: [u8]) -> Code? {
  claim if result is some(code) { code.bytes == word }

  Code.of(try word.utf8())
}

// Returns the id that a reply should carry, even if the rest of the request can't be read.
pub fn request_id(datagram: [u8]) -> Code? {
  (first_line, _) = datagram.cut('\n')
  parse_code(try first_line.words().get(1))
}

pub fn parse_request(datagram: [u8]) -> Request fails Refusal {
  claim if succeeds {
    (first_line, rest) = datagram.cut('\n')
    words = first_line.word_list()
    words.size >= 3 and words[1] == result.id.bytes and match result.question {
      :ballot(portion, language) =>
        words[0] == "BALLOT" and words[3..] == [portion.bytes, language.bytes]
      :check(portion, language, proof) => words[0] == "CHECK"
        and words[3..] == [portion.bytes, language.bytes]
        and is_read_from(proof, (rest else []).trim())
      :versions => words[0] == "VERSIONS"
      :sign(portion, language, signer, proof) => words[0] == "SIGN"
        and words[3..] == [portion.bytes, language.bytes, signer.bytes]
        and is_read_from(proof, (rest else []).trim())
      :unsign(portion, language) =>
        words[0] == "UNSIGN" and words[3..] == [portion.bytes, language.bytes]
      :status(portion, language, edition) =>
        words[0] == "STATUS" and words[3..] == [portion.bytes, language.bytes] + word_for(edition)
      :todo(edition) => words[0] == "TODO" and words[3..] == word_for(edition)
    }
  }

  (first_line, rest) = datagram.cut('\n')
  body = (rest else []).trim()
  words = parse_codes(first_line) else fail :bad_request
  [verb, id, digits, ..] = words[..] else fail :bad_request
  offset = parse_offset(digits) else fail :bad_request
  question: Question = match words[3..] {
    [portion, language] if verb == "BALLOT" and body.is_empty() => :ballot(portion, language)
    [portion, language] if verb == "CHECK" =>
      :check(portion, language, parse_races(body) else fail :bad_proof)
    [] if verb == "VERSIONS" and body.is_empty() => :versions
    [portion, language, signer] if verb == "SIGN" =>
      :sign(portion, language, signer, parse_races(body) else fail :bad_proof)
    [portion, language] if verb == "UNSIGN" and body.is_empty() => :unsign(portion, language)
    [portion, language, ..] if verb == "STATUS" and body.is_empty() =>
      :status(portion, language, parse_edition(words[5..]))
    _ if verb == "TODO" and body.is_empty() => :todo(parse_edition(words[3..]))
    else => fail :bad_request
  }

  Request { id, offset, question }
}

fn parse_offset(digits: Str) -> Size? { Size.of(try digits.parse_digits(10)) }

spec fn word_for(edition: Edition?) -> [[u8]] {
  if edition is some(word) { [word.bytes] } else { [] }
}

fn parse_edition(last_words: [Code]) -> Edition? fails Refusal {
  match last_words {
    [] => none
    [word] => some(Edition.of(word) else fail :bad_request)
    else => fail :bad_request
  }
}

fn parse_codes(line: [u8]) -> List<Code>? {
  claim if result is some(codes) { codes.map(code => code.bytes) == line.word_list() }

  var codes = List<Code>()
  for word in line.words() { codes.push(try parse_code(word)) }
  codes
}

spec fn words_of(race: Race) -> [[u8]] {
  [race.contest.bytes] + race.candidates.map(code => code.bytes)
}

// The races have every word of the text, line by line and in order, and nothing else. A reader that
// tidied a proof could make a wrong one pass.
pub spec fn is_read_from(races: [Race], text: [u8]) -> Bool {
  races.map(race => words_of(race))
    == text.parts('\n').map(line => line.word_list()).filter(words => words.size > 0)
}

fn parse_races(text: [u8]) -> List<Race>? {
  claim if result is some(races) { is_read_from(races, text) }

  var races = List<Race>()
  for line in text.split('\n') {
    codes = try parse_codes(line)
    if codes.first() is some(contest) { races.push(Race { contest, candidates: codes[1..] }) }
  }

  races
}

// Writes a line for each contest, with its code and then its candidates'.
pub fn format_races(races: [Race]) -> Text {
  claim result == races.flat_map(
    race => race.contest.bytes + race.candidates.flat_map(name => " {name}".bytes) + "\n".bytes
  )

  var text = ""
  for race in races {
    text.add(race.contest)
    for candidate in race.candidates { text.add(" {candidate}") }
    text.add("\n")
  }

  text
}

spec fn finding_line(finding: Finding) -> [u8] {
  (subject, difference) = match finding {
    :contest(each) => ("contest".bytes, each)
    :candidate(contest, each) => ("candidate " + contest.bytes, each)
  }

  match difference {
    :missing(code, at) => "missing " + subject + " {code} expected {at + 1}\n"
    :extra(code, at) => "extra " + subject + " {code} found {at + 1}\n"
    :misplaced(code, at, found_at) =>
      "misplaced " + subject + " {code} expected {at + 1} found {found_at + 1}\n"
  }
}

// Writes the verdict, and then a line for each finding.
pub fn format_findings(findings: [Finding]) -> Text {
  claim result
    == if findings.is_empty() {
      "matches\n"
    } else {
      "differs\n" + findings.flat_map(finding => finding_line(finding))
    }

  if findings.is_empty() { "matches\n" } else { "differs\n{format_finding_lines(findings)}" }
}

// Writes how a ballot with these races stands.
pub fn format_standing(standing: Standing, races: [Race]) -> Text {
  claim result.starts_with("signed") == (standing is :signed(_))

  match standing {
    :unsigned => "unsigned\n"
    :signed(latest) => "signed by {latest.signer}\n"
    :changed(latest) => "changed since {latest.signer} signed\n"
      + format_finding_lines(compare.findings(races, latest.version.races))
  }
}

fn format_finding_lines(findings: [Finding]) -> Text {
  claim result == findings.flat_map(finding => finding_line(finding))

  var text = ""
  for finding in findings {
    text.add(match finding {
      :contest(difference) => format_difference("contest", difference)
      :candidate(contest, difference) => format_difference("candidate {contest}", difference)
    })
  }

  text
}

// People count positions from 1.
fn format_difference(subject: Str, difference: Difference) -> Text {
  match difference {
    :missing(code, expected_at) => "missing {subject} {code} expected {expected_at + 1}\n"
    :extra(code, found_at) => "extra {subject} {code} found {found_at + 1}\n"
    :misplaced(code, expected_at, found_at) =>
      "misplaced {subject} {code} expected {expected_at + 1} found {found_at + 1}\n"
  }
}

pub spec fn portion_lines(label: Str, portions: [Portion], positions: [Int]) -> [u8] {
  positions.flat_map(at => {
    if portions.get(at) is some(portion) {
      "{label} precinct {portion.precinct} portion {portion.code}\n".bytes
    } else {
      []
    }
  })
}

// Writes a line for each portion, which begins with the label.
pub fn format_portions(label: Str, portions: [Portion], positions: [Size]) -> Text {
  claim result == portion_lines(label, portions, positions)

  var text = ""
  for at in positions {
    text.add("{label} precinct {portions[at].precinct} portion {portions[at].code}\n")
  }

  text
}

pub fn format_listings(listings: [Listing]) -> Text {
  claim result
    == listings.flat_map(each => "{each.portion} {each.language} {each.portion_count}\n".bytes)

  listings.map(each => "{each.portion} {each.language} {each.portion_count}\n").join("")
}

spec fn outstanding_line(version: Outstanding) -> [u8] {
  first = version.portions.first() else return []
  "{first} {version.language} {version.portions.size} "
    + if version.is_changed { "changed\n".bytes } else { "unsigned\n".bytes }
}

pub fn format_todo(version_count: Size, left: [read Outstanding], dropped: [BallotId]) -> Text {
  claim result
    == "signed {version_count - left.size} of {version_count} versions\n"
      + left.flat_map(version => outstanding_line(version))
      + dropped.flat_map(id => "dropped {id.portion} {id.language}\n".bytes)

  var text = "signed {version_count - left.size} of {version_count} versions\n"
  for version in left {
    state = if version.is_changed { "changed" } else { "unsigned" }
    text.add("{version.portions[0]} {version.language} {version.portions.size} {state}\n")
  }

  for id in dropped { text.add("dropped {id.portion} {id.language}\n") }
  text
}

// After its header, a page has the report's bytes from the offset on, up to the end of the report
// or of the room. There's always space for some, so a station that keeps asking gets them all.
pub spec fn is_page_of(
  page: [u8],
  request: Request,
  edition: Edition,
  report: [u8],
  room: Int,
) -> Bool {
  header = "REPORT {request.id} {edition} {request.offset} {report.size}\n".bytes
  end = min(report.size, request.offset + room - header.size)
  header.size < room
    and request.offset <= report.size
    and page == header + report[request.offset..end]
}

// Writes a header, and as much of the report from the request's offset on as fits in `room` bytes.
pub fn format_page(request: Request, edition: Edition, report: [u8], room: Size) -> List<u8>
    fails Refusal {
  require room >= min_request_size
  claim fails == (request.offset > report.size)
  claim if succeeds { is_page_of(result, request, edition, report, room) }

  if request.offset > report.size { fail :bad_offset }
  var page = "REPORT {request.id} {edition} {request.offset} {report.size}\n".into_bytes()
  page.extend(report[request.offset..].first_items(room - page.size))
  page
}

pub fn format_refusal(id: Code?, refusal: Refusal) -> List<u8> {
  claim result.size <= min_request_size

  "ERROR {id else "-"} {refusal.name}\n".into_bytes()
}
