// Reads and writes datagrams. README.md describes them.
import ./ballot { Race }
import ./election { Code }

pub type Question = ballot(portion: Code, language: Code)

pub data Request { id: Code, question: Question }

pub type Refusal = bad_request | unknown_portion | language_not_printed

// Nothing else gets a reply. Two servers that answered each other's errors would never stop.
pub fn is_request(datagram: [u8]) -> Bool { datagram.starts_with("BALLOT ") }

fn parse_code(word: [u8]) -> Code? { Code.of(try word.utf8()) }

// Returns the id that a reply should carry, even if the rest of the request can't be read.
pub fn request_id(datagram: [u8]) -> Code? {
  (first_line, _) = datagram.cut('\n')
  parse_code(try first_line.words().get(1))
}

pub fn parse_request(datagram: [u8]) -> Request fails Refusal {
  (first_line, body) = datagram.cut('\n')
  words = parse_codes(first_line) else fail :bad_request
  has_body = body is some(text) and not text.trim().is_empty()
  match words {
    ["BALLOT", id, portion, language] if not has_body => Request {
      id,
      question: :ballot(portion, language),
    }
    else => fail :bad_request
  }
}

fn parse_codes(line: [u8]) -> List<Code>? {
  var codes = List<Code>()
  for word in line.words() { codes.push(try parse_code(word)) }
  codes
}

// Writes a line for each contest, with its code and then its candidates'.
pub fn format_races(races: [Race]) -> Text {
  var text = ""
  for race in races {
    text.add(race.contest)
    for candidate in race.candidates { text.add(" {candidate}") }
    text.add("\n")
  }

  text
}

pub fn format_report(id: Code, report: Str) -> List<u8> { concat(["REPORT {id}\n", report]) }

pub fn format_refusal(id: Code?, refusal: Refusal) -> List<u8> {
  "ERROR {id else "-"} {refusal.name}\n".into_bytes()
}
