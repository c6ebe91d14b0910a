// Turns a request into its reply. No request changes anything, so a station can always ask again.
import codec
import json
import sha256
import ./catalog { Catalog, Version }
import ./compare
import ./election { Code, Election }
import ./protocol { Edition, Question, Refusal, ask_for_padding, min_request_size }
import ./validate

// The list of versions can run to many pages, so it's written once and not for each of them.
pub type Service { catalog: Catalog, edition: Edition, version_list: Text }

pub fn Service.new(election: Election) -> Service fails validate.Mistake {
  edition = codec.hex(sha256.sha256(json.encode(election))[..8])
  ballots = Catalog(election)
  check_proof_sizes(ballots)
  version_list = protocol.format_listings(ballots.listings())
  Service { catalog: ballots, edition, version_list }
}

// No station could check a ballot that's too long to send, so the operator is told at the start.
fn check_proof_sizes(ballots: Catalog) fails validate.Mistake {
  for at, portion in ballots.portions {
    size = protocol.format_races(ballots.races_at(at)).size
    if size > protocol.max_proof_size {
      fail validate.Mistake {
        message: "portion {portion.code}'s ballot is {size} bytes, which is too long for a datagram",
      }
    }
  }
}

pub fn Service.reply_to(self, datagram: [u8]) -> List<u8>? {
  // Whoever is named as the sender gets no more bytes than were sent in their name.
  claim if result is some(reply) { reply.size <= datagram.size }
  claim if protocol.is_request(datagram) and datagram.size >= min_request_size {
    result is not none
  }

  if not protocol.is_request(datagram) or datagram.size < ask_for_padding.size { return none }
  if datagram.size < min_request_size { return copy ask_for_padding.bytes }
  @answer(datagram) catch refusal {
    protocol.format_refusal(protocol.request_id(datagram), refusal)
  }
}

fn Service.answer(self, datagram: [u8]) -> List<u8> fails Refusal {
  require datagram.size >= min_request_size
  claim if succeeds { result.size <= datagram.size }

  request = protocol.parse_request(datagram)
  protocol.format_page(request, @edition, @report(request.question), datagram.size)
}

fn Service.report(self, question: Question) -> Text fails Refusal {
  match question {
    :ballot(code, language) => protocol.format_races(@expected_version(code, language).races)
    :check(code, language, proof) => @check(code, Version { language, races: proof })
    :versions => @version_list
  }
}

fn Service.expected_version(self, code: Code, language: Code) -> Version fails Refusal {
  at = @catalog.portions.find_where(portion => portion.code == code) else fail :unknown_portion
  @catalog.version_for(at, language) else fail :language_not_printed
}

fn Service.check(self, code: Code, proof: Version) -> Text fails Refusal {
  expected = @expected_version(code, proof.language)
  findings = compare.findings(expected.races, proof.races)
  var text = protocol.format_findings(findings)

  portions = @catalog.portions
  others = @catalog.portions_with(expected).filter(at => portions[at].code != code)
  text.add(protocol.format_portions("shared", portions, others))

  // A wrong proof is often the right one for somewhere else.
  if not findings.is_empty() {
    text.add(protocol.format_portions("fits", portions, @catalog.portions_with(proof)))
  }

  text
}
