// Turns a request into its reply. No request changes anything, so a station can always ask again.
import codec
import json
import sha256
import ./ballot { Race }
import ./compare
import ./election { Code, Election }
import ./protocol { Edition, Question, Refusal, ask_for_padding, min_request_size }
import ./rotation { PlannedContest }
import ./validate

pub type Service { election: Election, contests: List<PlannedContest>, edition: Edition }

pub fn Service.new(take election: Election) -> Service fails validate.Mistake {
  validate.check_election(election)
  edition = codec.hex(sha256.sha256(json.encode(election))[..8])
  contests = election.contests.map(contest => rotation.plan(election, contest))
  Service { election, contests, edition }
}

pub fn Service.reply_to(self, datagram: [u8]) -> List<u8>? {
  // Whoever is named as the sender gets no more bytes than were sent in their name.
  claim if result is some(reply) { reply.size <= datagram.size }
  claim if protocol.is_request(datagram) and datagram.size >= min_request_size {
    result is not none
  }

  if not protocol.is_request(datagram) or datagram.size < ask_for_padding.size { return none }
  if datagram.size < min_request_size { return copy ask_for_padding.bytes }
  @answer(datagram) catch refusal {
    protocol.format_refusal(protocol.request_id(datagram), refusal)
  }
}

fn Service.answer(self, datagram: [u8]) -> List<u8> fails Refusal {
  require datagram.size >= min_request_size
  claim if succeeds { result.size <= datagram.size }

  request = protocol.parse_request(datagram)
  protocol.format_page(request, @edition, @report(request.question), datagram.size)
}

fn Service.report(self, question: Question) -> Text fails Refusal {
  match question {
    :ballot(code, language) => protocol.format_races(@expected_races(code, language))
    :check(code, language, proof) =>
      protocol.format_findings(compare.findings(@expected_races(code, language), proof))
  }
}

fn Service.expected_races(self, code: Code, language: Code) -> List<Race> fails Refusal {
  portion = @election.portions.first_where(each => each.code == code) else fail :unknown_portion
  if not portion.languages.has(language) { fail :language_not_printed }
  ballot.races_for(portion, @contests)
}
