// Turns a request into its reply. It keeps no state, so a station can always ask again.
import ./ballot
import ./election { Election }
import ./protocol { Question, Refusal }

pub fn reply_to(election: Election, datagram: [u8]) -> List<u8>? {
  if not protocol.is_request(datagram) { return none }
  answer(election, datagram) catch refusal {
    protocol.format_refusal(protocol.request_id(datagram), refusal)
  }
}

fn answer(election: Election, datagram: [u8]) -> List<u8> fails Refusal {
  request = protocol.parse_request(datagram)
  protocol.format_report(request.id, report(election, request.question))
}

fn report(election: Election, question: Question) -> Text fails Refusal {
  match question {
    :ballot(code, language) => {
      portion = election.portions.first_where(each => each.code == code) else fail :unknown_portion
      if not portion.languages.has(language) { fail :language_not_printed }
      protocol.format_races(ballot.races_for(portion, election.contests))
    }
  }
}
