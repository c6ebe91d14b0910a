// A slow, plain model of README.md's rules, which calls none of the code's. The service's replies
// are compared with it, from datagram to datagram.
import random
import ./ballot { Race }
import ./driver { Driver, edition_in, report_in, with_record, without_record }
import ./election { Code, Contest, Election, Portion, Scheme }
import ./invent
import ./printer
import ./record { Entry }
import ./sample
import ./service { Service }

fn votes_in(portion: Portion, contest: Contest) -> Bool {
  for district in contest.except {
    if portion.districts.has(district) { return false }
  }

  contest.open_to.has(portion.electorate)
    and portion.districts.count(district => contest.districts.has(district)) > 0
}

fn turns_by_voters(precincts: [Code], voting: [Portion], field: Size, wanted: Code) -> Int {
  var waiting = precincts.map(precinct => {
    (precinct, voting.filter(each => each.precinct == precinct).sum(each => Int(each.voters)))
  })

  var leads = List.filled_by(field, candidate => (0, 0, candidate))
  loop {
    var largest = 0
    for at, (_, voters) in waiting {
      if voters > waiting[largest].1 { largest = at }
    }

    (precinct, voters) = waiting.remove(largest)
    leads.sort()
    if precinct == wanted { return leads[0].2 }
    leads[0] = (leads[0].0 + voters, leads[0].1 + 1, leads[0].2)
  }
}

fn turns(election: Election, contest: Contest, portion: Portion) -> Int {
  voting = election.portions.filter(each => votes_in(each, contest))
  precincts = election.precincts.filter(code => voting.any(each => each.precinct == code))
  found = match contest.rotation else election.rotation {
    :fixed => some(0)
    :by_precinct => precincts.find(portion.precinct)
    :by_voters => turns_by_voters(precincts, voting, contest.candidates.size, portion.precinct)
    :by_district(listed) => listed
      .filter(code => voting.any(each => each.districts.has(code)))
      .find_where(code => portion.districts.has(code))
  }

  found else panic("the portion has no turn")
}

fn ballot_text(election: Election, portion: Portion) -> Text {
  var text = ""
  for contest in election.contests {
    if not votes_in(portion, contest) { continue }
    var names = copy contest.candidates
    if not names.is_empty() {
      for _ in 0..turns(election, contest, portion) { names.push(names.remove(0)) }
    }

    text.add("{([contest.code] + names).join(" ")}\n")
  }

  text
}

data Printed { precinct: Code, portion: Code, language: Code, text: Text }

fn Printed.is_like(self, other: Printed) -> Bool {
  @language == other.language and @text == other.text
}

fn lines(label: Str, ballots: [Printed]) -> List<Text> {
  ballots.map(each => "{label} precinct {each.precinct} portion {each.portion}")
}

fn Printed.races(self) -> List<Race> {
  @text.lines().filter(line => not line.is_empty()).map(line => {
    codes = line.words().map(word => Code(word))
    Race { contest: codes[0], candidates: codes[1..] }
  })
}

fn all_printed(election: Election) -> List<Printed> {
  var printed = List<Printed>()
  for portion in election.portions {
    text = ballot_text(election, portion)
    for language in portion.languages {
      printed.push(Printed { precinct: portion.precinct, portion: portion.code, language, text })
    }
  }

  printed
}

fn expect_agreement(election: Election) {
  server = without_record(election)
  printed = all_printed(election)
  var versions = ""
  for at, own in printed {
    expect report_in(server.send("BALLOT 1 0 {own.portion} {own.language}")) == own.text
    alike = printed.filter(each => each.is_like(own))
    if alike[0] == own { versions.add("{own.portion} {own.language} {alike.size}\n") }

    shared = lines("shared", alike.filter(each => each.portion != own.portion))
    check = "CHECK 1 0 {own.portion} {own.language}\n"
    expect report_in(server.send("{check}{own.text}")).lines().join("\n")
      == (["matches"] + shared).join("\n")

    // The printer mixes this ballot up with its neighbor.
    mixed_up = Printed { ..own, text: printed[(at + 1) % printed.size].text }
    if mixed_up.text == own.text { continue }
    fits = lines("fits", printed.filter(each => each.is_like(mixed_up)))
    report = report_in(server.send("{check}{mixed_up.text}")).lines().map(line => Text(line))
    expect report[0] == "differs" and report.size > 1 + shared.size + fits.size
    expect report.filter(line => line.starts_with("shared") or line.starts_with("fits"))
      == shared + fits
    expect printer.mend(mixed_up.races(), report.join("\n"), own.races()) == own.races()
  }

  expect report_in(server.send("VERSIONS 1 0")) == versions
}

// Leaves out whatever takes no part in the election, and expects each to be refused in its turn.
// Returns none if nothing is left.
fn trimmed(take election: Election) -> Election? {
  loop {
    if election.precincts.find_where(
      code => not election.portions.any(each => each.precinct == code)
    ) is some(at) {
      expect refusal(election) == "precinct {election.precincts[at]} has no portion"
      election.precincts.remove(at)
    } else if election.portions.find_where(each => ballot_text(election, each).is_empty())
        is some(at) {
      expect refusal(election) == "portion {election.portions[at].code} has no contests"
      election.portions.remove(at)
    } else if election.precincts.is_empty() {
      expect refusal(election) == "the election has no precincts"
      return none
    } else if election.languages.find_where(
      code => not election.portions.any(each => each.languages.has(code))
    ) is some(at) {
      expect refusal(election) == "language {election.languages[at]} is on nobody's ballot"
      election.languages.remove(at)
    } else {
      return election
    }
  }
}

fn refusal(election: Election) -> Text {
  _ = Service(election) catch mistake { return "{mistake}" }
  "nothing"
}

// With so few of everything, districts overlap, sizes tie and versions repeat.
type Few = Int where 0 <= it <= 3
type Spoken = english | spanish | both

data PortionSketch {
  precinct: Few,
  zone: Few,
  area: Few,
  is_federal: Bool,
  spoken: Spoken,
  voters: Few,
}

data ContestSketch { places: [Few; 2], except: Few?, is_federal: Bool, field: Few, scheme: Few? }

const zones: List<Code> = ["Z2", "Z0", "Z3", "Z1"]

fn scheme(choice: Few) -> Scheme {
  [Scheme.by_precinct, :by_voters, :by_district(zones), :fixed][choice]
}

fn sketched(rotation: Few, places: [PortionSketch], offices: [ContestSketch]) -> Election {
  portions = List.filled_by(places.size, at => Portion {
    code: "PORTION-{at * 7 % 10}",  // The codes aren't in order.
    precinct: "P{places[at].precinct}",
    electorate: if places[at].is_federal { "federal" } else { "resident" },
    languages: match places[at].spoken {
      :english => ["en"]
      :spanish => ["es"]
      :both => ["es", "en"]
    },
    districts: ["A{places[at].area}", "Z{places[at].zone}"],
    voters: u32(places[at].voters),
  })

  contests = List.filled_by(offices.size, at => Contest {
    code: "CONTEST-{at}",
    districts: ["A{offices[at].places[0]}", "Z{offices[at].places[1]}"],
    except: if offices[at].except is some(area) { ["A{area}"] } else { [] },
    open_to: if offices[at].is_federal { ["resident", "federal"] } else { ["resident"] },
    candidates: List.filled_by(offices[at].field, number => Code("N{number}")),
    rotation: offices[at].scheme.map(choice => scheme(choice)),
  })

  Election {
    name: "Sketch",
    languages: ["en", "es"],
    electorates: ["resident", "federal"],
    districts: zones + ["A0", "A1", "A2", "A3"],
    precincts: ["P3", "P0", "P2", "P1"],
    rotation: scheme(rotation),
    portions,
    contests: contests.filter(contest => portions.any(portion => votes_in(portion, contest))),
  }
}

test "the service agrees with the model" (
  rotation: Few,
  portions: [PortionSketch; 10],
  contests: [ContestSketch; 4],
) {
  if trimmed(sketched(rotation, portions, contests)) is some(election) {
    expect_agreement(election)
  }
}

test "it does on the sample, an invented election and an empty one too" {
  expect_agreement(sample.alder())
  expect_agreement(invent.invent(1, 100))
  expect trimmed(sketched(0, [], [])) is none
}

// One portion in each precinct, and a contest with this many candidates, which rotates by voters.
fn election_by_voters(sizes: [u32], field: Size) -> Election {
  place = PortionSketch {
    precinct: 0,
    zone: 0,
    area: 0,
    is_federal: false,
    spoken: :english,
    voters: 0,
  }

  office = ContestSketch { places: [0, 0], except: none, is_federal: false, field: 0, scheme: 1 }
  var election = sketched(0, [place], [office])
  first = copy election.portions[0]
  election.languages = ["en"]
  election.precincts = List.filled_by(sizes.size, at => Code("P{at}"))
  election.portions = List.filled_by(sizes.size, at => Portion {
    ..first,
    code: "PORTION-{at}",
    precinct: "P{at}",
    voters: sizes[at],
  })

  election.contests[0].candidates = List.filled_by(field, number => Code("N{number}"))
  election
}

type Field = Int where 1 <= it <= 12

test "rotating by voters agrees with the model, for precincts of any size" (
  sizes: [u32; 16],
  field: Field,
) {
  expect_agreement(election_by_voters(sizes, field))
}

test "it does for hundreds of precincts and candidates too" {
  var rng = random.new(1)
  election = election_by_voters(List.filled_by(600, _ => u32(rng.below(1 << 32))), 270)
  server = without_record(election)
  for at in 0..election.portions.size by 37 {
    expect report_in(server.send("BALLOT 1 0 PORTION-{at} en"))
      == ballot_text(election, election.portions[at])
  }
}

// What the printer would tick off by hand: who last signed each ballot, and what it said then.
// `heard` has each request that was carried out.
type Ledger {
  printed: List<Printed>,
  signed: Map<(Code, Code), (Text, Text)> = Map(),
  heard: Set<Text> = Set(),
}

fn Ledger.state(self, own: Printed) -> Str {
  (_, text) = @signed.get((own.portion, own.language)) else return "unsigned"
  if text == own.text { "signed" } else { "changed" }
}

fn Ledger.sign(edit self, request: Str, own: Printed, signer: Str) {
  if not @heard.add(request) { return }
  for each in @printed.filter(each => each.is_like(own) and @state(each) != "signed") {
    @signed[(each.portion, each.language)] = (signer, each.text)
  }
}

fn Ledger.unsign(edit self, request: Str, own: Printed) {
  if not @heard.add(request) { return }
  for each in @printed.filter(each => each.is_like(own)) {
    @signed.swap_remove((each.portion, each.language))
  }
}

fn Ledger.status(self, server: Driver, own: Printed) -> Text {
  (signer, text) = @signed.get((own.portion, own.language)) else return "unsigned\n"
  if text == own.text { return "signed by {signer}\n" }
  findings = report_in(server.send("CHECK 1 0 {own.portion} {own.language}\n{text}"))
    .lines()
    .filter(line => line.contains(" contest ") or line.contains(" candidate "))
    .join("\n")
  "changed since {signer} signed\n{findings}\n"
}

fn Ledger.to_do(self) -> Text {
  var done = 0, total = 0, text = ""
  for own in @printed {
    alike = @printed.filter(each => each.is_like(own))
    if alike[0] != own { continue }
    total += 1
    left = alike.filter(each => @state(each) != "signed")
    if left.is_empty() {
      done += 1
    } else {
      state = if left.any(each => @state(each) == "changed") { "changed" } else { "unsigned" }
      text.add("{left[0].portion} {own.language} {left.size} {state}\n")
    }
  }

  for (portion, language) in @signed.keys().sorted() {
    if not @printed.any(each => each.portion == portion and each.language == language) {
      text.add("dropped {portion} {language}\n")
    }
  }

  "signed {done} of {total} versions\n{text}"
}

// A mixed-up SIGN has the next ballot's proof by mistake. A repeat is of any earlier request.
type Action = sign(is_mixed_up: Bool) | unsign | repeat

// A SIGN, or with no proof an UNSIGN.
data Sent { id: Int, portion: Code, language: Code, proof: Text? }

fn next_request(printed: [Printed], sent: [Sent], choice: Int, action: Action) -> Sent {
  own = printed[choice % printed.size]
  unsign = Sent { id: sent.size, portion: own.portion, language: own.language, proof: none }
  match action {
    :sign(is_mixed_up) => Sent {
      ..unsign,
      proof: printed[(choice + Int(is_mixed_up)) % printed.size].text,
    }
    :repeat if not sent.is_empty() => sent[choice % sent.size]
    :unsign | :repeat => unsign
  }
}

fn send_to_both(edit server: Driver, edit ledger: Ledger, sent: Sent) {
  target = "{sent.id} 0 {sent.portion} {sent.language}"
  own = ledger.printed.first_where(
    each => each.portion == sent.portion and each.language == sent.language
  ) else return
  if sent.proof is some(proof) {
    request = "SIGN {target} signer-{sent.id}\n{proof}"
    expect server.carry_out(request) == server.send("CHECK {target}\n{proof}")
    if proof == own.text { ledger.sign(request, own, "signer-{sent.id}") }
  } else {
    expect report_in(server.carry_out("UNSIGN {target}")) == "unsigned\n"
    ledger.unsign("UNSIGN {target}", own)
  }
}

// A run of the server, on the first election with one portion and one contest redrawn. Each step is
// a ballot, and what's done to it.
data Run { at: Few, portion: PortionSketch, contest: ContestSketch?, steps: [(u8, Action); 15] }

test "sign-offs and take-backs agree with the model, through late changes and at each edition" (
  rotation: Few,
  portions: [PortionSketch; 6],
  contests: [ContestSketch; 4],
  runs: [Run; 4],
) {
  var ledger = Ledger { printed: [] }, saved = List<Entry>(), sent = List<Sent>()
  for run in runs {
    var places = portions, offices = contests
    places[run.at] = run.portion
    if run.contest is some(contest) { offices[run.at] = contest }
    election = trimmed(sketched(rotation, places, offices)) else continue
    printed = all_printed(election)
    ledger.printed = printed
    var server = with_record(election, saved), answers = List<(Text, Text)>()
    for (choice, action) in run.steps {
      next = next_request(printed, sent, choice, action)
      send_to_both(edit server, edit ledger, next)
      sent.push(next)

      statuses =
        printed.map(own => ("STATUS 1 0 {own.portion} {own.language}", ledger.status(server, own)))
      edition = edition_in(server.send("TODO 1 0"))
      for (request, answer) in statuses + [("TODO 1 0", ledger.to_do())] {
        expect report_in(server.send(request)) == answer
        answers.push(("{request} {edition}", answer))
      }
    }

    for (request, answer) in answers { expect report_in(server.send(request)) == answer }
    saved = server.saved
  }
}
