const filed: List<Race> = [Race { contest: "MAYOR", candidates: ["DIAZ", "EVANS"] }]
const rotated: List<Race> = [Race { contest: "MAYOR", candidates: ["EVANS", "DIAZ"] }]

fn Record.sign(edit self, signer: Code, races: [Race], portions: [Code]) {
  @apply(:sign_off(SignOff { signer, version: Version { language: "en", races }, portions }))
}

fn Record.describe(self, portion: Code, language: Code, races: [Race], count: Size) -> Text {
  match @standing(BallotId { portion, language }, races, count) {
    :unsigned => "unsigned"
    :signed(latest) => "signed {latest.signer}"
    :changed(latest) => "changed {latest.signer}"
  }
}

test "a sign-off is for its own portions, language and candidate orders" {
  var record = Record()
  record.sign("ann", filed, ["A", "B"])
  expect record.describe(each("A", "B"), "en", filed, 1) == "signed ann"
  expect record.describe("A", "en", rotated, 1) == "changed ann"
  expect record.describe("A", "es", filed, 1) == "unsigned"
  expect record.describe("C", "en", filed, 1) == "unsigned"
}

test "only a ballot's latest sign-off counts, as of the moment that's asked about" {
  var record = Record()
  record.sign("ann", filed, ["A", "B"])
  record.sign("bob", rotated, ["A"])
  expect record.describe("A", "en", filed, 2) == "changed bob"
  expect record.describe("B", "en", filed, 2) == "signed ann"
  expect record.describe("A", "en", filed, 1) == "signed ann"
  expect record.describe("A", "en", filed, 0) == "unsigned"
  expect record.ballots_with_sign_off().map(id => id.portion) == ["A", "B"]
}

test "a take-back is for its own portions and language, and brings back no earlier sign-off" {
  var record = Record()
  record.sign("ann", filed, ["A", "B"])
  record.sign("bob", rotated, ["A"])
  record.apply(:take_back(TakeBack { language: "es", portions: ["B"] }))
  record.apply(:take_back(TakeBack { language: "en", portions: ["A", "C"] }))
  expect record.describe(each("A", "C"), "en", each(filed, rotated), 4) == "unsigned"
  expect record.describe("B", "en", filed, 4) == "signed ann"
  expect record.ballots_with_sign_off().map(id => id.portion) == ["B"]

  record.sign("bob", rotated, ["A"])
  expect [3, 4, 5].map(count => record.describe("A", "en", rotated, count))
    == ["signed bob", "unsigned", "signed bob"]
}
