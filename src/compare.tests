import ./printer
import ./protocol

// "Sab Mx" is contest S with candidates a and b, and then contest M with candidate x.
fn races(sketch: Str) -> List<Race> {
  sketch.words().map(word => Race {
    contest: word[..1],
    candidates: word[1..].char_list().map(letter => Code("{letter}")),
  })
}

test "a wrong name is found below a contest that's missing, extra or misplaced" {
  ballot = races("Sab Mcd Lyn")
  wrong_name: List<Finding> = [:candidate("L", :missing("n", 1)), :candidate("L", :extra("x", 1))]
  expect findings(ballot, races("Mcd Lyx")) == [Finding.contest(:missing("S", 0))] + wrong_name
  expect findings(ballot, races("Xab Sab Mcd Lyx"))
    == [Finding.contest(:extra("X", 0))] + wrong_name
  expect findings(ballot, races("Mcd Lyx Sab"))
    == [Finding.contest(:misplaced("S", 0, 2))] + wrong_name
}

test "of a contest that's printed twice, only the copy that isn't extra is checked" {
  ballot = races("Sab Mcd Lyn")
  expect findings(ballot, races("Lx Sab Mcd Lyn")) == [:contest(:extra("L", 0))]
  expect findings(ballot, races("Lx Sab Mcd Ly"))
    == [:contest(:extra("L", 0)), :candidate("L", :missing("n", 1))]
  expect findings(ballot, races("Lyn Sab Mcd Ly"))
    == [:contest(:misplaced("L", 2, 0)), :contest(:extra("L", 3))]
}

test "a wrong copy still takes up a position, when a tie is settled" {
  ballot = races("Sab Mcd Lyn")
  expect findings(ballot, races("Mc Mcd Sab Lyn"))
    == [:contest(:misplaced("S", 0, 2)), :contest(:extra("M", 0))]
  expect findings(ballot, races("Sa Sab Mcd Lyn Mcd Lyn"))
    == [:contest(:extra("S", 0)), :contest(:extra("M", 4)), :contest(:extra("L", 5))]
  expect findings(ballot, races("Sab Lx Lyn Mcd"))
    == [:contest(:misplaced("M", 1, 3)), :contest(:extra("L", 1))]
}

fn expect_mended(ballot: [Race], proof: [Race]) {
  found = findings(ballot, proof)
  expect printer.mend(proof, protocol.format_findings(found), ballot) == ballot

  // Findings about contests come first.
  expect found.map(finding => finding is :candidate(_, _)).is_sorted()
}

test "every proof of up to four contests, right or wrong, is mended by its report" {
  ballot = races("Sab Mcd Lyn")
  choices = races("Sab Sba Mcd Mc Lyn Lyx Xab")
  for size in 0..=4 {
    for number in 0..choices.size.pow(size) {
      proof = List.filled_by(size, at => choices[number / choices.size.pow(at) % choices.size])
      expect_mended(ballot, proof)
    }
  }
}

type Dozen = Int where 0 <= it < 12

fn race_of(contest: Int, candidates: [Dozen]) -> Race {
  Race { contest: "C{contest}", candidates: candidates.map(number => Code("N{number}")) }
}

test "so is a longer one" (fields: [Dozen; 10], proof: List<(Dozen, List<Dozen>)>) {
  expect_mended(
    List.filled_by(fields.size, at => race_of(at, List.filled_by(fields[at], name => Dozen(name)))),
    proof.map(((contest, candidates)) => race_of(contest, candidates)),
  )
}

// Beside a right copy, a wrong one counts for no more than a contest that doesn't belong. So this
// gives it such a contest's code, and lines up the codes by the rules of order and ties.
fn expect_right_copies_kept(ballot: [Race], proof: [Race]) {
  right = ballot.filter(race => proof.has(race)).map(race => race.contest)
  codes = proof.map(race => {
    if right.has(race.contest) and not ballot.has(race) { Code("INTRUDER") } else { race.contest }
  })

  about_contests = align.align(ballot.map(race => race.contest), codes).differences.map(each => {
    Finding.contest(if each is :extra(_, at) { :extra(proof[at].contest, at) } else { each })
  })

  found = findings(ballot, proof)
  expect found.filter(finding => finding is :contest(_)) == about_contests
  expect not found.any(finding => finding is :candidate(contest, _) and right.has(contest))
}

test "every proof of up to five contests keeps its right copies" {
  ballot = races("Sab Mcd L")
  choices = races("Sab Sba Mcd Mc L Lx")
  for size in 0..=5 {
    for number in 0..choices.size.pow(size) {
      proof = List.filled_by(size, at => choices[number / choices.size.pow(at) % choices.size])
      expect_right_copies_kept(ballot, proof)
    }
  }
}

// Random candidates are seldom right, so a line with none here stands for a right copy.
test "so does a longer one" (lines: List<(Dozen, List<Dozen>?)>) {
  ballot = List.filled_by(10, at => race_of(at, [0, 1, 2]))
  proof = lines.map(((contest, candidates)) => race_of(contest, candidates else [0, 1, 2]))
  expect_right_copies_kept(ballot, proof)
  expect_mended(ballot, proof)
}
