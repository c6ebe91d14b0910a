import ./printer
import ./protocol

// "Sab Mx" is contest S with candidates a and b, and then contest M with candidate x.
fn races(sketch: Str) -> List<Race> {
  sketch.words().map(word => Race {
    contest: word[..1],
    candidates: word[1..].char_list().map(letter => Code("{letter}")),
  })
}

test "a wrong name is found below a contest that's missing, extra or misplaced" {
  ballot = races("Sab Mcd Lyn")
  wrong_name: List<Finding> = [:candidate("L", :missing("n", 1)), :candidate("L", :extra("x", 1))]
  expect findings(ballot, races("Mcd Lyx")) == [Finding.contest(:missing("S", 0))] + wrong_name
  expect findings(ballot, races("Xab Sab Mcd Lyx"))
    == [Finding.contest(:extra("X", 0))] + wrong_name
  expect findings(ballot, races("Mcd Lyx Sab"))
    == [Finding.contest(:misplaced("S", 0, 2))] + wrong_name
}

test "of a contest that's printed twice, only the copy that isn't extra is checked" {
  ballot = races("Sab Mcd Lyn")
  expect findings(ballot, races("Lx Sab Mcd Lyn")) == [:contest(:extra("L", 0))]
  expect findings(ballot, races("Lyn Sab Mcd Ly"))
    == [:contest(:extra("L", 0)), :candidate("L", :missing("n", 1))]
}

fn expect_mended(ballot: [Race], proof: [Race]) {
  found = findings(ballot, proof)
  expect printer.mend(proof, protocol.format_findings(found), ballot) == ballot

  // Findings about contests come first.
  expect found.map(finding => finding is :candidate(_, _)).is_sorted()
}

test "every proof of up to four contests, right or wrong, is mended by its report" {
  ballot = races("Sab Mcd Lyn")
  choices = races("Sab Sba Mcd Mc Lyn Lyx Xab")
  for size in 0..=4 {
    for number in 0..choices.size.pow(size) {
      proof = List.filled_by(size, at => choices[number / choices.size.pow(at) % choices.size])
      expect_mended(ballot, proof)
    }
  }
}

type Dozen = Int where 0 <= it < 12

fn race_of(contest: Int, candidates: [Dozen]) -> Race {
  Race { contest: "C{contest}", candidates: candidates.map(number => Code("N{number}")) }
}

test "so is a longer one" (fields: [Dozen; 10], proof: List<(Dozen, List<Dozen>)>) {
  expect_mended(
    List.filled_by(fields.size, at => race_of(at, List.filled_by(fields[at], name => Dozen(name)))),
    proof.map(((contest, candidates)) => race_of(contest, candidates)),
  )
}
