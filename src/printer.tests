// A printer who mends a proof by doing just what its report says, and objects to any line that
// isn't true of that proof. It reads the report's text, and calls none of the server's code.
import ./ballot { Race }
import ./election { Code }

// One line of a report. `contest` is none if the line is about a whole contest.
data Instruction { contest: Code?, code: Code, take_from: Int?, put_at: Int? }

fn position(word: Str) -> Int { (word.to_int() else panic("{word} isn't a position")) - 1 }

fn read_instruction(line: Str) -> Instruction? {
  words = line.words().list()
  if words[0] is "matches" | "differs" | "shared" | "fits" { return none }

  expect words[1] is "contest" | "candidate"
  contest: Code? = if words[1] == "candidate" { Code(words[2]) } else { none }
  rest = words[if contest is none { 2 } else { 3 }..]
  match rest {
    [code, "expected", to] if words[0] == "missing" => Instruction {
      contest,
      code,
      take_from: none,
      put_at: position(to),
    }
    [code, "found", from] if words[0] == "extra" => Instruction {
      contest,
      code,
      take_from: position(from),
      put_at: none,
    }
    [code, "expected", to, "found", from] if words[0] == "misplaced" => Instruction {
      contest,
      code,
      take_from: position(from),
      put_at: position(to),
    }
    else => panic("this line means nothing: {line}")
  }
}

// Takes out what's extra or misplaced, and then puts what's misplaced or missing where it belongs.
// `fetch` supplies an entry that's missing.
fn follow<T: Copy>(
  entries: [T],
  instructions: [Instruction],
  code_of: fn(T) -> Code,
  fetch: fn(Code) -> T,
) -> List<T> {
  var taken = Set<Int>(), insertions = List<(Int, T)>()
  for Instruction { code, take_from, put_at, .. } in instructions {
    if take_from is some(from) {
      expect code_of(entries[from]) == code and taken.add(from)
      if put_at is some(to) { insertions.push((to, entries[from])) }
    } else if put_at is some(to) {
      expect not entries.any(entry => code_of(entry) == code)
      insertions.push((to, fetch(code)))
    }
  }

  var mended = List<T>()
  for at, entry in entries {
    if not taken.has(at) { mended.push(entry) }
  }

  for (to, entry) in insertions.sorted_by(insertion => insertion.0) { mended.insert(to, entry) }
  mended
}

// A report doesn't list the candidates of a missing contest, so those alone come from `ballot`.
pub fn mend(proof: [Race], report: Str, ballot: [Race]) -> List<Race> {
  instructions = report.lines().filter_map(line => read_instruction(line))
  var races = follow(
    proof,
    instructions.filter(each => each.contest is none),
    race => race.contest,
    code => ballot.first_where(race => race.contest == code) else panic("{code} doesn't belong"),
  )
  for edit race in races {
    about_race = instructions.filter(each => each.contest == race.contest)
    race.candidates = follow<Code>(race.candidates, about_race, code => code, code => code)
  }

  // No line is about the candidates of a contest that has been taken out.
  expect instructions.all(each => {
    each.contest is none or races.any(race => each.contest == race.contest)
  })

  races
}
