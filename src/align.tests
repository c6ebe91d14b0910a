fn codes(letters: Str) -> List<Code> { letters.char_list().map(letter => Code("{letter}")) }

fn differences(expected: Str, found: Str) -> List<Difference> {
  align(codes(expected), codes(found)).differences
}

expect differences("ABC", "ABC") == []
expect differences("", "") == []
expect differences("A", "") == [:missing("A", 0)]
expect differences("", "A") == [:extra("A", 0)]

// What follows a gap or an intruder isn't misplaced.
expect differences("ABCD", "BCD") == [:missing("A", 0)]
expect differences("ABCD", "XABCD") == [:extra("X", 0)]
expect differences("ABC", "AXC") == [:missing("B", 1), :extra("X", 1)]

// One turn too many is one name in the wrong place.
expect differences("ABCD", "BCDA") == [:misplaced("A", 0, 3)]
expect differences("ABC", "CBA") == [:misplaced("A", 0, 2), :misplaced("C", 2, 0)]

// Of two copies, the extra one is the one that's out of order.
expect differences("ABC", "CABC") == [:extra("C", 0)]
expect differences("ABC", "ABCA") == [:extra("A", 3)]

// Of two copies side by side, the extra one is the one that isn't at the expected position.
expect differences("ABCDEF", "ABCDEFF") == [:extra("F", 6)]
expect differences("ABCDEF", "BCDEFF") == [:missing("A", 0), :extra("F", 4)]

// If every copy is out of order, the first is the misplaced one.
expect differences("ABC", "BCAA") == [:misplaced("A", 0, 2), :extra("A", 3)]
expect differences("ABC", "CCAB") == [:misplaced("C", 2, 0), :extra("C", 1)]

// The most codes that both lists have in the same order, by the textbook's table, and the most of
// those that can be at the same position in both.
fn most_in_common(left: [Code], right: [Code]) -> (Int, Int) {
  var best = List.filled(left.size + 1, List.filled(right.size + 1, (0, 0)))
  for i, one in left {
    for j, other in right {
      var choices: List<(Int, Int)> = [best[i][j + 1], best[i + 1][j]]
      if one == other { choices.push((best[i][j].0 + 1, best[i][j].1 + Int(i == j))) }
      best[i + 1][j + 1] = choices.sorted()[choices.size - 1]
    }
  }

  best[left.size][right.size]
}

fn Difference.is_about(self, at: Int) -> Bool {
  match self {
    :missing(_, _) => false
    :extra(_, found_at) | :misplaced(_, _, found_at) => found_at == at
  }
}

// Does what a printer would: takes out the extra and misplaced codes, and then puts the misplaced
// and missing ones where they belong.
fn mended(found: [Code], report: [Difference]) -> List<Code> {
  var removed = Set<Int>(), inserted = List<(Int, Code)>()
  for difference in report {
    match difference {
      :missing(code, expected_at) => {
        expect not found.has(code)
        inserted.push((expected_at, code))
      }
      :extra(code, found_at) => expect found[found_at] == code and removed.add(found_at)
      :misplaced(code, expected_at, found_at) => {
        expect found[found_at] == code and removed.add(found_at)
        inserted.push((expected_at, code))
      }
    }
  }

  var proof = List<Code>()
  for at, code in found {
    if not removed.has(at) { proof.push(code) }
  }

  for (at, code) in inserted.sorted() { proof.insert(at, code) }
  proof
}

fn expect_shortest_repair(expected: [Code], found: [Code]) {
  report = align(expected, found).differences
  expect mended(found, report) == expected

  present = expected.count(code => found.has(code))
  expect report.count(each => each is :extra(_, _)) == found.size - present
  (in_order, in_place) = most_in_common(expected, found)
  expect report.count(each => each is :misplaced(_, _, _)) == present - in_order

  // Where there's a choice, an entry that's at its expected position isn't the one named.
  var spared = 0
  for at, code in found {
    if expected.get(at) == code and not report.any(each => each.is_about(at)) { spared += 1 }
  }

  expect spared == in_place
}

test "every proof of up to six codes is mended by its report, which is as short as can be" {
  alphabet = codes("ABCDX")
  for size in 0..=6 {
    for number in 0..alphabet.size.pow(size) {
      found = List.filled_by(size, at => alphabet[number / alphabet.size.pow(at) % alphabet.size])
      expect_shortest_repair(codes("ABCD"), found)
    }
  }
}

type Letter = Int where 0 <= it < 40

test "so is a longer one" (size: Letter, letters: List<Letter>) {
  expected = List.filled_by(size, letter => Code("C{letter}"))
  expect_shortest_repair(expected, letters.map(letter => Code("C{letter}")))
}

// Random letters are seldom at their expected position, so this starts from the right list.
type Slip = swap(Letter, Letter) | drop(Letter) | add(Letter, Letter)

test "so is a long one that's nearly right" (slips: [Slip; 6]) {
  expected = List.filled_by(40, letter => Code("C{letter}"))
  var found = copy expected
  for slip in slips {
    match slip {
      :swap(at, distance) => found.swap(at % found.size, (at + distance % 4) % found.size)
      :drop(at) => _ = found.remove(at % found.size)
      :add(at, distance) => found.insert(at % found.size, "C{at + distance % 4}")
    }

    expect_shortest_repair(expected, found)
  }
}

test "the name between two that are swapped is spared, anywhere in a long list" {
  expected = List.filled_by(300, letter => Code("C{letter}"))
  for top in 0..expected.size - 2 {
    var found = copy expected
    found.swap(top, top + 2)
    expect align(expected, found).differences
      == [:misplaced(expected[top], top, top + 2), :misplaced(expected[top + 2], top + 2, top)]
  }
}
