fn codes(letters: Str) -> List<Code> { letters.char_list().map(letter => Code("{letter}")) }

fn differences(expected: Str, found: Str) -> List<Difference> {
  align(codes(expected), codes(found)).differences
}

expect differences("ABC", "ABC") == []
expect differences("", "") == []
expect differences("A", "") == [:missing("A", 0)]
expect differences("", "A") == [:extra("A", 0)]

// What follows a gap or an intruder isn't misplaced.
expect differences("ABCD", "BCD") == [:missing("A", 0)]
expect differences("ABCD", "XABCD") == [:extra("X", 0)]
expect differences("ABC", "AXC") == [:missing("B", 1), :extra("X", 1)]

// One turn too many is one name in the wrong place.
expect differences("ABCD", "BCDA") == [:misplaced("A", 0, 3)]
expect differences("ABC", "CBA") == [:misplaced("A", 0, 2), :misplaced("C", 2, 0)]

// Of two copies, the extra one is the one that's out of order.
expect differences("ABC", "CABC") == [:extra("C", 0)]
expect differences("ABC", "ABCA") == [:extra("A", 3)]

// The most codes that both lists have in the same order, by the textbook's table.
fn common_length(left: [Code], right: [Code]) -> Int {
  var lengths = List.filled(left.size + 1, List.filled(right.size + 1, 0))
  for i, one in left {
    for j, other in right {
      lengths[i + 1][j + 1] = if one == other {
        lengths[i][j] + 1
      } else {
        max(lengths[i][j + 1], lengths[i + 1][j])
      }
    }
  }

  lengths[left.size][right.size]
}

// Does what a printer would: takes out the extra and misplaced codes, and then puts the misplaced
// and missing ones where they belong.
fn mended(found: [Code], report: [Difference]) -> List<Code> {
  var removed = Set<Int>(), inserted = List<(Int, Code)>()
  for difference in report {
    match difference {
      :missing(code, expected_at) => {
        expect not found.has(code)
        inserted.push((expected_at, code))
      }
      :extra(code, found_at) => expect found[found_at] == code and removed.add(found_at)
      :misplaced(code, expected_at, found_at) => {
        expect found[found_at] == code and removed.add(found_at)
        inserted.push((expected_at, code))
      }
    }
  }

  var proof = List<Code>()
  for at, code in found {
    if not removed.has(at) { proof.push(code) }
  }

  for (at, code) in inserted.sorted() { proof.insert(at, code) }
  proof
}

fn expect_shortest_repair(expected: [Code], found: [Code]) {
  report = align(expected, found).differences
  expect mended(found, report) == expected

  present = expected.count(code => found.has(code))
  expect report.count(each => each is :extra(_, _)) == found.size - present
  expect report.count(each => each is :misplaced(_, _, _))
    == present - common_length(expected, found)
}

test "every proof of up to six codes is mended by its report, which is as short as can be" {
  alphabet = codes("ABCDX")
  for size in 0..=6 {
    for number in 0..alphabet.size.pow(size) {
      found = List.filled_by(size, at => alphabet[number / alphabet.size.pow(at) % alphabet.size])
      expect_shortest_repair(codes("ABCD"), found)
    }
  }
}

type Letter = Int where 0 <= it < 40

test "so is a longer one" (size: Letter, letters: List<Letter>) {
  expected = List.filled_by(size, letter => Code("C{letter}"))
  expect_shortest_repair(expected, letters.map(letter => Code("C{letter}")))
}
