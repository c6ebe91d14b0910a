// Lines up the codes on a proof with those that were expected. It serves for both a ballot's
// contests and a contest's candidates. Positions count from 0.
import ./election { Code }

pub type Difference =
  | missing(code: Code, expected_at: Size)
  | extra(code: Code, found_at: Size)  // It doesn't belong, or another copy is kept.
  | misplaced(code: Code, expected_at: Size, found_at: Size)

pub data Alignment {
  differences: List<Difference>,
  partners: List<Size?>,  // where each expected code was found
}

// A difference names the code that really is at each of its positions. `partners` has to agree, so
// no copy is both extra and the one that counts.
pub spec fn is_true(
  difference: Difference,
  expected: [Code],
  found: [Code],
  partners: [Size?],
) -> Bool {
  match difference {
    :missing(code, at) => expected.get(at) == code and not found.has(code)
    :extra(code, at) => found.get(at) == code and not partners.has(at)
    :misplaced(code, at, found_at) => expected.get(at) == code
      and found.get(found_at) == code
      and at < partners.size
      and partners[at] == found_at
  }
}

// Whatever is ruled out is on the proof, and so is another copy of it that isn't.
pub spec fn leaves_a_copy(ruled_out: Set<Size>, found: [Code]) -> Bool {
  every at in ruled_out {
    at < found.size and any other, code in found { code == found[at] and not ruled_out.has(other) }
  }
}

// Calls as few codes misplaced as it can, so one that's missing doesn't put the rest out of place.
// The expected codes are all different. `ruled_out` has the positions of copies that have to be
// extra, because another copy is better.
pub fn align(expected: [Code], found: [Code], ruled_out: Set<Size> = Set()) -> Alignment {
  proved require leaves_a_copy(ruled_out, found)
  claim result.differences.is_empty() == (expected == found and ruled_out.is_empty())
  claim result.partners.size == expected.size
  claim if result.differences.is_empty() {
    every at in 0..expected.size { result.partners[at] == at }
  }

  // A code is called missing just when it's nowhere on the proof, and no intruder goes unreported.
  claim every at, code in expected {
    result.differences.has(:missing(code, at)) == not found.has(code)
  }

  claim every at, code in found {
    expected.has(code) or result.differences.has(:extra(code, at))
  }

  // Each expected code that's on the proof is paired with one copy of it, and the rest are extra.
  claim every at, code in expected {
    match result.partners[at] {
      some(found_at) => found_at < found.size and found[found_at] == code
      none => not found.has(code)
    }
  }

  claim every at, code in found {
    result.partners.has(at) or result.differences.has(:extra(code, at))
  }

  claim every at in ruled_out { not result.partners.has(at) }

  // Of two codes that are the wrong way round, at least one is called misplaced.
  claim every first in 0..expected.size {
    every second in first + 1..expected.size {
      if result.partners[first] is some(one) and result.partners[second] is some(other) {
        one < other
          or result.differences.has(:misplaced(expected[first], first, one))
          or result.differences.has(:misplaced(expected[second], second, other))
      }
    }
  }

  claim every difference in result.differences {
    is_true(difference, expected, found, result.partners)
  }

  if expected == found and ruled_out.is_empty() {
    return Alignment { differences: [], partners: List.filled_by(expected.size, at => some(at)) }
  }

  anchors = find_anchors(expected, found, ruled_out)
  found_positions = first_positions(found, except: ruled_out)
  var differences = List<Difference>(), partners = List<Size?>()
  var is_paired = List.filled(found.size, false), next = 0
  for expected_at, code in expected {
    invariant partners.size == expected_at
    invariant 0 <= next <= found.size
    invariant every at in 0..expected.size {
      differences.has(:missing(expected[at], at))
        == (at < expected_at and not found.has(expected[at]))
    }

    invariant if differences.is_empty() {
      (every at in next..found.size { not is_paired[at] })
        and (found[..next] == expected[..expected_at] or any at in 0..next { not is_paired[at] })
    }

    invariant every at in 0..found.size { is_paired[at] == partners.has(at) }
    invariant every at in ruled_out { not is_paired[at] }
    invariant every at in 0..expected_at {
      match partners[at] {
        some(found_at) => found_at < found.size
          and found[found_at] == expected[at]
          and (found_at < next or differences.has(:misplaced(expected[at], at, found_at)))
        none => not found.has(expected[at])
      }
    }

    invariant every first in 0..expected_at {
      every second in first + 1..expected_at {
        if partners[first] is some(one) and partners[second] is some(other) {
          one < other
            or differences.has(:misplaced(expected[first], first, one))
            or differences.has(:misplaced(expected[second], second, other))
        }
      }
    }

    invariant every difference in differences {
      difference is not :extra(_, _) and is_true(difference, expected, found, partners)
    }

    // The anchors only advise. Checking them here keeps the search out of what has to be trusted.
    if anchors[expected_at] is some(found_at)
        and found_at >= next
        and found[found_at] == code
        and not ruled_out.has(found_at) {
      is_paired[found_at] = true
      partners.push(found_at)
      next = found_at + 1
    } else if found_positions.get(code) is some(found_at) {
      is_paired[found_at] = true
      partners.push(found_at)
      differences.push(:misplaced(code, expected_at, found_at))
    } else {
      partners.push(none)
      differences.push(:missing(code, expected_at))
    }
  }

  for found_at, code in found {
    invariant every at in 0..found_at { is_paired[at] or differences.has(:extra(found[at], at)) }

    if not is_paired[found_at] { differences.push(:extra(code, found_at)) }
  }

  Alignment { differences, partners }
}

fn first_positions(codes: [Code], except: Set<Size> = Set()) -> Map<Code, Size> {
  claim every at, code in codes { except.has(at) or result.has(code) }
  claim every code, at in result { at < codes.size and codes[at] == code and not except.has(at) }

  var positions = Map<Code, Size>()
  for at, code in codes {
    if not except.has(at) and not positions.has(code) { positions[code] = at }
  }

  positions
}

// Some of the found codes, which are in the expected order among themselves. `unmoved` counts those
// at exactly their expected position, and `last` is where the last one was found.
data Chain { length: Int = 0, unmoved: Int = 0, last: Size? = none }

// If A B C is printed as C B A, the tie goes to B, and it's A and C that are misplaced.
fn Chain.beats(self, other: Chain) -> Bool { (@length, @unmoved) > (other.length, other.unmoved) }

// The best chain that ends before each expected position. It's a Fenwick tree, so that a datagram
// full of codes takes only n log n steps.
type BestChains { nodes: List<Chain> }

fn BestChains.before(self, position: Size) -> Chain {
  require position <= @nodes.size
  claim result == Chain {} or @nodes.has(result)

  var best = Chain {}, node = position
  while node > 0 {
    if @nodes[node - 1].beats(best) { best = @nodes[node - 1] }
    node &= node - 1
  }

  best
}

fn BestChains.offer(edit self, position: Size, chain: Chain) {
  claim @nodes.size == (old @nodes).size
  claim every at, each in @nodes { each == chain or each == (old @nodes)[at] }

  var node = position
  while node < @nodes.size {
    if chain.beats(@nodes[node]) { @nodes[node] = chain }
    node |= node + 1
  }
}

// A link leads back to an earlier code on the proof, and to one that was expected.
spec fn leads_back(link: Size?, end: Int, expected: [Code], found: [Code]) -> Bool {
  if link is some(at) { at < end and at < found.size and expected.has(found[at]) }
}

// Finds the best chain. Returns where it has each expected code, or none for one that it leaves
// out.
fn find_anchors(expected: [Code], found: [Code], ruled_out: Set<Size>) -> List<Size?> {
  claim result.size == expected.size
  claim every link in result { leads_back(link, found.size, expected, found) }

  expected_positions = first_positions(expected)
  var chains = BestChains { nodes: List.filled(expected.size, Chain {}) }
  var previous: List<Size?> = List.filled(found.size, none)
  for found_at, code in found {
    invariant every at, before in previous { leads_back(before, at, expected, found) }
    invariant every chain in chains.nodes {
      0 <= chain.unmoved <= chain.length <= found_at
        and leads_back(chain.last, found_at, expected, found)
    }

    if ruled_out.has(found_at) { continue }
    expected_at = expected_positions.get(code) else continue
    start = chains.before(expected_at)
    previous[found_at] = start.last
    unmoved = start.unmoved + Int(found_at == expected_at)
    chains.offer(expected_at, Chain { length: start.length + 1, unmoved, last: found_at })
  }

  var anchors: List<Size?> = List.filled(expected.size, none)
  var link = chains.before(expected.size).last
  while link is some(found_at) {
    invariant leads_back(link, found.size, expected, found)
    decreases if link is some(at) { at + 1 } else { 0 }

    anchors[expected_positions[found[found_at]]] = found_at
    link = previous[found_at]
  }

  anchors
}
