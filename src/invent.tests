import ./service { Service }
import ./validate

expect PrecinctCount.of(20_000) is not none

type SmallCount = Int where 1 <= it <= 40

test "an invented election has no mistakes" (seed: u64, precinct_count: SmallCount) {
  invented = invent(seed, precinct_count)
  _ = Service(invented)
  expect invented.precincts.size == precinct_count
}

test "a single precinct declares just the languages that it uses" {
  invented = invent(u64(each(1..=20)), 1)
  _ = Service(invented)
  expect invented.languages == invented.portions[0].languages
}

test "a seed gives the same election each time, and another seed doesn't" {
  expect invent(1, 20) == invent(1, 20)
  expect invent(1, 20).portions != invent(2, 20).portions
}

test "300 precincts give split precincts and hundreds of versions, some of them shared" {
  invented = invent(1, 300)
  listings = validate.checked_catalog(invented).listings()
  expect invented.portions.size > 400 and 200 <= listings.size < 1000
  expect listings.any(listing => listing.portion_count > 5)
}
