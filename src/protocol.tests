test "a proof reads back as it was written" (races: List<(u8, List<u8>)>) {
  written = races.map(((contest, candidates)) => Race {
    contest: "C{contest}",
    candidates: candidates.map(candidate => Code("N{candidate}")),
  })

  expect parse_request("CHECK 7 12 101-A es\n{format_races(written)}")
    == Request { id: "7", offset: 12, question: :check("101-A", "es", written) }
}

test "extra spaces, blank lines and CR LF make no difference" {
  expect parse_request("CHECK  7 0 P en\r\n\r\n  A  X\tY \r\nB\r\n     ")
    == parse_request("CHECK 7 0 P en\nA X Y\nB")
}

test "a code has up to 32 characters, all of them plain" {
  expect parse_races("A {"n".repeat(32)}") is not none
  expect parse_races("A {each("n".repeat(33), "MUÑOZ", "B?", "B\0")}") is none
  expect parse_races([u8('A'), ' ', 0xff]) is none
}
