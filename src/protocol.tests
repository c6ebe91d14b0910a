test "a proof reads back as it was written" (races: List<(u8, List<u8>)>) {
  written = races.map(((contest, candidates)) => Race {
    contest: "C{contest}",
    candidates: candidates.map(candidate => Code("N{candidate}")),
  })

  expect parse_request("CHECK 7 12 101-A es\n{format_races(written)}")
    == Request { id: "7", offset: 12, question: :check("101-A", "es", written) }
}

test "extra spaces, blank lines and CR LF make no difference" {
  expect parse_request("CHECK  7 0 P en\r\n\r\n  A  X\tY \r\nB\r\n     ")
    == parse_request("CHECK 7 0 P en\nA X Y\nB")
}

test "a code has up to 32 characters, all of them plain" {
  expect parse_races("A {"n".repeat(32)}") is not none
  expect parse_races("A {each("n".repeat(33), "MUÑOZ", "B?", "B\0")}") is none
  expect parse_races([u8('A'), ' ', 0xff]) is none
}

test "a code may have every letter, digit, dot, dash and underscore, and no other byte" {
  allowed = "ABCDEFGHIJKLMNOPQRSTUVWXYZabcdefghijklmnopqrstuvwxyz0123456789.-_"
  for number in 0..256 {
    byte = u8(number)
    expect (parse_code([u8('A'), byte]) is not none) == allowed.bytes.has(byte)
  }
}

test "only a CHECK or a SIGN has lines after its first" {
  without_proof =
    each("VERSIONS 1 0", "BALLOT 1 0 P en", "UNSIGN 1 0 P en", "STATUS 1 0 P en", "TODO 1 0")
  expect parse_request("{without_proof}\nSENATE") fails :bad_request
  expect parse_request("{each("CHECK 1 0 P en", "SIGN 1 0 P en ann")}\nSENATE") succeeds
}

test "a fingerprint is made as it was for the records that hold it" {
  expect parse_request("SIGN 7 0 101-A en ann\nMAYOR DIAZ").fingerprint()
    == "14b1d7290c7dcf18e04317582aa7553f41e2831a97adf3ae3ee0b68540163383"
}
