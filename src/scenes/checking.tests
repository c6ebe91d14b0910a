// What belongs on a ballot, how a proof differs from it, and who shares it.
import server/scenarios
import ../sample { bond, senate, shared_with_104 }
import ./steps { report, restart_on, send, serve, with_server }

with scenarios

test "a ballot has the contests of its districts, once each even where they overlap" {
  with_server(() => {
    expect report("BALLOT 1 0 101-A en")
      == "SENATE ADAMS BAKER CHEN\nMAYOR DIAZ EVANS\nLIBRARY-BOND YES NO\n"
    expect report("BALLOT 2 0 103-A es\n") == "SENATE CHEN ADAMS BAKER\nROAD-LEVY YES NO\n"
  })
}

test "a portion with no voters is still a portion, and its precinct takes its turn" {
  var election = sample.alder()
  election.portions[2].voters = 0
  requests = election.portions.flat_map(
    portion => portion.languages.map(language => "BALLOT 1 0 {portion.code} {language}")
  )
  with_server(() => {
    before = requests.map(request => report(request))
    restart_on(election, serve)
    expect requests.map(request => report(request)) == before
  })
}

test "the expected ballot passes as a proof" {
  with_server(() => {
    portion = each("101-A", "101-B", "102-A", "103-A", "103-F", "104-A")
    proof = report("BALLOT 1 0 {portion} en")
    expect report("CHECK 2 0 {portion} en\n{proof}").starts_with("matches\n")
  })
}

test "a wrong proof is told what's missing, extra and misplaced" {
  with_server(() => {
    proof = "LIBRARY-BOND YES\nSENATE BAKER CHEN ADAMS\nMAYOR DIAZ EVANS CHEN\nROAD-LEVY YES NO"
    expect report("CHECK 1 0 101-A en\n{proof}") == """
      differs
      misplaced contest LIBRARY-BOND expected 3 found 1
      extra contest ROAD-LEVY found 4
      misplaced candidate SENATE ADAMS expected 1 found 3
      extra candidate MAYOR CHEN found 3
      missing candidate LIBRARY-BOND NO expected 2
      shared precinct 104 portion 104-A

      """
  })
}

test "a version is shared only where the language, the contests and the orders all match" {
  with_server(() => {
    proof = "SENATE ADAMS BAKER CHEN\nMAYOR DIAZ EVANS\nLIBRARY-BOND YES NO"
    expect report("CHECK 1 0 101-A en\n{proof}") == "matches\nshared precinct 104 portion 104-A\n"
    expect report("CHECK 2 0 104-A en\n{proof}") == "matches\nshared precinct 101 portion 101-A\n"

    // 104-A isn't printed in Spanish.
    expect report("CHECK 3 0 101-A es\n{proof}") == "matches\n"

    // 102-A has the same contests as those two, in another rotation.
    expect report("CHECK 4 0 102-A en\n{proof}") == """
      differs
      misplaced candidate SENATE ADAMS expected 3 found 1
      misplaced candidate MAYOR EVANS expected 1 found 2
      fits precinct 101 portion 101-A
      fits precinct 104 portion 104-A

      """
  })
}

test "a blank proof lacks every contest" {
  with_server(() => {
    expect report("CHECK 1 0 103-A es")
      == "differs\nmissing contest SENATE expected 1\nmissing contest ROAD-LEVY expected 2\n"
  })
}

test "a contest that's printed twice is extra once" {
  with_server(() => {
    expect report("CHECK 1 0 103-F en\nSENATE CHEN ADAMS BAKER\nSENATE CHEN ADAMS BAKER")
      == "differs\nextra contest SENATE found 2\n"
  })
}

fn expect_differs(portion: Str, proof: [Str], lines: [Str]) {
  expect report("CHECK 1 0 {portion} en\n{proof.join("\n")}") == "differs\n{lines.join("\n")}\n"
}

test "the right copy of a doubled contest is kept, wherever it stands" {
  with_server(() => {
    expect_differs(
      "101-A",
      [senate, "MAYOR DIAZ", "MAYOR DIAZ EVANS", bond],
      ["extra contest MAYOR found 2", shared_with_104],
    )
    expect_differs(
      "101-A",
      [senate, "MAYOR EVANS DIAZ", bond, "MAYOR DIAZ EVANS"],
      [
        "misplaced contest MAYOR expected 2 found 4",
        "extra contest MAYOR found 2",
        shared_with_104,
      ],
    )

    // The first copy has the order in which the names were filed, which isn't this portion's.
    expect_differs(
      "102-A",
      [senate, "SENATE BAKER CHEN ADAMS", "MAYOR EVANS DIAZ", bond],
      ["extra contest SENATE found 1"],
    )
  })
}

test "if both copies of a contest are right, or neither is, the choice goes by position" {
  with_server(() => {
    expect_differs(
      "101-A",
      [senate, "MAYOR DIAZ EVANS", "MAYOR DIAZ EVANS", bond],
      ["extra contest MAYOR found 3", shared_with_104],
    )
    expect_differs(
      "101-A",
      ["SENATE CHEN", "SENATE ADAMS BAKER", "MAYOR DIAZ EVANS", bond],
      [
        "extra contest SENATE found 2",
        "missing candidate SENATE ADAMS expected 1",
        "missing candidate SENATE BAKER expected 2",
        shared_with_104,
      ],
    )
  })
}

test "each version is listed once, with how many portions get it" {
  with_server(() => {
    expect report("VERSIONS 1 0") == """
      101-A en 2
      101-A es 1
      101-B en 1
      101-B es 1
      102-A en 1
      103-A en 1
      103-A es 1
      103-F en 1

      """
    expect send("VERSIONS 2 0 en") == "ERROR 2 bad_request\n"
  })
}
