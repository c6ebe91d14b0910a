import ./sample

fn contests_on(code: Str) -> List<Code> {
  alder = sample.alder()
  portion = alder.portions.first_where(each => each.code == code) else panic("no such portion")
  races_for(portion, alder.contests.map(contest => rotation.plan(alder, contest)))
    .map(race => race.contest)
}

// 101-A is in both of the bond's districts, 101-B and 102-A are in one each, and 103-A in neither.
// The levy leaves out the city.
expect contests_on("101-A") == ["SENATE", "MAYOR", "LIBRARY-BOND"]
expect contests_on("101-B") == ["SENATE", "LIBRARY-BOND", "ROAD-LEVY"]
expect contests_on("102-A") == ["SENATE", "MAYOR", "LIBRARY-BOND"]
expect contests_on("103-A") == ["SENATE", "ROAD-LEVY"]

// These voters live among 103-A's, but only the federal contest is open to them.
expect contests_on("103-F") == ["SENATE"]
