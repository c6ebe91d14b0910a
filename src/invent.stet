// Makes up an election for a square county. Its districts are drawn with no regard for each other
// or for precinct lines, so they overlap and split precincts into portions, as real ones do.
import random { Rng }
import ./election { Code, Contest, Election, Portion, Scheme }

// The largest real jurisdictions have about 5,000.
pub type PrecinctCount = Int where 1 <= it <= 20_000

const surnames: List<Code> = [
  "ADAMS", "BAKER", "CHEN", "DIAZ", "EVANS", "FAROUK", "GARCIA", "HOANG", "IVANOV", "JONES", "KIM",
  "LOPEZ", "MENSAH", "NOVAK", "OKAFOR", "PATEL", "QUINN", "ROSSI", "SATO", "TURNER", "USMAN",
  "WONG",
]

// A block lies in the district of each kind whose center is nearest, if that's within reach.
table Kind | prefix: Str | office: Str | precincts_each: Int | reach: Int? {
  congress | "CD"        | "HOUSE"     | 400                 | none
  assembly | "AD"        | "ASSEMBLY"  | 100                 | none
  school   | "SD"        | "BOARD"     | 60                  | none
  city     | "CITY"      | "MAYOR"     | 80                  | 6
}

// A precinct is two blocks by two.
data Block { x: Int, y: Int }

data District { code: Code, kind: Kind, center: Block }

// The same seed and size always give the same election.
pub fn invent(seed: u64, precinct_count: PrecinctCount) -> Election {
  var rng = random.new(seed)
  districts = draw_districts(edit rng, precinct_count)
  precincts = List.filled_by(precinct_count, number => Code((number + 1).zero_pad(4)))
  var portions = List<Portion>()
  for number, precinct in precincts {
    portions.append(split(edit rng, precinct, blocks_of(number, precinct_count), districts))
  }

  // In a very small county, a district or a language may have no voters.
  contests = draw_contests(edit rng, districts)
    .filter(contest => portions.any(portion => portion.is_entitled_to(contest)))
  languages: List<Code> = ["en", "es", "zh"]
  Election {
    name: "Invented Election {seed}",
    languages: languages.filter(code => portions.any(portion => portion.languages.has(code))),
    electorates: ["resident", "federal-only"],
    districts: ["COUNTY"] + districts.map(district => district.code),
    precincts,
    rotation: :by_district(codes_of(districts, :assembly)),
    portions,
    contests,
  }
}

fn codes_of(districts: [District], kind: Kind) -> List<Code> {
  districts.filter(district => district.kind == kind).map(district => district.code)
}

fn blocks_of(precinct: Int, precinct_count: PrecinctCount) -> List<Block> {
  width = precinct_count.isqrt()
  x = precinct % width * 2
  y = precinct / width * 2
  List.filled_by(4, corner => Block { x: x + corner % 2, y: y + corner / 2 })
}

fn draw_districts(edit rng: Rng, precinct_count: PrecinctCount) -> List<District> {
  var districts = List<District>()
  for kind in Kind.all {
    for number in 1..=precinct_count / kind.precincts_each + 2 {
      blocks = blocks_of(rng.below(precinct_count), precinct_count)
      center = blocks[rng.below(blocks.size)]
      districts.push(District { code: "{kind.prefix}-{number}", kind, center })
    }
  }

  districts
}

fn Block.squared_distance(self, other: Block) -> Int {
  (@x - other.x).pow(2) + (@y - other.y).pow(2)
}

fn districts_at(block: Block, districts: [District]) -> List<Code> {
  var codes: List<Code> = ["COUNTY"]
  for kind in Kind.all {
    nearest = districts.min_by(
      district => (district.kind != kind, block.squared_distance(district.center))
    ) else panic("there are districts of every kind")
    if kind.reach is some(reach) and block.squared_distance(nearest.center) > reach.pow(2) {
      continue
    }

    codes.push(nearest.code)
  }

  codes
}

// Blocks that lie in the same districts make one portion. A few precincts also have voters who may
// only vote in federal contests.
fn split(edit rng: Rng, precinct: Code, blocks: [Block], districts: [District]) -> List<Portion> {
  var languages: List<Code> = ["en"]
  if rng.chance(0.6) { languages.push("es") }
  if rng.chance(0.2) { languages.push("zh") }

  var residents = Map<List<Code>, u32>()
  for block in blocks {
    residents.get_or_insert(districts_at(block, districts), 0) += u32(rng.between(50, 400))
  }

  var portions = List<Portion>()
  for inside, voters in residents {
    code = "{precinct}-{portions.size + 1}"
    portions.push(Portion {
      code,
      precinct,
      electorate: "resident",
      languages,
      districts: inside,
      voters,
    })
  }

  if rng.chance(0.1) {
    portions.push(Portion {
      ..portions[0],
      code: "{precinct}-F",
      electorate: "federal-only",
      voters: 5,
    })
  }

  portions
}

fn office(edit rng: Rng, code: Code, district: Code, is_federal: Bool) -> Contest {
  open_to: List<Code> = if is_federal { ["resident", "federal-only"] } else { ["resident"] }
  count = rng.between(2, 6)
  Contest { code, districts: [district], open_to, candidates: rng.sample(surnames, count) }
}

fn measure(code: Code, districts: [Code], except: [Code] = []) -> Contest {
  Contest {
    code,
    districts,
    except,
    open_to: ["resident"],
    candidates: ["YES", "NO"],
    rotation: :fixed,
  }
}

fn draw_contests(edit rng: Rng, districts: [District]) -> List<Contest> {
  var contests = List<Contest>()
  contests.push(office(edit rng, "SENATE", "COUNTY", is_federal: true))
  contests.push(office(edit rng, "GOVERNOR", "COUNTY", is_federal: false))
  for District { code, kind, .. } in districts {
    var contest = office(edit rng, "{kind.office}-{code}", code, is_federal: kind == :congress)
    contest.rotation = match kind {
      :congress => none
      :assembly | :school => :fixed
      :city => if rng.chance(0.5) { Scheme.by_precinct } else { Scheme.by_voters }
    }

    contests.push(contest)
  }

  contests.push(measure("LIBRARY-BOND", ["CITY-1", "SD-1", "SD-2"]))
  contests.push(measure("ROAD-LEVY", ["COUNTY"], except: codes_of(districts, :city)))
  contests
}
