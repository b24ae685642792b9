fn read_rows(plantings: Str, harvests: Str) -> Blocks {
  read("block,species,year,trees,height\n{plantings}", "block,year,cut,dead\n{harvests}", 2027)
}

fn mistake(plantings: Str, harvests: Str) -> Text {
  _ = read_rows(plantings, harvests) catch e { return "{e}" }
  "none"
}

test "harvests join their block, however its name is typed" {
  blocks = read_rows("A,Fir,2020,100,1\nB,Pine,2021,50,\nC,fir,2022,9,", "b,2026,5,\nB,2022,,3")
  expect blocks.species == ["Fir", "Pine"]
  expect blocks.all.map(block => block.species) == [0, 1, 0]
  expect blocks.find_species("PINE") == 1
  expect blocks.all[0].harvests.is_empty()
  expect blocks.all[1].harvests
    == [Harvest { year: 2026, cut: 5, dead: 0 }, Harvest { year: 2022, cut: 0, dead: 3 }]
}

test "impossible plantings are refused" {
  expect mistake("A,Fir,2020,9,\na,Fir,2021,9,", "")
    == `plantings.csv, line 3: "a" is listed twice; give a replanting its own name`
  expect mistake("A,Fir,2028,9,", "")
    == "plantings.csv, line 2: 2028 is after the outlook's first season, 2027"
}

test "impossible harvests are refused" {
  planting = "A,Fir,2020,100,"
  expect mistake(planting, "A,2020,,40\nA,2027,60,") == "none"
  expect mistake(planting, "A,2020,,41\nA,2027,60,")
    == "harvests.csv, line 3: that makes 101 trees cut or dead, of 100 planted"
  expect mistake(planting, "B,2026,1,")
    == `harvests.csv, line 2: the block "B" isn't in plantings.csv`
  expect mistake(planting, "A,2019,1,") == `harvests.csv, line 2: "A" wasn't planted until 2020`
  expect mistake(planting, "A,2072,1,")
    == "harvests.csv, line 2: 2072 is after the outlook's first season, 2027"
}

type RecentYear = Int where 2025 <= it <= 2027
data DrawnLine { is_in_b: Bool, year: RecentYear, cut: u16, dead: u16 }

// So nothing that goes through a block's harvests slows down as the file grows.
test "a block keeps one total for each year, however many lines it has" (lines: List<DrawnLine>) {
  rows =
    lines.map(line => "{if line.is_in_b { "B" } else { "A" }},{line.year},{line.cut},{line.dead}")
  blocks = read_rows("A,Fir,2020,1000000000,\nB,Fir,2020,1000000000,", rows.join("\n"))
  for at, block in blocks.all {
    own = lines.filter(line => line.is_in_b == (at == 1))
    years = Set.of(own.map(line => Year(line.year)))
    expect block.harvests == years.map(year => Harvest {
      year,
      cut: own.filter(line => line.year == year).sum(line => Int(line.cut)),
      dead: own.filter(line => line.year == year).sum(line => Int(line.dead)),
    })
  }
}
