import random
import ./fixtures { Rows, walk }

fn mistake_in(rows: Rows) -> Mistake? {
  farm = rows.farm()
  refuse(farm) catch e { return e }
  none
}

fn refused_line(samples: Str) -> Int? { mistake_in(Rows { samples })?.line }

test "a walk may skip half of the trees that the previous one found alive, and no more" {
  before = walk("A", 2026, "5 5 5 5 dead cut")
  expect refused_line(before + walk("A", 2027, "6 dead - -")) is none
  expect refused_line(before + walk("A", 2027, "6 - - - dead cut 6 6")) == 8
  expect refused_line(walk("A", 2026, "5 5 5") + walk("A", 2027, "- - 6")) == 5
}

test "a walk that lists no living tree may skip none of them" {
  before = walk("A", 2026, "5 5 5 dead")
  expect refused_line(before + walk("A", 2027, "dead cut dead -")) is none
  expect refused_line(before + walk("A", 2027, "dead cut - dead")) == 6
}

test "a row may go unwalked, and its next walk is compared with just its last one" {
  before = walk("A", 2021, "1 1 1 1") + walk("A", 2022, "2 2") + walk("A", 2026, "5", row: 2)
  expect refused_line(before + walk("A", 2027, "6")) is none
  expect refused_line(before + walk("A", 2027, "- - 6 6")) == 9
}

test "a partial walk is named by its first line, whatever the order of the lines" {
  samples = walk("A", 2026, "5") + walk("A", 2027, "- 6") + walk("A", 2027, "6")
  expect refused_line(samples + walk("A", 2026, "- 5 5 5 5")) == 3
}

test "a tree may be five times the median height, which is the taller of two middle ones" {
  expect refused_line(walk("A", 2027, "0.5 5 1 0.5")) is none
  expect refused_line(walk("A", 2027, "0.5 5.01 1 0.5")) == 3
  expect refused_line(walk("A", 2027, "0.5 5 0.5")) == 3
  expect refused_line(walk("A", 2027, "0.01 100000")) is none
}

test "a median of 0 refuses nothing" { expect refused_line(walk("A", 2027, "0 0 65")) is none }

test "a dead or cut tree's height is neither wild nor part of the median" {
  expect refused_line(walk("A", 2027, "6 6") + "A,2027,2,1,dead,65,") is none
  expect refused_line(walk("A", 2027, "6") + "A,2027,2,1,dead,1,\nA,2027,2,2,cut,1,") is none
}

test "no more trees may be measured alive than earlier years' cut and dead leave" {
  samples = walk("A", 2026, "6 dead 6 6 6")
  expect mistake_in(Rows { samples, harvests: "A,2025,990,6\nA,2026,2,2" }) is none
  expect mistake_in(Rows { samples, harvests: "A,2024,990,\nA,2025,,8" })?.line == 5
  expect mistake_in(Rows { samples, harvests: "A,2025,1000," })?.line == 2
}

test "a block's cut may reach its planting, and beyond that its last harvest line is named" {
  rows = Rows {
    plantings: "A,Fir,2020,100,\nB,Fir,2020,100,",
    samples: walk("A", 2025, "6 cut cut dead"),
  }

  expect mistake_in(Rows { ..rows, harvests: "A,2026,98," }) is none
  expect mistake_in(Rows { ..rows, harvests: "A,2026,98,\nA,2024,2," }) is none
  expect mistake_in(Rows { ..rows, harvests: "A,2026,99,\nA,2021,,1\nB,2026,5," })?.line == 3
}

type Note = dead | cut | alive(Int)

data Line { block: Text, year: Int, row: Int, tree: Int, note: Note, number: Int = 0 }

// Returns shuffled lines of samples.csv, for up to three trees in each of two rows of two blocks.
fn draw_lines(edit rng: random.Rng) -> List<Line> {
  var lines = List<Line>()
  for (block, row) in [("A", 1), ("A", 2), ("B", 1), ("B", 2)] {
    years = [2025, 2026, 2027].filter(_ => rng.below(3) > 0)
    for tree in 0..rng.below(4) {
      gone_by = 2025 + rng.below(7)
      for year in years {
        if rng.below(5) == 0 { continue }
        gone: Note = if rng.below(3) == 0 { :dead } else { :cut }
        note: Note = if year < gone_by { :alive([0, 1, 1, 2, 5, 6][rng.below(6)]) } else { gone }
        lines.push(Line { block, year, row, tree, note })
      }
    }
  }

  rng.shuffle(edit lines)
  for at, edit line in lines { line.number = at + 2 }
  lines
}

fn Line.text(self) -> Text {
  cells = match @note {
    :alive(feet) => "alive,{feet}"
    else => "{@note},"
  }

  "{@block},{@year},{@row},{@tree},{cells},"
}

fn Line.begins_partial_walk(self, lines: [Line]) -> Bool {
  row = lines.filter(line => line.block == @block and line.row == @row)
  walked = row.filter(line => line.year == @year)
  previous = row.map(line => line.year).filter(year => year < @year).max() else return false
  wanted = row.filter(line => line.year == previous and line.note is :alive(_))
  skipped = wanted.count(line => walked.all(other => other.tree != line.tree))
  has_living = walked.any(line => line.note is :alive(_))
  walked[0] == self and (2 * skipped > wanted.size or skipped > 0 and not has_living)
}

fn Line.has_wild_height(self, lines: [Line]) -> Bool {
  :alive(height) = @note else return false
  heights = lines
    .filter(line => line.block == @block and line.year == @year)
    .filter_map(line => if line.note is :alive(feet) { feet } else { none })

  // It's the shortest height that over half of the trees don't exceed.
  median = heights.filter(limit => 2 * heights.count(feet => feet <= limit) > heights.size).min()
    else panic("no tree exceeds the tallest")
  median > 0 and height > 5 * median
}

const planted = 6

data HarvestLine { block: Text, year: Int, cut: Int, dead: Int }

fn draw_harvests(edit rng: random.Rng) -> List<HarvestLine> {
  var harvests = List<HarvestLine>()
  for block in ["A", "B"] {
    var left = planted
    for _ in 0..rng.below(3) {
      cut = rng.below(left + 1)
      dead = rng.below(min(left - cut, 1) + 1)
      harvests.push(HarvestLine { block, year: 2025 + rng.below(3), cut, dead })
      left -= cut + dead
    }
  }

  rng.shuffle(edit harvests)
  harvests
}

fn Line.is_one_too_many(self, lines: [Line], harvests: [HarvestLine]) -> Bool {
  so_far =
    lines.filter(line => line.block == @block and line.year == @year and line.number <= @number)
  earlier = harvests.filter(line => line.block == @block and line.year < @year)
  counted = so_far.count(line => line.note is :alive(_)) + earlier.sum(line => line.cut + line.dead)
  @note is :alive(_) and counted == planted + 1
}

test "records are refused just when they mislead, and at a line that does" {
  var rng = random.new(each(0..1000))
  lines = draw_lines(edit rng)
  harvests = draw_harvests(edit rng)
  var faults = List<Text>()
  for line in lines {
    is_at_fault = line.begins_partial_walk(lines)
      or line.has_wild_height(lines)
      or line.is_one_too_many(lines, harvests)
    if is_at_fault { faults.push("samples.csv {line.number}") }
  }

  rows = Rows {
    plantings: "A,Fir,2020,{planted},\nB,Fir,2020,{planted},",
    harvests: harvests.map(line => "{line.block},{line.year},{line.cut},{line.dead}").join("\n"),
    samples: lines.map(line => line.text()).join("\n"),
  }

  // The Cut that the report would show has its own model, in census.tests.
  farm = rows.farm()
  for at, block in farm.blocks.all {
    if census.of_block(planted, block.harvests, farm.samples[at], 2027).known_cut > planted {
      last = harvests.find_last_where(line => line.block == block.name) else panic("it was cut")
      faults.push("harvests.csv {last + 2}")
    }
  }

  found = mistake_in(rows)
  expect (found is none) == faults.is_empty()
  if found is some(mistake) { expect faults.has("{mistake.file} {mistake.line}") }
}
