import ./fixtures { Rows, assumed_rates, sample_line, walk }
import ./rates { Loss }
import ./samples { Status }
import ./units { Length }

// Every block grows by 1 a year.
fn stocks_of(rows: Rows, loss: Loss = 0) -> List<Stock> {
  farm = rows.farm()
  estimate(farm, List.filled(farm.blocks.all.size, assumed_rates(1, loss)))
}

// Lists the grade, height and trees of each lot that has any.
fn Stock.summary(self) -> List<(Int, Length, Int)> {
  @lots.filter(lot => lot.trees > 0).map(lot => (Int(lot.grade), lot.height, Int(lot.trees)))
}

test "a sample from this year is expanded to the block" {
  stock = stocks_of(Rows { samples: walk("A", 2027, "6 7:gap 6 dead 7:rot") })[0]
  expect stock.summary() == [(0, 6, 400), (1, 7, 200), (3, 7, 200)]
  expect stock.basis == :measured(4) and stock.surveyed == 2027
}

test "rounding doesn't favor a grade, however many heights it's spread over" {
  rows = Rows {
    plantings: "A,Fir,2020,12,",
    samples: walk("A", 2027, "4 4:gap 5 5:gap 6 6:gap 7 7:gap"),
  }

  expect lots.count(stocks_of(rows)[0].lots.filter(lot => lot.grade == 0)) == 6
}

test "the worst defect's grade lasts through years of harvests, write-offs and losses" {
  rows = Rows {
    plantings: "A,Fir,2020,2000,",
    samples: walk("A", 2025, "4:gap;fork 4:rot;gap 4:gap 5:fork;gap"),
    harvests: "A,2025,300,\nA,2025,100,\nA,2026,,600\nA,2026,,120",
  }

  // 400 of the tallest are cut, a tenth of the rest die, and then half are written off.
  expect stocks_of(rows, 10)[0].summary() == [(1, 6, 225), (2, 6, 225), (2, 7, 45), (3, 6, 225)]
}

test "heights and grades come from the latest year alone" {
  samples = walk("A", 2024, "3:gap 2") + walk("A", 2027, "6 -")
  expect stocks_of(Rows { samples })[0].summary() == [(0, 6, 1000)]
}

test "an older sample grows and suffers losses until the first season" {
  expect stocks_of(Rows { samples: walk("A", 2025, "4") }, 10)[0].summary() == [(0, 6, 810)]
}

test "a harvest since the sample takes the saleable trees first, from the tallest down" {
  rows = Rows { samples: walk("A", 2026, "5 6 7:gap 8:rot"), harvests: "A,2026,300," }
  expect stocks_of(rows)[0].summary() == [(0, 6, 250), (0, 7, 200), (3, 9, 250)]
}

test "a harvest before the sample is already in its heights" {
  rows = Rows { samples: walk("A", 2027, "5 7"), harvests: "A,2026,300," }
  expect stocks_of(rows)[0].summary() == [(0, 5, 350), (0, 7, 350)]
}

test "stumps that were found before a harvest aren't among its trees" {
  stock = stocks_of(Rows {
    plantings: "A,Fir,2020,100,",
    samples: walk("A", 2025, "cut ".repeat(20)) + walk("A", 2027, "6 6", row: 2),
    harvests: "A,2026,50,",
  })[0]

  expect lots.count(stock.lots) == 30
  expect stock.known_cut == 70
}

test "a harvest comes out of what a new row of stumps or dead trees left" {
  samples = walk("A", 2025, "5 2") + walk("A", 2026, each("cut cut", "dead dead"), row: 2)
  rows = Rows { samples, harvests: "A,{each(2026, 2027)},250," }
  expect stocks_of(rows)[0].summary() == [(0, 4, 250)]
}

test "trees written off since the sample count toward that year's losses" {
  samples = walk("A", 2026, "5 dead")
  expect stocks_of(Rows { samples, harvests: "A,2026,,520" }, 10)[0].summary() == [(0, 6, 450)]
  expect stocks_of(Rows { samples, harvests: "A,2026,,700" }, 10)[0].summary() == [(0, 6, 300)]
}

test "a write-off covers the sample's dead in the year of the sample, and not later" {
  samples = walk("A", 2026, "5 dead")
  expect stocks_of(Rows { samples, harvests: "A,2026,,20" }, 10)[0].summary() == [(0, 6, 450)]
  expect stocks_of(Rows { samples, harvests: "A,2026,,200" }, 10)[0].summary() == [(0, 6, 450)]
  expect stocks_of(Rows { samples, harvests: "A,2027,,200" }, 10)[0].summary() == [(0, 6, 250)]
}

test "a write-off doesn't cover a share of the dead that there was no room to take off" {
  rows = Rows {
    plantings: "A,Fir,2020,100,",
    samples: walk("A", 2025, "4 dead ".repeat(10)),
    harvests: "A,2024,80,\nA,2025,,15",
  }

  // The sample took off 10, and not its share of 50. So 5 more died in 2025, and then 1 in 2026.
  expect stocks_of(rows, 20)[0].summary() == [(0, 6, 4)]
}

test "trees already cut or written off in the first season are gone" {
  rows = Rows { samples: walk("A", 2027, "6 dead"), harvests: "A,2027,100,50" }
  expect stocks_of(rows, 10)[0].summary() == [(0, 6, 400)]
  expect stocks_of(Rows { ..rows, harvests: "A,2027,100,550" }, 10)[0].summary() == [(0, 6, 350)]
}

test "a later walk that measured nothing still counts, and only once" {
  before = walk("A", 2026, "5 5")
  expect stocks_of(Rows { samples: before + walk("A", 2027, "dead dead") })[0].summary().is_empty()
  rows = Rows { samples: before + walk("A", 2027, "cut -"), harvests: "A,2026,500," }
  expect stocks_of(rows)[0].summary() == [(0, 6, 500)]
}

test "the trees that weren't found gone suffer their own losses, whatever was recorded" {
  (note, harvests) =
    each(("cut", ""), ("cut", "A,2026,500,"), ("dead", ""), ("dead", "A,2026,,500"))
  samples = walk("A", 2025, "4") + walk("A", 2025, "5", row: 2) + walk("A", 2027, note, row: 2)
  expect stocks_of(Rows { samples, harvests }, 10)[0].summary() == [(0, 6, 405)]
}

test "a harvest takes the stumps that were found first, and none found by its year" {
  samples = walk("A", 2025, "4 5 5 4") + walk("A", 2026, "- cut - -") + walk("A", 2027, "- - cut -")
  (harvests, left) = each(("A,2026,250,\nA,2025,250,", 500), ("A,2026,400,", 350))
  expect stocks_of(Rows { samples, harvests })[0].summary() == [(0, 6, left)]
}

test "a write-off covers the sample's own dead before those that were found later" {
  samples = walk("A", 2026, "5 5 6 dead") + walk("A", 2027, "- - dead -")
  (harvests, left) = each(("A,2026,,250\nA,2027,,250", 500), ("A,2026,,600", 400))
  expect stocks_of(Rows { samples, harvests })[0].summary() == [(0, 6, left)]
}

test "a tree that's since been cut still lends its grade" {
  stocks = stocks_of(Rows {
    plantings: "A,Fir,2020,9,\nB,Fir,2027,100,1",
    samples: walk("A", 2026, "6 6:gap") + walk("A", 2027, "cut -"),
  })

  expect stocks[1].summary() == [(0, 1, 50), (1, 1, 50)]
}

test "once a year's trees are all gone, the year before sets heights, grades and what's lent" {
  samples = walk("A", 2025, "4 5:gap") + walk("A", 2026, "- 6:fork") + walk("A", 2027, "- cut")
  rows = Rows { plantings: "A,Fir,2020,1000,\nB,Fir,2027,100,1", samples, harvests: "A,2026,500," }
  stocks = stocks_of(rows)
  expect stocks[0].summary() == [(0, 6, 500)] and stocks[0].basis == :measured(2)
  expect stocks[1].summary() == [(0, 1, 50), (1, 1, 50)]

  // The stump was measured in 2026, so it wasn't cut in 2025.
  expect stocks_of(Rows { ..rows, harvests: "A,2025,100," })[0].summary() == [(0, 6, 400)]
}

test "a row that was first measured after the latest measurements was standing then" {
  rows = Rows {
    plantings: "A,Fir,2020,100,",
    samples: walk("A", 2025, "4 dead")
      + walk("A", 2026, "6 6", row: 2)
      + walk("A", 2027, "cut cut", row: 2),
  }

  expect stocks_of(Rows { ..rows, harvests: "A,2026,50," })[0].summary() == [(0, 6, 25)]
  expect stocks_of(Rows { ..rows, harvests: "A,2024,90,\nA,2026,2," })[0].summary() == [(0, 6, 1)]
}

test "a block that was never measured grows from planting, with borrowed grades" {
  stocks = stocks_of(Rows {
    plantings: "A,Fir,2020,9,\nB,Pine,2020,9,\nC,Fir,2025,100,1.5\nD,Spruce,2026,100,",
    samples: walk("A", 2027, "6 6:gap") + walk("B", 2027, "6:fork 6:fork"),
  })

  expect stocks[2].basis is :species_grades and stocks[2].surveyed == 2025
  expect stocks[2].summary() == [(0, 3.5, 50), (1, 3.5, 50)]
  expect stocks[3].basis is :farm_grades
  expect stocks[3].summary() == [(0, 1, 25), (1, 1, 25), (2, 1, 50)]
}

test "borrowed grades count every measured tree once, in whichever block" {
  stocks = stocks_of(Rows {
    plantings: "A,Fir,2020,9,\nB,Pine,2020,9,\nC,Pine,2020,9,\nD,Pine,2027,100,1\nE,Yew,2027,100,1",
    samples: walk("A", 2027, "6 6:rot 6:rot 6:rot 6:rot 6:rot")
      + walk("B", 2027, "6 6")
      + walk("C", 2026, "5 6:gap"),
  })

  expect stocks[3].summary() == [(0, 1, 75), (1, 1, 25)]
  expect stocks[4].summary() == [(0, 1, 40), (1, 1, 10), (3, 1, 50)]
}

expect stocks_of(Rows { samples: walk("A", 2027, "dead") }) fails surveys.NothingMeasured {}

type Feet = Int where 0 <= it <= 9
type SampleYear = Int where 2024 <= it <= 2027
type PastYear = Int where 2023 <= it <= 2026
type Hundreds = Int where 0 <= it <= 5

// A sampled tree. Each test lays out its own walks, from the fields that it needs.
data DrawnTree {
  height: Feet,
  has_defect: Bool,
  found: Status,  // It's alive until the walk in `year`, which finds it as this.
  year: SampleYear,
  skipped: [Bool; 4],  // For each year's walk, from 2024 on.
  is_in_row_2: Bool,
  is_recorded: Bool,  // Once it's gone, it's in harvests.csv.
}

fn DrawnTree.status_in(self, year: Int) -> Status {
  if year < @year { :alive } else { @found }
}

// These are for tests that need trees to be alike more often, or to be measured in 2025 first.
fn DrawnTree.height_from_3_to_6(self) -> Int { 3 + @height % 4 }
fn DrawnTree.year_after_2025(self) -> Int { 2026 + @year % 2 }

// Returns the note for `walk` that measures it at this height.
fn DrawnTree.note(self, height: Int, defect: Str = "gap") -> Text {
  if @has_defect { "{height}:{defect}" } else { "{height}" }
}

// Returns the line of samples.csv that lists it in this year, without a line break.
fn DrawnTree.line(self, place: Int, year: Int) -> Text {
  status = @status_in(year)
  note = if status is :alive { @note(@height) } else { "{status.name}" }
  sample_line("A", year, if @is_in_row_2 { 2 } else { 1 }, place, note)
}

test "a block whose every tree was inspected is estimated exactly" (trees: List<DrawnTree>) {
  living = trees.filter(tree => tree.found is :alive)
  if living.is_empty() { return }
  stock = stocks_of(Rows {
    plantings: "A,Fir,2020,{trees.size},",
    harvests: "A,2026,{trees.count(tree => tree.found is :cut)},",
    samples: List.filled_by(trees.size, at => trees[at].line(at, 2027)).join("\n"),
  })[0]

  expect lots.count(stock.lots) == living.size
  for lot in stock.lots {
    expect lot.trees == living.count(
      tree => 100 * tree.height == lot.height.units and tree.has_defect == (lot.grade == 1)
    )
  }
}

test "patchy samples stay within the records, whatever the order of their lines" (
  trees: List<DrawnTree>,
  cut: (PastYear, Hundreds),
  dead: (PastYear, Hundreds),
  loss: Loss,
) {
  var lines: List<Text> = ["A,2023,3,1,,2,"], seen_dead = Set<Int>()
  for at, tree in trees {
    for year in 2024..=2027 {
      if tree.skipped[year - 2024] { continue }
      lines.push(tree.line(at, year))
      if tree.status_in(year) is :dead { seen_dead.add(at) }
    }
  }

  harvests = "A,{cut.0},{100 * cut.1},\nA,{dead.0},,{100 * dead.1}"
  stock = stocks_of(Rows { harvests, samples: lines.join("\n") }, loss)[0]
  expect lots.count(stock.lots) <= max(1000 - 100 * cut.1 - max(100 * dead.1, seen_dead.size), 0)
  expect stocks_of(Rows { harvests, samples: lines.reversed().join("\n") }, loss)[0] == stock
}

type Few = Int where 0 <= it <= 3

test "a tree that was cut since its block was inspected is never offered again" (
  trees: List<DrawnTree>,
  inspected: PastYear,
  cuts: [Few; 5],
) {
  if trees.is_empty() { return }
  var field = copy trees, harvests = ""
  for year in inspected..=2027 {
    for _ in 0..cuts[year - 2023] {
      at = field.find_max_by(tree => {
        is_cull = tree.has_defect
        is_saleable = not is_cull and 6 <= tree.height + year - inspected < 8
        (is_saleable, not is_cull, tree.height)
      }) else break

      _ = field.remove(at)
      harvests += "A,{year},1,\n"
    }
  }

  notes = trees.map(tree => tree.note(tree.height, "rot"))
  samples = walk("A", inspected, notes.join(" "))
  stock = stocks_of(Rows { plantings: "A,Fir,2020,{trees.size},", harvests, samples })[0]
  expect lots.count(stock.lots) == field.size
  for lot in stock.lots {
    expect lot.trees == field.count(
      tree => 100 * (tree.height + 2027 - inspected) == lot.height.units
        and tree.has_defect == (lot.grade == 3)
    )
  }
}

test "recording a sale takes just trees that were on offer, and the tallest of them" (
  trees: List<DrawnTree>,
  measured: PastYear,
  drawn: Size,
) {
  notes = trees.map(tree => tree.note(tree.height, "rot"))
  rows = Rows { samples: walk("A", measured, "{measured - 2021} {notes.join(" ")}") }
  farm = rows.farm()
  var unsold = copy stocks_of(rows)[0].lots
  offered = lots.count(unsold.filter(lot => outlook.product_of(farm, lot) is not none))
  sold = offered - drawn % (offered + 1)
  for _ in 0..sold {
    at = unsold.find_max_by(
      lot => (lot.trees > 0 and outlook.product_of(farm, lot) is not none, lot.height)
    ) else panic("a tree was on offer")
    unsold[at].trees -= 1
  }

  expect stocks_of(Rows { ..rows, harvests: "A,2027,{sold}," })[0].lots == unsold
}

// Every tree is alive in 2025, and has met its fate by 2027.
fn two_walks(row: [DrawnTree]) -> Text {
  notes = row.map(tree => if tree.found is :alive { "6" } else { tree.found.name })
  walk("A", 2025, "4 ".repeat(row.size)) + walk("A", 2027, notes.join(" "))
}

fn written_off_in(year: Int, row: [DrawnTree]) -> Int {
  row.count(tree => tree.found is :dead and tree.is_recorded and tree.year_after_2025() == year)
}

type RowCount = Int where 1 <= it <= 100

test "a block whose rows are all alike is estimated exactly, whenever its dead are written off" (
  row: List<DrawnTree>,
  rows: RowCount,
  sold: Size,
) {
  living = rows * row.count(tree => tree.found is :alive)
  if living == 0 { return }
  cut = sold % (living + 1)
  stock = stocks_of(Rows {
    plantings: "A,Fir,2020,{rows * row.size},",
    samples: two_walks(row),
    harvests: "A,2026,,{rows * written_off_in(2026, row)}\n"
      + "A,2027,{cut},{rows * written_off_in(2027, row)}",
  })[0]

  expect lots.count(stock.lots) == living - cut
}

test "writing off deaths that the samples took off lowers an estimate only to its ceiling" (
  row: List<DrawnTree>,
  unsampled: u8,
  drawn: [u16; 4],
) {
  if not row.any(tree => tree.found is :alive) { return }
  planted = row.size + unsampled
  cut_before = drawn[0] % (planted + 1)
  dead_before = drawn[1] % (planted - cut_before + 1)
  cut_since = drawn[2] % (planted - cut_before - dead_before + 1)
  rows = Rows {
    plantings: "A,Fir,2020,{planted},",
    samples: two_walks(row),
    harvests: "A,2024,{cut_before},{dead_before}\nA,2027,{cut_since},",
  }

  before = stocks_of(rows)[0]
  share = (2 * planted * row.count(tree => tree.found is :dead) + row.size) / (2 * row.size)
  most = min(max(share, before.known_dead), planted - cut_before - cut_since) - dead_before
  for dead in [most, drawn[3] % (most + 1)] {
    after = stocks_of(Rows { ..rows, harvests: "{rows.harvests}\nA,2027,,{dead}" })[0]
    ceiling = max(planted - after.known_cut - after.known_dead, 0)
    expect lots.count(after.lots) == min(lots.count(before.lots), ceiling)
  }
}

test "a block whose sampled trees are all dead or cut has no stock" (trees: List<DrawnTree>) {
  var lines = List<Text>()
  for at, tree in trees.filter(tree => tree.found is not :alive) {
    for year in 2024..=2027 {
      if year == tree.year or not tree.skipped[year - 2024] { lines.push(tree.line(at, year)) }
    }
  }

  stock = stocks_of(Rows {
    plantings: "A,Fir,2020,1001,\nB,Fir,2020,9,",
    samples: walk("B", 2027, "6") + lines.join("\n"),
  })[0]

  expect lots.count(stock.lots) == if lines.is_empty() { 1001 } else { 0 }
}

// In a DrawnBlock, each tree is in a row of its own, which isn't walked after the tree's `year`.
fn DrawnTree.is_measured_in(self, year: Int) -> Bool {
  if year < @year { not @skipped[year - 2024] } else { year == @year and @found is :alive }
}

// Block A has each year's cut and dead from 2023 on. B is there to lend it grades.
data DrawnBlock { trees: List<DrawnTree>, records: [(u8, u8); 5], unrecorded: u16 }

fn DrawnBlock.planted(self) -> Int {
  @trees.size + @records.sum(((cut, dead)) => Int(cut) + dead) + @unrecorded
}

fn DrawnBlock.rows(self) -> Rows {
  var harvests = "", lines = walk("B", 2027, "6")
  for at, (cut, dead) in @records { harvests += "A,{2023 + at},{cut},{dead}\n" }
  for row, tree in @trees {
    for year in 2024..=tree.year {
      note = tree.note(tree.height_from_3_to_6() + year - 2024)
      if tree.is_measured_in(year) { lines += walk("A", year, note, row) }
    }

    if tree.found is not :alive { lines += walk("A", tree.year, tree.found.name, row) }
  }

  Rows { plantings: "A,Fir,2020,{@planted()},\nB,Fir,2020,1,", harvests, samples: lines }
}

// A model of `Stock.saleable`, for the fixture's grades and sizes.
fn Stock.fit_to_sell(self) -> Int {
  lots.count(@lots.filter(lot => lot.grade < 3 and 6 <= lot.height < 8))
}

test "more trees cut in the first season lower the stock by just that many" (
  block: DrawnBlock,
  drawn: u16,
  has_losses: Bool,
) {
  rows = block.rows()
  loss: Loss = if has_losses { 10 } else { 0 }
  before = stocks_of(rows, loss)[0]
  most = block.trees.size + block.unrecorded
  for more in [min(most, 1), most / 4, drawn % (most + 1)] {
    after = stocks_of(Rows { ..rows, harvests: "{rows.harvests}A,2027,{more}," }, loss)[0]
    expect lots.count(after.lots) == max(lots.count(before.lots) - more, 0)

    // A write-off would fall evenly on whatever the harvest left.
    if block.records[4].1 == 0 {
      expect after.fit_to_sell() == max(before.fit_to_sell() - more, 0)
    }
  }
}

test "a block rests on the last year that measured a tree still standing, and keeps those trees" (
  trees: List<DrawnTree>,
  unrecorded: u16,
) {
  stock = stocks_of(DrawnBlock { trees, records: [(0, 0); 5], unrecorded }.rows())[0]
  for year in reverse 2024..2028 {
    measured = trees.filter(tree => tree.is_measured_in(year))
    living = measured.count(tree => tree.found is :alive)
    if living == 0 { continue }
    expect stock.surveyed == year and stock.basis == :measured(measured.size)
    expect lots.count(stock.lots) >= living
    break
  }
}

test "trees that are found gone take just their own kind with them, and only once" (
  row: List<DrawnTree>,
  rows: RowCount,
) {
  if row.is_empty() { return }
  var harvests = "", lines = ""
  for at, tree in row {
    lines += walk("A", 2025, tree.note(tree.height_from_3_to_6()), at)
    if tree.found is :alive { continue }
    year = tree.year_after_2025()
    lines += walk("A", year, tree.found.name, at)
    if not tree.is_recorded { continue }
    harvests += if tree.found is :cut {
      "A,{year - 1},{rows},\n"
    } else {
      "A,{2025 + at % 3},,{rows}\n"
    }
  }

  stock =
    stocks_of(Rows { plantings: "A,Fir,2020,{rows * row.size},", harvests, samples: lines })[0]
  living = row.filter(tree => tree.found is :alive)
  expect lots.count(stock.lots) == rows * living.size
  for lot in stock.lots {
    expect lot.trees
      == rows * living.count(
        tree => 100 * (tree.height_from_3_to_6() + 2) == lot.height.units
          and tree.has_defect == (lot.grade == 1)
      )
  }
}
