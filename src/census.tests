import ./fixtures { Rows, walk }

// The block has 1,000 trees, and was last measured in 2026.
fn census(harvests: Str, samples: Str) -> Census {
  farm = Rows { harvests, samples }.farm()
  of_block(1000, farm.blocks.all[0].harvests, farm.samples[0], 2026)
}

test "the cut and the dead are each the larger of the records and the sample's share" {
  row = walk("A", 2026, "6 6 6 6 6 6 6 dead cut cut")
  expect census("", row)
    == Census { known_cut: 2, known_dead: 1, ceiling: 997, dead: 100, standing: 700 }
  expect census("A,2025,150,50", row)
    == Census { known_cut: 150, known_dead: 50, ceiling: 800, dead: 100, standing: 700 }
  expect census("A,2025,300,50", row).standing == 600
  expect census("A,2025,150,250", row).standing == 550
  expect census("A,2025,150,250", "").standing == 600
}

test "a harvest is on top of the stumps found by its year, and may be those found later" {
  rows = walk("A", 2024, "4 4 4 cut") + walk("A", 2026, "6 6 cut cut")
  expect census("A,2023,300,", rows).standing == 500
  expect census("A,2024,200,", rows).standing == 500
  expect census("A,2024,200,\nA,2025,100,", rows).standing == 450
  expect census("A,2024,200,\nA,2026,100,", rows).standing == 400
}

test "a tree that died after the records were made isn't one of theirs" {
  rows = walk("A", 2025, "5 5") + walk("A", 2026, "6 dead")
  expect census("A,2024,,50", rows).known_dead == 51
  expect census("A,2025,,50", rows).known_dead == 50
}

test "a dead tree stays dead when its row is walked again without listing it" {
  expect census("", walk("A", 2025, "5 5 5 dead") + walk("A", 2026, "6 6 - -")).standing == 750
}

test "a row that was last walked years ago doesn't water down the losses" {
  expect census("", walk("A", 2021, "1 1 1 1", row: 2) + walk("A", 2026, "6 dead")).standing == 500
}

test "trees that were seen alive are counted, unless the records leave no room for them" {
  row = walk("A", 2026, "6 6 dead dead")
  expect census("A,2025,900,", row).standing == 2
  expect census("A,2025,997,", row).standing == 1
  expect census("A,2025,1000,", row).standing == 0
}

test "trees that were seen alive can still be cut after the last walk" {
  row = walk("A", 2026, "6 6 dead dead")
  expect census("A,2025,900,\nA,2026,1,", row).standing == 1
  expect census("A,2025,900,\nA,2026,3,", row).standing == 0
}

test "a tree that was skipped in the latest walk wasn't seen alive" {
  rows = walk("A", 2025, "5 5 5 5") + walk("A", 2026, "6 - dead dead")
  expect census("A,2025,900,", rows).standing == 1
}

test "a row that's walked again counts, even if all of its trees were already dead" {
  dead_row = walk("A", 2025, "dead", row: 2) + walk("A", 2026, "dead", row: 2)
  expect census("", dead_row + walk("A", 2026, "6")).standing == 500
}

test "the sample's share is rounded to the nearest tree" {
  expect census("", walk("A", 2026, "6 dead dead")).standing == 333
  expect census("", walk("A", 2026, "6 6 dead")).standing == 667
}

// The years from 2023 to 2026, counted from 0.
type Nth = Int where 0 <= it <= 3
type Few = Int where 0 <= it <= 2

// It was measured alive in `measured`, if that's before it was `found` gone, and otherwise never.
data GoneTree { measured: Nth, found: Nth }
type GoneTrees = List<GoneTree> where it.size <= 5

// Tries each tree in each year's record that it could be in, and in none. A stump was cut before it
// was found, but a dead tree can be written off at any time afterward.
fn fewest_gone(trees: [GoneTree], recorded: [Int], is_cut: Bool) -> Int {
  tree = trees.first() else return recorded.sum()
  earliest = if tree.measured < tree.found { tree.measured } else { 0 }
  too_late = if is_cut { Int(tree.found) } else { recorded.size }
  var fewest = fewest_gone(trees[1..], recorded, is_cut)
  for year in earliest..too_late {
    if recorded[year] == 0 { continue }
    var others = copy recorded
    others[year] -= 1
    fewest = min(fewest, fewest_gone(trees[1..], others, is_cut))
  }

  1 + fewest
}

test "the known cut and dead are the fewest that fit both the records and the rows" (
  trees: GoneTrees,
  recorded: [Few; 4],
  is_cut: Bool,
) {
  var harvests = "", samples = ""
  for year in [2, 0, 3, 1] {
    cells = if is_cut { "{recorded[year]}," } else { ",{recorded[year]}" }
    harvests += "A,{2023 + year},{cells}\n"
  }

  for row, tree in trees {
    samples += walk("A", 2023 + tree.found, if is_cut { "cut" } else { "dead" }, row)
    if tree.measured < tree.found { samples += walk("A", 2023 + tree.measured, "5", row) }
  }

  fewest = fewest_gone(trees, recorded.map(count => Int(count)), is_cut)
  counted = census(harvests, samples)
  expect (counted.known_cut, counted.known_dead) == if is_cut { (fewest, 0) } else { (0, fewest) }
}
