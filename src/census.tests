import ./fixtures { Rows, walk }

// The block has 1,000 trees, and was last measured in 2026.
fn census(harvests: Str, samples: Str) -> Census {
  farm = Rows { harvests, samples }.farm()
  of_block(1000, farm.blocks.all[0].harvests, farm.samples[0], 2026)
}

test "the cut and the dead are each the larger of the records and the sample's share" {
  row = walk("A", 2026, "6 6 6 6 6 6 6 dead cut cut")
  expect census("", row) == Census { known_cut: 2, known_dead: 1, standing: 700 }
  expect census("A,2025,150,50", row) == Census { known_cut: 150, known_dead: 50, standing: 700 }
  expect census("A,2025,300,50", row).standing == 600
  expect census("A,2025,150,250", row).standing == 550
  expect census("A,2025,150,250", "").standing == 600
}

test "a tree that died after the records were made isn't one of theirs" {
  rows = walk("A", 2025, "5 5") + walk("A", 2026, "6 dead")
  expect census("A,2024,,50", rows).known_dead == 51
  expect census("A,2025,,50", rows).known_dead == 50
}

test "a dead tree stays dead when its row is walked again without listing it" {
  expect census("", walk("A", 2025, "5 5 5 dead") + walk("A", 2026, "6 6 - -")).standing == 750
}

test "a row that was last walked years ago doesn't water down the losses" {
  expect census("", walk("A", 2021, "1 1 1 1", row: 2) + walk("A", 2026, "6 dead")).standing == 500
}

test "trees that were seen alive are counted, unless the records leave no room for them" {
  row = walk("A", 2026, "6 6 dead dead")
  expect census("A,2025,900,", row).standing == 2
  expect census("A,2025,997,", row).standing == 1
  expect census("A,2025,1000,", row).standing == 0
}

test "a tree that was skipped in the latest walk wasn't seen alive" {
  rows = walk("A", 2025, "5 5 5 5") + walk("A", 2026, "6 - dead dead")
  expect census("A,2025,900,", rows).standing == 1
}

test "a row that's walked again counts, even if all of its trees were already dead" {
  dead_row = walk("A", 2025, "dead", row: 2) + walk("A", 2026, "dead", row: 2)
  expect census("", dead_row + walk("A", 2026, "6")).standing == 500
}

test "the sample's share is rounded to the nearest tree" {
  expect census("", walk("A", 2026, "6 dead dead")).standing == 333
  expect census("", walk("A", 2026, "6 6 dead")).standing == 667
}
