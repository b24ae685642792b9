import ./fixtures { Rows, walk }

// Block A's latest samples are from 2024, and the first season is 2027.
fn skipped(harvests: Str = "", later_samples: Str = "", order: Str = "1,,") -> List<Int> {
  Rows {
    plantings: "A,Fir,2020,100,\nB,Pine,2020,100,",
    harvests,
    samples: later_samples + walk("A", 2024, "4") + walk("A", 2023, "3"),
    orders: "Ann,Fir,6-7,No. 1,{order}",
  }.farm().skipped_years()
}

test "skipped years run from the latest line of samples.csv up to the first season" {
  expect skipped() == [2024, 2025, 2026]
  expect skipped(later_samples: walk("B", 2025, "dead") + walk("B", 2026, "dead")) == [2026]
  expect skipped(later_samples: walk("B", 2027, "6")).is_empty()
}

test "a year is only skipped if at least one tree is due in it" {
  expect skipped(order: "1,2025,2025") == [2025]
  expect skipped(order: "0,,").is_empty()
}

test "a cut in any block accounts for a year's orders, but a write-off doesn't" {
  expect skipped(harvests: "B,2025,1,\nA,2026,0,5") == [2024, 2026]
}
