import ./fixtures { Rows, walk }

test "removals begin in the survey's year, and leave out what the samples took off" {
  farm = Rows {
    harvests: "A,2027,70,300\nA,2024,5,5\nA,2026,150,\nA,2025,100,250",
    samples: walk("A", 2025, "5 5 5 5 dead") + walk("A", 2027, "cut dead"),
  }.farm()

  // Each of the five sampled trees stands for 200.
  expect since(surveys.of_farm(farm)[0], farm.blocks.all[0].harvests, 195, 400) == [
    Removal { year: 2025, cut: 0, dead: 0 },
    Removal { year: 2026, cut: 50, dead: 0 },
    Removal { year: 2027, cut: 70, dead: 155 },
  ]
}
