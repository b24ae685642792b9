import ./fixtures { Rows, walk }

fn own_rates(samples: Str) -> Rates { learn(Rows { samples }.farm(), Policy { min_trees: 1 })[0] }

test "growth is the height gained by the same trees, over the years between" {
  // The last two trees were measured once each, and say nothing about growth.
  rates =
    own_rates(walk("A", 2024, "3 3 1 -") + walk("A", 2025, "3.6 - - 9") + walk("A", 2027, "- 6"))
  expect rates.growth == 0.9 and rates.growth_source == :own(2)
}

test "a tree that lost height counts, but a block doesn't shrink" {
  expect own_rates(walk("A", 2025, "5 5") + walk("A", 2026, "6 4.5")).growth == 0.25
  expect own_rates(walk("A", 2025, "5 5") + walk("A", 2026, "5 4")).growth == 0
}

test "a loss is a measured tree that died, and not one that was cut, skipped or already dead" {
  rates = own_rates(walk("A", 2025, "5 5 5 5 5 5 dead") + walk("A", 2026, "6 6 6 dead cut - dead"))
  expect rates.loss == 25 and rates.loss_source == :own(4)
}

test "losses are spread over the years between visits" {
  // One death in 3 + 3 + 2 years.
  expect own_rates(walk("A", 2023, "2 2 2") + walk("A", 2026, "5 5 dead")).loss == 12.5
}

test "a tree that died counts for the years that it lived, and not for those since" {
  samples = walk("A", 2024, "4 4") + walk("A", 2025, "5 5") + walk("A", 2026, "6 dead")
  expect own_rates(samples).loss == 25
  expect own_rates(samples + walk("A", 2027, "- dead")).loss == 25
}

test "a block with too few trees borrows from its species, and then from the farm" {
  farm = Rows {
    plantings: "A,Fir,2020,9,\nB,Fir,2020,9,\nC,Pine,2020,9,\nD,Spruce,2020,9,",
    samples: walk("A", 2025, "4 4")
      + walk("A", 2026, "5 5")
      + walk("B", 2025, "4")
      + walk("B", 2026, "4.4")
      + walk("C", 2025, "4 4")
      + walk("C", 2026, "6 dead"),
  }.farm()

  expect learn(farm, Policy { min_trees: 2, assumed_growth: 9, assumed_loss: 9 }) == [
    Rates { growth: 1, growth_source: :own(2), loss: 0, loss_source: :own(2) },
    Rates { growth: 0.8, growth_source: :species(3), loss: 0, loss_source: :species(3) },
    Rates { growth: 1.1, growth_source: :farm(4), loss: 50, loss_source: :own(2) },
    Rates { growth: 1.1, growth_source: :farm(4), loss: 20, loss_source: :farm(5) },
  ]
}

test "with nothing to learn from, a rate has to be assumed" {
  farm = Rows { samples: walk("A", 2026, "5 5") }.farm()
  expect learn(farm, Policy { min_trees: 1 }) fails TooFewTrees {
    kind: :growth,
    found: 0,
    needed: 1,
  }

  expect learn(farm, Policy { min_trees: 1, assumed_growth: 1 }) fails TooFewTrees {
    kind: :loss,
    ..,
  }

  expect learn(farm, Policy { min_trees: 1, assumed_growth: 1, assumed_loss: 3 })
    == [Rates { growth: 1, growth_source: :assumed, loss: 3, loss_source: :assumed }]
}
