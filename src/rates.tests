import ./fixtures { Rows, walk }

fn own_rates(samples: Str) -> Rates { learn(Rows { samples }.farm(), Policy { min_trees: 1 })[0] }

test "growth is the height gained by the same trees, over the years between" {
  // The last two trees were measured once each, and say nothing about growth.
  rates =
    own_rates(walk("A", 2024, "3 3 1 -") + walk("A", 2025, "3.6 - - 9") + walk("A", 2027, "- 6"))
  expect rates.growth == 0.9 and rates.growth_source == :own(2)
}

test "a tree that lost height counts, but a block doesn't shrink" {
  expect own_rates(walk("A", 2025, "5 5") + walk("A", 2026, "6 4.5")).growth == 0.25
  expect own_rates(walk("A", 2025, "5 5") + walk("A", 2026, "5 4")).growth == 0
}

test "a loss is a measured tree that died, and not one that was cut, skipped or already dead" {
  rates = own_rates(walk("A", 2025, "5 5 5 5 5 5 dead") + walk("A", 2026, "6 6 6 dead cut - dead"))
  expect rates.loss == 20 and rates.loss_source == :own(5)
}

test "losses are spread over the years between visits" {
  // One death in 3 + 3 + 2 years.
  expect own_rates(walk("A", 2023, "2 2 2") + walk("A", 2026, "5 5 dead")).loss == 12.5
}

test "a tree that died counts for the years that it lived, and not for those since" {
  samples = walk("A", 2024, "4 4") + walk("A", 2025, "5 5") + walk("A", 2026, "6 dead")
  expect own_rates(samples).loss == 25
  expect own_rates(samples + walk("A", 2027, "- dead")).loss == 25
}

test "a block with too few trees borrows from its species, and then from the farm" {
  farm = Rows {
    plantings: "A,Fir,2020,9,\nB,Fir,2020,9,\nC,Pine,2020,9,\nD,Spruce,2020,9,",
    samples: walk("A", 2025, "4 4")
      + walk("A", 2026, "5 5")
      + walk("B", 2025, "4")
      + walk("B", 2026, "4.4")
      + walk("C", 2025, "4 4")
      + walk("C", 2026, "6 dead"),
  }.farm()

  expect learn(farm, Policy { min_trees: 2, assumed_growth: 9, assumed_loss: 9 }) == [
    Rates { growth: 1, growth_source: :own(2), loss: 0, loss_source: :own(2) },
    Rates { growth: 0.8, growth_source: :species(3), loss: 0, loss_source: :species(3) },
    Rates { growth: 1.1, growth_source: :farm(4), loss: 50, loss_source: :own(2) },
    Rates { growth: 1.1, growth_source: :farm(4), loss: 20, loss_source: :farm(5) },
  ]
}

test "with nothing to learn from, a rate has to be assumed" {
  farm = Rows { samples: walk("A", 2026, "5 5") }.farm()
  expect learn(farm, Policy { min_trees: 1 }) fails TooFewTrees {
    kind: :growth,
    found: 0,
    needed: 1,
  }

  expect learn(farm, Policy { min_trees: 1, assumed_growth: 1 }) fails TooFewTrees {
    kind: :loss,
    ..,
  }

  expect learn(farm, Policy { min_trees: 1, assumed_growth: 1, assumed_loss: 3 })
    == [Rates { growth: 1, growth_source: :assumed, loss: 3, loss_source: :assumed }]
}

type Years = Int where 0 <= it <= 2
type BlockNumber = Int where 0 <= it <= 2
type FewTrees = Int where 1 <= it <= 5

// It was measured in 2022 and `followed` years later. Its next visit came after `missed` summers.
data FollowedTree { block: BlockNumber, followed: Years, missed: Years, found: samples.Status }

fn FollowedTree.lines(self, row: Int) -> Text {
  block = "B{@block}"
  last = 2022 + @followed
  var lines = walk(block, 2022, "3", row)
  if last > 2022 { lines += walk(block, last, "4", row) }
  lines + walk(block, last + @missed + 1, if @found is :alive { "5" } else { @found.name }, row)
}

fn losses_of(trees: [FollowedTree], min_trees: MinTrees) -> List<(Loss, Source)> {
  farm = Rows {
    plantings: "B0,Fir,2020,1000,\nB1,Fir,2020,1000,\nB2,Pine,2020,1000,",
    samples: List.filled_by(trees.size, row => trees[row].lines(row)).join(""),
  }.farm()

  learned = learn(farm, Policy { min_trees, assumed_growth: 1, assumed_loss: 3 })
  learned.map(rates => (rates.loss, rates.loss_source))
}

test "finding a tree cut the next summer gives the same loss rates as finding it alive" (
  trees: List<FollowedTree>,
  min_trees: FewTrees,
) {
  var uncut = copy trees
  for edit tree in uncut {
    if tree.found is :cut and tree.missed == 0 { tree.found = :alive }
  }

  expect losses_of(trees, min_trees) == losses_of(uncut, min_trees)
}

test "it doesn't matter to the loss rates which of a block's two trees died, and which was cut" (
  one: FollowedTree,
  other: FollowedTree,
  rest: List<FollowedTree>,
  min_trees: FewTrees,
) {
  var pair: List<FollowedTree> = [
    FollowedTree { ..one, found: :cut },
    FollowedTree { ..other, block: one.block, found: :dead },
  ]
  before = losses_of(rest + pair, min_trees)
  pair[0].found = :dead
  pair[1].found = :cut
  expect losses_of(rest + pair, min_trees) == before
}
