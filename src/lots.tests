import ./fixtures { assumed_rates }
import ./rates { Loss }

fn lots_of(counts: [Count], block: Size = 0) -> List<Lot> {
  counts.map(trees => Lot { block, grade: 0, height: 5, trees })
}

fn counts_of(lots: [Lot]) -> List<Count> { lots.map(lot => lot.trees) }

expect counts_of(scaled(lots_of([1, 1, 1]), 3, 100)) == [33, 34, 33]
expect counts_of(scaled(lots_of([3, 0, 1]), 4, 1000)) == [750, 0, 250]
expect counts_of(scaled(lots_of([1, 1]), 3, 100)) == [33, 34]

test "each scaled lot is within one tree of its exact share" (counts: List<u16>, trees: Count) {
  sample = lots_of(counts.map(each_count => Count(each_count)))
  whole = count(sample)
  if whole == 0 { return }
  for at, lot in scaled(sample, whole, trees) {
    expect (lot.trees * whole - sample[at].trees * trees).abs() < whole
  }
}

test "cutting empties the lots in the order given, and stops when they run out" {
  var stand = lots_of([5, 5, 5])
  expect cut(edit stand, [2, 0], 7) == 7
  expect counts_of(stand) == [3, 5, 0]
  expect cut(edit stand, [2, 0], 7) == 3
  expect counts_of(stand) == [0, 5, 0]
}

test "each block loses and grows at its own rates" {
  var stand = lots_of([100, 300]) + lots_of([100], block: 1)
  pass_year(edit stand, [assumed_rates(0.75, 10), assumed_rates(0.75, 100)])
  expect counts_of(stand) == [90, 270, 0]
  expect stand[0].height == 5.75
}

test "a block's losses don't depend on how it's split into lots" (counts: List<Count>, loss: Loss) {
  var stand = lots_of([7]) + lots_of(counts, block: 1)
  pass_year(edit stand, [assumed_rates(0.75, loss), assumed_rates(0.75, loss)])
  expect counts.sum().mul_div(loss.units, 10_000, :half_up) == counts.sum() - count(stand[1..])
}
