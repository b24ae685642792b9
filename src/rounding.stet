// Puts a block's stock in round numbers for the stock table. Nothing is worked out from them.

import ./farm { Farm }
import ./lots
import ./stock { Stock }

// The number of trees that each figure is a multiple of.
pub type Step = Int where 1 <= it <= 1000

pub data Figures { standing: Int, saleable: Int }

pub fn of_block(farm: Farm, estimate: Stock, step: Step) -> Figures {
  proved require lots.total(estimate.lots) <= estimate.ceiling
  claim is_rounded(result.standing, lots.total(estimate.lots), step, estimate.ceiling)
  claim is_rounded(result.saleable, stock.saleable_trees(estimate, farm), step, estimate.ceiling)

  // Nobody is shown trees that the records say are gone, or more to sell than are standing.
  claim 0 <= result.saleable <= result.standing <= estimate.ceiling

  Figures {
    standing: to_multiple(estimate.standing(), step, estimate.ceiling),
    saleable: to_multiple(estimate.saleable(farm), step, estimate.ceiling),
  }
}

// Every block's unrounded stock is within its ceiling, as `stock.estimate` leaves it.
pub spec fn can_round(farm: Farm, stocks: [Stock]) -> Bool {
  stocks.size == farm.blocks.all.size
    and every at, block in farm.blocks.all { stock.is_within_ceiling(stocks[at], block) }
}

// `shown` is a multiple of `step`, less than a step away from `trees`. It's the nearest one, with
// halves going up, unless the next one up is over the ceiling.
spec fn is_rounded(shown: Int, trees: Int, step: Step, ceiling: Int) -> Bool {
  shown % step == 0
    and -step < shown - trees < step
    and 2 * (shown - trees) <= step
    and (2 * (trees - shown) < step or shown + step > ceiling)
}

// Returns the nearest multiple, with halves going up, or the one below if that's over the ceiling.
fn to_multiple(trees: Int, step: Step, ceiling: Int) -> Int {
  proved require 0 <= trees <= ceiling

  nearest = (trees + step / 2) / step * step
  if nearest > ceiling { nearest - step } else { nearest }
}
