// Puts a block's stock in round numbers. They're only for show, and nothing is worked out from
// them.

import ./blocks { Block }
import ./farm { Farm }
import ./lots
import ./outlook
import ./stock { Stock }

// The number of trees that each figure is a multiple of.
pub type Step = Int where 1 <= it <= 1000

pub data Figures { standing: Int, saleable: Int }

pub fn of_block(farm: Farm, block: Block, estimate: Stock, step: Step) -> Figures {
  // A cleared dead tree may also be recorded as cut, so the two can outnumber the planting.
  ceiling = max(block.planted - estimate.known_cut - estimate.known_dead, 0)
  saleable = estimate.lots.filter(lot => outlook.product_of(farm, lot) is not none)
  Figures {
    standing: to_multiple(lots.count(estimate.lots), step, ceiling),
    saleable: to_multiple(lots.count(saleable), step, ceiling),
  }
}

// Returns the nearest multiple, with halves going up, or the one below if that's over the ceiling.
fn to_multiple(trees: Int, step: Step, ceiling: Int) -> Int {
  require 0 <= trees <= ceiling

  nearest = (trees + step / 2) / step * step
  if nearest > ceiling { nearest - step } else { nearest }
}
