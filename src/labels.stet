// Counts the trees whose height was projected with a growth rate that isn't their block's own.

import ./lots { Lot }
import ./rates { Rates }
import ./stock { Stock }

pub data Labels { on_borrowed_growth: Int = 0, on_assumed_growth: Int = 0 }

// Counts a lot as it stands in this year.
pub fn Labels.add(edit self, lot: Lot, rates: [Rates], stocks: [Stock], year: Int) {
  if year == stocks[lot.block].surveyed { return }
  match rates[lot.block].growth_source {
    :own(_) => {}
    :species(_) | :farm(_) => @on_borrowed_growth += lot.trees
    :assumed => @on_assumed_growth += lot.trees
  }
}
