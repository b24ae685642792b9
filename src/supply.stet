// Adds up a season's trees and orders by species and size.

import ./farm { Farm }
import ./outlook { Product, Season }
import ./rates { Rates }
import ./stock { Stock }

pub data Supply {
  product: Product,
  by_grade: List<Int>,
  // The saleable trees whose height was projected with a rate that isn't their block's own.
  on_borrowed_growth: Int = 0,
  on_assumed_growth: Int = 0,
  ordered: Int = 0,
  short: Int = 0,
}

pub fn Supply.saleable(self) -> Int { @by_grade.sum() }

pub fn Supply.unsold(self) -> Int { @saleable() - (@ordered - @short) }

// Leaves out a product that has neither trees nor orders.
pub fn of_season(farm: Farm, rates: [Rates], stocks: [Stock], season: Season) -> List<Supply> {
  var supplies = Map<Product, Supply>()
  for lot in season.standing {
    if lot.trees == 0 { continue }
    product = outlook.product_of(farm, lot) else continue
    edit supply = supplies.get_or_insert_by(product, () => empty(farm, product))
    supply.by_grade[lot.grade] += lot.trees
    if season.year == stocks[lot.block].surveyed { continue }
    match rates[lot.block].growth_source {
      :own(_) => {}
      :species(_) | :farm(_) => supply.on_borrowed_growth += lot.trees
      :assumed => supply.on_assumed_growth += lot.trees
    }
  }

  for fill in season.fills {
    product = Product { species: fill.order.species, size: fill.order.size }
    edit supply = supplies.get_or_insert_by(product, () => empty(farm, product))
    supply.ordered += fill.order.trees
    supply.short += fill.short()
  }

  supplies.values().sorted_by(supply => (supply.product.species, supply.product.size))
}

fn empty(farm: Farm, product: Product) -> Supply {
  Supply { product, by_grade: List.filled(farm.grades.names.size, 0) }
}
