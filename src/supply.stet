// Adds up a season's trees and orders by species and size.

import ./farm { Farm }
import ./labels { Labels }
import ./lots { Lot }
import ./outlook { Fill, Product, Season }
import ./rates { Rates, Source }
import ./stock { Stock }

pub data Supply {
  product: Product,
  by_grade: List<Int>,
  labels: Labels = Labels {},
  ordered: Int = 0,
  short: Int = 0,
}

pub fn Supply.saleable(self) -> Int { @by_grade.sum() }

pub fn Supply.unsold(self) -> Int { @saleable() - (@ordered - @short) }

// Leaves out a product that has neither trees nor orders.
pub fn of_season(farm: Farm, rates: [Rates], stocks: [Stock], season: Season) -> List<Supply> {
  claim every supply in result {
    is_labeled(supply, farm, rates, stocks, season.year, season.standing)
  }

  // Each line adds up its product's trees and orders, and no saleable tree or order is left out.
  claim every supply in result {
    counts_grades(supply, farm, season.standing) and counts_orders(supply, season.fills)
  }

  claim every product: Product {
    (any supply in result { supply.product == product })
      or has_no_trees(product, farm, season.standing) and has_no_orders(product, season.fills)
  }

  var supplies = count_trees(farm, rates, stocks, season.year, season.standing)
  for at, fill in season.fills {
    invariant every product, supply in supplies {
      supply.product == product
        and is_labeled(supply, farm, rates, stocks, season.year, season.standing)
    }

    invariant every _, supply in supplies { counts_grades(supply, farm, season.standing) }
    invariant every _, supply in supplies { counts_orders(supply, season.fills[..at]) }
    invariant every product: Product {
      supplies.has(product)
        or has_no_trees(product, farm, season.standing)
          and has_no_orders(product, season.fills[..at])
    }

    product = Product { species: fill.order.species, size: fill.order.size }
    edit supply = supplies.get_or_insert_by(product, () => empty(farm, product))
    supply.ordered += fill.order.trees
    supply.short += fill.short()
  }

  supplies.values().sorted_by(supply => (supply.product.species, supply.product.size))
}

fn count_trees(
  farm: Farm,
  rates: [Rates],
  stocks: [Stock],
  year: Int,
  standing: [Lot],
) -> Map<Product, Supply> {
  claim every product, supply in result {
    supply.product == product
      and counts_orders(supply, [])
      and counts_grades(supply, farm, standing)
      and is_labeled(supply, farm, rates, stocks, year, standing)
  }

  claim every product: Product { result.has(product) or has_no_trees(product, farm, standing) }

  var supplies = Map<Product, Supply>()
  for at, lot in standing {
    invariant every product, supply in supplies {
      supply.product == product
        and counts_orders(supply, [])
        and counts_grades(supply, farm, standing[..at])
        and is_labeled(supply, farm, rates, stocks, year, standing[..at])
    }

    invariant every product: Product {
      supplies.has(product) or has_no_trees(product, farm, standing[..at])
    }

    if lot.trees == 0 { continue }
    product = outlook.product_of(farm, lot) else continue
    edit supply = supplies.get_or_insert_by(product, () => empty(farm, product))
    prove counts_grades(supply, farm, standing[..at])
    supply.by_grade[lot.grade] += lot.trees
    prove counts_grades(supply, farm, standing[..at + 1])
    supply.labels.add(lot, rates, stocks, year)
  }

  supplies
}

fn empty(farm: Farm, product: Product) -> Supply {
  Supply { product, by_grade: List.filled(farm.grades.names.size, 0) }
}

// The labels count just those of the product's trees that have grown at a borrowed or assumed rate.
spec fn is_labeled(
  supply: Supply,
  farm: Farm,
  rates: [Rates],
  stocks: [Stock],
  year: Int,
  standing: [Lot],
) -> Bool {
  borrowed = trees_where(
    supply.product,
    farm,
    standing,
    lot => grown_on(lot, rates, stocks, year) is some(:species(_) | :farm(_)),
  )
  assumed = trees_where(
    supply.product,
    farm,
    standing,
    lot => grown_on(lot, rates, stocks, year) is some(:assumed),
  )
  supply.labels.on_borrowed_growth == borrowed and supply.labels.on_assumed_growth == assumed
}

// The source of the growth that's in a lot's height. There's none in the year that it was measured.
spec fn grown_on(lot: Lot, rates: [Rates], stocks: [Stock], year: Int) -> Source? {
  if (try stocks.get(lot.block)).surveyed == year { return none }
  rates.get(lot.block)?.growth_source
}

spec fn trees_where(product: Product, farm: Farm, standing: [Lot], counts: fn(Lot) -> Bool) -> Int {
  standing.sum(lot => if counts(lot) { trees_of(farm, lot, product) } else { 0 })
}

spec fn trees_of(farm: Farm, lot: Lot, product: Product) -> Int {
  if outlook.is_sold_as(farm, lot, product.species, product.size) { lot.trees } else { 0 }
}

spec fn counts_grades(supply: Supply, farm: Farm, standing: [Lot]) -> Bool {
  supply.by_grade.size == farm.grades.names.size and every grade, trees in supply.by_grade {
    trees == trees_where(supply.product, farm, standing, lot => lot.grade == grade)
  }
}

spec fn has_no_trees(product: Product, farm: Farm, standing: [Lot]) -> Bool {
  every lot in standing { trees_of(farm, lot, product) == 0 }
}

spec fn counts_orders(supply: Supply, fills: [Fill]) -> Bool {
  ordered = fills.sum(fill => if is_for(fill, supply.product) { fill.order.trees } else { 0 })
  filled = fills.sum(fill => if is_for(fill, supply.product) { fill.trees } else { 0 })
  supply.ordered == ordered and supply.short == ordered - filled
}

spec fn has_no_orders(product: Product, fills: [Fill]) -> Bool {
  every fill in fills { not is_for(fill, product) }
}

spec fn is_for(fill: Fill, product: Product) -> Bool {
  fill.order.species == product.species and fill.order.size == product.size
}
