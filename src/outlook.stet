// Projects the farm's stock through the coming seasons, selling to the standing orders in each.

import ./farm { Farm }
import ./grading
import ./lots { Lot, is_part_of, total }
import ./orders { Order }
import ./rates { Rates }
import ./units { Count }

pub data Fill { order: Order, trees: Count }

pub fn Fill.short(self) -> Int { @order.trees - @trees }

// A lot has the same position in both lists, and in every season.
pub data Season { year: Int, standing: List<Lot>, fills: List<Fill>, unsold: List<Lot> }

pub fn Season.short(self) -> Int { @fills.sum(fill => fill.short()) }

// Positions in the farm's lists of species and sizes.
pub data Product { species: Size, size: Size }

// The lot's trees are of this species and size, and aren't culls.
pub spec fn is_sold_as(farm: Farm, lot: Lot, species: Int, size: Int) -> Bool {
  farm.blocks.all.get(lot.block) is some(block)
    and block.species == species
    and farm.sizes.bands.get(size) is some(band)
    and grading.is_in_band(lot.height, band)
    and lot.grade < farm.grades.names.size
}

// Returns none for a cull, or a height that the farm doesn't sell.
pub fn product_of(farm: Farm, lot: Lot) -> Product? {
  claim every product: Product {
    (result == product) == is_sold_as(farm, lot, product.species, product.size)
  }

  if not farm.grades.can_sell(lot.grade) { return none }
  Product {
    species: farm.blocks.all[lot.block].species,
    size: try farm.sizes.of_height(lot.height),
  }
}

pub fn project(farm: Farm, rates: [Rates], stock: [Lot], count: Size) -> List<Season> {
  claim result.size == count
  claim every season in result { is_balanced(season) and is_part_of(season.standing, stock) }

  // Trees projected as sold in one season never appear in a later one.
  claim only_unsold_trees_return(result)

  var seasons = List<Season>(), standing = copy stock
  for ahead in 0..count {
    invariant seasons.size == ahead and is_part_of(standing, stock)
    invariant every season in seasons { is_part_of(standing, season.unsold) }

    season = sell(farm, farm.blocks.season + ahead, standing)
    standing = copy season.unsold
    lots.pass_year(edit standing, rates)
    seasons.push(season)
  }

  seasons
}

// Every tree that's promised to a buyer has left the field, and nobody gets more than they ordered.
spec fn is_balanced(season: Season) -> Bool {
  is_part_of(season.unsold, season.standing)
    and total(season.standing) == total(season.unsold) + season.fills.sum(fill => fill.trees)
    and every fill in season.fills { fill.trees <= fill.order.trees }
}

spec fn only_unsold_trees_return(seasons: [Season]) -> Bool {
  every later in 0..seasons.size {
    every earlier in 0..later { is_part_of(seasons[later].standing, seasons[earlier].unsold) }
  }
}

// Fills the orders in the order that they're listed.
fn sell(farm: Farm, year: Int, standing: [Lot]) -> Season {
  claim result.standing == standing and is_balanced(result)

  on_offer = offers(farm, standing)
  var unsold = copy standing, fills = List<Fill>()
  for order in farm.orders {
    if not order.is_due(year) { continue }
    var trees: Count = 0
    if on_offer.get(Product { species: order.species, size: order.size }) is some(positions) {
      too_poor = positions.partition_point(at => standing[at].grade > order.grade)
      trees = lots.cut(edit unsold, positions[too_poor..], order.trees)
    }

    fills.push(Fill { order, trees })
  }

  Season { year, standing, fills, unsold }
}

// Returns the positions of each product's lots, in the order that they're sold. The worst grade
// goes first, which saves better trees for buyers who insist on them. Within a grade it's the
// tallest, which is the nearest to outgrowing its size.
fn offers(farm: Farm, standing: [Lot]) -> Map<Product, List<Size>> {
  var by_product = Map<Product, List<Size>>()
  for at, lot in standing {
    if product_of(farm, lot) is some(product) { by_product.get_or_insert(product, []).push(at) }
  }

  for _, edit positions in by_product {
    positions.sort_by(at => (-standing[at].grade, -standing[at].height.units))
  }

  by_product
}
