// Projects the farm's stock through the coming seasons, selling to the standing orders in each.

part proofs/outlook

import ./farm { Farm }
import ./grading { Grade }
import ./lots { Carry, Lot, is_left_of, is_part_of, total }
import ./orders { Order }
import ./rates { Rates }

pub data Fill { order: Order, trees: Size }

pub fn Fill.short(self) -> Int { @order.trees - @trees }

// A lot has the same position in both lists, and in every season.
pub data Season {
  year: Int,
  standing: List<Lot>,
  fills: List<Fill>,
  unsold: List<Lot>,
  // The lots before each fill and after the last, so that claims can say where its trees came from.
  stages: ProofOnly<List<List<Lot>>>,
}

pub fn Season.short(self) -> Int { @fills.sum(fill => fill.short()) }

// Positions in the farm's lists of species and sizes.
pub data Product { species: Size, size: Size }

// The lot's trees are of this species and size, and aren't culls.
pub spec fn is_sold_as(farm: Farm, lot: Lot, species: Int, size: Int) -> Bool {
  farm.blocks.all.get(lot.block) is some(block)
    and block.species == species
    and farm.sizes.bands.get(size) is some(band)
    and grading.is_in_band(lot.height, band)
    and lot.grade < farm.grades.names.size
}

// Returns none for a cull, or a height that the farm doesn't sell.
pub fn product_of(farm: Farm, lot: Lot) -> Product? {
  claim every product: Product {
    (result == product) == is_sold_as(farm, lot, product.species, product.size)
  }

  if not farm.grades.can_sell(lot.grade) { return none }
  Product {
    species: farm.blocks.all[lot.block].species,
    size: try farm.sizes.of_height(lot.height),
  }
}

// All that's known of the coming seasons before anything is sold. It's worked out once, so that
// many lists of orders can be tried against it.
pub type Forecast {
  pub readonly farm: read Farm,
  pub readonly rates: [Rates],
  pub readonly stock: [Lot],
  pub readonly prospects: List<Prospect>,  // For each season.
}
  claim every ahead, prospect in @prospects {
    prospect.uncut.size == @stock.size
      and comes_next_uncut(prospect.uncut, @prospects[..ahead], @stock, @rates)
      and are_offers_of(@farm, prospect.uncut, prospect.on_offer)
  }

pub type Prospect {
  uncut: ProofOnly<List<Lot>>,  // The lots, if nothing were ever sold.
  on_offer: Offers,
  // Losses are rounded as for the uncut lots, or a sale would move a death onto other lots.
  carries: List<Carry>,
}

pub fn Forecast.new(farm: Farm, rates: [Rates], stock: [Lot], count: Size) -> Forecast {
  claim identical(result.farm, farm) and result.rates == rates and result.stock == stock
  claim result.prospects.size == count

  var prospects = List<Prospect>(), uncut = copy stock
  for _ in 0..count {
    invariant comes_next_uncut(uncut, prospects, stock, rates)

    prospects.push(Prospect {
      uncut: proof_only(uncut),
      on_offer: offers(farm, uncut),
      carries: lots.carries_of(uncut, rates),
    })

    lots.pass_year(edit uncut, rates)
  }

  Forecast { farm, rates, stock, prospects }
}

spec fn comes_next_uncut(uncut: [Lot], earlier: [Prospect], stock: [Lot], rates: [Rates]) -> Bool {
  previous = earlier.last() else return uncut == stock
  lots.is_a_year_on(uncut, previous.uncut, rates)
}

pub fn Forecast.project(self, orders: [Order]) -> List<Season> {
  claim result.size == @prospects.size and is_outlook_of(self, orders, result)
  claim every season in result { is_balanced(season) and is_part_of(season.standing, @stock) }

  // It starts from the whole stock, and all that happens between seasons is growth and losses.
  claim every ahead, season in result { season.year == @farm.blocks.season + ahead }
  claim every ahead, season in result {
    comes_next(season.standing, result[..ahead], @stock, @rates)
  }

  // Trees projected as sold in one season never appear in a later one.
  claim only_unsold_trees_return(result)

  // A lot's losses depend on its own unsold trees, and on nothing else that the orders can change.
  claim every ahead in 1..result.size {
    lots.is_rounded_with(
      result[ahead].standing,
      result[ahead - 1].unsold,
      @rates,
      @prospects[ahead - 1].carries,
    )
  }

  claim every season in result {
    has_every_due_order(orders, season)
      and sells_only_what_suits(@farm, season)
      and sells_in_turn(@farm, season)
      and is_short_only_when_sold_out(@farm, season.fills, season.unsold)
  }

  var seasons = List<Season>(), standing = copy @stock
  for ahead, prospect in @prospects {
    // `standing` is what the seasons so far have left, a year on.
    invariant comes_next(standing, seasons, @stock, @rates)
    invariant every season in seasons { is_part_of(standing, season.unsold) }
    invariant if ahead > 0 {
      lots.is_rounded_with(
        standing,
        seasons[ahead - 1].unsold,
        @rates,
        @prospects[ahead - 1].carries,
      )
    }

    invariant if ahead < @prospects.size { are_alike(standing, @prospects[ahead].uncut) }

    // The offers were made for the uncut lots, and sales change no grade or height.
    proof offers_ignore_counts(@farm, standing, prospect.uncut, prospect.on_offer)
    season = sell(@farm, prospect.on_offer, orders, @farm.blocks.season + ahead, standing)
    standing = copy season.unsold
    lots.pass_year_with(edit standing, @rates, prospect.carries)
    seasons.push(season)
  }

  seasons
}

spec fn comes_next(standing: [Lot], earlier: [Season], stock: [Lot], rates: [Rates]) -> Bool {
  previous = earlier.last() else return standing == stock
  lots.is_a_year_on(standing, previous.unsold, rates)
}

// Every tree that's promised to a buyer has left the field, and nobody gets more than they ordered.
spec fn is_balanced(season: Season) -> Bool {
  is_part_of(season.unsold, season.standing)
    and total(season.standing) == total(season.unsold) + season.fills.sum(fill => fill.trees)
    and every fill in season.fills { fill.trees <= fill.order.trees }
}

spec fn only_unsold_trees_return(seasons: [Season]) -> Bool {
  every later in 0..seasons.size {
    every earlier in 0..later { is_part_of(seasons[later].standing, seasons[earlier].unsold) }
  }
}

spec fn has_every_due_order(orders: [Order], season: Season) -> Bool {
  season.fills.map(fill => fill.order) == orders.filter(order => order.is_due(season.year))
}

// The lot is of the species and size ordered, at that grade or better.
spec fn suits(farm: Farm, lot: Lot, order: Order) -> Bool {
  is_sold_as(farm, lot, order.species, order.size) and lot.grade <= order.grade
}

// Each buyer in turn is promised trees that leave lots which suit their order.
spec fn sells_only_what_suits(farm: Farm, season: Season) -> Bool {
  season.stages.size == season.fills.size + 1
    and season.stages[0] == season.standing
    and season.stages[season.fills.size] == season.unsold
    and every at, fill in season.fills {
      is_cut_for(farm, fill, season.stages[at], season.stages[at + 1])
    }
}

spec fn is_cut_for(farm: Farm, fill: Fill, before: [Lot], after: [Lot]) -> Bool {
  is_left_of(after, before)
    and total(before) - total(after) == fill.trees
    and every at, lot in before { after[at].trees == lot.trees or suits(farm, lot, fill.order) }
}

spec fn sells_in_turn(farm: Farm, season: Season) -> Bool {
  season.stages.size == season.fills.size + 1 and every at, fill in season.fills {
    is_cut_in_turn(farm, fill, season.stages[at], season.stages[at + 1])
  }
}

// An order leaves a suitable tree only if it's full, and took none that should be sold after it.
spec fn is_cut_in_turn(farm: Farm, fill: Fill, before: [Lot], after: [Lot]) -> Bool {
  after.size == before.size and every at, lot in after {
    if lot.trees > 0 and suits(farm, lot, fill.order) {
      fill.trees == fill.order.trees and every other in 0..after.size {
        if sells_before(after, at, other) { after[other].trees == before[other].trees }
      }
    }
  }
}

// The worst grade is sold first, then the tallest, and then the first listed.
spec fn sells_before(stand: [Lot], at: Int, other: Int) -> Bool {
  if stand[at].grade != stand[other].grade { return stand[at].grade > stand[other].grade }
  if stand[at].height != stand[other].height { return stand[at].height > stand[other].height }
  at < other
}

// No order is called short while a tree that would fill it is left standing.
spec fn is_short_only_when_sold_out(farm: Farm, fills: [Fill], unsold: [Lot]) -> Bool {
  every fill in fills {
    every lot in unsold {
      if fill.trees < fill.order.trees and suits(farm, lot, fill.order) { lot.trees == 0 }
    }
  }
}

// Returns the trees that an order gets from a season's standing lots, after the earlier orders.
pub fn lots_for(farm: Farm, season: Season, earlier: [Order], order: Order) -> List<Lot> {
  on_offer = offers(farm, season.standing)
  before = sell(farm, on_offer, earlier, season.year, season.standing).unsold
  after = sell(farm, on_offer, [order], season.year, before).unsold
  var sold = List<Lot>()
  for at, lot in before {
    trees = lot.trees - after[at].trees
    if trees > 0 { sold.push(Lot { ..lot, trees }) }
  }

  sold
}

// Fills the orders in the order that they're listed.
fn sell(
  farm: Farm,
  on_offer: Offers,
  orders: [Order],
  year: Int,
  take standing: List<Lot>,
) -> Season {
  proved require are_offers_of(farm, standing, on_offer)
  claim result.year == year and result.standing == standing and is_balanced(result)
  claim has_every_due_order(orders, result)
  claim sells_only_what_suits(farm, result)
  claim sells_in_turn(farm, result)
  claim is_short_only_when_sold_out(farm, result.fills, result.unsold)

  var unsold = copy standing, fills = List<Fill>(), starts = Starts()
  spec var stages: List<List<Lot>> = [unsold]
  for order in orders {
    // The stages lead from the standing trees to those unsold so far, one fill at a time.
    invariant stages.size == fills.size + 1
      and stages[0] == standing
      and stages[fills.size] == unsold

    if not order.is_due(year) { continue }
    fills.push(fill_order(proof_only(farm), on_offer, edit starts, edit unsold, order))
    spec stages = stages + [unsold]
  }

  Season { year, standing, fills, unsold, stages: proof_only(stages) }
}

fn fill_order(
  farm: ProofOnly<Farm>,
  on_offer: Offers,
  edit starts: Starts,
  edit unsold: List<Lot>,
  order: Order,
) -> Fill {
  proved require are_offers_of(farm, unsold, on_offer) and are_starts_of(unsold, on_offer, starts)
  claim result.order == order and result.trees <= order.trees
  claim is_cut_for(farm, result, old unsold, unsold)
  claim is_cut_in_turn(farm, result, old unsold, unsold)
  claim if result.trees < order.trees {
    every lot in unsold {
      if suits(farm, lot, order) { lot.trees == 0 }
    }
  }

  claim are_offers_of(farm, unsold, on_offer) and are_starts_of(unsold, on_offer, starts)

  product = Product { species: order.species, size: order.size }
  positions = on_offer.get(product) else return Fill { order, trees: 0 }
  var start = starts.get((product, order.grade))
    else positions.partition_point(at => unsold[at].grade > order.grade)
  while start < positions.size and unsold[positions[start]].trees == 0 { start += 1 }
  starts[(product, order.grade)] = start
  Fill { order, trees: lots.cut(edit unsold, positions[start..], order.trees) }
}

// For each product and grade ordered so far, how many of the lots on offer are known to be too poor
// or sold out. Without it, every order would pass over all the lots that earlier ones emptied.
type Starts = Map<(Product, Grade), Size>

spec fn are_starts_of(stand: [Lot], on_offer: Offers, starts: Starts) -> Bool {
  every key, start in starts { is_start(stand, listed_for(on_offer, key.0), key.1, start) }
}

spec fn is_start(stand: [Lot], positions: [Size], grade: Int, start: Int) -> Bool {
  start <= positions.size and every turn, at in positions {
    at < stand.size
      and if turn < start {
        stand[at].grade > grade or stand[at].trees == 0
      } else {
        stand[at].grade <= grade
      }
  }
}

type Offers = Map<Product, List<Size>>

// Each product lists all of its lots and no others, with the worst grades first.
spec fn are_offers_of(farm: Farm, stand: [Lot], on_offer: Offers) -> Bool {
  every product: Product {
    lists_product(farm, stand, product, listed_for(on_offer, product))
      and is_worst_first(stand, listed_for(on_offer, product))
  }
}

spec fn are_alike(stand: [Lot], other: [Lot]) -> Bool {
  stand.size == other.size and every at, lot in stand { lots.is_alike(lot, other[at]) }
}

proof fn offers_ignore_counts(farm: Farm, stand: [Lot], other: [Lot], on_offer: Offers) {
  require stand.size <= 1 << 48, are_alike(stand, other), are_offers_of(farm, other, on_offer)
  claim are_offers_of(farm, stand, on_offer)
}

spec fn listed_for(on_offer: Offers, product: Product) -> [Size] { on_offer.get(product) else [] }

spec fn lists_product(farm: Farm, stand: [Lot], product: Product, positions: [Size]) -> Bool {
  (every at in positions { at < stand.size }) and every at, lot in stand {
    positions.has(at) == is_sold_as(farm, lot, product.species, product.size)
  }
}

spec fn is_worst_first(stand: [Lot], positions: [Size]) -> Bool {
  every later in 0..positions.size {
    every earlier in 0..later {
      not sells_before(stand, positions[later], positions[earlier])
    }
  }
}

// Returns the positions of each product's lots, in the order that they're sold.
fn offers(farm: Farm, standing: [Lot]) -> Offers {
  claim are_offers_of(farm, standing, result)

  var by_product = positions_by_product(farm, standing)
  spec unsorted = by_product
  for _, edit positions in by_product {
    invariant every product: Product { by_product.has(product) == unsorted.has(product) }
    invariant every product, listed in by_product {
      lists_product(farm, standing, product, listed)
        and (_rest.has(product) or is_worst_first(standing, listed))
    }

    sort_for_sale(edit positions, standing)
  }

  by_product
}

fn positions_by_product(farm: Farm, standing: [Lot]) -> Offers {
  claim every product: Product {
    lists_product(farm, standing, product, listed_for(result, product))
  }

  var by_product = Map<Product, List<Size>>()
  for at, lot in standing {
    invariant every product: Product {
      lists_product(farm, standing[..at], product, listed_for(by_product, product))
    }

    if product_of(farm, lot) is some(product) { by_product.get_or_insert(product, []).push(at) }
  }

  by_product
}

// The worst grade goes first, which saves better trees for buyers who insist on them. Within a
// grade it's the tallest, which is the nearest to outgrowing its size.
fn sort_for_sale(edit positions: List<Size>, standing: [Lot]) {
  proved require every at in positions { at < standing.size }
  claim is_permutation(positions, old positions)
  claim is_worst_first(standing, positions)

  positions.sort_by(at => (-standing[at].grade, -standing[at].height.units, at))
}
