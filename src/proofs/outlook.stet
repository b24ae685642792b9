// Compares the outlooks of two lists of orders. Above all, it proves that when buyers take fewer
// trees, no order falls any shorter.

part of outlook

// It's the same order, for no more trees.
pub spec fn is_at_most(order: Order, larger: Order) -> Bool {
  order.trees <= larger.trees and order.for_trees(0) == larger.for_trees(0)
}

pub spec fn are_at_most(orders: [Order], larger: [Order]) -> Bool {
  orders.size == larger.size and every at, order in orders { is_at_most(order, larger[at]) }
}

pub spec fn is_no_shorter(fill: Fill, other: Fill) -> Bool {
  fill.order.trees - fill.trees <= other.order.trees - other.trees
}

pub spec fn is_no_worse(season: Season, other: Season) -> Bool {
  season.fills.size == other.fills.size
    and is_left_of(other.unsold, season.unsold)
    and every at, fill in season.fills { is_no_shorter(fill, other.fills[at]) }
}

spec fn is_sale_of(farm: Farm, orders: [Order], season: Season) -> Bool {
  is_balanced(season)
    and has_every_due_order(orders, season)
    and sells_only_what_suits(farm, season)
    and sells_in_turn(farm, season)
}

// The part of what `project` claims that this proof needs.
pub spec fn is_outlook_of(forecast: Forecast, orders: [Order], seasons: [Season]) -> Bool {
  seasons.size == forecast.prospects.size and every ahead, season in seasons {
    season.year == forecast.farm.blocks.season + ahead
      and is_sale_of(forecast.farm, orders, season)
      and comes_next(season.standing, seasons[..ahead], forecast.stock, forecast.rates)
      and if ahead > 0 {
        lots.is_rounded_with(
          season.standing,
          seasons[ahead - 1].unsold,
          forecast.rates,
          forecast.prospects[ahead - 1].carries,
        )
      }
  }
}

pub proof fn fewer_never_hurt(
  forecast: Forecast,
  fewer: [Order],
  orders: [Order],
  seasons: [Season],
  others: [Season],
  ahead: Int,
) {
  require are_at_most(fewer, orders), 0 <= ahead < seasons.size
  require is_outlook_of(forecast, fewer, seasons), is_outlook_of(forecast, orders, others)
  claim is_no_worse(seasons[ahead], others[ahead])
  decreases ahead

  season = seasons[ahead]
  other = others[ahead]
  if ahead > 0 {
    fewer_never_hurt(forecast, fewer, orders, seasons, others, ahead - 1)
    more_survive(
      seasons[ahead - 1].unsold,
      season.standing,
      others[ahead - 1].unsold,
      other.standing,
      forecast.rates,
      forecast.prospects[ahead - 1].carries,
    )
  }

  same_are_due(fewer, orders, season.year)
  in_each_fill(forecast.farm, season, other, season.fills.size)
}

// A lot with more unsold trees has at least as many a year later.
proof fn more_survive(
  before: [Lot],
  after: [Lot],
  other_before: [Lot],
  other_after: [Lot],
  rates: [Rates],
  carries: [Carry],
) {
  require is_left_of(other_before, before)
  require lots.is_a_year_on(after, before, rates),
    lots.is_a_year_on(other_after, other_before, rates)
  require lots.is_rounded_with(after, before, rates, carries),
    lots.is_rounded_with(other_after, other_before, rates, carries)
  claim is_left_of(other_after, after)
}

proof fn same_are_due(fewer: [Order], orders: [Order], year: Int) {
  require are_at_most(fewer, orders), Int.min_value() <= year <= Int.max_value()
  claim are_at_most(
    fewer.filter(order => order.is_due(year)),
    orders.filter(order => order.is_due(year)),
  )

  if not fewer.is_empty() {
    same_are_due(fewer[..fewer.size - 1], orders[..orders.size - 1], year)
  }
}

proof fn in_each_fill(farm: Farm, season: Season, other: Season, count: Int) {
  require 0 <= count <= season.fills.size, is_left_of(other.standing, season.standing)
  require sells_only_what_suits(farm, season), sells_in_turn(farm, season)
  require sells_only_what_suits(farm, other), sells_in_turn(farm, other)
  require season.fills.size == other.fills.size
  require every at, fill in season.fills { is_at_most(fill.order, other.fills[at].order) }
  require every fill in season.fills { fill.trees <= fill.order.trees }
  require every fill in other.fills { fill.trees <= fill.order.trees }
  claim is_left_of(other.stages[count], season.stages[count])
  claim every at in 0..count { is_no_shorter(season.fills[at], other.fills[at]) }
  decreases count

  if count > 0 {
    at = count - 1
    in_each_fill(farm, season, other, at)
    in_one_fill(
      farm,
      season.fills[at],
      season.stages[at],
      season.stages[count],
      other.fills[at],
      other.stages[at],
      other.stages[count],
    )
  }
}

proof fn in_one_fill(
  farm: Farm,
  fill: Fill,
  before: [Lot],
  after: [Lot],
  other: Fill,
  other_before: [Lot],
  other_after: [Lot],
) {
  require is_at_most(fill.order, other.order), is_left_of(other_before, before)
  require fill.trees <= fill.order.trees, other.trees <= other.order.trees
  require is_cut_for(farm, fill, before, after), is_cut_in_turn(farm, fill, before, after)
  require is_cut_for(farm, other, other_before, other_after),
    is_cut_in_turn(farm, other, other_before, other_after)
  claim is_left_of(other_after, after)
  claim is_no_shorter(fill, other)

  // If the larger order left more of some lot, it took no more from any, and yet it would be full.
  prove every at in 0..after.size { other_after[at].trees <= after[at].trees } by {
    if other_after[at].trees > after[at].trees {
      // The smaller order emptied the lots before this one, and the larger cut none after it.
      prove takes_no_more(other_before, other_after, before, after)
      takings_add_up(other_before, other_after, before, after)  // So it took fewer in all.
    }
  }

  // If the smaller order is short, it took all that the larger one could have.
  if fill.trees < fill.order.trees {
    prove takes_no_more(other_before, other_after, before, after)
    takings_add_up(other_before, other_after, before, after)
  }
}

spec fn taken(before: [Lot], after: [Lot], at: Int) -> Int { before[at].trees - after[at].trees }

spec fn takes_no_more(a: [Lot], a_after: [Lot], b: [Lot], b_after: [Lot]) -> Bool {
  a.size == a_after.size == b.size == b_after.size
    and every at in 0..a.size { taken(a, a_after, at) <= taken(b, b_after, at) }
}

proof fn takings_add_up(a: [Lot], a_after: [Lot], b: [Lot], b_after: [Lot]) {
  require takes_no_more(a, a_after, b, b_after)
  claim total(a) - total(a_after) <= total(b) - total(b_after)
  claim every at in 0..a.size {
    if taken(a, a_after, at) < taken(b, b_after, at) {
      total(a) - total(a_after) < total(b) - total(b_after)
    }
  }

  last = a.size - 1
  if last >= 0 {
    takings_add_up(a[..last], a_after[..last], b[..last], b_after[..last])
  }
}

// The longer list begins with the same orders.
pub spec fn starts_alike(fills: [Fill], longer: [Fill]) -> Bool {
  fills.size <= longer.size and every at, fill in fills { longer[at].order == fill.order }
}

pub proof fn more_orders_come_last(
  forecast: Forecast,
  orders: [Order],
  more: [Order],
  before: [Season],
  after: [Season],
  ahead: Int,
) {
  require is_outlook_of(forecast, orders, before), is_outlook_of(forecast, orders + more, after)
  require 0 <= ahead < before.size
  claim starts_alike(before[ahead].fills, after[ahead].fills)

  // The season's orders are the same ones as before, and then those of the rest that are due.
  prove after[ahead].fills.map(fill => fill.order)
    == before[ahead].fills.map(fill => fill.order)
      + more.filter(order => order.is_due(before[ahead].year))
}
