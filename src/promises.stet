// Works out how many trees each request can be promised, without leaving anyone else with fewer.

part proofs/promises

import ./labels { Labels }
import ./orders { Order }
import ./outlook { Fill, Forecast, Season, are_at_most, is_outlook_of }
import ./requests { Request }
import ./stock { Stock }

pub type Margin = Int where 0 <= it <= 100  // In percent.

// Why a request wasn't promised all that it asked for.
pub type Limit = below_least(spare: Size) | too_few_trees | hurts(buyer: Text, season: Int) | margin

// The answer to one request in one season.
pub data Promise {
  order: Order,  // For the trees promised, in that season alone.
  season: Int,
  asked: Size,
  limit: Limit?,
}

pub fn answer(forecast: Forecast, requests: [Request], margin: Margin) -> List<Promise> {
  // Once they're recorded, each promise is filled in full and no standing order gets fewer trees,
  // even if buyers take fewer than they were promised.
  claim is_safe(forecast, orders_of(result))

  var promises = List<Promise>()
  proof nothing_is_safe(forecast)
  for request in requests {
    for ahead in 0..forecast.prospects.size {
      invariant is_safe(forecast, orders_of(promises))

      season = forecast.farm.blocks.season + ahead
      if not request.order.is_due(season) { continue }
      booked = recorded(forecast, promises)
      exact = Trial(forecast, booked, 0)
      promise = decide(exact, Trial(forecast, booked, margin), request, season)
      proof if promise.order.trees > 0 {
        one_more_is_safe(forecast, orders_of(promises), promise.order)
      }

      promises.push(promise)
    }
  }

  promises
}

spec fn orders_of(promises: [Promise]) -> [Order] {
  promises.map(promise => promise.order).filter(order => order.trees > 0)
}

spec fn is_safe(forecast: Forecast, promised: [Order]) -> Bool {
  every taken: List<Order> {
    if are_at_most(taken, promised) { hurts_nobody(forecast, taken) }
  }
}

// `Forecast.project` claims `is_outlook_of`, so this covers what it gives for both lists of orders.
spec fn hurts_nobody(forecast: Forecast, added: [Order]) -> Bool {
  every before: List<Season> {
    every after: List<Season> {
      if is_outlook_of(forecast, forecast.farm.orders, before)
          and is_outlook_of(forecast, forecast.farm.orders + added, after) {
        is_harmless(before, after)
      }
    }
  }
}

// `after` has the same orders and then some more. The first get no fewer trees in any season, and
// the rest are filled in full.
spec fn is_harmless(before: [Season], after: [Season]) -> Bool {
  after.size == before.size
    and every ahead, season in before { keeps(season.fills, after[ahead].fills) }
}

spec fn keeps(before: [Fill], after: [Fill]) -> Bool {
  after.size >= before.size and every at, fill in after {
    if at < before.size {
      fill.order == before[at].order and fill.trees >= before[at].trees
    } else {
      fill.trees == fill.order.trees
    }
  }
}

// Labels the trees that each promise gets once all of them are made. Those can differ from what it
// would get alone, since a later promise may be for an earlier season.
pub fn labels_of(forecast: Forecast, stocks: [Stock], promises: [Promise]) -> List<Labels> {
  seasons = forecast.project(recorded(forecast, promises))
  var labeled = List.filled(promises.size, Labels {})
  for at, promise in promises {
    season = seasons[promise.season - forecast.farm.blocks.season]
    earlier = recorded(forecast, promises[..at])
    for lot in outlook.lots_for(forecast.farm, season, earlier, promise.order) {
      labeled[at].add(lot, forecast.rates, stocks, promise.season)
    }
  }

  labeled
}

// Returns the orders that orders.csv would have, with these promises added at its end.
fn recorded(forecast: Forecast, promises: [Promise]) -> List<Order> {
  forecast.farm.orders + promises.map(promise => promise.order).filter(order => order.trees > 0)
}

// Both trials have the standing orders and the earlier promises, and `padded` has the margin too.
fn decide(exact: Trial, padded: Trial, request: Request, season: Int) -> Promise {
  claim result.order
    == Order { ..request.order, trees: result.order.trees, first: season, last: season }
  claim result.order.trees == 0 or request.least <= result.order.trees <= request.order.trees
  claim if result.order.trees > 0 { passes(exact, padded, result.order) }
  claim if result.order.trees > 0 and exact.margin == 0 {
    can_follow(exact.forecast, exact.booked, result.order)
  }

  // It's only refused one more tree if that wouldn't pass, or if the least is more than would.
  claim if result.limit is some(:below_least(spare)) {
    result.order.trees == 0
      and spare < request.least
      and not passes(exact, padded, result.order.for_trees(spare + 1))
  } else {
    result.order.trees == request.order.trees
      or not passes(exact, padded, result.order.for_trees(result.order.trees + 1))
  }

  wanted = Order { ..request.order, first: season, last: season }
  spare = most_that_pass(wanted.trees, trees => passes(exact, padded, wanted.for_trees(trees)))
  limit: Limit? = if spare == wanted.trees {
    none
  } else if 0 < spare < request.least {
    :below_least(spare)
  } else {
    exact.objection(wanted.for_trees(spare + 1)) else :margin
  }

  trees = if spare < request.least { 0 } else { spare }
  Promise { order: wanted.for_trees(trees), season, asked: wanted.trees, limit }
}

fn passes(exact: Trial, padded: Trial, order: Order) -> Bool {
  claim result
    == (exact.objection(order) is none and if padded.margin > 0 { padded.objection(order) is none })
  claim if result and exact.margin == 0 { can_follow(exact.forecast, exact.booked, order) }

  (padded.margin == 0 or padded.objection(order) is none) and exact.objection(order) is none
}

// A smaller promise never leaves a lot with fewer trees, so every count below one that passes does
// too, and the search can halve its range.
fn most_that_pass(asked: Size, is_passing: fn(Size) -> Bool) -> Size {
  claim result <= asked and (result == 0 or is_passing(result))
  claim result == asked or not is_passing(result + 1)

  if is_passing(asked) { return asked }
  var passing = 0, failing = asked
  while failing - passing > 1 {
    middle = (passing + failing) / 2
    if is_passing(middle) { passing = middle } else { failing = middle }
  }

  passing
}

// Tries one more order after those that are booked, with all of them larger by a margin.
type Trial { forecast: read Forecast, margin: Margin, booked: List<Order>, before: List<Season> }
  claim is_outlook_of(@forecast, @booked, @before)

fn Trial.new(forecast: Forecast, booked: [Order], margin: Margin) -> Trial {
  claim identical(result.forecast, forecast) and result.margin == margin
  claim result.booked.size == booked.size
    and every at, order in booked { is_enlarged(result.booked[at], order, margin) }

  larger = booked.map(order => enlarged(order, margin))
  Trial { forecast, margin, before: forecast.project(larger), booked: larger }
}

fn enlarged(order: Order, margin: Margin) -> Order {
  claim is_enlarged(result, order, margin)

  order.for_trees((order.trees * (100 + margin)).ceil_div(100))
}

// It's the same order, larger by the margin and rounded up.
spec fn is_enlarged(larger: Order, order: Order, margin: Int) -> Bool {
  larger == Order { ..order, trees: larger.trees }
    and 0 <= 100 * larger.trees - order.trees * (100 + margin) < 100
}

// Returns none if the order would be filled in full, and nobody would get fewer trees.
fn Trial.objection(self, order: Order) -> Limit? {
  claim (result is none)
    == is_harmless(@before, @forecast.project(@booked + [enlarged(order, @margin)]))

  after = @forecast.project(@booked + [enlarged(order, @margin)])

  // The new order comes last, so each of the others has the same position before and after.
  prove every ahead, season in @before {
    outlook.starts_alike(season.fills, after[ahead].fills)
  } by {
    outlook.more_orders_come_last(
      @forecast,
      @booked,
      [enlarged(order, @margin)],
      @before,
      after,
      ahead,
    )
  }

  for ahead, season in @before {
    if after[ahead].fills[season.fills.size..].any(fill => fill.short() > 0) {
      return :too_few_trees
    }
  }

  for ahead, season in @before {
    for at, fill in season.fills {
      if after[ahead].fills[at].trees < fill.trees { return :hurts(fill.order.buyer, season.year) }
    }
  }

  none
}
