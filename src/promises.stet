// Works out how many trees each request can be promised, without leaving anyone else with fewer.

import ./lots { Lot }
import ./orders { Order, Request }
import ./outlook { Forecast, Season }

pub type Margin = Int where 0 <= it <= 100  // In percent.

// Why a request wasn't promised all that it asked for.
pub type Limit = below_least(spare: Size) | too_few_trees | hurts(buyer: Text, season: Int) | margin

// The answer to one request in one season.
pub data Promise {
  order: Order,  // For the trees promised, in that season alone.
  season: Int,
  asked: Size,
  limit: Limit?,
}

pub fn answer(forecast: Forecast, requests: [Request], margin: Margin) -> List<Promise> {
  var promises = List<Promise>()
  for request in requests {
    for ahead in 0..forecast.prospects.size {
      season = forecast.farm.blocks.season + ahead
      if not request.order.is_due(season) { continue }
      promises.push(decide(forecast, recorded(forecast, promises), request, season, margin))
    }
  }

  promises
}

// Returns the trees that each promise gets once all of them are made. That can differ from what it
// would get alone, since a later promise may be for an earlier season.
pub fn lots_of(forecast: Forecast, promises: [Promise]) -> List<List<Lot>> {
  seasons = forecast.project(recorded(forecast, promises))
  List.filled_by(promises.size, at => {
    season = seasons[promises[at].season - forecast.farm.blocks.season]
    outlook.lots_for(forecast.farm, season, recorded(forecast, promises[..at]), promises[at].order)
  })
}

// Returns the orders that orders.csv would have, with these promises added at its end.
fn recorded(forecast: Forecast, promises: [Promise]) -> List<Order> {
  forecast.farm.orders + promises.map(promise => promise.order).filter(order => order.trees > 0)
}

// `booked` has the standing orders, and then the earlier promises.
fn decide(
  forecast: Forecast,
  booked: [Order],
  request: Request,
  season: Int,
  margin: Margin,
) -> Promise {
  wanted = Order { ..request.order, first: season, last: season }
  exact = Trial(forecast, booked, 0)
  padded = Trial(forecast, booked, margin)
  spare = most_that_pass(wanted.trees, trees => {
    order = wanted.for_trees(trees)
    padded.objection(order) is none and (margin == 0 or exact.objection(order) is none)
  })

  limit: Limit? = if spare == wanted.trees {
    none
  } else if 0 < spare < request.least {
    :below_least(spare)
  } else {
    exact.objection(wanted.for_trees(spare + 1)) else :margin
  }

  trees = if spare < request.least { 0 } else { spare }
  Promise { order: wanted.for_trees(trees), season, asked: wanted.trees, limit }
}

// A smaller promise never leaves a lot with fewer trees, so every count below one that passes does
// too, and the search can halve its range.
fn most_that_pass(asked: Size, passes: fn(Size) -> Bool) -> Size {
  if passes(asked) { return asked }
  var passing = 0, failing = asked
  while failing - passing > 1 {
    middle = (passing + failing) / 2
    if passes(middle) { passing = middle } else { failing = middle }
  }

  passing
}

// Tries one more order after those that are booked, with all of them larger by a margin.
type Trial { forecast: read Forecast, margin: Margin, booked: List<Order>, before: List<Season> }

fn Trial.new(forecast: Forecast, booked: [Order], margin: Margin) -> Trial {
  larger = booked.map(order => enlarged(order, margin))
  Trial { forecast, margin, before: forecast.project(larger), booked: larger }
}

fn enlarged(order: Order, margin: Margin) -> Order {
  order.for_trees((order.trees * (100 + margin)).ceil_div(100))
}

// Returns none if the order would be filled in full, and nobody would get fewer trees.
fn Trial.objection(self, order: Order) -> Limit? {
  after = @forecast.project(@booked + [enlarged(order, @margin)])
  for ahead, season in @before {
    if after[ahead].fills[season.fills.size..].any(fill => fill.short() > 0) {
      return :too_few_trees
    }
  }

  for ahead, season in @before {
    for at, fill in season.fills {
      if after[ahead].fills[at].trees < fill.trees { return :hurts(fill.order.buyer, season.year) }
    }
  }

  none
}
