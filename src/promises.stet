// Works out how many trees each request can be promised, without leaving anyone else with fewer.

import ./orders { Order, Request }
import ./outlook { Forecast, Season }

// Why a request wasn't promised all that it asked for.
pub type Limit = below_least(spare: Size) | too_few_trees | hurts(buyer: Text, season: Int)

// The answer to one request in one season.
pub data Promise {
  order: Order,  // For the trees promised, in that season alone.
  season: Int,
  asked: Size,
  limit: Limit?,
}

pub fn answer(forecast: Forecast, requests: [Request]) -> List<Promise> {
  var book = Book(forecast, forecast.farm.orders), promises = List<Promise>()
  for request in requests {
    for ahead in 0..forecast.prospects.size {
      season = forecast.farm.blocks.season + ahead
      if not request.order.is_due(season) { continue }
      wanted = Order { ..request.order, first: season, last: season }
      promise = decide(forecast, book, wanted, season, request.least)
      if promise.order.trees > 0 { book = book.adding(forecast, promise.order) }
      promises.push(promise)
    }
  }

  promises
}

fn decide(forecast: Forecast, book: Book, wanted: Order, season: Int, least: Size) -> Promise {
  spare = most_that_pass(forecast, book, wanted)
  limit: Limit? = if spare == wanted.trees {
    none
  } else if 0 < spare < least {
    :below_least(spare)
  } else {
    book.objection(forecast, wanted.for_trees(spare + 1))
  }

  trees = if spare < least { 0 } else { spare }
  Promise { order: wanted.for_trees(trees), season, asked: wanted.trees, limit }
}

// A smaller promise never leaves a lot with fewer trees, so every count below one that passes does
// too, and the search can halve its range.
fn most_that_pass(forecast: Forecast, book: Book, wanted: Order) -> Size {
  if book.objection(forecast, wanted) is none { return wanted.trees }
  var passing = 0, failing = wanted.trees
  while failing - passing > 1 {
    middle = (passing + failing) / 2
    if book.objection(forecast, wanted.for_trees(middle)) is none {
      passing = middle
    } else {
      failing = middle
    }
  }

  passing
}

// The standing orders and the promises so far, and how they're filled.
type Book { orders: List<Order>, seasons: List<Season> }

fn Book.new(forecast: Forecast, take orders: List<Order>) -> Book {
  Book { seasons: forecast.project(orders), orders }
}

fn Book.adding(self, forecast: Forecast, order: Order) -> Book {
  Book(forecast, copy @orders + [order])
}

// Returns none if the order would be filled in full, and nobody in the book would get fewer trees.
fn Book.objection(self, forecast: Forecast, order: Order) -> Limit? {
  after = @adding(forecast, order).seasons
  for ahead, season in @seasons {
    if after[ahead].fills[season.fills.size..].any(fill => fill.short() > 0) {
      return :too_few_trees
    }
  }

  for ahead, season in @seasons {
    for at, fill in season.fills {
      if after[ahead].fills[at].trees < fill.trees { return :hurts(fill.order.buyer, season.year) }
    }
  }

  none
}
