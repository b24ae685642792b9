// What buyers are asking for, on top of the standing orders.

import csv
import ./farm { Farm }
import ./orders { Order, OrderRow }
import ./sheet { BadRow, Name }
import ./units { Count, Year }

pub data Request {
  order: Order,
  least: Count,  // The fewest trees that the buyer would take in a season.
} where least <= order.trees

data RequestRow {
  buyer: Name,
  species: Name,
  size: Name,
  grade: Name,
  trees: Count,
  first: Year?,
  last: Year?,
  least: Count?,
}

RequestRow is csv.Csv

// The outlook has this many seasons.
pub fn read(file: Str, text: Str, farm: Farm, seasons: Size) -> List<Request> {
  start = farm.blocks.season
  end = start + seasons - 1
  var requests = List<Request>()
  sheet.each_row<RequestRow>(file, text, (row, _) => {
    RequestRow { buyer, species, size, grade, trees, first, last, .. } = row
    order_row = OrderRow { buyer, species, size, grade, trees, first, last }
    order = orders.order_of(order_row, farm.blocks, farm.grades, farm.sizes)
    least = row.least else 0
    if least > trees {
      fail BadRow { reason: "\"least\" can't be more than \"trees\"" }
    }

    for year in [first else start, last else start] {
      if year < start or year > end {
        fail BadRow { reason: "{year} is outside the outlook's seasons, {start} to {end}" }
      }
    }

    requests.push(Request { order, least })
  })

  requests
}
