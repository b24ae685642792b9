// The buyers' standing orders.

import csv
import ./blocks { Blocks }
import ./grading { Grade, Grades, Sizes }
import ./sheet { BadRow, Name }
import ./units { Count, Year }

// Its ranges are wider than a file's, to fit a promise with a margin, or in a season after 9999.
pub data Order {
  buyer: Text,
  species: Size,
  size: Size,
  grade: Grade,  // The worst that the buyer accepts.
  trees: Size,   // In each season.
  first: Int?,
  last: Int?,
}

pub fn Order.is_due(self, season: Int) -> Bool {
  (@first else season) <= season <= (@last else season)
}

pub fn Order.is_due_after(self, season: Int) -> Bool {
  not (@last is some(last) and last <= season)
}

pub fn Order.for_trees(self, trees: Size) -> Order { Order { ..self, trees } }

pub data OrderRow {
  buyer: Name,
  species: Name,
  size: Name,
  grade: Name,
  trees: Count,
  first: Year?,
  last: Year?,
}

OrderRow is csv.Csv

pub fn read(text: Str, blocks: Blocks, grades: Grades, sizes: Sizes) -> List<Order> {
  var orders = List<Order>()
  sheet.each_row<OrderRow>("orders.csv", text, (row, _) => {
    orders.push(order_of(row, blocks, grades, sizes))
  })

  orders
}

// Checks a row against the farm's species, grades and sizes.
pub fn order_of(row: OrderRow, blocks: Blocks, grades: Grades, sizes: Sizes) -> Order {
  species = blocks.find_species(row.species)
    else fail BadRow { reason: "the species \"{row.species}\" isn't in plantings.csv" }
  size = sizes.find(row.size)
    else fail BadRow { reason: "the size \"{row.size}\" isn't in sizes.csv" }
  grade = grades.find(row.grade)
    else fail BadRow { reason: "\"{row.grade}\" isn't a saleable grade in grades.csv" }
  if row.first is some(first) and row.last is some(last) and last < first {
    fail BadRow { reason: "the last season is before the first" }
  }

  Order {
    buyer: row.buyer,
    species,
    size,
    grade,
    trees: row.trees,
    first: row.first,
    last: row.last,
  }
}
