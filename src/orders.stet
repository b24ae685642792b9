// The buyers' standing orders.

import csv
import ./blocks { Blocks }
import ./grading { Grade, Grades, Sizes }
import ./sheet { BadRow, Name }
import ./units { Count, Year }

pub data Order {
  buyer: Text,
  species: Size,
  size: Size,
  grade: Grade,  // The worst that the buyer accepts.
  trees: Count,  // In each season.
  first: Year?,
  last: Year?,
}

pub fn Order.is_due(self, season: Int) -> Bool {
  (@first else season) <= season <= (@last else season)
}

data OrderRow {
  buyer: Name,
  species: Name,
  size: Name,
  grade: Name,
  trees: Count,
  first: Year?,
  last: Year?,
}

OrderRow is csv.Csv

pub fn read(text: Str, blocks: Blocks, grades: Grades, sizes: Sizes) -> List<Order> {
  var orders = List<Order>()
  sheet.each_row<OrderRow>("orders.csv", text, (row, _) => {
    species = blocks.find_species(row.species)
      else fail BadRow { reason: "the species \"{row.species}\" isn't in plantings.csv" }
    size = sizes.find(row.size)
      else fail BadRow { reason: "the size \"{row.size}\" isn't in sizes.csv" }
    grade = grades.find(row.grade)
      else fail BadRow { reason: "\"{row.grade}\" isn't a saleable grade in grades.csv" }
    if row.first is some(first) and row.last is some(last) and last < first {
      fail BadRow { reason: "the last season is before the first" }
    }

    orders.push(Order {
      buyer: row.buyer,
      species,
      size,
      grade,
      trees: row.trees,
      first: row.first,
      last: row.last,
    })
  })

  orders
}
