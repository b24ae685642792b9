import ./fixtures { Bit, DrawnLot, Few, Rows, assumed_rates, fir }
import ./rates { Loss }

// Block 0 is fir and block 1 is pine. Both grow by 0.5 a year.
fn three_seasons(orders: Str, stock: [Lot], loss: Loss = 0) -> List<Season> {
  farm = Rows { plantings: "A,Fir,2020,9,\nB,Pine,2020,9,", orders }.farm()
  Forecast(farm, List.filled(2, assumed_rates(0.5, loss)), stock, 3).project(farm.orders)
}

fn filled(seasons: [Season]) -> List<List<Size>> {
  seasons.map(season => season.fills.map(fill => fill.trees))
}

test "trees sold at one size don't grow into the next" {
  orders = "Ann,Fir,6-7,Premium,70,,2027\nBo,Fir,7-8,Premium,100,2028,"
  expect filled(three_seasons(orders, [fir(100, 6.5)])) == [[70], [30], [0]]
  expect filled(three_seasons(orders, [fir(100, 6.5)], loss: 10)) == [[70], [27], [0]]
}

test "trees grow into a size and out of it" {
  orders = "Ann,Fir,6-7,Premium,10,,\nBo,Fir,7-8,Premium,10,,"
  expect filled(three_seasons(orders, [fir(100, 5), fir(100, 7.5)])) == [[0, 10], [0, 0], [10, 0]]
}

test "a buyer gets the worst grade that they accept, and then the tallest" {
  stock = [fir(10, 6.9), fir(10, 6.1, 1), fir(10, 6.5, 1), fir(10, 6.5, 2)]
  unsold = three_seasons("Ann,Fir,6-7,No. 1,15,,", stock)[0].unsold
  expect unsold.map(lot => lot.trees) == [10, 5, 0, 10]
}

test "the orders that are listed last go short" {
  orders = "Ann,Fir,6-7,No. 2,8,,\nBo,Fir,6-7,Premium,8,,"
  expect filled(three_seasons(orders, [fir(10, 6), fir(50, 6, 3)]))[0] == [8, 2]
}

test "a sale doesn't move a rounded death onto other trees of its block" {
  orders = "Shop,Fir,7-8,No. 1,{each(0..=11)},,2027\nLot,Fir,7-8,No. 1,9,2028,2028"
  seasons = three_seasons(orders, [fir(11, 7.5), fir(9, 6.5, 1)], loss: 4.76)
  expect filled(seasons)[1] == [9]
}

type SaleGrade = Int where 0 <= it <= 2
data DrawnOrder { species: Bit, size: Bit, grade: SaleGrade, trees: Few, delay: Bit }

fn project_drawn(
  drawn_lots: [DrawnLot],
  drawn_orders: [DrawnOrder],
  loss: Loss = 0,
) -> List<Season> {
  stock = drawn_lots.map(lot => lot.to_lot())
  lines = drawn_orders.map(order => {
    product = "{["Fir", "Pine"][order.species]},{["6-7", "7-8"][order.size]}"
    grade = ["Premium", "No. 1", "No. 2"][order.grade]
    "Ann,{product},{grade},{order.trees},{2027 + order.delay},"
  })

  three_seasons(lines.join("\n"), stock, loss)
}

data ModelTree { lot: Int, species: Int, grade: Int, quarters: Int }

test "the outlook matches a model that sells one tree at a time" (
  drawn_lots: List<DrawnLot>,
  drawn_orders: List<DrawnOrder>,
) {
  var field = List<ModelTree>()
  for at, lot in drawn_lots {
    field.grow_by(lot.trees, ModelTree {
      lot: at,
      species: lot.block,
      grade: lot.grade,
      quarters: lot.height,
    })
  }

  for ahead, season in project_drawn(drawn_lots, drawn_orders) {
    var expected = List<Int>()
    for order in drawn_orders.filter(order => order.delay <= ahead) {
      before = field.size
      for _ in 0..order.trees {
        suitable = field.filter(
          tree => tree.species == order.species
            and tree.quarters / 4 == 6 + order.size
            and tree.grade <= order.grade
        )
        chosen = suitable.min_by(tree => (-tree.grade, -tree.quarters, tree.lot)) else break
        _ = field.remove(field.find(chosen) else panic("it came from the field"))
      }

      expected.push(before - field.size)
    }

    expect season.fills.map(fill => Int(fill.trees)) == expected
    for at, lot in season.unsold { expect lot.trees == field.count(tree => tree.lot == at) }
    for edit tree in field { tree.quarters += 2 }
  }
}

test "listing the orders differently can't lessen a season's shortage" (
  drawn_lots: List<DrawnLot>,
  drawn_orders: List<DrawnOrder>,
) {
  as_listed = project_drawn(drawn_lots, drawn_orders)[0]
  fussiest_first = project_drawn(drawn_lots, drawn_orders.sorted_by(order => order.grade))[0]
  expect as_listed.fills.sum(fill => fill.short()) == fussiest_first.fills.sum(fill => fill.short())
}

test "a lot that sells nothing loses what it would with no orders at all" (
  drawn_lots: List<DrawnLot>,
  drawn_orders: List<DrawnOrder>,
  loss: Loss,
) {
  seasons = project_drawn(drawn_lots, drawn_orders, loss)
  var uncut = copy seasons[0].standing
  for ahead, season in seasons {
    for at, lot in season.standing {
      if seasons[..ahead].all(earlier => earlier.unsold[at] == earlier.standing[at]) {
        expect lot == uncut[at]
      }
    }

    lots.pass_year(edit uncut, List.filled(2, assumed_rates(0.5, loss)))
  }
}
