import ./fixtures { Bit, DrawnLot, Few, Rows, assumed_rates, fir, requests_header }
import ./lots { Lot }
import ./rates { Loss }

// The outlook runs from 2027 to 2029. Blocks 0 and 1 are fir, and grow by 1 and by 0.5 a year.
fn answers(
  stock: [Lot],
  standing: Str,
  asking: Str,
  loss: Loss = 0,
  margin: Margin = 0,
) -> List<Promise> {
  farm = Rows { plantings: "A,Fir,2020,9,\nB,Fir,2020,9,", orders: standing }.farm()
  asked = requests.read("requests.csv", "{requests_header}\n{asking}", farm, 3)
  rates = [assumed_rates(1, loss), assumed_rates(0.5, loss)]
  answer(Forecast(farm, rates, stock, 3), asked, margin)
}

fn outcomes(promises: [Promise]) -> List<(Int, Limit?)> {
  promises.map(promise => (Int(promise.order.trees), promise.limit))
}

test "a promise leaves later orders enough trees to cover their losses" {
  promises =
    answers([fir(100, 6)], "Lot,Fir,7-8,No. 1,45,2028,2028", "Ann,Fir,6-7,No. 1,99,,2027,", 10)
  expect outcomes(promises) == [(50, :hurts("Lot", 2028))]
}

test "an order that's already short only protects the trees that it gets" {
  stock = [fir(400, 6), fir(300, 6, 1)]
  asking = "Ann,Fir,6-7,Premium,50,,2027,\nBo,Fir,6-7,No. 1,400,,2027,"
  expect outcomes(answers(stock, "Inn,Fir,7-8,Premium,450,2028,2028", asking))
    == [(0, :hurts("Inn", 2028)), (300, :hurts("Inn", 2028))]
}

test "trees that a least refuses are left for later requests" {
  asking = "Ann,Fir,6-7,No. 1,90,,2027,81\nBo,Fir,6-7,No. 1,90,,2027,80\nCy,Fir,6-7,No. 1,9,,2027,5"
  expect outcomes(answers([fir(80, 6)], "", asking))
    == [(0, :below_least(80)), (80, :too_few_trees), (0, :too_few_trees)]
}

test "a request for no trees has all that it asked for" {
  expect outcomes(answers([], "", "Ann,Fir,6-7,No. 1,0,,2027,")) == [(0, none)]
}

test "a margin can take an order above the largest count that a file may have" {
  stock = [fir(1_000_000_000, 6), fir(1_000_000_000, 6.5), fir(1_000_000_000, 6.75)]
  promises = answers(
    stock,
    "Lot,Fir,6-7,No. 1,1000000000,,2027",
    "Ann,Fir,6-7,No. 1,1000000000,,2027,",
    margin: 100,
  )
  expect outcomes(promises) == [(500_000_000, :margin)]
}

type Ahead = Int where 0 <= it <= 2
data DrawnOrder { size: Bit, grade: Bit, trees: Few, from: Ahead, to: Ahead, least: Few }
type DrawnOrders = List<DrawnOrder> where it.size <= 4

data Drawn {
  lots: [DrawnLot; 8],
  standing: DrawnOrders,
  asking: DrawnOrders,
  loss: Loss,
  margin: Margin,
}

// Every lot is of a grade that's ordered, and none has outgrown the sizes, so buyers often compete.
fn Drawn.stock(self) -> List<Lot> {
  @lots.sorted_by(drawn => drawn.block).map(drawn => {
    lot = drawn.to_lot()
    Lot { ..lot, grade: lot.grade % 2, height: min(lot.height, 7.75), trees: 2 * lot.trees }
  })
}

fn DrawnOrder.line(self, buyer: Str, trees: Int, from: Int, to: Int) -> Text {
  product = "Fir,{["6-7", "7-8"][@size]},{["Premium", "No. 1"][@grade]}"
  "{buyer},{product},{trees},{2027 + min(from, to)},{2027 + max(from, to)}"
}

fn Drawn.answers(self) -> List<Promise> {
  var standing = "", asking = ""
  for at, order in @standing {
    standing += order.line("O{at}", order.trees, order.from, order.to) + "\n"
  }

  for at, order in @asking {
    asking += order.line("R{at}", order.trees, order.from, order.to)
      + ",{min(order.least, order.trees)}\n"
  }

  answers(@stock(), standing, asking, @loss, @margin)
}

// A line of orders.csv for one season.
data Sale { buyer: Text, order: DrawnOrder, ahead: Int, trees: Int }

fn sales_of(prefix: Str, drawn_orders: [DrawnOrder]) -> List<Sale> {
  var sales = List<Sale>()
  for at, order in drawn_orders {
    for ahead in min(order.from, order.to)..=max(order.from, order.to) {
      sales.push(Sale { buyer: "{prefix}{at}", order, ahead, trees: order.trees })
    }
  }

  sales
}

// Writes orders.csv and runs the outlook afresh, as the grower would. Returns what each sale gets.
fn Drawn.rerun(self, sales: [Sale]) -> List<Int> {
  lines = sales.map(sale => sale.order.line(sale.buyer, sale.trees, sale.ahead, sale.ahead))
  farm = Rows { plantings: "A,Fir,2020,9,\nB,Fir,2020,9,", orders: lines.join("\n") }.farm()
  rates = [assumed_rates(1, @loss), assumed_rates(0.5, @loss)]
  seasons = Forecast(farm, rates, @stock(), 3).project(farm.orders)
  sales.map(sale => {
    fill = seasons[sale.ahead].fills.first_where(fill => fill.order.buyer == sale.buyer)
    Int(fill?.trees else panic("it's due"))
  })
}

fn Drawn.fault(self, sales: [Sale], extra: Sale) -> Limit? {
  before = @rerun(sales)
  after = @rerun(sales + [extra])
  if after[sales.size] < extra.trees { return :too_few_trees }
  hurt = List.filled_by(sales.size, at => at).filter(at => after[at] < before[at])
  first = try hurt.min_by(at => (sales[at].ahead, at))
  :hurts(sales[first].buyer, 2027 + sales[first].ahead)
}

fn Drawn.passes(self, sales: [Sale], extra: Sale) -> Bool {
  @fault(sales, extra) is none and @fault(sales.map(sale => @padded(sale)), @padded(extra)) is none
}

fn Drawn.padded(self, sale: Sale) -> Sale {
  Sale { ..sale, trees: sale.trees + (sale.trees * @margin + 99) / 100 }
}

test "the answers match a model that tries every count by editing the orders" (drawn: Drawn) {
  var sales = sales_of("O", drawn.standing), expected = List<(Int, Limit?)>()
  for wanted in sales_of("R", drawn.asking) {
    var spare = wanted.trees
    while not drawn.passes(sales, Sale { ..wanted, trees: spare }) { spare -= 1 }
    trees = if spare < min(wanted.order.least, wanted.trees) { 0 } else { spare }
    var limit: Limit? = drawn.fault(sales, Sale { ..wanted, trees: trees + 1 }) else :margin
    if trees < spare { limit = :below_least(spare) }
    if trees == wanted.trees { limit = none }
    expected.push((trees, limit))
    sales.push(Sale { ..wanted, trees })
  }

  expect outcomes(drawn.answers()) == expected
}

test "recorded promises are filled and hurt no order, even if buyers take fewer" (
  drawn: Drawn,
  declined: [Few; 12],
) {
  standing = sales_of("O", drawn.standing)
  promises = drawn.answers()
  takes_all = each(true, false)
  var taken = sales_of("R", drawn.asking)
  for at, edit sale in taken {
    sale.trees = max(promises[at].order.trees - if takes_all { 0 } else { declined[at] }, 0)
  }

  after = drawn.rerun(standing + taken)
  for at, trees in drawn.rerun(standing) { expect after[at] >= trees }
  expect after[standing.size..] == taken.map(sale => sale.trees)
}
