import ./fixtures { Rows }

// The outlook runs from 2027 to 2029.
fn read_rows(rows: Str, last_column: Str = "least") -> List<Request> {
  text = "buyer,species,size,grade,trees,first,last,{last_column}\n{rows}"
  read("asks.csv", text, Rows {}.farm(), 3)
}

test "a request is an order with a least, which may be blank" {
  order = Rows { orders: "Ann,Fir,7-8,No. 1,10,2027,2029" }.farm().orders[0]
  expect read_rows("Ann,Fir,7-8,No. 1,10,2027,2029,10") == [Request { order, least: 10 }]
  expect read_rows("Ann,Fir,7-8,No. 1,10,2027,2029,") == [Request { order, least: 0 }]
  expect read_rows("", "fewest") fails sheet.Mistake { line: 1, .. }
}

fn request_mistake(row: Str) -> Text {
  _ = read_rows("Ann,Fir,6-7,No. 1,10,,,\n{row}") catch e { return "{e}" }
  "none"
}

test "a request has the rules of an order" {
  row = each("Bo,Fur,6-7,No. 1,10,,", "Bo,Fir,6-7,cull,10,,", "Bo,Fir,6-7,No. 1,10,2028,2027")
  expect request_mistake("{row},") == "asks.csv, line 3: {orders.mistake(row)}"
}

test "a request's least can't be above its trees" {
  expect request_mistake("Bo,Fir,6-7,No. 1,10,,,11")
    == `asks.csv, line 3: "least" can't be more than "trees"`
}

test "a request's seasons have to be in the outlook" {
  year = each(2026, 2030)
  expect request_mistake("Bo,Fir,6-7,No. 1,10,{each("{year},", ",{year}")},")
    == "asks.csv, line 3: {year} is outside the outlook's seasons, 2027 to 2029"
}
