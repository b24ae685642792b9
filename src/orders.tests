import ./fixtures { Rows }

fn seasons_due(first_and_last: Str) -> List<Int> {
  farm = Rows { orders: "Ann,fir,6-7,no. 1,10,{first_and_last}" }.farm()
  [2027, 2028, 2029].filter(season => farm.orders[0].is_due(season))
}

test "an order stands from its first season through its last, and a blank leaves that end open" {
  expect seasons_due(",") == [2027, 2028, 2029]
  expect seasons_due("2028,") == [2028, 2029]
  expect seasons_due(",2028") == [2027, 2028]
  expect seasons_due("2028,2028") == [2028]
  expect seasons_due("2020,2026").is_empty()
}

fn mistake(rows: Str) -> Text {
  _ = Rows { orders: rows }.farm() catch e { return e.reason }
  "none"
}

test "an order for something that the farm doesn't sell is refused" {
  expect mistake("Ann,Fur,6-7,No. 1,10,,") == `the species "Fur" isn't in plantings.csv`
  expect mistake("Ann,Fir,6-8,No. 1,10,,") == `the size "6-8" isn't in sizes.csv`
  expect mistake("Ann,Fir,6-7,cull,10,,") == `"cull" isn't a saleable grade in grades.csv`
  expect mistake("Ann,Fir,6-7,No. 1,10,2028,2027") == "the last season is before the first"
}

// The outlook runs from 2027 to 2029.
fn requests(rows: Str, last_column: Str = "least") -> List<Request> {
  text = "buyer,species,size,grade,trees,first,last,{last_column}\n{rows}"
  read_requests("asks.csv", text, Rows {}.farm(), 3)
}

test "a request is an order with a least, which may be blank" {
  order = Rows { orders: "Ann,Fir,7-8,No. 1,10,2027,2029" }.farm().orders[0]
  expect requests("Ann,Fir,7-8,No. 1,10,2027,2029,10") == [Request { order, least: 10 }]
  expect requests("Ann,Fir,7-8,No. 1,10,2027,2029,") == [Request { order, least: 0 }]
  expect requests("", "fewest") fails sheet.Mistake { line: 1, .. }
}

fn request_mistake(row: Str) -> Text {
  _ = requests("Ann,Fir,6-7,No. 1,10,,,\n{row}") catch e { return "{e}" }
  "none"
}

test "a request has the rules of an order" {
  row = each("Bo,Fur,6-7,No. 1,10,,", "Bo,Fir,6-7,cull,10,,", "Bo,Fir,6-7,No. 1,10,2028,2027")
  expect request_mistake("{row},") == "asks.csv, line 3: {mistake(row)}"
}

test "a request's least can't be above its trees" {
  expect request_mistake("Bo,Fir,6-7,No. 1,10,,,11")
    == `asks.csv, line 3: "least" can't be more than "trees"`
}

test "a request's seasons have to be in the outlook" {
  year = each(2026, 2030)
  expect request_mistake("Bo,Fir,6-7,No. 1,10,{each("{year},", ",{year}")},")
    == "asks.csv, line 3: {year} is outside the outlook's seasons, 2027 to 2029"
}
