import ./fixtures { Rows }

fn seasons_due(first_and_last: Str) -> List<Int> {
  farm = Rows { orders: "Ann,fir,6-7,no. 1,10,{first_and_last}" }.farm()
  [2027, 2028, 2029].filter(season => farm.orders[0].is_due(season))
}

test "an order stands from its first season through its last, and a blank leaves that end open" {
  expect seasons_due(",") == [2027, 2028, 2029]
  expect seasons_due("2028,") == [2028, 2029]
  expect seasons_due(",2028") == [2027, 2028]
  expect seasons_due("2028,2028") == [2028]
  expect seasons_due("2020,2026").is_empty()
}

pub fn mistake(rows: Str) -> Text {
  _ = Rows { orders: rows }.farm() catch e { return e.reason }
  "none"
}

test "an order for something that the farm doesn't sell is refused" {
  expect mistake("Ann,Fur,6-7,No. 1,10,,") == `the species "Fur" isn't in plantings.csv`
  expect mistake("Ann,Fir,6-8,No. 1,10,,") == `the size "6-8" isn't in sizes.csv`
  expect mistake("Ann,Fir,6-7,cull,10,,") == `"cull" isn't a saleable grade in grades.csv`
  expect mistake("Ann,Fir,6-7,No. 1,10,2028,2027") == "the last season is before the first"
}
