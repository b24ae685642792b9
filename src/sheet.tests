import ./units { Height, Year }

data Row { block: Name, year: Year, height: Height? }
Row is csv.Csv

// Returns the rows that were read, or the mistake.
fn outcome(text: Str) -> Text {
  var rows = List<Text>()
  each_row<Row>("a.csv", text, (row, line) => {
    if row.block == "Bog" { fail BadRow { reason: "too wet" } }
    rows.push("{line} {row.block} {row.year}")
  }) catch e {
    return "{e}"
  }

  rows.join("|")
}

test "reads what a spreadsheet exports" {
  expect outcome("\u{feff}Year, Block ,height,note\r\n2020, A ,,x\r\n,,,\r\n\r\n2021,\"B, C\",1.5,")
    == "2 A 2020|5 B, C 2021"
}

test "other columns may have no name, but not the same one" {
  expect outcome("block,,year,height,\nA,x,2020,1,y") == "2 A 2020"
  expect outcome("block,note,year,height,note") == "a.csv, line 1: two columns have the same name"
}

test "every column has to be there" {
  expect outcome("block,year,hieght\n") == `a.csv, line 1: there's no column called "height"`
  expect outcome("") == `a.csv, line 1: there's no column called "block"`
}

test "a mistake in the header names its line, even after blank ones" {
  expect outcome("\n\nblock,year,hieght\n") == `a.csv, line 3: there's no column called "height"`
  expect outcome("\nblock,year,height,{each("year", " Year")}\n")
    == "a.csv, line 2: two columns have the same name"
}

test "a mistake names its file and line" {
  start = "block,year,height\nA,2020,1\n"
  expect outcome(start + "Bog,2020,1") == "a.csv, line 3: too wet"
  expect outcome(start + "\n\"B\nC\",2020,1\nBog,2020,1") == "a.csv, line 6: too wet"
  expect outcome(start + "A,20,1") == `a.csv, line 3: "year" must be a year of four digits`
  expect outcome(start + " ,2020,1") == `a.csv, line 3: "block" can't be blank`
  expect outcome(start + "A,2020,-1") == `a.csv, line 3: "height" must be 0 to 100000`
  expect outcome(start + "A,2020,6ft")
    == `a.csv, line 3: "height" must be a number with at most 2 decimal places`
  expect outcome(start + "A,2020")
    == "a.csv, line 3: a row has a different number of cells than the header"
}

expect names_in(" gap;; crooked stem ;") == ["gap", "crooked stem"]
expect key(" Fraser FIR") == key("fraser fir")
