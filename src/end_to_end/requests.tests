// The answer to --requests, with and without --margin.

import server/scenarios { CommandResult, run_command, write_file }
import /src/fixtures { Rows, grown_to, requests_header, walk }
import /src/main { refusal, run_on, success, with_farm }

// Block A has 500 trees of 6.5 and 500 of 5.5, and loses none.
fn two_heights(standing: Str) -> Rows {
  Rows { samples: grown_to("A", "6.5 ".repeat(5) + "5.5 ".repeat(5)), orders: standing }
}

// Expects this answer, after just the report that's printed without requests.
fn expect_answer(rows: Rows, options: Str, asking: Str, answer: Str, margin: Int = 0) {
  with_margin = if margin > 0 { "{options} --margin {margin}" } else { "{options}" }
  expect run_on(rows, with_margin, asking) == success("{run_on(rows, options).stdout}\n{answer}")
}

test "requests are answered from the top, and earlier promises are protected" with scenarios {
  asking = """
    Mart,Fir,7-8,No. 1,150,2028,2029,
    Church,Fir,6-7,No. 1,100,,2028,
    Club,Fir,6-7,No. 1,10,2029,,
    """

  expect_answer(
    two_heights("Lot,Fir,7-8,No. 1,300,2028,"),
    "--seasons 3 --min-trees 5",
    asking,
    """
      REQUESTS: 400 promised of 510 asked
      Orders after 2029 aren't protected.
      Buyer   Species  Size  Grade  Season  Asked  Promised  Limited by
      Mart    Fir      7-8   No. 1    2028    150       150  -
      Mart    Fir      7-8   No. 1    2029    150       150  -
      Church  Fir      6-7   No. 1    2027    100        50  Mart in 2028
      Church  Fir      6-7   No. 1    2028    100        50  Mart in 2029
      Club    Fir      6-7   No. 1    2029     10         -  too few trees
      """,
  )
}

test "a promise doesn't make a short order shorter" with scenarios {
  rows = Rows {
    plantings: "A,Fir,2020,1000,1\nP,Pine,2020,200,1",
    samples: grown_to("A", "6.5 ".repeat(4) + "6.5:gap 6.5:rot ".repeat(3))
      + grown_to("P", "6.5 ".repeat(5)),
    orders: "Hotel,Fir,7-8,Premium,450,2028,2028",
  }

  asking = """
    Florist,Fir,6-7,Premium,50,2027,2027,
    Mart,Fir,6-7,No. 1,400,2027,2027,
    Mart,Pine,6-7,No. 1,1000000000,2027,2027,
    """

  expect_answer(rows, "--seasons 2 --min-trees 5", asking, """
    REQUESTS: 500 promised of 1,000,000,450 asked
    Buyer    Species  Size  Grade    Season          Asked  Promised  Limited by
    Florist  Fir      6-7   Premium    2027             50         -  Hotel in 2028
    Mart     Fir      6-7   No. 1      2027            400       300  Hotel in 2028
    Mart     Pine     6-7   No. 1      2027  1,000,000,000       200  too few trees
    """)
}

test "a request whose least isn't met is told how many are spare" with scenarios {
  asking = """
    Truck,Fir,6-7,No. 1,400,,,250
    Van,Fir,6-7,No. 1,250,2027,2027,200
    Cart,Fir,6-7,No. 1,20,2027,2027,10
    """

  expect_answer(
    two_heights("Lot,Fir,7-8,No. 1,300,2028,2028"),
    "--seasons 2 --min-trees 5",
    asking,
    """
      REQUESTS: 600 promised of 1,070 asked
      Buyer  Species  Size  Grade  Season  Asked  Promised  Limited by
      Truck  Fir      6-7   No. 1    2027    400         -  only 200 to spare
      Truck  Fir      6-7   No. 1    2028    400       400  -
      Van    Fir      6-7   No. 1    2027    250       200  Lot in 2028
      Cart   Fir      6-7   No. 1    2027     20         -  Lot in 2028
      """,
  )
}

test "a rounded death doesn't limit a promise of other trees" with scenarios {
  rows = Rows {
    plantings: "A,Fir,2020,21,1",
    samples: grown_to("A", "7.5 ".repeat(11) + "6.5:gap ".repeat(9) + "dead"),
    orders: "Shop,Fir,7-8,No. 1,1,2027,2027\nLot,Fir,7-8,No. 1,9,2028,2028",
  }

  expect_answer(
    rows,
    "--seasons 2 --min-trees 5",
    "Mart,Fir,7-8,No. 1,20,2027,2027,",
    """
      REQUESTS: 10 promised of 20 asked
      Buyer  Species  Size  Grade  Season  Asked  Promised  Limited by
      Mart   Fir      7-8   No. 1    2027     20        10  too few trees
      """,
  )
}

test "the answer warns only of orders for trees after the last season" with scenarios {
  (order, warns) = each(
    ("1,,", true),
    ("1,2040,2040", true),
    ("1,,2029", true),
    ("1,,2028", false),
    ("0,,", false),
  )
  warning = if warns { "Orders after 2028 aren't protected.\n" } else { "" }
  expect_answer(
    two_heights("Lot,Fir,7-8,No. 1,{order}"),
    "--seasons 2 --min-trees 5",
    "",
    "REQUESTS: 0 promised of 0 asked\n{warning}"
      + "Buyer  Species  Size  Grade  Season  Asked  Promised  Limited by",
  )
}

test "a mistake in the requests exits with 1, and a missing file with 2" with scenarios {
  with_farm(two_heights(""), () => {
    command = "farm --from 2027 --seasons 2 --min-trees 5 --requests asks.csv"
    expect run_command(command)
      == CommandResult { exit_code: 2, stderr: "treecrop: asks.csv: no such file or folder\n" }

    asking = "Mart,Fir,6-7,No. 1,100,,,\nClub,Fir,7-8,No. 1,100,2028,2029,"
    write_file("asks.csv", "{requests_header}\n{asking}")
    expect run_command(command)
      == refusal("asks.csv, line 3: 2029 is outside the outlook's seasons, 2027 to 2028")
  })
}

test "a margin holds trees back, and is rounded up" with scenarios {
  asking = "Mart,Fir,6-7,No. 1,600,,,\nClub,Fir,6-7,No. 1,5,2027,2027,"
  expect_answer(
    two_heights("Lot,Fir,7-8,No. 1,301,2028,2028"),
    "--seasons 2 --min-trees 5",
    asking,
    """
      REQUESTS: 531 promised of 1,205 asked, with a margin of 20%
      Buyer  Species  Size  Grade  Season  Asked  Promised  Limited by
      Mart   Fir      6-7   No. 1    2027    600       115  margin
      Mart   Fir      6-7   No. 1    2028    600       416  margin
      Club   Fir      6-7   No. 1    2027      5         -  margin
      """,
    margin: 20,
  )
}

test "a promise has to pass without the margin as well as with it" with scenarios {
  rows = Rows {
    samples: grown_to("A", "6.5 ".repeat(4) + "6.5:gap ".repeat(2) + "7.5 ".repeat(4)),
    orders: "Lot,Fir,6-7,No. 1,150,2027,2027\nHotel,Fir,7-8,No. 1,450,2028,2028",
  }

  asking = "Mart,Fir,6-7,No. 1,100,2027,2027,\nClub,Fir,7-8,No. 1,300,2027,2027,"
  expect_answer(
    rows,
    "--seasons 2 --min-trees 5",
    asking,
    """
      REQUESTS: 266 promised of 400 asked, with a margin of 50%
      Buyer  Species  Size  Grade  Season  Asked  Promised  Limited by
      Mart   Fir      6-7   No. 1    2027    100         -  Hotel in 2028
      Club   Fir      7-8   No. 1    2027    300       266  margin
      """,
    margin: 50,
  )
}

test "a margin is a whole number from 0 to 100, and needs requests" with scenarios {
  with_farm(two_heights(""), () => {
    write_file("asks.csv", requests_header)
    command = "farm --from 2027 --min-trees 5"
    for option in ["-1", "101", "2.5"] {
      expect run_command("{command} --requests asks.csv --margin {option}").exit_code == 2
    }

    for option in ["0", "20"] {
      expect run_command("{command} --margin {option}").exit_code == 2
    }

    expect run_command("{command} --requests asks.csv --margin 0")
      == run_command("{command} --requests asks.csv")
  })
}

test "the largest requests are answered, even in seasons after 9999" with scenarios {
  rows = Rows { plantings: "A,Fir,9999,1000000000,", samples: walk("A", 9999, "6") }
  with_farm(rows, () => {
    write_file("asks.csv", "{requests_header}\nAnn,Fir,6-7,No. 1,1000000000,,,")
    rates = "--assume-growth 0 --assume-loss 0"
    expect run_command("farm --from 9999 {rates} --requests asks.csv --margin 100").stdout
      .contains("REQUESTS: 500,000,000 promised of 5,000,000,000 asked, with a margin of 100%\n")
  })
}

test "a promise is labeled with its own trees on borrowed growth" with scenarios {
  rows = Rows {
    plantings: "A,Fir,2020,1000,1\nYoung,Fir,2027,500,5",
    samples: grown_to("A", "5.5 ".repeat(9) + "dead"),
    orders: "Lot,Fir,6-7,No. 1,700,2028,2028",
  }

  expect_answer(
    rows,
    "--seasons 2 --min-trees 5",
    "Mart,Fir,6-7,No. 1,1000,2028,,",
    """
      REQUESTS: 560 promised of 1,000 asked
      Buyer  Species  Size  Grade  Season  Asked  Promised  Limited by
      Mart   Fir      6-7   No. 1    2028  1,000       560  too few trees  450 on borrowed growth
      """,
  )
}

// Mart would get 400 of A's 500 trees, but Club's promise leaves it only 250 of them.
test "labels count a promise's trees once all are made, with no margin" with scenarios {
  rows = Rows { ..two_heights(""), plantings: "A,Fir,2020,1000,1\nYoung,Fir,2027,500,6" }
  asking = "Mart,Fir,7-8,No. 1,400,2028,,\nClub,Fir,6-7,No. 1,250,,2027,"
  expect_answer(
    rows,
    "--seasons 2 --min-trees 5",
    asking,
    """
      REQUESTS: 650 promised of 650 asked, with a margin of 10%
      Buyer  Species  Size  Grade  Season  Asked  Promised  Limited by
      Mart   Fir      7-8   No. 1    2028    400       400  -           150 on borrowed growth
      Club   Fir      6-7   No. 1    2027    250       250  -
      """,
    margin: 10,
  )
}

test "a promise is labeled with its trees on assumed growth" with scenarios {
  rows = Rows { samples: walk("A", 2027, "6") }
  asking = "Ann,Fir,6-7,No. 1,10,,,"
  rates = "--assume-growth 0.5 --assume-loss 0"
  expect run_on(rows, "--seasons 3 {rates}", asking).stdout.ends_with("""
    Ann    Fir      6-7   No. 1    2027     10        10  -
    Ann    Fir      6-7   No. 1    2028     10        10  -              10 on assumed growth
    Ann    Fir      6-7   No. 1    2029     10         -  too few trees

    """)
}
