// The stock table: what the samples, harvests and write-offs leave standing.

import server/scenarios
import /src/fixtures { Rows, small_farm, two_grade_farm, walk }
import /src/main { one_plain_season, run_on, success }

test "the report has each block's stock, and labels what was borrowed" with scenarios {
  expect run_on(small_farm(), "--min-trees 4").stdout.ends_with("""
    ESTIMATED STOCK IN 2027
    Block  Species  Planted  Cut  Known dead  Standing  Saleable  Height  Based on
    A      Fir        1,000    -           1       800       600    6.50  4 trees in 2027
    B      Fir          500    -           -       400         -    5.00  unmeasured, grades from Fir
    C      Pine         100    -           -       100         -    1.00  unmeasured, grades from the whole farm

    YEARLY GROWTH AND LOSSES
    Block  Growth  Source                                   Loss  Source
    A        1.00  own, 4 trees                           20.00%  own, 5 trees
    B        1.00  borrowed from Fir, 4 trees             20.00%  borrowed from Fir, 5 trees
    C        1.00  borrowed from the whole farm, 4 trees  20.00%  borrowed from the whole farm, 5 trees

    """)
}

test "the stock table counts the cut and the dead, in the records or the rows" with scenarios {
  rows = Rows {
    plantings: "A,Fir,2020,2000,\nB,Fir,2020,500,\nC,Pine,2020,100,",
    harvests: "A,2025,1000,30\nA,2026,200,\nC,2026,100,",
    samples: walk("A", 2027, "5 6")
      + walk("B", 2027, "7 7:rot cut cut dead")
      + walk("C", 2026, "6"),
  }

  expect run_on(rows, "--assume-growth 1 --assume-loss 0").stdout.contains("""
    Block  Species  Planted    Cut  Known dead  Standing  Saleable  Height  Based on
    A      Fir        2,000  1,200          30       770       385    5.50  2 trees in 2027
    B      Fir          500      2           1       200       100    7.00  2 trees in 2027
    C      Pine         100    100           -         -         -       -  1 tree in 2026
    """)
}

test "a death that's both sampled and written off that year comes off once" with scenarios {
  var plantings = "", samples = ""
  for block in ["Same", "More", "Earlier", "LastYear", "Later"] {
    year = if block == "LastYear" or block == "Later" { 2026 } else { 2027 }
    plantings += "{block},Fir,2020,1000,1\n"
    samples += walk(block, year - 1, "5.5 ".repeat(10))
    samples += walk(block, year, "6.5 ".repeat(8) + "dead dead")
  }

  plantings += "Small,Fir,2020,10,1"
  samples += walk("Small", 2026, "5.5 ".repeat(10))
  samples += walk("Small", 2027, "6.5 ".repeat(5) + "dead ".repeat(5))
  harvests = """
    Same,2027,0,200
    More,2027,100,250
    Earlier,2021,0,150
    Earlier,2027,0,120
    LastYear,2026,0,400
    Later,2027,0,100
    Small,2027,0,5
    """

  rows = Rows { plantings, harvests, samples }
  expect run_on(rows, "--seasons 1 --min-trees 5").stdout.contains("""
    Block     Species  Planted  Cut  Known dead  Standing  Saleable  Height  Based on
    Same      Fir        1,000    -         200       800       800    6.50  8 trees in 2027
    More      Fir        1,000  100         250       650       650    6.50  8 trees in 2027
    Earlier   Fir        1,000    -         270       730       730    6.50  8 trees in 2027
    LastYear  Fir        1,000    -         400       600       600    7.50  8 trees in 2026
    Later     Fir        1,000    -         100       540       540    7.50  8 trees in 2026
    Small     Fir           10    -           5         5         5    6.50  5 trees in 2027
    """)
}

test "trees that were sold and recorded aren't promised again" with scenarios {
  rows = Rows {
    ..two_grade_farm(),
    harvests: "A,2026,500,0",
    samples: walk("A", 2026, "6.5 ".repeat(5) + "9 ".repeat(5)),
    orders: "Mart,Fir,6-7 ft,Premium,500,2026,2026",
  }

  expected = """
    Seasons that run short: none
    Unsold trees grow on, and later seasons count on them.

    SEASON 2027: no orders
    No trees are saleable.

    ESTIMATED STOCK IN 2027
    Block  Species  Planted  Cut  Known dead  Standing  Saleable  Height  Based on
    A      Fir        1,000  500           -       500         -   10.00  10 trees in 2026

    YEARLY GROWTH AND LOSSES
    Block  Growth  Source    Loss  Source
    A        1.00  assumed  0.00%  assumed

    REQUESTS: 0 promised of 500 asked
    Buyer  Species  Size    Grade    Season  Asked  Promised  Limited by
    Lot    Fir      7-8 ft  Premium    2027    500         -  too few trees
    """

  expect run_on(rows, one_plain_season, "Lot,Fir,7-8 ft,Premium,500,,,") == success(expected)
}

test "a harvest of more than was saleable goes on to the tallest that aren't culls" with scenarios {
  rows = Rows {
    ..two_grade_farm(),
    harvests: "A,2026,400,0",
    samples: walk("A", 2026, "6.5 6.5 6.5 9 9 5.5 5.5 5.5 5.5 7.5:rot"),
  }

  expect run_on(rows, one_plain_season) == success("""
    Seasons that run short: none
    Unsold trees grow on, and later seasons count on them.

    SEASON 2027: no orders
    Species  Size    Premium  No. 1  Saleable  Ordered  Short  Unsold
    Fir      6-7 ft      400      -       400        -      -     400  400 on assumed growth

    ESTIMATED STOCK IN 2027
    Block  Species  Planted  Cut  Known dead  Standing  Saleable  Height  Based on
    A      Fir        1,000  400           -       600       400    7.42  10 trees in 2026

    YEARLY GROWTH AND LOSSES
    Block  Growth  Source    Loss  Source
    A        1.00  assumed  0.00%  assumed
    """)
}

test "a harvest after stumps were found comes off on top of their share" with scenarios {
  rows = Rows {
    ..two_grade_farm(),
    harvests: "A,2026,100,0\nA,2027,400,0",
    samples: walk("A", 2026, "6.5 ".repeat(10))
      + walk("A", 2026, "6.5 ".repeat(10), row: 2)
      + walk("A", 2027, "cut ".repeat(10)),
  }

  expected = """
    Seasons that run short: none
    Unsold trees grow on, and later seasons count on them.
    Trees already cut in 2027 are left out, but that season's orders count in full.

    SEASON 2027: no orders
    Species  Size    Premium  No. 1  Saleable  Ordered  Short  Unsold
    Fir      7-8 ft      100      -       100        -      -     100  100 on assumed growth

    ESTIMATED STOCK IN 2027
    Block  Species  Planted  Cut  Known dead  Standing  Saleable  Height  Based on
    A      Fir        1,000  500           -       100       100    7.50  20 trees in 2026

    YEARLY GROWTH AND LOSSES
    Block  Growth  Source    Loss  Source
    A        1.00  assumed  0.00%  own, 10 trees

    REQUESTS: 100 promised of 500 asked
    Buyer  Species  Size    Grade    Season  Asked  Promised  Limited by
    Lot    Fir      7-8 ft  Premium    2027    500       100  too few trees  100 on assumed growth
    """

  expect run_on(rows, one_plain_season, "Lot,Fir,7-8 ft,Premium,500,,,") == success(expected)
}

test "a harvest comes out of what a new row of dead trees left" with scenarios {
  rows = Rows {
    ..two_grade_farm(),
    harvests: "A,2027,300,0",
    samples: walk("A", 2025, "5 4") + walk("A", 2026, "dead dead", row: 2),
  }

  expect run_on(rows, one_plain_season) == success("""
    Seasons that run short: none
    Unsold trees grow on, and later seasons count on them.
    Trees already cut in 2027 are left out, but that season's orders count in full.

    SEASON 2027: no orders
    Species  Size    Premium  No. 1  Saleable  Ordered  Short  Unsold
    Fir      6-7 ft      200      -       200        -      -     200  200 on assumed growth

    ESTIMATED STOCK IN 2027
    Block  Species  Planted  Cut  Known dead  Standing  Saleable  Height  Based on
    A      Fir        1,000  300           2       200       200    6.00  2 trees in 2025

    YEARLY GROWTH AND LOSSES
    Block  Growth  Source    Loss  Source
    A        1.00  assumed  0.00%  assumed
    """)
}

test "stumps aren't promised" with scenarios {
  rows = Rows {
    ..two_grade_farm(),
    plantings: "A,Fir,2020,20,1",
    samples: walk("A", 2026, "6.5 ".repeat(10))
      + walk("A", 2026, "3 ".repeat(10), row: 2)
      + walk("A", 2027, "cut ".repeat(10)),
  }

  expected = """
    Seasons that run short: none
    Unsold trees grow on, and later seasons count on them.

    SEASON 2027: no orders
    No trees are saleable.

    ESTIMATED STOCK IN 2027
    Block  Species  Planted  Cut  Known dead  Standing  Saleable  Height  Based on
    A      Fir           20   10           -        10         -    4.00  20 trees in 2026

    YEARLY GROWTH AND LOSSES
    Block  Growth  Source    Loss  Source
    A        1.00  assumed  0.00%  own, 10 trees

    REQUESTS: 0 promised of 10 asked
    Buyer  Species  Size    Grade    Season  Asked  Promised  Limited by
    Lot    Fir      7-8 ft  Premium    2027     10         -  too few trees
    """

  expect run_on(rows, one_plain_season, "Lot,Fir,7-8 ft,Premium,10,,,") == success(expected)
}

test "a harvest or a write-off first takes the trees that were found gone" with scenarios {
  var samples = ""
  for (block, note) in [("A", "cut "), ("P", "dead ")] {
    samples += walk(block, 2026, "5.5 ".repeat(10)) + walk(block, 2026, "6.5 ".repeat(10), row: 2)
    samples += walk(block, 2027, note.repeat(10))
  }

  rows = Rows {
    ..two_grade_farm(),
    plantings: "A,Fir,2020,200,1\nP,Pine,2020,200,1",
    harvests: "A,2026,120,0\nP,2027,0,100",
    samples,
    orders: "Mart,Fir,7-8 ft,Premium,80,2027,2027",
  }

  expected = """
    Seasons that run short: none
    Unsold trees grow on, and later seasons count on them.

    SEASON 2027: every order is covered
    Species  Size    Premium  No. 1  Saleable  Ordered  Short  Unsold
    Fir      7-8 ft       80      -        80       80      -       -  80 on assumed growth
    Pine     7-8 ft      100      -       100        -      -     100  100 on assumed growth

    ESTIMATED STOCK IN 2027
    Block  Species  Planted  Cut  Known dead  Standing  Saleable  Height  Based on
    A      Fir          200  120           -        80        80    7.50  20 trees in 2026
    P      Pine         200    -         100       100       100    7.50  20 trees in 2026

    YEARLY GROWTH AND LOSSES
    Block  Growth  Source    Loss  Source
    A        1.00  assumed  0.00%  assumed
    P        1.00  assumed  0.00%  assumed

    REQUESTS: 0 promised of 100 asked
    Buyer  Species  Size    Grade    Season  Asked  Promised  Limited by
    Lot    Fir      6-7 ft  Premium    2027     50         -  too few trees
    Lot    Pine     6-7 ft  Premium    2027     50         -  too few trees
    """

  asking = "Lot,Fir,6-7 ft,Premium,50,,,\nLot,Pine,6-7 ft,Premium,50,,,"
  expect run_on(rows, "{one_plain_season} --min-trees 50", asking) == success(expected)
}

test "write-offs cover the sample's dead, and then those found later" with scenarios {
  rows = Rows {
    ..two_grade_farm(),
    harvests: "A,2026,0,250\nA,2027,0,300",
    samples: walk("A", 2026, "5 5 dead")
      + walk("A", 2026, "6", row: 2)
      + walk("A", 2027, "dead", row: 2),
  }

  expect run_on(rows, one_plain_season) == success("""
    Seasons that run short: none
    Unsold trees grow on, and later seasons count on them.

    SEASON 2027: no orders
    Species  Size    Premium  No. 1  Saleable  Ordered  Short  Unsold
    Fir      6-7 ft      450      -       450        -      -     450  450 on assumed growth

    ESTIMATED STOCK IN 2027
    Block  Species  Planted  Cut  Known dead  Standing  Saleable  Height  Based on
    A      Fir        1,000    -         550       450       450    6.00  3 trees in 2026

    YEARLY GROWTH AND LOSSES
    Block  Growth  Source    Loss  Source
    A        1.00  assumed  0.00%  assumed
    """)
}

test "the trees that weren't found dead have their own losses in full" with scenarios {
  rows = Rows {
    ..two_grade_farm(),
    samples: walk("A", 2026, "6.5 ".repeat(9))
      + walk("A", 2026, "5.5", row: 2)
      + walk("A", 2027, "dead", row: 2),
  }

  expect run_on(rows, "--seasons 1 --assume-growth 1 --assume-loss 10") == success("""
    Seasons that run short: none
    Unsold trees grow on, and later seasons count on them.

    SEASON 2027: no orders
    Species  Size    Premium  No. 1  Saleable  Ordered  Short  Unsold
    Fir      7-8 ft      810      -       810        -      -     810  810 on assumed growth

    ESTIMATED STOCK IN 2027
    Block  Species  Planted  Cut  Known dead  Standing  Saleable  Height  Based on
    A      Fir        1,000    -           1       810       810    7.50  10 trees in 2026

    YEARLY GROWTH AND LOSSES
    Block  Growth  Source     Loss  Source
    A        1.00  assumed  10.00%  assumed
    """)
}

test "one row's stumps don't empty a block" with scenarios {
  rows = Rows {
    ..two_grade_farm(),
    plantings: "A,Fir,2020,100,1\nB,Fir,2020,500,1",
    harvests: "A,2026,10,0",
    samples: walk("A", 2025, "5.5 ".repeat(90))
      + walk("A", 2026, "6.5 ".repeat(10), row: 2)
      + walk("A", 2027, "cut ".repeat(10), row: 2)
      + walk("B", 2024, "3.5 3.5 3.5")
      + walk("B", 2026, "6 6 6", row: 2)
      + walk("B", 2027, "cut cut cut", row: 2),
    orders: "Mart,Fir,7-8 ft,Premium,50,,",
  }

  expect run_on(rows, one_plain_season) == success("""
    Seasons that run short: none
    Unsold trees grow on, and later seasons count on them.

    SEASON 2027: every order is covered
    Species  Size    Premium  No. 1  Saleable  Ordered  Short  Unsold
    Fir      6-7 ft      250      -       250        -      -     250  250 on assumed growth
    Fir      7-8 ft       90      -        90       50      -      40  90 on assumed growth

    ESTIMATED STOCK IN 2027
    Block  Species  Planted  Cut  Known dead  Standing  Saleable  Height  Based on
    A      Fir          100   10           -        90        90    7.50  90 trees in 2025
    B      Fir          500    3           -       250       250    6.50  3 trees in 2024

    YEARLY GROWTH AND LOSSES
    Block  Growth  Source    Loss  Source
    A        1.00  assumed  0.00%  own, 10 trees
    B        1.00  assumed  0.00%  borrowed from Fir, 13 trees
    """)
}
