// Where the growth and loss rates come from, and how they're labeled.

import server/scenarios
import /src/fixtures { Rows, small_farm, two_grade_farm, walk }
import /src/main { one_plain_season, refusal, run_on, success }

test "a block can borrow its growth and still have its own loss rate" with scenarios {
  rows = small_farm()
  samples = rows.samples + walk("B", 2026, "4") + walk("B", 2027, "4.5")
  expect run_on(Rows { ..rows, samples }, "--min-trees 5").stdout.ends_with("""
    Block  Growth  Source                                   Loss  Source
    A        0.90  borrowed from Fir, 5 trees             20.00%  own, 5 trees
    B        0.90  borrowed from Fir, 5 trees             16.67%  borrowed from Fir, 6 trees
    C        0.90  borrowed from the whole farm, 5 trees  16.67%  borrowed from the whole farm, 6 trees

    """)
}

test "trees that shrank give a growth of zero, which other blocks borrow" with scenarios {
  rows = Rows {
    ..two_grade_farm(),
    plantings: "A,Fir,2020,1000,1\nP,Pine,2026,300,",
    samples: walk("A", 2026, "7 7 7") + walk("A", 2027, "6.5 6.5:gap 6.5:rot;gap"),
    orders: "Mart,Fir,6-7 ft,No. 1,400,,",
  }

  expect run_on(rows, "--seasons 2 --min-trees 3") == success("""
    Seasons that run short: 2028
    Unsold trees grow on, and later seasons count on them.

    SEASON 2027: every order is covered
    Species  Size    Premium  No. 1  Saleable  Ordered  Short  Unsold
    Fir      6-7 ft      333    334       667      400      -     267

    SEASON 2028: 133 trees short
    Species  Size    Premium  No. 1  Saleable  Ordered  Short  Unsold
    Fir      6-7 ft      267      -       267      400    133       -

    Short order  Species  Size    Grade  Ordered  Short
    Mart         Fir      6-7 ft  No. 1      400    133

    ESTIMATED STOCK IN 2027
    Block  Species  Planted  Cut  Known dead  Standing  Saleable  Height  Based on
    A      Fir        1,000    -           -     1,000       667    6.50  3 trees in 2027
    P      Pine         300    -           -       300         -    0.00  unmeasured, grades from the whole farm

    YEARLY GROWTH AND LOSSES
    Block  Growth  Source                                  Loss  Source
    A        0.00  own, 3 trees                           0.00%  own, 3 trees
    P        0.00  borrowed from the whole farm, 3 trees  0.00%  borrowed from the whole farm, 3 trees
    """)
}

test "heights measured this season don't rest on a borrowed rate" with scenarios {
  rows = Rows { ..small_farm(), samples: small_farm().samples + walk("B", 2027, "6") }
  options = "--min-trees 4 --seasons"
  expect not run_on(rows, "{options} 1").stdout.contains("on borrowed growth")
  expect run_on(rows, "{options} 2").stdout.contains(" 400 on borrowed growth\n")
}

test "a farm with too few trees measured again is told how to assume its rates" with scenarios {
  expect run_on(small_farm()) == refusal(
    "too few trees were measured again to learn the yearly growth "
      + "(4, and --min-trees is 10); give one with --assume-growth"
  )

  assumed = run_on(small_farm(), "--assume-growth 0.8 --assume-loss 2.5")
  expect assumed.stdout.contains("A        0.80  assumed  2.50%  assumed\n")
  expect assumed.stdout.contains(" on assumed growth\n")
}

test "assuming the growth doesn't assume the loss" with scenarios {
  rows = Rows { ..two_grade_farm(), samples: walk("A", 2027, "6.5 ".repeat(10)) }

  expect run_on(rows, "--assume-growth 1") == refusal(
    "too few trees were measured again to learn the yearly loss "
      + "(0, and --min-trees is 10); give one with --assume-loss"
  )
}

test "harvesting sampled trees doesn't raise the loss rate" with scenarios {
  rows = Rows {
    ..two_grade_farm(),
    plantings: "A,Fir,2019,1000,1\nB,Fir,2022,2000,1",
    harvests: "A,2026,900,0",
    samples: walk("A", 2026, "7.5 ".repeat(100))
      + walk("A", 2027, "cut ".repeat(90) + "dead ".repeat(10)),
    orders: "Mart,Fir,6-7 ft,Premium,500,2027,2027",
  }

  expect run_on(rows, one_plain_season) == success("""
    Seasons that run short: none
    Unsold trees grow on, and later seasons count on them.

    SEASON 2027: every order is covered
    Species  Size    Premium  No. 1  Saleable  Ordered  Short  Unsold
    Fir      6-7 ft    1,181      -     1,181      500      -     681  1,181 on assumed growth

    ESTIMATED STOCK IN 2027
    Block  Species  Planted  Cut  Known dead  Standing  Saleable  Height  Based on
    A      Fir        1,000  900          10         -         -       -  no sampled tree is left
    B      Fir        2,000    -           -     1,181     1,181    6.00  unmeasured, grades from Fir

    YEARLY GROWTH AND LOSSES
    Block  Growth  Source     Loss  Source
    A        1.00  assumed  10.00%  own, 100 trees
    B        1.00  assumed  10.00%  borrowed from Fir, 100 trees
    """)
}

test "a stump found years later was followed for as long as a dead tree" with scenarios {
  rows = Rows {
    ..two_grade_farm(),
    plantings: "A,Fir,2019,1000,1\nB,Fir,2022,2000,1",
    harvests: "A,2026,800,0",
    samples: walk("A", 2021, "3 ".repeat(10)) + walk("A", 2027, "cut ".repeat(8) + "dead 9"),
  }

  expect run_on(rows, one_plain_season) == success("""
    Seasons that run short: none
    Unsold trees grow on, and later seasons count on them.

    SEASON 2027: no orders
    Species  Size    Premium  No. 1  Saleable  Ordered  Short  Unsold
    Fir      6-7 ft    1,747      -     1,747        -      -   1,747  1,747 on assumed growth

    ESTIMATED STOCK IN 2027
    Block  Species  Planted  Cut  Known dead  Standing  Saleable  Height  Based on
    A      Fir        1,000  800           1       100         -    9.00  1 tree in 2027
    B      Fir        2,000    -           -     1,747     1,747    6.00  unmeasured, grades from Fir

    YEARLY GROWTH AND LOSSES
    Block  Growth  Source    Loss  Source
    A        1.00  assumed  2.67%  own, 10 trees
    B        1.00  assumed  2.67%  borrowed from Fir, 10 trees
    """)
}
