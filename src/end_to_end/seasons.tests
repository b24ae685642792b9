// The report's summary, and its table for each season.

import time
import server/scenarios { run_command, write_file }
import /src/fixtures { Rows, small_farm, walk }
import /src/main { run_on, with_farm }

test "the report sets each season's trees against its orders" with scenarios {
  stdout = run_on(small_farm(), "--seasons 3 --min-trees 4").stdout
  expect stdout.cut_text("\n\nESTIMATED STOCK").0 == """
    Seasons that run short: 2028, 2029
    Unsold trees grow on, and later seasons count on them.

    SEASON 2027: every order is covered
    Species  Size  Premium  No. 1  No. 2  Saleable  Ordered  Short  Unsold
    Fir      6-7       200    200      -       400      300      -     100
    Fir      7-8         -      -    200       200      150      -      50

    SEASON 2028: 210 trees short
    Species  Size  Premium  No. 1  No. 2  Saleable  Ordered  Short  Unsold
    Fir      6-7        80     80     80       240      300    140      80  240 on borrowed growth
    Fir      7-8        80      -      -        80      150     70       -

    Short order  Species  Size  Grade  Ordered  Short
    Ann          Fir      6-7   No. 1      300    140
    Bo           Fir      7-8   No. 2      150     70

    SEASON 2029: 386 trees short
    Species  Size  Premium  No. 1  No. 2  Saleable  Ordered  Short  Unsold
    Fir      6-7         -      -      -         -      300    300       -
    Fir      7-8         -      -     64        64      150     86       -  64 on borrowed growth

    Short order  Species  Size  Grade  Ordered  Short
    Ann          Fir      6-7   No. 1      300    300
    Bo           Fir      7-8   No. 2      150     86
    """
}

test "each line names its own species, and a single tree short is reported" with scenarios {
  rows = Rows {
    plantings: "A,Fir,2020,100,\nB,Pine,2020,200,\nC,Pine,2025,50,6",
    samples: walk("A", 2026, "5 5")
      + walk("A", 2027, "6 6:gap")
      + walk("B", 2026, "6 6")
      + walk("B", 2027, "6.5 6.5:fork"),
    orders: "Ann,Fir,6-7,No. 1,100,,\nBo,Pine,7-8,Premium,26,,",
  }

  expect run_on(rows, "--seasons 1 --min-trees 2").stdout == """
    Seasons that run short: 2027
    Unsold trees grow on, and later seasons count on them.

    SEASON 2027: 1 tree short
    Species  Size  Premium  No. 1  No. 2  Saleable  Ordered  Short  Unsold
    Fir      6-7        50     50      -       100      100      -       -
    Pine     6-7       100      -    100       200        -      -     200
    Pine     7-8        25      -     25        50       26      1      25  50 on borrowed growth

    Short order  Species  Size  Grade    Ordered  Short
    Bo           Pine     7-8   Premium       26      1

    ESTIMATED STOCK IN 2027
    Block  Species  Planted  Cut  Known dead  Standing  Saleable  Height  Based on
    A      Fir          100    -           -       100       100    6.00  2 trees in 2027
    B      Pine         200    -           -       200       200    6.50  2 trees in 2027
    C      Pine          50    -           -        50        50    7.00  unmeasured, grades from Pine

    YEARLY GROWTH AND LOSSES
    Block  Growth  Source                        Loss  Source
    A        1.00  own, 2 trees                 0.00%  own, 2 trees
    B        0.50  own, 2 trees                 0.00%  own, 2 trees
    C        0.50  borrowed from Pine, 2 trees  0.00%  borrowed from Pine, 2 trees

    """
}

test "by default it covers five seasons, from this year" with scenarios {
  with_farm(Rows { plantings: "A,Fir,1960,9,", samples: walk("A", 1961, "1") }, () => {
    this_year = time.date(Clock.now()).year
    stdout = run_command("farm --assume-growth 1 --assume-loss 0").stdout
    expect stdout.lines().filter(line => line.starts_with("SEASON")).join("|")
      == List.filled_by(5, ahead => "SEASON {this_year + ahead}: no orders").join("|")
  })
}

test "the summary warns when the first season's harvest has begun" with scenarios {
  rows = Rows { ..small_farm(), harvests: "A,2027,600,", orders: "" }
  expect run_on(rows, "--min-trees 4").stdout.starts_with("""
    Seasons that run short: none
    Unsold trees grow on, and later seasons count on them.
    Trees already cut in 2027 are left out, but that season's orders count in full.

    SEASON 2027: no orders
    No trees are saleable.
    """)
}

test "it doesn't warn of an earlier harvest, or of trees written off" with scenarios {
  rows = Rows { ..small_farm(), harvests: "A,2026,600,\nA,2027,,5", orders: "" }
  expect run_on(rows, "--min-trees 4").stdout.starts_with("""
    Seasons that run short: none
    Unsold trees grow on, and later seasons count on them.

    SEASON 2027: no orders
    """)
}

test "the summary ends with the skipped seasons that have orders and no cut" with scenarios {
  rows = Rows {
    harvests: "A,2028,100,0\nA,2029,0,10",
    samples: walk("A", 2026, "5.5 ".repeat(10)) + walk("A", 2027, "6.5 ".repeat(10)),
    sizes: "6 ft up,6,",
    orders: "Lot,Fir,6 ft up,No. 1,600,,",
  }

  with_farm(rows, () => {
    command = "farm --from 2030 --seasons 2 --min-trees 5"
    expect run_command(command).stdout.starts_with("""
      Seasons that run short: 2031
      Unsold trees grow on, and later seasons count on them.
      No cut is recorded for the orders of 2027, 2029, so those trees still count as standing.

      SEASON 2030: every order is covered
      Species  Size     Premium  No. 1  No. 2  Saleable  Ordered  Short  Unsold
      Fir      6 ft up      890      -      -       890      600      -     290
      """)

    write_file("farm/harvests.csv", "{rows.files().harvests}\nA,2030,1,")
    expect run_command(command).stdout.contains("orders count in full.\nNo cut is recorded")
  })
}

test "the largest numbers that are accepted don't overflow" with scenarios {
  rows = Rows {
    plantings: "A,Fir,1000,1000000000,",
    samples: walk("A", 1000, "0") + walk("A", 1001, "100000"),
    orders: "Ann,Fir,6-7,No. 1,1000000000,,\nBo,Fir,6-7,No. 1,1000000000,,",
  }

  with_farm(rows, () => {
    stdout = run_command("farm --from 9999 --seasons 100 --min-trees 1").stdout
    expect stdout.contains("SEASON 9999: 2,000,000,000 trees short")
    expect stdout.contains("1,000,000,000         -  899900000.00  1 tree in 1001")
  })
}
