// What --round changes, and what it leaves alone.

import server/scenarios { CommandResult, run_command }
import /src/fixtures { Rows, grown_to, two_grade_farm, walk }
import /src/main { one_plain_season, run_on, success, with_farm }
import /src/rounding { Step }

// Of 1,000 trees planted, 875 are standing and 375 are saleable.
fn one_in_eight_dead(standing: Str) -> Rows {
  Rows { samples: grown_to("A", "6.5 6.5 6.5 5.5 5.5 5.5 5.5 dead"), orders: standing }
}

fn stock_section(outcome: CommandResult) -> Text {
  outcome.stdout.split_text("\n\n").first_where(section => section.starts_with("ESTIMATED STOCK"))
    else panic("there's a stock table")
}

test "the stock table is rounded, and the seasons aren't" with scenarios {
  rows = one_in_eight_dead("Lot,Fir,6-7,No. 1,410,,")
  expect run_on(rows, "--seasons 2 --min-trees 5 --round 50").stdout == """
    Seasons that run short: 2027
    Unsold trees grow on, and later seasons count on them.

    SEASON 2027: 35 trees short
    Species  Size  Premium  No. 1  No. 2  Saleable  Ordered  Short  Unsold
    Fir      6-7       375      -      -       375      410     35       -

    Short order  Species  Size  Grade  Ordered  Short
    Lot          Fir      6-7   No. 1      410     35

    SEASON 2028: every order is covered
    Species  Size  Premium  No. 1  No. 2  Saleable  Ordered  Short  Unsold
    Fir      6-7       437      -      -       437      410      -      27

    ESTIMATED STOCK IN 2027, rounded to 50 trees
    Block  Species  Planted  Cut  Known dead  Standing  Saleable  Height  Based on
    A      Fir        1,000    -           1       900       400    5.93  7 trees in 2027

    YEARLY GROWTH AND LOSSES
    Block  Growth  Source          Loss  Source
    A        1.00  own, 7 trees  12.50%  own, 8 trees

    """
}

test "the figures from the records stay exact" with scenarios {
  rows = Rows {
    plantings: "A,Fir,2020,2437,1\nB,Pine,2020,1263,1\nYoung,Fir,2026,1815,1",
    harvests: "A,2026,318,0\nB,2023,0,47",
    samples: one_in_eight_dead("").samples + grown_to("B", "7.5 7.5 7.5 7.5 6.5:rot dead"),
  }

  expect stock_section(run_on(rows, "--seasons 1 --min-trees 5 --round 100")) == """
    ESTIMATED STOCK IN 2027, rounded to 100 trees
    Block  Species  Planted  Cut  Known dead  Standing  Saleable  Height  Based on
    A      Fir        2,437  318           1     1,800       800    5.93  7 trees in 2027
    B      Pine       1,263    -          48     1,100       800    7.30  5 trees in 2027
    Young  Fir        1,815    -           -     1,600         -    2.00  unmeasured, grades from Fir
    """
}

test "a figure that rounds to zero is a dash, and its block keeps its height" with scenarios {
  rows = Rows {
    plantings: "A,Fir,2020,130,1\nYard,Fir,2020,24,1",
    samples: walk("A", 2026, "5.5 " + "3.5 ".repeat(7))
      + walk("A", 2027, "6.5 " + "4.5 ".repeat(6) + "dead")
      + grown_to("Yard", "7.5 ".repeat(5)),
  }

  expect stock_section(run_on(rows, "--seasons 1 --min-trees 5 --round 50")) == """
    ESTIMATED STOCK IN 2027, rounded to 50 trees
    Block  Species  Planted  Cut  Known dead  Standing  Saleable  Height  Based on
    A      Fir          130    -           1       100         -    4.78  7 trees in 2027
    Yard   Fir           24    -           -         -         -    7.50  5 trees in 2027
    """
}

test "the heading writes a thousand with a comma" with scenarios {
  rows = Rows { ..one_in_eight_dead(""), plantings: "A,Fir,2020,20000,1" }
  expect stock_section(run_on(rows, "--seasons 1 --min-trees 5 --round 1000")) == """
    ESTIMATED STOCK IN 2027, rounded to 1,000 trees
    Block  Species  Planted  Cut  Known dead  Standing  Saleable  Height  Based on
    A      Fir       20,000    -           1    18,000     8,000    5.93  7 trees in 2027
    """
}

test "rounding shows no more trees than were planted, less the cut and the dead" with scenarios {
  var samples = grown_to("Mixed", "6.5 6.5 6.5 5.5 5.5") + grown_to("Room", "6.5 ".repeat(49))
  samples += walk("Room", 2027, "dead", row: 2)
  for block in ["Whole", "Cut", "Dead", "Yard"] { samples += grown_to(block, "6.5 ".repeat(5)) }
  rows = Rows {
    plantings: """
      Whole,Fir,2020,980,1
      Cut,Fir,2020,1000,1
      Dead,Fir,2020,1000,1
      Mixed,Fir,2020,980,1
      Room,Fir,2020,1001,1
      Yard,Fir,2020,30,1
      Cleared,Fir,2020,100,1
      """,
    harvests: "Cut,2025,1,\nDead,2025,,1\nCleared,2026,100,",
    samples: samples + walk("Cleared", 2026, "6.5 dead"),
  }

  // Mixed's 588 saleable trees and Room's 981 have room to go up.
  expect stock_section(run_on(rows, "--seasons 1 --min-trees 5 --round 50")) == """
    ESTIMATED STOCK IN 2027, rounded to 50 trees
    Block    Species  Planted  Cut  Known dead  Standing  Saleable  Height  Based on
    Whole    Fir          980    -           -       950       950    6.50  5 trees in 2027
    Cut      Fir        1,000    1           -       950       950    6.50  5 trees in 2027
    Dead     Fir        1,000    -           1       950       950    6.50  5 trees in 2027
    Mixed    Fir          980    -           -       950       600    6.10  5 trees in 2027
    Room     Fir        1,001    -           1     1,000     1,000    6.50  49 trees in 2027
    Yard     Fir           30    -           -         -         -    6.50  5 trees in 2027
    Cleared  Fir          100  100           1         -         -       -  1 tree in 2026
    """
}

test "a figure that can't round up still counts in full in its season" with scenarios {
  rows = Rows {
    ..two_grade_farm(),
    plantings: "A,Fir,2020,980,1\nB,Fir,2020,1000,1\nC,Fir,2020,30,1",
    harvests: "B,2025,0,1",
    samples: walk("A", 2027, "6.5 6.5 6.5 5.5 5.5")
      + walk("B", 2027, "7.5 7.5")
      + walk("C", 2027, "6.5 6.5"),
  }

  expect run_on(rows, "{one_plain_season} --round 50") == success("""
    Seasons that run short: none
    Unsold trees grow on, and later seasons count on them.

    SEASON 2027: no orders
    Species  Size    Premium  No. 1  Saleable  Ordered  Short  Unsold
    Fir      6-7 ft      618      -       618        -      -     618
    Fir      7-8 ft      999      -       999        -      -     999

    ESTIMATED STOCK IN 2027, rounded to 50 trees
    Block  Species  Planted  Cut  Known dead  Standing  Saleable  Height  Based on
    A      Fir          980    -           -       950       600    6.10  5 trees in 2027
    B      Fir        1,000    -           1       950       950    7.50  2 trees in 2027
    C      Fir           30    -           -         -         -    6.50  2 trees in 2027

    YEARLY GROWTH AND LOSSES
    Block  Growth  Source    Loss  Source
    A        1.00  assumed  0.00%  assumed
    B        1.00  assumed  0.00%  assumed
    C        1.00  assumed  0.00%  assumed
    """)
}

test "promises are made from the unrounded stock, and shown to the tree" with scenarios {
  rows = one_in_eight_dead("Lot,Fir,7-8,No. 1,123,2028,2028")
  asking = "Mart,Fir,6-7,No. 1,400,2027,2027,"
  options = "--margin 20 --round 100"
  stdout = run_on(rows, "--seasons 2 --min-trees 5 {options}", asking).stdout
  expect stdout.contains("\nA      Fir        1,000    -           1       900       400    5.93")
  expect stdout.ends_with("""
    REQUESTS: 171 promised of 400 asked, with a margin of 20%
    Buyer  Species  Size  Grade  Season  Asked  Promised  Limited by
    Mart   Fir      6-7   No. 1    2027    400       171  margin

    """)
}

test "--round is a whole number from 1 to 1,000, and 1 changes nothing" with scenarios {
  rows = one_in_eight_dead("Lot,Fir,6-7,No. 1,410,,")
  options = "--seasons 1 --min-trees 5"
  for option in ["0", "1001", "-50", "2.5", "fifty", "1,000", ""] {
    outcome = run_on(rows, "{options} --round {option}")
    expect outcome.exit_code == 2 and outcome.stdout.is_empty()
    expect outcome.stderr.contains("--round")
  }

  expect run_on(rows, "{options} --round 1") == run_on(rows, options)
  with_farm(rows, () => {
    expect run_command("--help").stdout.contains("\n  --round N ")
  })
}

type Remainder = Int where 5 <= it <= 3000  // A planting has room for its five sampled trees.
type FewTrees = Int where 0 <= it <= 900

// Returns the cells of the first block's line in the stock table, and the report without that
// table.
fn cut_out_stock(stdout: Str) -> (List<Text>, Text) {
  (before, some(rest)) = stdout.cut_text("ESTIMATED STOCK") else panic("there's a stock table")
  (stock_table, some(after)) = rest.cut_text("\n\n") else panic("the rates follow it")
  (stock_table.lines()[2].words().map(word => "{word}"), before + after)
}

fn trees_in(cell: Str) -> Int {
  if cell == "-" { return 0 }
  cell.replace(",", "").to_int() else panic("the cell is a count")
}

// Tries every multiple up to the ceiling. Of two that are as near, it takes the larger.
fn nearest_allowed(trees: Int, step: Int, ceiling: Int) -> Int {
  var best = 0
  for multiple in 0..=ceiling by step {
    if (multiple - trees).abs() <= (best - trees).abs() { best = multiple }
  }

  best
}

test "rounding changes just Standing and Saleable, as a model does" (
  left: Remainder,
  cut: FewTrees,
  dead: FewTrees,
  ordered: FewTrees,
  has_sampled_death: Bool,
  step: Step,
) with scenarios {
  rows = Rows {
    plantings: "A,Fir,2020,{left + cut + dead},1",
    harvests: "A,2027,{cut},{dead}",
    samples: grown_to("A", "6.5 6.5:gap 7.5 5.5" + if has_sampled_death { " dead" } else { "" }),
    orders: "Lot,Fir,7-8,No. 1,{ordered},,",
  }

  asking = "Mart,Fir,6-7,No. 1,999,,,"
  options = "--seasons 2 --min-trees 4"
  (exact, usual) = cut_out_stock(run_on(rows, options, asking).stdout)
  (rounded, rest) = cut_out_stock(run_on(rows, "{options} --round {step}", asking).stdout)
  expect rest == usual
  expect rounded[..5] == exact[..5] and rounded[7..] == exact[7..]

  ceiling = trees_in(exact[2]) - trees_in(exact[3]) - trees_in(exact[4])
  for column in [5, 6] {
    expect trees_in(rounded[column]) == nearest_allowed(trees_in(exact[column]), step, ceiling)
  }
}
