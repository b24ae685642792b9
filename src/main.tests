// These run the real main on a simulated machine. The figures were worked out by hand.

import server/scenarios { CommandResult, run_command, write_file }
import ./fixtures { Rows, requests_header, walk }

// Returns the name and text of each file in the farm's folder.
fn named_files(rows: Rows) -> List<(Text, Text)> {
  texts = rows.files()
  [
    ("plantings.csv", texts.plantings),
    ("harvests.csv", texts.harvests),
    ("samples.csv", texts.samples),
    ("grades.csv", texts.grades),
    ("sizes.csv", texts.sizes),
    ("orders.csv", texts.orders),
  ]
}

// Plays a scene on a machine that has these records in the folder farm/.
fn with_farm(rows: Rows, scene: fn()) {
  texts = named_files(rows).map(((name, text)) => ("farm/{name}", text))
  files = texts.map(file => (file.0[..], file.1.bytes))
  scenarios.run(main, autostart: false, files: files, scene)
}

// Runs the outlook from 2027. `asking` has the rows of a file to pass as --requests.
fn run_on(rows: Rows, options: Str = "", asking: Str? = none) -> CommandResult {
  var command = "farm --from 2027 {options}", outcome = CommandResult {}
  with_farm(rows, () => {
    if asking is some(lines) {
      write_file("requests.csv", "{requests_header}\n{lines}")
      command += " --requests requests.csv"
    }

    outcome = run_command(command)
  })

  outcome
}

fn success(output: Str) -> CommandResult { CommandResult { stdout: "{output}\n" } }

fn refusal(message: Str) -> CommandResult {
  CommandResult { exit_code: 1, stderr: "treecrop: {message}\n" }
}

fn small_farm() -> Rows {
  Rows {
    plantings: "A,Fir,2020,1000,1\nB,Fir,2026,500,4\nC,Pine,2027,100,1",
    samples: walk("A", 2026, "5 5 6 6 5") + walk("A", 2027, "6 6:gap 7:gap;fork 7:rot dead"),
    orders: "Ann,Fir,6-7,No. 1,300,,\nBo,Fir,7-8,No. 2,150,,",
  }
}

test "the report sets each season's trees against its orders" with scenarios {
  stdout = run_on(small_farm(), "--seasons 3 --min-trees 4").stdout
  expect stdout.cut_text("\n\nESTIMATED STOCK").0 == """
    Seasons that run short: 2028, 2029
    Unsold trees grow on, and later seasons count on them.

    SEASON 2027: every order is covered
    Species  Size  Premium  No. 1  No. 2  Saleable  Ordered  Short  Unsold
    Fir      6-7       200    200      -       400      300      -     100
    Fir      7-8         -      -    200       200      150      -      50

    SEASON 2028: 210 trees short
    Species  Size  Premium  No. 1  No. 2  Saleable  Ordered  Short  Unsold
    Fir      6-7        80     80     80       240      300    140      80  240 on borrowed growth
    Fir      7-8        80      -      -        80      150     70       -

    Short order  Species  Size  Grade  Ordered  Short
    Ann          Fir      6-7   No. 1      300    140
    Bo           Fir      7-8   No. 2      150     70

    SEASON 2029: 386 trees short
    Species  Size  Premium  No. 1  No. 2  Saleable  Ordered  Short  Unsold
    Fir      6-7         -      -      -         -      300    300       -
    Fir      7-8         -      -     64        64      150     86       -  64 on borrowed growth

    Short order  Species  Size  Grade  Ordered  Short
    Ann          Fir      6-7   No. 1      300    300
    Bo           Fir      7-8   No. 2      150     86
    """
}

test "each line names its own species, and a single tree short is reported" with scenarios {
  rows = Rows {
    plantings: "A,Fir,2020,100,\nB,Pine,2020,200,\nC,Pine,2025,50,6",
    samples: walk("A", 2026, "5 5")
      + walk("A", 2027, "6 6:gap")
      + walk("B", 2026, "6 6")
      + walk("B", 2027, "6.5 6.5:fork"),
    orders: "Ann,Fir,6-7,No. 1,100,,\nBo,Pine,7-8,Premium,26,,",
  }

  expect run_on(rows, "--seasons 1 --min-trees 2").stdout == """
    Seasons that run short: 2027
    Unsold trees grow on, and later seasons count on them.

    SEASON 2027: 1 tree short
    Species  Size  Premium  No. 1  No. 2  Saleable  Ordered  Short  Unsold
    Fir      6-7        50     50      -       100      100      -       -
    Pine     6-7       100      -    100       200        -      -     200
    Pine     7-8        25      -     25        50       26      1      25  50 on borrowed growth

    Short order  Species  Size  Grade    Ordered  Short
    Bo           Pine     7-8   Premium       26      1

    ESTIMATED STOCK IN 2027
    Block  Species  Planted  Cut  Known dead  Standing  Saleable  Height  Based on
    A      Fir          100    -           -       100       100    6.00  2 trees in 2027
    B      Pine         200    -           -       200       200    6.50  2 trees in 2027
    C      Pine          50    -           -        50        50    7.00  unmeasured, grades from Pine

    YEARLY GROWTH AND LOSSES
    Block  Growth  Source                        Loss  Source
    A        1.00  own, 2 trees                 0.00%  own, 2 trees
    B        0.50  own, 2 trees                 0.00%  own, 2 trees
    C        0.50  borrowed from Pine, 2 trees  0.00%  borrowed from Pine, 2 trees

    """
}

test "heights measured this season don't rest on a borrowed rate" with scenarios {
  rows = Rows { ..small_farm(), samples: small_farm().samples + walk("B", 2027, "6") }
  options = "--min-trees 4 --seasons"
  expect not run_on(rows, "{options} 1").stdout.contains("on borrowed growth")
  expect run_on(rows, "{options} 2").stdout.contains(" 400 on borrowed growth\n")
}

test "the summary warns when the first season's harvest has begun" with scenarios {
  rows = Rows { ..small_farm(), harvests: "A,2027,600,", orders: "" }
  expect run_on(rows, "--min-trees 4").stdout.starts_with("""
    Seasons that run short: none
    Unsold trees grow on, and later seasons count on them.
    Trees already cut in 2027 are left out, but that season's orders count in full.

    SEASON 2027: no orders
    No trees are saleable.
    """)
}

test "it doesn't warn of an earlier harvest, or of trees written off" with scenarios {
  rows = Rows { ..small_farm(), harvests: "A,2026,600,\nA,2027,,5", orders: "" }
  expect run_on(rows, "--min-trees 4").stdout.starts_with("""
    Seasons that run short: none
    Unsold trees grow on, and later seasons count on them.

    SEASON 2027: no orders
    """)
}

test "the summary ends with the skipped seasons that have orders and no cut" with scenarios {
  rows = Rows {
    harvests: "A,2028,100,0\nA,2029,0,10",
    samples: walk("A", 2026, "5.5 ".repeat(10)) + walk("A", 2027, "6.5 ".repeat(10)),
    sizes: "6 ft up,6,",
    orders: "Lot,Fir,6 ft up,No. 1,600,,",
  }

  with_farm(rows, () => {
    command = "farm --from 2030 --seasons 2 --min-trees 5"
    expect run_command(command).stdout.starts_with("""
      Seasons that run short: 2031
      Unsold trees grow on, and later seasons count on them.
      No cut is recorded for the orders of 2027, 2029, so those trees still count as standing.

      SEASON 2030: every order is covered
      Species  Size     Premium  No. 1  No. 2  Saleable  Ordered  Short  Unsold
      Fir      6 ft up      890      -      -       890      600      -     290
      """)

    write_file("farm/harvests.csv", "{rows.files().harvests}\nA,2030,1,")
    expect run_command(command).stdout.contains("orders count in full.\nNo cut is recorded")
  })
}

test "by default it covers five seasons, from this year" with scenarios {
  with_farm(Rows { plantings: "A,Fir,1960,9,", samples: walk("A", 1961, "1") }, () => {
    this_year = time.date(Clock.now()).year
    stdout = run_command("farm --assume-growth 1 --assume-loss 0").stdout
    expect stdout.lines().filter(line => line.starts_with("SEASON")).join("|")
      == List.filled_by(5, ahead => "SEASON {this_year + ahead}: no orders").join("|")
  })
}

test "the report has each block's stock, and labels what was borrowed" with scenarios {
  expect run_on(small_farm(), "--min-trees 4").stdout.ends_with("""
    ESTIMATED STOCK IN 2027
    Block  Species  Planted  Cut  Known dead  Standing  Saleable  Height  Based on
    A      Fir        1,000    -           1       800       600    6.50  4 trees in 2027
    B      Fir          500    -           -       400         -    5.00  unmeasured, grades from Fir
    C      Pine         100    -           -       100         -    1.00  unmeasured, grades from the whole farm

    YEARLY GROWTH AND LOSSES
    Block  Growth  Source                                   Loss  Source
    A        1.00  own, 4 trees                           20.00%  own, 5 trees
    B        1.00  borrowed from Fir, 4 trees             20.00%  borrowed from Fir, 5 trees
    C        1.00  borrowed from the whole farm, 4 trees  20.00%  borrowed from the whole farm, 5 trees

    """)
}

test "the stock table counts the cut and the dead, in the records or the rows" with scenarios {
  rows = Rows {
    plantings: "A,Fir,2020,2000,\nB,Fir,2020,500,\nC,Pine,2020,100,",
    harvests: "A,2025,1000,30\nA,2026,200,\nC,2026,100,",
    samples: walk("A", 2027, "5 6")
      + walk("B", 2027, "7 7:rot cut cut dead")
      + walk("C", 2026, "6"),
  }

  expect run_on(rows, "--assume-growth 1 --assume-loss 0").stdout.contains("""
    Block  Species  Planted    Cut  Known dead  Standing  Saleable  Height  Based on
    A      Fir        2,000  1,200          30       770       385    5.50  2 trees in 2027
    B      Fir          500      2           1       200       100    7.00  2 trees in 2027
    C      Pine         100    100           -         -         -       -  1 tree in 2026
    """)
}

test "a death that's both sampled and written off that year comes off once" with scenarios {
  var plantings = "", samples = ""
  for block in ["Same", "More", "Earlier", "LastYear", "Later"] {
    year = if block == "LastYear" or block == "Later" { 2026 } else { 2027 }
    plantings += "{block},Fir,2020,1000,1\n"
    samples += walk(block, year - 1, "5.5 ".repeat(10))
    samples += walk(block, year, "6.5 ".repeat(8) + "dead dead")
  }

  plantings += "Small,Fir,2020,10,1"
  samples += walk("Small", 2026, "5.5 ".repeat(10))
  samples += walk("Small", 2027, "6.5 ".repeat(5) + "dead ".repeat(5))
  harvests = """
    Same,2027,0,200
    More,2027,100,250
    Earlier,2021,0,150
    Earlier,2027,0,120
    LastYear,2026,0,400
    Later,2027,0,100
    Small,2027,0,5
    """

  rows = Rows { plantings, harvests, samples }
  expect run_on(rows, "--seasons 1 --min-trees 5").stdout.contains("""
    Block     Species  Planted  Cut  Known dead  Standing  Saleable  Height  Based on
    Same      Fir        1,000    -         200       800       800    6.50  8 trees in 2027
    More      Fir        1,000  100         250       650       650    6.50  8 trees in 2027
    Earlier   Fir        1,000    -         270       730       730    6.50  8 trees in 2027
    LastYear  Fir        1,000    -         400       600       600    7.50  8 trees in 2026
    Later     Fir        1,000    -         100       540       540    7.50  8 trees in 2026
    Small     Fir           10    -           5         5         5    6.50  5 trees in 2027
    """)
}

test "a block can borrow its growth and still have its own loss rate" with scenarios {
  rows = small_farm()
  samples = rows.samples + walk("B", 2026, "4") + walk("B", 2027, "4.5")
  expect run_on(Rows { ..rows, samples }, "--min-trees 5").stdout.ends_with("""
    Block  Growth  Source                                   Loss  Source
    A        0.90  borrowed from Fir, 5 trees             20.00%  own, 5 trees
    B        0.90  borrowed from Fir, 5 trees             16.67%  borrowed from Fir, 6 trees
    C        0.90  borrowed from the whole farm, 5 trees  16.67%  borrowed from the whole farm, 6 trees

    """)
}

test "a farm with too few trees measured again is told how to assume its rates" with scenarios {
  expect run_on(small_farm()) == refusal(
    "too few trees were measured again to learn the yearly growth "
      + "(4, and --min-trees is 10); give one with --assume-growth"
  )

  assumed = run_on(small_farm(), "--assume-growth 0.8 --assume-loss 2.5")
  expect assumed.stdout.contains("A        0.80  assumed  2.50%  assumed\n")
  expect assumed.stdout.contains(" on assumed growth\n")
}

test "a mistake in the records exits with 1, and prints no report" with scenarios {
  expect run_on(Rows {}, "--assume-growth 1 --assume-loss 0")
    == refusal("samples.csv has no living tree to estimate from")
  expect run_on(Rows { harvests: "Z,2026,5," })
    == refusal(`harvests.csv, line 2: the block "Z" isn't in plantings.csv`)
}

test "a partial walk is refused" with scenarios {
  before = walk("A", 2025, "4.5 ".repeat(10)) + walk("A", 2026, "5.5 ".repeat(10))
  (notes, fault) = each(
    ("dead dead dead dead dead dead", "lists no living tree, and skips 4"),
    ("6.5:rot 6.5:rot 6.5:rot 6.5:rot", "skips 6"),
  )
  expect run_on(Rows { samples: before + walk("A", 2027, notes) }, "--seasons 1 --min-trees 5")
    == refusal(
      "samples.csv, line 22: this row's walk {fault} of the 10 found alive in 2026, "
        + "such as the tree on line {12 + notes.words().count()}; list every tree in the row"
    )
}

test "a wild height is refused" with scenarios {
  samples =
    walk("A", 2026, "5.5 ".repeat(10)) + walk("A", 2027, "6.5 ".repeat(6) + "65 6.5 6.5 6.5")
  expect run_on(Rows { samples }, "--seasons 1 --min-trees 5") == refusal(
    "samples.csv, line 18: 65.00 is over five times this block's median height in 2027, 6.50; "
      + "correct the height"
  )
}

test "more living trees than the harvests leave are refused" with scenarios {
  samples = walk("A", 2026, "5.5 ".repeat(10)) + walk("A", 2027, "6.5 ".repeat(10))
  expect run_on(Rows { samples, harvests: "A,2026,990,7" }, "--seasons 1 --min-trees 5") == refusal(
    `samples.csv, line 15: that makes 4 alive in "A" in 2027, but earlier years' cut and dead `
      + "leave 3 of the 1000 planted; correct the samples, harvests.csv or plantings.csv"
  )
}

test "more cut trees than were planted are refused" with scenarios {
  rows = Rows {
    plantings: "A,Fir,2020,100,1",
    harvests: "A,2025,40,0\nA,2026,56,0",
    samples: walk("A", 2024, "5.5 ".repeat(10))
      + walk("A", 2025, "6.5 ".repeat(5) + "cut ".repeat(5)),
  }

  expect run_on(rows, "--seasons 1 --min-trees 5") == refusal(
    `harvests.csv, line 3: "A" has 101 trees cut, of 100 planted, counting 5 stumps in samples.csv `
      + "that no year's cut accounts for; correct the years or counts of its cuts, or the stumps"
  )
}

test "records at each limit are accepted, and an empty block says why" with scenarios {
  rows = Rows {
    plantings: """
      Half,Fir,2020,1000,1
      Tall,Fir,2025,100,1
      Last,Fir,2020,100,1
      Stumps,Fir,2020,1000,1
      Young,Fir,2026,2000,1
      Cleared,Fir,2020,100,1
      """,
    harvests: "Last,2026,95,0\nStumps,2026,20,0\nCleared,2026,100,0",
    samples: walk("Half", 2026, "5.5 ".repeat(10))
      + walk("Half", 2026, "5.5 ".repeat(5), row: 2)
      + walk("Half", 2027, "6.5 ".repeat(5))
      + walk("Tall", 2027, "0.5 0.5 1 5")
      + walk("Last", 2027, "6.5 ".repeat(5))
      + walk("Stumps", 2026, "6.5 ".repeat(5))
      + walk("Stumps", 2027, "cut ".repeat(5))
      + walk("Young", 2027, "dead")
      + walk("Cleared", 2026, "6.5 6.5 6.5 6.5 dead"),
  }

  expect run_on(rows, "--seasons 1 --min-trees 5").stdout.contains("""
    Block    Species  Planted  Cut  Known dead  Standing  Saleable  Height  Based on
    Half     Fir        1,000    -           -     1,000     1,000    6.50  5 trees in 2027
    Tall     Fir          100    -           -       100         -    1.75  4 trees in 2027
    Last     Fir          100   95           -         5         5    6.50  5 trees in 2027
    Stumps   Fir        1,000   20           -         -         -       -  no sampled tree is left
    Young    Fir        2,000    -           1         -         -       -  no sampled tree is left
    Cleared  Fir          100  100           1         -         -       -  4 trees in 2026

    YEARLY GROWTH AND LOSSES
    Block    Growth  Source                       Loss  Source
    Half       1.00  own, 5 trees                0.00%  own, 5 trees
    Tall       1.00  borrowed from Fir, 5 trees  0.00%  borrowed from Fir, 10 trees
    Last       1.00  borrowed from Fir, 5 trees  0.00%  borrowed from Fir, 10 trees
    Stumps     1.00  borrowed from Fir, 5 trees  0.00%  own, 5 trees
    Young      1.00  borrowed from Fir, 5 trees  0.00%  borrowed from Fir, 10 trees
    Cleared    1.00  borrowed from Fir, 5 trees  0.00%  borrowed from Fir, 10 trees
    """)
}

test "a mistake in any file names that file and its line" with scenarios {
  (name, text) = named_files(small_farm())[each(0..6)]
  with_farm(small_farm(), () => {
    write_file("farm/{name}", "{text.trim_end()}\nstray")
    expect run_command("farm --from 2027") == refusal(
      "{name}, line {text.trim_end().lines().size + 1}: "
        + "a row has a different number of cells than the header"
    )
  })
}

test "a file in another encoding is a mistake, and isn't guessed at" with scenarios {
  with_farm(small_farm(), () => {
    write_file("farm/sizes.csv", concat(["size,from,below\n6", [0xbd], ",6.5,"]))
    expect run_command("farm --from 2027")
      == refusal("sizes.csv, line 2: this isn't UTF-8; save the file as CSV UTF-8")
  })
}

type FileNumber = Int where 0 <= it < 6
type NotAscii = u8 where it >= 0x80

test "a stray byte anywhere in any file is pointed out by its line" (
  number: FileNumber,
  place: Size,
  byte: NotAscii,
) with scenarios {
  (name, text) = named_files(small_farm())[number]
  at = place % (text.size + 1)
  with_farm(small_farm(), () => {
    write_file("farm/{name}", concat([text[..at], [byte], text[at..]]))
    outcome = run_command("farm --from 2027")
    expect outcome.exit_code == 1 and outcome.stdout.is_empty()
    expect outcome.stderr.starts_with("treecrop: {name}, line {text[..at].split('\n').count()}: ")
  })
}

test "a bad option or a missing file exits with 2" with scenarios {
  with_farm(small_farm(), () => {
    expect run_command("barn") == CommandResult {
      exit_code: 2,
      stderr: "treecrop: barn/plantings.csv: no such file or folder\n",
    }

    for option in [
      "--from 27", "--seasons 0", "--min-trees 0", "--assume-loss 101", "--assume-growth -1",
    ] {
      expect run_command("farm {option}").exit_code == 2
    }
  })
}

test "the largest numbers that are accepted don't overflow" with scenarios {
  rows = Rows {
    plantings: "A,Fir,1000,1000000000,",
    samples: walk("A", 1000, "0") + walk("A", 1001, "100000"),
    orders: "Ann,Fir,6-7,No. 1,1000000000,,\nBo,Fir,6-7,No. 1,1000000000,,",
  }

  with_farm(rows, () => {
    stdout = run_command("farm --from 9999 --seasons 100 --min-trees 1").stdout
    expect stdout.contains("SEASON 9999: 2,000,000,000 trees short")
    expect stdout.contains("1,000,000,000         -  899900000.00  1 tree in 1001")
  })
}

// Returns the walks of 2026 and 2027, for trees that grew by 1 to the heights in the notes.
fn grown_to(block: Str, notes: Str) -> Text {
  before = notes.replace("5.5", "4.5").replace("6.5", "5.5").replace("7.5", "6.5")
  walk(block, 2026, before.replace("dead", "5.5")) + walk(block, 2027, notes)
}

// Block A has 500 trees of 6.5 and 500 of 5.5, and loses none.
fn two_heights(standing: Str) -> Rows {
  Rows { samples: grown_to("A", "6.5 ".repeat(5) + "5.5 ".repeat(5)), orders: standing }
}

// Expects this answer, after just the report that's printed without requests.
fn expect_answer(rows: Rows, options: Str, asking: Str, answer: Str, margin: Int = 0) {
  with_margin = if margin > 0 { "{options} --margin {margin}" } else { "{options}" }
  expect run_on(rows, with_margin, asking) == success("{run_on(rows, options).stdout}\n{answer}")
}

test "requests are answered from the top, and earlier promises are protected" with scenarios {
  asking = """
    Mart,Fir,7-8,No. 1,150,2028,2029,
    Church,Fir,6-7,No. 1,100,,2028,
    Club,Fir,6-7,No. 1,10,2029,,
    """

  expect_answer(
    two_heights("Lot,Fir,7-8,No. 1,300,2028,"),
    "--seasons 3 --min-trees 5",
    asking,
    """
      REQUESTS: 400 promised of 510 asked
      Orders after 2029 aren't protected.
      Buyer   Species  Size  Grade  Season  Asked  Promised  Limited by
      Mart    Fir      7-8   No. 1    2028    150       150  -
      Mart    Fir      7-8   No. 1    2029    150       150  -
      Church  Fir      6-7   No. 1    2027    100        50  Mart in 2028
      Church  Fir      6-7   No. 1    2028    100        50  Mart in 2029
      Club    Fir      6-7   No. 1    2029     10         -  too few trees
      """,
  )
}

test "a promise doesn't make a short order shorter" with scenarios {
  rows = Rows {
    plantings: "A,Fir,2020,1000,1\nP,Pine,2020,200,1",
    samples: grown_to("A", "6.5 ".repeat(4) + "6.5:gap 6.5:rot ".repeat(3))
      + grown_to("P", "6.5 ".repeat(5)),
    orders: "Hotel,Fir,7-8,Premium,450,2028,2028",
  }

  asking = """
    Florist,Fir,6-7,Premium,50,2027,2027,
    Mart,Fir,6-7,No. 1,400,2027,2027,
    Mart,Pine,6-7,No. 1,1000000000,2027,2027,
    """

  expect_answer(rows, "--seasons 2 --min-trees 5", asking, """
    REQUESTS: 500 promised of 1,000,000,450 asked
    Buyer    Species  Size  Grade    Season          Asked  Promised  Limited by
    Florist  Fir      6-7   Premium    2027             50         -  Hotel in 2028
    Mart     Fir      6-7   No. 1      2027            400       300  Hotel in 2028
    Mart     Pine     6-7   No. 1      2027  1,000,000,000       200  too few trees
    """)
}

test "a request whose least isn't met is told how many are spare" with scenarios {
  asking = """
    Truck,Fir,6-7,No. 1,400,,,250
    Van,Fir,6-7,No. 1,250,2027,2027,200
    Cart,Fir,6-7,No. 1,20,2027,2027,10
    """

  expect_answer(
    two_heights("Lot,Fir,7-8,No. 1,300,2028,2028"),
    "--seasons 2 --min-trees 5",
    asking,
    """
      REQUESTS: 600 promised of 1,070 asked
      Buyer  Species  Size  Grade  Season  Asked  Promised  Limited by
      Truck  Fir      6-7   No. 1    2027    400         -  only 200 to spare
      Truck  Fir      6-7   No. 1    2028    400       400  -
      Van    Fir      6-7   No. 1    2027    250       200  Lot in 2028
      Cart   Fir      6-7   No. 1    2027     20         -  Lot in 2028
      """,
  )
}

test "a rounded death doesn't limit a promise of other trees" with scenarios {
  rows = Rows {
    plantings: "A,Fir,2020,21,1",
    samples: grown_to("A", "7.5 ".repeat(11) + "6.5:gap ".repeat(9) + "dead"),
    orders: "Shop,Fir,7-8,No. 1,1,2027,2027\nLot,Fir,7-8,No. 1,9,2028,2028",
  }

  expect_answer(
    rows,
    "--seasons 2 --min-trees 5",
    "Mart,Fir,7-8,No. 1,20,2027,2027,",
    """
      REQUESTS: 10 promised of 20 asked
      Buyer  Species  Size  Grade  Season  Asked  Promised  Limited by
      Mart   Fir      7-8   No. 1    2027     20        10  too few trees
      """,
  )
}

test "the answer warns only of orders for trees after the last season" with scenarios {
  (order, warns) = each(
    ("1,,", true),
    ("1,2040,2040", true),
    ("1,,2029", true),
    ("1,,2028", false),
    ("0,,", false),
  )
  warning = if warns { "Orders after 2028 aren't protected.\n" } else { "" }
  expect_answer(
    two_heights("Lot,Fir,7-8,No. 1,{order}"),
    "--seasons 2 --min-trees 5",
    "",
    "REQUESTS: 0 promised of 0 asked\n{warning}"
      + "Buyer  Species  Size  Grade  Season  Asked  Promised  Limited by",
  )
}

test "a mistake in the requests exits with 1, and a missing file with 2" with scenarios {
  with_farm(two_heights(""), () => {
    command = "farm --from 2027 --seasons 2 --min-trees 5 --requests asks.csv"
    expect run_command(command)
      == CommandResult { exit_code: 2, stderr: "treecrop: asks.csv: no such file or folder\n" }

    asking = "Mart,Fir,6-7,No. 1,100,,,\nClub,Fir,7-8,No. 1,100,2028,2029,"
    write_file("asks.csv", "{requests_header}\n{asking}")
    expect run_command(command)
      == refusal("asks.csv, line 3: 2029 is outside the outlook's seasons, 2027 to 2028")
  })
}

test "a margin holds trees back, and is rounded up" with scenarios {
  asking = "Mart,Fir,6-7,No. 1,600,,,\nClub,Fir,6-7,No. 1,5,2027,2027,"
  expect_answer(
    two_heights("Lot,Fir,7-8,No. 1,301,2028,2028"),
    "--seasons 2 --min-trees 5",
    asking,
    """
      REQUESTS: 531 promised of 1,205 asked, with a margin of 20%
      Buyer  Species  Size  Grade  Season  Asked  Promised  Limited by
      Mart   Fir      6-7   No. 1    2027    600       115  margin
      Mart   Fir      6-7   No. 1    2028    600       416  margin
      Club   Fir      6-7   No. 1    2027      5         -  margin
      """,
    margin: 20,
  )
}

test "a promise has to pass without the margin as well as with it" with scenarios {
  rows = Rows {
    samples: grown_to("A", "6.5 ".repeat(4) + "6.5:gap ".repeat(2) + "7.5 ".repeat(4)),
    orders: "Lot,Fir,6-7,No. 1,150,2027,2027\nHotel,Fir,7-8,No. 1,450,2028,2028",
  }

  asking = "Mart,Fir,6-7,No. 1,100,2027,2027,\nClub,Fir,7-8,No. 1,300,2027,2027,"
  expect_answer(
    rows,
    "--seasons 2 --min-trees 5",
    asking,
    """
      REQUESTS: 266 promised of 400 asked, with a margin of 50%
      Buyer  Species  Size  Grade  Season  Asked  Promised  Limited by
      Mart   Fir      6-7   No. 1    2027    100         -  Hotel in 2028
      Club   Fir      7-8   No. 1    2027    300       266  margin
      """,
    margin: 50,
  )
}

test "a margin is a whole number from 0 to 100, and needs requests" with scenarios {
  with_farm(two_heights(""), () => {
    write_file("asks.csv", requests_header)
    command = "farm --from 2027 --min-trees 5"
    for option in ["-1", "101", "2.5"] {
      expect run_command("{command} --requests asks.csv --margin {option}").exit_code == 2
    }

    for option in ["0", "20"] {
      expect run_command("{command} --margin {option}").exit_code == 2
    }

    expect run_command("{command} --requests asks.csv --margin 0")
      == run_command("{command} --requests asks.csv")
  })
}

test "the largest requests are answered, even in seasons after 9999" with scenarios {
  rows = Rows { plantings: "A,Fir,9999,1000000000,", samples: walk("A", 9999, "6") }
  with_farm(rows, () => {
    write_file("asks.csv", "{requests_header}\nAnn,Fir,6-7,No. 1,1000000000,,,")
    rates = "--assume-growth 0 --assume-loss 0"
    expect run_command("farm --from 9999 {rates} --requests asks.csv --margin 100").stdout
      .contains("REQUESTS: 500,000,000 promised of 5,000,000,000 asked, with a margin of 100%\n")
  })
}

test "a promise is labeled with its own trees on borrowed growth" with scenarios {
  rows = Rows {
    plantings: "A,Fir,2020,1000,1\nYoung,Fir,2027,500,5",
    samples: grown_to("A", "5.5 ".repeat(9) + "dead"),
    orders: "Lot,Fir,6-7,No. 1,700,2028,2028",
  }

  expect_answer(
    rows,
    "--seasons 2 --min-trees 5",
    "Mart,Fir,6-7,No. 1,1000,2028,,",
    """
      REQUESTS: 560 promised of 1,000 asked
      Buyer  Species  Size  Grade  Season  Asked  Promised  Limited by
      Mart   Fir      6-7   No. 1    2028  1,000       560  too few trees  450 on borrowed growth
      """,
  )
}

// Mart would get 400 of A's 500 trees, but Club's promise leaves it only 250 of them.
test "labels count a promise's trees once all are made, with no margin" with scenarios {
  rows = Rows { ..two_heights(""), plantings: "A,Fir,2020,1000,1\nYoung,Fir,2027,500,6" }
  asking = "Mart,Fir,7-8,No. 1,400,2028,,\nClub,Fir,6-7,No. 1,250,,2027,"
  expect_answer(
    rows,
    "--seasons 2 --min-trees 5",
    asking,
    """
      REQUESTS: 650 promised of 650 asked, with a margin of 10%
      Buyer  Species  Size  Grade  Season  Asked  Promised  Limited by
      Mart   Fir      7-8   No. 1    2028    400       400  -           150 on borrowed growth
      Club   Fir      6-7   No. 1    2027    250       250  -
      """,
    margin: 10,
  )
}

test "a promise is labeled with its trees on assumed growth" with scenarios {
  rows = Rows { samples: walk("A", 2027, "6") }
  asking = "Ann,Fir,6-7,No. 1,10,,,"
  rates = "--assume-growth 0.5 --assume-loss 0"
  expect run_on(rows, "--seasons 3 {rates}", asking).stdout.ends_with("""
    Ann    Fir      6-7   No. 1    2027     10        10  -
    Ann    Fir      6-7   No. 1    2028     10        10  -              10 on assumed growth
    Ann    Fir      6-7   No. 1    2029     10         -  too few trees

    """)
}

// Of 1,000 trees planted, 875 are standing and 375 are saleable.
fn one_in_eight_dead(standing: Str) -> Rows {
  Rows { samples: grown_to("A", "6.5 6.5 6.5 5.5 5.5 5.5 5.5 dead"), orders: standing }
}

test "the stock table is rounded, and the seasons aren't" with scenarios {
  rows = one_in_eight_dead("Lot,Fir,6-7,No. 1,410,,")
  expect run_on(rows, "--seasons 2 --min-trees 5 --round 50").stdout == """
    Seasons that run short: 2027
    Unsold trees grow on, and later seasons count on them.

    SEASON 2027: 35 trees short
    Species  Size  Premium  No. 1  No. 2  Saleable  Ordered  Short  Unsold
    Fir      6-7       375      -      -       375      410     35       -

    Short order  Species  Size  Grade  Ordered  Short
    Lot          Fir      6-7   No. 1      410     35

    SEASON 2028: every order is covered
    Species  Size  Premium  No. 1  No. 2  Saleable  Ordered  Short  Unsold
    Fir      6-7       437      -      -       437      410      -      27

    ESTIMATED STOCK IN 2027, rounded to 50 trees
    Block  Species  Planted  Cut  Known dead  Standing  Saleable  Height  Based on
    A      Fir        1,000    -           1       900       400    5.93  7 trees in 2027

    YEARLY GROWTH AND LOSSES
    Block  Growth  Source          Loss  Source
    A        1.00  own, 7 trees  12.50%  own, 8 trees

    """
}

fn stock_section(outcome: CommandResult) -> Text {
  outcome.stdout.split_text("\n\n").first_where(section => section.starts_with("ESTIMATED STOCK"))
    else panic("there's a stock table")
}

test "the figures from the records stay exact" with scenarios {
  rows = Rows {
    plantings: "A,Fir,2020,2437,1\nB,Pine,2020,1263,1\nYoung,Fir,2026,1815,1",
    harvests: "A,2026,318,0\nB,2023,0,47",
    samples: one_in_eight_dead("").samples + grown_to("B", "7.5 7.5 7.5 7.5 6.5:rot dead"),
  }

  expect stock_section(run_on(rows, "--seasons 1 --min-trees 5 --round 100")) == """
    ESTIMATED STOCK IN 2027, rounded to 100 trees
    Block  Species  Planted  Cut  Known dead  Standing  Saleable  Height  Based on
    A      Fir        2,437  318           1     1,800       800    5.93  7 trees in 2027
    B      Pine       1,263    -          48     1,100       800    7.30  5 trees in 2027
    Young  Fir        1,815    -           -     1,600         -    2.00  unmeasured, grades from Fir
    """
}

test "a figure that rounds to zero is a dash, and its block keeps its height" with scenarios {
  rows = Rows {
    plantings: "A,Fir,2020,130,1\nYard,Fir,2020,24,1",
    samples: walk("A", 2026, "5.5 " + "3.5 ".repeat(7))
      + walk("A", 2027, "6.5 " + "4.5 ".repeat(6) + "dead")
      + grown_to("Yard", "7.5 ".repeat(5)),
  }

  expect stock_section(run_on(rows, "--seasons 1 --min-trees 5 --round 50")) == """
    ESTIMATED STOCK IN 2027, rounded to 50 trees
    Block  Species  Planted  Cut  Known dead  Standing  Saleable  Height  Based on
    A      Fir          130    -           1       100         -    4.78  7 trees in 2027
    Yard   Fir           24    -           -         -         -    7.50  5 trees in 2027
    """
}

test "the heading writes a thousand with a comma" with scenarios {
  rows = Rows { ..one_in_eight_dead(""), plantings: "A,Fir,2020,20000,1" }
  expect stock_section(run_on(rows, "--seasons 1 --min-trees 5 --round 1000")) == """
    ESTIMATED STOCK IN 2027, rounded to 1,000 trees
    Block  Species  Planted  Cut  Known dead  Standing  Saleable  Height  Based on
    A      Fir       20,000    -           1    18,000     8,000    5.93  7 trees in 2027
    """
}

test "rounding shows no more trees than were planted, less the cut and the dead" with scenarios {
  var samples = grown_to("Mixed", "6.5 6.5 6.5 5.5 5.5") + grown_to("Room", "6.5 ".repeat(49))
  samples += walk("Room", 2027, "dead", row: 2)
  for block in ["Whole", "Cut", "Dead", "Yard"] { samples += grown_to(block, "6.5 ".repeat(5)) }
  rows = Rows {
    plantings: """
      Whole,Fir,2020,980,1
      Cut,Fir,2020,1000,1
      Dead,Fir,2020,1000,1
      Mixed,Fir,2020,980,1
      Room,Fir,2020,1001,1
      Yard,Fir,2020,30,1
      Cleared,Fir,2020,100,1
      """,
    harvests: "Cut,2025,1,\nDead,2025,,1\nCleared,2026,100,",
    samples: samples + walk("Cleared", 2026, "6.5 dead"),
  }

  // Mixed's 588 saleable trees and Room's 981 have room to go up.
  expect stock_section(run_on(rows, "--seasons 1 --min-trees 5 --round 50")) == """
    ESTIMATED STOCK IN 2027, rounded to 50 trees
    Block    Species  Planted  Cut  Known dead  Standing  Saleable  Height  Based on
    Whole    Fir          980    -           -       950       950    6.50  5 trees in 2027
    Cut      Fir        1,000    1           -       950       950    6.50  5 trees in 2027
    Dead     Fir        1,000    -           1       950       950    6.50  5 trees in 2027
    Mixed    Fir          980    -           -       950       600    6.10  5 trees in 2027
    Room     Fir        1,001    -           1     1,000     1,000    6.50  49 trees in 2027
    Yard     Fir           30    -           -         -         -    6.50  5 trees in 2027
    Cleared  Fir          100  100           1         -         -       -  1 tree in 2026
    """
}

test "promises are made from the unrounded stock, and shown to the tree" with scenarios {
  rows = one_in_eight_dead("Lot,Fir,7-8,No. 1,123,2028,2028")
  asking = "Mart,Fir,6-7,No. 1,400,2027,2027,"
  options = "--margin 20 --round 100"
  stdout = run_on(rows, "--seasons 2 --min-trees 5 {options}", asking).stdout
  expect stdout.contains("\nA      Fir        1,000    -           1       900       400    5.93")
  expect stdout.ends_with("""
    REQUESTS: 171 promised of 400 asked, with a margin of 20%
    Buyer  Species  Size  Grade  Season  Asked  Promised  Limited by
    Mart   Fir      6-7   No. 1    2027    400       171  margin

    """)
}

test "--round is a whole number from 1 to 1,000, and 1 changes nothing" with scenarios {
  rows = one_in_eight_dead("Lot,Fir,6-7,No. 1,410,,")
  options = "--seasons 1 --min-trees 5"
  for option in ["0", "1001", "-50", "2.5", "fifty", "1,000", ""] {
    outcome = run_on(rows, "{options} --round {option}")
    expect outcome.exit_code == 2 and outcome.stdout.is_empty()
    expect outcome.stderr.contains("--round")
  }

  expect run_on(rows, "{options} --round 1") == run_on(rows, options)
  with_farm(rows, () => {
    expect run_command("--help").stdout.contains("\n  --round N ")
  })
}

type Remainder = Int where 5 <= it <= 3000  // A planting has room for its five sampled trees.
type FewTrees = Int where 0 <= it <= 900

// Returns the cells of the first block's line in the stock table, and the report without that
// table.
fn cut_out_stock(stdout: Str) -> (List<Text>, Text) {
  (before, some(rest)) = stdout.cut_text("ESTIMATED STOCK") else panic("there's a stock table")
  (stock_table, some(after)) = rest.cut_text("\n\n") else panic("the rates follow it")
  (stock_table.lines()[2].words().map(word => "{word}"), before + after)
}

fn trees_in(cell: Str) -> Int {
  if cell == "-" { return 0 }
  cell.replace(",", "").to_int() else panic("the cell is a count")
}

// Tries every multiple up to the ceiling. Of two that are as near, it takes the larger.
fn nearest_allowed(trees: Int, step: Int, ceiling: Int) -> Int {
  var best = 0
  for multiple in 0..=ceiling by step {
    if (multiple - trees).abs() <= (best - trees).abs() { best = multiple }
  }

  best
}

test "rounding changes just Standing and Saleable, as a model does" (
  left: Remainder,
  cut: FewTrees,
  dead: FewTrees,
  ordered: FewTrees,
  has_sampled_death: Bool,
  step: Step,
) with scenarios {
  rows = Rows {
    plantings: "A,Fir,2020,{left + cut + dead},1",
    harvests: "A,2027,{cut},{dead}",
    samples: grown_to("A", "6.5 6.5:gap 7.5 5.5" + if has_sampled_death { " dead" } else { "" }),
    orders: "Lot,Fir,7-8,No. 1,{ordered},,",
  }

  asking = "Mart,Fir,6-7,No. 1,999,,,"
  options = "--seasons 2 --min-trees 4"
  (exact, usual) = cut_out_stock(run_on(rows, options, asking).stdout)
  (rounded, rest) = cut_out_stock(run_on(rows, "{options} --round {step}", asking).stdout)
  expect rest == usual
  expect rounded[..5] == exact[..5] and rounded[7..] == exact[7..]

  ceiling = trees_in(exact[2]) - trees_in(exact[3]) - trees_in(exact[4])
  for column in [5, 6] {
    expect trees_in(rounded[column]) == nearest_allowed(trees_in(exact[column]), step, ceiling)
  }
}

// It sells two grades, and its sizes are named in feet.
fn two_grade_farm() -> Rows {
  Rows { grades: "Premium,\nNo. 1,gap\ncull,rot", sizes: "6-7 ft,6,7\n7-8 ft,7,8" }
}

// Unless they're learned, growth is 1 and nothing is lost.
const one_plain_season = "--seasons 1 --assume-growth 1 --assume-loss 0"

test "harvesting sampled trees doesn't raise the loss rate" with scenarios {
  rows = Rows {
    ..two_grade_farm(),
    plantings: "A,Fir,2019,1000,1\nB,Fir,2022,2000,1",
    harvests: "A,2026,900,0",
    samples: walk("A", 2026, "7.5 ".repeat(100))
      + walk("A", 2027, "cut ".repeat(90) + "dead ".repeat(10)),
    orders: "Mart,Fir,6-7 ft,Premium,500,2027,2027",
  }

  expect run_on(rows, one_plain_season) == success("""
    Seasons that run short: none
    Unsold trees grow on, and later seasons count on them.

    SEASON 2027: every order is covered
    Species  Size    Premium  No. 1  Saleable  Ordered  Short  Unsold
    Fir      6-7 ft    1,181      -     1,181      500      -     681  1,181 on assumed growth

    ESTIMATED STOCK IN 2027
    Block  Species  Planted  Cut  Known dead  Standing  Saleable  Height  Based on
    A      Fir        1,000  900          10         -         -       -  no sampled tree is left
    B      Fir        2,000    -           -     1,181     1,181    6.00  unmeasured, grades from Fir

    YEARLY GROWTH AND LOSSES
    Block  Growth  Source     Loss  Source
    A        1.00  assumed  10.00%  own, 100 trees
    B        1.00  assumed  10.00%  borrowed from Fir, 100 trees
    """)
}

test "a stump found years later was followed for as long as a dead tree" with scenarios {
  rows = Rows {
    ..two_grade_farm(),
    plantings: "A,Fir,2019,1000,1\nB,Fir,2022,2000,1",
    harvests: "A,2026,800,0",
    samples: walk("A", 2021, "3 ".repeat(10)) + walk("A", 2027, "cut ".repeat(8) + "dead 9"),
  }

  expect run_on(rows, one_plain_season) == success("""
    Seasons that run short: none
    Unsold trees grow on, and later seasons count on them.

    SEASON 2027: no orders
    Species  Size    Premium  No. 1  Saleable  Ordered  Short  Unsold
    Fir      6-7 ft    1,747      -     1,747        -      -   1,747  1,747 on assumed growth

    ESTIMATED STOCK IN 2027
    Block  Species  Planted  Cut  Known dead  Standing  Saleable  Height  Based on
    A      Fir        1,000  800           1       100         -    9.00  1 tree in 2027
    B      Fir        2,000    -           -     1,747     1,747    6.00  unmeasured, grades from Fir

    YEARLY GROWTH AND LOSSES
    Block  Growth  Source    Loss  Source
    A        1.00  assumed  2.67%  own, 10 trees
    B        1.00  assumed  2.67%  borrowed from Fir, 10 trees
    """)
}

test "trees that were sold and recorded aren't promised again" with scenarios {
  rows = Rows {
    ..two_grade_farm(),
    harvests: "A,2026,500,0",
    samples: walk("A", 2026, "6.5 ".repeat(5) + "9 ".repeat(5)),
    orders: "Mart,Fir,6-7 ft,Premium,500,2026,2026",
  }

  expected = """
    Seasons that run short: none
    Unsold trees grow on, and later seasons count on them.

    SEASON 2027: no orders
    No trees are saleable.

    ESTIMATED STOCK IN 2027
    Block  Species  Planted  Cut  Known dead  Standing  Saleable  Height  Based on
    A      Fir        1,000  500           -       500         -   10.00  10 trees in 2026

    YEARLY GROWTH AND LOSSES
    Block  Growth  Source    Loss  Source
    A        1.00  assumed  0.00%  assumed

    REQUESTS: 0 promised of 500 asked
    Buyer  Species  Size    Grade    Season  Asked  Promised  Limited by
    Lot    Fir      7-8 ft  Premium    2027    500         -  too few trees
    """

  expect run_on(rows, one_plain_season, "Lot,Fir,7-8 ft,Premium,500,,,") == success(expected)
}

test "a harvest of more than was saleable goes on to the tallest that aren't culls" with scenarios {
  rows = Rows {
    ..two_grade_farm(),
    harvests: "A,2026,400,0",
    samples: walk("A", 2026, "6.5 6.5 6.5 9 9 5.5 5.5 5.5 5.5 7.5:rot"),
  }

  expect run_on(rows, one_plain_season) == success("""
    Seasons that run short: none
    Unsold trees grow on, and later seasons count on them.

    SEASON 2027: no orders
    Species  Size    Premium  No. 1  Saleable  Ordered  Short  Unsold
    Fir      6-7 ft      400      -       400        -      -     400  400 on assumed growth

    ESTIMATED STOCK IN 2027
    Block  Species  Planted  Cut  Known dead  Standing  Saleable  Height  Based on
    A      Fir        1,000  400           -       600       400    7.42  10 trees in 2026

    YEARLY GROWTH AND LOSSES
    Block  Growth  Source    Loss  Source
    A        1.00  assumed  0.00%  assumed
    """)
}

test "a harvest after stumps were found comes off on top of their share" with scenarios {
  rows = Rows {
    ..two_grade_farm(),
    harvests: "A,2026,100,0\nA,2027,400,0",
    samples: walk("A", 2026, "6.5 ".repeat(10))
      + walk("A", 2026, "6.5 ".repeat(10), row: 2)
      + walk("A", 2027, "cut ".repeat(10)),
  }

  expected = """
    Seasons that run short: none
    Unsold trees grow on, and later seasons count on them.
    Trees already cut in 2027 are left out, but that season's orders count in full.

    SEASON 2027: no orders
    Species  Size    Premium  No. 1  Saleable  Ordered  Short  Unsold
    Fir      7-8 ft      100      -       100        -      -     100  100 on assumed growth

    ESTIMATED STOCK IN 2027
    Block  Species  Planted  Cut  Known dead  Standing  Saleable  Height  Based on
    A      Fir        1,000  500           -       100       100    7.50  20 trees in 2026

    YEARLY GROWTH AND LOSSES
    Block  Growth  Source    Loss  Source
    A        1.00  assumed  0.00%  own, 10 trees

    REQUESTS: 100 promised of 500 asked
    Buyer  Species  Size    Grade    Season  Asked  Promised  Limited by
    Lot    Fir      7-8 ft  Premium    2027    500       100  too few trees  100 on assumed growth
    """

  expect run_on(rows, one_plain_season, "Lot,Fir,7-8 ft,Premium,500,,,") == success(expected)
}

test "stumps aren't promised" with scenarios {
  rows = Rows {
    ..two_grade_farm(),
    plantings: "A,Fir,2020,20,1",
    samples: walk("A", 2026, "6.5 ".repeat(10))
      + walk("A", 2026, "3 ".repeat(10), row: 2)
      + walk("A", 2027, "cut ".repeat(10)),
  }

  expected = """
    Seasons that run short: none
    Unsold trees grow on, and later seasons count on them.

    SEASON 2027: no orders
    No trees are saleable.

    ESTIMATED STOCK IN 2027
    Block  Species  Planted  Cut  Known dead  Standing  Saleable  Height  Based on
    A      Fir           20   10           -        10         -    4.00  20 trees in 2026

    YEARLY GROWTH AND LOSSES
    Block  Growth  Source    Loss  Source
    A        1.00  assumed  0.00%  own, 10 trees

    REQUESTS: 0 promised of 10 asked
    Buyer  Species  Size    Grade    Season  Asked  Promised  Limited by
    Lot    Fir      7-8 ft  Premium    2027     10         -  too few trees
    """

  expect run_on(rows, one_plain_season, "Lot,Fir,7-8 ft,Premium,10,,,") == success(expected)
}

test "a harvest or a write-off first takes the trees that were found gone" with scenarios {
  var samples = ""
  for (block, note) in [("A", "cut "), ("P", "dead ")] {
    samples += walk(block, 2026, "5.5 ".repeat(10)) + walk(block, 2026, "6.5 ".repeat(10), row: 2)
    samples += walk(block, 2027, note.repeat(10))
  }

  rows = Rows {
    ..two_grade_farm(),
    plantings: "A,Fir,2020,200,1\nP,Pine,2020,200,1",
    harvests: "A,2026,120,0\nP,2027,0,100",
    samples,
    orders: "Mart,Fir,7-8 ft,Premium,80,2027,2027",
  }

  expected = """
    Seasons that run short: none
    Unsold trees grow on, and later seasons count on them.

    SEASON 2027: every order is covered
    Species  Size    Premium  No. 1  Saleable  Ordered  Short  Unsold
    Fir      7-8 ft       80      -        80       80      -       -  80 on assumed growth
    Pine     7-8 ft      100      -       100        -      -     100  100 on assumed growth

    ESTIMATED STOCK IN 2027
    Block  Species  Planted  Cut  Known dead  Standing  Saleable  Height  Based on
    A      Fir          200  120           -        80        80    7.50  20 trees in 2026
    P      Pine         200    -         100       100       100    7.50  20 trees in 2026

    YEARLY GROWTH AND LOSSES
    Block  Growth  Source    Loss  Source
    A        1.00  assumed  0.00%  assumed
    P        1.00  assumed  0.00%  assumed

    REQUESTS: 0 promised of 100 asked
    Buyer  Species  Size    Grade    Season  Asked  Promised  Limited by
    Lot    Fir      6-7 ft  Premium    2027     50         -  too few trees
    Lot    Pine     6-7 ft  Premium    2027     50         -  too few trees
    """

  asking = "Lot,Fir,6-7 ft,Premium,50,,,\nLot,Pine,6-7 ft,Premium,50,,,"
  expect run_on(rows, "{one_plain_season} --min-trees 50", asking) == success(expected)
}

test "one row's stumps don't empty a block" with scenarios {
  rows = Rows {
    ..two_grade_farm(),
    plantings: "A,Fir,2020,100,1\nB,Fir,2020,500,1",
    harvests: "A,2026,10,0",
    samples: walk("A", 2025, "5.5 ".repeat(90))
      + walk("A", 2026, "6.5 ".repeat(10), row: 2)
      + walk("A", 2027, "cut ".repeat(10), row: 2)
      + walk("B", 2024, "3.5 3.5 3.5")
      + walk("B", 2026, "6 6 6", row: 2)
      + walk("B", 2027, "cut cut cut", row: 2),
    orders: "Mart,Fir,7-8 ft,Premium,50,,",
  }

  expect run_on(rows, one_plain_season) == success("""
    Seasons that run short: none
    Unsold trees grow on, and later seasons count on them.

    SEASON 2027: every order is covered
    Species  Size    Premium  No. 1  Saleable  Ordered  Short  Unsold
    Fir      6-7 ft      250      -       250        -      -     250  250 on assumed growth
    Fir      7-8 ft       90      -        90       50      -      40  90 on assumed growth

    ESTIMATED STOCK IN 2027
    Block  Species  Planted  Cut  Known dead  Standing  Saleable  Height  Based on
    A      Fir          100   10           -        90        90    7.50  90 trees in 2025
    B      Fir          500    3           -       250       250    6.50  3 trees in 2024

    YEARLY GROWTH AND LOSSES
    Block  Growth  Source    Loss  Source
    A        1.00  assumed  0.00%  own, 10 trees
    B        1.00  assumed  0.00%  borrowed from Fir, 13 trees
    """)
}
