// Bad options, and records that are mistaken or would mislead.

import server/scenarios { CommandResult, run_command, write_file }
import /src/fixtures { Rows, small_farm, two_grade_farm, walk }
import /src/main { named_files, one_plain_season, refusal, run_on, success, with_farm }

test "a bad option or a missing file exits with 2" with scenarios {
  with_farm(small_farm(), () => {
    expect run_command("barn") == CommandResult {
      exit_code: 2,
      stderr: "treecrop: barn/plantings.csv: no such file or folder\n",
    }

    for option in [
      "--from 27", "--seasons 0", "--min-trees 0", "--assume-loss 101", "--assume-growth -1",
    ] {
      expect run_command("farm {option}").exit_code == 2
    }
  })
}

test "a mistake in the records exits with 1, and prints no report" with scenarios {
  expect run_on(Rows {}, "--assume-growth 1 --assume-loss 0")
    == refusal("samples.csv has no living tree to estimate from")
  expect run_on(Rows { harvests: "Z,2026,5," })
    == refusal(`harvests.csv, line 2: the block "Z" isn't in plantings.csv`)
}

test "a mistake in any file names that file and its line" with scenarios {
  (name, text) = named_files(small_farm())[each(0..6)]
  with_farm(small_farm(), () => {
    write_file("farm/{name}", "{text.trim_end()}\nstray")
    expect run_command("farm --from 2027") == refusal(
      "{name}, line {text.trim_end().lines().size + 1}: "
        + "a row has a different number of cells than the header"
    )
  })
}

test "a file in another encoding is a mistake, and isn't guessed at" with scenarios {
  with_farm(small_farm(), () => {
    write_file("farm/sizes.csv", concat(["size,from,below\n6", [0xbd], ",6.5,"]))
    expect run_command("farm --from 2027")
      == refusal("sizes.csv, line 2: this isn't UTF-8; save the file as CSV UTF-8")
  })
}

type FileNumber = Int where 0 <= it < 6
type NotAscii = u8 where it >= 0x80

test "a stray byte anywhere in any file is pointed out by its line" (
  number: FileNumber,
  place: Size,
  byte: NotAscii,
) with scenarios {
  (name, text) = named_files(small_farm())[number]
  at = place % (text.size + 1)
  with_farm(small_farm(), () => {
    write_file("farm/{name}", concat([text[..at], [byte], text[at..]]))
    outcome = run_command("farm --from 2027")
    expect outcome.exit_code == 1 and outcome.stdout.is_empty()
    expect outcome.stderr.starts_with("treecrop: {name}, line {text[..at].split('\n').count()}: ")
  })
}

test "a spreadsheet's capitals, spaces, notes and line endings aren't mistakes" with scenarios {
  var samples = "\u{feff}Block,Year,Row,Tree,Status,Height,Defects,Note\r\n"
  for cells in [
    "2027,1,4,DEAD,,", "2027,1,3,ALIVE,6.5,GAP", "2027,1,2,ALIVE,6.5,", "2027,1,1,ALIVE,6.5,",
    "2026,1,4,ALIVE,5.5,", "2026,1,3,ALIVE,5.5,", "2026,1,2,ALIVE,5.5,", "2026,1,1,ALIVE,5.5,",
  ] {
    samples += " a,{cells},\"wet, steep\"\r\n"
  }

  with_farm(two_grade_farm(), () => {
    write_file("farm/samples.csv", "{samples},,,,,,,\r\n")
    expect run_command("farm --from 2027 --seasons 1 --min-trees 3") == success("""
      Seasons that run short: none
      Unsold trees grow on, and later seasons count on them.

      SEASON 2027: no orders
      Species  Size    Premium  No. 1  Saleable  Ordered  Short  Unsold
      Fir      6-7 ft      500    250       750        -      -     750

      ESTIMATED STOCK IN 2027
      Block  Species  Planted  Cut  Known dead  Standing  Saleable  Height  Based on
      A      Fir        1,000    -           1       750       750    6.50  3 trees in 2027

      YEARLY GROWTH AND LOSSES
      Block  Growth  Source          Loss  Source
      A        1.00  own, 3 trees  25.00%  own, 4 trees
      """)
  })
}

test "a partial walk is refused" with scenarios {
  before = walk("A", 2025, "4.5 ".repeat(10)) + walk("A", 2026, "5.5 ".repeat(10))
  (notes, fault) = each(
    ("dead dead dead dead dead dead", "lists no living tree, and skips 4"),
    ("6.5:rot 6.5:rot 6.5:rot 6.5:rot", "skips 6"),
  )
  expect run_on(Rows { samples: before + walk("A", 2027, notes) }, "--seasons 1 --min-trees 5")
    == refusal(
      "samples.csv, line 22: this row's walk {fault} of the 10 found alive in 2026, "
        + "such as the tree on line {12 + notes.words().count()}; list every tree in the row"
    )
}

test "a wild height is refused" with scenarios {
  samples =
    walk("A", 2026, "5.5 ".repeat(10)) + walk("A", 2027, "6.5 ".repeat(6) + "65 6.5 6.5 6.5")
  expect run_on(Rows { samples }, "--seasons 1 --min-trees 5") == refusal(
    "samples.csv, line 18: 65.00 is over five times this block's median height in 2027, 6.50; "
      + "correct the height"
  )
}

test "more living trees than the harvests leave are refused" with scenarios {
  samples = walk("A", 2026, "5.5 ".repeat(10)) + walk("A", 2027, "6.5 ".repeat(10))
  expect run_on(Rows { samples, harvests: "A,2026,990,7" }, "--seasons 1 --min-trees 5") == refusal(
    `samples.csv, line 15: that makes 4 alive in "A" in 2027, but earlier years' cut and dead `
      + "leave 3 of the 1000 planted; correct the samples, harvests.csv or plantings.csv"
  )
}

test "harvests.csv's own cut and dead can't outnumber the planting" with scenarios {
  rows = Rows {
    ..two_grade_farm(),
    harvests: "A,2022,0,100\nA,2026,950,0",
    samples: walk("A", 2025, "6.5 ".repeat(10)),
  }

  expect run_on(rows, one_plain_season)
    == refusal("harvests.csv, line 3: that makes 1050 trees cut or dead, of 1000 planted")
}

test "more cut trees than were planted are refused" with scenarios {
  rows = Rows {
    plantings: "A,Fir,2020,100,1",
    harvests: "A,2025,40,0\nA,2026,56,0",
    samples: walk("A", 2024, "5.5 ".repeat(10))
      + walk("A", 2025, "6.5 ".repeat(5) + "cut ".repeat(5)),
  }

  expect run_on(rows, "--seasons 1 --min-trees 5") == refusal(
    `harvests.csv, line 3: "A" has 101 trees cut, of 100 planted, counting 5 stumps in samples.csv `
      + "that no year's cut accounts for; correct the years or counts of its cuts, or the stumps"
  )
}

test "records at each limit are accepted, and an empty block says why" with scenarios {
  rows = Rows {
    plantings: """
      Half,Fir,2020,1000,1
      Tall,Fir,2025,100,1
      Last,Fir,2020,100,1
      Stumps,Fir,2020,1000,1
      Young,Fir,2026,2000,1
      Cleared,Fir,2020,100,1
      """,
    harvests: "Last,2026,95,0\nStumps,2026,20,0\nCleared,2026,100,0",
    samples: walk("Half", 2026, "5.5 ".repeat(10))
      + walk("Half", 2026, "5.5 ".repeat(5), row: 2)
      + walk("Half", 2027, "6.5 ".repeat(5))
      + walk("Tall", 2027, "0.5 0.5 1 5")
      + walk("Last", 2027, "6.5 ".repeat(5))
      + walk("Stumps", 2026, "6.5 ".repeat(5))
      + walk("Stumps", 2027, "cut ".repeat(5))
      + walk("Young", 2027, "dead")
      + walk("Cleared", 2026, "6.5 6.5 6.5 6.5 dead"),
  }

  expect run_on(rows, "--seasons 1 --min-trees 5").stdout.contains("""
    Block    Species  Planted  Cut  Known dead  Standing  Saleable  Height  Based on
    Half     Fir        1,000    -           -     1,000     1,000    6.50  5 trees in 2027
    Tall     Fir          100    -           -       100         -    1.75  4 trees in 2027
    Last     Fir          100   95           -         5         5    6.50  5 trees in 2027
    Stumps   Fir        1,000   20           -         -         -       -  no sampled tree is left
    Young    Fir        2,000    -           1         -         -       -  no sampled tree is left
    Cleared  Fir          100  100           1         -         -       -  4 trees in 2026

    YEARLY GROWTH AND LOSSES
    Block    Growth  Source                       Loss  Source
    Half       1.00  own, 5 trees                0.00%  own, 5 trees
    Tall       1.00  borrowed from Fir, 5 trees  0.00%  borrowed from Fir, 10 trees
    Last       1.00  borrowed from Fir, 5 trees  0.00%  borrowed from Fir, 10 trees
    Stumps     1.00  borrowed from Fir, 5 trees  0.00%  own, 5 trees
    Young      1.00  borrowed from Fir, 5 trees  0.00%  borrowed from Fir, 10 trees
    Cleared    1.00  borrowed from Fir, 5 trees  0.00%  borrowed from Fir, 10 trees
    """)
}
