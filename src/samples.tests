fn read_trees(rows: Str) -> List<Tree> {
  planted =
    blocks.read("block,species,year,trees,height\nA,Fir,2020,3,", "block,year,cut,dead", 2027)
  grades = grading.read_grades("grade,defects\nPremium,\nNo. 1,gap\nNo. 2,fork")
  read("block,year,row,tree,status,height,defects\n{rows}", planted, grades)[0]
}

fn mistake(rows: Str) -> Text {
  _ = read_trees(rows) catch e { return "{e.line}: {e.reason}" }
  "none"
}

test "a tree is known by its row and its place in it, and its years may be in any order" {
  trees = read_trees("A,2026,n,1,,6,gap;fork\nA,2026,S,1,Alive,4,\nA,2024,N,1,,4.5,")
  expect trees.size == 2
  expect trees[0].status is :alive and trees[0].status_year == 2026
  expect trees[0].measurements == [
    Measurement { year: 2024, height: 4.5, grade: 0 },
    Measurement { year: 2026, height: 6, grade: 2 },
  ]
}

test "a dead tree that's later a stump died when it was first found dead" {
  tree = read_trees("A,2026,1,1,cut,,\nA,2025,1,1,dead,4,\nA,2024,1,1,,4,")[0]
  expect tree.status is :dead and tree.status_year == 2025 and tree.last_listed == 2026
  expect tree.measurements.size == 1
}

test "a dead or cut tree's height and defects aren't used" {
  expect read_trees("A,2026,1,1,{each("dead", "cut")},4,drought")[0].measurements.is_empty()
}

test "impossible samples are refused" {
  expect mistake("A,2026,1,1,,,") == "2: a living tree needs a height"
  expect mistake("A,2026,1,1,gone,,") == `2: "status" must be alive, dead, cut or blank`
  expect mistake("A,2026,1,1,,6,rust") == `2: the defect "rust" isn't in grades.csv`
  expect mistake("A,2028,1,1,,6,") == "2: 2028 is after the outlook's first season, 2027"
  expect mistake("A,2026,1,1,,6,\nA,2026,1,1,,7,") == "3: line 2 already has this tree in 2026"
  expect mistake("A,2026,1,b,,6,\nA,2026,1,B,,7,") == "3: line 2 already has this tree in 2026"
  expect mistake("A,2026,1,1,,6,\nA,2026,1,2,,6,\nA,2026,1,3,,6,\nA,2026,1,4,,6,")
    == `5: "A" has more trees sampled than were planted`
}

test "a tree can't come back to life" {
  expect mistake("A,2025,1,1,dead,,\nA,2026,1,1,,7,")
    == "3: this tree is dead in 2025 but alive in 2026; see line 2"
  expect mistake("A,2026,1,1,,7,\nA,2025,1,1,cut,,")
    == "3: this tree is cut in 2025 but alive in 2026; see line 2"
}
