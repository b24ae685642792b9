const rules = "grade,defects\nPremium,\nNo. 1,gap; lean\nNo. 2,fork\nCull,rot\n"

test "a tree's worst defect sets its grade, wherever it's listed" {
  grades = read_grades(rules)
  expect grades.of_tree([]) == 0
  expect grades.of_tree(["gap", "lean", "gap"]) == 1
  expect grades.of_tree(["Fork", "gap"]) == 2
  expect grades.of_tree(["gap", "fork"]) == 2
  expect grades.of_tree(["gap", "rot", "fork"]) == 3
  expect grades.can_sell(2) and not grades.can_sell(3)
}

test "an unknown defect is refused, even on a cull" {
  expect read_grades(rules).of_tree(["rot", "gpa"]) fails BadRow {
    reason: "the defect \"gpa\" isn't in grades.csv",
  }
}

fn grades_mistake(rows: Str) -> Text {
  _ = read_grades("grade,defects\n{rows}") catch e { return e.reason }
  "none"
}

test "grades that are ambiguous are refused" {
  expect grades_mistake("A,\nB,gap") == "none"
  expect grades_mistake("A,\na,gap") == `the grade "a" is listed twice`
  expect grades_mistake("A,gap\nB,Gap") == `the defect "Gap" is listed twice`
  expect grades_mistake("cull,rot\nA,") == "grades go from best to worst, so cull has to be last"
  expect grades_mistake(each("", "cull,rot")) == "there's no grade that can be sold"
}

test "a size includes its lower limit, and not its upper" {
  sizes = read_sizes("size,from,below\n6-7,6,7\n7-8,7,8\ntall,10,")
  expect sizes.of_height(5.99) is none
  expect sizes.of_height(6) == 0 and sizes.of_height(6.99) == 0
  expect sizes.of_height(7) == 1
  expect sizes.of_height(8) is none
  expect sizes.of_height(80) == 2
}

fn sizes_mistake(rows: Str) -> Text {
  _ = read_sizes("size,from,below\n{rows}") catch e { return e.reason }
  "none"
}

test "sizes that are ambiguous are refused" {
  expect sizes_mistake("a,6,6") == `"below" must be more than "from"`
  expect sizes_mistake("a,6,7\nA,7,8") == `the size "A" is listed twice`
  expect sizes_mistake("") == "there are no sizes"
  heights = each("6.5,8", "5,6.01", "5,", "6.2,6.4")
  expect sizes_mistake("a,6,7\nb,{heights}") == `these heights overlap those of "a"`
}
