// Refuses records that make sense line by line, but together would give a confident, wrong report.

import ./blocks { Block }
import ./census
import ./farm { Farm }
import ./samples { Tree, Visit }
import ./sheet { Mistake }
import ./units { Height, Year }

pub fn refuse(farm: Farm) {
  for at, block in farm.blocks.all {
    trees = farm.samples[at]
    check_walks(trees)
    check_heights(trees)
    check_living(block, trees)
    check_cut(block, trees)
  }
}

// One row's lines in one year, by each tree's position among its block's.
type Walk = Map<Size, Visit>

fn check_walks(trees: [Tree]) {
  var rows = Map<Text, Map<Year, Walk>>()
  for at, tree in trees {
    edit walks = rows.get_or_insert(tree.row, Map())
    for visit in tree.visits { walks.get_or_insert(visit.year, Map()).put(at, visit) }
  }

  for _, walks in rows {
    years = walks.keys().sorted()
    for at in 1..years.size { check_walk(walks[years[at]], walks[years[at - 1]]) }
  }
}

fn check_walk(walk: Walk, previous: Walk) {
  were_alive = previous.filter((_, visit) => visit.status is :alive)
  skipped = were_alive.filter((tree, _) => not walk.has(tree)).values()
  lists_living = walk.any((_, visit) => visit.status is :alive)
  allowed = if lists_living { were_alive.size / 2 } else { 0 }
  if skipped.size <= allowed { return }

  fault = if lists_living { "skips" } else { "lists no living tree, and skips" }
  fail Mistake {
    file: "samples.csv",
    line: walk.map((_, visit) => visit.line).min() else panic("a walk has a line"),
    reason: "this row's walk {fault} {skipped.size} of the {were_alive.size} found alive in "
      + "{skipped[0].year}, such as the tree on line {skipped[0].line}; list every tree in the row",
  }
}

fn check_heights(trees: [Tree]) {
  var heights = Map<Year, List<Height>>()
  for tree in trees {
    for measured in tree.measurements {
      heights.get_or_insert(measured.year, []).push(measured.height)
    }
  }

  medians = Map.of_pairs(heights.map((year, found) => (year, found.sorted()[found.size / 2])))
  for tree in trees {
    for measured in tree.measurements {
      median = medians[measured.year]
      if median == 0 or measured.height.units <= 5 * median.units { continue }
      visit = tree.visits.first_where(visit => visit.year == measured.year)
        else panic("a tree is measured on a visit")
      fail Mistake {
        file: "samples.csv",
        line: visit.line,
        reason: "{measured.height} is over five times this block's median height in "
          + "{measured.year}, {median}; correct the height",
      }
    }
  }
}

fn check_living(block: Block, trees: [Tree]) {
  var living = Map<Year, List<Int>>()
  for tree in trees {
    for visit in tree.visits {
      if visit.status is :alive { living.get_or_insert(visit.year, []).push(visit.line) }
    }
  }

  for year, lines in living {
    earlier = block.harvests.filter(harvest => harvest.year < year)
    left = block.planted - earlier.sum(harvest => harvest.cut + harvest.dead)
    if lines.size <= left { continue }
    fail Mistake {
      file: "samples.csv",
      line: lines.sorted()[left],
      reason: "that makes {left + 1} alive in \"{block.name}\" in {year}, but earlier years' cut "
        + "and dead leave {left} of the {block.planted} planted; "
        + "correct the samples, harvests.csv or plantings.csv",
    }
  }
}

// The dead aren't added, since a cleared dead tree may be recorded as cut.
fn check_cut(block: Block, trees: [Tree]) {
  cut = census.known_gone(block.harvests, trees, :cut, harvest => harvest.cut)
  if cut <= block.planted { return }
  stumps = cut - block.harvests.sum(harvest => harvest.cut)
  fail Mistake {
    file: "harvests.csv",
    line: block.last_harvest_line else panic("no more trees are sampled than were planted"),
    reason: "\"{block.name}\" has {cut} trees cut, of {block.planted} planted, counting "
      + "{stumps.with_noun("stump")} in samples.csv that no year's cut accounts for; "
      + "correct the years or counts of its cuts, or the stumps",
  }
}
