// Gathers the lines of samples.csv into a history of each sampled tree.

import csv
import ./blocks { Blocks }
import ./grading { Grade, Grades }
import ./sheet { BadRow, Name }
import ./units { Height, Year }

pub type Status = alive | dead | cut

pub data Measurement { year: Year, height: Height, grade: Grade }

// One line of samples.csv.
pub data Visit { year: Year, status: Status, line: Int }

// One planting position in a sampled row.
pub data Tree {
  row: Text,
  measurements: List<Measurement>,  // Oldest first, and at most one in a year.
  status: Status,
  status_year: Year,  // When it was last measured, or else first found dead or cut.
  last_listed: Year,
  visits: List<Visit>,  // At most one in a year.
}

pub fn Tree.measurement_in(self, year: Year) -> Measurement? {
  @measurements.first_where(measurement => measurement.year == year)
}

// Whether this cut or dead tree could be in a year's harvest record, which follows that year's
// samples. A stump was cut before it was found, but a dead tree may be written off long afterward.
pub fn Tree.could_be_recorded_in(self, year: Year) -> Bool {
  if @status is :cut and @status_year <= year { return false }
  @measurements.all(measurement => measurement.year <= year)
}

// Forgets that the tree was found dead or cut after `year`, and returns none if that's all that's
// known of it. A later measurement is kept, since it shows that the tree was alive in `year`.
pub fn Tree.as_of(self, year: Year) -> Tree? {
  if @status_year <= year { return self }
  Tree { ..self, status: :alive, status_year: (try @measurements.last()).year }
}

// A block has sampled trees, and every one is dead or cut.
pub fn are_all_gone(trees: [Tree]) -> Bool {
  not trees.is_empty() and trees.all(tree => tree.status is not :alive)
}

// The last year in which a tree was measured, or was first found dead or cut.
pub fn last_finding(trees: [Tree]) -> Year? { trees.map(tree => tree.status_year).max() }

data SampleRow {
  block: Name,
  year: Year,
  row: Name,
  tree: Name,
  status: Text,
  height: Height?,
  defects: Text,
}

SampleRow is csv.Csv

// Returns each block's sampled trees. The lines may come in any order.
pub fn read(text: Str, blocks: Blocks, grades: Grades) -> List<List<Tree>> {
  var by_block = List.filled(blocks.all.size, Map<(Text, Text), History>())
  sheet.each_row<SampleRow>("samples.csv", text, (row, line) => {
    at = blocks.for_record(row.block, row.year)
    edit histories = by_block[at]
    position = (sheet.key(row.row), sheet.key(row.tree))
    histories.get_or_insert(position, History {}).add(row, line, grades)
    if histories.size > blocks.all[at].planted {
      fail BadRow { reason: "\"{row.block}\" has more trees sampled than were planted" }
    }
  })

  by_block.map(histories => histories.map((position, history) => history.tree(position.0)))
}

type History { visits: List<Visit> = [], measurements: List<Measurement> = [] }

fn History.add(edit self, row: SampleRow, line: Int, grades: Grades) {
  // A living tree is recorded with its line's height, and the grade of all the defects on that
  // line.
  claim if succeeds and parse_status(row.status) returns :alive {
    @measurements.last() is some(added)
      and @measurements == old @measurements + [added]
      and added.year == row.year
      and row.height == added.height
      and added.grade == grades.of_tree(sheet.names_in(row.defects))
  } else {
    @measurements == old @measurements
  }

  // No line is dropped, or a dead or cut tree could go uncounted.
  claim if succeeds {
    @visits == old @visits + [Visit { year: row.year, status: parse_status(row.status), line }]
  }

  visit = Visit { year: row.year, status: parse_status(row.status), line }
  for other in @visits { check_consistent(visit, other) }
  @visits.push(visit)

  if visit.status is :alive {
    height = row.height else fail BadRow { reason: "a living tree needs a height" }
    grade = grades.of_tree(sheet.names_in(row.defects))
    @measurements.push(Measurement { year: row.year, height, grade })
  }
}

fn parse_status(cell: Str) -> Status {
  if cell.is_empty() { return :alive }
  Status.from_name(sheet.key(cell))
    else fail BadRow { reason: "\"status\" must be alive, dead, cut or blank" }
}

fn check_consistent(visit: Visit, other: Visit) {
  if visit.year == other.year {
    fail BadRow { reason: "line {other.line} already has this tree in {other.year}" }
  }

  (earlier, later) = if visit.year < other.year { (visit, other) } else { (other, visit) }
  if earlier.status is not :alive and later.status is :alive {
    conflict = "{earlier.status.name} in {earlier.year} but alive in {later.year}"
    fail BadRow { reason: "this tree is {conflict}; see line {other.line}" }
  }
}

fn History.tree(self, row: Str) -> Tree {
  claim is_permutation(result.measurements, @measurements)
  claim every at in 1..result.measurements.size {
    result.measurements[at - 1].year <= result.measurements[at].year
  }

  // A tree that any visit found dead or cut is gone, as and when it was first found to be.
  claim any visit in @visits {
    visit.status == result.status and visit.year == result.status_year
  }

  claim every visit in @visits {
    if visit.status is not :alive {
      result.status is not :alive and result.status_year <= visit.year
    }
  }

  last = @visits.max_by(visit => visit.year) else panic("a history begins with a visit")

  // A dead tree that's later cleared to a stump is still a loss.
  first_gone = @visits.filter(visit => visit.status is not :alive).min_by(visit => visit.year)
  deciding = first_gone else last
  Tree {
    row,
    measurements: @measurements.sorted_by(measurement => measurement.year),
    status: deciding.status,
    status_year: deciding.year,
    last_listed: last.year,
    visits: @visits,
  }
}
