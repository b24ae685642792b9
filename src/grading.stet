// The farm's grading rules: which defects put a tree in which grade, and the sizes that it sells.

import csv
import ./sheet { BadRow, Mistake, Name }
import ./units { Height, Length }

// A position in the farm's list of grades, so a larger one is worse. Cull comes after them all.
pub type Grade = Size

pub type Grades {
  pub readonly names: List<Text> = [],  // The grades that can be sold, best first.
  by_defect: Map<Text, Grade> = Map(),
}

data GradeRow { grade: Name, defects: Text }
GradeRow is csv.Csv

pub fn read_grades(text: Str) -> Grades {
  var grades = Grades {}, has_cull = false
  sheet.each_row<GradeRow>("grades.csv", text, (row, _) => {
    if has_cull {
      fail BadRow { reason: "grades go from best to worst, so cull has to be last" }
    }

    if grades.find(row.grade) is not none {
      fail BadRow { reason: "the grade \"{row.grade}\" is listed twice" }
    }

    for defect in sheet.names_in(row.defects) {
      if grades.of_defect(defect) is not none {
        fail BadRow { reason: "the defect \"{defect}\" is listed twice" }
      }

      grades.by_defect[sheet.key(defect)] = grades.names.size
    }

    if sheet.key(row.grade) == "cull" { has_cull = true } else { grades.names.push(row.grade) }
  })

  if grades.names.is_empty() {
    fail Mistake { file: "grades.csv", line: 1, reason: "there's no grade that can be sold" }
  }

  grades
}

pub fn Grades.can_sell(self, grade: Grade) -> Bool { grade < @names.size }

pub fn Grades.find(self, name: Str) -> Grade? {
  @names.find_where(listed => sheet.key(listed) == sheet.key(name))
}

pub fn Grades.of_defect(self, defect: Str) -> Grade? { @by_defect.get(sheet.key(defect)) }

pub fn Grades.of_tree(self, defects: [Str]) -> Grade {
  // A defect that the rules don't know is never passed over.
  claim fails == defects.any(defect => @of_defect(defect) is none)

  // No tree is graded above what any of its defects allows, or below what its worst one does.
  claim if succeeds {
    every defect in defects { @of_defect(defect) is some(grade) and grade <= result }
  }

  claim if succeeds {
    result == 0 or any defect in defects { @of_defect(defect) == result }
  }

  var worst: Grade = 0
  for defect in defects {
    grade = @of_defect(defect)
      else fail BadRow { reason: "the defect \"{defect}\" isn't in grades.csv" }
    worst = max(worst, grade)
  }

  worst
}

// The heights that are sold as one size. With no `below`, it has no upper limit.
pub data Band { size: Name, from: Height, below: Height? }
Band is csv.Csv

pub fn Band.holds(self, height: Length) -> Bool {
  @from <= height and not (@below is some(below) and below <= height)
}

// A size includes its lower limit, and not its upper. Claims use this, so that they check `holds`.
pub spec fn is_in_band(height: Length, band: Band) -> Bool {
  height >= band.from and if band.below is some(below) { height < below }
}

pub type Sizes { pub readonly bands: List<Band> = [] }
  // No height is in two sizes.
  claim every later in 0..@bands.size {
    every earlier in 0..later {
      ends_by(@bands[earlier], @bands[later].from) or ends_by(@bands[later], @bands[earlier].from)
    }
  }

spec fn ends_by(band: Band, height: Length) -> Bool {
  band.below is some(below) and below <= height
}

pub fn read_sizes(text: Str) -> Sizes {
  var sizes = Sizes {}
  sheet.each_row<Band>("sizes.csv", text, (band, _) => {
    if not band.holds(band.from) {
      fail BadRow { reason: "\"below\" must be more than \"from\"" }
    }

    if sizes.find(band.size) is not none {
      fail BadRow { reason: "the size \"{band.size}\" is listed twice" }
    }

    for other in sizes.bands {
      if other.holds(band.from) or band.holds(other.from) {
        fail BadRow { reason: "these heights overlap those of \"{other.size}\"" }
      }
    }

    sizes.bands.push(band)
  })

  if sizes.bands.is_empty() {
    fail Mistake { file: "sizes.csv", line: 1, reason: "there are no sizes" }
  }

  sizes
}

// Returns a position in `bands`.
pub fn Sizes.find(self, name: Str) -> Size? {
  @bands.find_where(band => sheet.key(band.size) == sheet.key(name))
}

// Returns a position in `bands`, or none if the farm doesn't sell trees of this height.
pub fn Sizes.of_height(self, height: Length) -> Size? {
  claim if result is some(at) { at < @bands.size }
  claim every at, band in @bands { (result == at) == is_in_band(height, band) }

  @bands.find_where(band => band.holds(height))
}
