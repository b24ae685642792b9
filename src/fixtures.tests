// Small farms, rates and lots for tests.

import ./farm { Farm, Files }
import ./lots { Lot }
import ./rates { Loss, Rates }
import ./units { Count, Height, Length }

// Each file's rows, without its header.
pub data Rows {
  plantings: Text = "A,Fir,2020,1000,1",
  harvests: Text = "",
  samples: Text = "",
  grades: Text = "Premium,\nNo. 1,gap\nNo. 2,fork\ncull,rot",
  sizes: Text = "6-7,6,7\n7-8,7,8",
  orders: Text = "",
}

pub fn Rows.files(self) -> Files {
  Files {
    plantings: "block,species,year,trees,height\n{@plantings}",
    harvests: "block,year,cut,dead\n{@harvests}",
    samples: "block,year,row,tree,status,height,defects\n{@samples}",
    grades: "grade,defects\n{@grades}",
    sizes: "size,from,below\n{@sizes}",
    orders: "buyer,species,size,grade,trees,first,last\n{@orders}",
  }
}

pub const requests_header = "buyer,species,size,grade,trees,first,last,least"

// The first season is 2027.
pub fn Rows.farm(self) -> Farm { Farm.read(@files(), 2027) }

// Returns the lines of samples.csv for a walk along a row, from notes such as "6.5 7:gap dead -
// cut". A dash skips a tree.
pub fn walk(block: Str, year: Int, notes: Str, row: Int = 1) -> Text {
  var lines = ""
  for tree, note in notes.words().list() {
    if note != "-" { lines.add("{sample_line(block, year, row, tree, note)}\n") }
  }

  lines
}

pub fn sample_line(block: Str, year: Int, row: Int, tree: Int, note: Str) -> Text {
  (height, defects) = note.cut(':')
  cells = if note == "dead" or note == "cut" { "{note},," } else { ",{height},{defects else ""}" }
  "{block},{year},{row},{tree},{cells}"
}

// Returns the walks of 2026 and 2027, for trees that grew by 1 to the heights in the notes.
pub fn grown_to(block: Str, notes: Str) -> Text {
  before = notes.replace("5.5", "4.5").replace("6.5", "5.5").replace("7.5", "6.5")
  walk(block, 2026, before.replace("dead", "5.5")) + walk(block, 2027, notes)
}

pub fn small_farm() -> Rows {
  Rows {
    plantings: "A,Fir,2020,1000,1\nB,Fir,2026,500,4\nC,Pine,2027,100,1",
    samples: walk("A", 2026, "5 5 6 6 5") + walk("A", 2027, "6 6:gap 7:gap;fork 7:rot dead"),
    orders: "Ann,Fir,6-7,No. 1,300,,\nBo,Fir,7-8,No. 2,150,,",
  }
}

// It sells two grades, and its sizes are named in feet.
pub fn two_grade_farm() -> Rows {
  Rows { grades: "Premium,\nNo. 1,gap\ncull,rot", sizes: "6-7 ft,6,7\n7-8 ft,7,8" }
}

pub fn assumed_rates(growth: Height, loss: Loss) -> Rates {
  Rates { growth, growth_source: :assumed, loss, loss_source: :assumed }
}

// Returns a lot in the first block.
pub fn fir(trees: Count, height: Length, grade: Size = 0) -> Lot {
  Lot { block: 0, grade, height, trees }
}

pub type Few = Int where 0 <= it <= 12
pub type Bit = Int where 0 <= it <= 1
pub type AnyGrade = Int where 0 <= it <= 3
pub type Quarters = Int where 20 <= it <= 33
pub data DrawnLot { block: Bit, grade: AnyGrade, height: Quarters, trees: Few }

pub fn DrawnLot.to_lot(self) -> Lot {
  Lot { block: @block, grade: @grade, height: Length.units(25 * @height), trees: @trees }
}
