// Small farms for tests.

import ./farm { Farm, Files }

// Each file's rows, without its header.
pub data Rows {
  plantings: Text = "A,Fir,2020,1000,1",
  harvests: Text = "",
  samples: Text = "",
  grades: Text = "Premium,\nNo. 1,gap\nNo. 2,fork\ncull,rot",
  sizes: Text = "6-7,6,7\n7-8,7,8",
  orders: Text = "",
}

pub fn Rows.files(self) -> Files {
  Files {
    plantings: "block,species,year,trees,height\n{@plantings}",
    harvests: "block,year,cut,dead\n{@harvests}",
    samples: "block,year,row,tree,status,height,defects\n{@samples}",
    grades: "grade,defects\n{@grades}",
    sizes: "size,from,below\n{@sizes}",
    orders: "buyer,species,size,grade,trees,first,last\n{@orders}",
  }
}

pub const requests_header = "buyer,species,size,grade,trees,first,last,least"

// The first season is 2027.
pub fn Rows.farm(self) -> Farm { Farm.read(@files(), 2027) }

// Returns the lines of samples.csv for a walk along a row, from notes such as "6.5 7:gap dead -
// cut". A dash skips a tree.
pub fn walk(block: Str, year: Int, notes: Str, row: Int = 1) -> Text {
  var lines = ""
  for tree, note in notes.words().list() {
    if note == "-" { continue }
    (height, defects) = note.cut(':')
    cells = if note == "dead" or note == "cut" { "{note},," } else { ",{height},{defects else ""}" }
    lines.add("{block},{year},{row},{tree},{cells}\n")
  }

  lines
}
