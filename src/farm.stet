// All of a farm's records, checked against each other.

import ./blocks { Blocks }
import ./grading { Grades, Sizes }
import ./orders { Order }
import ./samples { Tree }
import ./units { Year }

// The text of each CSV file.
pub data Files {
  plantings: Text,
  harvests: Text,
  samples: Text,
  grades: Text,
  sizes: Text,
  orders: Text,
}

pub data Farm {
  blocks: Blocks,
  samples: List<List<Tree>>,  // For each block.
  grades: Grades,
  sizes: Sizes,
  orders: List<Order>,
}

pub fn Farm.read(files: Files, season: Year) -> Farm {
  grades = grading.read_grades(files.grades)
  sizes = grading.read_sizes(files.sizes)
  planted = blocks.read(files.plantings, files.harvests, season)
  sampled = samples.read(files.samples, planted, grades)
  ordered = orders.read(files.orders, planted, grades, sizes)
  Farm { blocks: planted, samples: sampled, grades, sizes, orders: ordered }
}

// Returns the years, from the latest samples up to the first season, in which trees were due but
// none are recorded as cut.
pub fn Farm.skipped_years(self) -> List<Int> {
  listed = @samples.flat_map(trees => trees.map(tree => tree.last_listed))
  latest = listed.max() else return []
  var years = List<Int>()
  for year in latest..@blocks.season {
    is_ordered = @orders.any(order => order.trees > 0 and order.is_due(year))
    if is_ordered and not @blocks.all.any(block => block.was_cut_in(year)) { years.push(year) }
  }

  years
}
