// All of a farm's records, checked against each other.

import ./blocks { Blocks }
import ./grading { Grades, Sizes }
import ./orders { Order }
import ./samples { Tree }
import ./units { Year }

// The text of each CSV file.
pub data Files {
  plantings: Text,
  harvests: Text,
  samples: Text,
  grades: Text,
  sizes: Text,
  orders: Text,
}

pub data Farm {
  blocks: Blocks,
  samples: List<List<Tree>>,  // For each block.
  grades: Grades,
  sizes: Sizes,
  orders: List<Order>,
}

pub fn Farm.read(files: Files, season: Year) -> Farm {
  grades = grading.read_grades(files.grades)
  sizes = grading.read_sizes(files.sizes)
  planted = blocks.read(files.plantings, files.harvests, season)
  sampled = samples.read(files.samples, planted, grades)
  ordered = orders.read(files.orders, planted, grades, sizes)
  Farm { blocks: planted, samples: sampled, grades, sizes, orders: ordered }
}
