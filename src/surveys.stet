// Finds the mix of heights and grades that each block's estimate starts from.

import ./blocks { Block }
import ./farm { Farm }
import ./grading { Grade }
import ./lots { Lot }
import ./samples { Measurement, Tree }
import ./units { Length, Year }

// Where a block's heights and grades come from. One that was never measured starts from its height
// at planting, and borrows a mix of grades.
pub type Basis = measured(trees: Int) | species_grades | farm_grades

// No living tree was sampled on the whole farm, so nothing is known of its grades.
pub data NothingMeasured {}

// The mix of heights and grades among a block's living trees in one year.
pub data Survey {
  year: Year,
  lots: List<Lot>,        // These leave out the gone trees.
  gone: List<Tree> = [],  // Those since found cut or dead, each kind in the order found.
  basis: Basis,
}

pub spec fn is_survey_of(survey: Survey, at: Int, block: Block, trees: [Tree]) -> Bool {
  if survey.basis is :measured(_) { return tallies(survey, at, trees) }
  (every tree in trees { tree.measurements.is_empty() })
    and survey.year == block.year
    and survey.gone.is_empty()
    and every lot in survey.lots { lot.block == at and lot.height == block.planted_height }
}

// The lots count the trees of each grade and height in the latest year of measurements, apart from
// those that are gone.
spec fn tallies(survey: Survey, at: Int, trees: [Tree]) -> Bool {
  latest = trees.filter(tree => tree.status is :alive).filter_map(tree => tree.measurements.last())
  survey.basis is :measured(count)
    and count == lots.total(survey.lots) + survey.gone.size
    and lots.total(survey.lots) == latest.count(measurement => measurement.year == survey.year)
    and survey.gone.size == trees.count(tree => is_found_gone_since(tree, survey.year))
    and (any tree in trees { tree.measurements.last()?.year == survey.year })
    and is_latest_with_living(survey.year, trees)
    and (not latest.is_empty()
      or every tree in trees { (tree.measurements.last()?.year else 0) <= survey.year })
    and (every lot in survey.lots {
      lot.block == at
        and lot.trees == latest.count(measurement => belongs_in(measurement, lot, survey.year))
    })
    and every measurement in latest {
      measurement.year < survey.year
        or any lot in survey.lots { belongs_in(measurement, lot, survey.year) }
    }
}

pub spec fn is_latest_with_living(year: Year, trees: [Tree]) -> Bool {
  every tree in trees {
    if tree.status is :alive and tree.measurements.last() is some(last) {
      last.year <= year and any other in trees {
        other.status is :alive and other.measurements.last()?.year == year
      }
    }
  }
}

spec fn is_found_gone_since(tree: Tree, year: Year) -> Bool {
  tree.status is not :alive and any measurement in tree.measurements {
    measurement.year == year and year < tree.status_year
  }
}

spec fn belongs_in(measurement: Measurement, lot: Lot, year: Int) -> Bool {
  measurement.year == year and measurement.grade == lot.grade and measurement.height == lot.height
}

pub fn of_farm(farm: Farm) -> List<Survey> {
  claim if succeeds {
    result.size == farm.samples.size and every at, survey in result {
      at < farm.blocks.all.size and is_survey_of(survey, at, farm.blocks.all[at], farm.samples[at])
    }
  }

  measured = List.filled_by(farm.samples.size, at => latest_survey(at, farm.samples[at]))
  var whole_farm = Map<Grade, Int>()
  var by_species = List.filled(farm.blocks.species.size, Map<Grade, Int>())
  for at, block in farm.blocks.all {
    survey = measured[at] else continue
    for tree in farm.samples[at] {
      measurement = tree.measurement_in(survey.year) else continue
      whole_farm.increment(measurement.grade)
      by_species[block.species].increment(measurement.grade)
    }
  }

  if whole_farm.is_empty() { fail NothingMeasured {} }
  List.filled_by(measured.size, at => {
    block = farm.blocks.all[at]
    measured[at] else borrowed_survey(at, block, by_species[block.species], whole_farm)
  })
}

// Surveys the latest year that measured a tree that's still standing, or else any tree.
fn latest_survey(at: Size, trees: [Tree]) -> Survey? {
  claim if result is some(survey) {
    tallies(survey, at, trees)
  } else {
    every tree in trees { tree.measurements.is_empty() }
  }

  latest = trees.filter(tree => tree.status is :alive).filter_map(tree => tree.measurements.last())
  last_measured = try trees.filter_map(tree => tree.measurements.last()?.year).max()
  year = latest.map(measurement => measurement.year).max() else last_measured
  prove every measurement in latest { measurement.year <= year }
  prove every tree in trees {
    if tree.status is :alive and tree.measurements.last() is some(last) { latest.has(last) }
  }

  prove is_latest_with_living(year, trees)

  found = in_order(count_alike(at, latest, year))
  prove every measurement in latest {
    measurement.year < year or any lot in found { belongs_in(measurement, lot, year) }
  }

  gone = gone_since(trees, year)
  Survey { year, lots: found, gone, basis: :measured(lots.count(found) + gone.size) }
}

// Returns the trees that were measured in this year, and that a later walk found cut or dead.
fn gone_since(trees: [Tree], year: Year) -> List<Tree> {
  claim result.size == trees.count(tree => is_found_gone_since(tree, year))

  gone = trees.filter(
    tree => tree.status is not :alive
      and tree.status_year > year
      and tree.measurement_in(year) is not none
  )
  gone.sorted_by(
    tree => (tree.status is :cut, tree.status_year, tree.measurements.last()?.year else year)
  )
}

// Returns a lot for each grade and height that was measured in this year.
fn count_alike(at: Size, latest: [Measurement], year: Year) -> List<Lot> {
  claim lots.total(result) == latest.count(measurement => measurement.year == year)
  claim every lot in result {
    lot.block == at and lot.trees == latest.count(measurement => belongs_in(measurement, lot, year))
  }

  claim every measurement in latest {
    measurement.year != year or any lot in result { belongs_in(measurement, lot, year) }
  }

  var counts = Map<(Grade, Length), Int>()
  for done, measurement in latest {
    invariant counts.values().sum() == latest[..done].count(seen => seen.year == year)
    invariant every key: (Grade, Length) {
      (counts.get(key) else 0) == latest[..done].count(
        seen => seen.year == year and seen.grade == key.0 and seen.height == key.1
      )
    }

    invariant every seen in latest[..done] {
      seen.year != year or counts.has((seen.grade, seen.height))
    }

    if measurement.year == year { counts.increment((measurement.grade, measurement.height)) }
  }

  found = counts.map(((grade, height), count) => Lot { block: at, grade, height, trees: count })
  prove found.map(lot => Int(lot.trees)) == counts.values()
  prove every lot in found { counts.get((lot.grade, lot.height)) == lot.trees }
  prove every key, _ in counts {
    any lot in found { lot.grade == key.0 and lot.height == key.1 }
  }

  found
}

fn borrowed_survey(
  at: Size,
  block: Block,
  species: Map<Grade, Int>,
  whole_farm: Map<Grade, Int>,
) -> Survey {
  basis: Basis = if species.is_empty() { :farm_grades } else { :species_grades }
  mix = if species.is_empty() { whole_farm } else { species }
  found = mix.map((grade, trees) => Lot { block: at, grade, height: block.planted_height, trees })
  Survey { year: block.year, lots: in_order(found), basis }
}

// Rounding depends on the order of lots, which therefore mustn't depend on the order of lines.
fn in_order(found: [Lot]) -> List<Lot> {
  claim is_permutation(result, found)

  found.sorted_by(lot => (lot.grade, lot.height))
}
