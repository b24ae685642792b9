// Estimates the trees standing in each block at the outlook's first season.

import ./blocks { Block }
import ./census
import ./farm { Farm }
import ./grading { Grade, Grades }
import ./lots { Lot }
import ./rates { Rates }
import ./samples { Tree }
import ./units { Count, Length, Year }

// Where a block's heights and grades come from. One that was never measured starts from its height
// at planting, and borrows a mix of grades.
pub type Basis = measured(trees: Int) | species_grades | farm_grades

pub data Stock {
  lots: List<Lot>,
  basis: Basis,
  surveyed: Year,  // Heights after this year rest on the growth rate.
  known_cut: Int,
  known_dead: Int,
}

// No living tree was sampled on the whole farm, so nothing is known of its grades.
pub data NothingMeasured {}

pub fn estimate(farm: Farm, rates: [Rates]) -> List<Stock> {
  // A block's estimate never exceeds the trees planted less those cut or known dead.
  claim if succeeds {
    result.size == farm.blocks.all.size and every at, block in farm.blocks.all {
      is_within_records(result[at], block, farm.samples[at])
    }
  }

  surveys = survey_all(farm)
  var stocks = List<Stock>()
  for at in 0..farm.blocks.all.size { stocks.push(estimate_block(farm, at, surveys[at], rates)) }
  stocks
}

spec fn is_within_records(stock: Stock, block: Block, trees: [Tree]) -> Bool {
  lots.total(stock.lots) <= census.ceiling(block.planted, block.harvests, trees)
    and lots.total(stock.lots) <= max(block.planted - stock.known_cut - stock.known_dead, 0)
}

// Expands the survey to the block as it was then, and replays the years since.
fn estimate_block(farm: Farm, at: Size, survey: Survey, rates: [Rates]) -> Stock {
  claim is_within_records(result, farm.blocks.all[at], farm.samples[at])

  block = farm.blocks.all[at]
  harvests_then = block.harvests.filter(harvest => harvest.year < survey.year)
  trees_then = farm.samples[at].filter_map(tree => tree.as_of(survey.year))
  then = census.of_block(block.planted, harvests_then, trees_then, survey.year)

  var stand = lots.scaled(survey.lots, then.standing)
  for year in survey.year..=farm.blocks.season {
    harvests = block.harvests.filter(harvest => harvest.year == year)
    cut_tallest(edit stand, harvests.sum(harvest => harvest.cut), farm.grades)

    // Trees that were written off are part of the year's losses, and not on top of them.
    survivors = max(lots.count(stand) - harvests.sum(harvest => harvest.dead), 0)
    if year < farm.blocks.season { lots.pass_year(edit stand, rates) }
    lots.thin(edit stand, survivors)
  }

  now = census.of_block(block.planted, block.harvests, farm.samples[at], survey.year)
  lots.thin(edit stand, now.standing)
  Stock {
    lots: stand,
    basis: survey.basis,
    surveyed: survey.year,
    known_cut: now.known_cut,
    known_dead: now.known_dead,
  }
}

// The records don't say which trees were cut, so this takes the tallest, and culls last.
fn cut_tallest(edit stand: List<Lot>, trees: Count, grades: Grades) {
  var positions = List.filled_by(stand.size, at => Size(at))
  positions.sort_by(at => (not grades.can_sell(stand[at].grade), -stand[at].height.units))
  _ = lots.cut(edit stand, positions, trees)
}

// The mix of heights and grades among a block's living trees in one year.
data Survey { year: Year, lots: List<Lot>, basis: Basis }

fn survey_all(farm: Farm) -> List<Survey> {
  measured = List.filled_by(farm.samples.size, at => latest_survey(at, farm.samples[at]))
  var whole_farm = Map<Grade, Int>()
  var by_species = List.filled(farm.blocks.species.size, Map<Grade, Int>())
  for at, block in farm.blocks.all {
    survey = measured[at] else continue
    for lot in survey.lots {
      whole_farm.get_or_insert(lot.grade, 0) += lot.trees
      by_species[block.species].get_or_insert(lot.grade, 0) += lot.trees
    }
  }

  if whole_farm.is_empty() { fail NothingMeasured {} }
  List.filled_by(measured.size, at => {
    block = farm.blocks.all[at]
    measured[at] else borrowed_survey(at, block, by_species[block.species], whole_farm)
  })
}

fn latest_survey(at: Size, trees: [Tree]) -> Survey? {
  latest = trees.filter_map(tree => tree.measurements.last())
  year = try latest.map(measurement => measurement.year).max()
  var counts = Map<(Grade, Length), Int>()
  for measurement in latest {
    if measurement.year == year { counts.increment((measurement.grade, measurement.height)) }
  }

  found = counts.map(((grade, height), count) => Lot { block: at, grade, height, trees: count })
  Survey { year, lots: in_order(found), basis: :measured(lots.count(found)) }
}

fn borrowed_survey(
  at: Size,
  block: Block,
  species: Map<Grade, Int>,
  whole_farm: Map<Grade, Int>,
) -> Survey {
  basis: Basis = if species.is_empty() { :farm_grades } else { :species_grades }
  mix = if species.is_empty() { whole_farm } else { species }
  found = mix.map((grade, trees) => Lot { block: at, grade, height: block.planted_height, trees })
  Survey { year: block.year, lots: in_order(found), basis }
}

// Rounding depends on the order of lots, which therefore mustn't depend on the order of lines.
fn in_order(found: [Lot]) -> List<Lot> { found.sorted_by(lot => (lot.grade, lot.height)) }
