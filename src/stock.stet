// Estimates the trees standing in each block at the outlook's first season.

part proofs/stock

import ./blocks { Block, Harvest }
import ./census { Census }
import ./farm { Farm }
import ./lots { Lot }
import ./outlook
import ./rates { Rates }
import ./removals { Removal }
import ./samples { Tree }
import ./surveys { Basis, Survey }
import ./units { Count, Year }

pub data Stock {
  lots: List<Lot>,
  basis: Basis,
  surveyed: Year,  // Heights after this year rest on the growth rate.
  known_cut: Int,
  known_dead: Int,
  ceiling: Count,  // The trees planted, less those two.
}

pub fn Stock.standing(self) -> Int { lots.count(@lots) }

pub fn Stock.saleable(self, farm: Farm) -> Int {
  claim result == saleable_trees(self, farm)
  claim 0 <= result <= lots.total(@lots)

  lots.count(@lots.filter(lot => outlook.product_of(farm, lot) is not none))
}

pub spec fn saleable_trees(stock: Stock, farm: Farm) -> Int {
  stock.lots.sum(lot => if outlook.product_of(farm, lot) is none { 0 } else { lot.trees })
}

// Returns none if no tree is standing.
pub fn Stock.mean_height(self) -> F64? {
  trees = @standing()
  if trees == 0 { return none }
  var hundredths = 0.0  // An Int could overflow.
  for lot in @lots { hundredths += F64(lot.height.units) * F64(lot.trees) }
  hundredths / F64(100 * trees)
}

pub fn estimate(farm: Farm, rates: [Rates]) -> List<Stock> {
  // A block's estimate never exceeds the trees planted less those cut or known dead.
  claim if succeeds {
    result.size == farm.blocks.all.size and every at, block in farm.blocks.all {
      is_within_records(result[at], block, farm.samples[at])
    }
  }

  // The grade that a sampled tree's worst defect set is the grade of the trees that it stands for.
  claim if succeeds {
    every at, stock in result { follows_samples(stock, farm, at, rates) }
  }

  // While any measured tree is left, a block is based on the latest year that measured one.
  claim if succeeds {
    every at, stock in result {
      surveys.is_latest_with_living(stock.surveyed, farm.samples[at])
    }
  }

  // No tree stands for measured trees that have all been found cut or dead since.
  claim if succeeds {
    every at, stock in result {
      stands_for_living(stock, farm.samples[at], rates, farm.blocks.season)
    }
  }

  // A death that's both sampled and written off comes off once.
  claim if succeeds {
    every at, block in farm.blocks.all {
      takes_deaths_off_once(result[at], block, farm.samples[at], farm.blocks.season)
    }
  }

  by_block = surveys.of_farm(farm)
  var stocks = List<Stock>()
  for at in 0..farm.blocks.all.size {
    stock = estimate_block(farm, at, by_block[at], rates)
    proof lots_are_of_living(stock, by_block[at], farm, at, rates)
    stocks.push(stock)
  }

  stocks
}

pub spec fn is_within_ceiling(stock: Stock, block: Block) -> Bool {
  stock.ceiling == census.ceiling_of(block.planted, stock.known_cut, stock.known_dead)
    and lots.total(stock.lots) <= stock.ceiling
}

// The same, and its known cut and dead leave out no tree that the records or the samples show.
spec fn is_within_records(stock: Stock, block: Block, trees: [Tree]) -> Bool {
  is_within_ceiling(stock, block)
    and census.covers_all_gone(stock.known_cut, block.harvests, trees, :cut, harvest => harvest.cut)
    and census.covers_all_gone(
      stock.known_dead,
      block.harvests,
      trees,
      :dead,
      harvest => harvest.dead,
    )
}

// If an uncut block was surveyed in the first season, that year's write-off lowers its estimate
// only as far as the known dead demand.
spec fn takes_deaths_off_once(stock: Stock, block: Block, trees: [Tree], season: Year) -> Bool {
  if stock.surveyed != season or stock.known_cut > 0 { return true }
  if any tree in trees { tree.status_year > season } { return true }
  earlier = block.harvests.filter(harvest => harvest.year < season)
  before = census.of_block(block.planted, earlier, trees, season)
  lots.total(stock.lots) == min(before.standing, stock.ceiling)
}

// A measured block's trees are all like one that was measured then and hasn't been found gone.
spec fn stands_for_living(stock: Stock, trees: [Tree], rates: [Rates], season: Year) -> Bool {
  if stock.basis is not :measured(_) { return true }
  every lot in stock.lots {
    lot.trees == 0 or any tree in trees {
      tree.status is :alive
        and tree.measurements.last() is some(last)
        and last.year == stock.surveyed
        and last.grade == lot.grade
        and lot.height.units
          == last.height.units
            + max(season - stock.surveyed, 0) * (rates.get(lot.block)?.growth.units else 0)
    }
  }
}

spec fn follows_samples(stock: Stock, farm: Farm, at: Int, rates: [Rates]) -> Bool {
  any survey: Survey {
    surveys.is_survey_of(survey, at, farm.blocks.all[at], farm.samples[at])
      and expands(stock, survey, farm, at, rates)
  }
}

spec fn expands(stock: Stock, survey: Survey, farm: Farm, at: Int, rates: [Rates]) -> Bool {
  stock.surveyed == survey.year
    and stock.basis == survey.basis
    and has_grown(stock.lots, survey.lots, rates, max(farm.blocks.season - survey.year, 0))
    and is_within_shares(stock.lots, survey, farm.blocks.all[at].planted)
    and if is_up_to_date(farm, at, survey.year) { is_in_proportion(stock.lots, survey.lots) }
}

// These are the sampled lots, with the same grades, after some years of growth.
spec fn has_grown(stand: [Lot], sampled: [Lot], rates: [Rates], years: Int) -> Bool {
  stand.size == sampled.size and every at, lot in sampled {
    stand[at].block == lot.block
      and stand[at].grade == lot.grade
      and stand[at].height.units
        == lot.height.units + years * (rates.get(lot.block)?.growth.units else 0)
  }
}

// No lot has more than its sample's share of the planting, rounded up.
spec fn is_within_shares(stand: [Lot], survey: Survey, planted: Int) -> Bool {
  stand.size == survey.lots.size and every at, lot in survey.lots {
    (stand[at].trees - 1) * (lots.total(survey.lots) + survey.gone.size) < planted * lot.trees
  }
}

spec fn is_in_proportion(stand: [Lot], sampled: [Lot]) -> Bool {
  stand.size == sampled.size and every at, lot in sampled {
    lots.is_share(stand[at].trees, lots.total(stand), lot.trees, lots.total(sampled))
  }
}

// The block was surveyed in the first season, and nothing has been recorded of it since.
spec fn is_up_to_date(farm: Farm, at: Int, surveyed: Int) -> Bool {
  surveyed == farm.blocks.season
    and (every harvest in farm.blocks.all[at].harvests { harvest.year < surveyed })
    and every tree in farm.samples[at] { tree.status_year <= surveyed }
}

// Expands the survey to the block as it was then, and replays the years since.
fn estimate_block(farm: Farm, at: Size, survey: Survey, rates: [Rates]) -> Stock {
  proved require survey.gone.is_empty()
    or any tree in farm.samples[at] { tree.status_year > survey.year }
  claim is_within_records(result, farm.blocks.all[at], farm.samples[at])
  claim expands(result, survey, farm, at, rates)
  claim takes_deaths_off_once(result, farm.blocks.all[at], farm.samples[at], farm.blocks.season)

  block = farm.blocks.all[at]
  trees = farm.samples[at]
  start = expand(survey, block, trees)
  now = census.of_block(block.planted, block.harvests, trees, survey.year)
  stand = replay(start, now.standing, farm, rates)
  proof if is_last_walk(survey, trees) { start_fits_census(start, now, block, trees) }
  Stock {
    lots: stand,
    basis: survey.basis,
    surveyed: survey.year,
    known_cut: now.known_cut,
    known_dead: now.known_dead,
    ceiling: now.ceiling,
  }
}

// A block as it stood in the year of its survey, and what's known of the years since. The trees
// that the survey's gone ones stood for are left out of both the lots and the removals.
data Start { year: Year, lots: List<Lot>, removals: List<Removal>, last_finding: Year }

fn expand(survey: Survey, block: Block, trees: [Tree]) -> Start {
  claim is_start_of(result, survey, block.planted)
  claim if is_last_walk(survey, trees) { starts_from_census(result, block, trees) }

  earlier = block.harvests.filter(harvest => harvest.year < survey.year)
  trees_then = trees.filter_map(tree => tree.as_of(survey.year))
  prove if is_last_walk(survey, trees) { trees_then == trees }
  then = census.of_block(block.planted, earlier, trees_then, survey.year)
  stand = lots.scaled(survey.lots, lots.count(survey.lots) + survey.gone.size, then.standing)
  unrecorded_dead = then.dead - earlier.sum(harvest => harvest.dead)
  found_gone = then.standing - lots.count(stand)
  Start {
    year: survey.year,
    lots: stand,
    removals: removals.since(survey, block.harvests, unrecorded_dead, found_gone),
    last_finding: samples.last_finding(trees) else survey.year,
  }
}

// Returns the lots in the first season, when the census leaves at most `standing` trees.
fn replay(start: Start, standing: Count, farm: Farm, rates: [Rates]) -> List<Lot> {
  spec season = farm.blocks.season
  claim lots.total(result) <= standing and lots.is_part_of(result, start.lots)
  claim has_grown(result, start.lots, rates, max(season - start.year, 0))
  claim if only_write_off(start, season) is some(dead) {
    is_thinned_to(result, start.lots, min(max(lots.total(start.lots) - dead, 0), standing))
  }

  var stand = copy start.lots
  for year in start.year..farm.blocks.season + 1 {
    invariant lots.is_part_of(stand, start.lots)
    invariant has_grown(stand, start.lots, rates, max(min(year, season) - start.year, 0))
    invariant if only_write_off(start, season) is some(dead) {
      is_thinned_to(
        stand,
        start.lots,
        max(lots.total(start.lots) - if year > season { dead } else { 0 }, 0),
      )
    }

    removal = removals.in_year(start.removals, year)
    if removal.cut > 0 and year >= start.last_finding {
      // Whatever the walks take off was gone by now, so this harvest can't have taken it.
      lots.thin(edit stand, standing + removals.total_from(start.removals, year))
    }

    cut_likeliest(edit stand, removal.cut, farm)

    // Recorded deaths are part of the year's losses, and not on top of them.
    survivors = max(lots.count(stand) - removal.dead, 0)
    if year < farm.blocks.season { lots.pass_year(edit stand, rates) }
    lots.thin(edit stand, survivors)
  }

  lots.thin(edit stand, standing)
  stand
}

// The records don't say which trees were cut, so this takes the saleable ones first and culls last,
// and otherwise the tallest.
fn cut_likeliest(edit stand: List<Lot>, trees: Count, farm: Farm) {
  claim lots.is_left_of(stand, old stand)
  claim if trees == 0 { stand == old stand }

  var positions = List.filled_by(stand.size, at => Size(at))
  positions.sort_by(
    at => (
      outlook.product_of(farm, stand[at]) is none,
      not farm.grades.can_sell(stand[at].grade),
      -stand[at].height.units,
    )
  )
  _ = lots.cut(edit stand, positions, trees)
}
