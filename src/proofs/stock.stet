// Proves the claims of a block's estimate from those of its two steps, `expand` and `replay`.

part of stock

// A lot with any stock has a share of the survey, whose lots count only the living.
proof fn lots_are_of_living(stock: Stock, survey: Survey, farm: Farm, at: Size, rates: [Rates]) {
  require at < farm.blocks.all.size, at < farm.samples.size
  require surveys.is_survey_of(survey, at, farm.blocks.all[at], farm.samples[at])
  require expands(stock, survey, farm, at, rates)
  claim stands_for_living(stock, farm.samples[at], rates, farm.blocks.season)

  prove every place, lot in survey.lots {
    if stock.lots[place].trees > 0 { lot.trees > 0 }
  }
}

spec fn is_start_of(start: Start, survey: Survey, planted: Int) -> Bool {
  start.year == survey.year
    and is_within_shares(start.lots, survey, planted)
    and (every at, lot in survey.lots { lots.is_alike(start.lots[at], lot) })
    and if survey.gone.is_empty() { is_in_proportion(start.lots, survey.lots) }
}

// Returns how many trees are written off, if that's all that happens after the start.
spec fn only_write_off(start: Start, season: Int) -> Int? {
  first = try start.removals.first()
  if start.year == season and first.year == season and first.cut == 0 { first.dead } else { none }
}

spec fn is_thinned_to(after: [Lot], before: [Lot], trees: Int) -> Bool {
  lots.total(after) == trees and if trees == lots.total(before) { after == before }
}

// No walk has found anything since the survey.
spec fn is_last_walk(survey: Survey, trees: [Tree]) -> Bool {
  survey.gone.is_empty() and every tree in trees { tree.status_year <= survey.year }
}

// The start has all the trees of a census that leaves out the records since the survey.
spec fn starts_from_census(start: Start, block: Block, trees: [Tree]) -> Bool {
  earlier = block.harvests.filter(harvest => harvest.year < start.year)
  if not (census.of_block(block.planted, earlier, trees, start.year) returns _) { return false }
  then = census.of_block(block.planted, earlier, trees, start.year)
  unrecorded_dead = then.dead - earlier.sum(harvest => harvest.dead)
  lots.total(start.lots) == then.standing
    and removals.begins_with(start.removals, block.harvests, start.year, unrecorded_dead)
}

proof fn start_fits_census(start: Start, now: Census, block: Block, trees: [Tree]) {
  require trees.size <= 1 << 48, starts_from_census(start, block, trees)
  require now == census.of_block(block.planted, block.harvests, trees, start.year)

  spec then_standing = lots.total(start.lots)

  // With no records since the survey, nothing comes off.
  claim if block.harvests.all(harvest => harvest.year < start.year) {
    only_write_off(start, start.year) == 0 and now.standing == then_standing
  }

  // In an uncut block, neither the write-off nor the census takes off more than the ceiling does.
  claim if now.known_cut == 0 {
    only_write_off(start, start.year) is some(dead)
      and min(max(then_standing - dead, 0), now.standing) == min(then_standing, now.ceiling)
  }

  earlier = block.harvests.filter(harvest => harvest.year < start.year)
  same_year = block.harvests.filter(harvest => harvest.year == start.year)
  then = census.of_block(block.planted, earlier, trees, start.year)
  if block.harvests.all(harvest => harvest.year < start.year) {
    prove earlier == block.harvests
    prove same_year.is_empty()
    prove now == then
  }

  if now.known_cut == 0 {
    prove same_year.sum(harvest => harvest.cut) == 0
    prove earlier.sum(harvest => harvest.cut) == 0
    prove then.known_cut == 0
    years_are_apart(block.harvests, start.year)
    prove now.standing >= min(then.standing, block.planted - now.known_dead)
  }
}

// One year's write-offs and the earlier ones are separate parts of the total.
proof fn years_are_apart(harvests: [Harvest], year: Year) {
  claim harvests.filter(harvest => harvest.year < year).sum(harvest => harvest.dead)
      + harvests.filter(harvest => harvest.year == year).sum(harvest => harvest.dead)
    <= harvests.sum(harvest => harvest.dead)

  if not harvests.is_empty() { years_are_apart(harvests[..harvests.size - 1], year) }
}
