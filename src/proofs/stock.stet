// The lemmas behind the claims of a block's estimate.

part of stock

// A lot with any stock has a share of the survey, whose lots count only the living.
proof fn lots_are_of_living(stock: Stock, survey: Survey, farm: Farm, at: Size, rates: [Rates]) {
  require at < farm.blocks.all.size, at < farm.samples.size
  require surveys.is_survey_of(survey, at, farm.blocks.all[at], farm.samples[at])
  require expands(stock, survey, farm, at, rates)
  claim stands_for_living(stock, farm.samples[at], rates, farm.blocks.season)

  prove every place, lot in survey.lots {
    if stock.lots[place].trees > 0 { lot.trees > 0 }
  }
}

// One year's write-offs and the earlier ones are separate parts of the total.
proof fn years_are_apart(harvests: [Harvest], year: Year) {
  claim harvests.filter(harvest => harvest.year < year).sum(harvest => harvest.dead)
      + harvests.filter(harvest => harvest.year == year).sum(harvest => harvest.dead)
    <= harvests.sum(harvest => harvest.dead)

  if not harvests.is_empty() { years_are_apart(harvests[..harvests.size - 1], year) }
}
