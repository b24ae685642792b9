// Learns each block's yearly growth and losses from trees that were measured again.

import ./farm { Farm }
import ./samples { Tree }
import ./units { Height, Length }

pub type Percentage = Decimal(2)
pub type Loss = Percentage where 0 <= it <= 100
pub type MinTrees = Int where it >= 1

pub data Policy {
  min_trees: MinTrees,  // A rate isn't learned from fewer.
  assumed_growth: Height? = none,
  assumed_loss: Loss? = none,
}

// Whose trees a rate was learned from, and how many of them.
pub type Source = own(Int) | species(Int) | farm(Int) | assumed

pub data Rates { growth: Height, growth_source: Source, loss: Loss, loss_source: Source }

pub type Kind = growth | loss

// The whole farm has too few trees to learn a rate from, and none was assumed.
pub data TooFewTrees { kind: Kind, found: Int, needed: Int }

// Returns each block's rates.
pub fn learn(farm: Farm, policy: Policy) -> List<Rates> {
  claim if succeeds {
    result.size == farm.blocks.all.size and every at, rates in result {
      is_truly_marked(rates.growth.units, rates.growth_source, farm.samples[at], policy.min_trees)
    }
  }

  growths = learn_kind(farm, policy, :growth)
  losses = learn_kind(farm, policy, :loss)
  List.filled_by(growths.size, at => Rates {
    growth: Length.units(growths[at].value),
    growth_source: growths[at].source,
    loss: Percentage.units(losses[at].value),
    loss_source: losses[at].source,
  })
}

// A growth rate passes for the block's own just when enough of its trees were measured again, and
// then it's what those trees gained in a year, to the nearest hundredth.
spec fn is_truly_marked(growth: Int, source: Source, trees: [Tree], min_trees: Int) -> Bool {
  measured_again = trees.count(tree => years_followed(tree) != 0)
  :own(count) = source else return measured_again < min_trees
  years = trees.sum(tree => years_followed(tree))
  gained = max(trees.sum(tree => height_gained(tree)), 0)
  count == measured_again
    and count >= min_trees
    and 2 * (growth * years - gained).abs() <= years.abs()
}

spec fn years_followed(tree: Tree) -> Int {
  (tree.measurements.last()?.year else 0) - (tree.measurements.first()?.year else 0)
}

spec fn height_gained(tree: Tree) -> Int {
  if years_followed(tree) == 0 { return 0 }
  (tree.measurements.last()?.height.units else 0) - (tree.measurements.first()?.height.units else 0)
}

// The value is in hundredths, of a unit of height or of a percent.
data Rate { value: Int, source: Source }

fn learn_kind(farm: Farm, policy: Policy, kind: Kind) -> List<Rate> {
  claim if succeeds { result.size == farm.blocks.all.size }
  claim if succeeds and kind is :growth {
    every at, rate in result {
      at < farm.samples.size
        and is_truly_marked(rate.value, rate.source, farm.samples[at], policy.min_trees)
    }
  }

  by_block = farm.samples.map(trees => evidence_of(trees, kind))
  var by_species = List.filled(farm.blocks.species.size, Evidence {}), whole_farm = Evidence {}
  for at, block in farm.blocks.all {
    by_species[block.species].add(by_block[at])
    whole_farm.add(by_block[at])
  }

  assumed: Int? = match kind {
    :growth => policy.assumed_growth?.units
    :loss => policy.assumed_loss?.units
  }

  var rates = List<Rate>()
  for at, block in farm.blocks.all {
    rate = choose(by_block[at], by_species[block.species], whole_farm, assumed, policy.min_trees)
      else fail TooFewTrees { kind, found: whole_farm.trees, needed: policy.min_trees }
    rates.push(rate)
  }

  rates
}

fn choose(
  own: Evidence,
  species: Evidence,
  whole_farm: Evidence,
  assumed: Int?,
  min_trees: MinTrees,
) -> Rate? {
  // A rate always comes from where its source says.
  claim if result is some(rate) {
    match rate.source {
      :own(trees) => rate.value == own.rate() and trees == own.trees
      :species(trees) => rate.value == species.rate() and trees == species.trees
      :farm(trees) => rate.value == whole_farm.rate() and trees == whole_farm.trees
      :assumed => assumed == rate.value
    }
  }

  // It passes for the block's own just when enough of the block's trees were measured again.
  claim (result is some(rate) and rate.source is :own(_)) == (own.trees >= min_trees)

  // It's learned from the nearest trees that are enough, and only assumed if none are.
  claim match result?.source {
    some(:own(trees)) | some(:species(trees)) => trees >= min_trees
    some(:farm(trees)) => species.trees < min_trees <= trees
    some(:assumed) => max(species.trees, whole_farm.trees) < min_trees
    none => max(species.trees, whole_farm.trees) < min_trees and assumed is none
  }

  if own.trees >= min_trees {
    Rate { value: own.rate(), source: :own(own.trees) }
  } else if species.trees >= min_trees {
    Rate { value: species.rate(), source: :species(species.trees) }
  } else if whole_farm.trees >= min_trees {
    Rate { value: whole_farm.rate(), source: :farm(whole_farm.trees) }
  } else {
    Rate { value: try assumed, source: :assumed }
  }
}

// How much some trees changed, in hundredths, and for how long they were followed between them.
data Evidence { trees: Int = 0, change: Int = 0, half_years: Int = 0 }

fn Evidence.add(edit self, other: Evidence) {
  @trees += other.trees
  @change += other.change
  @half_years += other.half_years
}

// A hard shearing can leave trees shorter than they were, but they won't go on shrinking.
fn Evidence.rate(self) -> Int {
  max(@change, 0).mul_div(2, @half_years, :half_up) else panic("each tree was followed for a while")
}

fn evidence_of(trees: [Tree], kind: Kind) -> Evidence {
  claim if kind is :growth {
    result.trees == trees.count(tree => years_followed(tree) != 0)
      and result.change == trees.sum(tree => height_gained(tree))
      and result.half_years == 2 * trees.sum(tree => years_followed(tree))
  }

  var total = Evidence {}
  for tree in trees {
    found = match kind {
      :growth => growth_of(tree)
      :loss => loss_of(tree)
    }

    if found is some(evidence) { total.add(evidence) }
  }

  total
}

fn growth_of(tree: Tree) -> Evidence? {
  first = try tree.measurements.first()
  last = try tree.measurements.last()
  if first.year == last.year { return none }
  Evidence {
    trees: 1,
    change: last.height.units - first.height.units,
    half_years: 2 * (last.year - first.year),
  }
}

const whole_tree: Loss = 100

fn loss_of(tree: Tree) -> Evidence? {
  first = try tree.measurements.first()
  last = try tree.measurements.last()
  survived = 2 * (last.year - first.year)
  if tree.status is not :alive {
    // If it was found gone n years after it was last measured, it went in year (n + 1) / 2 on
    // average.
    unseen = tree.status_year - last.year + 1
    lost = if tree.status is :dead { whole_tree.units } else { 0 }
    return Evidence { trees: 1, change: lost, half_years: survived + unseen }
  }

  if survived == 0 { none } else { Evidence { trees: 1, half_years: survived } }
}
