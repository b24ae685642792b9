// Works out how many of a block's trees are standing, from its records and its sampled rows.

import ./blocks { Harvest }
import ./samples { Status, Tree }
import ./units { Count, Year }

pub data Census {
  known_cut: Int,
  known_dead: Int,
  ceiling: Count,
  dead: Int,  // All that were taken off as dead, whether known or only likely.
  standing: Count,
}

// The most trees that a block may be said to have. A cleared dead tree may also be recorded as cut,
// so the two can outnumber the planting.
pub spec fn ceiling_of(planted: Int, known_cut: Int, known_dead: Int) -> Int {
  max(planted - known_cut - known_dead, 0)
}

// `known` covers the recorded trees and the sampled ones, which may be the same trees, and no
// others.
spec fn is_from_both(known: Int, recorded: Int, trees: [Tree], status: Status) -> Bool {
  sampled = trees.count(tree => tree.status == status)
  max(recorded, sampled) <= known <= recorded + sampled
}

// Whichever years' records are counted, `known` covers their trees, plus every sampled tree that
// the dates show to be a different one.
pub spec fn covers_all_gone(
  known: Int,
  harvests: [Harvest],
  trees: [Tree],
  status: Status,
  recorded: fn(Harvest) -> Count,
) -> Bool {
  every years: Set<Year> {
    known
      >= recorded_in(years, harvests, recorded)
        + trees.count(tree => tree.status == status and is_apart_from(years, tree))
  }
}

spec fn recorded_in(years: Set<Year>, harvests: [Harvest], recorded: fn(Harvest) -> Count) -> Int {
  harvests.sum(harvest => if years.has(harvest.year) { recorded(harvest) } else { 0 })
}

// The tree was seen alive after each of these years' harvests, or else was a stump before it.
spec fn is_apart_from(years: Set<Year>, tree: Tree) -> Bool {
  every year in years {
    (any measurement in tree.measurements { measurement.year > year })
      or tree.status == :cut and tree.status_year <= year
  }
}

// `surveyed` is the year of the block's latest measurements.
pub fn of_block(planted: Count, harvests: [Harvest], trees: [Tree], surveyed: Year) -> Census {
  claim result.ceiling == ceiling_of(planted, result.known_cut, result.known_dead)
  claim result.standing <= result.ceiling
  claim is_from_both(result.known_cut, harvests.sum(harvest => harvest.cut), trees, :cut)
  claim is_from_both(result.known_dead, harvests.sum(harvest => harvest.dead), trees, :dead)
  claim covers_all_gone(result.known_cut, harvests, trees, :cut, harvest => harvest.cut)
  claim covers_all_gone(result.known_dead, harvests, trees, :dead, harvest => harvest.dead)

  // No tree is taken off without evidence that some are gone.
  claim if result.known_cut == 0 and result.known_dead == 0 { result.standing == planted }

  // The dead include the known ones, and if none were cut, every tree that's taken off.
  claim result.dead >= result.known_dead
  claim if result.known_cut == 0 { result.standing + result.dead >= planted }

  known_cut = known_gone(harvests, trees, :cut, harvest => harvest.cut)
  known_dead = known_gone(harvests, trees, :dead, harvest => harvest.dead)

  // A row that hasn't been walked lately would hide the losses since.
  rows = Set.of(trees.filter(tree => tree.last_listed >= surveyed).map(tree => tree.row))
  sample = trees.filter(tree => rows.has(tree.row))
  prove if known_cut == 0 and known_dead == 0 {
    every tree in trees { tree.status is :alive }
  }

  likely_cut = max(known_cut, shown_by_stumps(sample, harvests, planted))
  prove if known_cut == 0 { likely_cut == 0 }
  likely_dead = max(known_dead, expand(sample.count(tree => tree.status is :dead), sample, planted))
  seen_alive = sample.count(tree => tree.status is :alive and tree.status_year >= surveyed)

  // Any harvest that no walk has followed may have taken the trees that were seen alive.
  cut_unseen = cut_since(harvests, samples.last_finding(trees) else surveyed)
  likely = max(planted - likely_cut - likely_dead, max(seen_alive - cut_unseen, 0))
  ceiling = max(planted - known_cut - known_dead, 0)
  standing = min(likely, ceiling)

  // This is less than the likely dead if those would leave no room for the trees seen alive.
  dead = max(planted - likely_cut - standing, known_dead)
  Census { known_cut, known_dead, ceiling, dead, standing }
}

// The trees in a year's record that no sampled tree has been matched to.
data Unmatched { year: Year, trees: Count }

// Returns the fewest trees that can have this status. A sampled tree may be one of those in the
// records, so it's only added to them if no year that it could be in has a tree left to match it.
pub fn known_gone(
  harvests: [Harvest],
  trees: [Tree],
  status: Status,
  recorded: fn(Harvest) -> Count,
) -> Int {
  claim is_from_both(result, harvests.sum(recorded), trees, status)
  claim covers_all_gone(result, harvests, trees, status, recorded)

  var records = harvests.map(harvest => Unmatched { year: harvest.year, trees: recorded(harvest) })
  var known = harvests.sum(recorded)

  // The trees that were found first take the earliest years, which leaves the most for the rest.
  records.sort_by(record => record.year)
  gone = trees.filter(tree => tree.status == status).sorted_by(tree => tree.status_year)
  for done, tree in gone {
    // The known trees are the sampled ones so far, and the recorded ones that none of those match.
    invariant known == done + records.sum(record => record.trees)
    invariant every years: Set<Year> {
      known
        >= recorded_in(years, harvests, recorded)
          + gone[..done].count(seen => is_apart_from(years, seen))
          + records.sum(record => if years.has(record.year) { 0 } else { record.trees })
    }

    found =
      records.find_where(record => record.trees > 0 and tree.could_be_recorded_in(record.year))
    if found is some(at) { records[at].trees -= 1 } else { known += 1 }
  }

  prove every years: Set<Year> {
    gone.count(seen => is_apart_from(years, seen))
      == trees.count(tree => tree.status == status and is_apart_from(years, tree))
  }

  known
}

// Returns how many trees were cut, going by the sample's stumps. A harvest in the year that some
// were found, or later, is on top of their share, though it may be what left later stumps.
fn shown_by_stumps(sample: [Tree], harvests: [Harvest], planted: Count) -> Int {
  claim result == 0 or any tree in sample { tree.status == :cut }

  stumps = sample.filter(tree => tree.status is :cut)
  var cut = 0
  for year in Set.of(stumps.map(stump => stump.status_year)) {
    share = expand(stumps.count(stump => stump.status_year <= year), sample, planted)
    cut = max(cut, share + cut_since(harvests, year))
  }

  cut
}

fn cut_since(harvests: [Harvest], year: Year) -> Int {
  claim 0 <= result <= harvests.sum(harvest => harvest.cut)

  harvests.filter(harvest => harvest.year >= year).sum(harvest => harvest.cut)
}

// Returns the share of the planting that this many of the sample's trees make up.
fn expand(trees: Int, sample: [Tree], planted: Count) -> Int {
  claim if trees == 0 { result == 0 }

  if sample.is_empty() { return 0 }
  planted.mul_div(trees, sample.size, :half_up) else panic("a share is no more than the whole")
}
