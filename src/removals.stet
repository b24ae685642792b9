// Works out what harvests.csv takes off a block since its survey. A cut or dead tree can be in the
// samples too, so this leaves out those that the samples have already taken off.

import ./blocks { Harvest }
import ./samples { Tree }
import ./surveys { Survey }
import ./units { Count, Year }

// The part of a year's harvest record that has yet to come off.
pub data Removal { year: Year, cut: Count, dead: Count }

// Returns at most one removal for each year, in order. The samples have taken off `unrecorded_dead`
// beyond the write-offs before the survey, and `found_gone` for the survey's gone trees.
pub fn since(
  survey: Survey,
  harvests: [Harvest],
  unrecorded_dead: Int,
  found_gone: Count,
) -> List<Removal> {
  claim if survey.gone.is_empty() { begins_with(result, harvests, survey.year, unrecorded_dead) }

  // The survey year's write-off first covers the dead that the samples already took off.
  same_year = harvests.filter(harvest => harvest.year == survey.year)
  cut = same_year.sum(harvest => harvest.cut)
  dead = max(same_year.sum(harvest => harvest.dead) - unrecorded_dead, 0)
  var removals: List<Removal> = [Removal { year: survey.year, cut, dead }]

  later = harvests.filter(harvest => harvest.year > survey.year).sorted_by(harvest => harvest.year)
  for harvest in later {
    removals.push(Removal { year: harvest.year, cut: harvest.cut, dead: harvest.dead })
  }

  // Each gone tree stood for an equal part.
  for done, tree in survey.gone {
    stood_for = found_gone * (done + 1) / survey.gone.size - found_gone * done / survey.gone.size
    leave_out(edit removals, tree, stood_for)
  }

  removals
}

// The first removal has all of this year's cut, and its write-off beyond `covered`.
pub spec fn begins_with(removals: [Removal], harvests: [Harvest], year: Int, covered: Int) -> Bool {
  recorded = harvests.filter(harvest => harvest.year == year)
  removals.first() is some(first)
    and first.year == year
    and first.cut == recorded.sum(harvest => harvest.cut)
    and first.dead == max(recorded.sum(harvest => harvest.dead) - covered, 0)
}

// Takes the trees that a gone one stood for out of the earliest years that it could be in.
fn leave_out(edit removals: List<Removal>, tree: Tree, stood_for: Count) {
  var left = stood_for
  for edit removal in removals {
    if not tree.could_be_recorded_in(removal.year) { continue }
    edit recorded = if tree.status is :cut { removal.cut } else { removal.dead }
    taken = min(left, recorded)
    recorded -= taken
    left -= taken
  }
}

pub fn in_year(removals: [Removal], year: Year) -> Removal {
  removals.first_where(removal => removal.year == year) else Removal { year, cut: 0, dead: 0 }
}

// Counts the cut and the dead of this year and every later one.
pub fn total_from(removals: [Removal], year: Int) -> Int {
  removals.filter(removal => removal.year >= year).sum(removal => removal.cut + removal.dead)
}
