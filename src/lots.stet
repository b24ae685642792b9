// Groups of like trees, and the ways that they're cut, die and grow. Trees are always whole.

import ./grading { Grade }
import ./rates { Rates }
import ./units { Count, Length }

// The trees of one height and grade in a block.
pub data Lot { block: Size, grade: Grade, height: Length, trees: Count }

pub spec fn total(lots: [Lot]) -> Int { lots.sum(lot => lot.trees) }

// These are the same lots, and none has gained a tree.
pub spec fn is_part_of(after: [Lot], before: [Lot]) -> Bool {
  after.size == before.size and every at in 0..after.size {
    after[at].trees <= before[at].trees
      and after[at].block == before[at].block
      and after[at].grade == before[at].grade
  }
}

// The same, and none has grown either.
pub spec fn is_left_of(after: [Lot], before: [Lot]) -> Bool {
  is_part_of(after, before) and every at in 0..after.size { after[at].height == before[at].height }
}

pub spec fn is_alike(lot: Lot, other: Lot) -> Bool {
  lot.block == other.block and lot.grade == other.grade and lot.height == other.height
}

// `share` is less than one tree away from `trees * part / whole`.
pub spec fn is_share(share: Int, trees: Int, part: Int, whole: Int) -> Bool {
  -whole < share * whole - trees * part < whole
}

pub fn count(lots: [Lot]) -> Int {
  claim result == total(lots)

  lots.sum(lot => lot.trees)
}

// Returns each lot's share of `trees`, given that it has its own trees out of `whole`. Fractions of
// a tree carry over to the next lot, so any run of lots, such as a grade, is within one tree of its
// exact share.
pub fn scaled(lots: [Lot], whole: Int, trees: Count) -> List<Lot> {
  require whole > 0 and count(lots) <= whole
  claim total(result) <= trees
  claim if total(lots) == whole { total(result) == trees }
  claim result.size == lots.size and every at, lot in lots {
    is_alike(result[at], lot) and is_share(result[at].trees, trees, lot.trees, whole)
  }

  var shares = List<Lot>(), carry = whole / 2
  for at, lot in lots {
    invariant 0 <= carry < whole
    invariant total(shares) * whole + carry == whole / 2 + trees * total(lots[..at])

    due = carry + trees * lot.trees
    shares.push(Lot { ..lot, trees: due / whole })
    carry = due % whole
  }

  shares
}

// Takes trees evenly from the lots, if they have more than `most`.
pub fn thin(edit lots: List<Lot>, most: Count) {
  claim total(lots) == min(total(old lots), most)
  claim is_left_of(lots, old lots)
  claim if total(old lots) <= most { lots == old lots }
  claim if total(old lots) > most {
    every at, lot in old lots { is_share(lots[at].trees, most, lot.trees, total(old lots)) }
  }

  if count(lots) > most { lots = scaled(lots, count(lots), most) }
}

// Cuts up to `wanted` trees from the lots at these positions, in that order, and returns how many.
pub fn cut(edit lots: List<Lot>, positions: [Size], wanted: Size) -> Size {
  claim is_left_of(lots, old lots)
  claim total(lots) == total(old lots) - result
  claim result <= wanted

  // It cuts from no other lot, and only falls short once all of these are empty.
  claim every at, lot in lots { lot.trees == (old lots)[at].trees or positions.has(at) }
  claim if result < wanted {
    every at in positions { at < lots.size and lots[at].trees == 0 }
  }

  // It cuts from a lot only once those listed before it are empty.
  claim every turn, at in positions {
    if at < lots.size and lots[at].trees > 0 {
      every other, lot in lots {
        lot.trees == (old lots)[other].trees or positions[..turn + 1].has(other)
      }
    }
  }

  var left = wanted
  for at in positions {
    if left == 0 { break }
    taken = min(left, lots[at].trees)
    lots[at].trees -= taken
    left -= taken
  }

  wanted - left
}

// A loss is in hundredths of a percent.
const parts_per_tree = 10_000

// Each lot has grown by its block's rate, and lost its block's share of trees to within one tree.
pub spec fn is_a_year_on(after: [Lot], before: [Lot], by_block: [Rates]) -> Bool {
  is_part_of(after, before) and every at, lot in before {
    by_block.get(lot.block) is some(rates)
      and after[at].height.units == lot.height.units + rates.growth.units
      and is_share(lot.trees - after[at].trees, lot.trees, rates.loss.units, 100 * 100)
  }
}

// The fraction of a tree that's added to a lot's losses before they're rounded down.
pub type Carry = Int where 0 <= it < parts_per_tree

pub spec fn is_rounded_with(
  after: [Lot],
  before: [Lot],
  by_block: [Rates],
  carries: [Carry],
) -> Bool {
  after.size == before.size and every at, lot in before {
    by_block.get(lot.block) is some(rates)
      and carries.get(at) is some(carry)
      and after[at].trees == survivors(lot.trees, rates.loss.units, carry)
  }
}

pub spec fn survivors(trees: Int, loss: Int, carry: Int) -> Int {
  trees - (carry + trees * loss) / (100 * 100)
}

// Returns the carries that round each block's losses to the nearest tree, and spread them over its
// lots as in `scaled`. A block's lots have to be next to each other.
pub fn carries_of(lots: [Lot], by_block: [Rates]) -> List<Carry> {
  var carries = List<Carry>(), carry: Carry = 0
  for at, lot in lots {
    if at == 0 or lots[at - 1].block != lot.block { carry = parts_per_tree / 2 }
    carries.push(carry)
    carry = (carry + lot.trees * by_block[lot.block].loss.units) % parts_per_tree
  }

  carries
}

// Applies a year's losses and growth, from each block's rates.
pub fn pass_year(edit lots: List<Lot>, by_block: [Rates]) {
  claim is_a_year_on(lots, old lots, by_block)

  pass_year_with(edit lots, by_block, carries_of(lots, by_block))
}

// The same, with the carries given, so that no lot's losses depend on another's trees.
pub fn pass_year_with(edit lots: List<Lot>, by_block: [Rates], carries: [Carry]) {
  claim is_a_year_on(lots, old lots, by_block)
  claim is_rounded_with(lots, old lots, by_block, carries)

  for at, edit lot in lots {
    rates = by_block[lot.block]
    lot.trees -= (carries[at] + lot.trees * rates.loss.units) / parts_per_tree
    lot.height += rates.growth
  }
}
