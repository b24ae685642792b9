# Notes

## Open questions
- **Should a later `--from` first fill the orders of the seasons that it skips?** For now it doesn't,
  and only harvests.csv says what was cut before it. With 1,000 trees and an order for 600 a year,
  `--from 2027` finds 2028 short, but `--from 2028` calls it covered until 2027's cut is recorded.
- **Should a walk that lists only a row's dead be refused, or mean that the rest are alive?** For now
  it's accepted, and can mislead either way. Loss rates leave out skipped trees, so listing just 10
  dead of 100 gives a loss of 100%, which other blocks may borrow. Shares count them as alive, so
  noting a death in a row that's long unvisited can raise the estimate. And if a block's only
  sampled tree is dead, the whole block is taken to be.
- **Should samples and harvests that can't both be true be refused?** For now they aren't. A block
  that's recorded as wholly cut has no stock, even if trees are measured in it later, and its cut
  and dead can add up to more than were planted.
- **May a taller tree be trimmed to fill an order for a shorter size?** For now it may not, so a
  size can run short while taller trees go unsold.
- **Should a season in progress know what has been delivered?** For now trees that are already cut
  leave the stock, that season's orders count in full, and the report says so.
- **Should planned plantings count?** For now any planting, harvest or sample after the first season
  is refused.

## Rules that must always hold
1. A block's estimate never exceeds the trees I planted, less those cut or known dead.
2. A tree's worst defect sets its grade.
3. Trees projected as sold in one season never appear in a later one.
4. A growth rate that wasn't learned from the block's own trees is labeled.
5. A buyer is only promised trees of the species and size ordered, at that grade or better.
6. No order is called short while a tree that would fill it is left standing.
7. A mistake in my records is pointed out by file and line, and never guessed at.
8. Writing off, in the year of a block's latest measurements, no more deaths than its samples already
   took off beyond earlier write-offs lowers that year's estimate only as far as rule 1 demands.

## Other rules
Records:
- A year runs in this order: growth, samples, harvest. "This year" is by UTC.
- Names match whatever their case or surrounding spaces. Files are UTF-8, and a line that isn't
  is a mistake.
- A dead or cut tree's height and defects aren't used, so its defects needn't be in grades.csv.
- The first mistake stops the run. Mistakes include an unknown or repeated name, sizes that overlap,
  a record before its planting, more trees harvested or sampled than planted, a tree listed twice in
  a year, and one that's alive after it was dead or cut.
- Years have four digits, counts go up to a billion, heights to 100,000, and seasons to 100.
- A tree without defects has the first grade. One whose height is in no size isn't saleable.

Stock:
- Heights and grades come from the trees measured in the block's latest year of measurements,
  however few. The report says how many.
- The cut and the dead are each the larger of what's known and the sample's share of the planting.
  Shares come from the rows walked in that year or since, where a skipped tree keeps its last status.
- Trees that were measured alive count even so, as far as rule 1 allows.
- A sampled stump or dead tree adds to the known ones just when it can't be among those in
  harvests.csv. It can't be in a year before it was last measured, or in one whose trees are all
  accounted for. Nor can a stump be in the year that it was found, or a later one.
- Harvests since the sample are taken to have cut the tallest trees, even any too tall to sell, and
  culls last. Each year since loses the larger of its recorded and its expected deaths, but the
  first season loses both.
- A write-off in the year of the latest measurements first covers the dead that the samples already
  took off beyond earlier years' write-offs, and only the rest are that year's recorded deaths. The
  samples take off less than their share if it would leave no room for the trees measured alive.
- A block that was never measured grows from its planting height, or from 0 if that's blank. It gets
  the mix of grades of its species, or else of the farm.
- Trees are whole. A block's yearly losses are rounded to the nearest tree, and fall evenly.

Rates:
- Growth is the height that the same trees gained, over the years between. It's the same for every
  tree of a block in every year, and never below zero. Grades don't change as trees grow.
- The loss rate is deaths among measured trees, over the years that they were followed. A death
  between distant visits is put midway. Cutting isn't a loss. Write-offs don't change the rate.
- Growth and losses are borrowed separately. An assumed rate never overrides a learned one.

Orders:
- Seasons are filled in turn, and orders from the top of the file. A shortage doesn't carry over.
- An order takes the worst grade that it accepts first, and the tallest trees within a grade.
