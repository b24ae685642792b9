# Notes

## Open questions
- **May a taller tree be trimmed to fill an order for a shorter size?** For now it may not, so a
  size can run short while taller trees go unsold.
- **Are dead trees counted before or after the summer's samples?** Records only have years. For now
  it's after, so deaths that are in both a year's samples and its harvest line come off twice. That
  errs toward promising too few.
- **Should a season in progress know what has been delivered?** For now trees that are already cut
  leave the stock, that season's orders count in full, and the report says so.
- **Should planned plantings count?** For now any planting, harvest or sample after the first season
  is refused.

## Rules that must always hold
1. A block's estimate never exceeds the trees I planted, less those cut or known dead.
2. A tree's worst defect sets its grade.
3. Trees projected as sold in one season never appear in a later one.
4. A growth rate that wasn't learned from the block's own trees is labeled.
5. A buyer is only promised trees of the species and size ordered, at that grade or better.
6. No order is called short while a tree that would fill it is left standing.
7. A mistake in my records is pointed out by file and line, and never guessed at.

## Other rules
Records:
- A year runs in this order: growth, samples, harvest. "This year" is by UTC.
- Names match whatever their case or surrounding spaces. Files are UTF-8, and a line that isn't
  is a mistake.
- A dead or cut tree's height and defects aren't used, so its defects needn't be in grades.csv.
- The first mistake stops the run. Mistakes include an unknown or repeated name, sizes that overlap,
  a record before its planting, more trees harvested or sampled than planted, a tree listed twice in
  a year, and one that's alive after it was dead or cut.
- Years have four digits, counts go up to a billion, heights to 100,000, and seasons to 100.
- A tree without defects has the first grade. One whose height is in no size isn't saleable.

Stock:
- Heights and grades come from the trees measured in the block's latest year of measurements,
  however few. The report says how many.
- The cut and the dead are each the larger of what's known and the sample's share of the planting.
  Shares come from the rows walked in that year or since, where a skipped tree keeps its last status.
- Trees that were measured alive count even so, as far as rule 1 allows.
- A sampled stump or dead tree adds to the known ones only if it can't be among those in harvests.csv.
- Harvests since the sample are taken to have cut the tallest trees, and culls last. Each year since
  loses the larger of its recorded and its expected deaths.
- A block that was never measured grows from its planting height, or from 0 if that's blank. It gets
  the mix of grades of its species, or else of the farm.
- Trees are whole. A block's yearly losses are rounded to the nearest tree, and fall evenly.

Rates:
- Growth is the height that the same trees gained, over the years between. It's the same for every
  tree of a block in every year, and never below zero. Grades don't change as trees grow.
- The loss rate is deaths among measured trees, over the years that they were followed. A death
  between distant visits is put midway. Cutting isn't a loss. Write-offs don't change the rate.
- Growth and losses are borrowed separately. An assumed rate never overrides a learned one.

Orders:
- Seasons are filled in turn, and orders from the top of the file. A shortage doesn't carry over.
- An order takes the worst grade that it accepts first, and the tallest trees within a grade.
