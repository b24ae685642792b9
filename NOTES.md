# Notes

## Open questions
None.

## Rules that must always hold
1. A block's estimate, rounded or not, never exceeds the trees I planted, less those cut or known
   dead. It never shows more Saleable than Standing.
2. A tree's worst defect sets its grade.
3. Trees projected as sold in one season never appear in a later one, and their sale never changes
   how many of another height or grade are lost.
4. A growth rate that wasn't learned from the block's own trees is labeled.
5. A buyer is only promised trees of the species and size ordered, at that grade or better, and no
   order is called short while such a tree is left standing.
6. A mistake in my records is pointed out by file and line, and never guessed at. Records with no
   mistake, and none of README.md's four misleading patterns, are accepted.
7. Writing off, in the year of a block's latest measurements, no more deaths than its samples already
   took off beyond earlier write-offs lowers that year's estimate only as far as rule 1 demands.
8. Recording N more trees cut in the first season lowers that block's Standing by exactly N, or to
   none.
9. If every tree of one height and grade in a block's latest measurements has since been found cut or
   dead, none of the trees that they stood for is standing.
10. Finding a tree cut the summer after it was last measured gives the same loss rates as finding it
    alive.
11. If I add the promises to the end of orders.csv, in the order shown, each is filled in full, and no
    standing order gets fewer trees in any season of the outlook, even if buyers take fewer than I
    promised.
12. No promise could be one tree larger and still pass the test under "Answering buyers" in README.md.
13. With `--round N`, a rounded figure is a multiple of N, and less than N away from the unrounded one.
14. No run changes my files. `--requests` only adds its answer to the report, and `--round` changes
    only the stock table.

## Other rules
These are the ones that neither SPEC.md nor README.md gives.

Records:
- A year runs in this order: growth, samples, harvest. "This year" is by UTC.
- Names match whatever their case or surrounding spaces. Files are UTF-8, and a line that isn't
  is a mistake. Numbers are typed without commas, in options too.
- A dead or cut tree's height and defects aren't used, so its defects needn't be in grades.csv.
- A tree without defects has the first grade. One whose height is in no size isn't saleable.

Mistakes:
- The first mistake stops the run. Mistakes include an unknown or repeated name, sizes that overlap,
  a record before its planting, more trees sampled than planted, a tree listed twice in a year, and
  one that's alive after it was dead or cut.
- A block's cut and dead in harvests.csv can't add up to more than its planting. The report's Cut and
  Known dead together can, since a tree that the samples found dead may be cleared and recorded as cut.
- A planting, harvest or sample after the first season is refused, so planned plantings don't count.
- A partial walk is named by its first line, too many living trees by the first line of samples.csv
  that goes over, and too many cut trees by the block's last line in harvests.csv.
- The median that a height is judged by is the taller of two middle heights, and 0 refuses nothing.
- A mistake in the requests names their file as the command line does.

Stock:
- Heights and grades come from all of a block's latest measurements, however few. If every measured
  tree has been found cut or dead, they're those of the last year that measured any.
- The cut and the dead are each the larger of what's known and the sample's share of the planting.
  Shares come from the rows walked in the year of the latest measurements or since, where a skipped
  tree keeps its last status. A tree that was first measured after that year counts as alive in it.
- Stumps found after a harvest may be its own, so the sample's share of the cut is the largest total
  that any year's stumps give.
- Trees that were measured alive count even if the shares leave no room for them, as far as rule 1
  allows, less any cut since the last finding. That's the last walk that measured a tree, or found a
  new stump or dead tree. The samples then take off less than their share of the dead.
- If the shares leave fewer trees than the years since the sample do, the difference comes off
  evenly. It does so just before any cut since the last finding, or else in the first season.
  Yearly losses go on from there.
- A sampled stump or dead tree adds to the known ones just when it can't be among those in
  harvests.csv. It can't be in a year before it was last measured, or in one whose trees are all
  accounted for. Nor can a stump be in the year that it was found, or a later one.
- A tree of the latest measurements that's since been found cut or dead still counts in "Based on",
  and in borrowed grades. The trees that it stood for are matched to the earliest harvest or write-off
  that it could be in, starting with the tree that was found first.
- Those trees come off before any yearly losses, and leave the rest to the nearest tree. The rest
  have their own losses in full, since the dead that were found stood for other trees.
- A write-off in the year of the latest measurements first covers the deaths of rule 7, and then any
  trees that were found dead later. Only the rest are that year's recorded deaths.
- Each year since the sample loses the larger of its recorded and its expected deaths, but the first
  season loses both.
- A block that was never measured grows from its planting height, or from 0 if that's blank. It gets
  the mix of grades of its species, or else of the farm.
- Trees are whole. If a block sells nothing, its yearly losses are rounded to the nearest tree, and
  fall evenly. Each group of one height and grade keeps the fraction of a tree that this rounding
  hands it, whatever is sold. So the total for a block that sells can be more than one tree off.

Rates:
- Growth is the height that the same trees gained, over the years between. It's the same for every
  tree of a block in every year, and never below zero. Grades don't change as trees grow.
- The loss rate is deaths among measured trees, over the years that they were followed. A death
  between distant visits is put midway. Write-offs don't change the rate.
- A measured tree that's found cut was followed for as long as one found dead on that walk. It counts
  among the loss rate's trees, also for `--min-trees`.
- Growth and losses are borrowed separately.

Orders and requests:
- Seasons are filled in turn, and orders from the top of the file. A shortage doesn't carry over.
- A taller tree isn't trimmed to fill a shorter size, so a size can run short while it goes unsold.
- In a season that's in progress, trees already cut leave the stock, its orders count in full, and
  the report says so.
- A request's seasons are answered in turn, before the next request.
- `only N to spare` needs at least one tree to have passed. If none did, the line says what stops one.
