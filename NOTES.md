# Notes

## Open questions
None.

## Rules that must always hold
1. A block's estimate never exceeds the trees I planted, less those cut or known dead. That goes
   for its rounded figures too.
2. A tree's worst defect sets its grade.
3. Trees projected as sold in one season never appear in a later one.
4. A growth rate that wasn't learned from the block's own trees is labeled.
5. A buyer is only promised trees of the species and size ordered, at that grade or better.
6. No order is called short while a tree that would fill it is left standing.
7. A mistake in my records is pointed out by file and line, and never guessed at.
8. Writing off, in the year of a block's latest measurements, no more deaths than its samples already
   took off beyond earlier write-offs lowers that year's estimate only as far as rule 1 demands.
9. Records that are otherwise sound, and have none of the four misleading mistakes below, are
   accepted.
10. If I add the promises to the end of orders.csv, in the order shown, each is filled in full, and no
    standing order gets fewer trees in any season of the outlook, even if buyers take fewer than I
    promised.
11. No promise could be one tree larger and still pass the test under "Requests" below.
12. Asking changes none of my files, and nothing in the report above the answer.
13. A projected sale of trees of one height and grade never changes how many of another are lost.
14. With `--round N`, a rounded figure is a multiple of N, and less than N away from the unrounded one.
15. A block never shows more Saleable than Standing.
16. Rounding the stock table changes no shortage, no promise, and nothing else outside that table.
17. Finding a tree cut the summer after it was last measured gives the same loss rates as finding it
    alive.
18. Recording N more trees cut in the first season lowers that block's Standing by exactly N, or to
    none.
19. If every tree of one height and grade in a block's latest measurements has since been found cut or
    dead, none of the trees that they stood for is standing.

## Other rules
Records:
- A year runs in this order: growth, samples, harvest. "This year" is by UTC.
- Names match whatever their case or surrounding spaces. Files are UTF-8, and a line that isn't
  is a mistake.
- A dead or cut tree's height and defects aren't used, so its defects needn't be in grades.csv.
- The first mistake stops the run. Mistakes include an unknown or repeated name, sizes that overlap,
  a record before its planting, more trees harvested or sampled than planted, a tree listed twice in
  a year, and one that's alive after it was dead or cut.
- A planting, harvest or sample after the first season is refused, so planned plantings don't count.
- Years have four digits, counts go up to a billion, heights to 100,000, and seasons to 100.
- A tree without defects has the first grade. One whose height is in no size isn't saleable.

Records that would mislead are mistakes too:
- A partial walk, named by its first line. A walk is one row's lines in one year. Of the trees that
  the row's previous walk found alive, it may skip at most half, and none if it lists no living
  tree. A row may go unwalked in any year.
- A wild height, named by its line. That's a living tree over five times the median of those measured
  in its block that year. The median is the taller of two middle heights, and 0 refuses nothing.
- More trees measured alive in a block in one year than were planted, less the cut and dead in
  harvests.csv for earlier years. It's named by the first line of samples.csv that goes over.
- A block whose Cut would exceed Planted, named by its last line in harvests.csv. Cut and Known dead
  together may exceed Planted, since a cleared dead tree may be recorded as cut.

Stock:
- A block's latest measurements are all those of the latest year that measured a tree not since found
  cut or dead. If there's no such tree, they're those of the last year that measured any.
- Heights and grades come from the latest measurements, however few. The report says how many.
- The cut and the dead are each the larger of what's known and the sample's share of the planting.
  Shares come from the rows walked in the year of the latest measurements or since, where a skipped
  tree keeps its last status. A tree that was first measured after that year counts as alive in it.
- A harvest in the year that stumps were found, or later, comes off on top of their share. Stumps
  found after it may be its own, so the sample's share of the cut is the largest total that any
  year's stumps give.
- Trees that were measured alive count even so, as far as rule 1 allows, less any cut since the last
  finding. That's the last walk that measured a tree, or found a new stump or dead tree.
- If the shares leave fewer trees than the years since the sample do, the difference comes off
  evenly. It does so just before any cut since the last finding, or else in the first season.
  Yearly losses go on from there.
- A sampled stump or dead tree adds to the known ones just when it can't be among those in
  harvests.csv. It can't be in a year before it was last measured, or in one whose trees are all
  accounted for. Nor can a stump be in the year that it was found, or a later one.
- A tree of the latest measurements that's since been found cut or dead takes with it the trees that
  it stood for, of its own height and grade. It still counts in "Based on", and in borrowed grades.
- A harvest or write-off that such a tree could be in takes its trees before any others that stood
  then. The earliest year goes first, and so does the tree that was found first.
- Those trees come off before any yearly losses, and leave the rest to the nearest tree. The rest
  have their own losses in full, since the dead that were found stood for other trees.
- Beyond those, a harvest since the sample takes the trees that were saleable in its year, then the
  others, and culls last. Within each of the three it takes the tallest first.
- Each year since the sample loses the larger of its recorded and its expected deaths, but the first
  season loses both.
- A write-off in the year of the latest measurements first covers the dead that the samples already
  took off beyond earlier years' write-offs, and then any trees that were found dead later. Only the
  rest are that year's recorded deaths.
- The samples take off less than their share of the dead if it would leave no room for the trees
  measured alive.
- A block that was never measured grows from its planting height, or from 0 if that's blank. It gets
  the mix of grades of its species, or else of the farm.
- A block whose sampled trees are all dead or cut has no stock, and its "Based on" says so.
- Trees are whole. If a block sells nothing, its yearly losses are rounded to the nearest tree, and
  fall evenly. Each group of one height and grade keeps the fraction of a tree that this rounding
  hands it, whatever is sold. So a group's losses stay within one tree of its share, but the total
  for a block that sells can be more than one tree off.

Round numbers:
- `--round N` shows Standing and Saleable to the nearest multiple of N, with halves going up. If that
  would be more than Planted less Cut and Known dead, it shows the multiple below, which may be a dash.
  The table doesn't mark those figures.
- N is typed without a comma, like every other number, though the heading writes `1,000`.

Rates:
- Growth is the height that the same trees gained, over the years between. It's the same for every
  tree of a block in every year, and never below zero. Grades don't change as trees grow.
- The loss rate is deaths among measured trees, over the years that they were followed. A death
  between distant visits is put midway. Write-offs don't change the rate.
- A measured tree that's found cut isn't lost, and was followed for as long as one found dead on that
  walk. It counts among the loss rate's trees, also for `--min-trees`.
- Growth and losses are borrowed separately. An assumed rate never overrides a learned one.

Orders:
- Seasons are filled in turn, and orders from the top of the file. A shortage doesn't carry over.
- An order takes the worst grade that it accepts first, and the tallest trees within a grade.
- A taller tree isn't trimmed to fill a shorter size, so a size can run short while it goes unsold.
- In a season that's in progress, trees already cut leave the stock, its orders count in full, and
  the report says so.
- Orders before the first season take no trees. The report lists the years before it, from the latest
  in samples.csv on, in which at least one tree was due and harvests.csv has no cut in any block.

Requests:
- Requests are answered from the top, and each one's seasons in turn. A blank `first` or `last` is
  that end of the outlook. A promise is an order for one season, after my orders and earlier promises.
- A promise is the most trees, up to those asked, that pass this test: it's filled in full, and no
  order or earlier promise gets fewer trees than without it, in any season of the outlook. If that's
  fewer than `least`, it's none.
- With a margin, it must also pass with every order and promise that much larger, rounded up.
- An order that's already short may stay as short. It blocks only the promises that make it shorter.
- `only N to spare` needs at least one tree to have passed. If none did, the line says what stops one.
- A mistake in the requests names their file as the command line does.
