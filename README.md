# treecrop

treecrop is a command for Christmas tree growers, whose wholesale buyers want commitments in summer,
long before every tree could be inspected. You give it your planting and harvest records, a few
sampled rows and your standing orders. It estimates your saleable trees by species, height and grade,
and shows which coming seasons will run short.

## Running it
From the top of this project, build the program and run it on the farm in example/:

    stet build
    tmp/main example --from 2027

The report names the short seasons, and then has a table for each season, each block's stock, and
the rates that it used. Here is part of it:

    Seasons that run short: 2030, 2031
    ...
    SEASON 2030: 252 trees short
    Species      Size     Premium  No. 1  No. 2  Saleable  Ordered  Short  Unsold
    Fraser fir   6-7 ft       217     54     53       324      250      -      74  324 on borrowed growth
    Fraser fir   7-8 ft        98      -      -        98      350    252       -
    ...
    Short order           Species     Size    Grade  Ordered  Short
    Valley Garden Center  Fraser fir  7-8 ft  No. 1      350    252

| Option | Meaning |
|-|-|
| `--from YEAR` | The first season. The default is this year. |
| `--seasons N` | How many seasons to project. The default is 5. |
| `--min-trees N` | The fewest trees measured again that a rate is learned from. The default is 10. |
| `--assume-growth HEIGHT`, `--assume-loss PERCENT` | Yearly rates to use if the whole farm has too few such trees, as in your first year of sampling. |
| `--round N` | Show the stock table's Standing and Saleable in multiples of N, as under "Round numbers" below. It's a whole number from 1 to 1000, and the default is 1. |
| `--requests FILE` | What buyers are asking for. The answer follows the report. |
| `--margin PERCENT` | With `--requests`, promise only what would also pass if every order and promise were this much larger. It's a whole number up to 100, and the default is 0. |

It exits with 0 after a report, even one with shortages, 1 if the records are mistaken or too thin,
2 for a bad option or an unreadable file, and 3 if the report couldn't be written.

## The farm's folder
Copy example/ to start. Every column below has to be there. Others are ignored, but no two may have
the same name. Cells in the columns in brackets may be blank. Use any one unit for heights, with up
to two decimal places.

| File | Columns | A line is |
|-|-|-|
| plantings.csv | block, species, year, trees, [height] | One species planted in one year. Give a replanting its own block name. |
| harvests.csv | block, year, [cut], [dead] | Trees cut or written off, after that year's samples. |
| samples.csv | block, year, row, tree, [status], [height], [defects] | One planting position in one summer. Status is `alive` (or blank, and it then needs a height), `dead` or `cut`. Put `;` between defects. |
| grades.csv | grade, [defects] | A grade, best first, and the defects that put a tree in it. A last grade called `cull` is never sold. |
| sizes.csv | size, from, [below] | The heights that are sold as one size. |
| orders.csv | buyer, species, size, grade, trees, [first], [last] | Trees wanted in each season from first to last, at that grade or better. List your own retail sales too. |

A *walk* is one row's lines in one year. List every position, dead trees and stumps included, and keep
the same row and tree numbers from year to year. Rates are learned from the trees that you visit again.
A block with too few borrows from its species, or else from the whole farm. NOTES.md has the method.

A harvest is taken from the trees that were saleable in its year, then from the others, and from culls
last. Within each of those, it takes the tallest first.

A block's latest measurements are those of the latest year that measured a tree you haven't since
found cut or dead. When you do find one of that year's trees cut or dead, the trees that it stood for
go with it. A harvest or write-off that it could be in takes those first, so they come off once. A
harvest in the year that you found stumps, or later, comes off on top of their share.

A death that you'd found by the time of a block's latest measurements comes off once, if it's written
off in that year or before.

Four patterns would mislead the report, so they're refused by file and line, like any other mistake:
- A walk along a row that skips over half of the trees that its previous walk found alive, or skips
  any of them and lists no living tree. You may leave a whole row unwalked in any year.
- A living tree over five times the median height in its block that year, such as 65 for 6.5.
- More trees measured alive in a block in one year than earlier years' cut and dead leave standing.
- A block with more trees cut than planted, counting sampled stumps that can't be in its harvests.

## Answering buyers
List the requests in a file, with the buyer who matters most at the top. It has the columns of
orders.csv, and `least`, the fewest trees that the buyer would take in a season, which may be blank.
`first` and `last` have to be among the outlook's seasons, and a blank means that end of it.

    tmp/main example --from 2027 --requests example/requests.csv --margin 20

The report is the same as before, and the answer follows it:

    REQUESTS: 733 promised of 2,180 asked, with a margin of 20%
    Orders after 2031 aren't protected.
    Buyer              Species      Size    Grade    Season  Asked  Promised  Limited by
    Hardware Mart      Fraser fir   7-8 ft  No. 1      2027    150         -  margin
    Hardware Mart      Fraser fir   7-8 ft  No. 1      2028    150       150  -
    St. Anne's Church  White pine   6-7 ft  No. 2      2027    300       300  -
    St. Anne's Church  White pine   6-7 ft  No. 2      2028    300       203  margin
    Town Square        Blue spruce  7-8 ft  Premium    2028     40        40  -                             40 on borrowed growth
    Town Square        Blue spruce  7-8 ft  Premium    2029     40        40  -                             40 on borrowed growth
    Big Box            Fraser fir   6-7 ft  No. 2      2027  1,000         -  only 116 to spare
    Rotary Club        Fraser fir   6-7 ft  No. 2      2029    200         -  Valley Garden Center in 2030

Each promise is the most trees, up to those asked, that can be filled in full while no order or
earlier promise gets fewer, in any season of the outlook. An order that's already short may stay as
short. With a margin, the same has to hold with every order and promise that much larger, rounded up.
If that leaves fewer than `least`, none are promised.

| Limited by | Meaning |
|-|-|
| `-` | All that was asked is promised. |
| `only 116 to spare` | That's fewer than the buyer's `least`, so they're left for later requests. |
| `too few trees` | One more tree couldn't be filled. |
| A buyer and a season | One more tree would leave that order or promise with fewer. |
| `margin` | One more tree would pass, but not with the margin. |

Asking changes none of your files. To record the promises, add a line for each to the end of
orders.csv, in the order shown, with its season as both `first` and `last`:

    Hardware Mart,Fraser fir,7-8 ft,No. 1,150,2028,2028
    St. Anne's Church,White pine,6-7 ft,No. 2,300,2027,2027
    St. Anne's Church,White pine,6-7 ft,No. 2,203,2028,2028
    Town Square,Blue spruce,7-8 ft,Premium,40,2028,2028
    Town Square,Blue spruce,7-8 ft,Premium,40,2029,2029

If a buyer takes fewer, write the smaller number. Then take those requests out of their file, or the
next run will answer them again, on top of what you've recorded.

## Round numbers
The stock table comes from a few sampled rows, so its figures aren't counts. To hand it to a bank or
an insurer, round them:

    tmp/main example --from 2027 --round 100

    ESTIMATED STOCK IN 2027, rounded to 100 trees
    Block    Species      Planted  Cut  Known dead  Standing  Saleable  Height  Based on
    Ridge    Fraser fir     2,400  500          65     1,400     1,200    6.73  15 trees in 2027
    Barn     Fraser fir     2,000    -          91     1,800       800    5.82  21 trees in 2027
    ...

Standing and Saleable go to the nearest multiple, with halves going up, and zero is a dash. But a
block never shows more trees than Planted less Cut and Known dead, so where the nearest multiple
would be more, you get the one below. The example's Road has 1,456 standing, of 1,500 planted and
44 known dead, so it shows 1,400.

The other columns aren't rounded. The season tables and the answers to requests are still worked out
from the unrounded stock, and shown to the tree.

## Limits
The figures are estimates with no margin of error, and are only as good as the rows that you sample.
Choose typical rows, and use `--margin` to hold some trees back.

These limits come from the samples:
- Leaving a dead row unwalked, or a walk's dead trees unlisted, overstates the stock. Walk the same
  rows each time, even one that has died, and list every position in them.
- Walking only the row that died can give a loss of 100%, which other blocks borrow. Walk the living
  rows in the same summer.
- Grown blocks can borrow seedlings' losses too. Check each loss's source in the table of rates, and
  measure at least `--min-trees` trees again in a block to give it rates of its own.
- A block can fall back on measurements that are years old, and only "Based on" shows it. Check the
  year in that column, and measure the block again if it's old.
- A block whose sampled trees are all dead or cut has no stock, and its "Based on" reads
  `no sampled tree is left`. If trees do stand there, sample another row.

These come from the other records:
- harvests.csv doesn't say which trees you cut, so the trees that a harvest takes are a guess. Measure
  the block again the next summer.
- A death that you'd found by the time of a block's latest measurements comes off twice if it's
  written off in a later year. Write it off in the year that you find it, or measure the block again.
- Only a grade called `cull` is held back, so `Culls` is sold. Put every defect that you won't sell in
  a last grade called `cull`.
- Ditto marks (`"`) typed by hand can swallow a line, since CSV reads all that's between two of them
  as one cell. Write each name out in full.
- A harvest line that's pasted twice counts twice. Check the stock table's Cut against your own totals.

These affect what you commit to:
- Orders before the first season take no trees. The report warns of the years, from your latest
  samples on, that have orders and no cut, but a later sample or a cut in any block can silence that
  warning. Record every past season's harvest before you run it.
- Unsold trees aren't necessarily spare, since later seasons count on them. Ask with `--requests`
  before you commit to a buyer.
- A promise doesn't protect orders after the outlook's last season. Raise `--seasons` to cover them.
- A large `--round` can hide most of a block, and the table doesn't mark the figures that had to go
  down. Choose a number that's small beside your smallest block.

Years have four digits, counts go up to a billion, heights to 100,000, and `--seasons` to 100. A larger
number is refused, so check it for a slip.

## What's proved, and what's tested
These rules are proved for any run that finishes, apart from what's called only tested. A *group* is
a block's trees of one height and grade.
- **The ceiling.** A block's estimate never exceeds the trees planted less those that the harvest
  records or the samples show to be cut or dead. If those outnumber the planting, it's zero. A
  sampled stump or dead tree comes off on top of the recorded ones if the dates show that it isn't
  one of them. That an estimate isn't too low is only tested.
- **Round numbers.** A block's rounded Standing and Saleable are each the nearest multiple of N, with
  halves going up, or the multiple below if the nearest is more than Planted less Cut and Known dead.
  So neither shows more trees than those leave, and Saleable is never more than Standing. That
  rounding changes nothing else is only tested.
- **Write-offs.** A write-off in the year of a block's latest measurements doesn't take its sampled
  deaths off again. One case is proved: if a block was measured in the first season and shows no Cut,
  that year's write-off lowers its estimate only as far as Planted less Known dead. The other cases
  are only tested.
- **Grades.** A living tree gets the grade of its worst defect, and a defect that the rules don't
  list is refused. The grades that an unmeasured block borrows are only tested.
- **Samples.** A measured block's stock has just the grades and heights of its latest measurements,
  plus the growth since. No group has more than its share of the planting, rounded up. If the block
  was measured in the first season and has no harvest line that year, each group is within one tree
  of its share of the stock. While any measured tree hasn't been found cut or dead, the latest
  measurements are those of the last year that measured such a tree.
- **Stumps and dead trees.** If every tree of one height and grade in a block's latest measurements
  has been found cut or dead, none of that group is standing. How many go if just some were found so
  is only tested, and so is that a harvest or write-off doesn't take them off again.
- **Sold trees.** A tree that's projected as sold never appears in a later season of that outlook.
  Each season starts with just the last one's unsold trees, grown at their block's rate, less its
  losses to within one tree in a group.
- **Orders.** Each order that's due gets only trees of its species and size, at its grade or better,
  and no more than it asked for. It gets the worst such grade first, and then the tallest trees.
  It's short only if no such tree is left unsold that season.
- **Promises hurt nobody.** If the promises are added after the standing orders, in the order that
  they were made, each is filled in full and no standing order gets fewer trees in any season of the
  outlook, even if buyers take fewer.
- **Promises are as large as they can be.** A promise is none, or from `least` up to what was asked.
  It's filled in full and leaves no order or earlier promise with fewer trees, both with and without
  the margin. One more tree would break that, unless the buyer got all that was asked, or `least`
  refused what was spare. That each request is tried in each of its seasons, against just the orders
  and the earlier promises, is only tested. So are its "Limited by" and its growth labels.
- **Rates.** A rate comes from the block's own trees if enough were measured again, or else from its
  species, or else from the whole farm, or else it's assumed. It's labeled "own" just when it's the
  block's, and "borrowed" just when it's the species' or the farm's. A block's own growth is what its
  trees gained in a year, or zero if they shrank. For borrowed growth and for every loss rate,
  counting the trees and working out the rate are only tested.
- **The season tables.** Every species and size that has saleable trees or orders gets a line, with
  the right totals for each grade, Ordered and Short. It says "on borrowed growth" or "on assumed
  growth" with the exact number of its trees that have grown at such a rate since they were last
  measured, or since planting if they never were. Its Saleable and Unsold are only tested.

The proofs also leave these to the tests:
- Reading the files, including which grade each defect has, and matching lines to blocks and trees.
- Pointing out mistakes by file and line, and refusing just the four kinds of misleading record.
- That neither Cut nor Known dead counts a tree twice.
- Which trees a recorded harvest or a past year's losses take, and that N more cut in the first
  season leave N fewer standing.
- Which seasons an order or a promise is due in.
- That editing orders.csv changes neither the stock, the rates nor how losses are rounded. Two rules
  are proved only if that's so: promises still hold once you record them and run again, and a sale
  from one group never changes another's losses.
- Handing your options, such as `--round` and `--margin`, and each step's results to the next step.
- That asking with `--requests` changes nothing above the answer.
- Laying out the report: putting each figure in its column, listing the short seasons and orders,
  warning of skipped orders and saying that no sampled tree is left.

Overflow and indexes are checked at run time, and package.stet lets the program read files but never
write one.
