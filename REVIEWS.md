# Reviews

## 2027-01-08, at 515f3e3
Two bugs, and some gaps for the owner to decide.

### What I tried
- 2,000 generated farms, of which 310 were refused with exit 1. On the rest I checked the ceiling,
  `--round` against a model, shuffled sample lines, recording the promises and running again, and
  making each limited promise one tree larger. Nothing failed, and nothing panicked.
- Odd files: a byte-order mark, CR LF and CR, a line cut short, an extra cell, stray quotes, control
  characters, odd numbers, an empty file, links, pipes, and the report piped back in as requests.
- The limits of `--round`, and the largest counts, heights and years together.
- The gaps that README.md and NOTES.md name, and blocks that are harvested between samples.

Unless a case says otherwise, the farm is `A,Fir,2020,1000,1`, with one grade used (Premium), the
sizes `6-7,6,7` and `7-8,7,8`, and no harvests or orders. The options are
`--from 2027 --seasons 1 --assume-growth 1 --assume-loss 0`.

### Bugs
**1. Harvesting sampled trees inflates the loss rate, which can wipe out other blocks.**
- Input: plantings `A,Fir,2019,1000,1` and `B,Fir,2022,2000,1`, the harvest `A,2026,900,`, and the
  order `Mart,Fir,6-7,Premium,500,2027,2027`. One row of A has 100 trees, measured at 7.5 in 2026. In
  2027, 90 are `cut` and 10 are `dead`. B isn't sampled. Use `--assume-loss 3`.
- Right answer: a loss of about 10%, since 10 of 100 trees died in a year, and NOTES.md says "Cutting
  isn't a loss". If the 90 are left standing at 8.5, the program does give 10.00%, B has 1,181
  saleable trees, and the order is covered. Selling A's trees can't kill B's.
- What it did: A's loss is `100.00%  own, 10 trees`, and B borrows it. None of B's 2,000 trees is
  standing, and 2027 is 500 trees short. It exits with 0, and `--assume-loss` can't override the rate.
- It doesn't take a clear-cut. Measure the row at 3 in 2021 instead, record `A,2026,800,`, and find
  80 cut, 10 dead and 10 at 9 in 2027. The loss is 10.53% and B has 1,146. With none cut, the same 10
  deaths give 1.74% and 1,832. Yet harvests.csv shows that the cut trees stood until 2026.

**2. Trees that the samples show as stumps are still offered, and promised.**
- Input: the planting `A,Fir,2020,20,1`, with all 20 trees measured in 2026: ten at 6.5 in row 1, and
  ten at 3 in row 2. In 2027 all ten of row 1 are `cut`, and row 2 is unwalked, as README.md allows.
  There's no harvest line. The request is `r,Fir,7-8,Premium,10,,,`.
- Right answer: 10 standing, none saleable and none promised. Every tree that could be 7-8 is listed
  as cut, and the ten that are left are 4 tall. Taking the tallest, as NOTES.md says of harvests since
  the sample, gives that too.
- What it did: Cut is 10 and Standing is 10, but 5 are saleable at 7-8, and all 5 are promised.

### For the owner to decide
These follow README.md and NOTES.md, but could hurt. The first four overpromise with no warning.
1. **Leaving a dead row unwalked brings its share back.** In 2026, row 1 has ten dead trees and row 2
   ten living. Walk both in 2027, and Standing is 500. Walk just row 2, and it's 990, so a request for
   900 is promised in full. Likewise, one tree in a new row outweighs last year's 100, of which 40
   were dead: Standing is 960.
2. **The warning of skipped orders is easily silenced.** A is measured at 6.5 in 2026, and all 1,000
   are ordered for 2026, with no cut recorded. They're promised again in 2027, with the warning. One
   2027 sample line in a block of pine, or one pine cut in 2026, removes the warning but not the promise.
3. **A walk that leaves out its dead trees passes, up to half of the row.** List just the 10 survivors
   of 20, and Standing is 1,000, with a loss of 0.00%.
4. **A recorded harvest takes the tallest trees, even where the stumps show otherwise.** In bug 2,
   make row 1 5.5 and row 2 6.5, and record `A,2026,10,`. The ten stumps are promised as 6-7, and an
   order for the ten 7-8 trees that do stand is 10 short.
5. **Deaths can come off twice.** With 3 of 10 sampled trees dead in 2026, writing off 300 in 2027
   leaves 400, not 700. So does recording the 300 as cut when they're cleared, even after a new walk.
6. **`--round` can hide most of a block from the bank** (NOTES.md's open question). At `--round 1000`,
   1,999 standing of 2,000 planted, with one dead, shows 1,000, and 999 of 1,000 shows a dash.
7. **Some slips in height pass.** 0.55 for 5.5, in one of ten trees, raises growth from 1.00 to 1.50.
   A whole walk in inches gives 72.50 a year, which other blocks borrow.
8. **Only a grade spelled `cull` is held back.** One called `Culls` counts as saleable.
9. **A harvest line that's pasted twice counts twice.**
10. **Requests are slow over a long outlook.** Fifty with blank seasons and `--margin 20`, on fifty
    blocks of a hundred sampled trees, took 0.6 s for 5 seasons, 10 s for 20 and 270 s for 100.

## 2027-01-08, second review, at 54808fd
Two more bugs, and more gaps. The code hasn't changed since the review above, so its findings stand.

### What I tried
- Rows that are walked in different years, together with harvests and write-offs. Both bugs are here.
- 500 farms that were simulated tree by tree and fully inspected in the last year, against the true
  counts. 500 sets of requests against a separate model with no losses, including "Limited by", the
  margin and the growth labels. 1,000 write-offs of sampled deaths, in blocks with cuts and older
  samples. All agreed.
- Each file pasted after itself, blank columns, cells of several lines, ditto marks, `NA` and `-` as
  counts, odd folder names, the wrong file as `--requests`, and a full disk. See gap 3.
- 200 requests on 200 blocks of 100 sampled trees, for 5 seasons with a margin, which took 9 s.

The farm and the options are those of the review above, unless a case says otherwise.

### Bugs
**1. A recorded harvest doesn't leave the stock, and its trees are promised.**
- Input: rows 1 and 2 of A each have ten trees, measured at 6.5 in 2026. In 2027 all ten of row 1 are
  `cut`, and row 2 is unwalked. The harvests are `A,2026,100,` and `A,2027,400,`. The request is
  `r,Fir,7-8,Premium,500,,,`.
- Right answer: 100 standing, and 100 promised. Without the 2027 harvest line, the program has 500
  standing. The 400 were cut after the stumps were found, so they come out of those 500. NOTES.md
  takes the larger of the known cut and the sample's share, but also says that a stump can't be in the
  harvest of the year that it was found, and that "trees already cut leave the stock". With row 2
  measured at 7.5 in 2027, the program does give 100.
- What it did: Standing is 500 with or without the harvest of 400, and all 500 are promised. It exits
  with 0, and the report says "Trees already cut in 2027 are left out".

**2. Listing one row's stumps empties a block whose other trees were measured alive.**
- Input: the planting `A,Fir,2020,100,1`, with every tree sampled. Row 1 has 90 trees, measured at 5.5
  in 2025 and unwalked since. Row 2 has ten, measured at 6.5 in 2026 and all `cut` in 2027. The harvest
  is `A,2026,10,`, and the order is `M,Fir,7-8,Premium,50,,`.
- Right answer: 90 standing, and the order is covered. Both files say that ten trees are gone, and the
  loss is 0%. README.md lets a row go unwalked, and NOTES.md says "Trees that were measured alive count
  even so, as far as rule 1 allows". The program does give 90 if the stumps aren't listed, or if row 1
  was measured at 6.5 in 2026 instead.
- What it did: Planted is 100, Cut is 10 and none is dead, yet none is standing and 2027 is 50 short.
  It exits with 0, and "Based on" reads `10 trees in 2026`, so nothing says why the block is empty.
  With 1,000 planted, it's empty too.

### For the owner to decide
The documents allow these, or leave them open, but they could hurt.
1. **Following the outlook can sell the same trees twice.** In 2026, five sampled trees are 6.5 and
   five are 9, and 500 of 6-7 are ordered for that year. Record them as `A,2026,500,`. The harvest is
   taken from the trees that are too tall to sell, so the 500 that were sold are promised again as 7-8
   in 2027, with no warning. Unlike gap 4 above, it needs no stumps and no unwalked row.
2. **Walking just the row that died can wipe out the farm.** Add `B,Fir,2021,2000,1`. Measure A's rows
   of 90 and 10 at 6.5 in 2026, and in 2027 list just the ten, all `dead`. The loss is 100%, and
   neither block has a tree. Walk the 90 too, and it's 10%, with 900 and 1,063 standing. No tree is
   cut, so this isn't bug 1 of the review above.
3. **Two ditto marks, typed by hand, drop an order.** Measure A at 6.5 in 2027, and list the orders
   `M,Fir,6-7,Premium,100,,`, `",Fir,6-7,Premium,800,,` and `",Fir,6-7,No. 1,100,,`, with a second
   grade No. 1. That's valid CSV for one long name, so Ordered is 200, and 800 are promised to someone
   else. Ditto marks in an ignored column do the same. Quoted as a spreadsheet saves them, they're safe.
4. **Grown trees borrow seedlings' losses.** A has 100 trees measured alive in 2026. In a block planted
   in 2026, 5 of 10 measured seedlings are dead in 2027. That halves A, to 500. Only the table of rates
   says that the loss is borrowed.
5. **Among trees of one height, a recorded harvest takes the best grade first,** though an order takes
   the worst. An unmeasured block of 1,000 borrows half Premium and half No. 1. Record 500 cut for a
   No. 1 order, and it has 500 No. 1 and no Premium, so an order for 200 Premium gets none.
6. **A cleared dead tree can't always be recorded as cut.** `A,2022,,100` and `A,2026,950,` are refused
   as 1,050 of 1,000. NOTES.md reads both ways: more "harvested" than planted is a mistake, but "Cut
   and Known dead together may exceed Planted".
7. **Years of write-offs project no loss.** Write off 80 in each year from 2021 to 2026. If the ten
   sampled trees live from 2026 to 2027, the loss is 0.00%, and all 520 are offered in 2028.
8. **Some shortages come from the method.** With half of A at 6.1 and half at 6.9 in 2027, and growth
   of 0.5, an order for 500 of 6-7 takes the tallest, which leaves 2028's order for 500 of 7-8 with
   none. Taking the shorter would fill both. And an unmeasured block has just one height, so at 1.2 a
   year it goes from 5.8 to 7.0, and never has a 6-7 tree.
