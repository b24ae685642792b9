# Reviews

## 2027-01-08, at 515f3e3
Two bugs, and some gaps for the owner to decide.

### What I tried
- 2,000 generated farms, of which 310 were refused with exit 1. On the rest I checked the ceiling,
  `--round` against a model, shuffled sample lines, recording the promises and running again, and
  making each limited promise one tree larger. Nothing failed, and nothing panicked.
- Odd files: a byte-order mark, CR LF and CR, a line cut short, an extra cell, stray quotes, control
  characters, odd numbers, an empty file, links, pipes, and the report piped back in as requests.
- The limits of `--round`, and the largest counts, heights and years together.
- The gaps that README.md and NOTES.md name, and blocks that are harvested between samples.

Unless a case says otherwise, the farm is `A,Fir,2020,1000,1`, with one grade used (Premium), the
sizes `6-7,6,7` and `7-8,7,8`, and no harvests or orders. The options are
`--from 2027 --seasons 1 --assume-growth 1 --assume-loss 0`.

### Bugs
**1. Harvesting sampled trees inflates the loss rate, which can wipe out other blocks.**
- Input: plantings `A,Fir,2019,1000,1` and `B,Fir,2022,2000,1`, the harvest `A,2026,900,`, and the
  order `Mart,Fir,6-7,Premium,500,2027,2027`. One row of A has 100 trees, measured at 7.5 in 2026. In
  2027, 90 are `cut` and 10 are `dead`. B isn't sampled. Use `--assume-loss 3`.
- Right answer: a loss of about 10%, since 10 of 100 trees died in a year, and NOTES.md says "Cutting
  isn't a loss". If the 90 are left standing at 8.5, the program does give 10.00%, B has 1,181
  saleable trees, and the order is covered. Selling A's trees can't kill B's.
- What it did: A's loss is `100.00%  own, 10 trees`, and B borrows it. None of B's 2,000 trees is
  standing, and 2027 is 500 trees short. It exits with 0, and `--assume-loss` can't override the rate.
- It doesn't take a clear-cut. Measure the row at 3 in 2021 instead, record `A,2026,800,`, and find
  80 cut, 10 dead and 10 at 9 in 2027. The loss is 10.53% and B has 1,146. With none cut, the same 10
  deaths give 1.74% and 1,832. Yet harvests.csv shows that the cut trees stood until 2026.

**2. Trees that the samples show as stumps are still offered, and promised.**
- Input: the planting `A,Fir,2020,20,1`, with all 20 trees measured in 2026: ten at 6.5 in row 1, and
  ten at 3 in row 2. In 2027 all ten of row 1 are `cut`, and row 2 is unwalked, as README.md allows.
  There's no harvest line. The request is `r,Fir,7-8,Premium,10,,,`.
- Right answer: 10 standing, none saleable and none promised. Every tree that could be 7-8 is listed
  as cut, and the ten that are left are 4 tall. Taking the tallest, as NOTES.md says of harvests since
  the sample, gives that too.
- What it did: Cut is 10 and Standing is 10, but 5 are saleable at 7-8, and all 5 are promised.

### For the owner to decide
These follow README.md and NOTES.md, but could hurt. The first four overpromise with no warning.
1. **Leaving a dead row unwalked brings its share back.** In 2026, row 1 has ten dead trees and row 2
   ten living. Walk both in 2027, and Standing is 500. Walk just row 2, and it's 990, so a request for
   900 is promised in full. Likewise, one tree in a new row outweighs last year's 100, of which 40
   were dead: Standing is 960.
2. **The warning of skipped orders is easily silenced.** A is measured at 6.5 in 2026, and all 1,000
   are ordered for 2026, with no cut recorded. They're promised again in 2027, with the warning. One
   2027 sample line in a block of pine, or one pine cut in 2026, removes the warning but not the promise.
3. **A walk that leaves out its dead trees passes, up to half of the row.** List just the 10 survivors
   of 20, and Standing is 1,000, with a loss of 0.00%.
4. **A recorded harvest takes the tallest trees, even where the stumps show otherwise.** In bug 2,
   make row 1 5.5 and row 2 6.5, and record `A,2026,10,`. The ten stumps are promised as 6-7, and an
   order for the ten 7-8 trees that do stand is 10 short.
5. **Deaths can come off twice.** With 3 of 10 sampled trees dead in 2026, writing off 300 in 2027
   leaves 400, not 700. So does recording the 300 as cut when they're cleared, even after a new walk.
6. **`--round` can hide most of a block from the bank** (NOTES.md's open question). At `--round 1000`,
   1,999 standing of 2,000 planted, with one dead, shows 1,000, and 999 of 1,000 shows a dash.
7. **Some slips in height pass.** 0.55 for 5.5, in one of ten trees, raises growth from 1.00 to 1.50.
   A whole walk in inches gives 72.50 a year, which other blocks borrow.
8. **Only a grade spelled `cull` is held back.** One called `Culls` counts as saleable.
9. **A harvest line that's pasted twice counts twice.**
10. **Requests are slow over a long outlook.** Fifty with blank seasons and `--margin 20`, on fifty
    blocks of a hundred sampled trees, took 0.6 s for 5 seasons, 10 s for 20 and 270 s for 100.
