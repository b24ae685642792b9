# treecrop

Expands a Christmas tree farm's sample rows into saleable trees by species, height and grade, and
projects which coming seasons will run short against standing orders.

    stet build
    tmp/main example --from 2027

The report names the short seasons, and then has a table for each season, each block's stock, and
the rates that it used. Here is part of it:

    Seasons that run short: 2030, 2031
    ...
    SEASON 2030: 252 trees short
    Species      Size     Premium  No. 1  No. 2  Saleable  Ordered  Short  Unsold
    Fraser fir   6-7 ft       215     53     53       321      250      -      71  321 on borrowed growth
    Fraser fir   7-8 ft        98      -      -        98      350    252       -
    ...
    Short order           Species     Size    Grade  Ordered  Short
    Valley Garden Center  Fraser fir  7-8 ft  No. 1      350    252

Unsold trees aren't necessarily spare, since later seasons count on them. Before you commit to a
buyer, add the order to orders.csv and run it again.

| Option | Meaning |
|-|-|
| `--from YEAR` | The first season. The default is this year. |
| `--seasons N` | How many seasons to project. The default is 5. |
| `--min-trees N` | The fewest trees measured again that a rate is learned from. The default is 10. |
| `--assume-growth HEIGHT`, `--assume-loss PERCENT` | Yearly rates to use if the whole farm has too few such trees, as in your first year of sampling. |

It exits with 0 after a report, even one with shortages, 1 if the records are mistaken or too thin,
2 for a bad option or an unreadable file, and 3 if the report couldn't be written.

## The farm's folder
Copy example/ to start. Every column below has to be there, and others are ignored. Cells in the
columns in brackets may be blank. Use any one unit for heights, with up to two decimal places.

| File | Columns | A line is |
|-|-|-|
| plantings.csv | block, species, year, trees, [height] | One species planted in one year. Give a replanting its own block name. |
| harvests.csv | block, year, [cut], [dead] | Trees cut or written off, after that year's samples. |
| samples.csv | block, year, row, tree, [status], [height], [defects] | One planting position in one summer. Status is `alive` (or blank, and it then needs a height), `dead` or `cut`. Put `;` between defects. |
| grades.csv | grade, [defects] | A grade, best first, and the defects that put a tree in it. A last grade called `cull` is never sold. |
| sizes.csv | size, from, [below] | The heights that are sold as one size. |
| orders.csv | buyer, species, size, grade, trees, [first], [last] | Trees wanted in each season from first to last, at that grade or better. List your own retail sales too. |

Choose typical rows, list every position in them, dead trees and stumps included, and keep the same
row and tree numbers from year to year. Rates are learned from the trees that you visit again. A
block with too few borrows from its species, or else from the whole farm. NOTES.md has the method.

## What's proved, and what's tested
Proved, for any run that finishes:
- A block's estimate never exceeds the trees planted less those that the harvest records or the
  samples show to be cut or dead. If those outnumber the planting, it's zero.
- A tree gets the grade of its worst defect, and a defect that the rules don't list is refused.
- Every tree that's projected as sold leaves the stock, and no later season has more of any group
  of trees than was left unsold. No order gets more than it asked for.
- When a rate is chosen from the block's, the species', the farm's and an assumed one, it's marked
  with the one that it was. Its label begins with "borrowed" just when it's the species' or the
  farm's.

Only tested: reading the files and matching lines to blocks and trees; the rates' arithmetic; the
estimate's value below that ceiling; that orders get the right species, size and grade, and go short
only when no such tree is left (against a model that sells one tree at a time); and the report's
tables, including "on borrowed growth". Overflow and indexes are checked at run time.

The figures are estimates with no margin of error, and are only as good as the rows that you sample.
