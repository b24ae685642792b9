# Notes

## Rules that must always hold
1. A block's estimate never exceeds the trees I planted, less those cut or known dead.
2. A tree's worst defect sets its grade.
3. Trees projected as sold in one season never appear in a later one.
4. A growth rate that wasn't learned from the block's own trees is labeled.
5. A buyer is only promised trees of the species and size ordered, at that grade or better.
6. No order is called short while a tree that would fill it is left standing.
7. A mistake in my records is pointed out by file and line, and never guessed at.
