#!/bin/sh
# Runs the built program on a block of a billion trees. Of 400,000 that were measured, the taller
# half are found cut or dead over the next two years.
set -eu

printf 'block,species,year,trees,height\nA,Fir,2020,1000000000,1\n' > plantings.csv
printf 'block,year,cut,dead\nA,2025,250000000,\nA,2027,100000000,250000000\n' > harvests.csv
printf 'grade,defects\nPremium,\n' > grades.csv
printf 'size,from,below\nTall,6,\n' > sizes.csv
echo 'buyer,species,size,grade,trees,first,last' > orders.csv
awk 'BEGIN {
  print "block,year,row,tree,status,height,defects"
  for (tree = 0; tree < 400000; tree++) {
    row = tree % 4
    printf "A,2025,%d,%d,,%.2f,\n", row, tree, (row < 2 ? 6 : 3) + tree % 97 / 100
    if (row < 2) printf "A,%d,%d,%d,%s,,\n", 2026 + row, row, tree, (row ? "dead" : "cut")
  }
}' > samples.csv

timeout 30 "$PROGRAM" . --from 2027 --min-trees 400000 --assume-growth 1 --assume-loss 0 > out
grep -q ' 350,000,000  *250,000,000  *400,000,000  *-  *5\...  400,000 trees in 2025$' out
