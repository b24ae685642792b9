#!/bin/sh
# Runs the built program on a farm far larger than any real one: 2,000 blocks, 1,200,000 sample
# lines and 5,000 orders, for 10 seasons.
set -eu

printf 'grade,defects\nPremium,\nNo. 1,gap\ncull,rot\n' > grades.csv
printf 'size,from,below\n0,5,6\n1,6,7\n2,7,\n' > sizes.csv
awk 'BEGIN {
  print "block,species,year,trees,height" > "plantings.csv"
  print "block,year,cut,dead" > "harvests.csv"
  print "block,year,row,tree,status,height,defects" > "samples.csv"
  print "buyer,species,size,grade,trees,first,last" > "orders.csv"
  for (block = 0; block < 2000; block++) {
    printf "B%d,S%d,2020,10000,1\n", block, block % 4 > "plantings.csv"
    printf "B%d,2026,1000,\n", block > "harvests.csv"
    for (year = 0; year < 3; year++)
      for (tree = 0; tree < 200; tree++)
        printf "B%d,%d,%d,%d,,%.2f,%s\n", block, 2025 + year, tree / 50, tree,
          3 + year + tree / 100, (tree % 5 ? "" : "gap") > "samples.csv"
  }
  for (buyer = 0; buyer < 5000; buyer++)
    printf "Buyer %d,S%d,%d,No. 1,500,,\n", buyer, buyer % 4, buyer % 3 > "orders.csv"
}'

start=$(date +%s)
"$PROGRAM" . --from 2027 --seasons 10 > out
echo "the large farm took $(( $(date +%s) - start )) s"

[ "$(grep -c '^SEASON' out)" = 10 ]
[ "$(grep -c ' 9,000  *9,000  *6.00  200 trees in 2027$' out)" = 2000 ]
[ "$(grep -c ' 1.00  own, 200 trees ' out)" = 2000 ]
