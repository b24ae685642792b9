#!/bin/sh
# Answers fifty requests over five seasons, on fifty blocks of a hundred sampled trees each. It's
# about the hardest such farm: no two trees of a block are alike, all are of one species and size,
# there are 1,000 orders, and half of the requests need a search through a billion counts.
set -eu

printf 'grade,defects\nPremium,\nNo. 1,gap\ncull,rot\n' > grades.csv
printf 'size,from,below\nAny,5,\n' > sizes.csv
echo 'block,year,cut,dead' > harvests.csv
awk 'BEGIN {
  print "block,species,year,trees,height" > "plantings.csv"
  print "block,year,row,tree,status,height,defects" > "samples.csv"
  print "buyer,species,size,grade,trees,first,last" > "orders.csv"
  print "buyer,species,size,grade,trees,first,last,least" > "requests.csv"
  for (block = 0; block < 50; block++) {
    printf "B%d,Fir,2020,1000000000,1\n", block > "plantings.csv"
    for (tree = 0; tree < 100; tree++)
      printf "B%d,2027,1,%d,,%.2f,%s\n", block, tree, 5 + tree / 50,
        (tree % 5 ? "" : "gap") > "samples.csv"
  }
  for (buyer = 0; buyer < 1000; buyer++)
    printf "Buyer %d,Fir,Any,No. 1,7000000,,\n", buyer > "orders.csv"
  for (buyer = 0; buyer < 25; buyer++)
    printf "Small%d,Fir,Any,No. 1,20000000,,,\n", buyer > "requests.csv"
  for (buyer = 0; buyer < 25; buyer++)
    printf "Large%d,Fir,Any,No. 1,1000000000,,,1000000000\n", buyer > "requests.csv"
}'

run() { timeout 60 "$PROGRAM" . --from 2027 --assume-growth 1 --assume-loss 3 "$@"; }

cksum ./*.csv > before
start=$(date +%s)
run --requests requests.csv --margin 20 > out
echo "the requests took $(( $(date +%s) - start )) s"

grep -qx 'REQUESTS: 3,500,000,000 promised of 127,500,000,000 asked, with a margin of 20%' out
[ "$(grep -c ' to spare$' out)" = 124 ]
cksum ./*.csv | cmp - before

# Once the promises are recorded, every order is still covered.
tr -d , < out | awk '/^(Small|Large)/ && $8 != "-" {
  print $1 ",Fir,Any,No. 1," $8 "," $6 "," $6
}' >> orders.csv
[ "$(wc -l < orders.csv)" -eq 1127 ]
run > out
grep -qx 'Seasons that run short: none' out
