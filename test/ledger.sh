#!/bin/sh
# A till can export a harvest line for each tree that's sold. This runs the built program on a million
# of them for one block, which takes about a second unless the time grows faster than the file.
set -eu

cp "$(dirname "$0")"/../example/*.csv .
echo 'Big,Fraser fir,2018,1500000,1' >> plantings.csv
awk 'BEGIN { for (n = 0; n < 1000000; n++) printf "Big,%d,1,\n", 2024 + n % 3 }' >> harvests.csv

timeout 30 "$PROGRAM" . --from 2027 > out
grep -q '^Big  *Fraser fir  *1,500,000  *1,000,000 ' out
