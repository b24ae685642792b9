#!/bin/sh
# Runs the built program on the example farm, as README.md does.
set -eu
example="$(dirname "$0")/../example"

"$PROGRAM" "$example" --from 2027 > out
grep -qx 'Seasons that run short: 2030, 2031' out
grep -qx 'SEASON 2030: 252 trees short' out
grep -q '^Fraser fir  *6-7 ft  *217  *54  *53  *324  *250  *-  *74  324 on borrowed growth$' out
grep -q '^Creek  *0.92  borrowed from Fraser fir, 36 trees ' out

# Asking only adds the answer to the report.
"$PROGRAM" "$example" --from 2027 --requests "$example/requests.csv" --margin 20 > answered
head -n "$(wc -l < out)" answered | cmp - out
grep -qx 'REQUESTS: 733 promised of 2,180 asked, with a margin of 20%' answered

# Rounding changes only the stock table. Road's 1,456 trees can't go up, since 44 of 1,500 are dead.
"$PROGRAM" "$example" --from 2027 --requests "$example/requests.csv" --margin 20 --round 100 > rounded
without_stock='/^ESTIMATED STOCK/,/^$/d'
[ "$(sed "$without_stock" rounded)" = "$(sed "$without_stock" answered)" ]
grep -q '^Barn  *Fraser fir  *2,000  *-  *91  *1,800  *800 ' rounded
grep -q '^Road  *White pine  *1,500  *-  *44  *1,400  *1,000 ' rounded

# Recording the promises leaves the same orders short, by the same number of trees.
cp "$example"/*.csv .
cat >> orders.csv <<'END'
Hardware Mart,Fraser fir,7-8 ft,No. 1,150,2028,2028
St. Anne's Church,White pine,6-7 ft,No. 2,300,2027,2027
St. Anne's Church,White pine,6-7 ft,No. 2,203,2028,2028
Town Square,Blue spruce,7-8 ft,Premium,40,2028,2028
Town Square,Blue spruce,7-8 ft,Premium,40,2029,2029
END
"$PROGRAM" . --from 2027 > recorded
shortages='^(SEASON|Valley|Scout|Grand|Corner)'
[ "$(grep -E "$shortages" recorded)" = "$(grep -E "$shortages" out)" ]

# A report that can't be written isn't a success.
if [ -c /dev/full ]; then
  code=0
  "$PROGRAM" "$example" --from 2027 > /dev/full 2> err || code=$?
  [ "$code" = 3 ]
fi
