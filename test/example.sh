#!/bin/sh
# Runs the built program on the example farm, as README.md does.
set -eu
example="$(dirname "$0")/../example"

"$PROGRAM" "$example" --from 2027 > out
grep -qx 'Seasons that run short: 2030, 2031' out
grep -qx 'SEASON 2030: 252 trees short' out
grep -q '^Creek  *0.92  borrowed from Fraser fir, 36 trees ' out

# A report that can't be written isn't a success.
if [ -c /dev/full ]; then
  code=0
  "$PROGRAM" "$example" --from 2027 > /dev/full 2> err || code=$?
  [ "$code" = 3 ]
fi
