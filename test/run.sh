#!/bin/sh
# Runs the built program, $PROGRAM, on the further scenarios that README.md suggests.
set -eu
scenarios=$(dirname "$0")/../scenarios

"$PROGRAM" "$scenarios/failover.txt" > first
"$PROGRAM" - < "$scenarios/failover.txt" > second
cmp first second
[ "$(grep -c 'leads term' first)" = 3 ]
grep -q 'serve steak, fries' first

# Each run has exactly one winner, and both sides win some.
for seed in 1 2 3 4 5 6 7 8 9 10; do
  "$PROGRAM" "$scenarios/race.txt" --seed "$seed" > race
  [ "$(grep -c -e 'drop simmer' -e 'finish simmer' race)" = 1 ]
  cat race >> races
done
grep -q 'drop simmer' races
grep -q 'finish simmer' races

code=0
printf '\377' | "$PROGRAM" - 2> err || code=$?
[ "$code" = 2 ]
grep -q "isn't UTF-8" err

"$PROGRAM" "$scenarios/stations.txt" > stations
[ "$(grep -c '  serve ' stations)" = 4 ]
[ "$(grep -c 'queued: begins in' stations)" = 2 ]
[ "$(grep -c 'wait fry for fryer' stations)" = 1 ]
