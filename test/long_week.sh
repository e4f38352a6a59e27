#!/bin/sh
# Serves a table a minute for a week. That takes a few seconds if a run's time is in proportion to
# its length, and over a minute if its work grows with its history.
set -eu

cat > week <<'END'
servers 1
step steak sear 4m
step steak rest 3m after sear
step fries fry 2m
END

table=0
while [ "$table" -lt 10080 ]; do
  echo "at ${table}m order $table steak steak fries"
  table=$((table + 1))
done >> week

timeout 30 "$PROGRAM" week > timeline
[ "$(grep -c 'serve steak, steak/2, fries' timeline)" = 10080 ]
