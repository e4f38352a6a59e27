#!/bin/sh
# Runs a twelve-hour service of 720 tables on five servers, with a fault about every 30 seconds.
set -eu

cat > day <<'END'
servers 5
delay 2ms 40ms
loss 2%
duplicates 1%
step steak season 30s
step steak sear 4m after season
step steak sauce 2m
step steak rest 3m after sear
step steak plate 30s after rest sauce
step risotto toast 2m
step risotto simmer 16m after toast
step fries fry 3m
END

table=0
while [ "$table" -lt 720 ]; do
  echo "at $((table * 60))s order $table steak risotto fries"
  echo "at $((table * 60 + 300))s pause $table risotto"
  echo "at $((table * 60 + 330))s resume $table risotto"
  table=$((table + 1))
done >> day

"$PROGRAM" day --chaos 30s > timeline
[ "$(grep -c 'serve steak, risotto, fries' timeline)" = 720 ]
[ "$(grep -c ': start ' timeline)" = 5760 ]
[ "$(grep -c ': finish ' timeline)" = 5760 ]
[ "$(grep -c 'leads term' timeline)" -gt 300 ]
