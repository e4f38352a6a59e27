#!/bin/sh
# Runs a four-hour service of 120 tables, with two to six dishes each, in a kitchen that's too small
# for it. That takes about a second.
set -eu

cat > service <<'END'
station burner 12
station grill 4
station fryer 2
step steak season 30s
step steak sear 4m on grill after season
step steak sauce 5m on burner
step steak rest 3m after sear
step steak plate 30s after rest sauce
step risotto toast 2m on burner
step risotto simmer 16m on burner after toast
step soup simmer 9m on burner
step fries cut 1m
step fries fry 3m on fryer after cut
END

table=0
while [ "$table" -lt 120 ]; do
  case $((table % 5)) in
    0) dishes='steak risotto' ;;
    1) dishes='risotto risotto soup steak fries' ;;
    2) dishes='soup steak fries' ;;
    3) dishes='risotto steak steak soup fries fries' ;;
    4) dishes='risotto soup soup fries' ;;
  esac
  echo "at $((table * 2))m order $table $dishes"
  table=$((table + 1))
done >> service

check_service() {
  timeout 20 "$PROGRAM" service --chaos 10m > timeline
  [ "$(grep -c '  serve ' timeline)" = 120 ]
  [ "$(grep 'queued: begins in' timeline | grep -vc 'begins in [01]:..\...$')" -gt 60 ]

  # No table has more dishes than fit at once, so no step waits.
  [ "$(grep -c ': wait ' timeline)" = 0 ]

  # The burners fill up, and are never overfilled.
  most=$(awk '
    / start (sauce|toast|simmer)$/ { if (++taken > most) most = taken }
    / finish (sauce|toast|simmer)$/ { taken-- }
    END { print most }' timeline)
  [ "$most" = 12 ]
}

check_service

# All of that still holds when every third table is rushed, a minute after its order.
table=0
while [ "$table" -lt 120 ]; do
  echo "at $((table * 2 + 1))m rush $table"
  table=$((table + 3))
done >> service

check_service
[ "$(grep -c '  rushed ' timeline)" -gt 30 ]

# A thousand tables cook at once on the largest station, and a hundred more queue for it.
printf 'station oven 1000\nstep pie bake 30m on oven\n' > banquet
table=0
while [ "$table" -lt 1100 ]; do
  echo "at $((table + 5))s order $table pie"
  table=$((table + 1))
done >> banquet

timeout 30 "$PROGRAM" banquet > timeline
[ "$(grep -c 'queued: begins in' timeline)" = 100 ]
[ "$(grep -c '  serve pie' timeline)" = 1100 ]
