#!/bin/sh
# Counts the runs that elect nobody on each side of the limit on round trips, and checks that
# README.md gives those figures.
set -eu
readme=$(dirname "$0")/../README.md

check() {
  network=$1
  cat > failover <<END
$network
step egg boil 60s
at 30s order 1 egg
at 35s drift s2 +100%
at 62s crash s1
END

  gave_up=0
  for seed in $(seq 0 299); do
    code=0
    "$PROGRAM" failover --seed "$seed" > timeline 2>&1 || code=$?
    [ "$code" -le 1 ]
    gave_up=$((gave_up + code))
  done

  figure=" $gave_up give up at \`$network\`"
  tr '\n' ' ' < "$readme" | grep -qF "$figure" || { echo "README.md should say:$figure"; exit 1; }
}

check 'delay 490ms 490ms'
check 'delay 500ms 500ms'
