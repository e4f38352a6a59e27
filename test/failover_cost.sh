#!/bin/sh
# Measures how late a failover makes an egg, and checks that README.md gives those figures.
set -eu
readme=$(dirname "$0")/../README.md

check() {
  network=$1
  printf '%s\nstep egg boil 60s\nat 20s order 1 egg\nat 40s crash leader\n' "$network" > failover
  for seed in $(seq 0 199); do
    "$PROGRAM" failover --seed "$seed" | awk '/finish boil/ { print $3 + 0 }'
  done | sort -n > latenesses

  [ "$(wc -l < latenesses)" -eq 200 ]
  figures=$(awk 'NR == 101 || NR == 200 { printf " %.1fs |", $1 }' latenesses)
  row="\`$network\` |$figures"
  grep -qF "$row" "$readme" || { echo "README.md should say: $row"; exit 1; }
}

check 'delay 2ms 10ms'
check 'delay 400ms 400ms'
check 'loss 20%'
