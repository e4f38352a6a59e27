#!/bin/sh
# Checks that README.md's sample runs as it's shown: its first three blocks are the scenario, the
# commands and the whole output.
set -eu
project=$(dirname "$0")/..

block() {
  awk -v wanted="$1" '/^```/ { fences++; next } fences == 2 * wanted - 1' "$project/README.md"
}

block 1 | diff - "$project/scenarios/breakfast.txt"

# $PROGRAM is already built, so it stands in for what the first command would write.
mkdir tmp scenarios
ln -s "$PROGRAM" tmp/main
block 1 > scenarios/breakfast.txt
[ "$(block 2 | head -n 1)" = 'stet build' ]
block 2 | tail -n +2 | sh -e > timeline
block 3 | diff - timeline
