#!/bin/sh
# Runs into the limit of 240h, which takes a few seconds each time.
set -eu

gives_up() {
  code=0
  printf "servers 1\n$1" | timeout 60 "$PROGRAM" - > timeline 2> err || code=$?
  [ "$code" = 1 ]
}

gives_up 'step egg boil 60s\nat 5s order 1 egg\nat 10s crash s1 for 100y\n'
[ "$(cat err)" = 'kitchen: the servers stopped making progress' ]
diff - timeline <<'END'
true time   agreed   late  table  event
  0:01.18                         * s1 leads term 1, with its clock right
  0:05.00  0:03.80  0.00s  1      ordered egg
  0:05.00  0:03.80  0.00s  1      egg: start boil
  0:10.00                         * s1 crashes

2 prompts, late by 0.00s at the median, from 0.00s to 0.00s.
Gave up at 240:00:00.00, with agreed time at 0:08.80.
Table 1 wasn't served.
END

gives_up 'step ham cure 240h\nat 5s order 1 ham\nat 240h order 2 ham\n'
[ "$(cat err)" = 'kitchen: the run reached its limit of 240h' ]
grep -q '^Gave up at 240:00:00.00' timeline
grep -q "^Table 1 wasn't served" timeline
