#!/bin/sh
# Sixty gardeners plan the whole season ahead at once, one of them at great length. Nobody looks
# until it's over.
set -eu

jobs="pick b1, sow lettuce b1, water b, hoe b, hoe a, hoe c, sow beans a1, pick a1"

"$PROGRAM" new --seed 1 --round 1s > out
for number in $(seq 1 60); do "$PROGRAM" join "g$number"; done > out

running=
for number in $(seq 2 60); do
  "$PROGRAM" --as "g$number" ahead 1-12 "$jobs, pay g1 1" > "list.$number" &
  running="$running $!"
done
for process in $running; do wait "$process"; done

"$PROGRAM" --as g1 ahead 1-12 "$jobs" $(yes "pay g2 9999" | head -n 20000) > out
"$PROGRAM" --as g1 start > out
sleep 12

"$PROGRAM" account 12 > out
[ "$(grep -c '^g[0-9]* (planned ahead): ' out)" = 60 ]
[ "$(grep -c '^  skipped pay g2 9999: too few coins$' out)" = 20000 ]
[ "$("$PROGRAM" --as g1 ahead)" = "You have no plans ahead." ]
