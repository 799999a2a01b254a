#!/bin/sh
# Tries a plan that nearly fills a command line, and then files it. The account has the same lines.
set -eu

"$PROGRAM" new --seed 1 > out
for name in ann bob; do "$PROGRAM" join $name; done > out
"$PROGRAM" --as ann start > out

paid=$(yes "pay bob 0" | head -n 12000)
kept=$(yes "pay bob 0 if beans a1" | head -n 5000)
set -- "sow tomato c1"
for _ in $(seq 1 7); do set -- "$@" "$paid" "$kept"; done

cp season before
"$PROGRAM" --as ann try "$@" > tried
cmp season before
[ "$(grep -c '^  paid bob 0 coins$' tried)" = 84000 ]
[ "$(grep -c '^  kept 0 coins' tried)" = 35000 ]

"$PROGRAM" --as ann plan 1 "$@" > out
"$PROGRAM" --as bob plan 1 rest > account
sed -n '/^ann: /,/^$/p' account | grep '^  ' | grep -v '^  weeds blew into ' > expected
grep '^  ' tried | cmp - expected
