#!/bin/sh
# Tries the built game with real file modes, as a user to whom they apply.
set -eu

fail() { echo "$1"; exit 1; }

# Root stays root, but gives up the capabilities that override modes.
bound=
if [ "$(id -u)" = 0 ]; then
  overrides=-dac_override,-dac_read_search
  bound="setpriv --inh-caps=$overrides --bounding-set=$overrides"
fi

mkdir -m 555 probe
if ! $bound test ! -w probe 2> /dev/null; then
  echo "this needs file modes to apply" > "$SKIP_FILE"
  exit 0
fi

trap 'chmod -R u+w .' EXIT
fence() { $bound "$PROGRAM" -f "$lane" "$@"; }

refuses() {
  words=$1
  shift
  code=0
  fence "$@" 2> err || code=$?
  [ "$code" = 4 ] && grep -q "$words" err || fail "$*: exit $code: $(cat err)"
}

begin() {
  lane=$1
  for command in "new --seed 1 --round $2" "join ann" "join bob" start; do fence $command; done > out
}

# A season that's kept read-only can still be read.
begin kept 24h
for name in ann bob; do fence --as $name plan 1 rest; done > out
fence account 1 > before
chmod -R a-w kept
fence account 1 | cmp - before
chmod u+w kept
rm -f kept/.lock
chmod a-w kept
fence account 1 | cmp - before
fence status | grep -q 'Week 2 of 12'
refuses denied --as ann plan 2 rest

# An onlooker waits idly for a player to resolve the week.
begin watched 3s
chmod -R a-w watched
$bound "$PROGRAM" -f watched wait 1 > heard &
waiter=$!
trap 'kill $waiter 2> /dev/null || true; chmod -R u+w .' EXIT
sleep 5
kill -0 $waiter || fail "the onlooker gave up"
[ "$(awk '{ print $14 + $15 }' /proc/$waiter/stat)" -lt 50 ] || fail "it keeps a processor busy"
refuses overdue status
chmod -R u+w watched
fence status > out
timeout 20 tail --pid=$waiter -f /dev/null || fail "the onlooker is still waiting"
wait $waiter
grep -q '^Week 1 was fair' heard

# Players who can't write to the lock take turns, so just one of them files last.
begin copied 24h
chmod a-w copied/.lock
for week in $(seq 1 12); do
  fence --as ann plan "$week" rest > anns &
  ann=$!
  fence --as bob plan "$week" rest > bobs
  wait $ann
  [ "$(cat anns bobs | grep -c "^You filed last. Week $week was")" = 1 ] || fail "week $week"
done

chmod 0 copied/.lock
refuses 'deleting `.lock`' --as ann say hello
