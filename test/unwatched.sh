#!/bin/sh
# Runs `wait` while the kernel refuses it an inotify instance, and then a watch. strace gives the
# refusals, since really using them up would starve this user's other programs.
set -eu

fail() { echo "$refusal: $1"; exit 1; }

if ! strace -o /dev/null true 2> /dev/null; then
  echo "this needs strace" > "$SKIP_FILE"
  exit 0
fi

hears() {
  for _ in $(seq 30); do
    grep -q "$1" heard && return
    sleep 0.1
  done

  fail "\"$1\" wasn't printed within three seconds"
}

for refusal in inotify_init1:error=EMFILE inotify_add_watch:error=ENOSPC; do
  rm -rf lane
  for command in "new --seed 1" "join ann" "join bob" start; do
    "$PROGRAM" -f lane $command > /dev/null
  done

  timeout 60 strace -f -o calls -e inject=$refusal "$PROGRAM" -f lane wait 1 > heard &
  waiter=$!
  until grep -qs INJECTED calls; do kill -0 $waiter; sleep 0.1; done

  # A busy loop would make thousands of system calls in this time.
  sleep 1
  before=$(wc -l < calls)
  sleep 2
  [ $(($(wc -l < calls) - before)) -lt 300 ] || fail "it keeps a processor busy"

  "$PROGRAM" -f lane --as ann say hello > /dev/null
  hears "^ann: hello$"
  for name in ann bob; do "$PROGRAM" -f lane --as $name plan 1 rest > /dev/null; done
  hears "^Week 1 was"
  wait $waiter || fail "exit $?"
  rm calls
done
