#!/bin/sh
# Puts another season in the place of one that `wait` is watching, in each way that a shell might.
set -eu

begin() {
  for command in "new --seed $2" "join $3" "join $4" start; do "$PROGRAM" -f "$1" $command; done
}

for swap in \
  "mv other/season lane/season" \
  "cp other/season lane/season" \
  "rm lane/season; cp other/season lane" \
  "mv lane old; mv other lane" \
  "rm -r lane; cp -r other lane"
do
  rm -rf lane other old heard
  {
    begin lane 1 ann bob
    begin other 9 cat dan
    for name in cat dan; do "$PROGRAM" -f other --as $name plan 1 rest; done
    "$PROGRAM" -f other --as cat say hello
  } > out

  timeout 20 "$PROGRAM" -f lane wait 1 > heard 2> err &
  waiter=$!

  # Once it prints a remark, it has seen the first season.
  until [ -s heard ]; do
    kill -0 $waiter
    "$PROGRAM" -f lane --as ann say ready > out
    sleep 0.1
  done

  eval "$swap"
  code=0
  wait $waiter || code=$?
  if [ $code != 4 ] || ! grep -q 'another season' err || grep -v '^ann: ready$' heard; then
    echo "$swap: exit $code: $(cat err)"
    exit 1
  fi
done
