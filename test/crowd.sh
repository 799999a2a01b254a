#!/bin/sh
# Plays two seasons of the same plans with real processes. In one, the gardeners file in turn. In
# the other they file all at once, and are killed at random. The accounts have to be the same.
set -eu

gardeners=$(seq -f 'g%g' 1 16)

plan_of() {
  case $2 in
    1) echo "sow beans c1, sow flowers c3, sow pumpkin a2, sow tomato a1" ;;
    2) echo "hoe a, hoe c, pay g1 $((${1#g} % 10)) if beans c1" ;;
    *) if [ $(((${1#g} + $2) % 3)) = 0 ]; then echo "hoe c"; else echo "hoe a, water a"; fi ;;
  esac
}

file_plan() { "$PROGRAM" -f "$1" --as "$2" plan "$3" "$(plan_of "$2" "$3")" > /dev/null; }

for folder in calm rush; do
  "$PROGRAM" -f $folder new --seed 7
  for name in $gardeners; do "$PROGRAM" -f $folder join "$name"; done
  "$PROGRAM" -f $folder start
done > /dev/null

for week in $(seq 1 12); do
  for name in $gardeners; do file_plan calm "$name" "$week"; done

  timeout 120 "$PROGRAM" -f rush wait "$week" > heard &
  running=$!
  for name in $gardeners; do
    (
      delay=$(printf '0.%03d' "$(shuf -i 1-15 -n 1)")
      timeout -s KILL "$delay" "$PROGRAM" -f rush --as "$name" plan "$week" \
        "$(plan_of "$name" "$week")" > /dev/null 2>&1 || file_plan rush "$name" "$week"
    ) 2>> errors &
    running="$running $!"
  done

  for process in $running; do wait "$process" || { cat errors; exit 1; }; done
  grep -q "^Week $week was" heard
done

for folder in calm rush; do
  for week in $(seq 1 12); do "$PROGRAM" -f $folder account "$week"; done > $folder.txt
  "$PROGRAM" -f $folder >> $folder.txt
done

diff calm.txt rush.txt
grep -q 'The season is over' rush.txt
