#!/bin/sh
# Draws bad days of each kind, and mixes of them, and expects each to get its answer in time. It
# takes a few minutes. Run `stet build` first. The days are left in tmp/drawn_days.
set -eu
project=$(cd "$(dirname "$0")/.." && pwd)
PROGRAM=${PROGRAM:-$project/tmp/main}
test_folder=$project/test
mkdir -p "$project/tmp/drawn_days"
cd "$project/tmp/drawn_days"
. "$test_folder/hub_days.sh"
seconds=$(bad_day_seconds)

seed=7
draw() { seed=$((seed * 48271 % 2147483647)); drawn=$(($1 + seed % ($2 - $1 + 1))); }

# Draws up to 20 planes in a row from a fleet of this size, all out until one hour or for the day.
draw_groundings() {
  draw 0 $(($1 - 20)); first=$drawn
  draw 0 19; last=$((first + drawn))
  draw 14 23; until=$([ "$drawn" = 23 ] || echo "@$drawn:00")
  groundings=$(seq -s , -f "P%g$until" $first $last)
}

runs=
start() { echo "$1"; expect_answer "$1" "$seconds" & runs="$runs $!"; }

for round in 1 2 3 4 5 6 7 8 9 10; do
  hour=$((12 + round)):00
  hub_day planes=60 grounded=P0@17:00 hub_closes=$hour > "closed-at-$hour.json"
  start "closed-at-$hour"

  draw 1 499
  hub_day planes=500 grounded=P$drawn > "P$drawn-of-500.json"
  start "P$drawn-of-500"

  draw 0 299; tail=P$drawn
  draw 0 89
  hub_day planes=300 grounded=$tail booked=$tail@S$drawn > "$tail-booked-at-S$drawn.json"
  start "$tail-booked-at-S$drawn"

  hour=$((13 + round)):00
  hub_day planes=200 grounded="$(seq -s , -f P%g@$hour 0 19)" > "twenty-until-$hour.json"
  start "twenty-until-$hour"

  draw 20 200; planes=$drawn
  draw_groundings $planes
  draw 13 22
  hub_day planes=$planes grounded="$groundings" hub_closes=$drawn:00 > "mix-$round.json"
  start "mix-$round"

  failed=0
  for run in $runs; do wait "$run" || failed=1; done
  [ $failed = 0 ] || exit 1
  runs=
done
