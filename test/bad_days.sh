#!/bin/sh
# Runs four days on which the search is slow to find a plan, or to stop finding better ones.
set -eu
test_folder=$(dirname "$0")
. "$test_folder/hub_days.sh"
seconds=$(bad_day_seconds)

# The first plan lacks so many planes, and scores at most 5% more than a search with no limit's.
expect_plan() {
  expect_answer "$1" "$seconds"
  score=$(first_score "$1")
  lacking=$(awk '/^Plan 2/ { exit } /Short tonight/ { n += $5 } END { print n + 0 }' "$1.out")
  if [ -z "$score" ] || [ "$lacking" -gt "$2" ] || [ "$score" -gt $(($3 * 105 / 100)) ]; then
    echo "$1: expected three plans, the first lacking $2 and scoring about $3"
    grep '^Plan\|Short tonight' "$1.out"
    exit 1
  fi
}

expect_no_plan() {
  expect_answer "$1" "$seconds"
  [ "$code" = 1 ] || { echo "$1: expected exit code 1, but got $code"; exit 1; }
}

hub_day planes=60 grounded=P0@17:00 hub_closes=18:00 > storm.json
hub_day planes=500 grounded=P26 > stranded.json
hub_day planes=300 grounded=P0 booked=P0@S1 > booked.json
hub_day planes=200 grounded="$(seq -s , -f P%g@17:00 0 19)" > twenty.json

expect_plan storm 1 5274758 & runs=$!
expect_plan stranded 1 248997 & runs="$runs $!"
expect_no_plan booked & runs="$runs $!"
expect_plan twenty 0 785548 & runs="$runs $!"

failed=0
for run in $runs; do wait "$run" || failed=1; done
exit $failed
