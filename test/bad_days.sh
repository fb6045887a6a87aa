#!/bin/sh
# Runs four days on which the search is slow to find a plan, or to stop finding better ones.
set -eu
test_folder=$(dirname "$0")
. "$test_folder/hub_days.sh"

# The first plan lacks so many planes, and scores at most 5% more than a search with no limit's.
expect_plan() {
  expect_answer "$1"
  score=$(sed -n 's/^Plan 1 of 3, score //p' "$1.out" | tr -d ,)
  lacking=$(awk '/^Plan 2/ { exit } /Short tonight/ { n += $5 } END { print n + 0 }' "$1.out")
  if [ -z "$score" ] || [ "$lacking" -gt "$2" ] || [ "$score" -gt $(($3 * 105 / 100)) ]; then
    echo "$1: expected three plans, the first lacking $2 and scoring about $3"
    grep '^Plan\|Short tonight' "$1.out"
    exit 1
  fi
}

expect_no_plan() {
  expect_answer "$1"
  [ "$code" = 1 ] || { echo "$1: expected exit code 1, but got $code"; exit 1; }
}

hub_day 60 P0@17:00 | closing_at 18:00 > storm.json
hub_day 500 P26 > stranded.json
hub_day 300 P0 | booked_tonight P0 S1 > booked.json
hub_day 200 $(seq -f P%g@17:00 0 19) > twenty.json

expect_plan storm 1 5274758 & runs=$!
expect_plan stranded 1 248997 & runs="$runs $!"
expect_no_plan booked & runs="$runs $!"
expect_plan twenty 0 785548 & runs="$runs $!"

failed=0
for run in $runs; do wait "$run" || failed=1; done
exit $failed
