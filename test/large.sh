#!/bin/sh
# Runs the built program on a large airline's day: 200 aircraft of one type and about 1,400 flights
# through one hub. The program panics if one of its plans breaks a rule. Then it runs that day with
# a family of three types, and a day of 60 aircraft, with ferries.
set -eu
test_folder=$(dirname "$0")
. "$test_folder/hub_days.sh"

# With so many planes to trade with, the best plan shouldn't have to cancel anything.
expect_three_plans() {
  hub_day planes=200 grounded="$1" > day.json
  "$PROGRAM" day.json > out
  [ "$(grep -c '^Plan [123] of 3' out)" = 3 ] || { echo "expected three plans"; cat out; exit 1; }
  grep -A1 '^Plan 1' out | grep -q 'Canceled: nobody' || { echo "plan 1 cancels"; cat out; exit 1; }
}

expect_three_plans P0@17:00
expect_three_plans P0

hub_day planes=200 grounded=P0@17:00 types=3 > types.json
hub_day planes=200 grounded=P0@17:00 types=3 family=1 > family.json
types_time=$(timed_run types)
family_time=$(timed_run family)
if ! [ "$(first_score family)" -lt "$(first_score types)" ]; then
  echo "expected the family to score less than $(first_score types), but got $(first_score family)"
  exit 1
fi

# A family may take about twice as long. The rest of the limit is for a noisy machine.
if ! [ "$family_time" -le $((types_time * 3 + 50)) ]; then
  echo "the family took $family_time hundredths of a second, and not $types_time"
  exit 1
fi

hub_day planes=60 grounded=P0@17:00 ferries=1 > ferries.json
expect_answer ferries 10
[ "$code" = 4 ] || { echo "expected exit code 4, but got $code"; cat ferries.out; exit 1; }
for expected in '^Plan 3 of 3' '^  Ferry HUB-FAR: ' '^  Short tonight: .* lacks 1 A320$'; do
  grep -q "$expected" ferries.out || { echo "expected $expected"; cat ferries.out; exit 1; }
done
