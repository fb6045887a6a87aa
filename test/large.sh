#!/bin/sh
# Runs the built program on a large airline's day: 200 aircraft of one type and about 1,400 flights
# through one hub, with curfews, maintenance and a tenth of the fleet running late. The program
# panics if one of its plans breaks a rule. Then it runs that day with a family of three types, and a
# day of 60 aircraft, with ferries.
set -eu

# Writes the day. The argument ends the grounded aircraft's entry. With FERRIES=1, there are ferries
# both ways on every route, and one more airport, where the aircraft X is out for the day. With
# TYPES=3, the aircraft are of three types.
make_day() {
  awk -v planes="${PLANES:-200}" -v ferries="${FERRIES:-0}" -v types="${TYPES:-1}" -v until="$1" '
    function clock(minute) { return sprintf("\"%02d:%02d\"", minute / 60, minute % 60) }
    function below(n) { seed = seed * 16807 % 2147483647; return seed % n }
    function curfew(from) { return "\"curfews\": [{\"from\": \"" from "\", \"to\": \"05:00\"}]" }

    function ferry(from, to) {
      return "{\"from\": \"" from "\", \"to\": \"" to "\", \"minutes\": 70}"
    }

    function add_flight(plane, from, to, departs, arrives, lateness,    status) {
      if (departs < 720) status = ", \"departed\": " clock(departs)
      if (departs < 720 && arrives > 720) status = status ", \"lands\": " clock(arrives + lateness)
      flights++
      printf "%s{\"id\": \"F%d\", \"aircraft\": \"%s\", \"from\": \"%s\", \"to\": \"%s\", ",
        (flights > 1 ? "," : ""), flights, plane, from, to
      printf "\"departs\": %s, \"arrives\": %s, \"passengers\": %d%s}\n",
        clock(departs), clock(arrives), 60 + below(120), status
    }

    BEGIN {
      seed = 2
      spokes = int(planes * 0.3)
      print "{\"now\": \"12:00\", \"day_ends\": \"03:00+1\","
      print "\"grounded\": [{\"aircraft\": \"P0\"" until "}"
      print (ferries ? ",{\"aircraft\": \"X\"}" : "") "],"
      print "\"airports\": [{\"code\": \"HUB\", " curfew("23:45") "}"
      for (s = 0; s < spokes; s++) print ",{\"code\": \"S" s "\", " curfew("23:00") "}"

      if (ferries) {
        print ",{\"code\": \"FAR\"}], \"ferries\": [" ferry("HUB", "FAR") "," ferry("FAR", "HUB")
        for (s = 0; s < spokes; s++) print "," ferry("HUB", "S" s) "," ferry("S" s, "HUB")
      }

      print "], \"aircraft\": ["
      for (p = 0; p < planes; p++) {
        printf "%s{\"tail\": \"P%d\", \"type\": \"A%d\", ", (p ? "," : ""), p, 320 + p % types
        if (types > 1) printf "\"seats\": 180, "
        print "\"turnaround\": 35, \"starts_at\": \"HUB\"}"
      }

      if (ferries) print ",{\"tail\": \"X\", \"type\": \"A320\", \"turnaround\": 35, \"starts_at\": \"FAR\"}"

      print "], \"flights\": ["
      for (p = 0; p < planes; p++) {
        minute = p ? 360 + below(120) : 730
        lateness = below(10) ? 0 : 20 + below(60)
        place = "HUB"
        while (1) {
          if (place == "HUB") { to = "S" below(spokes); duration = 55 + below(55) } else to = "HUB"
          if (minute + duration > 1350) break
          add_flight("P" p, place, to, minute, minute + duration, lateness)
          place = to
          minute += duration + 35 + below(35)
        }
        overnight[p] = place
      }

      if (ferries) add_flight("X", "FAR", "HUB", 900, 990, 0)

      print "], \"maintenance\": ["
      for (p = 3; p < planes; p += 7) {
        printf "%s{\"aircraft\": \"P%d\", \"airport\": \"%s\", ", (p > 3 ? "," : ""), p, overnight[p]
        print "\"from\": \"23:30\", \"to\": \"04:00+1\"}"
      }
      print "]}"
    }'
}

# With so many planes to trade with, the best plan shouldn't have to cancel anything.
expect_three_plans() {
  make_day "$1" > day.json
  "$PROGRAM" day.json > out
  [ "$(grep -c '^Plan [123] of 3' out)" = 3 ] || { echo "expected three plans"; cat out; exit 1; }
  grep -A1 '^Plan 1' out | grep -q 'Canceled: nobody' || { echo "plan 1 cancels"; cat out; exit 1; }
}

expect_three_plans ', "until": "17:00"'
expect_three_plans ''

# Runs a day, and prints its first plan's score and the processor time in hundredths of a second.
score_and_time() {
  ("$PROGRAM" "$1" > out; times > spent)
  sed -n 's/^Plan 1 of 3, score //p' out | tr -d ,
  awk -F '[ms ]+' 'NR == 2 { printf "%d\n", ($1 * 60 + $2 + $3 * 60 + $4) * 100 }' spent
}

# A family may take about twice as long. The rest of the limit is for a noisy machine.
(TYPES=3; make_day ', "until": "17:00"') > day.json
sed '1s/{/{"families": [["A320", "A321", "A322"]], /' day.json > family.json
set -- $(score_and_time day.json) $(score_and_time family.json)
[ "$3" -lt "$1" ] || { echo "expected the family to score less than $1, but got $3"; exit 1; }
[ "$4" -le $(($2 * 3 + 50)) ] || { echo "the family took $4 hundredths of a second, and not $2"; exit 1; }

# The limit is on processor time, so that a busy machine doesn't fail this.
PLANES=60 FERRIES=1
make_day ', "until": "17:00"' > day.json
code=0
(ulimit -t 10; exec "$PROGRAM" day.json) > out || code=$?
[ "$code" = 4 ] || { echo "expected exit code 4 within 10 s, but got $code"; cat out; exit 1; }
for expected in '^Plan 3 of 3' '^  Ferry HUB-FAR: ' '^  Short tonight: .* lacks 1 A320$'; do
  grep -q "$expected" out || { echo "expected $expected"; cat out; exit 1; }
done
