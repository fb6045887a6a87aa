# Writes a large airline's day: about seven flights for each plane, through one hub, with curfews,
# maintenance and a tenth of the fleet running late. Settings are given as operands, as in
# `awk -f hub_day.awk planes=60 grounded=P0@17:00 /dev/null`.
BEGIN {
  planes = 200
  grounded = "P0"       # A list with commas. P7 is out for the day, and P7@17:00 until then.
  hub_closes = "23:45"
  booked = ""           # With P7@S1, that plane has maintenance at that airport tonight.
  types = 1             # The planes are of so many types, from the A320 up.
  family = 0            # With 1, those types are a family.
  ferries = 0           # With 1, every route has ferries, and a plane X is out all day at FAR.
}

function clock(minute) { return sprintf("\"%02d:%02d\"", minute / 60, minute % 60) }
function below(n) { seed = seed * 16807 % 2147483647; return seed % n }
function curfew(from) { return "\"curfews\": [{\"from\": \"" from "\", \"to\": \"05:00\"}]" }

function ferry(from, to) {
  return "{\"from\": \"" from "\", \"to\": \"" to "\", \"minutes\": 70}"
}

function booking(plane, airport) {
  return "{\"aircraft\": \"" plane "\", \"airport\": \"" airport "\", " \
    "\"from\": \"23:30\", \"to\": \"04:00+1\"}"
}

function print_family(    t) {
  printf "\"families\": [["
  for (t = 0; t < types; t++) printf "%s\"A%d\"", (t ? ", " : ""), 320 + t
  printf "]], "
}

function print_groundings(    count, entries, g, words) {
  printf "\"grounded\": ["
  count = split(grounded, entries, ",")
  for (g = 1; g <= count; g++) {
    split(entries[g], words, "@")
    printf "%s{\"aircraft\": \"%s\"", (g > 1 ? "," : ""), words[1]
    printf "%s}", (words[2] ? ", \"until\": \"" words[2] "\"" : "")
  }

  print "\n" (ferries ? ",{\"aircraft\": \"X\"}" : "") "],"
}

function print_airports(    s) {
  print "\"airports\": [{\"code\": \"HUB\", " curfew(hub_closes) "}"
  for (s = 0; s < spokes; s++) print ",{\"code\": \"S" s "\", " curfew("23:00") "}"
  if (!ferries) return

  print ",{\"code\": \"FAR\"}], \"ferries\": [" ferry("HUB", "FAR") "," ferry("FAR", "HUB")
  for (s = 0; s < spokes; s++) print "," ferry("HUB", "S" s) "," ferry("S" s, "HUB")
}

function print_plane(comma, tail, type, airport) {
  printf "%s{\"tail\": \"%s\", \"type\": \"A%d\", ", comma, tail, type
  if (types > 1) printf "\"seats\": 180, "
  print "\"turnaround\": 35, \"starts_at\": \"" airport "\"}"
}

function print_aircraft(    p) {
  print "], \"aircraft\": ["
  for (p = 0; p < planes; p++) print_plane(p ? "," : "", "P" p, 320 + p % types, "HUB")
  if (ferries) print_plane(",", "X", 320, "FAR")
}

function print_flight(plane, from, to, departs, arrives, lateness,    status) {
  if (departs < 720) status = ", \"departed\": " clock(departs)
  if (departs < 720 && arrives > 720) status = status ", \"lands\": " clock(arrives + lateness)
  flights++
  printf "%s{\"id\": \"F%d\", \"aircraft\": \"%s\", \"from\": \"%s\", \"to\": \"%s\", ",
    (flights > 1 ? "," : ""), flights, plane, from, to
  printf "\"departs\": %s, \"arrives\": %s, \"passengers\": %d%s}\n",
    clock(departs), clock(arrives), 60 + below(120), status
}

# This also notes where each plane spends the night.
function print_flights(    p, minute, lateness, place, to, duration) {
  print "], \"flights\": ["
  for (p = 0; p < planes; p++) {
    minute = p ? 360 + below(120) : 730
    lateness = below(10) ? 0 : 20 + below(60)
    place = "HUB"
    while (1) {
      if (place == "HUB") { to = "S" below(spokes); duration = 55 + below(55) } else to = "HUB"
      if (minute + duration > 1350) break
      print_flight("P" p, place, to, minute, minute + duration, lateness)
      place = to
      minute += duration + 35 + below(35)
    }
    overnight[p] = place
  }

  if (ferries) print_flight("X", "FAR", "HUB", 900, 990, 0)
}

function print_maintenance(    p, words) {
  print "], \"maintenance\": [" (split(booked, words, "@") ? booking(words[1], words[2]) "," : "")
  for (p = 3; p < planes; p += 7) print (p > 3 ? "," : "") booking("P" p, overnight[p])
}

# The operands have been read by now.
END {
  seed = 2
  spokes = int(planes * 0.3)
  printf "{"
  if (family) print_family()
  print "\"now\": \"12:00\", \"day_ends\": \"03:00+1\","
  print_groundings()
  print_airports()
  print_aircraft()
  print_flights()
  print_maintenance()
  print "]}"
}
