import random
import ./helpers { ferry_routes, noon, noon_file, noon_with }
import ./obstacle
import ./recovery
import ./report

fn refusal_of(source: Str) -> Text {
  _ = read_day(source) catch e { return e.message }
  "accepted"
}

// Returns why the example is refused after one edit.
fn refusal(before: Str, after: Str) -> Text { refusal_of(noon_file([(before, after)])) }

test "the example is read" {
  today = read_day(noon)
  expect today.now == 720 and today.ends == 1500
  expect today.aircraft[0].status == :grounded_until(990)
  expect today.flights[0].actual == Actual { departed: 605, lands: 690 }
  expect today.flights[4].actual == Actual { departed: 675, lands: 750 }
  expect today.remaining(AircraftId(0)).map(id => today.flights[id].name)
    == ["XA11", "XA12", "XA13"]
  expect today.aircraft[2].appointments
    == [Appointment { airport: AirportId(0), from: 1260, to: 1680 }]
}

test "flights and appointments may be listed in any order" {
  var file = json.decode<DayEntry>(noon)
  file.flights.reverse()
  file.maintenance.push(AppointmentEntry {
    aircraft: "G-CHAR",
    airport: "LHR",
    from: Time { minute: 730 },
    to: Time { minute: 760 },
  })

  today = read_day(json.encode(file))
  expect today.remaining(AircraftId(0)).map(id => today.flights[id].name)
    == ["XA11", "XA12", "XA13"]
  expect today.aircraft[2].appointments.map(appointment => appointment.from) == [730, 1260]
}

test "an overdue flight has to say whether it has left" {
  expect refusal(`"12:30", "arrives"`, `"11:59", "arrives"`)
    == `flight XA11: it was due out at 11:59, so it needs a "departed" time or "waiting": true`
  expect refusal(`"12:30", "arrives"`, `"11:59", "waiting": true, "arrives"`) == "accepted"
  expect refusal(`"12:30", "arrives"`, `"12:00", "arrives"`) == "accepted"
}

test "a day that contradicts itself is refused" {
  (before, after, expected) = each(
    (`"01:00+1"`, `"01:00"`, "day_ends: it's before now"),
    (`"01:00+1"`, `"21:34"`, "flight XA23: it arrives after day_ends"),
    (`{"aircraft": "G-ALFA", "until": "16:30"}`, "", "grounded: no aircraft is named"),
    (`"until": "16:30"`, `"until": "12:00"`, "grounding of G-ALFA: it has to end after now"),
    (`"16:30"}`, `"16:30"}, {"aircraft": "G-ALFA"}`, "grounding of G-ALFA: it's listed twice"),
    (`"G-ALFA"`, `"G-ZULU"`, "grounded: aircraft G-ZULU isn't listed"),
    (`"code": "AMS"`, `"code": "DUB"`, "airport DUB is listed twice"),
    (`"tail": "G-CHAR"`, `"tail": "G-BRAV"`, "aircraft G-BRAV is listed twice"),
    ("XA12", "XA11", "flight XA11 is listed twice"),
    (`"to": "AMS"`, `"to": "CDG"`, "flight XA11: airport CDG isn't listed"),
    (`"06:00"`, `"23:30+1"`, "airport LHR: a curfew starts and ends at the same time"),
    (`"04:00+1"`, `"04:00"`, "maintenance of G-CHAR: it has to end after it starts"),
    (`"13:45"`, `"12:30"`, "flight XA11: it has to arrive after it departs"),
    (`"from": "AMS"`, `"from": "DUB"`, "flight XA12: it leaves from DUB, but G-ALFA is at AMS"),
    (`"10:05"`, `"12:01"`, "flight XA10: it departed at 12:01, which is after now"),
    (`"10:05"`, `"10:05", "waiting": true`, "flight XA10: it can't be both"),
    (`"lands": "12:30"`, `"lands": "11:15"`, "flight XA20: it has to land after it departed"),
    ("162", `162, "lands": "13:00"`, `flight XA11: it has "lands" without "departed"`),
    ("162", `162, "departed": "11:29"`, "flight XA11: it left before XA10 landed"),
    ("162", "181", "flight XA11: G-ALFA has only 180 seats"),
  )
  expect refusal(before, after).starts_with(expected)
}

test "a closure of more than a day isn't read as a short daily curfew" {
  closed = `{"code": "AMS", "curfews": [{"from": "12:00", "to": "12:30+1"}]}`
  expect refusal(`{"code": "AMS"}`, closed)
    == "airport AMS: a curfew repeats every day, so it has to be shorter than 24 hours"
}

test "a malformed or misspelled field is refused with its path" {
  (before, after, expected) = each(
    (`"13:45"`, `"1:45"`, `"flights[1].arrives": must be a time such as 09:05`),
    ("162", "-1", `"flights[1].passengers": must be 0 to 100000`),
    ("XA11", `XA\u001b11`, `"flights[1].id": can't be blank or have control characters`),
    ("XA11", " ", `"flights[1].id": can't be blank`),
    ("curfews", "curfew", `"airports[0]": line 6: curfew isn't allowed here`),
  )
  expect refusal(before, after).starts_with(expected)
}

test "a day that's only just possible is accepted" {
  (before, after) = each(
    (`"01:00+1"`, `"21:35"`),
    (`"until": "16:30"`, `"until": "12:01"`),
    (`"departed": "11:15"`, `"departed": "12:00"`),
    ("162", `162, "departed": "11:30"`),
    ("162", "180"),
    (`"04:00+1"`, `"21:01"`),
    (`"06:00"`, `"23:29+1"`),
    (`"turnaround": 40`, `"turnaround": 1440`),
    (`"now"`, `"weights": {"canceled_passenger": 1000000, "swapped_flight": 0}, "now"`),
  )
  expect refusal(before, after) == "accepted"
}

test "a value that's one step past its limit is refused" {
  (before, after, expected) = each(
    (`"04:00+1"`, `"21:00"`, "maintenance of G-CHAR: it has to end after it starts"),
    (`"06:00"`, `"23:31+1"`, "airport LHR: a curfew repeats every day"),
    (`"turnaround": 40`, `"turnaround": 1441`, `"aircraft[0].turnaround": must be 0 to 1440`),
    (`"now"`, `"weights": {"swapped_flight": 1000001}, "now"`, `"weights.swapped_flight": must be`),
  )
  expect refusal(before, after).starts_with(expected)
}

// The proof of `read_day` starts from the decoded file, so it wouldn't see an entry lost before
// then.
test "a field that's repeated or misspelled can't hide maintenance or a grounding" {
  (before, after, expected) = each(
    (`"flights"`, `"maintenance": [], "flights"`, `"maintenance": appears twice`),
    (`"maintenance"`, `"maintainance"`, "maintainance isn't allowed here"),
    (`"until"`, `"till"`, `"grounded[0]": line 4: the name at column 39 isn't allowed here`),
    (`"departed"`, `"departd"`, "departd isn't allowed here"),
  )
  expect refusal(before, after).contains(expected)
}

test "an appointment is still to come until its last minute" {
  (to, is_over) = each(("12:00", true), ("12:01", false))
  source = noon.replace(`"21:00"`, `"11:00"`).replace("04:00+1", to)
  charlie = read_day(source).aircraft[2]
  expect charlie.appointments.size == Int(not is_over)
  expect charlie.past_appointments.size == Int(is_over)
}

test "a flight that left ahead of its turn comes first in its aircraft's schedule" {
  var file = json.decode<DayEntry>(noon)
  file.flights.push(FlightEntry { ..file.flights[8], id: "XA33", to: "LHR", departed: file.now })
  file.flights[10].departs = Time { minute: 14 * 60 }
  today = day_of(file)
  expect today.aircraft[2].schedule.map(id => today.flights[id].name) == ["XA33", "XA31", "XA32"]
}

test "any plane's missed maintenance is refused, by the times that it really flew" {
  // G-ALFA left Edinburgh five minutes late, at 10:05. G-BRAV has been in the air since 11:15.
  (tail, airport, from, to, is_missed) = each(
    ("G-ALFA", "EDI", "09:00", "10:05", false),
    ("G-ALFA", "ZRH", "22:00-1", "10:05", false),
    ("G-ALFA", "LHR", "11:29", "11:45", true),
    ("G-ALFA", "LHR", "11:30", "11:45", false),
    ("G-BRAV", "DUB", "22:00-1", "11:16", true),
    ("G-BRAV", "LHR", "11:59", "15:00", true),
    ("G-BRAV", "LHR", "12:00", "15:00", false),
    ("G-CHAR", "ZRH", "11:00", "13:00", false),
  )
  booking = "\"{tail}\", \"airport\": \"{airport}\", \"from\": \"{from}\", \"to\": \"{to}\""
  problem = "it wasn't at {airport} for all of {from} to {to}, so correct or rebook it"
  expect refusal(`"04:00+1"`, `"04:00+1"}, {"aircraft": ` + booking)
    == if is_missed { "maintenance of {tail}: {problem}" } else { "accepted" }
}

test "later maintenance only adds its lines to the opening, plan or no plan" (seed: u32) {
  var rng = random.new(Int(seed)), file = json.decode<DayEntry>(noon)
  if rng.chance(0.5) { file.grounded[0].until = none }
  if rng.chance(0.5) { file.maintenance[0].airport = "AMS" }
  without = day_of(file)

  // Many of these start at the same time, and at the first minute that doesn't bind.
  bookings = List.filled_by(rng.between(1, 8), _ => {
    from = file.day_ends.minute + 12 * 60 + [0, 0, 1, 3 * 1440][rng.below(4)]
    AppointmentEntry {
      aircraft: file.aircraft[rng.below(3)].tail,
      airport: file.airports[rng.below(5)].code,
      from: Time { minute: from },
      to: Time { minute: from + rng.between(1, 600) },
    }
  })

  file.maintenance = bookings + file.maintenance
  today = day_of(file)
  expect recovery.best_plans(today) == recovery.best_plans(without)
  expect report.no_plan(today, obstacle.find_all(today))
    == report.no_plan(without, obstacle.find_all(without))

  var opening = report.situation(without)
  for aircraft in file.aircraft {
    for booking in bookings.sorted_by(booking => booking.from.minute) {
      if booking.aircraft != aircraft.tail { continue }
      opening.add("{aircraft.tail}'s maintenance at {booking.airport} ")
      opening.add("from {booking.from} to {booking.to} is left for a later day's plan.\n")
    }
  }

  expect report.situation(today) == opening
}

test "later maintenance is still refused for an unknown name, or if it doesn't end" {
  (booking, expected) = each(
    (`"G-ZULU", "airport": "LHR", "from": "21:00+3"`, "maintenance: aircraft G-ZULU isn't listed"),
    (`"G-CHAR", "airport": "CDG", "from": "21:00+3"`, "maintenance of G-CHAR: airport CDG isn't"),
    (`"G-CHAR", "airport": "LHR", "from": "04:00+4"`, "maintenance of G-CHAR: it has to end after"),
  )
  second = `"04:00+1"}, {"to": "04:00+4", "aircraft": ` + booking
  expect refusal(`"04:00+1"`, second).starts_with(expected)
}

test "a ferry route goes one way, and may have an earliest takeoff" {
  today = noon_with([ferry_routes(["LHR-AMS 1", "AMS-LHR 1440 earliest=12:30"])])
  (lhr, ams) = (AirportId(0), AirportId(2))
  expect today.ferries == [
    Ferry { from: lhr, to: ams, minutes: 1, earliest: none },
    Ferry { from: ams, to: lhr, minutes: 1440, earliest: 750 },
  ]
}

test "a ferry route that can't be used is refused by name" {
  (route, expected) = each(
    ("CDG-AMS 60", "ferry CDG-AMS: airport CDG isn't listed"),
    ("AMS-CDG 60", "ferry AMS-CDG: airport CDG isn't listed"),
    ("AMS-AMS 60", "ferry AMS-AMS: it has to go to another airport"),
    ("LHR-AMS 60 earliest=15:00", "ferry LHR-AMS: it's listed twice"),
    ("AMS-LHR 0", "ferry AMS-LHR: it has to take 1 to 1,440 minutes"),
    ("AMS-LHR 1441", "ferry AMS-LHR: it has to take 1 to 1,440 minutes"),
  )
  expect refusal_of(noon_file([ferry_routes(["LHR-AMS 55", route])])) == expected
}

test "a ferry minute weighs 100 by default, and has the other weights' limits" {
  expect read_day(noon).weights.ferry_minute == 100
  (weight, is_accepted) = each((-1, false), (0, true), (1_000_000, true), (1_000_001, false))
  expect refusal(`"now"`, "\"weights\": \{\"ferry_minute\": {weight}}, \"now\"")
    == if is_accepted { "accepted" } else { `"weights.ferry_minute": must be 0 to 1000000` }
}

// Returns the example with these families. Its planes are an A320, an A321 and an A319, and there's
// also an E190 with no seats given.
fn mixed_fleet(families: Str) -> Text {
  small = `, {"tail": "G-EMBR", "type": "E190", "turnaround": 30, "starts_at": "LHR"}`
  noon
    .replace(`"G-BRAV", "type": "A320"`, `"G-BRAV", "type": "A321"`)
    .replace(`"G-CHAR", "type": "A320"`, `"G-CHAR", "type": "A319"`)
    .replace(`"starts_at": "LHR"}`, `"starts_at": "LHR"}` + small)
    .replace(`"now"`, "\"families\": {families}, \"now\"")
}

test "each plane is in its type's family, or else in one of its own" {
  (families, expected) = each(
    (`[["A319", "A320", "A321"]]`, "A319 A319 A319 E190"),
    (`[[], ["A319"], ["A321", "A320"]]`, "A321 A321 A319 E190"),
    (`[]`, "A320 A321 A319 E190"),
  )
  expect read_day(mixed_fleet(families)).aircraft.map(plane => plane.family).join(" ") == expected
}

test "a family with fewer than two types changes nothing" {
  expect read_day(mixed_fleet(`[["A321"], [], ["A320"]]`)) == read_day(mixed_fleet("[]"))
}

test "a family that can't be used is refused by its type or tail, however small it is" {
  no_seats = `aircraft G-EMBR: it needs "seats", since E190 is in a family`
  (families, expected) = each(
    (`[["A320", "A318"]]`, "families: no aircraft is of type A318"),
    (`[["a320"]]`, "families: no aircraft is of type a320"),
    (`[["A320", "A321", "A320"]]`, "families: type A320 is listed twice"),
    (`[["A320", "A321"], ["A319", "A321"]]`, "families: type A321 is listed twice"),
    (`[["A320"], ["A320"]]`, "families: type A320 is listed twice"),
    (`[["A320", "E190"]]`, no_seats),
    (`[["E190"]]`, no_seats),
  )
  expect refusal_of(mixed_fleet(families)) == expected
}
