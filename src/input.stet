// Reads the controller's JSON file, and refuses a day that contradicts itself.
import json { Json }
import ./clock { Curfew, Minute, Time, format }
import ./day {
  Actual, Aircraft, AircraftId, Airport, AirportId, Appointment, Day, Ferry, FerryMinutes, Flight,
  FlightId, Headcount, Status, Turnaround, Weight, Weights,
}
import ./rules

part faithful, proofs/faithful

pub data Invalid { message: Text }

type Name = Text
  where not it.is_blank() and not it.chars.any(c => c.is_unsafe_to_print()),
    "can't be blank or have control characters"

data DayEntry {
  now: Time,
  day_ends: Time,
  grounded: List<GroundingEntry>,
  airports: List<AirportEntry>,
  aircraft: List<AircraftEntry>,
  flights: List<FlightEntry>,
  maintenance: List<AppointmentEntry> = [],
  ferries: List<FerryEntry> = [],
  families: List<List<Name>> = [],
  weights: Weights = Weights {},
}

data GroundingEntry { aircraft: Name, until: Time? }
data AirportEntry { code: Name, curfews: List<CurfewEntry> = [] }
data CurfewEntry { from: Time, to: Time }
data AppointmentEntry { aircraft: Name, airport: Name, from: Time, to: Time }
data FerryEntry { from: Name, to: Name, minutes: Int, earliest: Time? }

data AircraftEntry {
  tail: Name,
  kind: Name,
  seats: Headcount?,
  turnaround: Turnaround,
  starts_at: Name,
}

data FlightEntry {
  id: Name,
  aircraft: Name,
  from: Name,
  to: Name,
  departs: Time,
  arrives: Time,
  passengers: Headcount,
  departed: Time?,
  lands: Time?,
  waiting: Bool = false,
}

DayEntry is Json
AircraftEntry is Json { kind as "type" }

// The position of each name in one of the file's lists.
type Names { noun: Text, positions: Map<Text, Int> }

fn Names.new(noun: Str, names: [Text]) -> Names {
  claim if succeeds {
    every position, name in names { result.has_at(name, position) }
  }

  claim if succeeds {
    every name, position in result.positions { names.get(position) == name }
  }

  var positions = Map<Text, Int>()
  for position, name in names {
    if positions.has(name) { fail Invalid { message: "{noun} {name} is listed twice" } }
    positions[name] = position
  }

  Names { noun, positions }
}

fn Names.find(self, name: Str, subject: Str) -> Int {
  @positions.get(name) else fail Invalid { message: "{subject}: {@noun} {name} isn't listed" }
}

fn refuse_if(is_wrong: Bool, subject: Str, problem: Str) {
  if is_wrong { fail Invalid { message: "{subject}: {problem}" } }
}

const midnight_hint = "(a time after midnight is written as 00:30+1)"

pub fn read_day(source: [u8]) -> Day {
  claim if succeeds {
    json.decode_strict<DayEntry>(source) returns given and is_faithful(given, result)
  }

  claim if succeeds { shows_no_missed_work(result) }
  claim if succeeds { has_believable_takeoffs(result.flights) }

  file = json.decode_strict<DayEntry>(source) catch e { fail Invalid { message: "{e}" } }
  day_of(file)
}

fn day_of(file: DayEntry) -> Day {
  claim if succeeds { is_faithful(file, result) }
  claim if succeeds { shows_no_missed_work(result) }
  claim if succeeds { has_believable_takeoffs(result.flights) }

  now = file.now.minute
  refuse_if(file.day_ends.minute < now, "day_ends", "it's before now {midnight_hint}")
  refuse_if(file.grounded.is_empty(), "grounded", "no aircraft is named")

  codes = Names("airport", file.airports.map(airport => airport.code))
  tails = Names("aircraft", file.aircraft.map(aircraft => aircraft.tail))
  _ = Names("flight", file.flights.map(flight => flight.id))
  refuse_unsound_families(file)

  var today = Day {
    now,
    ends: file.day_ends.minute,
    weights: file.weights,
    airports: read_airports(file),
    aircraft: read_fleet(file, codes),
    flights: read_flights(file, codes, tails),
    ferries: read_ferries(file, codes),
  }

  add_groundings(edit today.aircraft, file, tails)
  add_appointments(edit today.aircraft, file, codes, tails)
  add_schedules(edit today)
  refuse_missed_work(today)
  today
}

fn read_airports(file: DayEntry) -> List<Airport> {
  claim if succeeds { has_the_airports(file, result) }

  var airports = List<Airport>()
  for entry in file.airports { airports.push(read_airport(entry)) }
  airports
}

fn read_fleet(file: DayEntry, codes: Names) -> List<Aircraft> {
  proved require are_the_codes(file, codes)
  claim if succeeds { has_the_aircraft(file, result) }
  claim if succeeds {
    every aircraft in result {
      aircraft.status is :serviceable
        and has_no_appointments(aircraft)
        and aircraft.schedule.is_empty()
    }
  }

  var fleet = List<Aircraft>()
  for entry in file.aircraft { fleet.push(read_aircraft(entry, file.families, codes)) }
  fleet
}

fn read_flights(file: DayEntry, codes: Names, tails: Names) -> List<Flight> {
  proved require are_the_codes(file, codes), are_the_tails(file, tails)
  claim if succeeds {
    has_the_flights(file, result) and has_believable_takeoffs(result)
  }

  var flights = List<Flight>()
  for entry in file.flights {
    flights.push(read_flight(entry, file.now.minute, codes, tails))
  }

  flights
}

fn read_ferries(file: DayEntry, codes: Names) -> List<Ferry> {
  proved require are_the_codes(file, codes)
  claim if succeeds { has_the_ferries(file, result) }

  var ferries = List<Ferry>(), routes = Set<(AirportId, AirportId)>()
  for entry in file.ferries {
    subject = "ferry {entry.from}-{entry.to}"
    ferry = read_ferry(entry, codes, subject)
    refuse_if(routes.has((ferry.from, ferry.to)), subject, "it's listed twice")
    routes.add((ferry.from, ferry.to))
    ferries.push(ferry)
  }

  ferries
}

fn read_ferry(entry: FerryEntry, codes: Names, subject: Str) -> Ferry {
  from = AirportId(codes.find(entry.from, subject))
  to = AirportId(codes.find(entry.to, subject))
  refuse_if(from == to, subject, "it has to go to another airport")
  minutes = FerryMinutes.of(entry.minutes)
    else fail Invalid { message: "{subject}: it has to take 1 to 1,440 minutes" }
  Ferry { from, to, minutes, earliest: entry.earliest?.minute }
}

fn read_airport(entry: AirportEntry) -> Airport {
  claim if succeeds { is_same_airport(entry, result) }

  curfews = entry.curfews.map(curfew => Curfew {
    from: curfew.from.minute.floor_mod(clock.minutes_per_day),
    to: curfew.to.minute.floor_mod(clock.minutes_per_day),
  })

  refuse_if(
    curfews.any(curfew => curfew.from == curfew.to),
    "airport {entry.code}",
    "a curfew starts and ends at the same time of day",
  )

  refuse_if(
    entry.curfews.any(curfew => curfew.to.minute - curfew.from.minute >= clock.minutes_per_day),
    "airport {entry.code}",
    "a curfew repeats every day, so it has to be shorter than 24 hours",
  )

  Airport { code: entry.code, curfews }
}

fn refuse_unsound_families(file: DayEntry) {
  claim succeeds == are_sound_families(file)

  for f, family in file.families {
    for k, kind in family {
      is_repeat = family[..k].has(kind) or file.families[..f].any(kinds => kinds.has(kind))
      refuse_if(is_repeat, "families", "type {kind} is listed twice")
      refuse_unsound_type(file, kind)
    }
  }
}

fn refuse_unsound_type(file: DayEntry, kind: Name) {
  claim succeeds == is_sound_type(file, kind)

  is_known = file.aircraft.any(entry => entry.kind == kind)
  refuse_if(not is_known, "families", "no aircraft is of type {kind}")
  for entry in file.aircraft {
    refuse_if(
      entry.kind == kind and entry.seats is none,
      "aircraft {entry.tail}",
      "it needs \"seats\", since {kind} is in a family",
    )
  }
}

fn read_aircraft(entry: AircraftEntry, families: [List<Name>], codes: Names) -> Aircraft {
  family = families.first_where(kinds => kinds.has(entry.kind))
  Aircraft {
    tail: entry.tail,
    kind: entry.kind,
    family: if family is some(kinds) { kinds[0] } else { entry.kind },
    seats: entry.seats,
    turnaround: entry.turnaround,
    starts_at: AirportId(codes.find(entry.starts_at, "aircraft {entry.tail}")),
  }
}

fn read_flight(entry: FlightEntry, now: Minute, codes: Names, tails: Names) -> Flight {
  subject = "flight {entry.id}"
  refuse_if(
    entry.arrives.minute <= entry.departs.minute,
    subject,
    "it has to arrive after it departs {midnight_hint}",
  )

  Flight {
    name: entry.id,
    aircraft: AircraftId(tails.find(entry.aircraft, subject)),
    from: AirportId(codes.find(entry.from, subject)),
    to: AirportId(codes.find(entry.to, subject)),
    departs: entry.departs.minute,
    arrives: entry.arrives.minute,
    passengers: entry.passengers,
    actual: read_actual(entry, now, subject),
  }
}

// A takeoff that's this many minutes early, or more, was most likely given the wrong day.
const too_early = 12 * 60

// An overdue flight has to say whether it has left. Either guess could be wrong, and would have a
// plan fly a flight twice or not at all.
fn read_actual(entry: FlightEntry, now: Minute, subject: Str) -> Actual? {
  departed = entry.departed?.minute else {
    refuse_if(entry.lands is not none, subject, `it has "lands" without "departed"`)
    refuse_if(
      entry.departs.minute < now and not entry.waiting,
      subject,
      "it was due out at {entry.departs}, so it needs a \"departed\" time or \"waiting\": true",
    )
    return none
  }

  refuse_if(
    entry.departs.minute - departed >= too_early,
    subject,
    "it departed at {format(departed)}, 12 hours or more before it was due out {midnight_hint}",
  )

  lands = entry.lands?.minute else (departed + entry.arrives.minute - entry.departs.minute)
  refuse_if(entry.waiting, subject, "it can't be both departed and waiting")
  refuse_if(departed > now, subject, "it departed at {format(departed)}, which is after now")
  refuse_if(lands <= departed, subject, "it has to land after it departed {midnight_hint}")
  Actual { departed, lands }
}

fn add_groundings(edit fleet: List<Aircraft>, file: DayEntry, tails: Names) {
  proved require are_the_tails(file, tails), has_the_aircraft(file, fleet)
  proved require every aircraft in fleet { aircraft.status is :serviceable }
  claim only_statuses_changed(old fleet, fleet)

  claim if succeeds {
    every aircraft in fleet {
      has_its_status(aircraft.tail, aircraft.status, file.grounded)
    }
  }

  for at, entry in file.grounded {
    invariant every aircraft in fleet {
      has_its_status(aircraft.tail, aircraft.status, file.grounded[..at])
    }

    add_grounding(edit fleet, entry, file.now.minute, tails)
  }
}

fn add_grounding(edit fleet: List<Aircraft>, entry: GroundingEntry, now: Minute, tails: Names) {
  subject = "grounding of {entry.aircraft}"
  edit aircraft = fleet[tails.find(entry.aircraft, "grounded")]
  refuse_if(aircraft.is_grounded(), subject, "it's listed twice")
  if entry.until is some(until) {
    refuse_if(until.minute <= now, subject, "it has to end after now {midnight_hint}")
    aircraft.status = :grounded_until(until.minute)
  } else {
    aircraft.status = :grounded_all_day
  }
}

fn add_appointments(edit fleet: List<Aircraft>, file: DayEntry, codes: Names, tails: Names) {
  proved require are_the_codes(file, codes),
    are_the_tails(file, tails),
    has_the_aircraft(file, fleet)
  proved require every aircraft in fleet { has_no_appointments(aircraft) }
  claim only_appointments_changed(old fleet, fleet)

  claim if succeeds {
    every aircraft in fleet { has_its_appointments(file, aircraft, file.maintenance) }
  }

  entries = file.maintenance.sorted_by(entry => entry.from.minute)
  for at, entry in entries {
    invariant every aircraft in fleet { has_its_appointments(file, aircraft, entries[..at]) }

    add_appointment(edit fleet, entry, file, codes, tails)
  }
}

// An appointment that starts this many minutes after the day ends, or more, doesn't bind its plan.
const maintenance_horizon = 12 * 60

fn add_appointment(
  edit fleet: List<Aircraft>,
  entry: AppointmentEntry,
  file: DayEntry,
  codes: Names,
  tails: Names,
) {
  subject = "maintenance of {entry.aircraft}"
  appointment = Appointment {
    airport: AirportId(codes.find(entry.airport, subject)),
    from: entry.from.minute,
    to: entry.to.minute,
  }

  refuse_if(
    appointment.to <= appointment.from,
    subject,
    "it has to end after it starts {midnight_hint}",
  )

  edit aircraft = fleet[tails.find(entry.aircraft, "maintenance")]
  if appointment.to <= file.now.minute {
    aircraft.past_appointments.push(appointment)
  } else if appointment.from < file.day_ends.minute + maintenance_horizon {
    aircraft.appointments.push(appointment)
  } else {
    aircraft.later_appointments.push(appointment)
  }
}

fn add_schedules(edit today: Day) {
  proved require every aircraft in today.aircraft { aircraft.schedule.is_empty() }
  claim identical(today, Day { ..old today, aircraft: today.aircraft })
  claim only_schedules_changed(old today.aircraft, today.aircraft)
  claim if succeeds {
    every a, aircraft in today.aircraft { has_its_schedule(today.flights, a, aircraft) }
  }

  order = flying_order(today)
  for at, id in order {
    invariant every a, aircraft in today.aircraft {
      every done in order[..at] {
        if today.flights.get(Int(done)) is some(flight) and Int(flight.aircraft) == a {
          aircraft.schedule.has(done)
        }
      }
    }

    invariant every aircraft in today.aircraft {
      every listed in aircraft.schedule { order[..at].has(listed) }
    }

    invariant every a, aircraft in today.aircraft {
      are_flights_of(today.flights, a, aircraft.schedule)
    }

    invariant every aircraft in today.aircraft {
      is_in_flying_order(today.flights, aircraft.schedule)
    }

    invariant every aircraft in today.aircraft {
      is_connected(today.flights, aircraft.starts_at, aircraft.schedule)
    }

    add_to_schedule(edit today, id)
  }
}

// Departed flights come first, as they happened, and then the others as they're scheduled.
fn flying_order(today: Day) -> List<FlightId> {
  claim every f in 0..today.flights.size {
    any id in result { Int(id) == f }
  }

  claim is_in_flying_order(today.flights, result)

  List.filled_by(today.flights.size, position => FlightId(position)).sorted_by(id => {
    flight = today.flights[id]
    (not flight.has_departed(), flight.actual?.departed else flight.departs)
  })
}

fn add_to_schedule(edit today: Day, id: FlightId) {
  flight = today.flights[id]
  subject = "flight {flight.name}"
  aircraft = today.aircraft[flight.aircraft]
  position = today.overnight(flight.aircraft)
  refuse_if(
    flight.from != position,
    subject,
    "it leaves from {flight.from.code}, but {aircraft.tail} is at {position.code} by then",
  )

  if flight.actual is some(actual) {
    if aircraft.schedule.last() is some(previous) and previous.actual is some(before) {
      refuse_if(actual.departed < before.lands, subject, "it left before {previous.name} landed")
    }
  } else {
    refuse_if(flight.arrives > today.ends, subject, "it arrives after day_ends")
    if aircraft.seats is some(seats) {
      refuse_if(flight.passengers > seats, subject, "{aircraft.tail} has only {seats} seats")
    }
  }

  today.aircraft[flight.aircraft].schedule.push(id)
}

fn refuse_missed_work(today: Day) {
  claim succeeds == shows_no_missed_work(today)

  for aircraft in today.aircraft {
    for visit in aircraft.past_appointments + aircraft.appointments {
      times = "{format(visit.from)} to {format(visit.to)}"
      refuse_if(
        was_missed(today, aircraft, visit),
        "maintenance of {aircraft.tail}",
        "it wasn't at {visit.airport.code} for all of {times}, so correct or rebook it",
      )
    }
  }
}

// The last flight to take off before the work ended, or before now, has to have brought the plane
// there in time. The file doesn't show where a plane was before its first takeoff.
fn was_missed(today: Day, aircraft: Aircraft, visit: Appointment) -> Bool {
  claim result == was_seen_away(today, aircraft, visit)

  until = min(visit.to, today.now)
  if until <= visit.from { return false }

  latest = aircraft.schedule.last_where(id => id.actual is some(left) and left.departed < until)
    else return false
  actual = latest.actual else panic("that flight has departed")

  // If the plane was away at all, it was away at this minute.
  spec minute = max(visit.from, actual.departed)
  prove latest_flight(today.flights, aircraft.schedule, minute) == today.flights[latest]

  actual.lands > visit.from or latest.to != visit.airport
}
