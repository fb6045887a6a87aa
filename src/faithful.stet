// What it means for a Day to say just what the controller's file says. The search and the check
// both trust the Day, so a slip in building it would get past both. `read_day` claims
// `is_faithful`, `has_believable_takeoffs` and `shows_no_missed_work`, and all that they mean is
// here.
part of input

spec fn is_faithful(file: DayEntry, today: Day) -> Bool {
  today.now == file.now.minute
    and today.ends == file.day_ends.minute
    and today.weights == file.weights
    and has_the_airports(file, today.airports)
    and has_the_aircraft(file, today.aircraft)
    and has_the_families(file, today.aircraft)
    and has_the_flights(file, today.flights)
    and has_the_ferries(file, today.ferries)
    and every aircraft in today.aircraft {
      has_its_status(aircraft.tail, aircraft.status, file.grounded)
        and has_its_appointments(file, aircraft, file.maintenance)
    }
    and every a, aircraft in today.aircraft { has_its_schedule(today.flights, a, aircraft) }
}

spec fn is_airport(file: DayEntry, id: AirportId, code: Name) -> Bool {
  file.airports.get(Int(id)) is some(entry) and entry.code == code
}

spec fn is_aircraft(file: DayEntry, id: AircraftId, tail: Name) -> Bool {
  file.aircraft.get(Int(id)) is some(entry) and entry.tail == tail
}

spec fn is_same_airport(entry: AirportEntry, airport: Airport) -> Bool {
  airport.code == entry.code
    and airport.curfews.size == entry.curfews.size
    and every c, curfew in entry.curfews {
      airport.curfews[c].from == curfew.from.minute.floor_mod(1440)
        and airport.curfews[c].to == curfew.to.minute.floor_mod(1440)
        and is_closed_throughout(curfew, airport.curfews[c])
    }
}

// No minute between the two times that the controller wrote is taken to be open.
spec fn is_closed_throughout(entry: CurfewEntry, curfew: Curfew) -> Bool {
  every minute in entry.from.minute..entry.to.minute { rules.is_in_force(curfew, minute) }
}

spec fn is_same_aircraft(file: DayEntry, entry: AircraftEntry, aircraft: Aircraft) -> Bool {
  aircraft.tail == entry.tail
    and aircraft.kind == entry.kind
    and is_family_of(file.families, entry.kind, aircraft.family)
    and aircraft.seats == entry.seats
    and aircraft.turnaround == entry.turnaround
    and is_airport(file, aircraft.starts_at, entry.starts_at)
}

// A family goes by the name of its first type.
spec fn is_family_of(families: [List<Name>], kind: Text, family: Text) -> Bool {
  (any kinds in families { kinds.has(kind) and kinds.first() == family })
    or (family == kind and every kinds in families { not kinds.has(kind) })
}

spec fn is_same_flight(file: DayEntry, entry: FlightEntry, flight: Flight) -> Bool {
  flight.name == entry.id
    and is_aircraft(file, flight.aircraft, entry.aircraft)
    and is_airport(file, flight.from, entry.from)
    and is_airport(file, flight.to, entry.to)
    and flight.departs == entry.departs.minute
    and flight.arrives == entry.arrives.minute
    and flight.passengers == entry.passengers
    and is_what_happened(entry, flight.actual)
}

spec fn is_what_happened(entry: FlightEntry, actual: Actual?) -> Bool {
  departed = entry.departed else return actual is none
  on_time = departed.minute + entry.arrives.minute - entry.departs.minute
  actual is some(times)
    and times.departed == departed.minute
    and times.lands == (entry.lands?.minute else on_time)
}

spec fn has_the_airports(file: DayEntry, airports: [Airport]) -> Bool {
  airports.size == file.airports.size
    and every i, entry in file.airports { is_same_airport(entry, airports[i]) }
}

spec fn has_the_aircraft(file: DayEntry, fleet: [Aircraft]) -> Bool {
  fleet.size == file.aircraft.size
    and every a, entry in file.aircraft { is_same_aircraft(file, entry, fleet[a]) }
}

// Two planes share their flights just if they're of one type, or one family lists both types.
spec fn has_the_families(file: DayEntry, fleet: [Aircraft]) -> Bool {
  are_sound_families(file) and every one in fleet {
    every other in fleet {
      (one.family == other.family)
        == (one.kind == other.kind
          or any kinds in file.families { kinds.has(one.kind) and kinds.has(other.kind) })
    }
  }
}

spec fn are_sound_families(file: DayEntry) -> Bool {
  every f, kinds in file.families {
    every k, kind in kinds {
      not is_listed_before(file.families, f, k, kind) and is_sound_type(file, kind)
    }
  }
}

// The file has planes of this type, and they all have their seats.
spec fn is_sound_type(file: DayEntry, kind: Text) -> Bool {
  (any entry in file.aircraft { entry.kind == kind })
    and every entry in file.aircraft { entry.kind != kind or entry.seats is not none }
}

// Says whether a type comes before position k of family f.
spec fn is_listed_before(families: [List<Name>], f: Int, k: Int, kind: Text) -> Bool {
  any g, kinds in families {
    any j, other in kinds { other == kind and (g < f or (g == f and j < k)) }
  }
}

spec fn has_the_flights(file: DayEntry, flights: [Flight]) -> Bool {
  flights.size == file.flights.size
    and every f, entry in file.flights { is_same_flight(file, entry, flights[f]) }
}

spec fn has_the_ferries(file: DayEntry, ferries: [Ferry]) -> Bool {
  ferries.size == file.ferries.size
    and every f, entry in file.ferries { is_same_ferry(file, entry, ferries[f]) }
}

spec fn is_same_ferry(file: DayEntry, entry: FerryEntry, ferry: Ferry) -> Bool {
  is_airport(file, ferry.from, entry.from)
    and is_airport(file, ferry.to, entry.to)
    and ferry.minutes == entry.minutes
    and ferry.earliest == entry.earliest?.minute
}

// A plane is grounded only if one of these entries says so, and then for as long as that says.
spec fn has_its_status(tail: Text, status: Status, groundings: [GroundingEntry]) -> Bool {
  (status is :serviceable or any entry in groundings { entry.aircraft == tail })
    and every entry in groundings {
      if entry.aircraft == tail {
        if entry.until is some(until) {
          status == :grounded_until(until.minute)
        } else {
          status is :grounded_all_day
        }
      }
    }
}

// Which of a plane's lists an appointment belongs in.
spec type Standing = past | binding | later

spec fn standing_of(file: DayEntry, entry: AppointmentEntry) -> Standing {
  if entry.to.minute <= file.now.minute { return :past }
  if entry.from.minute - file.day_ends.minute < 720 { :binding } else { :later }
}

spec fn has_its_appointments(
  file: DayEntry,
  aircraft: Aircraft,
  entries: [AppointmentEntry],
) -> Bool {
  are_the_visits(file, aircraft.tail, :past, aircraft.past_appointments, entries)
    and are_the_visits(file, aircraft.tail, :binding, aircraft.appointments, entries)
    and are_the_visits(file, aircraft.tail, :later, aircraft.later_appointments, entries)
}

// The visits are just those of a plane's entries that have this standing, earliest first.
spec fn are_the_visits(
  file: DayEntry,
  tail: Text,
  standing: Standing,
  visits: [Appointment],
  entries: [AppointmentEntry],
) -> Bool {
  (every entry in entries {
    if entry.aircraft == tail and standing_of(file, entry) == standing {
      any visit in visits { is_same_visit(file, entry, visit) }
    }
  })
    and (every visit in visits {
      any entry in entries {
        entry.aircraft == tail
          and standing_of(file, entry) == standing
          and is_same_visit(file, entry, visit)
      }
    })
    and every i in 1..visits.size { visits[i - 1].from <= visits[i].from }
}

spec fn is_same_visit(file: DayEntry, entry: AppointmentEntry, visit: Appointment) -> Bool {
  is_airport(file, visit.airport, entry.airport)
    and visit.from == entry.from.minute
    and visit.to == entry.to.minute
}

// A plane's schedule has each of its flights once, in flying order, and they connect.
spec fn has_its_schedule(flights: [Flight], a: Int, aircraft: Aircraft) -> Bool {
  (every f, flight in flights {
    if Int(flight.aircraft) == a {
      any id in aircraft.schedule { Int(id) == f }
    }
  })
    and are_flights_of(flights, a, aircraft.schedule)
    and is_in_flying_order(flights, aircraft.schedule)
    and is_connected(flights, aircraft.starts_at, aircraft.schedule)
}

spec fn are_flights_of(flights: [Flight], a: Int, ids: [FlightId]) -> Bool {
  every id in ids {
    flights.get(Int(id)) is some(flight) and Int(flight.aircraft) == a
  }
}

spec fn is_in_flying_order(flights: [Flight], ids: [FlightId]) -> Bool {
  every j, later in ids {
    every i in 0..j { may_precede(flights, ids[i], later) }
  }
}

spec fn may_precede(flights: [Flight], earlier: FlightId, later: FlightId) -> Bool {
  first = flights.get(Int(earlier)) else return false
  second = flights.get(Int(later)) else return false
  earlier != later and match (first.actual, second.actual) {
    (some(one), some(other)) => one.departed <= other.departed
    (some(_), none) => true
    (none, some(_)) => false
    (none, none) => first.departs <= second.departs
  }
}

spec fn is_connected(flights: [Flight], start: AirportId, ids: [FlightId]) -> Bool {
  every i, id in ids {
    flights.get(Int(id)) is some(flight)
      and if i == 0 {
        flight.from == start
      } else {
        flights.get(Int(ids[i - 1]))?.to == flight.from
      }
  }
}

// No flight left 12 hours or more before it was due out.
spec fn has_believable_takeoffs(flights: [Flight]) -> Bool {
  every flight in flights {
    flight.actual is not some(actual) or flight.departs - actual.departed < 720
  }
}

// No plane has been seen away from its maintenance, whether that's over or under way.
spec fn shows_no_missed_work(today: Day) -> Bool {
  every aircraft in today.aircraft {
    every visit in aircraft.past_appointments + aircraft.appointments {
      not was_seen_away(today, aircraft, visit)
    }
  }
}

// Says whether, at some minute of an appointment that's before now, the plane had taken off and was
// still in the air, or had landed at another airport.
spec fn was_seen_away(today: Day, aircraft: Aircraft, visit: Appointment) -> Bool {
  any minute in visit.from..min(visit.to, today.now) {
    latest_flight(today.flights, aircraft.schedule, minute) is some(flight)
      and flight.actual is some(actual)
      and (minute < actual.lands or flight.to != visit.airport)
  }
}

// Returns the last flight of a schedule that had taken off by some minute.
spec fn latest_flight(flights: [Flight], schedule: [FlightId], minute: Int) -> Flight? {
  id = try schedule.last_where(id => {
    flights.get(Int(id))?.actual is some(actual) and actual.departed <= minute
  })

  flights.get(Int(id))
}
