// Works out when an aircraft can leave.
import ./clock { Curfew, Minute }
import ./day { Aircraft, AircraftId, AirportId, Day, Ferry, Flight }

// Where an aircraft's departed flights leave it.
pub data Start {
  airport: AirportId,
  free: Minute,   // When it's on the ground there, and no earlier than now.
  ready: Minute,  // When it has been turned around and repaired.
}

pub fn start_of(today: Day, id: AircraftId) -> Start {
  aircraft = today.aircraft[id]
  var start = Start { airport: aircraft.starts_at, free: today.now, ready: today.now }
  for flight in aircraft.schedule {
    actual = flight.actual else break
    start = Start {
      airport: flight.to,
      free: max(today.now, actual.lands),
      ready: max(today.now, actual.lands + aircraft.turnaround),
    }
  }

  repaired = match aircraft.status {
    :serviceable => today.now
    :grounded_until(minute) => minute
    :grounded_all_day => today.ends  // Nothing that leaves then can land in time.
  }

  Start { ..start, ready: max(start.ready, repaired) }
}

// A stay on the ground, partway through an aircraft's day.
pub data Stay {
  airport: AirportId,
  ready: Minute,
  attended: Int,  // How many of the aircraft's appointments are behind it.
}

// The aircraft may go before its next appointment, or wait for any that are at this airport. For
// each choice, this passes `visit` when it's ready, when it has to have landed, and how many
// appointments it has then attended.
pub inline fn each_window(
  today: Day,
  aircraft: Aircraft,
  stay: Stay,
  visit: fn(Minute, Minute, Int),
) {
  var ready = stay.ready
  for attended in stay.attended..=aircraft.appointments.size {
    next = aircraft.appointments.get(attended)
    visit(ready, if next is some(work) { min(work.from, today.ends) } else { today.ends }, attended)
    if next is not some(work) or work.airport != stay.airport { break }
    ready = max(ready, work.to)
  }
}

// Returns the first minute, from `ready` and its scheduled time on, at which a flight can take off
// and land outside the curfews. Returns none if it couldn't land by the deadline.
pub fn earliest_departure(today: Day, flight: Flight, ready: Minute, deadline: Minute) -> Minute? {
  claim if result is some(minute) { can_leave(today, flight, ready, deadline, minute) }
  claim every minute: Int {
    if can_leave(today, flight, ready, deadline, minute) {
      result is some(first) and first <= minute
    }
  }

  first_slot(today, flight.from, flight.to, flight.duration(), max(ready, flight.departs), deadline)
}

// The same for a ferry, from its route's earliest takeoff on.
pub fn earliest_ferry(today: Day, ferry: Ferry, ready: Minute, deadline: Minute) -> Minute? {
  claim if result is some(minute) { can_ferry(today, ferry, ready, deadline, minute) }
  claim every minute: Int {
    if can_ferry(today, ferry, ready, deadline, minute) {
      result is some(first) and first <= minute
    }
  }

  first_slot(
    today,
    ferry.from,
    ferry.to,
    ferry.minutes,
    max(ready, ferry.earliest else ready),
    deadline,
  )
}

inline fn first_slot(
  today: Day,
  from: AirportId,
  to: AirportId,
  duration: Int,
  ready: Minute,
  deadline: Minute,
) -> Minute? {
  claim if result is some(minute) {
    ready <= minute <= deadline - duration and are_open(today, from, minute, to, minute + duration)
  }

  claim every minute in ready..=deadline - duration {
    if are_open(today, from, minute, to, minute + duration) {
      result is some(first) and first <= minute
    }
  }

  var departs = ready
  while departs + duration <= deadline {
    wait = max(
      longest_wait(today.airports[from].curfews, departs),
      longest_wait(today.airports[to].curfews, departs + duration),
    )
    if wait == 0 { return departs }
    departs += wait
  }

  none
}

fn longest_wait(curfews: [Curfew], minute: Minute) -> Int {
  claim result >= 0
  claim (result == 0) == every curfew in curfews { not is_in_force(curfew, minute) }
  claim every later in minute..minute + result {
    any curfew in curfews { is_in_force(curfew, later) }
  }

  var wait = 0
  for curfew in curfews { wait = max(wait, curfew.wait(minute)) }
  wait
}

pub spec fn can_leave(today: Day, flight: Flight, ready: Int, deadline: Int, minute: Int) -> Bool {
  lands = minute + flight.arrives - flight.departs
  minute >= ready
    and minute >= flight.departs
    and lands <= deadline
    and are_open(today, flight.from, minute, flight.to, lands)
}

pub spec fn can_ferry(today: Day, ferry: Ferry, ready: Int, deadline: Int, minute: Int) -> Bool {
  minute >= ready
    and (ferry.earliest is not some(earliest) or minute >= earliest)
    and minute + ferry.minutes <= deadline
    and are_open(today, ferry.from, minute, ferry.to, minute + ferry.minutes)
}

spec fn are_open(today: Day, from: AirportId, departs: Int, to: AirportId, lands: Int) -> Bool {
  (every curfew in today.airports[from].curfews { not is_in_force(curfew, departs) })
    and every curfew in today.airports[to].curfews { not is_in_force(curfew, lands) }
}

spec fn is_in_force(curfew: Curfew, minute: Int) -> Bool {
  time = minute.floor_mod(1440)
  if curfew.from <= curfew.to {
    curfew.from <= time < curfew.to
  } else {
    not curfew.to <= time < curfew.from
  }
}
