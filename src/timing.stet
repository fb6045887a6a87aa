// Works out when an aircraft can leave.
import ./clock { Curfew, Minute }
import ./day { AircraftId, AirportId, Day, Flight }

// Where an aircraft's departed flights leave it.
pub data Start {
  airport: AirportId,
  free: Minute,   // When it's on the ground there, and no earlier than now.
  ready: Minute,  // When it has been turned around and repaired.
}

pub fn start_of(today: Day, id: AircraftId) -> Start {
  aircraft = today.aircraft[id]
  var start = Start { airport: aircraft.starts_at, free: today.now, ready: today.now }
  for flight in aircraft.schedule {
    actual = flight.actual else break
    start = Start {
      airport: flight.to,
      free: max(today.now, actual.lands),
      ready: max(today.now, actual.lands + aircraft.turnaround),
    }
  }

  repaired = match aircraft.status {
    :serviceable => today.now
    :grounded_until(minute) => minute
    :grounded_all_day => today.ends  // Nothing that leaves then can land in time.
  }

  Start { ..start, ready: max(start.ready, repaired) }
}

// Returns the first minute, from `ready` and its scheduled time on, at which a flight can take off
// and land outside the curfews. Returns none if it couldn't land by the deadline.
pub fn earliest_departure(today: Day, flight: Flight, ready: Minute, deadline: Minute) -> Minute? {
  claim if result is some(minute) { can_leave(today, flight, ready, deadline, minute) }
  claim every minute: Int {
    if can_leave(today, flight, ready, deadline, minute) {
      result is some(first) and first <= minute
    }
  }

  var departs = max(ready, flight.departs)
  while departs + flight.duration() <= deadline {
    wait = max(
      longest_wait(today.airports[flight.from].curfews, departs),
      longest_wait(today.airports[flight.to].curfews, departs + flight.duration()),
    )
    if wait == 0 { return departs }
    departs += wait
  }

  none
}

fn longest_wait(curfews: [Curfew], minute: Minute) -> Int {
  claim result >= 0
  claim (result == 0) == every curfew in curfews { not is_in_force(curfew, minute) }
  claim every later in minute..minute + result {
    any curfew in curfews { is_in_force(curfew, later) }
  }

  var wait = 0
  for curfew in curfews { wait = max(wait, curfew.wait(minute)) }
  wait
}

spec fn can_leave(today: Day, flight: Flight, ready: Int, deadline: Int, minute: Int) -> Bool {
  lands = minute + flight.arrives - flight.departs
  minute >= ready
    and minute >= flight.departs
    and lands <= deadline
    and every curfew in today.airports[flight.from].curfews { not is_in_force(curfew, minute) }
    and every curfew in today.airports[flight.to].curfews { not is_in_force(curfew, lands) }
}

spec fn is_in_force(curfew: Curfew, minute: Int) -> Bool {
  time = minute.floor_mod(1440)
  if curfew.from <= curfew.to {
    curfew.from <= time < curfew.to
  } else {
    not curfew.to <= time < curfew.from
  }
}
