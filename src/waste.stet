// Finds a flight that a plan cancels, and could have flown in place of one of its ferries.
import ./clock { Minute }
import ./day { Aircraft, AircraftId, Appointment, Day, FlightId }
import ./plan { Cost, Leg, Plan, Service }
import ./rules { attends, has_departed, is_fit_to_fly, position }
import ./timing

// The ferry is at that position in the aircraft's route.
pub data Waste { aircraft: AircraftId, ferry: Int, flight: FlightId }

// Returns none unless the plan is wasteful.
pub fn find(today: Day, plan: Plan) -> Waste? {
  for a, route in plan.routes {
    for ferry, leg in route {
      if leg.service is not :ferry(_) { continue }
      for trip in plan.canceled {
        for flight in trip {
          if could_replace(today, AircraftId(a), route, ferry, flight) {
            return Waste { aircraft: AircraftId(a), ferry, flight }
          }
        }
      }
    }
  }

  none
}

fn could_replace(today: Day, id: AircraftId, route: [Leg], ferry: Int, flight: FlightId) -> Bool {
  canceled = today.flights[flight]
  if canceled.from != route[ferry].from(today) or canceled.to != route[ferry].to(today) {
    return false
  }

  var changed = copy route
  changed[ferry].service = :flight(flight)
  timed = retimed(today, today.aircraft[id], changed) else return false
  timed.all(leg => is_fit_to_fly(today, today.aircraft[id], leg))
    and score(today, id, timed)
      <= score(today, id, route) + Cost.of_canceling(today, canceled).score
}

fn score(today: Day, id: AircraftId, route: [Leg]) -> Int {
  var total = 0
  for leg in route {
    if has_departed(today, leg) { continue }
    total += match leg.service {
      :flight(flight) => Cost.of_flying(today, today.flights[flight], id, leg.departs).score
      :ferry(_) => Cost.of_ferrying(today, leg.lands - leg.departs).score
    }
  }

  total
}

// Returns the route with each leg as early as the rules allow, which also scores the least. Returns
// none if no timing keeps the aircraft's appointments, or ends in time.
fn retimed(today: Day, aircraft: Aircraft, route: [Leg]) -> List<Leg>? {
  repaired = if aircraft.status is :grounded_until(minute) { minute } else { today.now }
  var floors = List.filled(route.size, max(today.now, repaired))
  loop {
    timed = try flown_from(today, aircraft, route, floors)
    missed = aircraft.appointments.first_where(visit => not attends(today, aircraft, timed, visit))
      else return timed

    // Whichever stay the work is done in, the leg after the last one that would do has to wait.
    stay = try last_stay_for(today, aircraft, timed, missed)
    floors[stay] = missed.to
  }
}

// Returns how many legs come before the last stay that begins in time for an appointment, and could
// be made longer.
fn last_stay_for(today: Day, aircraft: Aircraft, route: [Leg], visit: Appointment) -> Int? {
  for stay in reverse 0..route.size {
    if has_departed(today, route[stay]) { break }
    is_in_time = stay == 0 or route[stay - 1].lands <= max(visit.from, today.now)
    if is_in_time and position(today, aircraft, route, stay) == visit.airport { return stay }
  }

  none
}

// Returns the route with each leg that hasn't departed as early as it can be, from its floor on.
fn flown_from(today: Day, aircraft: Aircraft, route: [Leg], floors: [Minute]) -> List<Leg>? {
  var timed = List<Leg>()
  for i, leg in route {
    ready = if i == 0 {
      floors[i]
    } else {
      max(floors[i], timed[i - 1].lands + aircraft.turnaround)
    }

    timed.push(
      if has_departed(today, leg) { leg } else { try earliest_leg(today, leg.service, ready) }
    )
  }

  timed
}

fn earliest_leg(today: Day, service: Service, ready: Minute) -> Leg? {
  match service {
    :flight(id) => {
      departs = try timing.earliest_departure(today, today.flights[id], ready, today.ends)
      Leg { service, departs, lands: departs + today.flights[id].duration() }
    }
    :ferry(id) => {
      departs = try timing.earliest_ferry(today, today.ferries[id], ready, today.ends)
      Leg { service, departs, lands: departs + today.ferries[id].minutes }
    }
  }
}
