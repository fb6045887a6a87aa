// Finds a flight that a plan cancels, and could have flown in place of one of its ferries.
import ./clock { Minute }
import ./day { Aircraft, AircraftId, AirportId, Appointment, Day, FlightId }
import ./measures { Measure, empty_score }
import ./plan { Cost, Leg, Plan, Service }
import ./rules { attends, has_departed, is_fit_to_fly, position }
import ./timing

part wasteful, proofs/wasteful

// The ferry is at that position in the aircraft's route.
pub data Waste { aircraft: AircraftId, ferry: Int, flight: FlightId }

// Returns none unless the plan is wasteful.
pub fn find(today: Day, plan: Plan) -> Waste? {
  claim if result is none {
    every a, route in plan.routes {
      every ferry, leg in route {
        every trip in plan.canceled {
          every flight in trip {
            leg.service is not :ferry(_) or not is_replaceable(today, a, route, ferry, flight)
          }
        }
      }
    }
  }

  for a, route in plan.routes {
    for ferry, leg in route {
      if leg.service is not :ferry(_) { continue }
      for trip in plan.canceled {
        for flight in trip {
          if could_replace(today, AircraftId(a), route, ferry, flight) {
            return Waste { aircraft: AircraftId(a), ferry, flight }
          }
        }
      }
    }
  }

  none
}

fn could_replace(today: Day, id: AircraftId, route: [Leg], ferry: Int, flight: FlightId) -> Bool {
  claim if is_replaceable(today, Int(id), route, ferry, flight) { result }

  canceled = today.flights[flight]
  if canceled.from != route[ferry].from(today) or canceled.to != route[ferry].to(today) {
    return false
  }

  var changed = copy route
  changed[ferry].service = :flight(flight)

  aircraft = today.aircraft[id]
  timed = retimed(today, aircraft, changed) else return false
  prove every other: List<Leg> {
    if is_timing_of(today, aircraft, changed, other) {
      route_score(today, Int(id), timed) <= route_score(today, Int(id), other)
        and every leg in timed { has_left(today, leg) or suits(today, aircraft, leg.service) }
    }
  } by {
    sooner_is_no_worse(today, Int(id), aircraft, timed, other)
  }

  timed.all(leg => is_fit_to_fly(today, aircraft, leg))
    and score(today, id, timed)
      <= score(today, id, route) + Cost.of_canceling(today, canceled).score
}

fn score(today: Day, id: AircraftId, route: [Leg]) -> Int {
  claim result == route_score(today, Int(id), route)

  var total = 0
  for i, leg in route {
    invariant total == route_score(today, Int(id), route[..i])

    if has_departed(today, leg) { continue }
    total += match leg.service {
      :flight(flight) => Cost.of_flying(today, today.flights[flight], id, leg.departs).score
      :ferry(_) => Cost.of_ferrying(today, leg.lands - leg.departs).score
    }
  }

  total
}

// Returns the route with each leg as early as the rules allow, which also scores the least. Returns
// none if no timing keeps the aircraft's appointments, or ends in time.
fn retimed(today: Day, aircraft: Aircraft, route: [Leg]) -> List<Leg>? {
  claim if result is some(timed) {
    every leg in timed {
      has_left(today, leg) or can_go(today, leg, first_takeoff(today, aircraft))
    }
  }

  claim every other: List<Leg> {
    if is_timing_of(today, aircraft, route, other) {
      result is some(timed) and is_no_later(today, timed, other)
    }
  }

  repaired = if aircraft.status is :grounded_until(minute) { minute } else { today.now }
  var floors = List.filled(route.size, max(today.now, repaired))
  loop {
    invariant floors.size == route.size
    invariant every floor in floors { floor >= first_takeoff(today, aircraft) }
    invariant every other: List<Leg> {
      if is_timing_of(today, aircraft, route, other) { is_above(today, floors, other) }
    }

    timed = try flown_from(today, aircraft, route, floors)
    missed = aircraft.appointments.first_where(visit => not attends(today, aircraft, timed, visit))
      else return timed

    // Whichever stay the work is done in, the leg after the last one that would do has to wait.
    stay = try last_stay_for(today, aircraft, timed, missed)
    floors[stay] = max(floors[stay], missed.to)
  }
}

// Returns how many legs come before the last stay that begins in time for an appointment, and could
// be made longer.
fn last_stay_for(today: Day, aircraft: Aircraft, route: [Leg], visit: Appointment) -> Int? {
  claim if result is some(stay) { 0 <= stay < route.size and not has_left(today, route[stay]) }
  claim every other in 0..route.size {
    if is_there(today, aircraft, route, other, visit) and not has_left(today, route[other]) {
      result is some(stay) and other <= stay
    }
  }

  for stay in reverse 0..route.size {
    if has_departed(today, route[stay]) { continue }
    is_in_time = stay == 0 or route[stay - 1].lands <= max(visit.from, today.now)
    if is_in_time and position(today, aircraft, route, stay) == visit.airport { return stay }
  }

  none
}

// Returns the route with each leg that hasn't departed as early as it can be, from its floor on.
fn flown_from(today: Day, aircraft: Aircraft, route: [Leg], floors: [Minute]) -> List<Leg>? {
  require floors.size == route.size
  claim if result is some(timed) {
    timed.size == route.size and every i, leg in timed {
      is_retimed(today, route[i], leg) and (has_left(today, leg) or can_go(today, leg, floors[i]))
    }
  }

  claim every other: List<Leg> {
    if is_timing_of(today, aircraft, route, other) and is_above(today, floors, other) {
      result is some(timed) and is_no_later(today, timed, other)
    }
  }

  var timed = List<Leg>()
  for i, leg in route {
    invariant every other: List<Leg> {
      if is_timing_of(today, aircraft, route, other) and is_above(today, floors, other) {
        every j in 0..i {
          timed[j].departs <= other[j].departs and timed[j].lands <= other[j].lands
        }
      }
    }

    ready = if i == 0 {
      floors[i]
    } else {
      max(floors[i], timed[i - 1].lands + aircraft.turnaround)
    }

    timed.push(
      if has_departed(today, leg) { leg } else { try earliest_leg(today, leg.service, ready) }
    )
  }

  timed
}

fn earliest_leg(today: Day, service: Service, ready: Minute) -> Leg? {
  claim if result is some(leg) { leg.service == service and can_go(today, leg, ready) }
  claim every other: Leg {
    if other.service == service and can_go(today, other, ready) {
      result is some(leg) and leg.departs <= other.departs and leg.lands <= other.lands
    }
  }

  match service {
    :flight(id) => {
      departs = try timing.earliest_departure(today, today.flights[id], ready, today.ends)
      Leg { service, departs, lands: departs + today.flights[id].duration() }
    }
    :ferry(id) => {
      departs = try timing.earliest_ferry(today, today.ferries[id], ready, today.ends)
      Leg { service, departs, lands: departs + today.ferries[id].minutes }
    }
  }
}
