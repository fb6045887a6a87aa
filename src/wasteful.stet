// What it means for a plan to be wasteful, over every way to time a plane's day. The steps that
// show that `find` misses no such plan are in proofs/wasteful.stet.
part of waste

// A plan is wasteful if this holds for one of its ferries and one of its canceled flights.
spec fn is_replaceable(today: Day, a: Int, route: [Leg], ferry: Int, flight: FlightId) -> Bool {
  aircraft = today.aircraft.get(a) else return false
  any other: List<Leg> {
    takes_the_place(today, a, route, ferry, flight, other)
      and keeps_the_rules(today, aircraft, other)
  }
}

// Says whether `other` is the route with the flight in the ferry's place, timed in any way, and
// scores no more than the route and the flight's cancellation do.
spec fn takes_the_place(
  today: Day,
  a: Int,
  route: [Leg],
  ferry: Int,
  flight: FlightId,
  other: [Leg],
) -> Bool {
  0 <= ferry < route.size
    and other.size == route.size
    and other[ferry].service == :flight(flight)
    and airports_of(today, other[ferry]) == airports_of(today, route[ferry])
    and not has_left(today, other[ferry])
    and (every i in 0..route.size { i == ferry or is_retimed(today, route[i], other[i]) })
    and route_score(today, a, other)
      <= route_score(today, a, route) + Measure.score.of_canceling(today, flight)
}

spec fn is_retimed(today: Day, leg: Leg, other: Leg) -> Bool {
  leg.service == other.service and (leg == other or not has_left(today, leg))
}

spec fn route_score(today: Day, a: Int, route: [Leg]) -> Int {
  route.sum(leg => leg_score(today, a, leg))
}

spec fn leg_score(today: Day, a: Int, leg: Leg) -> Int {
  Measure.score.of_leg(today, a, leg) + empty_score(today, leg)
}

// This is what the check asks of one route.
spec fn keeps_the_rules(today: Day, aircraft: Aircraft, route: [Leg]) -> Bool {
  (every i, leg in route {
    leg.departs < leg.lands
      and (i == 0 or route[i - 1].lands <= leg.departs)
      and (has_left(today, leg)
        or (can_go(today, leg, first_takeoff(today, aircraft))
          and suits(today, aircraft, leg.service)
          and (i == 0 or route[i - 1].lands + aircraft.turnaround <= leg.departs)))
  })
    and every visit in aircraft.appointments {
      any stay in 0..=route.size {
        is_there(today, aircraft, route, stay, visit)
          and (stay == route.size or route[stay].departs >= visit.to)
      }
    }
}

spec fn first_takeoff(today: Day, aircraft: Aircraft) -> Int {
  if aircraft.status is :grounded_until(minute) { max(minute, today.now) } else { today.now }
}

spec fn can_go(today: Day, leg: Leg, ready: Int) -> Bool {
  (from, to) = airports_of(today, leg) else return false
  Int(from) < today.airports.size and Int(to) < today.airports.size and match leg.service {
    :flight(id) => timing.can_leave(today, today.flights[id], ready, today.ends, leg.departs)
      and leg.lands - leg.departs == today.flights[id].arrives - today.flights[id].departs
    :ferry(id) => timing.can_ferry(today, today.ferries[id], ready, today.ends, leg.departs)
      and leg.lands - leg.departs == today.ferries[id].minutes
  }
}

spec fn suits(today: Day, aircraft: Aircraft, service: Service) -> Bool {
  if aircraft.status is :grounded_all_day { return false }
  :flight(id) = service else return true
  flight = today.flights.get(Int(id)) else return false
  owner = today.aircraft.get(Int(flight.aircraft)) else return false
  owner.family == aircraft.family
    and (aircraft.seats is not some(seats) or flight.passengers <= seats)
}

// Says whether the stay after that many legs begins in time for an appointment, at its airport.
spec fn is_there(
  today: Day,
  aircraft: Aircraft,
  route: [Leg],
  stay: Int,
  visit: Appointment,
) -> Bool {
  if stay == 0 { return aircraft.starts_at == visit.airport }
  leg = route.get(stay - 1) else return false
  airports_of(today, leg) is some((_, to))
    and to == visit.airport
    and leg.lands <= max(visit.from, today.now)
}

spec fn airports_of(today: Day, leg: Leg) -> (AirportId, AirportId)? {
  match leg.service {
    :flight(id) => today.flights.get(Int(id)).map(flight => (flight.from, flight.to))
    :ferry(id) => today.ferries.get(Int(id)).map(ferry => (ferry.from, ferry.to))
  }
}

spec fn has_left(today: Day, leg: Leg) -> Bool {
  leg.service is :flight(id) and today.flights.get(Int(id))?.actual is not none
}

// `find` misses no waste that the check itself would allow. `other` is the plan with the canceled
// flight in the place of one of aircraft a's ferries. Its other routes are left free, and their
// scores aren't counted, since they needn't change.
pub proof fn no_waste_goes_unnoticed(
  today: Day,
  plan: Plan,
  other: Plan,
  a: Int,
  ferry: Int,
  flight: FlightId,
) {
  require find(today, plan) is none, rules.is_safe(today, other)
  require 0 <= a < plan.routes.size, a < other.routes.size, 0 <= ferry < plan.routes[a].size
  require any trip in plan.canceled { trip.has(flight) }
  require plan.routes[a][ferry].service is :ferry(_)

  claim not takes_the_place(today, a, plan.routes[a], ferry, flight, other.routes[a])

  passed_the_check(today, other, a)
}
