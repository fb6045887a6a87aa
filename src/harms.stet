// What must never happen to passengers, crews and mechanics, in their own terms. Each is proved of
// any plan that passes the check, so a gap in the rules would show up here.
//
// A statement is its `require` and `claim` lines. A call after those only tells the prover where to
// look, in this file or in proofs/harms.stet.
part of rules

// The claims below read a leg through the same helpers as the check, so this says what those give.
pub proof fn no_leg_is_misread(today: Day, leg: Leg) {
  claim if leg.service is :flight(id) and today.flights.get(Int(id)) is some(flight) {
    leg.from(today) == flight.from
      and leg.to(today) == flight.to
      and has_departed(today, leg) == (flight.actual is not none)
  }

  claim if leg.service is :ferry(id) and today.ferries.get(Int(id)) is some(ferry) {
    leg.from(today) == ferry.from and leg.to(today) == ferry.to and not has_departed(today, leg)
  }
}

pub proof fn no_passenger_is_forgotten(today: Day, plan: Plan, id: FlightId) {
  require is_safe(today, plan), Int(id) < today.flights.size

  claim (any trip in plan.canceled { trip.has(id) }) != (any route in plan.routes {
    any leg in route { leg.service == :flight(id) }
  })

  counted_once(today, plan, id)
}

pub proof fn no_flight_is_flown_twice(
  today: Day,
  plan: Plan,
  id: FlightId,
  a: Int,
  i: Int,
  b: Int,
  j: Int,
) {
  require is_safe(today, plan), 0 <= a < plan.routes.size, 0 <= b < plan.routes.size
  require 0 <= i < plan.routes[a].size, 0 <= j < plan.routes[b].size
  require plan.routes[a][i].service == :flight(id), plan.routes[b][j].service == :flight(id)

  claim a == b and i == j

  flown_in_one_place(today, plan, id, a, i, b, j)
}

pub proof fn no_round_trip_is_broken(today: Day, plan: Plan, trip: List<FlightId>) {
  require is_safe(today, plan), plan.canceled.has(trip), trip.size > 1

  claim today.flights[trip[trip.size - 1]].to == today.flights[trip[0]].from
  claim every i in 1..trip.size { today.flights[trip[i - 1]].to == today.flights[trip[i]].from }
}

pub proof fn no_canceled_trip_mixes_families(today: Day, plan: Plan, trip: List<FlightId>, i: Int) {
  require is_safe(today, plan), plan.canceled.has(trip), trip.size > 1, 0 <= i < trip.size

  claim today.aircraft[today.flights[trip[i]].aircraft].family
    == today.aircraft[today.flights[trip[0]].aircraft].family

  family_carries_on(today, plan, trip, i)
}

// This is what the report's "No other flight changes" rests on.
pub proof fn no_flight_changes_unannounced(today: Day, plan: Plan, id: FlightId) {
  require is_safe(today, plan), Int(id) < today.flights.size
  require today.flights[id].actual is none
  require every change in plan.changes(today) { change.flight != id }

  spec flight = today.flights[id]
  claim any leg in plan.routes[Int(flight.aircraft)] {
    leg.service == :flight(id) and leg.departs == flight.departs and leg.lands == flight.arrives
  }

  no_passenger_is_forgotten(today, plan, id)
}

pub proof fn no_flight_in_the_air_is_canceled(today: Day, plan: Plan, id: FlightId) {
  require is_safe(today, plan), Int(id) < today.flights.size
  require today.flights[id].actual is not none

  claim every trip in plan.canceled { not trip.has(id) }

  no_passenger_is_forgotten(today, plan, id)
}

pub proof fn no_departed_flight_is_changed(today: Day, plan: Plan, id: FlightId, a: Int, i: Int) {
  require is_safe(today, plan), 0 <= a < plan.routes.size, 0 <= i < plan.routes[a].size
  require plan.routes[a][i].service == :flight(id)

  spec leg = plan.routes[a][i]
  spec flight = today.flights[id]
  claim if flight.actual is some(actual) {
    Int(flight.aircraft) == a and leg.departs == actual.departed and leg.lands == actual.lands
  }

  departed_leg_is_the_only_one(today, plan, id, a, i)
}

pub proof fn no_plane_leaves_from_where_it_is_not(today: Day, plan: Plan, a: Int) {
  require is_safe(today, plan), 0 <= a < plan.routes.size

  spec route = plan.routes[a]
  claim if route.size > 0 { route[0].from(today) == today.aircraft[a].starts_at }
  claim every i in 1..route.size { route[i].from(today) == route[i - 1].to(today) }
}

pub proof fn no_plane_is_in_two_places(today: Day, plan: Plan, a: Int, earlier: Int, later: Int) {
  require is_safe(today, plan), 0 <= a < plan.routes.size
  require 0 <= earlier < later < plan.routes[a].size

  claim plan.routes[a][earlier].lands <= plan.routes[a][later].departs

  legs_are_in_order(today, plan, a, earlier, later)
}

pub proof fn no_turnaround_is_cut_short(today: Day, plan: Plan, a: Int, earlier: Int, later: Int) {
  require is_safe(today, plan), 0 <= a < plan.routes.size
  require 0 <= earlier < later < plan.routes[a].size
  require not has_departed(today, plan.routes[a][later])

  claim plan.routes[a][later].departs - plan.routes[a][earlier].lands
    >= today.aircraft[a].turnaround
}

pub proof fn no_plane_uses_a_closed_airport(today: Day, plan: Plan, a: Int, leg: Leg, day: Int) {
  require is_safe(today, plan), 0 <= a < plan.routes.size, plan.routes[a].has(leg)
  require not has_departed(today, leg)

  claim every curfew in today.airports[leg.from(today)].curfews {
    not is_during(curfew, day, leg.departs)
  }

  claim every curfew in today.airports[leg.to(today)].curfews {
    not is_during(curfew, day, leg.lands)
  }
}

// Says whether a minute falls in the closure that begins on one day, where today is day 0.
spec fn is_during(curfew: Curfew, day: Int, minute: Int) -> Bool {
  reopens_on = if curfew.to < curfew.from { day + 1 } else { day }
  day * 1440 + curfew.from <= minute < reopens_on * 1440 + curfew.to
}

pub proof fn no_broken_plane_takes_off(today: Day, plan: Plan, a: Int, leg: Leg) {
  require is_safe(today, plan), 0 <= a < plan.routes.size, plan.routes[a].has(leg)
  require not has_departed(today, leg)

  claim today.aircraft[a].status is not :grounded_all_day
  claim if today.aircraft[a].status is :grounded_until(repaired) { leg.departs >= repaired }
}

pub proof fn no_passenger_is_left_at_the_gate(
  today: Day,
  plan: Plan,
  a: Int,
  leg: Leg,
  id: FlightId,
) {
  require is_safe(today, plan), 0 <= a < plan.routes.size, plan.routes[a].has(leg)
  require leg.service == :flight(id), today.flights[id].actual is none

  spec flight = today.flights[id]
  claim leg.departs >= flight.departs
  claim if today.aircraft[a].seats is some(seats) { flight.passengers <= seats }
}

pub proof fn no_crew_is_given_a_flight_that_it_cannot_fly(
  today: Day,
  plan: Plan,
  a: Int,
  leg: Leg,
  id: FlightId,
) {
  require is_safe(today, plan), 0 <= a < plan.routes.size, plan.routes[a].has(leg)
  require leg.service == :flight(id), today.flights[id].actual is none

  spec flight = today.flights[id]
  claim today.aircraft[a].family == today.aircraft[flight.aircraft].family
  claim today.now <= leg.departs and leg.lands <= today.ends
  claim leg.lands - flight.arrives == leg.departs - flight.departs
}

pub proof fn no_crew_is_given_a_ferry_that_it_cannot_fly(today: Day, plan: Plan, a: Int, leg: Leg) {
  require is_safe(today, plan), 0 <= a < plan.routes.size, plan.routes[a].has(leg)
  require leg.service is :ferry(_)

  claim any ferry in today.ferries {
    ferry.from == leg.from(today)
      and ferry.to == leg.to(today)
      and leg.lands == leg.departs + ferry.minutes
      and leg.departs >= (ferry.earliest else today.now)
  }

  claim today.now <= leg.departs and leg.lands <= today.ends
}

pub proof fn no_plane_is_flying_during_its_maintenance(
  today: Day,
  plan: Plan,
  a: Int,
  visit: Appointment,
  leg: Int,
  minute: Int,
) {
  require is_safe(today, plan), 0 <= a < plan.routes.size, 0 <= leg < plan.routes[a].size
  require today.aircraft[a].appointments.has(visit)
  require today.now <= minute, visit.from <= minute < visit.to

  claim not plan.routes[a][leg].departs <= minute < plan.routes[a][leg].lands
}

pub proof fn no_mechanic_waits_at_an_empty_hangar(
  today: Day,
  plan: Plan,
  a: Int,
  visit: Appointment,
  minute: Int,
) {
  require is_safe(today, plan), 0 <= a < plan.routes.size
  require today.aircraft[a].appointments.has(visit)
  require today.now <= minute, visit.from <= minute < visit.to

  claim whereabouts(today, plan, a, minute) == visit.airport

  attended_between_ordered_legs(today, plan, a, visit)
}

// Returns the airport where an aircraft is on the ground at some minute, or none if it's flying.
spec fn whereabouts(today: Day, plan: Plan, a: Int, minute: Int) -> AirportId? {
  latest =
    plan.routes[a].last_where(leg => leg.departs <= minute) else return today.aircraft[a].starts_at

  if minute < latest.lands { none } else { latest.to(today) }
}

pub proof fn no_airport_is_short_of_planes_tomorrow(today: Day, plan: Plan, stand: Stand) {
  require is_safe(today, plan), shortages(today, plan).is_empty()

  claim missing_at(today, plan, stand) <= 0

  no_shortage_goes_unnamed(today, plan, stand)
}

pub proof fn no_shortage_goes_unnamed(today: Day, plan: Plan, stand: Stand) {
  require is_safe(today, plan)

  claim if missing_at(today, plan, stand) > 0 {
    any shortage in shortages(today, plan) { shortage.stand() == stand }
  }

  counted_as_they_stand(today, plan, stand)
}

pub proof fn no_shortage_is_misstated(today: Day, plan: Plan, i: Int) {
  require is_safe(today, plan), 0 <= i < shortages(today, plan).size

  spec named = shortages(today, plan)
  claim named[i].planes == missing_at(today, plan, named[i].stand()) and named[i].planes > 0
  claim every j in 0..i { named[j].stand() != named[i].stand() }

  counted_as_they_stand(today, plan, named[i].stand())
}

// Returns how many fewer planes a plan leaves at a stand than the schedule would have.
pub spec fn missing_at(today: Day, plan: Plan, stand: Stand) -> Int {
  needed = today.aircraft.map(aircraft => stand_after(today, aircraft, aircraft.schedule))
  left = range_list(0, today.aircraft.size)
    .map(a => stand_after_route(today, today.aircraft[a], plan.routes[a]))
  needed.count(other => other == stand) - left.count(other => other == stand)
}

// Returns an aircraft's type, and where it ends up after these flights.
spec fn stand_after(today: Day, aircraft: Aircraft, flights: [FlightId]) -> Stand {
  (
    aircraft.kind,
    if flights.last() is some(id) { today.flights[id].to } else { aircraft.starts_at },
  )
}

// The same, for a route that may have ferries.
spec fn stand_after_route(today: Day, aircraft: Aircraft, route: [Leg]) -> Stand {
  (aircraft.kind, if route.last() is some(leg) { leg.to(today) } else { aircraft.starts_at })
}

// Only a broken plane is ever missing, so a working one isn't parked where it's of no use.
pub proof fn no_more_are_lacking_than_are_left_standing(today: Day, plan: Plan, kind: Str) {
  require is_safe(today, plan)

  spec named = shortages(today, plan)
  spec fleet = range_list(0, today.aircraft.size)
  claim named.sum(shortage => if shortage.kind == kind { shortage.planes } else { 0 })
    <= fleet.count(a => today.aircraft[a].kind == kind and stays_grounded(today, plan, a))

  shortages_fit_the_vacancies(today, plan, kind)
}

// The plane is grounded, and has no ferry, and no flight that's still to leave.
spec fn stays_grounded(today: Day, plan: Plan, a: Int) -> Bool {
  today.aircraft[a].status is not :serviceable and every leg in plan.routes[a] {
    leg.service is :flight(id) and today.flights.get(Int(id))?.actual is not none
  }
}
