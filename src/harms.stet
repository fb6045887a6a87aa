// What must never happen to passengers, crews and mechanics, in their own terms. Each is proved of
// any plan that passes the check, so a gap in the rules would show up here.
part of rules

pub proof fn no_plane_is_in_two_places(today: Day, plan: Plan, a: Int, earlier: Int, later: Int) {
  require is_safe(today, plan), 0 <= a < plan.routes.size
  require 0 <= earlier < later < plan.routes[a].size

  claim plan.routes[a][earlier].lands <= plan.routes[a][later].departs

  if earlier + 1 < later {
    no_plane_is_in_two_places(today, plan, a, earlier, later - 1)
  }
}

pub proof fn no_plane_is_flying_during_its_maintenance(
  today: Day,
  plan: Plan,
  a: Int,
  visit: Appointment,
  leg: Int,
  minute: Int,
) {
  require is_safe(today, plan), 0 <= a < plan.routes.size, 0 <= leg < plan.routes[a].size
  require today.aircraft[a].appointments.has(visit)
  require today.now <= minute, visit.from <= minute < visit.to

  claim not plan.routes[a][leg].departs <= minute < plan.routes[a][leg].lands
}

pub proof fn no_broken_plane_takes_off(today: Day, plan: Plan, a: Int, leg: Leg) {
  require is_safe(today, plan), 0 <= a < plan.routes.size, plan.routes[a].has(leg)
  require today.flights[leg.flight].actual is none

  claim today.aircraft[a].status is not :grounded_all_day
  claim if today.aircraft[a].status is :grounded_until(repaired) { leg.departs >= repaired }
}

pub proof fn no_flight_in_the_air_is_canceled(today: Day, plan: Plan, id: FlightId) {
  require is_safe(today, plan), Int(id) < today.flights.size
  require today.flights[id].actual is not none

  claim every trip in plan.canceled { not trip.has(id) }

  no_passenger_is_forgotten(today, plan, id)
}

pub proof fn no_passenger_is_forgotten(today: Day, plan: Plan, id: FlightId) {
  require is_safe(today, plan), Int(id) < today.flights.size

  claim (any trip in plan.canceled { trip.has(id) }) != (any route in plan.routes {
    any leg in route { leg.flight == id }
  })

  prove times_flown(plan, Int(id)) + times_canceled(plan, Int(id)) == 1
  prove (times_canceled(plan, Int(id)) > 0) == any trip in plan.canceled { trip.has(id) }
}
