// The steps that the prover needs for the statements in harms.stet.
part of rules

proof fn counted_once(today: Day, plan: Plan, id: FlightId) {
  require is_safe(today, plan), Int(id) < today.flights.size

  claim times_flown(plan, Int(id)) + times_canceled(plan, Int(id)) == 1
  claim (times_canceled(plan, Int(id)) > 0) == any trip in plan.canceled { trip.has(id) }
}

proof fn flown_in_one_place(today: Day, plan: Plan, id: FlightId, a: Int, i: Int, b: Int, j: Int) {
  require is_safe(today, plan), 0 <= a < plan.routes.size, 0 <= b < plan.routes.size
  require 0 <= i < plan.routes[a].size, 0 <= j < plan.routes[b].size
  require plan.routes[a][i].service == :flight(id), plan.routes[b][j].service == :flight(id)

  claim a == b and i == j

  spec f = Int(id)
  prove times_canceled(plan, f) >= 0
  prove times_flown(plan, f) <= 1
  listed_at_most_once(plan.routes, leg => is_flight(leg, f), a, i, b, j)
}

// If at most one item in all of these lists matches, then two matches are in the same place.
proof fn listed_at_most_once<T: Exact>(
  lists: [List<T>],
  matches: fn(T) -> Bool,
  a: Int,
  i: Int,
  b: Int,
  j: Int,
) {
  require lists.sum(list => list.count(matches)) <= 1
  require 0 <= a < lists.size, 0 <= i < lists[a].size, matches(lists[a][i])
  require 0 <= b < lists.size, 0 <= j < lists[b].size, matches(lists[b][j])

  claim a == b and i == j

  prove lists[b].count(matches) >= 1
}

proof fn family_carries_on(today: Day, plan: Plan, trip: List<FlightId>, i: Int) {
  require is_safe(today, plan), plan.canceled.has(trip), trip.size > 1, 0 <= i < trip.size

  claim today.aircraft[today.flights[trip[i]].aircraft].family
    == today.aircraft[today.flights[trip[0]].aircraft].family

  if i > 0 { family_carries_on(today, plan, trip, i - 1) }
}

proof fn departed_leg_is_the_only_one(today: Day, plan: Plan, id: FlightId, a: Int, i: Int) {
  require is_safe(today, plan), 0 <= a < plan.routes.size, 0 <= i < plan.routes[a].size
  require plan.routes[a][i].service == :flight(id)

  spec leg = plan.routes[a][i]
  spec flight = today.flights[id]
  claim if flight.actual is some(actual) {
    Int(flight.aircraft) == a and leg.departs == actual.departed and leg.lands == actual.lands
  }

  if flight.actual is some(actual) {
    spec owner = Int(flight.aircraft)
    prove every j, kept in plan.routes[owner] {
      if kept.service == leg.service { owner == a and j == i }
    } by {
      no_flight_is_flown_twice(today, plan, id, a, i, owner, j)
    }
  }
}

proof fn legs_are_in_order(today: Day, plan: Plan, a: Int, earlier: Int, later: Int) {
  require is_safe(today, plan), 0 <= a < plan.routes.size
  require 0 <= earlier < later < plan.routes[a].size

  claim plan.routes[a][earlier].lands <= plan.routes[a][later].departs

  if earlier + 1 < later { legs_are_in_order(today, plan, a, earlier, later - 1) }
}

proof fn attended_between_ordered_legs(today: Day, plan: Plan, a: Int, visit: Appointment) {
  require is_safe(today, plan), 0 <= a < plan.routes.size
  require today.aircraft[a].appointments.has(visit)

  claim attends(today, today.aircraft[a], plan.routes[a], visit)
  claim every later, leg in plan.routes[a] {
    leg.departs < leg.lands
      and every earlier in 0..later { plan.routes[a][earlier].lands <= leg.departs }
  }
}

proof fn counted_as_they_stand(today: Day, plan: Plan, stand: Stand) {
  require is_safe(today, plan)

  claim missing_at(today, plan, stand)
    == aircraft_at(due_stands(today), stand) - aircraft_at(parked_stands(today, plan), stand)

  spec needed = today.aircraft.map(aircraft => stand_after(today, aircraft, aircraft.schedule))
  spec left = range_list(0, today.aircraft.size)
    .map(a => stand_after_route(today, today.aircraft[a], plan.routes[a]))
  prove needed == due_stands(today)
  prove left == parked_stands(today, plan)
}

proof fn shortages_fit_the_vacancies(today: Day, plan: Plan, kind: Str) {
  require is_safe(today, plan)

  spec named = shortages(today, plan)
  spec fleet = range_list(0, today.aircraft.size)
  claim named.sum(shortage => if shortage.kind == kind { shortage.planes } else { 0 })
    <= fleet.count(a => today.aircraft[a].kind == kind and stays_grounded(today, plan, a))

  spec due = due_stands(today)
  spec counted = counted_stands(today, plan)
  prove has_a_place_for_each(today, plan)
  prove every a in fleet {
    is_left_standing(today, plan, a) == stays_grounded(today, plan, a)
  }

  vacancies_cover(named, due, counted, kind)

  // Every plane of the type has a place, and all but those that are left standing are counted.
  prove of_kind(due, kind) == fleet.count(a => today.aircraft[a].kind == kind)
  prove of_kind(counted, kind)
    == fleet.count(a => today.aircraft[a].kind == kind and not stays_grounded(today, plan, a))
}

spec fn at_stand(stands: [Stand], stand: Stand) -> Int { stands.count(other => other == stand) }
spec fn of_kind(stands: [Stand], kind: Str) -> Int { stands.count(stand => stand.0 == kind) }

spec fn apart_from(stands: [Stand], stand: Stand) -> [Stand] {
  stands.filter(other => other != stand)
}

// If each counted plane has a place, the places that are vacant at some stands are no more than
// those that are vacant in all. The proof sets one stand aside at a time.
proof fn vacancies_cover(named: [Shortage], due: [Stand], counted: [Stand], kind: Str) {
  require every stand in counted { at_stand(counted, stand) <= at_stand(due, stand) }
  require every shortage in named {
    shortage.planes <= at_stand(due, shortage.stand()) - at_stand(counted, shortage.stand())
  }

  require every i, shortage in named {
    every j in 0..i { named[j].stand() != shortage.stand() }
  }

  claim named.sum(shortage => if shortage.kind == kind { shortage.planes } else { 0 })
    <= of_kind(due, kind) - of_kind(counted, kind)
  decreases named.size + counted.size

  if named.size + counted.size > 0 {
    spec stand = if named.size > 0 { named[named.size - 1].stand() } else { counted[0] }
    set_aside(due, stand, kind)
    set_aside(counted, stand, kind)
    spec others = named[..max(named.size - 1, 0)]
    vacancies_cover(others, apart_from(due, stand), apart_from(counted, stand), kind)
  }
}

proof fn set_aside(stands: [Stand], stand: Stand, kind: Str) {
  spec rest = apart_from(stands, stand)
  claim rest.size == stands.size - at_stand(stands, stand)
  claim of_kind(rest, kind)
    == of_kind(stands, kind) - if stand.0 == kind { at_stand(stands, stand) } else { 0 }
  claim every other: Stand {
    at_stand(rest, other) == if other == stand { 0 } else { at_stand(stands, other) }
  }
}
