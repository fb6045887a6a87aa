// Terms and steps for the proof that `find` misses no wasteful plan.
part of waste

spec fn is_timing_of(today: Day, aircraft: Aircraft, route: [Leg], other: [Leg]) -> Bool {
  other.size == route.size
    and (every i in 0..route.size { is_retimed(today, route[i], other[i]) })
    and keeps_the_rules(today, aircraft, other)
}

spec fn is_no_later(today: Day, route: [Leg], other: [Leg]) -> Bool {
  other.size == route.size and every i in 0..route.size {
    is_retimed(today, route[i], other[i])
      and route[i].departs <= other[i].departs
      and route[i].lands <= other[i].lands
  }
}

spec fn is_above(today: Day, floors: [Minute], route: [Leg]) -> Bool {
  floors.size == route.size
    and every i in 0..route.size { has_left(today, route[i]) or route[i].departs >= floors[i] }
}

proof fn sooner_is_no_worse(today: Day, a: Int, aircraft: Aircraft, route: [Leg], other: [Leg]) {
  require is_no_later(today, route, other), keeps_the_rules(today, aircraft, other)
  require every leg in route {
    has_left(today, leg) or can_go(today, leg, first_takeoff(today, aircraft))
  }

  claim route_score(today, a, route) <= route_score(today, a, other)
  claim every leg in route { has_left(today, leg) or suits(today, aircraft, leg.service) }

  prove every i in 0..route.size {
    leg_score(today, a, route[i]) <= leg_score(today, a, other[i])
  }
}

proof fn passed_the_check(today: Day, plan: Plan, a: Int) {
  require rules.is_safe(today, plan), 0 <= a < plan.routes.size

  claim a < today.aircraft.size and keeps_the_rules(today, today.aircraft[a], plan.routes[a])

  spec aircraft = today.aircraft[a]
  spec route = plan.routes[a]
  prove every i, leg in route {
    has_left(today, leg)
      or (can_go(today, leg, first_takeoff(today, aircraft))
        and suits(today, aircraft, leg.service))
  } by {
    leg_passed(today, plan, a, i)
  }

  prove every i, leg in route {
    leg.departs < leg.lands
      and (i == 0
        or route[i - 1].lands + (if has_left(today, leg) { 0 } else { aircraft.turnaround })
          <= leg.departs)
  }

  prove every visit in aircraft.appointments {
    any stay in 0..=route.size {
      is_there(today, aircraft, route, stay, visit)
        and (stay == route.size or route[stay].departs >= visit.to)
    }
  } by {
    visit_passed(today, plan, a, visit)
  }
}

proof fn leg_passed(today: Day, plan: Plan, a: Int, i: Int) {
  require rules.is_safe(today, plan), 0 <= a < plan.routes.size, 0 <= i < plan.routes[a].size

  spec aircraft = today.aircraft[a]
  spec leg = plan.routes[a][i]
  claim has_left(today, leg) or can_go(today, leg, first_takeoff(today, aircraft))
  claim has_left(today, leg) or suits(today, aircraft, leg.service)
}

proof fn visit_passed(today: Day, plan: Plan, a: Int, visit: Appointment) {
  require rules.is_safe(today, plan), 0 <= a < plan.routes.size
  require today.aircraft[a].appointments.has(visit)

  spec aircraft = today.aircraft[a]
  spec route = plan.routes[a]
  claim any stay in 0..=route.size {
    is_there(today, aircraft, route, stay, visit)
      and (stay == route.size or route[stay].departs >= visit.to)
  }

  prove attends(today, aircraft, route, visit)
}
