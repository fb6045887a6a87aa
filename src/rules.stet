// Checks that a plan can be flown, before it's shown. That's what rules 1 to 8 of NOTES.md ask of a
// plan's flights and ferries, and nothing about the file, the report or how good the plan is. The
// check is written for reading, and shares no logic with the search, so that one slip can't get
// past both.
import ./clock { Curfew, Minute, minutes_per_day }
import ./day { Aircraft, Airport, AirportId, Appointment, Day, Ferry, Flight, FlightId }
import ./plan { Leg, Plan }

part harms, proofs/harms

pub type Rule =
  | flown_once
  | round_trips
  | departed_unchanged
  | continuity
  | curfews
  | maintenance
  | fit_to_fly
  | own_places

pub fn Rule.holds(self, today: Day, plan: Plan) -> Bool {
  if plan.routes.size != today.aircraft.size { return false }

  match self {
    :flown_once => is_each_flight_listed_once(today, plan)
    :round_trips => plan.canceled.all(trip => trip.size == 1 or is_round_trip(today, trip))
      and not hides_a_round_trip(today, plan)
    :departed_unchanged => are_departed_flights_unchanged(today, plan)
    :continuity => every a, route in plan.routes { is_continuous(today, today.aircraft[a], route) }
    :curfews => plan.routes.all(route => route.all(leg => respects_curfews(today, leg)))
    :maintenance => every a, route in plan.routes {
      today.aircraft[a].appointments.all(visit => attends(today, today.aircraft[a], route, visit))
    }
    :fit_to_fly => every a, route in plan.routes {
      route.all(leg => is_fit_to_fly(today, today.aircraft[a], leg))
    }
    :own_places => has_a_place_for_each(today, plan)
  }
}

pub fn is_safe(today: Day, plan: Plan) -> Bool { Rule.all.all(rule => rule.holds(today, plan)) }

fn is_each_flight_listed_once(today: Day, plan: Plan) -> Bool {
  every f in 0..today.flights.size { times_flown(plan, f) + times_canceled(plan, f) == 1 }
}

fn times_flown(plan: Plan, flight: Int) -> Int {
  plan.routes.sum(route => route.count(leg => is_flight(leg, flight)))
}

fn is_flight(leg: Leg, flight: Int) -> Bool { leg.service is :flight(id) and Int(id) == flight }

pub fn has_departed(today: Day, leg: Leg) -> Bool {
  leg.service is :flight(id) and today.flights[id].actual is not none
}

fn times_canceled(plan: Plan, flight: Int) -> Int {
  plan.canceled.sum(trip => trip.count(id => Int(id) == flight))
}

fn is_round_trip(today: Day, trip: [FlightId]) -> Bool {
  trip.size > 0 and every i in 0..trip.size { leads_to(today, trip[i], trip[(i + 1) % trip.size]) }
}

fn leads_to(today: Day, first: FlightId, second: FlightId) -> Bool {
  (flight, next) = (today.flights[first], today.flights[second])
  flight.to == next.from
    and today.aircraft[flight.aircraft].family == today.aircraft[next.aircraft].family
}

// A one-way flight that leads to none of the others is in no round trip. If there are flights left
// once all of those are set aside, they have one among them.
fn hides_a_round_trip(today: Day, plan: Plan) -> Bool {
  var left = plan.canceled.filter(trip => not is_round_trip(today, trip)).flat_map(trip => trip)
  while left.find_where(id => not left.any(next => leads_to(today, id, next))) is some(at) {
    _ = left.remove(at)
  }

  not left.is_empty()
}

fn are_departed_flights_unchanged(today: Day, plan: Plan) -> Bool {
  every f, flight in today.flights {
    flight.actual is not some(actual) or plan.routes[Int(flight.aircraft)].any(leg => {
      is_flight(leg, f) and leg.departs == actual.departed and leg.lands == actual.lands
    })
  }
}

// Returns where an aircraft is once it has flown the first `count` legs of its route.
pub fn position(today: Day, aircraft: Aircraft, route: [Leg], count: Int) -> AirportId {
  if count == 0 { aircraft.starts_at } else { route[count - 1].to(today) }
}

// A turnaround that was cut short this morning is history, and not the plan's doing.
fn is_continuous(today: Day, aircraft: Aircraft, route: [Leg]) -> Bool {
  every i, leg in route {
    turnaround = if has_departed(today, leg) { 0 } else { aircraft.turnaround }
    leg.from(today) == position(today, aircraft, route, i)
      and leg.departs < leg.lands
      and (i == 0 or route[i - 1].lands + turnaround <= leg.departs)
  }
}

pub fn is_in_force(curfew: Curfew, minute: Minute) -> Bool {
  time = minute.floor_mod(minutes_per_day)
  if curfew.from <= curfew.to {
    curfew.from <= time < curfew.to
  } else {
    time >= curfew.from or time < curfew.to
  }
}

pub fn is_open(airport: Airport, minute: Minute) -> Bool {
  not airport.curfews.any(curfew => is_in_force(curfew, minute))
}

fn respects_curfews(today: Day, leg: Leg) -> Bool {
  has_departed(today, leg)
    or (is_open(today.airports[leg.from(today)], leg.departs)
      and is_open(today.airports[leg.to(today)], leg.lands))
}

// One stay on the ground has to cover all that's left of the appointment.
pub fn attends(today: Day, aircraft: Aircraft, route: [Leg], visit: Appointment) -> Bool {
  any i in 0..=route.size {
    position(today, aircraft, route, i) == visit.airport
      and (i == 0 or route[i - 1].lands <= max(visit.from, today.now))
      and (i == route.size or route[i].departs >= visit.to)
  }
}

pub fn is_fit_to_fly(today: Day, aircraft: Aircraft, leg: Leg) -> Bool {
  if has_departed(today, leg) { return true }

  is_repaired = match aircraft.status {
    :serviceable => true
    :grounded_until(minute) => leg.departs >= minute
    :grounded_all_day => false
  }

  is_repaired and leg.departs >= today.now and leg.lands <= today.ends and match leg.service {
    :flight(id) => suits_flight(today, aircraft, leg, today.flights[id])
    :ferry(id) => today.ferries.get(Int(id)) is some(ferry) and suits_ferry(leg, ferry)
  }
}

fn suits_ferry(leg: Leg, ferry: Ferry) -> Bool {
  leg.lands - leg.departs == ferry.minutes
    and (ferry.earliest is not some(earliest) or leg.departs >= earliest)
}

fn suits_flight(today: Day, aircraft: Aircraft, leg: Leg, flight: Flight) -> Bool {
  leg.departs >= flight.departs
    and leg.lands - leg.departs == flight.arrives - flight.departs
    and aircraft.family == today.aircraft[flight.aircraft].family
    and (aircraft.seats is not some(seats) or flight.passengers <= seats)
}

// An aircraft type, and an airport where one of that type spends the night.
type Stand = (Str, AirportId)

// A grounded plane that flies nothing more today may be left out of tonight's count.
fn is_left_standing(today: Day, plan: Plan, a: Int) -> Bool {
  today.aircraft[a].is_grounded() and plan.routes[a].all(leg => has_departed(today, leg))
}

fn has_a_place_for_each(today: Day, plan: Plan) -> Bool {
  due = due_stands(today)
  counted = counted_stands(today, plan)
  counted.all(stand => aircraft_at(counted, stand) <= aircraft_at(due, stand))
}

fn counted_stands(today: Day, plan: Plan) -> List<Stand> {
  parked = parked_stands(today, plan)
  List
    .filled_by(parked.size, a => a)
    .filter(a => not is_left_standing(today, plan, a))
    .map(a => parked[a])
}

// An airport that has fewer planes of a type tonight than the schedule would have left there.
pub data Shortage { airport: AirportId, kind: Text, planes: Int }

spec fn Shortage.stand(self) -> Stand { (@kind, @airport) }

// Every plane counts here, where it really stands.
pub fn shortages(today: Day, plan: Plan) -> List<Shortage> {
  shortfalls(due_stands(today), parked_stands(today, plan))
}

fn shortfalls(due: [Stand], parked: [Stand]) -> List<Shortage> {
  claim every stand in due {
    if aircraft_at(due, stand) > aircraft_at(parked, stand) {
      any shortage in result { shortage.stand() == stand }
    }
  }

  claim every shortage in result {
    shortage.planes > 0
      and shortage.planes
        == aircraft_at(due, shortage.stand()) - aircraft_at(parked, shortage.stand())
  }

  claim every i, shortage in result {
    every j in 0..i { result[j].stand() != shortage.stand() }
  }

  var found = List<Shortage>()
  for stand in due {
    planes = aircraft_at(due, stand) - aircraft_at(parked, stand)
    if planes > 0 {
      found.push_unique(Shortage { airport: stand.1, kind: stand.0, planes })
    }
  }

  found
}

pub fn planes_lacking(today: Day, plan: Plan) -> Int {
  shortages(today, plan).sum(shortage => shortage.planes)
}

fn aircraft_at(stands: [Stand], stand: Stand) -> Int { stands.count(other => other == stand) }

fn due_stands(today: Day) -> List<Stand> {
  today.aircraft.map(aircraft => {
    last = aircraft.schedule.last()
    (aircraft.kind[..], if last is some(id) { today.flights[id].to } else { aircraft.starts_at })
  })
}

fn parked_stands(today: Day, plan: Plan) -> List<Stand> {
  List.filled_by(plan.routes.size, a => {
    (
      today.aircraft[a].kind[..],
      position(today, today.aircraft[a], plan.routes[a], plan.routes[a].size),
    )
  })
}
