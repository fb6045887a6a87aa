// A slow model that finds the best score by trying every route for every aircraft. It's written
// from the rules, knows nothing of lines or trades, and calls none of the program's logic.
import ./day { Aircraft, AirportId, Day, Ferry }
import ./plan { Leg, Plan, Service }

// A stay on the ground, whose end isn't known yet.
data Stay { airport: AirportId, since: Int, ready: Int }

// `flown` has a bit for each flight, and `kept` has one for each appointment that's been attended.
data Route { stay: Stay, flown: Int, kept: Int, score: Int }

// What the aircraft so far have flown, and where they spend the night.
data Fleet { flown: Int, counted: List<Text>, left_out: List<Text> }

// Returns the fewest planes that any plan lacks tonight, and the lowest score with which it can be
// done, or none if no plan keeps the rules.
pub fn best_outcome(today: Day) -> (Int, Int)? {
  var totals = Map<Fleet, Int>(), due = List<Text>()
  totals[Fleet { flown: 0, counted: [], left_out: [] }] = 0
  for number, aircraft in today.aircraft {
    routes = routes_of(today, number, today.ferries)
    start = first_stay(today, number)
    var extended = Map<Fleet, Int>()
    for fleet, score in totals {
      for route in routes {
        if (fleet.flown & route.flown) != 0 { continue }
        var key = Fleet { ..fleet, flown: fleet.flown | route.flown }
        is_left_out = aircraft.status is not :serviceable and route.stay == start
        edit stands = if is_left_out { key.left_out } else { key.counted }
        stands.push(stand(aircraft, route.stay.airport))
        stands.sort()
        edit best = extended.get_or_insert(key, score + route.score)
        best = min(best, score + route.score)
      }
    }

    totals = extended
    last = today.flights
      .filter(flight => Int(flight.aircraft) == number)
      .max_by(flight => flight.departs)
    due.push(stand(aircraft, last?.to else aircraft.starts_at))
  }

  var outcomes = List<(Int, Int)>()
  for fleet, score in totals {
    vacant = without(due, fleet.counted)
    if vacant.size != fleet.left_out.size { continue }  // A plane has no place of its own.
    var canceled = 0
    for f, flight in today.flights {
      if flight.actual is none and (fleet.flown & (1 << f)) == 0 { canceled += flight.passengers }
    }

    lacking = without(vacant, fleet.left_out).size
    outcomes.push((lacking, score + canceled * today.weights.canceled_passenger))
  }

  outcomes.min()
}

// Returns the places that are left once each of these planes has taken one, if it can.
fn without(places: [Text], planes: [Text]) -> List<Text> {
  var left = copy places
  for plane in planes {
    if left.find(plane) is some(at) { _ = left.remove(at) }
  }

  left
}

// Returns the airports where an aircraft could end the day with its maintenance kept, by flying any
// of its own flights in any order.
pub fn own_overnights(today: Day, number: Int) -> List<AirportId> {
  var others = 0
  for f, flight in today.flights {
    if Int(flight.aircraft) != number { others |= 1 << f }
  }

  routes_of(today, number, [])
    .filter(route => (route.flown & others) == 0)
    .map(route => route.stay.airport)
}

// Says whether an aircraft keeps its maintenance if it flies nothing more.
pub fn can_stand_still(today: Day, number: Int) -> Bool {
  routes_of(today, number, []).any(route => route.flown == 0)
}

// Says whether a flight that the plan cancels could take the place of a ferry between the same
// airports, for the same score or less, with that plane's day timed in any way.
pub fn is_wasteful(today: Day, shown: Plan) -> Bool {
  for number, route in shown.routes {
    legs = route.filter(leg => leg.service is not :flight(id) or today.flights[id].actual is none)
    for i, leg in legs {
      :ferry(ferry) = leg.service else continue
      for id in shown.canceled.flat_map(trip => trip) {
        flight = today.flights[id]
        if (flight.from, flight.to) != (ferry.from, ferry.to) { continue }
        var services = legs.map(other => other.service)
        services[i] = :flight(id)
        score = legs.sum(other => score_of(today, number, other))
          + flight.passengers * today.weights.canceled_passenger
        if timings(today, number, services).any(timed => timed.score <= score) { return true }
      }
    }
  }

  false
}

fn score_of(today: Day, number: Int, leg: Leg) -> Int {
  :flight(id) = leg.service else return (leg.lands - leg.departs) * today.weights.ferry_minute
  flight = today.flights[id]
  (leg.departs - flight.departs) * flight.passengers
    + if Int(flight.aircraft) == number { 0 } else { today.weights.swapped_flight }
}

// Returns the routes on which an aircraft flies just these, in this order, and keeps every rule.
fn timings(today: Day, number: Int, services: [Service]) -> List<Route> {
  aircraft = today.aircraft[number]
  var routes: List<Route> = [Route { stay: first_stay(today, number), flown: 0, kept: 0, score: 0 }]
  for service in services {
    routes = routes.flat_map(route => match service {
      :flight(id) => after_flight(today, number, route, Int(id))
      :ferry(id) => after_ferry(today, aircraft, route, today.ferries[id])
    })

    routes = Set.of(routes).keys()
  }

  routes.filter(route => keeps_maintenance(today, aircraft, route))
}

fn keeps_maintenance(today: Day, aircraft: Aircraft, route: Route) -> Bool {
  (route.kept | covered(today, aircraft, route.stay, 99_999))
    == (1 << aircraft.appointments.size) - 1
}

fn stand(aircraft: Aircraft, airport: AirportId) -> Text { "{aircraft.kind} at {Int(airport)}" }

fn first_stay(today: Day, number: Int) -> Stay {
  aircraft = today.aircraft[number]
  var stay = Stay { airport: aircraft.starts_at, since: -99_999, ready: today.now }
  for flight in today.flights {
    if Int(flight.aircraft) == number
        and flight.actual is some(actual)
        and actual.lands > stay.since {
      stay = Stay {
        airport: flight.to,
        since: actual.lands,
        ready: max(today.now, actual.lands + aircraft.turnaround),
      }
    }
  }

  stay
}

// Returns an aircraft's cheapest route for each set of flights, and airport for the night.
fn routes_of(today: Day, number: Int, ferries: [Ferry]) -> List<Route> {
  aircraft = today.aircraft[number]
  var waiting = Deque<Route>(), seen = Map<(Int, AirportId, Int), List<Route>>()
  var cheapest = Map<(Int, AirportId), Route>()
  waiting.push_back(Route { stay: first_stay(today, number), flown: 0, kept: 0, score: 0 })
  while waiting.pop_front() is some(route) {
    // Ferries make endless routes, so one is dropped if another did the same as soon and for less.
    edit alike = seen.get_or_insert((route.flown, route.stay.airport, route.kept), [])
    if alike.any(other => other.stay.since <= route.stay.since and other.score <= route.score) {
      continue
    }

    alike.push(route)
    if keeps_maintenance(today, aircraft, route) {
      edit best = cheapest.get_or_insert((route.flown, route.stay.airport), route)
      if route.score < best.score { best = route }
    }

    for longer in extensions(today, number, route, ferries) { waiting.push_back(longer) }
  }

  cheapest.values()
}

// A flight or a ferry.
data Hop { from: AirportId, to: AirportId, earliest: Int, minutes: Int }

// Returns the routes that have one more flight or ferry.
fn extensions(today: Day, number: Int, route: Route, ferries: [Ferry]) -> List<Route> {
  var longer = List<Route>()
  for f in 0..today.flights.size { longer.append(after_flight(today, number, route, f)) }
  for ferry in ferries {
    longer.append(after_ferry(today, today.aircraft[number], route, ferry))
  }

  longer
}

fn after_flight(today: Day, number: Int, route: Route, f: Int) -> List<Route> {
  (aircraft, flight) = (today.aircraft[number], today.flights[f])
  if flight.actual is not none or (route.flown & (1 << f)) != 0 { return [] }
  if flight.passengers > (aircraft.seats else 99_999) { return [] }
  owner = today.aircraft[Int(flight.aircraft)]
  if owner.kind != aircraft.kind and owner.family != aircraft.family { return [] }

  minutes = flight.arrives - flight.departs
  hop = Hop { from: flight.from, to: flight.to, earliest: flight.departs, minutes }
  swap_score = if Int(flight.aircraft) == number { 0 } else { today.weights.swapped_flight }
  after(today, aircraft, route, hop).map(next => {
    score = next.score + (next.stay.since - flight.arrives) * flight.passengers + swap_score
    Route { ..next, flown: next.flown | (1 << f), score }
  })
}

fn after_ferry(today: Day, aircraft: Aircraft, route: Route, ferry: Ferry) -> List<Route> {
  earliest = ferry.earliest else today.now
  hop = Hop { from: ferry.from, to: ferry.to, earliest, minutes: ferry.minutes }
  after(today, aircraft, route, hop).map(next => {
    Route { ..next, score: next.score + ferry.minutes * today.weights.ferry_minute }
  })
}

fn after(today: Day, aircraft: Aircraft, route: Route, hop: Hop) -> List<Route> {
  if hop.from != route.stay.airport { return [] }

  // Waiting any longer than it has to can only help an aircraft by seeing out an appointment.
  waits = [route.stay.ready] + aircraft.appointments.map(visit => max(visit.to, route.stay.ready))
  waits.filter_map(wait => {
    departs = try first_minute(today, aircraft, hop, wait)
    lands = departs + hop.minutes
    Route {
      ..route,
      stay: Stay { airport: hop.to, since: lands, ready: lands + aircraft.turnaround },
      kept: route.kept | covered(today, aircraft, route.stay, departs),
    }
  })
}

fn covered(today: Day, aircraft: Aircraft, stay: Stay, leaves: Int) -> Int {
  var bits = 0
  for i, visit in aircraft.appointments {
    is_there = visit.airport == stay.airport and stay.since <= max(visit.from, today.now)
    if is_there and leaves >= visit.to { bits |= 1 << i }
  }

  bits
}

fn first_minute(today: Day, aircraft: Aircraft, hop: Hop, from: Int) -> Int? {
  if aircraft.status is :grounded_all_day { return none }
  for minute in max(from, hop.earliest)..=today.ends - hop.minutes {
    if aircraft.status is :grounded_until(repaired) and minute < repaired { continue }
    if is_closed(today, hop.from, minute) or is_closed(today, hop.to, minute + hop.minutes) {
      continue
    }

    return minute
  }

  none
}

fn is_closed(today: Day, airport: AirportId, minute: Int) -> Bool {
  today.airports[Int(airport)].curfews.any(curfew => {
    to = if curfew.to < curfew.from { curfew.to + 1440 } else { curfew.to }
    [-1440, 0, 1440].any(day => curfew.from + day <= minute < to + day)
  })
}
