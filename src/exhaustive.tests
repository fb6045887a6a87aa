// A slow model that finds the best score by trying every route for every aircraft. It's written
// from the rules, knows nothing of lines or trades, and calls none of the program's logic.
import ./day { Aircraft, AirportId, Day, Ferry }

// A stay on the ground, whose end isn't known yet.
data Stay { airport: AirportId, since: Int, ready: Int }

// `flown` has a bit for each flight, and `kept` has one for each appointment that's been attended.
data Route { stay: Stay, flown: Int, kept: Int, score: Int }

// What the aircraft so far have flown, and where they spend the night.
data Fleet { flown: Int, counted: List<Text>, left_out: List<Text> }

// Returns the fewest planes that any plan lacks tonight, and the lowest score with which it can be
// done, or none if no plan keeps the rules.
pub fn best_outcome(today: Day) -> (Int, Int)? {
  var totals = Map<Fleet, Int>(), due = List<Text>()
  totals[Fleet { flown: 0, counted: [], left_out: [] }] = 0
  for number, aircraft in today.aircraft {
    routes = routes_of(today, number, today.ferries)
    start = first_stay(today, number)
    var extended = Map<Fleet, Int>()
    for fleet, score in totals {
      for route in routes {
        if (fleet.flown & route.flown) != 0 { continue }
        var key = Fleet { ..fleet, flown: fleet.flown | route.flown }
        is_left_out = aircraft.status is not :serviceable and route.stay == start
        edit stands = if is_left_out { key.left_out } else { key.counted }
        stands.push(stand(aircraft, route.stay.airport))
        stands.sort()
        edit best = extended.get_or_insert(key, score + route.score)
        best = min(best, score + route.score)
      }
    }

    totals = extended
    last = today.flights
      .filter(flight => Int(flight.aircraft) == number)
      .max_by(flight => flight.departs)
    due.push(stand(aircraft, last?.to else aircraft.starts_at))
  }

  var outcomes = List<(Int, Int)>()
  for fleet, score in totals {
    vacant = without(due, fleet.counted)
    if vacant.size != fleet.left_out.size { continue }  // A plane has no place of its own.
    var canceled = 0
    for f, flight in today.flights {
      if flight.actual is none and (fleet.flown & (1 << f)) == 0 { canceled += flight.passengers }
    }

    lacking = without(vacant, fleet.left_out).size
    outcomes.push((lacking, score + canceled * today.weights.canceled_passenger))
  }

  outcomes.min()
}

// Returns the places that are left once each of these planes has taken one, if it can.
fn without(places: [Text], planes: [Text]) -> List<Text> {
  var left = copy places
  for plane in planes {
    if left.find(plane) is some(at) { _ = left.remove(at) }
  }

  left
}

// Returns the airports where an aircraft could end the day with its maintenance kept, by flying any
// of its own flights in any order.
pub fn own_overnights(today: Day, number: Int) -> List<AirportId> {
  var others = 0
  for f, flight in today.flights {
    if Int(flight.aircraft) != number { others |= 1 << f }
  }

  routes_of(today, number, [])
    .filter(route => (route.flown & others) == 0)
    .map(route => route.stay.airport)
}

// Says whether an aircraft keeps its maintenance if it flies nothing more.
pub fn can_stand_still(today: Day, number: Int) -> Bool {
  routes_of(today, number, []).any(route => route.flown == 0)
}

fn stand(aircraft: Aircraft, airport: AirportId) -> Text { "{aircraft.kind} at {Int(airport)}" }

fn first_stay(today: Day, number: Int) -> Stay {
  aircraft = today.aircraft[number]
  var stay = Stay { airport: aircraft.starts_at, since: -99_999, ready: today.now }
  for flight in today.flights {
    if Int(flight.aircraft) == number
        and flight.actual is some(actual)
        and actual.lands > stay.since {
      stay = Stay {
        airport: flight.to,
        since: actual.lands,
        ready: max(today.now, actual.lands + aircraft.turnaround),
      }
    }
  }

  stay
}

// Returns an aircraft's cheapest route for each set of flights, and airport for the night.
fn routes_of(today: Day, number: Int, ferries: [Ferry]) -> List<Route> {
  aircraft = today.aircraft[number]
  all_kept = (1 << aircraft.appointments.size) - 1
  var waiting = Deque<Route>(), seen = Map<(Int, AirportId, Int), List<Route>>()
  var cheapest = Map<(Int, AirportId), Route>()
  waiting.push_back(Route { stay: first_stay(today, number), flown: 0, kept: 0, score: 0 })
  while waiting.pop_front() is some(route) {
    // Ferries make endless routes, so one is dropped if another did the same as soon and for less.
    edit alike = seen.get_or_insert((route.flown, route.stay.airport, route.kept), [])
    if alike.any(other => other.stay.since <= route.stay.since and other.score <= route.score) {
      continue
    }

    alike.push(route)
    if (route.kept | covered(today, aircraft, route.stay, 99_999)) == all_kept {
      edit best = cheapest.get_or_insert((route.flown, route.stay.airport), route)
      if route.score < best.score { best = route }
    }

    for longer in extensions(today, number, route, ferries) { waiting.push_back(longer) }
  }

  cheapest.values()
}

// A flight or a ferry.
data Hop { from: AirportId, to: AirportId, earliest: Int, minutes: Int }

// Returns the routes that have one more flight or ferry.
fn extensions(today: Day, number: Int, route: Route, ferries: [Ferry]) -> List<Route> {
  aircraft = today.aircraft[number]
  var longer = List<Route>()
  for f, flight in today.flights {
    if flight.actual is not none or (route.flown & (1 << f)) != 0 { continue }
    if flight.passengers > (aircraft.seats else 99_999) { continue }
    if today.aircraft[Int(flight.aircraft)].kind != aircraft.kind { continue }

    minutes = flight.arrives - flight.departs
    hop = Hop { from: flight.from, to: flight.to, earliest: flight.departs, minutes }
    swap_score = if Int(flight.aircraft) == number { 0 } else { today.weights.swapped_flight }
    for next in after(today, aircraft, route, hop) {
      score = next.score + (next.stay.since - flight.arrives) * flight.passengers + swap_score
      longer.push(Route { ..next, flown: next.flown | (1 << f), score })
    }
  }

  for ferry in ferries {
    earliest = ferry.earliest else today.now
    hop = Hop { from: ferry.from, to: ferry.to, earliest, minutes: ferry.minutes }
    for next in after(today, aircraft, route, hop) {
      longer.push(Route { ..next, score: next.score + ferry.minutes * today.weights.ferry_minute })
    }
  }

  longer
}

fn after(today: Day, aircraft: Aircraft, route: Route, hop: Hop) -> List<Route> {
  if hop.from != route.stay.airport { return [] }

  // Waiting any longer than it has to can only help an aircraft by seeing out an appointment.
  waits = [route.stay.ready] + aircraft.appointments.map(visit => max(visit.to, route.stay.ready))
  waits.filter_map(wait => {
    departs = try first_minute(today, aircraft, hop, wait)
    lands = departs + hop.minutes
    Route {
      ..route,
      stay: Stay { airport: hop.to, since: lands, ready: lands + aircraft.turnaround },
      kept: route.kept | covered(today, aircraft, route.stay, departs),
    }
  })
}

fn covered(today: Day, aircraft: Aircraft, stay: Stay, leaves: Int) -> Int {
  var bits = 0
  for i, visit in aircraft.appointments {
    is_there = visit.airport == stay.airport and stay.since <= max(visit.from, today.now)
    if is_there and leaves >= visit.to { bits |= 1 << i }
  }

  bits
}

fn first_minute(today: Day, aircraft: Aircraft, hop: Hop, from: Int) -> Int? {
  if aircraft.status is :grounded_all_day { return none }
  for minute in max(from, hop.earliest)..=today.ends - hop.minutes {
    if aircraft.status is :grounded_until(repaired) and minute < repaired { continue }
    if is_closed(today, hop.from, minute) or is_closed(today, hop.to, minute + hop.minutes) {
      continue
    }

    return minute
  }

  none
}

fn is_closed(today: Day, airport: AirportId, minute: Int) -> Bool {
  today.airports[Int(airport)].curfews.any(curfew => {
    to = if curfew.to < curfew.from { curfew.to + 1440 } else { curfew.to }
    [-1440, 0, 1440].any(day => curfew.from + day <= minute < to + day)
  })
}
