// A slow model that finds the best score by trying every route for every aircraft. It's written
// from the rules, knows nothing of lines or trades, and calls none of the program's logic.
import ./day { Aircraft, AirportId, Day, Flight }

// A stay on the ground, whose end isn't known yet.
data Stay { airport: AirportId, since: Int, ready: Int }

// `flown` has a bit for each flight, and `kept` has one for each appointment that's been attended.
data Route { stay: Stay, flown: Int, kept: Int, score: Int }

// Returns the lowest score of any plan that keeps the rules, or none if there's no such plan.
pub fn best_score(today: Day) -> Int? {
  // The best score for each set of flown flights and of overnight stops, over the aircraft so far.
  var totals = Map<(Int, List<Text>), Int>(), due = List<Text>()
  totals[(0, [])] = 0
  for number, aircraft in today.aircraft {
    var routes = List<Route>(), extended = Map<(Int, List<Text>), Int>()
    collect(
      today,
      number,
      Route { stay: first_stay(today, number), flown: 0, kept: 0, score: 0 },
      edit routes,
    )
    for (flown, stops), score in totals {
      for route in routes {
        if (flown & route.flown) != 0 { continue }
        key = (flown | route.flown, (stops + [stand(aircraft, route.stay.airport)]).sorted())
        edit best = extended.get_or_insert(key, score + route.score)
        best = min(best, score + route.score)
      }
    }

    totals = extended
    last = today.flights
      .filter(flight => Int(flight.aircraft) == number)
      .max_by(flight => flight.departs)
    due.push(stand(aircraft, last?.to else aircraft.starts_at))
  }

  // With the fleet in position, the flights that nobody flew can only be round trips.
  var scores = List<Int>()
  for (flown, stops), score in totals {
    if stops != due.sorted() { continue }
    var stranded = 0
    for f, flight in today.flights {
      if flight.actual is none and (flown & (1 << f)) == 0 { stranded += flight.passengers }
    }

    scores.push(score + stranded * today.weights.canceled_passenger)
  }

  scores.min()
}

// Returns the airports where an aircraft could end the day with its maintenance kept, by flying any
// of its own flights in any order.
pub fn own_overnights(today: Day, number: Int) -> List<AirportId> {
  var routes = List<Route>(), others = 0
  for f, flight in today.flights {
    if Int(flight.aircraft) != number { others |= 1 << f }
  }

  start = Route { stay: first_stay(today, number), flown: 0, kept: 0, score: 0 }
  collect(today, number, start, edit routes)
  routes.filter(route => (route.flown & others) == 0).map(route => route.stay.airport)
}

fn stand(aircraft: Aircraft, airport: AirportId) -> Text { "{aircraft.kind} at {Int(airport)}" }

fn first_stay(today: Day, number: Int) -> Stay {
  aircraft = today.aircraft[number]
  var stay = Stay { airport: aircraft.starts_at, since: -99_999, ready: today.now }
  for flight in today.flights {
    if Int(flight.aircraft) == number
        and flight.actual is some(actual)
        and actual.lands > stay.since {
      stay = Stay {
        airport: flight.to,
        since: actual.lands,
        ready: max(today.now, actual.lands + aircraft.turnaround),
      }
    }
  }

  stay
}

// Adds this route, if the aircraft could stop for the night here, and every route that extends it.
fn collect(today: Day, number: Int, route: Route, edit routes: List<Route>) {
  aircraft = today.aircraft[number]
  all_kept = (1 << aircraft.appointments.size) - 1
  if (route.kept | covered(today, aircraft, route.stay, 99_999)) == all_kept { routes.push(route) }

  for f, flight in today.flights {
    if flight.actual is not none or (route.flown & (1 << f)) != 0 { continue }
    if flight.from != route.stay.airport or flight.passengers > (aircraft.seats else 99_999) {
      continue
    }

    if today.aircraft[Int(flight.aircraft)].kind != aircraft.kind { continue }

    // Waiting any longer than it has to can only help an aircraft by seeing out an appointment.
    waits = [route.stay.ready] + aircraft.appointments.map(visit => max(visit.to, route.stay.ready))
    for departs in Set.of(waits.filter_map(wait => first_minute(today, aircraft, flight, wait))) {
      lands = departs + flight.arrives - flight.departs
      swap_score = if Int(flight.aircraft) == number { 0 } else { today.weights.swapped_flight }
      longer = Route {
        stay: Stay { airport: flight.to, since: lands, ready: lands + aircraft.turnaround },
        flown: route.flown | (1 << f),
        kept: route.kept | covered(today, aircraft, route.stay, departs),
        score: route.score + (departs - flight.departs) * flight.passengers + swap_score,
      }

      collect(today, number, longer, edit routes)
    }
  }
}

fn covered(today: Day, aircraft: Aircraft, stay: Stay, leaves: Int) -> Int {
  var bits = 0
  for i, visit in aircraft.appointments {
    is_there = visit.airport == stay.airport and stay.since <= max(visit.from, today.now)
    if is_there and leaves >= visit.to { bits |= 1 << i }
  }

  bits
}

fn first_minute(today: Day, aircraft: Aircraft, flight: Flight, from: Int) -> Int? {
  if aircraft.status is :grounded_all_day { return none }
  duration = flight.arrives - flight.departs
  for minute in max(from, flight.departs)..=today.ends - duration {
    if aircraft.status is :grounded_until(repaired) and minute < repaired { continue }
    if is_closed(today, flight.from, minute) or is_closed(today, flight.to, minute + duration) {
      continue
    }

    return minute
  }

  none
}

fn is_closed(today: Day, airport: AirportId, minute: Int) -> Bool {
  today.airports[Int(airport)].curfews.any(curfew => {
    to = if curfew.to < curfew.from { curfew.to + 1440 } else { curfew.to }
    [-1440, 0, 1440].any(day => curfew.from + day <= minute < to + day)
  })
}
