// Acts on a printed plan as a controller would. It sees only the day and the text, takes "No other
// flight changes" at its word, and expects each line to agree with the table of flights.
import ./clock { format }
import ./day { AirportId, Day, FlightId }
import ./helpers { at, ferry_id, flight_id }
import ./plan { Leg, Plan }

// Returns the plans that the report tells the controller to carry out.
pub fn follow(today: Day, report: Str) -> List<Plan> {
  sections = report.split_text("\nPlan ").list()[1..].map(section => section.lines())
  var plans = List<Plan>()
  for rank, lines in sections {
    rows = lines[1..].map(line => line.trim()).filter(row => not row.is_empty())
    followed = follow_rows(today, rows)
    expect lines[0] == "{rank + 1} of {sections.size}, score {score(today, followed).with_commas()}"
    plans.push(followed)
  }

  plans
}

fn follow_rows(today: Day, rows: [Str]) -> Plan {
  if rows == ["Nothing has to change, and no passenger is affected."] {
    return Plan { routes: routes_from(today, [], []), canceled: [] }
  }

  heading = rows.find_where(row => row.starts_with("Flight ")) else (rows.size - 1)
  orders = rows[heading..rows.size - 1]
    .filter(row => not row.starts_with("Flight "))
    .map(row => read_order(today, row.words().list()))
  expect rows.last()
    == if orders.is_empty() { "No flight changes." } else { "No other flight changes." }
  expect Set.of(orders.map(order => order.flight)).size == orders.size

  actions = rows[2..heading]
  expect actions.map(row => place_of(row)).is_sorted()
  ferries = actions.filter_map(row => read_ferry(today, row))
  expect ferries.map(((aircraft, leg)) => (leg.departs, aircraft)).is_sorted()
  one_way = actions.filter_map(row => read_one_way(today, row))
  expect one_way.map(id => (id.departs, Int(id))).is_sorted()
  followed = Plan {
    routes: routes_from(today, orders, ferries),
    canceled: actions.filter_map(row => read_trip(today, row))
      + one_way.map(id => List.filled(1, id)),
  }

  expect rows[..2].map(row => Text(row)) == impact(today, orders)
  expect followed.canceled.flat_map(trip => trip).sorted()
    == orders.filter(order => order.flown is none).map(order => order.flight).sorted()
  expect actions.flat_map(row => read_swaps(today, row)).sorted() == swaps(today, followed).sorted()
  expect actions.filter(row => row.starts_with("Tonight: ")).map(row => Text(row))
    == overnight_moves(today, followed)
  expect actions.filter(row => row.starts_with("Short tonight: ")).map(row => Text(row))
    == shortages(today, followed)
  followed
}

// Returns where a kind of row belongs among the others.
fn place_of(row: Str) -> Int {
  [
    "Ferry ",
    "Swap ",
    "Cancel the round trip ",
    "Cancel one way ",
    "Tonight: ",
    "Short tonight: ",
  ].find_where(start => row.starts_with(start)) else panic("there's no such row")
}

// Reads a row such as "Ferry LHR-AMS: G-CHAR leaves empty at 12:30 and lands at 13:25".
fn read_ferry(today: Day, row: Str) -> (Int, Leg)? {
  ["Ferry", route, tail, "leaves", "empty", "at", departs, "and", "lands", "at", lands] =
    row.words().list() else return none
  ferry = ferry_id(today, try route.strip_suffix(":")) else panic("no such route")
  aircraft = today.aircraft.find_where(aircraft => aircraft.tail == tail) else panic("no such tail")
  (aircraft, Leg { service: :ferry(ferry), departs: at(departs), lands: at(lands) })
}

// One row of the table. A flight that's flown has the position of its aircraft, and its times.
data Order { flight: FlightId, flown: (Int, Leg)? }

fn read_order(today: Day, cells: [Str]) -> Order {
  id = flight_id(today, cells[0])
  flight = today.flights[id]
  expect not flight.has_departed()
  expect cells[1..4].join(" ")
    == "{flight.from.code}-{flight.to.code} {flight.passengers.with_commas()} {format(flight.departs)}"
  if cells[4..] == ["canceled"] { return Order { flight: id, flown: none } }

  leg = Leg { service: :flight(id), departs: at(cells[4]), lands: at(cells[5]) }
  tail = cells[if cells[6] == "-" { 7 } else { 8 }]
  delay = if leg.departs == flight.departs { "-" } else { "{leg.departs - flight.departs} min" }
  swap = if tail == flight.aircraft.tail { "" } else { " (was {flight.aircraft.tail})" }
  expect cells[6..].join(" ") == "{delay} {tail}{swap}"
  expect delay != "-" or swap != ""
  aircraft = today.aircraft.find_where(aircraft => aircraft.tail == tail) else panic("no such tail")
  Order { flight: id, flown: (aircraft, leg) }
}

fn routes_from(today: Day, orders: [Order], ferries: [(Int, Leg)]) -> List<List<Leg>> {
  var routes = List.filled(today.aircraft.size, List<Leg>())
  for (aircraft, leg) in ferries { routes[aircraft].push(leg) }
  for id: FlightId, flight in today.flights {
    if orders.first_where(order => order.flight == id) is some(order) {
      if order.flown is some((aircraft, leg)) { routes[aircraft].push(leg) }
    } else {
      routes[Int(flight.aircraft)].push(Leg {
        service: :flight(id),
        departs: flight.actual?.departed else flight.departs,
        lands: flight.actual?.lands else flight.arrives,
      })
    }
  }

  routes.map(route => route.sorted_by(leg => leg.departs))
}

// Reads a row such as "Cancel the round trip LHR-AMS-LHR: XA11, XA12".
fn read_trip(today: Day, row: Str) -> List<FlightId>? {
  (stops, names) = (try row.strip_prefix("Cancel the round trip ")).cut(':')
  trip = (try names).split(',').map(name => flight_id(today, name.trim()))
  expect stops
    == "{trip[0].from.code}-{trip.map(id => today.airports[today.flights[id].to].code).join("-")}"
  expect trip[trip.size - 1].to == trip[0].from
  trip
}

// Reads a row such as "Cancel one way LHR-ZRH: XA13".
fn read_one_way(today: Day, row: Str) -> FlightId? {
  (route, name) = (try row.strip_prefix("Cancel one way ")).cut(':')
  id = flight_id(today, (try name).trim())
  expect route == "{id.from.code}-{id.to.code}" and id.from != id.to
  id
}

// Turns "Swap at LHR: G-CHAR takes XA11, XA12 from G-ALFA" into a line for each of its flights.
fn read_swaps(today: Day, row: Str) -> List<Text> {
  (kinds, words) = (
    row.words().filter(word => word.starts_with("(")),
    row.words()
      .filter(word => not word.starts_with("("))
      .map(word => word.trim_chars(ascii_set(",:"))),
  )
  if words[0] != "Swap" { return [] }
  planes = [words[3], words[words.size - 1]].map(tail => {
    copy today.aircraft.first_where(aircraft => aircraft.tail == tail) else panic("no such tail")
  })

  if planes[0].kind == planes[1].kind {
    expect kinds.is_empty()
  } else {
    expect planes.all(plane => row.contains(" {plane.tail} ({plane.kind})"))
  }

  names = words[5..words.size - 2]
  expect words[2] == flight_id(today, names[0]).from.code
  names.map(name => "{name} goes from {words[words.size - 1]} to {words[3]}")
}

fn swaps(today: Day, followed: Plan) -> List<Text> {
  var lines = List<Text>()
  for a, route in followed.routes {
    for leg in route {
      flight = today.flights[leg.flight() else continue]
      if Int(flight.aircraft) == a { continue }
      lines.push("{flight.name} goes from {flight.aircraft.tail} to {today.aircraft[a].tail}")
    }
  }

  lines
}

fn overnight_moves(today: Day, followed: Plan) -> List<Text> {
  var rows = List<Text>()
  for a, scheduled in routes_from(today, [], []) {
    aircraft = today.aircraft[a]
    due = if scheduled.last() is some(leg) { leg.to(today) } else { aircraft.starts_at }
    parked = if followed.routes[a].last() is some(leg) { leg.to(today) } else { aircraft.starts_at }
    if parked != due {
      rows.push("Tonight: {aircraft.tail} stays at {parked.code} in place of {due.code}")
    }
  }

  rows
}

// Goes round the airports tonight, and counts the planes of each type.
fn shortages(today: Day, followed: Plan) -> List<Text> {
  scheduled = routes_from(today, [], [])
  var rows = List<Text>()
  for id: AirportId, airport in today.airports {
    for kind in Set.of(today.aircraft.map(aircraft => aircraft.kind)).keys().sorted() {
      lacking = planes_at(today, scheduled, id, kind) - planes_at(today, followed.routes, id, kind)
      if lacking > 0 {
        rows.push("Short tonight: {airport.code} lacks {lacking} {kind}")
      }
    }
  }

  rows
}

fn planes_at(today: Day, routes: [List<Leg>], airport: AirportId, kind: Str) -> Int {
  var planes = 0
  for a, aircraft in today.aircraft {
    parked = if routes[a].last() is some(leg) { leg.to(today) } else { aircraft.starts_at }
    if parked == airport and aircraft.kind == kind { planes += 1 }
  }

  planes
}

fn impact(today: Day, orders: [Order]) -> List<Text> {
  canceled = orders.filter(order => order.flown is none)
  delayed = orders.filter(order => delay(today, order) > 0)
  minutes = delayed.sum(order => delay(today, order) * order.flight.passengers)
  detail = if delayed.map(order => delay(today, order)).max() is some(longest) {
    ", by up to {longest} min ({minutes.with_noun("passenger-minute")})"
  } else {
    ""
  }

  ["Canceled: {headcount(today, canceled)}", "Delayed:  {headcount(today, delayed)}{detail}"]
}

fn delay(today: Day, order: Order) -> Int {
  if order.flown is some((_, leg)) { leg.departs - order.flight.departs } else { 0 }
}

fn headcount(today: Day, orders: [Order]) -> Text {
  if orders.is_empty() { return "nobody" }
  passengers = orders.sum(order => order.flight.passengers)
  "{passengers.with_noun("passenger")} on {orders.size.with_noun("flight")}"
}

fn score(today: Day, followed: Plan) -> Int {
  legs = followed.routes.flat_map(route => route)
  stranded = followed.canceled.flat_map(trip => trip).sum(id => id.passengers)
  legs.sum(leg => match leg.service {
    :flight(id) => if id.actual is none { (leg.departs - id.departs) * id.passengers } else { 0 }
    :ferry(id) => id.minutes * today.weights.ferry_minute
  })
    + stranded * today.weights.canceled_passenger
    + swaps(today, followed).size * today.weights.swapped_flight
}
