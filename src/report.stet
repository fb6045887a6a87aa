// Words the day and its plans for the controller.
import unicode
import ./clock { format }
import ./day { Aircraft, AircraftId, Appointment, Day, FlightId }
import ./obstacle { Obstacle }
import ./plan { Change, EmptyLeg, Impact, Leg, Plan, Tally }
import ./rules { Shortage }
import ./timing

// Says what's grounded, and what's at stake.
pub fn situation(today: Day) -> Text {
  claim every aircraft in today.aircraft {
    every appointment in aircraft.later_appointments {
      result.contains(left_for_later(today, aircraft, appointment))
    }
  }

  var text = ""
  for id: AircraftId, aircraft in today.aircraft {
    how_long = match aircraft.status {
      :serviceable => continue
      :grounded_until(minute) => "until {format(minute)}"
      :grounded_all_day => "for the rest of the day"
    }

    remaining = today.remaining(id)
    place = timing.start_of(today, id).airport
    passengers = remaining.sum(flight => flight.passengers)
    text.add("{aircraft.tail} is grounded at {place.code} {how_long}, with ")
    text.add(
      "{remaining.size.with_noun("flight")} and {passengers.with_noun("passenger")} to go.\n"
    )
  }

  // Tonight's appointment reads as this morning's if its +1 was forgotten, so name each of these.
  for aircraft in today.aircraft {
    for appointment in aircraft.past_appointments {
      text.add("{aircraft.tail}'s {describe(today, appointment)} is taken as done.\n")
    }
  }

  for a, aircraft in today.aircraft {
    for at, appointment in aircraft.later_appointments {
      // Adding a line loses none of those before it. The proof is slow without these.
      invariant every done in today.aircraft[..a] {
        every earlier in done.later_appointments {
          text.contains(left_for_later(today, done, earlier))
        }
      }

      // The same goes for this aircraft's.
      invariant every earlier in aircraft.later_appointments[..at] {
        text.contains(left_for_later(today, aircraft, earlier))
      }

      text.add(left_for_later(today, aircraft, appointment))
    }
  }

  text
}

fn left_for_later(today: Day, aircraft: Aircraft, appointment: Appointment) -> Text {
  claim result.starts_with(aircraft.tail) and result.contains(describe(today, appointment))

  "{aircraft.tail}'s {describe(today, appointment)} is left for a later day's plan.\n"
}

fn describe(today: Day, appointment: Appointment) -> Text {
  code = today.airports[appointment.airport].code
  "maintenance at {code} from {format(appointment.from)} to {format(appointment.to)}"
}

pub fn no_plan(today: Day, obstacles: [Obstacle]) -> Text {
  var text = "\nNo plan was found that keeps every rule. "

  // The search should always find a plan if there's no obstacle, but that's only tested. If it ever
  // misses one, the controller mustn't be given an empty list of reasons, and stop looking.
  if obstacles.is_empty() {
    return text + "But there is one, since each plane can keep them on its own flights.\n"
  }

  text.add("On its own flights:\n")
  for obstacle in obstacles {
    aircraft = today.aircraft[obstacle.aircraft]
    problem = match obstacle.reason {
      :misses_maintenance => {
        "keep its " + aircraft.appointments.map(visit => describe(today, visit)).join(" and its ")
      }
      :out_of_position => {
        from = timing.start_of(today, obstacle.aircraft).airport
        to = today.overnight(obstacle.aircraft)
        "get from {from.code} to {to.code} by {format(today.ends)}, to be in position for tomorrow"
      }
    }

    text.add("  {aircraft.tail} can't {problem}.\n")
  }

  text
}

// This goes before plans that lack planes tonight.
pub fn last_resort(today: Day, obstacles: [Obstacle]) -> Text {
  no_plan(today, obstacles) + "\nThese plans leave the fleet out of position.\n"
}

pub fn ranked(today: Day, plans: [Plan]) -> Text {
  proved require every shown in plans { rules.is_safe(today, shown) }
  claim every shown in plans {
    every row in details(today, shown) { result.contains(indented(row)) }
  }

  var text = ""
  for rank, shown in plans {
    text.add("\nPlan {rank + 1} of {plans.size}, score {shown.cost(today).score.with_commas()}\n")
    rows = details(today, shown)
    for at, row in rows {
      invariant every done in plans[..rank] {
        every earlier in details(today, done) { text.contains(indented(earlier)) }
      }

      invariant every earlier in rows[..at] { text.contains(indented(earlier)) }

      text.add(indented(row))
    }
  }

  text
}

fn indented(row: Str) -> Text {
  claim result.contains(row)

  if row.is_empty() { "\n" } else { "  {row}\n" }
}

fn details(today: Day, shown: Plan) -> List<Text> {
  claim every trip in shown.canceled { trip.is_empty() or result.has(cancellation(today, trip)) }
  claim if shown.changes(today).size > 0 {
    every row in flight_table(today, shown) { result.has(row) }
  }

  claim every empty in shown.ferries() { result.has(ferry_row(today, empty)) }
  claim if shown.changes(today).size + shown.ferries().size > 0 {
    impact_rows(shown.impact(today)).is_prefix_of(result)
      and every shortage in rules.shortages(today, shown) { result.has(short_row(today, shortage)) }
  }

  changes_flights = not shown.changes(today).is_empty()
  if not changes_flights and shown.ferries().is_empty() {
    return ["Nothing has to change, and no passenger is affected."]
  }

  var rows = impact_rows(shown.impact(today))
  rows.append(ferry_rows(today, shown))
  for a, route in shown.routes { rows.append(swaps(today, AircraftId(a), route)) }
  rows.append(cancellations(today, shown))
  for a, route in shown.routes { rows.append(new_overnight(today, AircraftId(a), route)) }
  rows.append(short_rows(today, shown))
  if changes_flights {
    rows.push("")
    rows.append(flight_table(today, shown))
    rows.push("No other flight changes.")
  } else {
    rows.push("No flight changes.")
  }

  rows
}

fn impact_rows(impact: Impact) -> List<Text> {
  minutes = impact.passenger_minutes.with_noun("passenger-minute")
  total = ", by up to {impact.longest_delay} min ({minutes})"
  [
    "Canceled: {headcount(impact.canceled)}",
    "Delayed:  {headcount(impact.delayed)}{if impact.delayed.flights == 0 { "" } else { total[..] }}",
  ]
}

fn headcount(tally: Tally) -> Text {
  if tally.flights == 0 { return "nobody" }
  "{tally.passengers.with_noun("passenger")} on {tally.flights.with_noun("flight")}"
}

fn ferry_rows(today: Day, shown: Plan) -> List<Text> {
  claim every empty in shown.ferries() { result.has(ferry_row(today, empty)) }

  shown.ferries().sorted_by(empty => empty.leg.departs).map(empty => ferry_row(today, empty))
}

fn ferry_row(today: Day, empty: EmptyLeg) -> Text {
  EmptyLeg { aircraft, leg } = empty
  (from, to) = (leg.from(today), leg.to(today))
  times = "at {format(leg.departs)} and lands at {format(leg.lands)}"
  "Ferry {from.code}-{to.code}: {aircraft.tail} leaves empty {times}"
}

// Has a row for each run of flights that this aircraft takes over from another.
fn swaps(today: Day, aircraft: AircraftId, route: [Leg]) -> List<Text> {
  var rows = List<Text>()
  for run in route.filter_map(leg => leg.flight()).chunks_by(id => today.flights[id].aircraft) {
    first = today.flights[run[0]]
    if first.aircraft == aircraft { continue }
    flights = names(today, run)
    (taker, giver) = (today.aircraft[aircraft], today.aircraft[first.aircraft])
    rows.push(
      "Swap at {first.from.code}: {label(taker, giver)} takes {flights} from {label(giver, taker)}"
    )
  }

  rows
}

// The gate has to reseat people if the other plane in a swap is of another type.
fn label(aircraft: Aircraft, other: Aircraft) -> Text {
  if aircraft.kind == other.kind { aircraft.tail } else { "{aircraft.tail} ({aircraft.kind})" }
}

fn cancellations(today: Day, shown: Plan) -> List<Text> {
  claim every trip in shown.canceled { result.has(cancellation(today, trip)) }

  // The round trips all tie, and so keep their order.
  shown.canceled
    .sorted_by(trip => if is_one_way(today, trip) {
      (1, today.flights[trip[0]].departs, Int(trip[0]))
    } else {
      (0, 0, 0)
    })
    .map(trip => cancellation(today, trip))
}

fn is_one_way(today: Day, trip: [FlightId]) -> Bool {
  trip is [only] and today.flights[only].from != today.flights[only].to
}

fn cancellation(today: Day, trip: [FlightId]) -> Text {
  if is_one_way(today, trip) {
    flight = today.flights[trip[0]]
    return "Cancel one way {flight.from.code}-{flight.to.code}: {flight.name}"
  }

  // A round trip that's made of two aircraft's flights may be listed from its later one.
  first = trip.find_min_by(id => today.flights[id].departs) else panic("a trip has a flight")
  flights = trip[first..] + trip[..first]
  stops = flights.map(id => today.airports[today.flights[id].from].code)
  "Cancel the round trip {stops.join("-")}-{stops[0]}: {names(today, flights)}"
}

fn new_overnight(today: Day, aircraft: AircraftId, route: [Leg]) -> List<Text> {
  scheduled = today.overnight(aircraft)
  planned = if route.last() is some(leg) { leg.to(today) } else { aircraft.starts_at }
  if planned == scheduled { return [] }
  ["Tonight: {aircraft.tail} stays at {planned.code} in place of {scheduled.code}"]
}

fn short_rows(today: Day, shown: Plan) -> List<Text> {
  claim every shortage in rules.shortages(today, shown) { result.has(short_row(today, shortage)) }

  rules.shortages(today, shown)
    .sorted_by(short => (Int(short.airport), unicode.lower(short.kind), short.kind))
    .map(shortage => short_row(today, shortage))
}

fn short_row(today: Day, shortage: Shortage) -> Text {
  Shortage { airport, kind, planes } = shortage
  "Short tonight: {airport.code} lacks {planes.with_commas()} {kind}"
}

fn names(today: Day, flights: [FlightId]) -> Text {
  flights.map(id => today.flights[id].name).join(", ")
}

const alignments: List<unicode.Align> = [:left, :left, :right, :left, :left, :left, :right]

fn flight_table(today: Day, shown: Plan) -> List<Text> {
  claim every line in unicode.format_table(flight_rows(today, shown), alignments).lines() {
    any row in result { row == line }
  }

  unicode.format_table(flight_rows(today, shown), alignments).lines().map(line => Text(line))
}

fn flight_rows(today: Day, shown: Plan) -> List<List<Text>> {
  claim result.size == 1 + shown.changes(today).size
  claim every change in shown.changes(today) { result.has(flight_row(today, change)) }

  var rows: List<List<Text>> = [
    ["Flight", "Route", "Passengers", "Scheduled", "Departs", "Lands", "Delay", "Aircraft"],
  ]
  for change in shown.changes(today).sorted_by(change => today.flights[change.flight].departs) {
    rows.push(flight_row(today, change))
  }

  rows
}

fn flight_row(today: Day, change: Change) -> List<Text> {
  flight = today.flights[change.flight]
  var row: List<Text> = [
    flight.name,
    "{flight.from.code}-{flight.to.code}",
    flight.passengers.with_commas(),
    format(flight.departs),
  ]
  match change.outcome {
    :canceled => row.push("canceled")
    :flown(aircraft, leg) => {
      delay = leg.departs - flight.departs
      row.push(format(leg.departs))
      row.push(format(leg.lands))
      row.push(if delay > 0 { "{delay} min" } else { "-" })
      row.push(aircraft.tail)
      if aircraft != flight.aircraft { row.push("(was {flight.aircraft.tail})") }
    }
  }

  row
}
