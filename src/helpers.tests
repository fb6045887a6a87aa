// Lets a test describe a day and a plan in a few words.
import ./clock { Minute }
import ./day { Day, FerryId, FlightId }
import ./input
import ./plan { Leg, Plan }
import ./sketch

pub const noon: Str = embed "../examples/noon.json"

pub fn at(text: Str) -> Minute { clock.parse(text) else panic("a test's time is well formed") }

// A piece of the example's JSON, and what takes its place.
pub type Edit = (Text, Text)

// Returns the example's file after these edits. Each replaces the first piece that matches.
pub fn noon_file(edits: [Edit]) -> Text {
  var source: Text = noon
  for (before, after) in edits {
    expect source.contains(before)
    source = source.replace_first(before, after)
  }

  source
}

pub fn noon_with(edits: [Edit]) -> Day { input.read_day(noon_file(edits)) }

// This edit puts some lines of a sketch, all of one kind, at the start of their list.
pub fn adding(lines: [Text]) -> Edit {
  entries = lines.map(line => sketch.entry(line.words().list()))
  expect entries.all(entry => entry.list == entries[0].list)
  opening = "\"{entries[0].list}\": ["
  added = opening + entries.map(entry => entry.text).join(", ")
  if noon.contains(opening) { (opening, "{added}, ") } else { (`"now"`, "{added}], \"now\"") }
}

// A route reads "LHR-AMS 70", or "LHR-AMS 70 earliest=12:30".
pub fn ferry_routes(routes: [Str]) -> Edit { adding(routes.map(route => "ferry {route}")) }

// These edits make G-CHAR an A319, and put that in the others' family.
pub const a319: Edit = (`"A320", "seats": 168`, `"A319", "seats": 168`)
pub const one_family: Edit = (`"day_ends"`, `"families": [["A319", "A320"]], "day_ends"`)

pub fn flight_id(today: Day, name: Str) -> FlightId {
  FlightId(today.flights.find_where(flight => flight.name == name) else panic("no such flight"))
}

pub fn ferry_id(today: Day, route: Str) -> FerryId? {
  FerryId(try today.ferries.find_where(ferry => "{ferry.from.code}-{ferry.to.code}" == route))
}

// Returns a flight's name, or a ferry's route, with its takeoff.
pub fn leg_name(today: Day, leg: Leg) -> Text {
  (from, to) = (leg.from(today), leg.to(today))
  name = if leg.flight() is some(id) {
    copy today.flights[id].name
  } else {
    "{from.code}-{to.code}"
  }

  "{name}@{clock.format(leg.departs)}"
}

// A route reads "XA10 XA11@16:30 XA12@18:25>19:00". A flight with no time keeps the one that it
// has, and one with no landing time keeps its flying time. A ferry reads "LHR-AMS@12:00".
pub fn plan_of(today: Day, routes: [Str], canceled: [Str]) -> Plan {
  Plan {
    routes: routes.map(route => route.words().map(word => leg_of(today, word))),
    canceled: canceled.map(trip => trip.words().map(name => flight_id(today, name))),
  }
}

fn leg_of(today: Day, word: Str) -> Leg {
  (takeoff, landing) = word.cut('>')
  (name, time) = takeoff.cut('@')
  if ferry_id(today, name) is some(ferry) {
    takes_off = at(time else panic("a ferry has a time"))
    arrives = if landing is some(text) { at(text) } else { takes_off + ferry.minutes }
    return Leg { service: :ferry(ferry), departs: takes_off, lands: arrives }
  }

  id = flight_id(today, name)
  flight = today.flights[id]
  if time is none and flight.actual is some(actual) {
    return Leg { service: :flight(id), departs: actual.departed, lands: actual.lands }
  }

  departs = if time is some(text) { at(text) } else { flight.departs }
  lands = if landing is some(text) { at(text) } else { departs + flight.arrives - flight.departs }
  Leg { service: :flight(id), departs, lands }
}

// Lists a plan's changes, as in "XA11 G-CHAR@12:30, XA31 canceled".
pub fn summary(today: Day, plan: Plan) -> Text {
  plan.changes(today)
    .sorted_by(change => Int(change.flight))
    .map(change => {
      name = today.flights[change.flight].name
      match change.outcome {
        :canceled => "{name} canceled"
        :flown(id, leg) => "{name} {today.aircraft[id].tail}@{clock.format(leg.departs)}"
      }
    })
    .join(", ")
}
