// Lets a test describe a day and a plan in a few words.
import ./clock { Minute }
import ./day { Day, FerryId, FlightId }
import ./input
import ./plan { Leg, Plan }

pub const noon: Str = embed "../examples/noon.json"

pub fn at(text: Str) -> Minute { clock.parse(text) else panic("a test's time is well formed") }

// Returns the example day, with each piece of its JSON replaced.
pub fn noon_with(edits: [(Str, Str)]) -> Day {
  var source: Text = noon
  for (before, after) in edits {
    expect source.contains(before)
    source = source.replace_first(before, after)
  }

  input.read_day(source)
}

// These edits make G-CHAR an A319, and put that in the others' family.
pub const a319 = (`"A320", "seats": 168`, `"A319", "seats": 168`)
pub const one_family = (`"day_ends"`, `"families": [["A319", "A320"]], "day_ends"`)

// Returns a `ferries` field, and the start of the one that follows, to put in place of `"now"`. A
// route reads "LHR-AMS 70", or "LHR-AMS 70 12:30" if it has an earliest takeoff.
pub fn ferries_before_now(routes: [Str]) -> Text {
  entries = routes.map(route => {
    words = route.split_in(ascii_set("- ")).list()
    earliest = if words.get(3) is some(time) { ", \"earliest\": \"{time}\"" } else { "" }
    "\{\"from\": \"{words[0]}\", \"to\": \"{words[1]}\", \"minutes\": {words[2]}{earliest}}"
  })

  "\"ferries\": [{entries.join(", ")}], \"now\""
}

pub fn flight_id(today: Day, name: Str) -> FlightId {
  FlightId(today.flights.find_where(flight => flight.name == name) else panic("no such flight"))
}

pub fn ferry_id(today: Day, route: Str) -> FerryId? {
  FerryId(try today.ferries.find_where(ferry => "{ferry.from.code}-{ferry.to.code}" == route))
}

// Returns a flight's name, or a ferry's route, with its takeoff.
pub fn leg_name(today: Day, leg: Leg) -> Text {
  (from, to) = (leg.from(today), leg.to(today))
  name = if leg.flight() is some(id) {
    copy today.flights[id].name
  } else {
    "{from.code}-{to.code}"
  }

  "{name}@{clock.format(leg.departs)}"
}

// A route reads "XA10 XA11@16:30 XA12@18:25>19:00". A flight with no time keeps the one that it
// has, and one with no landing time keeps its flying time. A ferry reads "LHR-AMS@12:00".
pub fn plan_of(today: Day, routes: [Str], canceled: [Str]) -> Plan {
  Plan {
    routes: routes.map(route => route.words().map(word => leg_of(today, word))),
    canceled: canceled.map(trip => trip.words().map(name => flight_id(today, name))),
  }
}

fn leg_of(today: Day, word: Str) -> Leg {
  (takeoff, landing) = word.cut('>')
  (name, time) = takeoff.cut('@')
  if ferry_id(today, name) is some(ferry) {
    takes_off = at(time else panic("a ferry has a time"))
    arrives = if landing is some(text) { at(text) } else { takes_off + ferry.minutes }
    return Leg { service: :ferry(ferry), departs: takes_off, lands: arrives }
  }

  id = flight_id(today, name)
  flight = today.flights[id]
  if time is none and flight.actual is some(actual) {
    return Leg { service: :flight(id), departs: actual.departed, lands: actual.lands }
  }

  departs = if time is some(text) { at(text) } else { flight.departs }
  lands = if landing is some(text) { at(text) } else { departs + flight.arrives - flight.departs }
  Leg { service: :flight(id), departs, lands }
}

// Lists a plan's changes, as in "XA11 G-CHAR@12:30, XA31 canceled".
pub fn summary(today: Day, plan: Plan) -> Text {
  plan.changes(today)
    .sorted_by(change => Int(change.flight))
    .map(change => {
      name = today.flights[change.flight].name
      match change.outcome {
        :canceled => "{name} canceled"
        :flown(id, leg) => "{name} {today.aircraft[id].tail}@{clock.format(leg.departs)}"
      }
    })
    .join(", ")
}
