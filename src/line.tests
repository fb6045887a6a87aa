import ./helpers { Edit, ferry_routes, flight_id, leg_name, noon_with }

const alfa = AircraftId(0)
const charlie = AircraftId(2)
const night_check = `"from": "21:00", "to": "04:00+1"`

fn ways_of(today: Day, aircraft: AircraftId, names: Str, count: Int = 9) -> List<Text> {
  var solver = Solver(today)
  line = names.words().map(name => flight_id(today, name))
  end = solver.stop(aircraft, line, line.size)
  listed(today, solver.ways(Duty { aircraft, flights: line, end }, count))
}

// Lists each way with its score and its legs, and then the canceled trips in brackets.
fn listed(today: Day, ways: [Way]) -> List<Text> {
  ways.map(way => {
    legs = way.legs.map(leg => leg_name(today, leg))
    trips = way.canceled.map(trip => "({trip.map(id => today.flights[id].name).join(" ")})")
    "{way.cost.score}: {(legs + trips).join(" ")}"
  })
}

test "a delay is weighed against a cancellation" {
  expect ways_of(noon_with([("16:30", "13:00")]), alfa, "XA11 XA12 XA13")
    == ["8560: XA11@13:00 XA12@14:55 XA13@17:30", "93000: XA13@17:30 (XA11 XA12)"]
  expect ways_of(noon_with([]), alfa, "XA11 XA12 XA13")
    == ["93000: XA13@17:30 (XA11 XA12)"]  // Delayed, XA13 would land as Zurich closes.
  expect ways_of(noon_with([("16:30", "16:29")]), alfa, "XA11 XA12 XA13")
    == ["93000: XA13@17:30 (XA11 XA12)", "102249: XA11@16:29 XA12@18:24 XA13@20:19"]
}

test "with round trips as the only remedy, a one-way flight can't be canceled" {
  today = noon_with([(`, "until": "16:30"`, "")])
  expect ways_of(today, alfa, "XA11 XA12") == ["93000: (XA11 XA12)"]
  expect ways_of(today, alfa, "XA11 XA12 XA13") == []
}

test "another aircraft's flights count as swapped, and need enough seats" {
  expect ways_of(noon_with([]), charlie, "XA11 XA12", 1) == ["1000: XA11@12:30 XA12@14:30"]
  expect ways_of(noon_with([("168", "161")]), charlie, "XA11 XA12") == ["93000: (XA11 XA12)"]
}

test "a trip that can't be back for maintenance waits until it's over" {
  expect ways_of(
    noon_with([(night_check, `"from": "16:50", "to": "17:00"`)]),
    charlie,
    "XA31 XA32",
    1,
  ) == ["0: XA31@13:30 XA32@15:30"]
  expect ways_of(
    noon_with([(night_check, `"from": "16:49", "to": "17:00"`)]),
    charlie,
    "XA31 XA32",
    1,
  ) == ["16195: XA31@17:00 XA32@18:55"]
}

test "a line can't end away from tonight's maintenance" {
  expect ways_of(noon_with([]), charlie, "XA31") == []
}

test "a plane that's still in the air when its maintenance starts has no way" {
  inbound = (`"aircraft": "G-CHAR", "airport"`, `"aircraft": "G-BRAV", "airport"`)
  bravo = AircraftId(1)
  expect ways_of(noon_with([inbound, ("21:00", "12:30")]), bravo, "") == ["0: "]
  expect ways_of(noon_with([inbound, ("21:00", "12:29")]), bravo, "") == []
}

test "an empty flight isn't canceled for nothing" {
  today = noon_with([(`: 41`, `: 0`), (`: 37`, `: 0`)])
  expect ways_of(today, charlie, "XA31 XA32", 1) == ["0: XA31@13:30 XA32@15:30"]
}

// Lists the ways with every remedy, for a line that ends at the airport with this code.
fn all_ways(today: Day, aircraft: AircraftId, names: Str, end: Str) -> List<Text> {
  var solver = Solver(today, remedies: :all)
  line = names.words().map(name => flight_id(today, name))
  airport = today.airports.find_where(airport => airport.code == end) else panic("no such airport")
  listed(today, solver.ways(Duty { aircraft, flights: line, end: AirportId(airport) }, 9))
}

fn noon_with_ferries(routes: [Str], edits: [Edit] = []) -> Day {
  noon_with([ferry_routes(routes)] + edits)
}

test "a ferry fetches a flight from another airport, and leaves as early as it can" {
  expect all_ways(noon_with_ferries(["LHR-AMS 70"]), charlie, "XA12", "LHR")
    == ["7500: LHR-AMS@12:00 XA12@14:30", "44400: (XA12)"]
  expect all_ways(noon_with_ferries(["LHR-AMS 70 earliest=13:00"]), charlie, "XA12", "LHR")[0]
    == "9720: LHR-AMS@13:00 XA12@14:45"
  expect all_ways(noon_with([]), charlie, "XA12", "LHR") == ["44400: (XA12)"]
}

test "a ferry gets a plane into position, and only after that is it left standing" {
  expect all_ways(noon_with_ferries(["LHR-ZRH 90"]), alfa, "XA13", "ZRH")
    == ["0: XA13@17:30", "60300: LHR-ZRH@16:30 (XA13)", "51300: (XA13)"]
}

test "ferries take a plane to its maintenance between two flights" {
  visit = (`"LHR", "from": "21:00", "to": "04:00+1"`, `"EDI", "from": "16:30", "to": "17:00"`)
  expect all_ways(
    noon_with_ferries(["DUB-EDI 50", "EDI-DUB 50"], [visit]),
    charlie,
    "XA31 XA32",
    "LHR",
  ) == ["16475: XA31@13:30 DUB-EDI@15:25 EDI-DUB@17:00 XA32@18:25"]
}

test "a ferry that scores nothing still isn't sent for nothing" {
  free = (`"day_ends"`, `"weights": {"ferry_minute": 0}, "day_ends"`)
  expect all_ways(
    noon_with_ferries(["LHR-DUB 5", "DUB-LHR 5"], [free]),
    charlie,
    "XA31 XA32",
    "LHR",
  )[0] == "0: XA31@13:30 XA32@15:30"
}
