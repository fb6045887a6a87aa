import ./helpers { flight_id, leg_name, noon_with }

const alfa = AircraftId(0)
const charlie = AircraftId(2)
const night_check = `"from": "21:00", "to": "04:00+1"`

// Lists each way with its score and its flights, and then the canceled trips in brackets.
fn ways_of(today: Day, aircraft: AircraftId, names: Str, count: Int = 9) -> List<Text> {
  var solver = Solver(today)
  solver.ways(aircraft, names.words().map(name => flight_id(today, name)), count).map(way => {
    legs = way.legs.map(leg => leg_name(today, leg))
    trips = way.canceled.map(trip => "({trip.map(id => today.flights[id].name).join(" ")})")
    "{way.cost.score}: {(legs + trips).join(" ")}"
  })
}

test "a delay is weighed against a cancellation" {
  expect ways_of(noon_with([("16:30", "13:00")]), alfa, "XA11 XA12 XA13")
    == ["8560: XA11@13:00 XA12@14:55 XA13@17:30", "93000: XA13@17:30 (XA11 XA12)"]
  expect ways_of(noon_with([]), alfa, "XA11 XA12 XA13")
    == ["93000: XA13@17:30 (XA11 XA12)"]  // Delayed, XA13 would land as Zurich closes.
  expect ways_of(noon_with([("16:30", "16:29")]), alfa, "XA11 XA12 XA13")
    == ["93000: XA13@17:30 (XA11 XA12)", "102249: XA11@16:29 XA12@18:24 XA13@20:19"]
}

test "a one-way flight can't be canceled" {
  today = noon_with([(`, "until": "16:30"`, "")])
  expect ways_of(today, alfa, "XA11 XA12") == ["93000: (XA11 XA12)"]
  expect ways_of(today, alfa, "XA11 XA12 XA13") == []
}

test "another aircraft's flights count as swapped, and need enough seats" {
  expect ways_of(noon_with([]), charlie, "XA11 XA12", 1) == ["1000: XA11@12:30 XA12@14:30"]
  expect ways_of(noon_with([("168", "161")]), charlie, "XA11 XA12") == ["93000: (XA11 XA12)"]
}

test "a trip that can't be back for maintenance waits until it's over" {
  expect ways_of(
    noon_with([(night_check, `"from": "16:50", "to": "17:00"`)]),
    charlie,
    "XA31 XA32",
    1,
  ) == ["0: XA31@13:30 XA32@15:30"]
  expect ways_of(
    noon_with([(night_check, `"from": "16:49", "to": "17:00"`)]),
    charlie,
    "XA31 XA32",
    1,
  ) == ["16195: XA31@17:00 XA32@18:55"]
}

test "a line can't end away from tonight's maintenance" {
  expect ways_of(noon_with([]), charlie, "XA31") == []
}

test "a plane that's still in the air when its maintenance starts has no way" {
  inbound = (`"aircraft": "G-CHAR", "airport"`, `"aircraft": "G-BRAV", "airport"`)
  bravo = AircraftId(1)
  expect ways_of(noon_with([inbound, ("21:00", "12:30")]), bravo, "") == ["0: "]
  expect ways_of(noon_with([inbound, ("21:00", "12:29")]), bravo, "") == []
}

test "an empty flight isn't canceled for nothing" {
  today = noon_with([(`: 41`, `: 0`), (`: 37`, `: 0`)])
  expect ways_of(today, charlie, "XA31 XA32", 1) == ["0: XA31@13:30 XA32@15:30"]
}
