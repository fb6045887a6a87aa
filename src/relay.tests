import ./clock { format }
import ./input

// Plane n flies out and back from 13:00 plus n times half an hour, and has only just been turned
// around in time for the departure before its own. The last plane has nothing to fly.
fn staggered_day(planes: Int) -> Day {
  var fleet = List<Text>(), flights = List<Text>()
  for n in 0..planes {
    fleet.push("\{\"tail\": \"P{n}\", \"type\": \"A\", \"turnaround\": 30, \"starts_at\": \"OUT\"}")
    departs = 13 * 60 + 30 * n
    flights.push(flight("IN{n}", n, "OUT", "HUB", 11 * 60, departs - 60, `, "departed": "11:00"`))
    if n == planes - 1 { continue }
    flights.push(flight("A{n}", n, "HUB", "OUT", departs, departs + 200, ""))
    flights.push(flight("B{n}", n, "OUT", "HUB", departs + 230, departs + 430, ""))
  }

  input.read_day(
    `{"now": "12:00", "day_ends": "06:00+1", "grounded": [{"aircraft": "P0"}],`
      + `"airports": [{"code": "HUB"}, {"code": "OUT"}],`
      + "\"aircraft\": [{fleet.join(",")}], \"flights\": [{flights.join(",")}]}"
  )
}

fn flight(id: Str, plane: Int, from: Str, to: Str, departs: Int, arrives: Int, rest: Str) -> Text {
  "\{\"id\": \"{id}\", \"aircraft\": \"P{plane}\", \"from\": \"{from}\", \"to\": \"{to}\", "
    + "\"departs\": \"{format(departs)}\", \"arrives\": \"{format(arrives)}\", \"passengers\": 100{rest}}"
}

test "a chain of eleven swaps reaches the idle plane, and nobody is late" {
  today = staggered_day(12)
  var solver = Solver(today), found = Beam { width: 1 }
  start = Roster.as_scheduled(today, edit solver)
  pass_on(today, edit solver, start, AircraftId(0), edit found)
  expect found.rosters[0].cost == Cost { score: 22 * 500, changes: 22 }
}
