import ./budget { whole_budget }
import ./clock { format }
import ./sketch

// Plane n flies out and back from 13:00 plus n times half an hour, and has only just been turned
// around in time for the departure before its own. The last plane has nothing to fly.
fn staggered_day(planes: Int) -> Day {
  var lines: List<Text> = ["day_ends 06:00+1", "airports HUB OUT", "grounded P0"]
  for n in 0..planes {
    departs = 13 * 60 + 30 * n
    lines.push("plane P{n} A OUT")
    lines.push("flight IN{n} P{n} OUT-HUB 11:00 {format(departs - 60)} 100 departed=11:00")
    if n == planes - 1 { continue }
    lines.push("flight A{n} P{n} HUB-OUT {format(departs)} {format(departs + 200)} 100")
    lines.push("flight B{n} P{n} OUT-HUB {format(departs + 230)} {format(departs + 430)} 100")
  }

  sketch.to_day(lines.join("\n"))
}

test "a chain of eleven swaps reaches the idle plane, and nobody is late" {
  today = staggered_day(12)
  var solver = Solver(today), found = Beam { width: 1 }
  start = Roster.as_scheduled(today, edit solver)
  pass_on(today, edit solver, whole_budget(today), start, AircraftId(0), edit found)
  expect found.rosters[0].cost == Cost { score: 22 * 500, changes: 22 }
}
