import ./exhaustive
import ./helpers { Edit, a319, adding, ferry_routes, one_family, noon_with, plan_of }
import ./line { Duty, Solver }
import ./random_days { ferry_days }
import ./roster { Detour }
import ./rules
import ./search

// XA31 is canceled, and G-CHAR flies to Dublin empty to bring XA32 back. Returns the flight that
// could have gone instead.
fn wasted_with(edits: [Edit], charlie: Str = "LHR-DUB@12:00 XA32") -> Text? {
  routes = ferry_routes(["LHR-DUB 60"])
  today = noon_with([routes] + edits)
  tried = plan_of(today, ["XA10 XA13", "XA20 XA21 XA22 XA23", charlie], ["XA11 XA12", "XA31"])
  expect rules.is_safe(today, tried)
  found = find(today, tried)
  expect (found is not none) == exhaustive.is_wasteful(today, tried)
  found.map(waste => copy today.flights[waste.flight].name)
}

test "a flight could take the place of a ferry that leaves before it's due" {
  expect wasted_with([]) == "XA31"
}

test "a plane of another type could take a canceled flight only if they're of one family" {
  edits = [ferry_routes(["LHR-AMS 70", "AMS-LHR 70"]), a319]
  is_family = each(false, true)
  today = noon_with(if is_family { edits + [one_family] } else { copy edits })
  flown = ["XA10 XA13", "XA20 XA21 XA22 XA23", "LHR-AMS@12:00 AMS-LHR@13:45"]
  tried = plan_of(today, flown, ["XA11 XA12", "XA31 XA32"])
  expect rules.is_safe(today, tried)
  expect (find(today, tried) is not none) == is_family
  expect exhaustive.is_wasteful(today, tried) == is_family
}

test "a flight can't take a ferry's place if the plane would then be late for its maintenance" {
  expect wasted_with([adding(["maintenance G-CHAR DUB 14:50 15:30"])]) == "XA31"
  expect wasted_with([adding(["maintenance G-CHAR DUB 14:49 15:30"])]) is none
}

test "a ferry isn't wasteful if the plane's later flights would lose too much by the wait" {
  // Canceling and ferrying score 18,300. XA31's wait scores 14,555, and XA32 leaves 20 minutes
  // later.
  late: List<Edit> = [
    (`"16:30"}`, `"16:30"}, {"aircraft": "G-CHAR", "until": "19:25"}`),
    ("21:00", "23:00"),
  ]
  (passengers, wasted) = each(("187}", some("XA31")), ("188}", none))
  edits = late + [(`"seats": 168`, `"seats": 200`), ("37}", passengers)]
  expect wasted_with(edits, "LHR-DUB@19:25 XA32@21:00") == wasted
}

// Returns every plan that the search comes across, good or bad.
fn plans_found(today: Day) -> List<Plan> {
  var solver = Solver(today, remedies: :all), plans = List<Plan>()
  for base in search.rosters(today, edit solver).filter(base => base.cost.stuck == 0) {
    for aircraft in base.involved {
      chain = base.lines[Int(aircraft)].chain
      for way in solver.ways(Duty { aircraft, flights: chain.flights, end: chain.end }, 4) {
        plans.push(base.plan(today, Detour { aircraft, way: Frozen.of(way) }))
      }
    }
  }

  plans
}

test "a plan is called wasteful just when the exhaustive model says so" {
  set_time_limit(120s)
  var wasteful = 0, others = 0
  first = 25 * each(0..4)
  for seed in first..first + 25 {
    for today in ferry_days(seed) {
      for tried in plans_found(today) {
        is_wasteful = find(today, tried) is not none
        expect is_wasteful == exhaustive.is_wasteful(today, tried)
        if is_wasteful { wasteful += 1 } else { others += 1 }
      }
    }
  }

  expect wasteful > 1000 and others > 1000
}
