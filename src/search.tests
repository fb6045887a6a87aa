import ./budget { whole_budget }
import ./day { AirportId, Appointment }
import ./line { Remedies, StuckCharge }
import ./random_days { random_day, with_families }

// Returns what a search finds with the day's whole allowance.
pub fn rosters(today: Day, edit solver: Solver) -> List<Roster> {
  from_schedule(today, edit solver, whole_budget(today)).rosters
}

test "the search across types stops soon after its quota" {
  set_time_limit(120s)
  seed = each(0..3)
  today = with_families(random_day(seed, 14, 6), seed)
  var solver = Solver(today)
  by_type = rosters(today.without_families(), edit solver)
  before = solver.work
  _ = across_types(today, edit solver, whole_budget(today), by_type)
  allowed = max(before, 2_200_000)
  expect solver.work - before <= allowed

  // A search that ran to its end would take more.
  var open_ended = Solver(today)
  _ = rosters(today, edit open_ended)
  expect open_ended.work > allowed
}

test "a search that has no plan gives up soon after its allowance is spent" {
  set_time_limit(120s)
  (seed, allowance) = (each(0..3), each(0, 20_000, 200_000))
  (stuck_charge, remedies) = (each(StuckCharge.all), each(Remedies.round_trips, Remedies.all))

  // The grounded plane is booked at two airports at once.
  var today = random_day(seed, 14, 6)
  today.aircraft[0].appointments =
    [0, 1].map(at => Appointment { airport: AirportId(at), from: 20 * 60, to: 21 * 60 })

  var solver = Solver(today, stuck_charge, remedies)
  expect from_schedule(today, edit solver, Budget.open_ended(allowance)).gave_up
  expect allowance < solver.work <= allowance + 50_000
}
