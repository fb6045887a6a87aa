import ./random_days { random_day, with_families }

test "the search across types stops soon after its share of the work" {
  set_time_limit(120s)
  seed = each(0..3)
  today = with_families(random_day(seed, 14, 6), seed)
  var solver = Solver(today)
  by_type = rosters(today.without_families(), edit solver)
  before = solver.work
  _ = across_types(today, edit solver, by_type)
  allowed = max(before, 2_200_000)
  expect solver.work - before <= allowed

  // A search that ran to its end would take more.
  var unhurried = Solver(today)
  _ = rosters(today, edit unhurried)
  expect unhurried.work > allowed
}
