import ./exhaustive
import ./random_days { odd_day, random_day, tangled_day }

fn expect_true_reasons(today: Day) {
  var unbooked = copy today
  for edit aircraft in unbooked.aircraft { aircraft.appointments.clear() }

  found = find_all(today)
  for aircraft in today.aircraft_ids() {
    reasons = found.filter(given => given.aircraft == aircraft).map(given => given.reason)
    due = today.overnight(aircraft)
    with_maintenance = exhaustive.own_overnights(today, Int(aircraft))
    without = exhaustive.own_overnights(unbooked, Int(aircraft))
    expect reasons.has(:out_of_position) == not without.has(due)
    expect reasons.is_empty() == with_maintenance.has(due)
    if not without.has(due) {
      expect reasons.has(:misses_maintenance) == with_maintenance.is_empty()
    }
  }
}

test "the reasons are just the rules that a plane can't keep on its own flights" (seed: u32) {
  expect_true_reasons(random_day(Int(seed), 3, 4))
  expect_true_reasons(odd_day(Int(seed)))
  expect_true_reasons(tangled_day(Int(seed)))
}

test "the reasons are true on these days, where the order of a plane's flights can decide them" {
  set_time_limit(120s)
  for seed in 0..3000 { expect_true_reasons(tangled_day(seed)) }
}
