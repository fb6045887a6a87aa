import ./budget { whole_budget }
import ./rules
import ./sketch
import ./helpers { summary }
import ./random_days { odd_day, random_day, with_families }

// HUB closes at 14:00, and all of the planes start there. G is grounded, and no use to the others.
fn storm_day(rest: Str) -> Day {
  sketch.to_day("""
    airports HUB AAA BBB
    curfew HUB 14:00 06:00
    plane P1 A320 HUB
    plane P2 A320 HUB
    plane P3 A320 HUB
    plane G E190 HUB
    grounded G
    {rest}
    """)
}

fn rescued(today: Day, quota: Int = 1_000_000) -> Roster {
  var solver = Solver(today, remedies: :all)
  budget = whole_budget(today).with_quota(solver, quota)
  var roster = Roster.as_scheduled(today, edit solver)
  free_all(today, edit solver, budget, edit roster)
  roster
}

// P1 needs P2's flight to AAA, and P2 then needs P3's to BBB.
fn chained_day() -> Day {
  storm_day("""
    flight P1-AAA P1 HUB-AAA 15:00 15:30 100
    flight P2-AAA P2 HUB-AAA 12:00 12:30 100
    flight P2-BBB P2 AAA-BBB 13:00 13:30 100
    flight P3-BBB P3 HUB-BBB 12:00 12:30 100
    flight P3-HUB P3 BBB-HUB 13:00 13:30 100
    """)
}

// P1 needs P2's flight to AAA, and P2 can do without it.
const one_trade = """
  flight P1-AAA P1 HUB-AAA 15:00 15:30 100
  flight P2-AAA P2 HUB-AAA 12:00 12:30 100
  flight P2-HUB P2 AAA-HUB 13:00 13:30 100
  """

test "a stuck plane is freed by a trade that leaves its partner to be freed by another" {
  today = chained_day()
  roster = rescued(today)
  expect roster.cost.unplaced() == (0, 0)
  freed = roster.plan(today, none)
  expect rules.is_safe(today, freed) and rules.planes_lacking(today, freed) == 0
}

test "past its quota, a plane is still freed if one trade will do it" {
  expect rescued(chained_day(), quota: 0).cost.stuck == 1
  expect rescued(storm_day(one_trade), quota: 0).cost.stuck == 0
}

test "a plane that's booked for the night is the one that's flown there" {
  today = storm_day("{one_trade}\nmaintenance P1 AAA 22:00 04:00+1")
  expect summary(today, rescued(today).plan(today, none))
    == "P1-AAA canceled, P2-AAA P1@12:00, P2-HUB canceled"
}

test "no more planes are left stuck or stranded, and any plan is safe" (seed: u32) {
  set_time_limit(120s)
  for today in [random_day(Int(seed), 6, 4), with_families(odd_day(Int(seed)), Int(seed))] {
    var solver = Solver(today, remedies: :all)
    roster = rescued(today)
    expect roster.cost.unplaced() <= Roster.as_scheduled(today, edit solver).cost.unplaced()
    if roster.cost.stuck == 0 { expect rules.is_safe(today, roster.plan(today, none)) }
  }
}
