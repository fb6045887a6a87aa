import random
import ./clock { format }
import ./day { AircraftId, AirportId, Ferry }
import ./exhaustive
import ./obstacle
import ./search
import ./sketch
import ./random_days {
  ferry_days, lone_day, odd_day, random_day, tangled_day, with_families, with_ferries,
}
import ./helpers { Edit, adding, noon_with, summary }
import ./line { Solver }

// With this edit, no other aircraft can stand in for the grounded one.
const only_of_its_type: Edit = ("A320", "B737")

fn plans_with(edits: [Edit]) -> List<Text> {
  today = noon_with(edits)
  best_plans(today).map(found => {
    lacks =
      rules.shortages(today, found).map(short => ", {today.airports[short.airport].code} is short")
    "{found.cost(today).score}: {summary(today, found)}{lacks.join("")}"
  })
}

test "a short repair ranks the delay first, and a long one the cancellation" {
  expect plans_with([only_of_its_type, ("16:30", "13:00")])
    == ["8560: XA11 G-ALFA@13:00, XA12 G-ALFA@14:55", "93000: XA11 canceled, XA12 canceled"]
  expect plans_with([only_of_its_type, ("16:30", "16:29")]) == [
    "93000: XA11 canceled, XA12 canceled",
    "102249: XA11 G-ALFA@16:29, XA12 G-ALFA@18:24, XA13 G-ALFA@20:19",
  ]
}

test "the controller's weights change the ranking" {
  weights = (`"now"`, `"weights": {"canceled_passenger": 10}, "now"`)
  expect plans_with([only_of_its_type, ("16:30", "13:00"), weights])
    == ["3100: XA11 canceled, XA12 canceled", "8560: XA11 G-ALFA@13:00, XA12 G-ALFA@14:55"]
}

test "a repair that's done in time needs just one plan, which changes nothing" {
  expect plans_with([("16:30", "12:30")]) == ["0: "]
}

test "if the fleet can't get into position, the grounded plane is left standing" {
  expect plans_with([only_of_its_type, (`, "until": "16:30"`, "")])
    == ["144300: XA11 canceled, XA12 canceled, XA13 canceled, ZRH is short"]
}

test "swaps are weighed against delays and cancellations" {
  expect plans_with([]) == [
    "11440: XA11 G-CHAR@12:30, XA12 G-CHAR@14:30, XA21 G-CHAR@16:20, XA22 G-CHAR@18:15, "
      + "XA31 G-BRAV@13:30, XA32 G-BRAV@15:30",
    "14075: XA11 G-CHAR@12:30, XA12 G-CHAR@14:30, XA31 G-CHAR@16:20, XA32 G-CHAR@18:15",
    "24400: XA11 G-CHAR@12:30, XA12 G-CHAR@14:30, XA31 canceled, XA32 canceled",
  ]
}

test "a spare takes over the day of a plane that won't fly again" {
  edits = [(`, "until": "16:30"`, ""), adding(["plane G-SPAR A320 LHR turnaround=40"])]
  expect plans_with(edits)[0] == "1500: XA11 G-SPAR@12:30, XA12 G-SPAR@14:30, XA13 G-SPAR@17:30"
}

test "the only plane that could stand in isn't sent away from its maintenance" {
  found = plans_with([(`, "until": "16:30"`, "")])
  expect found.size == 3 and found.all(plan => plan.ends_with(" is short"))
  expect not found.any(plan => plan.contains("XA13 G-CHAR") or plan.contains("XA23 G-CHAR"))
}

test "a swap that costs more than the delay that it saves isn't ranked first" {
  weights = (`"now"`, `"weights": {"swapped_flight": 5000}, "now"`)
  expect plans_with([("16:30", "13:00"), weights])[0]
    == "8560: XA11 G-ALFA@13:00, XA12 G-ALFA@14:55"
}

test "two planes can be grounded at once" {
  both = (`"16:30"}`, `"16:30"}, {"aircraft": "G-BRAV", "until": "19:00"}`)
  expect plans_with([both])[0]
    == "33840: XA11 G-CHAR@12:30, XA12 G-CHAR@14:30, "
      + "XA21 G-CHAR@16:20, XA22 G-CHAR@18:15, XA31 canceled, XA32 canceled"
}

test "a plane that's only running late is helped too" {
  edits = [only_of_its_type, ("16:30", "12:30"), (`"lands": "12:30"`, `"lands": "19:00"`)]
  expect plans_with(edits)[0] == "22440: XA21 G-CHAR@17:25, XA22 G-CHAR@19:20"
}

test "a full flight may go ahead of an emptier one on the same route" {
  today = sketch.to_day("""
    airports X Y
    plane P A320 X
    grounded P until=16:00
    flight F1 P X-Y 12:30 13:30 60
    flight F2 P Y-X 14:00 15:00 150
    flight F3 P X-Y 15:30 16:30 180
    """)
  expect summary(today, best_plans(today)[0]) == "F1 P@19:00, F2 P@17:30, F3 P@16:00"
}

test "a plane may get around closed airports by flying a late flight before an early one" {
  today = sketch.to_day("""
    airports A C D B E
    curfew B 19:00 06:00
    curfew E 19:00 06:00
    plane P A320 A
    grounded P until=19:00
    flight AB P A-B 12:00 12:30 50
    flight BC P B-C 13:00 13:30 50
    flight CD P C-D 14:00 14:30 50
    flight DA P D-A 15:00 15:30 50
    flight AC P A-C 16:00 16:30 50
    flight CE P C-E 17:00 17:30 50
    flight ED P E-D 18:00 18:30 50
    """)
  expect best_plans(today).first().map(best => summary(today, best))
    == "AB canceled, BC canceled, CD P@20:00, DA canceled, AC P@19:00, CE canceled, ED canceled"
}

// A closes before P4 can get there, and no other plane can take that flight in time.
fn knotted_day() -> Day {
  sketch.to_day("""
    day_ends 00:00+1
    airports A B C D
    curfew A 15:00 06:00
    curfew D 15:30 06:00
    plane P0 A320 D turnaround=40
    plane P1 A320 B
    plane P2 A320 A
    plane P3 A320 B turnaround=20 seats=150
    plane P4 A320 B turnaround=40
    plane P5 A320 D seats=150
    grounded P0
    flight P0-DC P0 D-C 13:15 13:50 46
    flight P0-CB P0 C-B 14:30 15:05 97
    flight P0-BD P0 B-D 16:00 16:45 177
    flight P2-AD P2 A-D 12:05 12:40 88
    flight P2-DA P2 D-A 13:35 14:30 22
    flight P3-BC P3 B-C 12:15 12:50 100
    flight P4-BC P4 B-C 13:20 14:05 138
    flight P4-CB P4 C-B 14:50 15:40 161
    flight P4-BA P4 B-A 16:35 17:05 51
    flight P5-DC P5 D-C 12:20 13:10 84
    flight P5-CD P5 C-D 13:40 14:35 91
    """)
}

test "a flight to a closed airport may be canceled in a round trip of three planes' flights" {
  expect best_outcome(knotted_day()) == (0, 212_200)
}

fn reloaded_knotted_day(seed: Int) -> Day {
  var rng = random.new(seed), today = knotted_day()
  today.weights.canceled_passenger = rng.below(1000)
  today.weights.swapped_flight = rng.below(5000)
  for edit flight in today.flights { flight.passengers = rng.below(150) }
  today
}

// With seats for everyone, these only change what a plan costs, and not whether there is one.
test "loads and weights don't decide whether a plan is found" {
  set_time_limit(120s)
  var missed = 0
  for seed in 0..40 {
    if best_outcome(reloaded_knotted_day(seed)) is not some((0, _)) { missed += 1 }
  }

  expect missed == 0
}

// The planes that a plan lacks tonight, and its score.
pub type Outcome = (Int, Int)

fn best_outcome(today: Day) -> Outcome? {
  best_plans(today).first().map(best => outcome_of(today, best))
}

// The search isn't exhaustive, so this holds for nearly all small days and not for every one.
test "on these small days, the first plan is the best that there is" {
  seed = each(0..400)
  today = random_day(seed, 3 + seed % 2, 4)
  expect best_outcome(today) == exhaustive.best_outcome(today)
}

test "on these days, a lone plane flies its flights in the best order that there is" {
  set_time_limit(120s)
  var missed = 0
  for seed in 0..1000 {
    today = lone_day(seed)
    if best_outcome(today) != exhaustive.best_outcome(today) { missed += 1 }
  }

  expect missed == 0
}

test "on these days, a lone plane gets the best plan that its curfews and maintenance allow" {
  set_time_limit(120s)
  var missed = List<(Int, Outcome?, Outcome?)>()
  for seed in 0..3000 {
    today = tangled_day(seed)
    (found, lowest) = (best_outcome(today), exhaustive.best_outcome(today))
    if found != lowest { missed.push((seed, found, lowest)) }
  }

  expect missed == []
}

test "on these odd days, the first plan is the best that there is" {
  set_time_limit(120s)
  var missed = List<(Int, Outcome?, Outcome?)>()
  first = 500 * each(0..8)
  for seed in first..first + 500 {
    today = odd_day(seed)
    (found, lowest) = (best_outcome(today), exhaustive.best_outcome(today))
    if found != lowest { missed.push((seed, found, lowest)) }
  }

  expect missed == []
}

fn misses(seeds: Int, day_of: fn(Int) -> Day) -> List<(Int, Outcome?, Outcome?)> {
  var missed = List<(Int, Outcome?, Outcome?)>()
  for seed in 0..seeds {
    today = day_of(seed)
    (found, lowest) = (best_outcome(today), exhaustive.best_outcome(today))
    if found != lowest { missed.push((seed, found, lowest)) }
  }

  missed
}

test "with ferries, on these small days, the first plan is the best that there is" {
  set_time_limit(120s)
  expect misses(100, seed => with_ferries(random_day(seed, 3, 3), seed)) == []
}

test "with ferries, on these odd days, the first plan is the best that there is" {
  set_time_limit(120s)
  expect misses(300, seed => with_ferries(odd_day(seed), seed)) == []
}

test "with ferries, on these days, a lone plane gets the best plan that there is" {
  set_time_limit(120s)
  expect misses(200, seed => with_ferries(tangled_day(seed), seed)) == []
}

test "with families, on these small and odd days, the first plan is the best that there is" {
  set_time_limit(120s)
  match each(0..3) {
    0 => expect misses(100, seed => with_families(random_day(seed, 3, 4), seed)) == []
    1 => expect misses(400, seed => with_families(odd_day(seed), seed)) == []
    else => expect misses(150, seed => with_families(with_ferries(odd_day(seed), seed), seed)) == []
  }
}

// `best_plans` also panics if a plan breaks a rule.
test "no plan scores better than the rules allow" (seed: u32) {
  today = random_day(Int(seed), 3, 4)
  if best_outcome(today) is some(score) {
    expect exhaustive.best_outcome(today) is some(lowest) and lowest <= score
  }
}

// Each of these spares could fly the grounded plane's day, for the same score.
fn spares_at(airport: Str) -> Edit {
  adding([1, 2, 3].map(n => "plane G-SP{n} B737 {airport} turnaround=40"))
}

test "a near twin of a better plan gives way to a different plan" {
  expect plans_with([only_of_its_type, ("16:30", "13:00"), spares_at("AMS")]).first_items(2) == [
    "5860: XA11 G-ALFA@13:00, XA12 G-SP1@14:30, XA13 G-SP1@17:30",
    "8560: XA11 G-ALFA@13:00, XA12 G-ALFA@14:55",
  ]
}

test "spares for the very next flight are different choices" {
  expect plans_with([only_of_its_type, spares_at("LHR")])
    == [1, 2, 3].map(n => "1000: XA11 G-SP{n}@12:30, XA12 G-SP{n}@14:30")
}

test "near twins fill the places that no different plan can" {
  // G-ALFA has to get to Amsterdam and stay there, so the only choice is which spare flies back.
  hangar = adding(["maintenance G-ALFA AMS 15:00 23:00"])
  edits = [only_of_its_type, ("16:30", "13:00"), spares_at("AMS"), hangar]
  expect plans_with(edits)
    == [1, 2, 3].map(n => "5860: XA11 G-ALFA@13:00, XA12 G-SP{n}@14:30, XA13 G-SP{n}@17:30")
}

test "a scheduled turnaround that's too short, or a flight in a curfew, is mended" {
  repaired = ("16:30", "12:30")
  expect plans_with([only_of_its_type, repaired, (`"turnaround": 40`, `"turnaround": 50`)])[0]
    == "740: XA12 G-ALFA@14:35"
  lunch = (`{"code": "AMS"}`, `{"code": "AMS", "curfews": [{"from": "14:00", "to": "14:40"}]}`)
  expect plans_with([only_of_its_type, repaired, lunch])[0] == "1480: XA12 G-ALFA@14:40"
}

test "there's no plan if a plane other than the grounded one can't keep the rules" {
  expect plans_with([
    ("16:30", "12:30"),
    (`"airport": "LHR"`, `"airport": "EDI"`),
    (`"21:00"`, `"12:30"`),
  ]) == []
}

test "the largest passenger counts, weights and delays don't overflow a score" {
  edits = [
    only_of_its_type,
    (`"seats": 180`, `"seats": 100000`),
    ("171", "100000"),
    ("16:30", "12:00+9"),
    ("01:00+1", "23:59+9"),
    (`"now"`, `"weights": {"canceled_passenger": 1000000, "swapped_flight": 1000000}, "now"`),
  ]
  expect plans_with(edits).last() == "1573000000: XA11 canceled, XA12 canceled, XA13 G-ALFA@12:00+9"
}

test "a plane that takes off this very minute, in the middle of its maintenance, has no plan" {
  expect plans_with([
    (`"passengers": 41`, `"passengers": 41, "departed": "12:00"`),
    (`"from": "21:00", "to": "04:00+1"`, `"from": "11:00", "to": "12:01"`),
  ]) == []
}

// Says whether the promise of a plan applies, by the exhaustive model.
fn is_owed_a_plan(today: Day) -> Bool {
  every a, aircraft in today.aircraft {
    if aircraft.is_grounded() {
      exhaustive.can_stand_still(today, a)
    } else {
      exhaustive.own_overnights(today, a).has(today.overnight(AircraftId(a)))
    }
  }
}

fn expect_a_start(today: Day) {
  var solver = Solver(today, remedies: :all)
  start = search.rosters(today, edit solver)[0]
  if is_owed_a_plan(today) {
    expect start.cost.stuck == 0 and not best_plans(today).is_empty()
  }

  if obstacle.find_all(today).is_empty() { expect start.cost.unplaced() == (0, 0) }
}

test "there's a plan if each plane can fly its own flights or is left standing" (seed: u32) {
  set_time_limit(120s)
  expect_a_start(odd_day(Int(seed)))
  expect_a_start(tangled_day(Int(seed)))
}

// The plane has appointments at E, D, C and B in turn, and is to fly to them from HUB the other way
// round. Seven flights lie between each of those trips and the next, so no one move reorders them.
test "a plane that has to fly its whole day in another order doesn't cost the others their plan" {
  var stops: List<Str> = ["HUB"]
  for code in ["B", "C", "D", "E"] {
    stops.extend([code, "HUB", "X", "Y", "X", "Y", "X", "Y", "HUB"])
  }

  flights = List.filled_by(stops.size - 1, n => {
    "flight F{n} P {stops[n]}-{stops[n + 1]} {format(720 + 2 * n)} {format(721 + 2 * n)} 50"
  })

  today = sketch.to_day("""
    airports HUB B C D E X Y
    plane P A320 HUB turnaround=1
    plane G B737 X turnaround=1
    grounded G
    maintenance P E 15:00 15:30
    maintenance P D 16:00 16:30
    maintenance P C 17:00 17:30
    maintenance P B 18:00 18:30
    flight G1 G X-Y 13:00 14:00 9
    {flights.join("\n")}
    """)
  expect best_outcome(today) is some((1, _))
}

// All times on these days are on the quarter hour.
test "no ferry could have left earlier, in the same place in its plane's day" {
  set_time_limit(120s)
  var ferries = 0
  for seed in 0..250 {
    today = with_ferries(odd_day(seed), seed)
    for shown in best_plans(today) {
      for a, route in shown.routes {
        for i, leg in route {
          if leg.service is not :ferry(_) { continue }
          ferries += 1
          for departs in today.now..leg.departs by 15 {
            var sooner = copy shown
            sooner.routes[a][i].departs = departs
            sooner.routes[a][i].lands = departs + leg.lands - leg.departs
            expect not rules.is_safe(today, sooner)
          }
        }
      }
    }
  }

  expect ferries > 100
}

test "listing a ferry that's of no use doesn't lose the plan that has the fleet in position" {
  set_time_limit(120s)
  var missed = List<Int>()
  first = 10 * each(0..4)
  for seed in first..first + 10 {
    var today = reloaded_knotted_day(seed)
    today.ferries.push(Ferry {
      from: AirportId(1),
      to: AirportId(2),
      minutes: 1440,
      earliest: none,
    })

    if best_outcome(today) is not some((0, _)) { missed.push(seed) }
  }

  expect missed == []
}

test "no plan that's shown is wasteful, by the exhaustive model" {
  set_time_limit(120s)
  var wasteful = List<Int>()
  first = 25 * each(0..4)
  for seed in first..first + 25 {
    for today in ferry_days(seed) {
      if best_plans(today).any(shown => exhaustive.is_wasteful(today, shown)) {
        wasteful.push(seed)
      }
    }
  }

  expect wasteful == []
}

pub fn outcome_of(today: Day, shown: Plan) -> Outcome {
  (rules.planes_lacking(today, shown), shown.cost(today).score)
}

// The A320 is held up at HUB, and an A321 there could fly its flight on time. That leaves each in
// the other's place, unless the two at OUT trade their flights too.
test "a trade of overnight places between two types is made only if another makes up for it" {
  at_hub = """
    airports HUB OUT AAA BBB
    family A320 A321
    plane N1 A320 HUB seats=180
    plane N2 A321 HUB seats=180
    grounded N1 until=15:00
    flight F1 N1 HUB-AAA 13:00 16:00 100
    flight F2 N2 HUB-BBB 15:00 16:00 100
    """
  at_out = """
    plane N3 A320 OUT seats=180
    plane N4 A321 OUT seats=180
    flight F3 N3 OUT-BBB 13:00 16:00 100
    flight F4 N4 OUT-AAA 13:00 16:00 100
    """
  (one_pair, two_pairs) = (sketch.to_day(at_hub), sketch.to_day("{at_hub}\n{at_out}"))
  expect summary(one_pair, best_plans(one_pair)[0]) == "F1 N1@15:00"
  expect summary(two_pairs, best_plans(two_pairs)[0])
    == "F1 N2@13:00, F2 N1@15:00, F3 N4@13:00, F4 N3@13:00"
}

pub fn expect_no_worse(today: Day, plans: [Plan], usual: [Plan]) {
  if usual.first() is some(first) {
    expect plans.any(shown => outcome_of(today, shown) <= outcome_of(today, first))
  }

  for shown in plans {
    expect rules.is_safe(today, shown) and not exhaustive.is_wasteful(today, shown)
  }
}

test "families never make the first plan worse, or lose a day its plan" (seed: u32) {
  set_time_limit(120s)
  var today = with_families(odd_day(Int(seed)), Int(seed))
  if seed % 2 == 0 { today = with_ferries(today, Int(seed)) }
  expect_no_worse(today, best_plans(today).first_items(1), best_plans(today.without_families()))
}

// A small day stands for a large one here, with its allowance running out at any point.
fn small_day_and_allowance(seed: Int) -> (Day, Int) {
  var rng = random.new(seed)
  var today = [odd_day(seed), tangled_day(seed), random_day(seed, 3, 3)][rng.below(3)]
  if rng.chance(0.3) { today = with_ferries(today, seed) }
  (today, rng.below(4.pow(rng.between(1, 8))))
}

fn best_outcome_within(today: Day, allowance: Int) -> Outcome? {
  plans = find_plans(today, allowance)
  for shown in plans { expect rules.is_safe(today, shown) }
  plans.map(shown => outcome_of(today, shown)).min()
}

test "a plan that's promised is found wherever the allowance runs out" (seed: u32) {
  set_time_limit(120s)
  (today, allowance) = small_day_and_allowance(Int(seed))
  found = best_outcome_within(today, allowance)
  if is_owed_a_plan(today) { expect found is not none }
  if obstacle.find_all(today).is_empty() { expect found is some((0, _)) }
}

test "families never make the first plan worse, wherever the allowance runs out" (seed: u32) {
  set_time_limit(120s)
  (plain, allowance) = small_day_and_allowance(Int(seed))
  today = with_families(plain, Int(seed))
  if best_outcome_within(today.without_families(), allowance) is some(usual) {
    expect best_outcome_within(today, allowance) is some(found) and found <= usual
  }
}

test "on these small days, the plans lack the fewest planes wherever the allowance runs out" {
  set_time_limit(120s)
  var missed = List<Int>()
  for seed in 0..500 {
    (today, allowance) = small_day_and_allowance(seed)
    found = best_outcome_within(today, allowance)
    if found?.0 != exhaustive.best_outcome(today)?.0 { missed.push(seed) }
  }

  expect missed == []
}
