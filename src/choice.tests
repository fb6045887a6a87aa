import ./exhaustive
import ./helpers { a319, adding, ferry_routes, flight_id, noon_with, one_family, plan_of }
import ./random_days { ferry_days, odd_day, random_day, with_ferries }
import ./recovery { best_plans, expect_no_worse, outcome_of }
import ./search
import ./sketch

// Returns the first fifty proposals from a search with these remedies.
fn leading_proposals(today: Day, remedies: line.Remedies) -> List<Proposal> {
  var solver = Solver(today, remedies: remedies)
  rosters = search.rosters(today, edit solver).filter(base => base.cost.stuck == 0)
  proposals = ranked_proposals(today, edit solver, rosters.map(base => Proposal.of(base)))
  for proposal in proposals.first_items(50) {
    Cost { stranded, score, canceled, changes, stuck: _ } = proposal.cost()
    expect proposal.standing == Standing { presumed_lacking: stranded, score, canceled, changes }
  }

  copy proposals.first_items(50)
}

fn choose_among(today: Day, take rosters: List<Roster>) -> List<Plan> {
  choose(today, Candidates { by_type: rosters, remedies: :all })
}

fn scoring(score: Int) -> Proposal {
  Proposal.of(Roster { lines: [], cost: Cost { score }, approach: 7 })
}

test "a near twin scores within a tenth of the better plan" {
  better = scoring(1000)
  expect is_near_twin(scoring(1100), better)
  expect not is_near_twin(scoring(1101), better)
  expect not is_near_twin(Proposal { ..better, approach: 8 }, better)
}

test "a better plan hides another only if that one has its ferries, by plane and route" {
  routes = ferry_routes(["LHR-AMS 70", "LHR-DUB 70"])
  today = noon_with([routes])
  better = footprint(today, plan_of(today, ["", "", "LHR-AMS@12:00"], []))
  (bravo, charlie, is_hidden) = each(
    ("", "LHR-AMS@15:00", true),
    ("LHR-DUB@14:00", "LHR-AMS@12:00", true),
    ("", "LHR-DUB@12:00", false),
    ("LHR-AMS@14:00", "", false),
    ("", "", false),
  )
  worse = footprint(today, plan_of(today, ["", bravo, charlie], ["XA11 XA12"]))
  expect worse.has_all(better) == is_hidden
}

// `best_plans` panics if a plan breaks a rule.
test "on busier days, the plans are safe, different, and scored as the search believed" {
  set_time_limit(120s)
  today = random_day(each(0..40), 6, 6)
  plans = best_plans(today)
  for rank, better in plans {
    for worse in plans[rank + 1..] {
      expect not footprint(today, worse).has_all(footprint(today, better))
    }
  }

  for proposal in leading_proposals(today, :round_trips) {
    candidate = proposal.plan(today)
    expect rules.is_safe(today, candidate) and candidate.cost(today) == proposal.cost()
  }
}

test "with every remedy, plans are safe and scored as the search believed" (seed: u32) {
  set_time_limit(120s)
  today = with_ferries(odd_day(Int(seed)), Int(seed))
  for proposal in leading_proposals(today, :all) {
    candidate = proposal.plan(today)
    expect rules.is_safe(today, candidate)
    expect candidate.cost(today) == Cost { ..proposal.cost(), stranded: 0 }
    expect rules.planes_lacking(today, candidate) <= proposal.cost().stranded
  }
}

// A search seldom ends on a wasteful plan, so each roster stands here for all that one found.
test "whatever the search found, the first plan is no worse for leaving wasteful ones out" {
  set_time_limit(120s)
  var mended = 0
  first = 25 * each(0..4)
  for seed in first..first + 25 {
    for today in ferry_days(seed) {
      var solver = Solver(today, remedies: :all)
      for base in search.rosters(today, edit solver).filter(base => base.cost.stuck == 0) {
        found = base.plan(today, none)
        if not exhaustive.is_wasteful(today, found) { continue }
        mended += 1
        plans = choose_among(today, [base])
        expect plans.first() is some(best) and outcome_of(today, best) <= outcome_of(today, found)
        for shown in plans {
          expect rules.is_safe(today, shown) and not exhaustive.is_wasteful(today, shown)
        }
      }
    }
  }

  expect mended > 500
}

// Each duty is a tail, the names of its flights, and its airport for the night.
fn reassign(today: Day, edit solver: Solver, edit base: Roster, duties: [(Str, Str, Str)]) {
  for (tail, names, code) in duties {
    aircraft = today.aircraft.find_where(plane => plane.tail == tail) else panic("no such plane")
    end = today.airports.find_where(airport => airport.code == code) else panic("no such airport")
    flights = names.words().map(name => flight_id(today, name))
    duty = Duty { aircraft: AircraftId(aircraft), flights, end: AirportId(end) }
    base.assign(roster.Line(today, edit solver, duty))
  }
}

// G1 and G2 are both left standing. But G2 stands where G1 is due, so one plane is lacking, unless
// P1 takes that place too.
fn two_left_standing() -> Day {
  sketch.to_day("""
    airports HUB AAA BBB CCC
    plane G1 A320 AAA
    plane G2 A320 HUB
    plane P1 A320 CCC
    plane P2 A320 HUB
    grounded G1
    grounded G2
    flight F1 G1 AAA-HUB 13:00 14:00 100
    flight F2 G2 HUB-BBB 13:00 14:00 100
    flight F3 P2 HUB-BBB 13:00 14:00 100
    ferry CCC-HUB 60
    ferry HUB-BBB 60
    """)
}

// The cheaper plan has P1 take G1's place, and the other has P2 fly F3's route empty.
test "a wasteful plan is mended if it lacks the fewest planes, though it isn't the cheapest" {
  today = two_left_standing()
  var solver = Solver(today, remedies: :all)
  var rosters = List.filled(2, Roster.as_scheduled(today, edit solver))
  reassign(today, edit solver, edit rosters[0], [("G1", "F1", "CCC"), ("P1", "", "HUB")])
  reassign(today, edit solver, edit rosters[1], [("G2", "F2 F3", "BBB"), ("P2", "", "BBB")])
  expect rosters.map(base => outcome_of(today, base.plan(today, none)))
    == [(2, 66_000), (1, 96_000)]
  expect outcome_of(today, choose_among(today, rosters)[0]) == (1, 60_500)
}

// Beside the example's day, P1's flight is canceled in every roster, and P2 flies its route empty.
test "waste that all of the rosters share costs the controller none of the three plans" {
  today = noon_with([
    adding(["plane P1 E190 AMS", "plane P2 E190 AMS"]),
    adding(["flight F1 P1 AMS-EDI 13:00 14:00 90"]),
    ferry_routes(["AMS-EDI 60"]),
  ])
  var solver = Solver(today, remedies: :all)
  var rosters = candidates.with_all_remedies(today).by_type
  for edit base in rosters {
    reassign(today, edit solver, edit base, [("P1", "F1", "AMS"), ("P2", "", "EDI")])
    expect exhaustive.is_wasteful(today, base.plan(today, none))
  }

  expect choose_among(today, rosters).map(shown => shown.cost(today).score)
    == [11_940, 14_575, 24_900]
}

// In the other roster G2 has traded places with G1, so it strands fewer planes, and lacks as many.
test "the plan that a day gets without its families isn't lost to one that only strands fewer" {
  var today = two_left_standing()
  today.aircraft[2].kind = "A321"  // P1 stays in the A320s' family.
  var solver = Solver(today, remedies: :all)
  usual = Roster.as_scheduled(today, edit solver)
  var other = usual
  reassign(today, edit solver, edit other, [
    ("G1", "F1", "BBB"),
    ("G2", "F2 F3", "HUB"),
    ("P2", "", "BBB"),
  ])
  expect other.cost < usual.cost
  expect [usual, other].map(base => outcome_of(today, base.plan(today, none)))
    == [(1, 60_000), (1, 96_000)]
  found = Candidates { by_type: [usual], by_family: [other], remedies: :all }
  plans = choose(today, found)
  expect plans.map(shown => outcome_of(today, shown)) == [(1, 60_000), (1, 60_500)]
}

// G-CHAR has to be ferried to its maintenance in Amsterdam, and G-ALFA's trip there is canceled.
test "the first plan is no worse if families make it wasteful, and their search finds nothing" {
  routes = ferry_routes(["LHR-AMS 70", "AMS-LHR 70"])
  today = noon_with([
    routes,
    (`"G-BRAV", "type": "A320"`, `"G-BRAV", "type": "B737"`),
    (`"LHR", "from": "21:00", "to": "04:00+1"`, `"AMS", "from": "13:45", "to": "14:00"`),
    a319,
    one_family,
  ])
  usual = best_plans(today.without_families())
  expect exhaustive.is_wasteful(today, usual[0])

  var found = candidates.with_all_remedies(today)
  found.by_family.clear()
  expect_no_worse(today, choose(today, found), usual)
}
