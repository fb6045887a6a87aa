// Looks for good rosters by a beam search. Each round tries every trade between an aircraft that's
// in trouble and another of its family, and carries the cheapest results into the next round. A
// trade may pass the trouble on, or make things worse, for a later one to mend. budget.stet says
// when a search slows down or stops.
import ./alone
import ./beam { Beam }
import ./budget { Budget, Pace, Round, extra_work, is_promising, wide }
import ./day { AircraftId, Day }
import ./line { Duty, Solver }
import ./plan { Cost }
import ./relay
import ./rescue
import ./roster { Line, Roster, line_cost }
import ./trades { Cuts }

// Only this many of one pair's trades go on, to leave room in the beam for other partners.
const trades_per_pair = 3

pub data Findings {
  // The first is the one that the others were made from, and some may have a stuck aircraft. A
  // search that gave up may have none.
  rosters: List<Roster>,
  gave_up: Bool,
}

// Looks for rosters that deal with the grounding.
pub fn from_schedule(today: Day, edit solver: Solver, budget: Budget) -> Findings {
  improve(today, edit solver, budget, first_roster(today, edit solver), [])
}

// The same, for a day on which that search gave up. This one frees what planes it can before it
// looks at the score, and has a quota for each of those jobs.
pub fn by_rescue(today: Day, edit solver: Solver, budget: Budget) -> Findings {
  require solver.remedies is :all

  var start = first_roster(today, edit solver)
  rescue.free_all(today, edit solver, budget.with_quota(solver, extra_work(today) / 3), edit start)
  improve(today, edit solver, budget.with_quota(solver, extra_work(today)), start, [])
}

fn first_roster(today: Day, edit solver: Solver) -> Roster {
  var start = Roster.as_scheduled(today, edit solver)
  if solver.remedies is :all {
    for id in today.aircraft_ids() { reroute(today, edit solver, edit start, id) }
  }

  start
}

// This is enough for a small day to be searched in full, and takes about a tenth of a second.
const least_work_across_types = 2_000_000

// Goes on from the rosters that this solver found without the day's families. It does two thirds as
// much work again, since there are also more plans to rank, and so the run takes twice as long.
pub fn across_types(
  today: Day,
  edit solver: Solver,
  budget: Budget,
  by_type: [Roster],
) -> Findings {
  quota = max(solver.work * 2 / 3, least_work_across_types)
  improve(today, edit solver, budget.with_quota(solver, quota), by_type[0], by_type)
}

// The best of the `known` rosters are carried on too. Late planes get up to half of any quota, and
// relays up to about half of the rest.
fn improve(
  today: Day,
  edit solver: Solver,
  budget: Budget,
  take start: Roster,
  known: [Roster],
) -> Findings {
  settle_late_planes(today, edit solver, budget.share(solver, 2), edit start)

  fleet = today.aircraft_ids()
  start.involved = fleet.filter(id => {
    today.aircraft[id].is_grounded() or start.lines[Int(id)].best is none
  })

  var seeds = Beam { width: wide.width }
  for at, id in start.involved {
    // No roster deals with the grounding yet, so none can be promising.
    if budget.is_due_to_give_up(solver) { return Findings { rosters: [], gave_up: true } }
    base = copy (seeds.rosters.first() else start)
    share = budget.share(solver, 2 * (start.involved.size - at))
    relay.pass_on(today, edit solver, share, base, id, edit seeds)
  }

  for seed in known {
    if seed.cost < seeds.limit() { seeds.offer(seed) }
  }

  pace = budget.pace_for_grounding(today, solver)
  rosters = explore(today, edit solver, budget, pace, start, seeds.rosters, fleet)
  gave_up = budget.is_due_to_give_up(solver)
    and not rosters.any(option => is_promising(solver, option.cost))
  Findings { rosters, gave_up }
}

// Planes that were running late anyway are dealt with first, and in just one way, so that the
// controller's choices differ in how they handle the grounding.
fn settle_late_planes(today: Day, edit solver: Solver, budget: Budget, edit start: Roster) {
  serviceable = today.aircraft_ids().filter(id => not today.aircraft[id].is_grounded())
  for at, id in serviceable {
    if budget.is_due_to_give_up(solver) or budget.is_past_quota(solver) { return }
    if not start.lines[Int(id)].is_troubled(today) { continue }
    start.involved = [id]
    late = serviceable[at..].count(other => start.lines[Int(other)].is_troubled(today))
    pace = budget.pace_for_late_plane(solver)
    found = explore(today, edit solver, budget.share(solver, late), pace, start, [], serviceable)
      .filter(option => option.mismatch == 0)
    start = copy found.min_by(option => option.cost) else panic("the start is among those found")
  }
}

// If an aircraft can only get through its own flights in another order, this puts them in that one.
// So there's a plan from the start if each plane can either do that or be left standing.
fn reroute(today: Day, edit solver: Solver, edit roster: Roster, id: AircraftId) {
  if not roster.lines[Int(id)].cost.has_unplaced() { return }
  route = alone.route_home(today, id) else return
  flights = route + today.remaining(id).filter(flight => not route.has(flight))
  roster.assign(Line(today, edit solver, Duty { aircraft: id, flights, end: today.overnight(id) }))
}

// The seeds join the rosters that the first round finds.
fn explore(
  today: Day,
  edit solver: Solver,
  budget: Budget,
  pace: Pace,
  start: Roster,
  seeds: [Roster],
  partners: [AircraftId],
) -> List<Roster> {
  var found: List<Roster> = [start], frontier: List<Roster> = [start]
  var seen = Set.of([start.fingerprint]), best = start.cost, idle_rounds = 0
  var floors: Floors = Map(), last_freed = solver.work
  var next = Beam {
    width: pace.width,
    rosters: seeds.filter(seed => not seen.has(seed.fingerprint)),
  }

  while not frontier.is_empty() and idle_rounds < pace.patience {
    round = budget.next_round(today, solver, pace, best, on_score: solver.work - last_freed)
    next.width = round.width
    for parent in frontier {
      if solver.work > round.parents_until { break }
      expand(today, edit solver, budget, round, parent, partners, seen, edit floors, edit next)
    }

    frontier = replace(edit next.rosters, [])
    for kept in frontier { seen.add(kept.fingerprint) }
    found.extend(frontier)
    if frontier.first() is some(leader) and leader.cost < best {
      if leader.cost.unplaced() != best.unplaced() { last_freed = solver.work }
      best = leader.cost
      idle_rounds = 0
    } else {
      idle_rounds += 1
    }

    if solver.work > round.rounds_until { break }
  }

  found
}

// Most rosters share most of their lines. For a pair of lines that has been tried, no trade leaves
// the two costing less than this. Only a thrifty search keeps these, since the work that they save
// would change the plans that a quick day with no ferries gets.
type Floors = Map<(u64, u64, Cuts), Cost>

// Offers `next` the rosters that are one step from `parent`.
fn expand(
  today: Day,
  edit solver: Solver,
  budget: Budget,
  round: Round,
  parent: Roster,
  partners: [AircraftId],
  seen: Set<u64>,
  edit floors: Floors,
  edit next: Beam,
) {
  for troubled in parent.involved {
    mine = parent.lines[Int(troubled)]

    // A grounded plane that will be repaired in time may still be of use to a late one.
    if not (mine.is_troubled(today) or today.aircraft[troubled].is_grounded()) { continue }

    has_gaps =
      solver.remedies is :all and solver.work < round.gaps_until and mine.is_worth_a_gap(today)
    cuts: Cuts = if has_gaps { :anywhere } else { :at_one_airport }
    trades.each_reordering(mine.chain, cuts, flights => {
      var child = parent
      child.assign(Line(today, edit solver, Duty {
        aircraft: troubled,
        flights,
        end: mine.chain.end,
      }))

      if not seen.has(child.fingerprint) { next.offer(child) }
    })

    family = today.aircraft[troubled].family
    for partner in partners {
      if solver.work > round.trades_until { return }
      if partner == troubled or today.aircraft[partner].family != family { continue }
      theirs = parent.lines[Int(partner)]
      pair = (mine.fingerprint +% mine.approach, theirs.fingerprint +% theirs.approach, cuts)
      room = next.limit().minus(parent.cost).plus(mine.cost).plus(theirs.cost)
      if floors.get(pair) is some(floor) and room <= floor { continue }

      cheapest = trade(today, edit solver, parent, mine, theirs, cuts, seen, edit next)
      if budget.is_thrifty(today, solver) { floors[pair] = cheapest else room }
    }
  }

  // Any two aircraft may make up for a mismatch, even if neither is in trouble.
  if parent.mismatch == 0 { return }
  for at, one in partners {
    for other in partners[..at] {
      (mine, theirs) = (parent.lines[Int(one)], parent.lines[Int(other)])
      if parent.mismatch +% roster.mismatch_of(today, mine, theirs) != 0 { continue }
      _ = trade(today, edit solver, parent, mine, theirs, :at_one_airport, seen, edit next)
    }
  }
}

// Offers `next` the best few trades between two of the parent's lines. Returns the least that the
// two cost after any trade that's cheap enough for `next`.
fn trade(
  today: Day,
  edit solver: Solver,
  parent: Roster,
  mine: Line,
  theirs: Line,
  cuts: Cuts,
  seen: Set<u64>,
  edit next: Beam,
) -> Cost? {
  others = parent.cost.minus(mine.cost).minus(theirs.cost)
  traded = parent.mismatch +% roster.mismatch_of(today, mine, theirs)
  has_all_remedies = solver.remedies is :all

  // Until a stuck or stranded plane has been counted, the room leaves no limit on the other's
  // score.
  is_mine_first = has_all_remedies and mine.cost.has_unplaced()
  var pair = Beam { width: trades_per_pair }, cheapest: Cost? = none
  trades.each_trade(mine.chain, theirs.chain, cuts, (my_line, my_end, their_line, their_end) => {
    // To hand a flight over, only to have it canceled there, would be no new choice.
    must_fly = if has_all_remedies {
      their_line.first_where(id => mine.chain.flights.has(id))
    } else {
      none
    }

    my_duty = Duty { aircraft: mine.aircraft, flights: my_line, end: my_end }
    their_duty = Duty { aircraft: theirs.aircraft, flights: their_line, end: their_end, must_fly }

    mismatch = if my_end == mine.chain.end { parent.mismatch } else { traded }
    rest = others.plus(parent.charge_for(mismatch))

    (first, second) = if is_mine_first { (my_duty, their_duty) } else { (their_duty, my_duty) }
    room = (if next.limit() < pair.limit() { next.limit() } else { pair.limit() }).minus(rest)
    first_cost = line_cost(today, edit solver, first, room) else return
    cost =
      first_cost.plus(line_cost(today, edit solver, second, room.minus(first_cost)) else return)
    if cheapest is not some(least) or cost < least { cheapest = cost }

    var child = parent
    child.assign(Line(today, edit solver, my_duty))
    child.assign(Line(today, edit solver, their_duty))
    child.set_mismatch(mismatch)
    if not seen.has(child.fingerprint) { pair.offer(child) }
  })

  for child in take pair.rosters { next.offer(child) }
  cheapest
}
