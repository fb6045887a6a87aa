// Looks for good rosters by a beam search. Each round tries every trade between an aircraft that's
// in trouble and another of its family, and carries the cheapest results into the next round. A
// trade may pass the trouble on, or make things worse, for a later one to mend.
import ./alone
import ./beam { Beam }
import ./day { AircraftId, Day }
import ./line { Duty, Solver }
import ./plan { Cost }
import ./relay
import ./rescue
import ./roster { Line, Roster, line_cost }
import ./trades { Cuts }

// How hard to look. Effort is counted in the solver's steps and not in seconds, so that the same
// day always gets the same plans.
data Effort {
  width: Int,             // The rosters that are carried from one round to the next.
  work_per_round: Int,    // After this, a round tries no more of them.
  patience: Int,          // The rounds in a row that may find nothing cheaper.
  deadline: Int? = none,  // The search winds down as the solver's work nears this.
  has_gaps: Bool = true,  // Whether lines may be cut anywhere, if the solver has all remedies.
}

const thorough = Effort { width: 100, work_per_round: 5_000_000, patience: 4 }
const thrifty = Effort { ..thorough, work_per_round: 2_500_000 }
const quick = Effort { width: 4, work_per_round: 500_000, patience: 2 }

// A thrifty search hurries once it has done this much since it last freed a plane that was stuck or
// stranded.
const work_on_score = 20_000_000

// The work that all of a day's searches may do between them before they make haste. It's more than
// can be done in 5 seconds, and from 500 aircraft up it grows as an ordinary day's work does.
pub fn allowance(today: Day) -> Int { max(200_000_000, 800 * today.aircraft.size.pow(2)) }

// How much more work a search that's in haste may put into the score.
fn work_in_haste(today: Day) -> Int { allowance(today) / 2 }

// Steps take longer with all remedies, and a day with ferries gets both kinds of search. Any other
// search turns thrifty once its allowance is spent.
fn is_thrifty(today: Day, solver: Solver) -> Bool {
  solver.remedies is :all or not today.ferries.is_empty() or solver.is_spent()
}

// Only this many of one pair's trades go on, to leave room in the beam for other partners.
const trades_per_pair = 3

// Returns the rosters that were found for the grounding. Some of them may have a stuck aircraft.
// The first is the one that the others were made from. There are none if the solver's allowance
// was spent before the search got to the grounding.
pub fn rosters(today: Day, edit solver: Solver) -> List<Roster> {
  improve(today, edit solver, first_roster(today, edit solver), [], none)
}

// The same, for a day on which that search was cut short. This one frees what planes it can before
// it looks at the score, and always returns a roster.
pub fn in_haste(today: Day, edit solver: Solver) -> List<Roster> {
  require solver.remedies is :all

  var start = first_roster(today, edit solver)
  rescue.free_all(today, edit solver, edit start, solver.work + work_in_haste(today) / 3)
  improve(today, edit solver, start, [], solver.work + work_in_haste(today))
}

fn first_roster(today: Day, edit solver: Solver) -> Roster {
  var start = Roster.as_scheduled(today, edit solver)
  if solver.remedies is :all {
    for id in today.aircraft_ids() { reroute(today, edit solver, edit start, id) }
  }

  start
}

// This is enough for a small day to be searched in full, and takes about a tenth of a second.
const least_work_across_types = 2_000_000

// Goes on from the rosters that this solver found without the day's families. It does two thirds as
// much work again, since there are also more plans to rank, and so the run takes twice as long.
pub fn across_types(today: Day, edit solver: Solver, by_type: [Roster]) -> List<Roster> {
  deadline = solver.work + max(solver.work * 2 / 3, least_work_across_types)
  improve(today, edit solver, by_type[0], by_type, deadline)
}

// Returns the deadline for the first of so many equal parts of the work that's left.
fn share(solver: Solver, deadline: Int?, parts: Int) -> Int? {
  solver.work + ((try deadline) - solver.work) / parts
}

// The best of the `known` rosters are carried on too. Late planes get up to half of the work before
// the deadline, and relays up to about half of the rest.
fn improve(
  today: Day,
  edit solver: Solver,
  take start: Roster,
  known: [Roster],
  deadline: Int?,
) -> List<Roster> {
  fleet = today.aircraft_ids()
  serviceable = fleet.filter(id => not today.aircraft[id].is_grounded())

  // Planes that were running late anyway are dealt with first, and in just one way, so that the
  // controller's choices differ in how they handle the grounding.
  halfway = share(solver, deadline, 2)
  for at, id in serviceable {
    if deadline is none and solver.is_spent() { return [] }
    if not start.lines[Int(id)].is_troubled(today) or solver.is_past(halfway) { continue }
    start.involved = [id]
    late = serviceable[at..].count(other => start.lines[Int(other)].is_troubled(today))
    found = explore(today, edit solver, start, [], serviceable, Effort {
      ..quick,
      deadline: share(solver, halfway, late),
      has_gaps: not solver.is_spent(),
    }).filter(option => option.mismatch == 0)

    start = copy found.min_by(option => option.cost) else panic("the start is among those found")
  }

  start.involved = fleet.filter(id => {
    today.aircraft[id].is_grounded() or start.lines[Int(id)].best is none
  })

  var seeds = Beam { width: thorough.width }
  for at, id in start.involved {
    if deadline is none and solver.is_spent() { return [] }
    base = copy (seeds.rosters.first() else start)
    until = share(solver, deadline, 2 * (start.involved.size - at))
    relay.pass_on(today, edit solver, base, id, edit seeds, until)
  }

  for seed in known {
    if seed.cost < seeds.limit() { seeds.offer(seed) }
  }

  effort = if is_thrifty(today, solver) { thrifty } else { thorough }
  explore(today, edit solver, start, seeds.rosters, fleet, Effort { ..effort, deadline })
}

// If an aircraft can only get through its own flights in another order, this puts them in that one.
// So there's a plan from the start if each plane can either do that or be left standing.
fn reroute(today: Day, edit solver: Solver, edit roster: Roster, id: AircraftId) {
  cost = roster.lines[Int(id)].cost
  if cost.stuck + cost.stranded == 0 { return }
  route = alone.route_home(today, id) else return
  flights = route + today.remaining(id).filter(flight => not route.has(flight))
  roster.assign(Line(today, edit solver, Duty { aircraft: id, flights, end: today.overnight(id) }))
}

// The seeds join the rosters that the first round finds.
fn explore(
  today: Day,
  edit solver: Solver,
  start: Roster,
  seeds: [Roster],
  partners: [AircraftId],
  effort: Effort,
) -> List<Roster> {
  var found: List<Roster> = [start], frontier: List<Roster> = [start]
  var seen = Set.of([start.fingerprint]), best = start.cost, idle_rounds = 0
  var floors: Floors = Map(), last_rescue = solver.work
  var next = Beam {
    width: effort.width,
    rosters: seeds.filter(seed => not seen.has(seed.fingerprint)),
  }

  while not frontier.is_empty() and idle_rounds < effort.patience {
    // Small gains in score can go on for many rounds, so those get quicker, and leave no gaps.
    is_hurried = is_thrifty(today, solver) and solver.work - last_rescue > work_on_score
    pace = if is_hurried { quick } else { effort }
    next.width = pace.width
    var work = pace.work_per_round
    if effort.deadline is some(deadline) {
      work = min(work, max(deadline - solver.work, 0) / effort.patience)
    }

    work_limit = solver.work + work
    until = Until {
      gaps: solver.work + if is_hurried or not effort.has_gaps { 0 } else { work / 2 },
      cutoff: if effort.deadline is none { cutoff(today, solver, best) } else { none },
    }

    for parent in frontier {
      if solver.work > work_limit { break }
      expand(today, edit solver, parent, partners, until, seen, edit floors, edit next)
    }

    frontier = replace(edit next.rosters, [])
    for kept in frontier { seen.add(kept.fingerprint) }
    found.extend(frontier)
    if frontier.first() is some(leader) and leader.cost < best {
      if leader.cost.unplaced() != best.unplaced() { last_rescue = solver.work }
      best = leader.cost
      idle_rounds = 0
    } else {
      idle_rounds += 1
    }

    if solver.is_past(effort.deadline) or solver.is_past(until.cutoff) { break }
  }

  found
}

// The amounts of work at which a round stops trying gaps, and at which it stops altogether.
data Until { gaps: Int, cutoff: Int? }

// Returns when a search with no deadline has to stop. It may go on past its allowance only if it
// has a plan that's worth improving.
fn cutoff(today: Day, solver: Solver, best: Cost) -> Int? {
  (try solver.allowance) + if is_promising(solver, best) { work_in_haste(today) } else { 0 }
}

// A flat charge makes it pay to pile flights on a stuck plane, and those take long to hand back.
pub fn is_promising(solver: Solver, cost: Cost) -> Bool {
  cost.stuck == 0 and solver.stuck_charge is :by_flights
}

// Most rosters share most of their lines. For a pair of lines that has been tried, no trade leaves
// the two costing less than this. Only a thrifty search keeps these, since the work that they save
// would change the plans that a quick day with no ferries gets.
type Floors = Map<(u64, u64, Cuts), Cost>

// Offers `next` the rosters that are one step from `parent`.
fn expand(
  today: Day,
  edit solver: Solver,
  parent: Roster,
  partners: [AircraftId],
  until: Until,
  seen: Set<u64>,
  edit floors: Floors,
  edit next: Beam,
) {
  for troubled in parent.involved {
    mine = parent.lines[Int(troubled)]

    // A grounded plane that will be repaired in time may still be of use to a late one.
    if not (mine.is_troubled(today) or today.aircraft[troubled].is_grounded()) { continue }

    // There are many times more cuts that leave gaps, so they get only the first half of a round.
    has_gaps = solver.remedies is :all and solver.work < until.gaps and mine.is_worth_a_gap(today)
    cuts: Cuts = if has_gaps { :anywhere } else { :at_one_airport }
    trades.each_reordering(mine.chain, cuts, flights => {
      var child = parent
      child.assign(Line(today, edit solver, Duty {
        aircraft: troubled,
        flights,
        end: mine.chain.end,
      }))

      if not seen.has(child.fingerprint) { next.offer(child) }
    })

    family = today.aircraft[troubled].family
    for partner in partners {
      if solver.is_past(until.cutoff) { return }
      if partner == troubled or today.aircraft[partner].family != family { continue }
      theirs = parent.lines[Int(partner)]
      pair = (mine.fingerprint +% mine.approach, theirs.fingerprint +% theirs.approach, cuts)
      room = next.limit().minus(parent.cost).plus(mine.cost).plus(theirs.cost)
      if floors.get(pair) is some(floor) and room <= floor { continue }

      cheapest = trade(today, edit solver, parent, mine, theirs, cuts, seen, edit next)
      if is_thrifty(today, solver) { floors[pair] = cheapest else room }
    }
  }

  // Any two aircraft may make up for a mismatch, even if neither is in trouble.
  if parent.mismatch == 0 { return }
  for at, one in partners {
    for other in partners[..at] {
      (mine, theirs) = (parent.lines[Int(one)], parent.lines[Int(other)])
      if parent.mismatch +% roster.mismatch_of(today, mine, theirs) != 0 { continue }
      _ = trade(today, edit solver, parent, mine, theirs, :at_one_airport, seen, edit next)
    }
  }
}

// Offers `next` the best few trades between two of the parent's lines. Returns the least that the
// two cost after any trade that's cheap enough for `next`.
fn trade(
  today: Day,
  edit solver: Solver,
  parent: Roster,
  mine: Line,
  theirs: Line,
  cuts: Cuts,
  seen: Set<u64>,
  edit next: Beam,
) -> Cost? {
  others = parent.cost.minus(mine.cost).minus(theirs.cost)
  traded = parent.mismatch +% roster.mismatch_of(today, mine, theirs)
  has_all_remedies = solver.remedies is :all

  // Until a stuck or stranded plane has been counted, the room leaves no limit on the other's
  // score.
  is_mine_first = has_all_remedies and mine.cost.stuck + mine.cost.stranded > 0
  var pair = Beam { width: trades_per_pair }, cheapest: Cost? = none
  trades.each_trade(mine.chain, theirs.chain, cuts, (my_line, my_end, their_line, their_end) => {
    // To hand a flight over, only to have it canceled there, would be no new choice.
    must_fly = if has_all_remedies {
      their_line.first_where(id => mine.chain.flights.has(id))
    } else {
      none
    }

    my_duty = Duty { aircraft: mine.aircraft, flights: my_line, end: my_end }
    their_duty = Duty { aircraft: theirs.aircraft, flights: their_line, end: their_end, must_fly }

    mismatch = if my_end == mine.chain.end { parent.mismatch } else { traded }
    rest = others.plus(parent.charge_for(mismatch))

    (first, second) = if is_mine_first { (my_duty, their_duty) } else { (their_duty, my_duty) }
    room = (if next.limit() < pair.limit() { next.limit() } else { pair.limit() }).minus(rest)
    first_cost = line_cost(today, edit solver, first, room) else return
    cost =
      first_cost.plus(line_cost(today, edit solver, second, room.minus(first_cost)) else return)
    if cheapest is not some(least) or cost < least { cheapest = cost }

    var child = parent
    child.assign(Line(today, edit solver, my_duty))
    child.assign(Line(today, edit solver, their_duty))
    child.set_mismatch(mismatch)
    if not seen.has(child.fingerprint) { pair.offer(child) }
  })

  for child in take pair.rosters { next.offer(child) }
  cheapest
}
