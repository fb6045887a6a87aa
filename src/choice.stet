// Chooses the plans to show the controller, from the rosters that the searches found.
import ./candidates { Candidates }
import ./day { AircraftId, AirportId, Day, FerryId, FlightId }
import ./line { Duty, Solver, Way }
import ./plan { Cost, Plan }
import ./roster { Detour, Roster }
import ./rules
import ./waste

const max_plans = 3

// How many ways to delay and cancel are considered for each line that the grounding touches.
const ways_per_line = 16

// Returns the plans to show, none of which is wasteful. The day is first taken without its
// families, so that the best of them is no worse than it would be then.
pub fn choose(today: Day, take found: Candidates) -> List<Plan> {
  claim every chosen in result { waste.find(today, chosen) is none }
  claim result.size <= 3

  Candidates { by_type, by_family, remedies } = take found
  var solver = Solver(today, remedies: remedies), choice = Choice {}
  choice.consider(today.without_families(), edit solver, by_type)
  if today.has_families() { choice.consider(today, edit solver, by_family) }
  choice.picks.map(pick => pick.plan(today))
}

// A plan that hasn't been written out yet. A large day has very many, so these are kept small.
data Proposal { roster: Frozen<Roster>, detour: Detour? = none, standing: Standing, approach: u64 }

// Proposals are taken in this order. There are too many to count what each one lacks, so a stranded
// plane is presumed to leave a place empty, though it may really stand in another's.
data Standing { presumed_lacking: Int, score: Int, canceled: Int, changes: Int }

Standing is Ordered

// Returns the standing once a plan's cost has gone from `before` to `after`.
fn Standing.moved(self, before: Cost, after: Cost) -> Standing {
  change = after.minus(before)
  Standing {
    presumed_lacking: @presumed_lacking + change.stranded,
    score: @score + change.score,
    canceled: @canceled + change.canceled,
    changes: @changes + change.changes,
  }
}

fn Proposal.of(take base: Roster) -> Proposal {
  Cost { stranded, score, canceled, changes, stuck: _ } = base.cost
  Proposal {
    standing: Standing { presumed_lacking: stranded, score, canceled, changes },
    approach: base.approach,
    roster: Frozen.of(base),
  }
}

fn Proposal.cost(self) -> Cost {
  detour = @detour else return @roster.cost
  @roster.cost.minus(@roster.lines[Int(detour.aircraft)].cost).plus(detour.way.cost)
}

fn Proposal.plan(self, today: Day) -> Plan { @roster.plan(today, @detour) }

fn Proposal.planes_lacking(self, today: Day) -> Int { rules.planes_lacking(today, @plan(today)) }

// The plan that's shown first has the lowest of these.
fn Proposal.rank(self, today: Day) -> (Int, Int) { (@planes_lacking(today), @standing.score) }

fn Proposal.is_wasteful(self, today: Day) -> Bool { waste.find(today, @plan(today)) is not none }

// Returns one that isn't wasteful, and is no worse.
fn Proposal.mended(self, today: Day, edit solver: Solver) -> Proposal {
  var mended = Proposal.of(@roster.without_waste(today, edit solver, @detour))
  mended.standing = @standing.moved(@cost(), mended.cost())
  mended
}

data Choice {
  bases: List<Proposal> = [],  // One for each roster so far, including those that were mended.
  picks: List<Proposal> = [],
}

// Picks again, with these rosters too. The first plan never gets worse for them.
fn Choice.consider(edit self, today: Day, edit solver: Solver, take rosters: List<Roster>) {
  claim every pick in @picks { not pick.is_wasteful(today) }
  claim @picks.size <= 3

  leader = copy @picks.min_by(pick => pick.rank(today))
  for base in take rosters { @bases.push(Proposal.of(base)) }
  @picks = pick_from(today, edit solver, edit @bases)

  // The leader can be passed over if it lacks fewer planes than was presumed.
  if leader is some(first) and @picks.all(pick => pick.rank(today) > first.rank(today)) {
    @picks.insert(0, first.mended(today, edit solver))
    @picks = shortlist(today, @picks, pick => not pick.is_wasteful(today))
  }
}

// Adds to the bases any that had to be mended.
fn pick_from(today: Day, edit solver: Solver, edit bases: List<Proposal>) -> List<Proposal> {
  claim every pick in result { not pick.is_wasteful(today) }
  claim result.size <= 3

  var proposals = ranked_proposals(today, edit solver, bases), checked = 0
  loop {
    var picks = shortlist(today, proposals, _ => true)
    best = copy picks.min_by(pick => pick.rank(today)) else return []
    if not best.is_wasteful(today) {
      if picks.any(pick => pick.is_wasteful(today)) {
        picks = shortlist(today, proposals, pick => not pick.is_wasteful(today))
      }

      return picks
    }

    // The search missed a better plan. That has to rank as high as this one really does.
    var mended: List<Proposal> = [best.mended(today, edit solver)]
    mended[0].standing.presumed_lacking = best.planes_lacking(today)

    // All of the rosters may share the waste, and leave no next plan to move up.
    for base in bases[checked..] {
      if base.is_wasteful(today) { mended.push(base.mended(today, edit solver)) }
    }

    proposals.append(ranked_proposals(today, edit solver, mended))
    proposals.sort_with((a, b) => a.standing < b.standing)
    bases.append(mended)
    checked = bases.size
  }
}

// Takes the cheapest plans, but a near twin of one that's taken only fills a place that's left
// over. A plan that may not be shown fills no place, but has its usual effect on worse ones.
fn shortlist(today: Day, proposals: [Proposal], may_show: fn(Proposal) -> Bool) -> List<Proposal> {
  claim result.size <= 3 and every pick in result { may_show(pick) }

  var chosen = List<Proposal>(), twins = List<Proposal>(), footprints = List<Set<Effect>>()
  var filled = 0
  for proposal in proposals {
    lacks_more = proposal.standing.presumed_lacking > proposals[0].standing.presumed_lacking
    if filled == max_plans or lacks_more { break }

    // A better plan with more changes piled on top isn't another choice.
    effects = footprint(today, proposal.plan(today))
    if footprints.any(better => effects.has_all(better)) { continue }
    footprints.push(effects)

    if chosen.any(better => is_near_twin(proposal, better)) {
      twins.push(proposal)
    } else {
      chosen.push(proposal)
      if may_show(proposal) { filled += 1 }
    }
  }

  copy (chosen + twins).filter(may_show).first_items(max_plans)
}

// On a large day there are many of these, and they'd leave the controller no real choice.
fn is_near_twin(proposal: Proposal, better: Proposal) -> Bool {
  proposal.approach == better.approach
    and proposal.standing.score - better.standing.score <= better.standing.score / 10
}

// Returns the bases, and the detours from each.
fn ranked_proposals(today: Day, edit solver: Solver, bases: [Proposal]) -> List<Proposal> {
  // Most rosters share most of their lines, so each line's ways are worked out and kept just once.
  var known = Map<(AircraftId, List<FlightId>, AirportId), List<Frozen<Way>>>()
  var proposals = List<Proposal>()
  for base in bases {
    proposals.push(base)
    for aircraft in base.roster.involved {
      current = base.roster.lines[Int(aircraft)]
      duty = Duty { aircraft, flights: current.chain.flights, end: current.chain.end }
      ways = known.get_or_insert_by(
        (aircraft, copy duty.flights, duty.end),
        () => solver.ways(duty, ways_per_line).map(way => Frozen.of(way)),
      )
      for way in ways {
        if way.value == current.best { continue }
        proposals.push(Proposal {
          roster: base.roster,
          detour: Detour { aircraft, way },
          standing: base.standing.moved(current.cost, way.cost),
          approach: base.approach -% current.approach +% roster.approach_of(today, aircraft, way),
        })
      }
    }
  }

  proposals.sort_with((a, b) => a.standing < b.standing)
  proposals
}

type Effect =
  | cancels(FlightId)
  | delays(FlightId)
  | swaps(FlightId)
  | borrows(AircraftId)
  | ferries(AircraftId, FerryId)

fn footprint(today: Day, candidate: Plan) -> Set<Effect> {
  var effects = Set<Effect>()
  for change in candidate.changes(today) {
    flight = today.flights[change.flight]
    match change.outcome {
      :canceled => effects.add(:cancels(change.flight))
      :flown(aircraft, leg) => {
        if leg.departs > flight.departs { effects.add(:delays(change.flight)) }
        if aircraft != flight.aircraft {
          effects.add(:swaps(change.flight))
          effects.add(:borrows(aircraft))
        }
      }
    }
  }

  for empty in candidate.ferries() {
    if empty.leg.service is :ferry(route) { effects.add(:ferries(empty.aircraft, route)) }
  }

  effects
}
