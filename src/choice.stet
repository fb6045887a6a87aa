// Chooses the plans to show the controller, from the rosters that the searches found.
import ./candidates { Candidates }
import ./day { AircraftId, AirportId, Day, FerryId, FlightId }
import ./line { Duty, Solver, Way }
import ./plan { Cost, Plan }
import ./roster { Detour, Roster }
import ./rules
import ./waste

const max_plans = 3

// How many ways to delay and cancel are considered for each line that the grounding touches.
const ways_per_line = 16

// A plan that hasn't been written out yet.
data Proposal { cost: Cost, approach: u64, roster: Int, detour: Detour? }

fn Proposal.plan(self, today: Day, rosters: [Roster]) -> Plan {
  rosters[@roster].plan(today, @detour)
}

fn Proposal.planes_lacking(self, today: Day, rosters: [Roster]) -> Int {
  rules.planes_lacking(today, @plan(today, rosters))
}

// The plan that's shown first has the lowest of these.
fn Proposal.rank(self, today: Day, rosters: [Roster]) -> (Int, Int) {
  (@planes_lacking(today, rosters), @cost.score)
}

fn Proposal.is_wasteful(self, today: Day, rosters: [Roster]) -> Bool {
  waste.find(today, @plan(today, rosters)) is not none
}

pub fn choose_from(today: Day, take found: Candidates) -> List<Plan> {
  claim every chosen in result { waste.find(today, chosen) is none }
  claim result.size <= 3

  var solver = Solver(today, remedies: found.remedies)
  if today.has_families() {
    choose_with_families(today, edit solver, found)
  } else {
    choose(today, edit solver, found.by_type)
  }
}

// Returns the plans to show, none of which is wasteful.
fn choose(today: Day, edit solver: Solver, take rosters: List<Roster>) -> List<Plan> {
  claim every chosen in result { waste.find(today, chosen) is none }
  claim result.size <= 3

  pick_from(today, edit solver, edit rosters).map(pick => pick.plan(today, rosters))
}

// The same, and the best of them is no worse than the day's would be without its families.
fn choose_with_families(today: Day, edit solver: Solver, take found: Candidates) -> List<Plan> {
  claim every chosen in result { waste.find(today, chosen) is none }
  claim result.size <= 3

  Candidates { by_type, by_family, .. } = take found
  var rosters = by_type
  usual = pick_from(today.without_families(), edit solver, edit rosters)
  rosters.append(by_family)
  var picks = pick_from(today, edit solver, edit rosters)

  // A plan that lacks fewer planes than it strands can be passed over among more rosters.
  if usual.min_by(pick => pick.rank(today, rosters)) is some(first)
      and picks.all(pick => pick.rank(today, rosters) > first.rank(today, rosters)) {
    kept = rosters[first.roster].without_waste(today, edit solver, first.detour)
    picks.insert(0, Proposal {
      cost: kept.cost,
      approach: kept.approach,
      roster: rosters.size,
      detour: none,
    })

    rosters.push(kept)
    picks = shortlist(today, rosters, picks, pick => not pick.is_wasteful(today, rosters))
  }

  picks.map(pick => pick.plan(today, rosters))
}

// Adds to the rosters any that had to be mended.
fn pick_from(today: Day, edit solver: Solver, edit rosters: List<Roster>) -> List<Proposal> {
  claim every pick in result { not pick.is_wasteful(today, rosters) }
  claim result.size <= 3

  var proposals = ranked_proposals(today, edit solver, rosters), checked = 0
  loop {
    var picks = shortlist(today, rosters, proposals, _ => true)
    best = copy picks.min_by(pick => pick.rank(today, rosters)) else return []
    if not best.is_wasteful(today, rosters) {
      if picks.any(pick => pick.is_wasteful(today, rosters)) {
        picks = shortlist(today, rosters, proposals, pick => not pick.is_wasteful(today, rosters))
      }

      return picks
    }

    // The search missed a better plan. That has to rank as high as this one, which may lack fewer
    // planes than it strands.
    var better = rosters[best.roster].without_waste(today, edit solver, best.detour)
    better.cost.stranded = best.planes_lacking(today, rosters)

    // All of the rosters may share the waste, and leave no next plan to move up.
    others = rosters[checked..]
      .filter(base => waste.find(today, base.plan(today, none)) is not none)
      .map(base => base.without_waste(today, edit solver, none))
    checked = rosters.size
    rosters.push(better)
    rosters.append(others)
    proposals.append(ranked_proposals(today, edit solver, rosters, from: checked))
    proposals.sort_with((a, b) => a.cost < b.cost)
  }
}

// Takes the cheapest plans, but a near twin of one that's taken only fills a place that's left
// over. A plan that may not be shown fills no place, but has its usual effect on worse ones.
fn shortlist(
  today: Day,
  rosters: [Roster],
  proposals: [Proposal],
  may_show: fn(Proposal) -> Bool,
) -> List<Proposal> {
  claim result.size <= 3 and every pick in result { may_show(pick) }

  var chosen = List<Proposal>(), twins = List<Proposal>(), footprints = List<Set<Effect>>()
  var filled = 0
  for proposal in proposals {
    if filled == max_plans or proposal.cost.stranded > proposals[0].cost.stranded { break }

    // A better plan with more changes piled on top isn't another choice.
    effects = footprint(today, proposal.plan(today, rosters))
    if footprints.any(better => effects.has_all(better)) { continue }
    footprints.push(effects)

    if chosen.any(better => is_near_twin(proposal, better)) {
      twins.push(proposal)
    } else {
      chosen.push(proposal)
      if may_show(proposal) { filled += 1 }
    }
  }

  copy (chosen + twins).filter(may_show).first_items(max_plans)
}

// On a large day there are many of these, and they'd leave the controller no real choice.
fn is_near_twin(proposal: Proposal, better: Proposal) -> Bool {
  proposal.approach == better.approach
    and proposal.cost.score - better.cost.score <= better.cost.score / 10
}

// Leaves out the rosters before position `from`.
fn ranked_proposals(
  today: Day,
  edit solver: Solver,
  rosters: [Roster],
  from: Int = 0,
) -> List<Proposal> {
  // Most rosters share most of their lines, so each line's ways are worked out and kept just once.
  var known = Map<(AircraftId, List<FlightId>, AirportId), List<Frozen<Way>>>()
  var proposals = List<Proposal>()
  for position, base in rosters {
    if position < from or base.cost.stuck > 0 { continue }
    proposals.push(Proposal {
      cost: base.cost,
      approach: base.approach,
      roster: position,
      detour: none,
    })

    for aircraft in base.involved {
      current = base.lines[Int(aircraft)]
      duty = Duty { aircraft, flights: current.chain.flights, end: current.chain.end }
      ways = known.get_or_insert_by(
        (aircraft, copy duty.flights, duty.end),
        () => solver.ways(duty, ways_per_line).map(way => Frozen.of(way)),
      )
      for way in ways {
        if way.value == current.best { continue }
        proposals.push(Proposal {
          cost: base.cost.minus(current.cost).plus(way.cost),
          approach: base.approach -% current.approach +% roster.approach_of(today, aircraft, way),
          roster: position,
          detour: Detour { aircraft, way },
        })
      }
    }
  }

  proposals.sort_with((a, b) => a.cost < b.cost)
  proposals
}

type Effect =
  | cancels(FlightId)
  | delays(FlightId)
  | swaps(FlightId)
  | borrows(AircraftId)
  | ferries(AircraftId, FerryId)

fn footprint(today: Day, candidate: Plan) -> Set<Effect> {
  var effects = Set<Effect>()
  for change in candidate.changes(today) {
    flight = today.flights[change.flight]
    match change.outcome {
      :canceled => effects.add(:cancels(change.flight))
      :flown(aircraft, leg) => {
        if leg.departs > flight.departs { effects.add(:delays(change.flight)) }
        if aircraft != flight.aircraft {
          effects.add(:swaps(change.flight))
          effects.add(:borrows(aircraft))
        }
      }
    }
  }

  for empty in candidate.ferries() {
    if empty.leg.service is :ferry(route) { effects.add(:ferries(empty.aircraft, route)) }
  }

  effects
}
