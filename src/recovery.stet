// Picks the plans to show the controller.
import ./day { AircraftId, Day, FlightId }
import ./line { Solver }
import ./plan { Cost, Plan }
import ./roster { Detour, Roster }
import ./rules
import ./search

const max_plans = 3

// How many ways to delay and cancel are considered for each line that the grounding touches.
const ways_per_line = 16

// A plan that hasn't been written out yet.
data Proposal { cost: Cost, roster: Int, detour: Detour? }

// Returns the best plans that were found, with the best first.
pub fn best_plans(today: Day) -> List<Plan> {
  var solver = Solver(today)
  rosters = search.rosters(today, edit solver)

  var plans = List<Plan>(), footprints = List<Set<Effect>>()
  for proposal in ranked_proposals(edit solver, rosters) {
    candidate = rosters[proposal.roster].plan(today, proposal.detour)

    // A better plan with more changes piled on top isn't another choice.
    effects = footprint(today, candidate)
    if footprints.any(better => effects.has_all(better)) { continue }

    broken = rules.broken_rules(today, candidate)
    if not broken.is_empty() { panic("the search made a plan that breaks a rule") }
    plans.push(candidate)
    footprints.push(effects)
    if plans.size == max_plans { break }
  }

  plans
}

fn ranked_proposals(edit solver: Solver, rosters: [Roster]) -> List<Proposal> {
  var proposals = List<Proposal>()
  for position, each_roster in rosters {
    if each_roster.cost.stuck > 0 { continue }
    proposals.push(Proposal { cost: each_roster.cost, roster: position, detour: none })
    for aircraft in each_roster.involved {
      current = each_roster.lines[Int(aircraft)]
      for way in solver.ways(aircraft, current.chain.flights, ways_per_line) {
        if way == current.best { continue }
        cost = each_roster.cost.minus(current.cost).plus(way.cost)
        proposals.push(Proposal { cost, roster: position, detour: Detour { aircraft, way } })
      }
    }
  }

  proposals.sort_with((a, b) => a.cost < b.cost)
  proposals
}

type Effect = cancels(FlightId) | delays(FlightId) | swaps(FlightId) | borrows(AircraftId)

fn footprint(today: Day, candidate: Plan) -> Set<Effect> {
  var effects = Set<Effect>()
  for change in candidate.changes(today) {
    flight = today.flights[change.flight]
    match change.outcome {
      :canceled => effects.add(:cancels(change.flight))
      :flown(aircraft, leg) => {
        if leg.departs > flight.departs { effects.add(:delays(change.flight)) }
        if aircraft != flight.aircraft {
          effects.add(:swaps(change.flight))
          effects.add(:borrows(aircraft))
        }
      }
    }
  }

  effects
}

// Why an aircraft can't get through its own flights, whatever is delayed or canceled.
pub data Obstacle { aircraft: AircraftId, reason: Reason }
pub type Reason = misses_maintenance | out_of_position

pub fn obstacles(today: Day) -> List<Obstacle> {
  var relaxed = copy today
  for edit aircraft in relaxed.aircraft { aircraft.appointments.clear() }

  var solver = Solver(today), relaxed_solver = Solver(relaxed), found = List<Obstacle>()
  for aircraft: AircraftId, _ in today.aircraft {
    flights = today.remaining(aircraft)
    if relaxed_solver.ways(aircraft, flights, 1).is_empty() {
      found.push(Obstacle { aircraft, reason: :out_of_position })
    } else if solver.ways(aircraft, flights, 1).is_empty() {
      found.push(Obstacle { aircraft, reason: :misses_maintenance })
    }
  }

  found
}
