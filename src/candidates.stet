// Runs a day's searches, and gathers the rosters that its plans may be made from.
import ./budget { Budget }
import ./day { AircraftId, AirportId, Day }
import ./line { Remedies, Solver, StuckCharge, Work }
import ./roster { Roster }
import ./search { Findings }
import ./timing

// Rosters in which no aircraft is stuck.
pub data Candidates {
  by_type: List<Roster> = [],  // Just those that the day would get without its families.
  by_family: List<Roster> = [],
  remedies: Remedies,  // The most that any search has used.
}

// Each set of remedies finds good plans that the other one misses, so a day with ferries gets both.
pub fn find(today: Day, allowance: Work) -> Candidates {
  var searches = Searches { allowance }
  if not must_be_short(today) { searches.search(today, :round_trips) }
  if not today.ferries.is_empty() or searches.found.by_type.is_empty() or searches.gave_up {
    searches.search(today, :all)
  }

  if searches.gave_up {
    searches.run(today, Solver(today, remedies: :all), search.by_rescue)
  }

  searches.found
}

// Says whether some airport has more planes of a type that won't fly again than it has places for.
fn must_be_short(today: Day) -> Bool {
  var places = Map<(Text, AirportId), Int>()
  for id: AircraftId, aircraft in today.aircraft {
    places.get_or_insert((aircraft.kind, today.overnight(id)), 0) += 1
    if aircraft.status is :grounded_all_day {
      places.get_or_insert((aircraft.kind, timing.start_of(today, id).airport), 0) -= 1
    }
  }

  places.any((_, spare) => spare < 0)
}

data Searches {
  found: Candidates = Candidates { remedies: :round_trips },

  // The work that's left. The search across types uses none, so that it can't change `by_type`.
  allowance: Work,
  gave_up: Bool = false,  // Whether the latest search did.
}

// Tries a flat charge for stuck planes if the usual one leaves some stuck.
fn Searches.search(edit self, today: Day, remedies: Remedies) {
  @found.remedies = remedies
  before = @found.by_type.size
  for stuck_charge in [StuckCharge.by_flights, StuckCharge.flat] {
    @run(today, Solver(today, stuck_charge, remedies), search.from_schedule)
    if @gave_up or @found.by_type.size > before { return }
  }
}

// Runs a search without the day's families, and then goes on from there across types.
fn Searches.run(
  edit self,
  today: Day,
  take solver: Solver,
  first_search: fn(Day, edit Solver, Budget) -> Findings,
) {
  limits = Budget.open_ended(@allowance)
  Findings { rosters, gave_up } = first_search(today.without_families(), edit solver, limits)
  @allowance -= solver.work
  @gave_up = gave_up
  if today.has_families() and not gave_up {
    across = search.across_types(today, edit solver, limits, rosters)
    @found.by_family.append(unstuck(across.rosters))
  }

  @found.by_type.append(unstuck(rosters))
}

fn unstuck(rosters: [Roster]) -> List<Roster> { rosters.filter(option => option.cost.stuck == 0) }
