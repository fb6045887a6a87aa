// Decides when a search slows down, and when it stops. Both go by its work, which is a count of its
// solver's steps, and never by the clock, so that a day gets the same plans on any machine.
//
// Any search stops once a few rounds in a row have found nothing cheaper. Before that:
// - An open-ended search gives up when the day's allowance is spent, unless it has a promising
//   roster by then. If it has, it goes on for the day's extra work.
// - A search with a quota shares that out among its stages, and makes its rounds shorter as it runs
//   low. It never gives up.
//
// A search slows down in two steps:
// - It's thrifty once the allowance is spent, and from the start on some days. Its rounds get half
//   the work, and it doesn't try a pair of lines again if that can't pay.
// - A thrifty search turns to narrow rounds while it has long been gaining nothing but score.
import ./day { Day }
import ./line { Solver, Work }
import ./plan { Cost }

// The work that a day's open-ended searches may do between them. It's more than can be done in 5
// seconds, and from 500 aircraft up it grows as an ordinary day's work does.
pub fn allowance(today: Day) -> Work { max(200_000_000, 800 * today.aircraft.size.pow(2)) }

// What may go into the score once the allowance is spent.
pub fn extra_work(today: Day) -> Work { allowance(today) / 2 }

// The limits on one solver's work.
pub type Budget {
  allowance: Work,  // What earlier solvers left of the day's. It's below 0 if they overspent.
  kind: Kind,
}

type Kind = open_ended | quota(ends: Work)

pub fn Budget.open_ended(allowance: Work) -> Budget { Budget { allowance, kind: :open_ended } }

// Returns the budget for a search that may do so much more work.
pub fn Budget.with_quota(self, solver: Solver, work: Work) -> Budget {
  Budget { ..self, kind: :quota(solver.work + work) }
}

// Returns the budget for the first of so many stages, which share what's left of any quota.
pub fn Budget.share(self, solver: Solver, stages: Int) -> Budget {
  match @kind {
    :open_ended => self
    :quota(ends) => @with_quota(solver, (ends - solver.work) / stages)
  }
}

pub fn Budget.is_past_quota(self, solver: Solver) -> Bool {
  @kind is :quota(ends) and solver.work > ends
}

fn Budget.is_allowance_spent(self, solver: Solver) -> Bool { solver.work > @allowance }

// Says whether a search gives up now, unless it has a promising roster.
pub fn Budget.is_due_to_give_up(self, solver: Solver) -> Bool {
  @kind is :open_ended and @is_allowance_spent(solver)
}

// Says whether a roster is worth extra work. A flat charge makes it pay to pile flights on a stuck
// plane, and those take long to hand back.
pub fn is_promising(solver: Solver, cost: Cost) -> Bool {
  cost.stuck == 0 and solver.stuck_charge is :by_flights
}

// Steps take longer with all remedies, and a day with ferries is searched both with and without.
pub fn Budget.is_thrifty(self, today: Day, solver: Solver) -> Bool {
  solver.remedies is :all or not today.ferries.is_empty() or @is_allowance_spent(solver)
}

// How hard a stage of the search looks.
pub data Pace {
  width: Int,  // The rosters that are carried from one round to the next.
  work_per_round: Work,
  patience: Int,          // The rounds in a row that may find nothing cheaper.
  has_gaps: Bool = true,  // Whether lines may be cut anywhere, if the solver has all remedies.
}

pub const wide = Pace { width: 100, work_per_round: 5_000_000, patience: 4 }
const narrow = Pace { width: 4, work_per_round: 500_000, patience: 2 }

pub fn Budget.pace_for_late_plane(self, solver: Solver) -> Pace {
  Pace { ..narrow, has_gaps: not @is_allowance_spent(solver) }
}

pub fn Budget.pace_for_grounding(self, today: Day, solver: Solver) -> Pace {
  if @is_thrifty(today, solver) { Pace { ..wide, work_per_round: 2_500_000 } } else { wide }
}

// A thrifty search turns to narrow rounds once it has done this much since it last freed a plane
// that was stuck or stranded. Small gains in score can go on for many rounds.
const most_work_on_score = 20_000_000

// The limits on one round. Each thing stops once the solver's work is past its limit.
pub data Round {
  width: Int,
  gaps_until: Work,     // Trying cuts that leave gaps.
  parents_until: Work,  // Taking up another of the last round's rosters.
  trades_until: Work,   // Trying more trades for the one that was taken up.
  rounds_until: Work,   // Going on to another round.
}

// `best` is the lowest cost so far, and `on_score` is the work since a plane was last freed.
pub fn Budget.next_round(
  self,
  today: Day,
  solver: Solver,
  usual: Pace,
  best: Cost,
  on_score: Work,
) -> Round {
  is_narrowed = @is_thrifty(today, solver) and on_score > most_work_on_score
  pace = if is_narrowed { Pace { ..narrow, has_gaps: false } } else { usual }
  (work, trades_until, rounds_until) = match @kind {
    :open_ended => {
      ends = @allowance + if is_promising(solver, best) { extra_work(today) } else { 0 }
      (pace.work_per_round, ends, ends)
    }

    // Each round leaves enough for those that the search would wait for.
    :quota(ends) => {
      work = min(pace.work_per_round, max(ends - solver.work, 0) / usual.patience)
      (work, Int.max_value(), ends)
    }
  }

  Round {
    width: pace.width,
    // There are many times more cuts that leave gaps, so they get only the first half of a round.
    gaps_until: solver.work + if pace.has_gaps { work / 2 } else { 0 },
    parents_until: solver.work + work,
    trades_until,
    rounds_until,
  }
}
