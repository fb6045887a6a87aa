// Finds long chains of swaps. A grounded plane trades the rest of its day with one that leaves a
// little later, then trades that with one that leaves later still, and so on, until the gap reaches
// a plane with time to spare. Each link can look like a loss until the last one, so the beam search
// would drop such a chain. This finds the cheapest chain to every departure, as for a shortest
// path.
import ./beam { Beam }
import ./budget { Budget }
import ./day { AircraftId, Day, FlightId }
import ./line { Duty, Solver }
import ./plan { Cost }
import ./roster { Line, Roster, line_cost }

// A roster in which the gap has been passed some way along.
data Link {
  spent: Cost,  // The cost of every line but the grounded plane's.
  gap: Gap,
  roster: Roster,
}

// What the grounded plane has been left with.
type Gap = starts_with(FlightId) | absorbed_by(AircraftId)

// Offers `found` the roster at each link of the chains that begin at `start`. Every first link is
// tried, even past the quota.
pub fn pass_on(
  today: Day,
  edit solver: Solver,
  budget: Budget,
  start: Roster,
  grounded: AircraftId,
  edit found: Beam,
) {
  first_line = start.lines[Int(grounded)]
  first_flight = first_line.chain.flights.first() else return
  first = Link {
    spent: start.cost.minus(first_line.cost),
    gap: :starts_with(first_flight),
    roster: start,
  }

  var queue = Heap.of([first], is_cheaper), best = start.cost
  var cheapest = Map.of_pairs([(first.gap, first.spent)]), settled = Set<Gap>()
  while queue.pop(is_cheaper) is some(link) and link.spent < best {
    if settled.has(link.gap) { continue }
    settled.add(link.gap)
    if link.gap != first.gap { found.offer(link.roster) }
    if link.roster.cost < best { best = link.roster.cost }
    if link.gap is :absorbed_by(_) or (link.gap != first.gap and budget.is_past_quota(solver)) {
      continue
    }

    mine = link.roster.lines[Int(grounded)].chain
    airport = today.flights[mine.flights[0]].from

    // The first partner may come by ferry, or leave the flights that it can't reach to be canceled.
    is_from_anywhere = solver.remedies is :all and link.gap == first.gap
    for theirs in link.roster.lines {
      partner = theirs.aircraft
      if partner == grounded or today.aircraft[partner].family != today.aircraft[grounded].family {
        continue
      }

      // The two would trade their places for the night, and those go by type.
      is_one_type = today.aircraft[partner].kind == today.aircraft[grounded].kind
      if not is_one_type and theirs.chain.end != mine.end { continue }

      for done, stop in theirs.chain.stops {
        if stop != airport and not is_from_anywhere { continue }
        handed_back = theirs.chain.flights[done..]
        gap: Gap = if handed_back.first() is some(next) {
          :starts_with(next)
        } else {
          :absorbed_by(partner)
        }

        if settled.has(gap) { continue }

        flights = theirs.chain.flights[..done] + mine.flights[..]
        rest = link.spent.minus(theirs.cost)
        limit = (cheapest.get(gap) else best).minus(rest)
        taken = Duty { aircraft: partner, flights, end: mine.end }
        spent = rest.plus(line_cost(today, edit solver, taken, limit) else continue)
        left = Duty { aircraft: grounded, flights: handed_back, end: theirs.chain.end }
        var longer = link.roster
        longer.assign(Line(today, edit solver, taken))
        longer.assign(Line(today, edit solver, left))
        cheapest[gap] = spent
        queue.push(Link { spent, gap, roster: longer }, is_cheaper)
      }
    }
  }
}

fn is_cheaper(a: Link, b: Link) -> Bool { a.spent < b.spent }
