// Frees planes that are stuck or stranded, whatever that does to the score. A trade that frees one
// may leave its partner stuck, for another trade to free in turn. Those steps gain nothing until
// the last one, so the beam search can spend minutes on small savings and never take them.
import ./budget { Budget }
import ./day { AircraftId, AirportId, Day, FlightId }
import ./line { Duty, Solver }
import ./plan { Cost }
import ./roster { Roster, Line, line_cost }
import ./trades

// Frees as many as it can. Each gets an equal share of the quota, and at least one try of every
// partner.
pub fn free_all(today: Day, edit solver: Solver, budget: Budget, edit roster: Roster) {
  var given_up = Set<AircraftId>()
  loop {
    left = today.aircraft_ids().filter(id => {
      roster.lines[Int(id)].cost.has_unplaced() and not given_up.has(id)
    })

    // No other plane can keep this one's appointments, so it chooses before its flights are taken.
    id = left.max_by(id => (roster.lines[Int(id)].cost.stuck, today.aircraft[id].appointments.size))
      else return
    if free(today, edit solver, budget.share(solver, left.size), roster, id) is some(freed) {
      roster = freed
    } else {
      given_up.add(id)
    }
  }
}

// A roster in which the trouble has been passed to this aircraft.
data Link { holder: AircraftId, roster: Roster }

// An aircraft that has the trouble, its first flight and its place tonight. Only the cheapest link
// to each of these is followed, or else they'd all be small variations on the first.
type Plight = (AircraftId, FlightId?, AirportId)

fn plight_of(duty: Duty) -> Plight { (duty.aircraft, duty.flights.first(), duty.end) }

// Returns a roster that has fewer planes stuck than `start`, or as many stuck and fewer stranded.
fn free(today: Day, edit solver: Solver, budget: Budget, start: Roster, id: AircraftId) -> Roster? {
  var queue = Heap.of([Link { holder: id, roster: start }], is_cheaper)
  var cheapest = Map<Plight, Cost>(), settled = Set<Plight>()
  var limit = Cost { stuck: start.cost.stuck, stranded: start.cost.stranded + 1, score: -1 }
  while queue.pop(is_cheaper) is some(link) {
    if link.roster.cost.unplaced() < start.cost.unplaced() { return link.roster }
    if budget.is_past_quota(solver) and not settled.is_empty() { break }

    mine = link.roster.lines[Int(link.holder)].chain
    here = plight_of(Duty { aircraft: link.holder, flights: mine.flights, end: mine.end })
    if settled.has(here) { continue }
    settled.add(here)

    each_move(today, link, (my_duty, their_duty) => {
      rest = link.roster.cost
        .minus(link.roster.lines[Int(my_duty.aircraft)].cost)
        .minus(link.roster.lines[Int(their_duty.aircraft)].cost)
      room = limit.minus(rest)
      my_cost = cost_of(today, edit solver, my_duty, room) else return
      their_cost = cost_of(today, edit solver, their_duty, room.minus(my_cost)) else return
      cost = rest.plus(my_cost).plus(their_cost)

      worse = if their_cost.unplaced() > my_cost.unplaced() { their_duty } else { my_duty }
      plight = plight_of(worse)
      if cost.unplaced() < start.cost.unplaced() {
        limit = cost
      } else if settled.has(plight) or (cheapest.get(plight) is some(known) and known <= cost) {
        return
      }

      var longer = link.roster
      longer.assign(Line(today, edit solver, my_duty))
      longer.assign(Line(today, edit solver, their_duty))
      cheapest[plight] = cost
      queue.push(Link { holder: worse.aircraft, roster: longer }, is_cheaper)
    })
  }

  none
}

// Passes `visit` the holder's and the partner's duties after each trade within the holder's type.
fn each_move(today: Day, link: Link, visit: fn(Duty, Duty)) {
  mine = link.roster.lines[Int(link.holder)].chain
  for theirs in link.roster.lines {
    partner = theirs.aircraft
    is_one_type = today.aircraft[partner].kind == today.aircraft[link.holder].kind
    if partner == link.holder or not is_one_type { continue }
    trades.each_trade(mine, theirs.chain, :at_one_airport, (my_line, my_end, line, end) => {
      visit(
        Duty { aircraft: link.holder, flights: my_line, end: my_end },
        Duty { aircraft: partner, flights: line, end },
      )
    })
  }
}

// A plane that's stuck keeps the place where it's booked for the night, since it could never be
// freed with another.
fn cost_of(today: Day, edit solver: Solver, duty: Duty, limit: Cost) -> Cost? {
  cost = try line_cost(today, edit solver, duty, limit)
  is_booked_elsewhere = today.aircraft[duty.aircraft].appointments.any(
    visit => visit.to >= today.ends and visit.airport != duty.end
  )
  if cost.stuck > 0 and is_booked_elsewhere { none } else { cost }
}

fn is_cheaper(a: Link, b: Link) -> Bool { a.roster.cost < b.roster.cost }
