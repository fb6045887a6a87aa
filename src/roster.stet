// A roster gives every aircraft a line of flights, so that each flight that hasn't departed is in
// exactly one line.
import ./canceled
import ./day { AircraftId, AirportId, Day, FlightId }
import ./line { Duty, Solver, StuckCharge, Way }
import ./plan { Cost, Leg, Plan }
import ./trades { Chain }
import ./waste

pub data Line {
  aircraft: AircraftId,
  chain: Chain,
  best: Way?,  // This is none if the aircraft is stuck.
  cost: Cost,
  fingerprint: u64,
  approach: u64,
}

pub fn Line.new(today: Day, edit solver: Solver, duty: Duty) -> Line {
  Duty { aircraft, flights, end, must_fly: _ } = duty
  var ways = solver.ways(duty, 1)
  best = ways.pop()
  stops = List.filled_by(flights.size + 1, done => solver.stop(aircraft, flights, done))

  // Which line a canceled trip is in makes no difference to a plan, so it's left out of this.
  flown = if best is some(way) { way.legs.filter_map(leg => leg.flight()) } else { copy flights }
  var fingerprint = mix(mix(u64(Int(aircraft)), u64(Int(best is none))), u64(Int(end)))
  for id in flown { fingerprint = mix(fingerprint, u64(Int(id))) }

  approach = if best is some(way) { approach_of(today, aircraft, way) } else { 0 }
  cost = best?.cost else stuck_cost(today, flights, solver.stuck_charge)
  Line { aircraft, chain: Chain { flights, stops, end }, best, cost, fingerprint, approach }
}

// A plan's approach is what it cancels, and who flies each grounded plane's next flight. Returns
// one aircraft's part of it, as a hash that can be added to the others'.
pub fn approach_of(today: Day, aircraft: AircraftId, way: Way) -> u64 {
  var approach: u64 = 0
  for trip in way.canceled {
    for id in trip { approach = approach +% mix(u64(Int(id)), 0) }
  }

  for leg in way.legs {
    :flight(id) = leg.service else continue
    owner = today.flights[id].aircraft
    if today.aircraft[owner].is_grounded() and today.remaining(owner).first() == id {
      approach = approach +% mix(u64(Int(id)), u64(Int(aircraft) + 1))
    }
  }

  approach
}

fn mix(hash: u64, value: u64) -> u64 {
  product = ((hash *% 1_000_003) +% value +% 1) *% 0x9e37_79b9_7f4a_7c15
  product ^ (product >> 29)
}

// Returns the cost that `Line.new` would give this line, if that's below the limit.
pub fn line_cost(today: Day, edit solver: Solver, duty: Duty, limit: Cost) -> Cost? {
  if solver.cheapest(duty, limit) is some(cost) { return cost }
  if limit.stuck <= 0 { return none }

  // Every way would have been below this limit, so there's none.
  cost = stuck_cost(today, duty.flights, solver.stuck_charge)
  if cost < limit { cost } else { none }
}

fn stuck_cost(today: Day, flights: [FlightId], charge: StuckCharge) -> Cost {
  var cost = Cost { stuck: 1 }
  if charge is :flat { return cost }

  for id in flights {
    cost = cost.plus(Cost.of_canceling(today, today.flights[id]))
  }

  cost
}

// Returns true unless every flight in the line leaves on time, and that gets it to its end.
pub fn Line.is_troubled(self, today: Day) -> Bool {
  way = @best else return true
  way.cost.stranded > 0
    or not way.canceled.is_empty()
    or way.legs.any(
      leg => leg.service is not :flight(id) or leg.departs > today.flights[id].departs
    )
}

// A line that only has small delays is left to swaps, since any ferry would cost more than they do.
pub fn Line.is_worth_a_gap(self, today: Day) -> Bool {
  @cost.has_unplaced()
    or @cost.canceled > 0
    or today.ferries.any(ferry => Cost.of_ferrying(today, ferry.minutes) <= @cost)
}

pub data Roster {
  lines: List<Frozen<Line>>,  // One for each of the day's aircraft.
  cost: Cost = Cost {},
  fingerprint: u64 = 0,  // Rosters that make the same plan have the same one.
  approach: u64 = 0,
  involved: List<AircraftId> = [],  // The aircraft whose trouble is being worked on.

  // Tonight's places go by type. This hash is 0 if each type has its own. If not, the roster counts
  // as stuck until other trades make up for it.
  mismatch: u64 = 0,
}

// Returns what it adds to a roster's mismatch if two of its lines trade their ends.
pub fn mismatch_of(today: Day, one: Line, other: Line) -> u64 {
  if today.aircraft[one.aircraft].kind == today.aircraft[other.aircraft].kind { return 0 }
  (place(today, one, other.chain.end) +% place(today, other, one.chain.end))
    -% (place(today, one, one.chain.end) +% place(today, other, other.chain.end))
}

fn place(today: Day, line: Line, airport: AirportId) -> u64 {
  var hash = mix(u64(Int(airport)), 0)
  for byte in today.aircraft[line.aircraft].kind.bytes { hash = mix(hash, byte) }
  hash
}

// Returns what `set_mismatch` would add to the cost.
pub fn Roster.charge_for(self, mismatch: u64) -> Cost {
  Cost { stuck: Int(mismatch != 0) - Int(@mismatch != 0) }
}

pub fn Roster.set_mismatch(edit self, mismatch: u64) {
  @cost = @cost.plus(@charge_for(mismatch))
  @mismatch = mismatch
}

pub fn Roster.as_scheduled(today: Day, edit solver: Solver) -> Roster {
  var roster = Roster { lines: [] }
  for id: AircraftId, _ in today.aircraft {
    flights = today.remaining(id)
    scheduled = Line(today, edit solver, Duty { aircraft: id, flights, end: today.overnight(id) })
    roster.cost = roster.cost.plus(scheduled.cost)
    roster.fingerprint = roster.fingerprint +% scheduled.fingerprint
    roster.approach = roster.approach +% scheduled.approach
    roster.lines.push(Frozen.of(scheduled))
  }

  roster
}

pub fn Roster.assign(edit self, take new_line: Line) {
  edit slot = @lines[Int(new_line.aircraft)]
  @cost = @cost.minus(slot.cost).plus(new_line.cost)
  @fingerprint = @fingerprint -% slot.fingerprint +% new_line.fingerprint
  @approach = @approach -% slot.approach +% new_line.approach
  @involved.push_unique(new_line.aircraft)
  slot = Frozen.of(new_line)
}

// A way other than the cheapest for one of a roster's aircraft.
pub data Detour { aircraft: AircraftId, way: Frozen<Way> }

pub fn Roster.plan(self, today: Day, detour: Detour?) -> Plan {
  require @cost.stuck == 0

  var routes = List<List<Leg>>(), dropped = List<FlightId>()
  for id: AircraftId, aircraft in today.aircraft {
    way = if detour is some(other) and other.aircraft == id {
      other.way.value
    } else {
      @lines[Int(id)].best else panic("no aircraft is stuck")
    }

    departed = aircraft.schedule.filter_map(flight => {
      today.flights[flight].actual.map(actual => Leg {
        service: :flight(flight),
        departs: actual.departed,
        lands: actual.lands,
      })
    })

    routes.push(departed + way.legs)
    for trip in way.canceled { dropped.extend(trip) }
  }

  Plan { routes, canceled: canceled.trips(today, dropped) }
}

// Returns a roster whose plan isn't wasteful, and costs no more than this one's with the detour.
pub fn Roster.without_waste(self, today: Day, edit solver: Solver, detour: Detour?) -> Roster {
  require solver.remedies is :all

  // The line may have been solved with fewer remedies than its detour had.
  var mended = self
  if detour is some(other) {
    mended.give(today, edit solver, other.aircraft, @lines[Int(other.aircraft)].chain.flights)
  }

  loop {
    wasteful = mended.plan(today, none)
    found = waste.find(today, wasteful) else return mended
    before = mended.cost
    earlier = wasteful.routes[Int(found.aircraft)][..found.ferry].filter_map(leg => leg.flight())
    mended.move_flight(today, edit solver, found.flight, found.aircraft, earlier)
    if mended.cost >= before { panic("the solver missed a way to fly a line") }
  }
}

// Moves a flight to an aircraft's line, just after any of the `earlier` ones that are in it.
fn Roster.move_flight(
  edit self,
  today: Day,
  edit solver: Solver,
  flight: FlightId,
  to: AircraftId,
  earlier: [FlightId],
) {
  from = copy @lines.first_where(line => line.chain.flights.has(flight))
    else panic("each flight is in a line")
  @give(today, edit solver, from.aircraft, from.chain.flights.filter(id => id != flight))

  var flights = copy @lines[Int(to)].chain.flights
  flights.insert(
    if flights.find_last_where(id => earlier.has(id)) is some(at) { at + 1 } else { 0 },
    flight,
  )
  @give(today, edit solver, to, flights)
}

// Gives an aircraft these flights, and leaves it the same place tonight.
fn Roster.give(
  edit self,
  today: Day,
  edit solver: Solver,
  aircraft: AircraftId,
  flights: [FlightId],
) {
  end = @lines[Int(aircraft)].chain.end
  @assign(Line(today, edit solver, Duty { aircraft, flights, end }))
}
