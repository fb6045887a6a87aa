// Decides how one aircraft should fly a line: some flights in order, and the airport where it's to
// end the day. Each flight is either flown as early as it can be, or canceled.
import ./clock { Minute }
import ./day { AircraftId, AirportId, Day, FlightId }
import ./ferrying { Ferrying }
import ./plan { Cost, Leg }
import ./timing { Start, Stay }

// A line that an aircraft is asked to fly.
pub data Duty {
  aircraft: AircraftId,
  flights: [FlightId],
  end: AirportId,
  must_fly: FlightId? = none,  // This flight isn't canceled one way, even if that would be cheaper.
}

// One way to get through a line.
pub data Way { cost: Cost, legs: List<Leg>, canceled: List<List<FlightId>> }

// A way to get through the first `done` flights of a line.
data Progress {
  done: Int,
  stay: Stay,
  cost: Cost,
  previous: Int? = none,    // The position in the table of the progress that this one extends.
  run: Int? = none,         // The position in `Ferrying.runs` of any ferries that follow that one.
  departs: Minute? = none,  // This is none unless a flight is then flown.
}

// What the search charges for a line that has no way through. By its flights, handing some on
// counts as progress, which leads to the best scores. But some lines are only freed by taking on
// more, to make up a round trip that can be canceled, and it takes a flat charge to find those.
pub type StuckCharge = by_flights | flat

// What a search may do besides delays and swaps. `round_trips` only cancels those, and is much the
// quicker. `all` also sends ferries and cancels flights one way, so its lines needn't connect. And
// it may leave a grounded plane standing, as a last resort.
pub type Remedies = round_trips | all

// A count of a solver's steps. budget.stet limits each search by it.
pub type Work = Int

// The search solves very many lines, so this keeps what they share and reuses its table.
pub type Solver {
  today: read Day,
  pub readonly stuck_charge: StuckCharge,
  pub readonly remedies: Remedies,
  starts: List<Start>,
  ferrying: Ferrying,
  table: List<Progress> = [],
  bounds: List<Int> = [],  // The progress with `done` flights is at bounds[done]..bounds[done + 1].
  candidates: List<Progress> = [],
  limit: Cost = plan.no_limit,  // Progress that costs this much is dropped.
  pub readonly work: Work = 0,
}

pub fn Solver.new(
  today: Day,
  stuck_charge: StuckCharge = :by_flights,
  remedies: Remedies = :round_trips,
) -> Solver {
  Solver {
    today,
    stuck_charge,
    remedies,
    starts: List.filled_by(today.aircraft.size, a => timing.start_of(today, AircraftId(a))),
    ferrying: Ferrying(today),
  }
}

// Returns the airport that the aircraft is at after the first `done` flights of the line.
pub fn Solver.stop(self, aircraft: AircraftId, line: [FlightId], done: Int) -> AirportId {
  if done == 0 { @starts[Int(aircraft)].airport } else { @today.flights[line[done - 1]].to }
}

// Returns the `count` cheapest ways, or as many as there are, with the cheapest first.
pub fn Solver.ways(edit self, duty: Duty, count: Int) -> List<Way> {
  var ways = List<Way>()
  for at in @fill(duty, count, plan.no_limit)..@table.size {
    if ways.size < count and @can_finish(duty.aircraft, @table[at]) {
      ways.push(@trace_back(duty.flights, @table[at]))
    }
  }

  ways
}

// Returns the cost of the cheapest way, if that's below the limit. Most lines that the search tries
// are hopeless, and a limit lets it give up on them early.
pub fn Solver.cheapest(edit self, duty: Duty, limit: Cost) -> Cost? {
  first = @fill(duty, 1, limit)
  @table[first..].first_where(last => @can_finish(duty.aircraft, last))?.cost
}

// Returns the position in the table from which all of the progress is through the whole line.
fn Solver.fill(edit self, duty: Duty, count: Int, limit: Cost) -> Int {
  (aircraft, line) = (duty.aircraft, duty.flights)
  start = @starts[Int(aircraft)]
  @limit = limit
  @table.clear()
  @bounds.clear()
  @bounds.push(0)
  is_late = @today.aircraft[aircraft].appointments.first() is some(first)
    and start.free > max(first.from, @today.now)
  if not is_late and Cost {} < limit {
    stay = Stay { airport: start.airport, ready: start.ready, attended: 0 }
    @table.push(Progress { done: 0, stay, cost: Cost {} })
  }

  @bounds.push(@table.size)

  for done in 1..=line.size {
    for at in @bounds[done - 1]..@bounds[done] {
      if @remedies is :all {
        @try_any_remedy(duty, line[done - 1], at)
      } else {
        @try_flying(aircraft, line[done - 1], @table[at].continued(at))
      }
    }

    if @remedies is :round_trips { @try_canceling(aircraft, line, done) }
    @keep_best(count)

    // Without round trips to cancel, nothing can get past a flight that has no progress.
    if @remedies is :all and @bounds[done] == @table.size { return @table.size }
  }

  if @remedies is :all {
    for at in @bounds[line.size]..@table.size { @try_ending(aircraft, duty.end, at) }
    @keep_best(count)
  }

  @bounds[@bounds.size - 2]
}

// Starts a step that extends this progress, which is at that position in the table.
fn Progress.continued(self, position: Int) -> Progress {
  Progress { done: @done, stay: @stay, cost: @cost, previous: position }
}

fn Solver.ferried(self, step: Progress, run: Int) -> Progress {
  ferries = @ferrying.runs[run]
  Progress { ..step, stay: ferries.end, cost: step.cost.plus(ferries.cost), run }
}

// The flight is flown, after ferries or without, or else it's canceled by itself.
fn Solver.try_any_remedy(edit self, duty: Duty, id: FlightId, previous: Int) {
  aircraft = duty.aircraft
  today = @today
  flight = today.flights[id]
  step = @table[previous].continued(previous)
  if step.stay.airport == flight.from { @try_flying(aircraft, id, step) }

  (first, last) = @ferrying.find(aircraft, step.stay, flight.from)
  for run in first..last { @try_flying(aircraft, id, @ferried(step, run)) }

  if duty.must_fly == id { return }
  cost = step.cost.plus(Cost.of_canceling(today, flight))
  @consider(Progress { ..step, done: step.done + 1, cost })
}

fn Solver.try_ending(edit self, aircraft: AircraftId, end: AirportId, previous: Int) {
  step = @table[previous].continued(previous)

  // Any flight or ferry would have made the aircraft ready later than at its start.
  is_standing = step.stay.ready == @starts[Int(aircraft)].ready
  if step.stay.airport == end {
    @consider(step)
  } else if is_standing and @today.aircraft[aircraft].is_grounded() {
    @consider(Progress { ..step, cost: step.cost.plus(Cost { stranded: 1 }) })
  }

  (first, last) = @ferrying.find(aircraft, step.stay, end)
  for run in first..last { @consider(@ferried(step, run)) }
}

inline fn Solver.try_flying(edit self, id: AircraftId, flight_id: FlightId, step: Progress) {
  today = @today
  aircraft = today.aircraft[id]
  flight = today.flights[flight_id]
  if aircraft.seats is some(seats) and flight.passengers > seats { return }

  timing.each_window(today, aircraft, step.stay, (ready, deadline, attended) => {
    departs = timing.earliest_departure(today, flight, ready, deadline) else return
    lands = departs + flight.duration()
    @consider(Progress {
      ..step,
      done: step.done + 1,
      stay: Stay { airport: flight.to, ready: lands + aircraft.turnaround, attended },
      cost: step.cost.plus(Cost.of_flying(today, flight, id, departs)),
      departs,
    })
  })
}

// Cancels back to the last time that the line was at this airport. A longer gap is several of
// those.
fn Solver.try_canceling(edit self, aircraft: AircraftId, line: [FlightId], done: Int) {
  airport = @stop(aircraft, line, done)
  left = line[..done].find_last_where(id => @today.flights[id].from == airport) else return
  for previous in @bounds[left]..@bounds[left + 1] {
    var step = Progress { ..@table[previous].continued(previous), done }
    for id in line[left..done] {
      step.cost = step.cost.plus(Cost.of_canceling(@today, @today.flights[id]))
    }

    @consider(step)
  }
}

inline fn Solver.consider(edit self, candidate: Progress) {
  if candidate.cost < @limit { @candidates.push(candidate) }
}

// Moves the candidates to the table, cheapest first. One is left out if `count` others are as cheap
// and are ready as soon, since whatever follows it can follow them.
inline fn Solver.keep_best(edit self, count: Int) {
  first = @table.size
  if @candidates.size > 1 { @candidates.sort_with((a, b) => a.cost < b.cost) }
  for candidate in @candidates {
    stay = candidate.stay
    better = @table[first..].count(kept => {
      kept.stay.airport == stay.airport
        and kept.stay.attended == stay.attended
        and kept.stay.ready <= stay.ready
    })

    if better < count { @table.push(candidate) }
  }

  @work += 1 + @candidates.size
  @candidates.clear()
  @bounds.push(@table.size)
}

// The appointments that are left have to be where the aircraft spends the night.
fn Solver.can_finish(self, aircraft: AircraftId, progress: Progress) -> Bool {
  Stay { airport, attended, .. } = progress.stay
  @today.aircraft[aircraft].appointments[attended..].all(visit => visit.airport == airport)
}

fn Solver.trace_back(self, line: [FlightId], last: Progress) -> Way {
  var way = Way { cost: last.cost, legs: [], canceled: [] }, progress = last
  while progress.previous is some(previous) {
    before = @table[previous]
    if progress.departs is some(departs) {
      flight = line[before.done]
      lands = departs + @today.flights[flight].duration()
      way.legs.push(Leg { service: :flight(flight), departs, lands })
    } else if before.done < progress.done {
      way.canceled.push(copy line[before.done..progress.done])
    }

    if progress.run is some(run) { way.legs.append(@ferrying.runs[run].legs.reversed()) }
    progress = before
  }

  way.legs.reverse()
  way.canceled.reverse()
  way
}
