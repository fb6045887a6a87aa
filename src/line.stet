// Decides how one aircraft should fly a line: a chain of flights, each leaving from where the one
// before it lands. Each flight is either flown as early as it can be, or canceled along with the
// rest of a round trip, so the aircraft always ends where the line does.
import ./clock { Minute }
import ./day { AircraftId, AirportId, Day, FlightId }
import ./plan { Cost, Leg }
import ./timing { Start, Stay }

// One way to get through a line.
pub data Way { cost: Cost, legs: List<Leg>, canceled: List<List<FlightId>> }

// A way to get through the first `done` flights of a line.
data Progress {
  done: Int,
  stay: Stay,
  cost: Cost,
  previous: Int? = none,    // The position in the table of the progress that this one extends.
  departs: Minute? = none,  // This is none if it extends that one by a cancellation.
}

// What the search charges for a line that has no way through. By its flights, handing some on
// counts as progress, which leads to the best scores. But some lines are only freed by taking on
// more, to make up a round trip that can be canceled, and it takes a flat charge to find those.
pub type StuckCharge = by_flights | flat

// The search solves very many lines, so this keeps what they share and reuses its table.
pub type Solver {
  today: read Day,
  pub readonly stuck_charge: StuckCharge,
  starts: List<Start>,
  table: List<Progress> = [],
  bounds: List<Int> = [],  // The progress with `done` flights is at bounds[done]..bounds[done + 1].
  candidates: List<Progress> = [],
  pub readonly work: Int = 0,  // Counts the steps so far, so that a search can pace itself.
}

pub fn Solver.new(today: Day, stuck_charge: StuckCharge = :by_flights) -> Solver {
  Solver {
    today,
    stuck_charge,
    starts: List.filled_by(today.aircraft.size, a => timing.start_of(today, AircraftId(a))),
  }
}

// Returns the airport that the aircraft is at after the first `done` flights of the line.
pub fn Solver.stop(self, aircraft: AircraftId, line: [FlightId], done: Int) -> AirportId {
  if done == 0 { @starts[Int(aircraft)].airport } else { @today.flights[line[done - 1]].to }
}

// Returns the `count` cheapest ways, or as many as there are, with the cheapest first.
pub fn Solver.ways(edit self, aircraft: AircraftId, line: [FlightId], count: Int) -> List<Way> {
  @fill(aircraft, line, count, plan.no_limit)
  var ways = List<Way>()
  for at in @bounds[line.size]..@table.size {
    if ways.size < count and @can_finish(aircraft, line, @table[at]) {
      ways.push(@trace_back(line, @table[at]))
    }
  }

  ways
}

// Returns the cost of the cheapest way, if that's below the limit. Most lines that the search tries
// are hopeless, and a limit lets it give up on them early.
pub fn Solver.cheapest(edit self, aircraft: AircraftId, line: [FlightId], limit: Cost) -> Cost? {
  @fill(aircraft, line, 1, limit)
  finished = @table[@bounds[line.size]..].first_where(last => @can_finish(aircraft, line, last))
  finished?.cost
}

fn Solver.fill(edit self, aircraft: AircraftId, line: [FlightId], count: Int, limit: Cost) {
  start = @starts[Int(aircraft)]
  @table.clear()
  @bounds.clear()
  @bounds.push(0)
  is_late = @today.aircraft[aircraft].appointments.first() is some(first)
    and start.free > max(first.from, @today.now)
  if not is_late and Cost {} < limit {
    stay = Stay { airport: start.airport, ready: start.ready, attended: 0 }
    @table.push(Progress { done: 0, stay, cost: Cost {} })
  }

  @bounds.push(@table.size)

  for done in 1..=line.size {
    @candidates.clear()
    for at in @bounds[done - 1]..@bounds[done] { @try_flying(aircraft, line[done - 1], at) }
    @try_canceling(aircraft, line, done)
    @candidates.retain(candidate => candidate.cost < limit)
    @keep_best(count)
    @work += 1 + @candidates.size
    @bounds.push(@table.size)
  }
}

fn Solver.try_flying(edit self, id: AircraftId, flight_id: FlightId, previous: Int) {
  today = @today
  aircraft = today.aircraft[id]
  flight = today.flights[flight_id]
  if aircraft.seats is some(seats) and flight.passengers > seats { return }

  before = @table[previous]
  timing.each_window(today, aircraft, before.stay, (ready, deadline, attended) => {
    departs = timing.earliest_departure(today, flight, ready, deadline) else return
    lands = departs + flight.duration()
    @candidates.push(Progress {
      done: before.done + 1,
      stay: Stay { airport: flight.to, ready: lands + aircraft.turnaround, attended },
      cost: before.cost.plus(Cost.of_flying(today, flight, id, departs)),
      previous,
      departs,
    })
  })
}

// Cancels back to the last time that the line was at this airport. A longer gap is several of
// those.
fn Solver.try_canceling(edit self, aircraft: AircraftId, line: [FlightId], done: Int) {
  airport = @stop(aircraft, line, done)
  var cost = Cost {}
  for left in reverse 0..done {
    flight = @today.flights[line[left]]
    cost = cost.plus(Cost.of_canceling(@today, flight))
    if flight.from != airport { continue }

    for previous in @bounds[left]..@bounds[left + 1] {
      before = @table[previous]
      @candidates.push(Progress {
        ..before,
        done,
        cost: before.cost.plus(cost),
        previous,
        departs: none,
      })
    }

    return
  }
}

// Moves the candidates to the table, cheapest first. One is left out if `count` others are as cheap
// and are ready as soon, since whatever follows it can follow them.
fn Solver.keep_best(edit self, count: Int) {
  first = @table.size
  @candidates.sort_with((a, b) => a.cost < b.cost)
  for candidate in @candidates {
    better = @table[first..].count(kept => {
      kept.stay.attended == candidate.stay.attended and kept.stay.ready <= candidate.stay.ready
    })

    if better < count { @table.push(candidate) }
  }
}

// The appointments that are left have to be where the line ends.
fn Solver.can_finish(self, aircraft: AircraftId, line: [FlightId], progress: Progress) -> Bool {
  airport = @stop(aircraft, line, line.size)
  @today.aircraft[aircraft].appointments[progress.stay.attended..].all(
    visit => visit.airport == airport
  )
}

fn Solver.trace_back(self, line: [FlightId], last: Progress) -> Way {
  var way = Way { cost: last.cost, legs: [], canceled: [] }, progress = last
  while progress.previous is some(previous) {
    before = @table[previous]
    if progress.departs is some(departs) {
      flight = line[before.done]
      way.legs.push(Leg {
        service: :flight(flight),
        departs,
        lands: departs + @today.flights[flight].duration(),
      })
    } else {
      way.canceled.push(copy line[before.done..progress.done])
    }

    progress = before
  }

  way.legs.reverse()
  way.canceled.reverse()
  way
}
