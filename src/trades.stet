// The ways to rearrange lines. Each keeps every flight in one line, and keeps the set of airports
// where the lines end, so no series of them within a type moves the fleet out of position.
import ./day { AirportId, FlightId }

pub data Chain {
  flights: List<FlightId>,
  stops: List<AirportId>,  // Where the aircraft starts, and where each flight lands.
  end: AirportId,          // The aircraft's place tonight.
}

// Where lines may be cut. Cuts at one airport keep a line's flights connected. Any others leave
// gaps, for ferries or one-way cancellations to bridge.
pub type Cuts = at_one_airport | anywhere

fn Cuts.allow(self, one: AirportId, other: AirportId) -> Bool { self is :anywhere or one == other }

// Two aircraft trade back within this many flights of each, or else keep the rest of each other's
// day. A longer loan takes two trades, and trying them all at once would be slow on long lines.
const longest_loan = 6

// Passes `visit` the two new lines for each place where two aircraft could trade the rest of their
// days, and for each later place where they could trade back. Each line is its flights and its end.
pub fn each_trade(
  mine: Chain,
  theirs: Chain,
  cuts: Cuts,
  visit: fn([FlightId], AirportId, [FlightId], AirportId),
) {
  my_end = mine.flights.size
  their_end = theirs.flights.size
  var my_line = List<FlightId>(), their_line = List<FlightId>()
  for (my_start, their_start) in meetings(mine, 0, my_end, theirs, 0, their_end, cuts) {
    var returns = meetings(
      mine,
      my_start,
      min(my_start + longest_loan, my_end),
      theirs,
      their_start,
      min(their_start + longest_loan, their_end),
      cuts,
    )
    returns.push_unique((my_end, their_end))

    for (my_return, their_return) in returns {
      trades_flights = my_return != my_start or their_return != their_start
      trades_ends = my_return == my_end and their_return == their_end and mine.end != theirs.end
      if not (trades_flights or trades_ends) { continue }
      splice(
        edit my_line,
        mine.flights,
        my_start,
        my_return,
        theirs.flights[their_start..their_return],
      )
      splice(
        edit their_line,
        theirs.flights,
        their_start,
        their_return,
        mine.flights[my_start..my_return],
      )
      if trades_ends { visit(my_line, theirs.end, their_line, mine.end) }
      if trades_flights and (cuts is :anywhere or not trades_ends) {
        visit(my_line, mine.end, their_line, theirs.end)
      }
    }
  }
}

// Passes `visit` the new line for each way that one aircraft could change the order of its flights.
pub fn each_reordering(chain: Chain, cuts: Cuts, visit: fn([FlightId])) {
  each_postponement(chain, cuts, visit)
  each_exchange(chain, visit)
}

// Puts a round trip off until after the next ones, so that those can leave on time.
fn each_postponement(chain: Chain, cuts: Cuts, visit: fn([FlightId])) {
  flights = chain.flights
  for start in 0..flights.size {
    for middle in start + 1..min(start + longest_loan + 1, flights.size) {
      if not cuts.allow(chain.stops[middle], chain.stops[start]) { continue }
      for end in middle + 1..=flights.size {
        if not cuts.allow(chain.stops[end], chain.stops[start]) { continue }
        visit(flights[..start] + flights[middle..end] + flights[start..middle] + flights[end..])
      }
    }
  }
}

// Has two ways from one airport to another change places, so that the fuller one can go first, or
// so that the one through a closed airport can be canceled.
fn each_exchange(chain: Chain, visit: fn([FlightId])) {
  Chain { flights, stops, end: _ } = chain
  for start in 0..flights.size {
    for end in start + 1..=min(start + longest_loan, flights.size) {
      if stops[start..end].has(stops[end]) { continue }
      for late_start in end..flights.size {
        if stops[late_start] != stops[start] { continue }
        late_end = late_start + (stops[late_start..].find(stops[end]) else break)
        (early, late) = (flights[start..end], flights[late_start..late_end])
        visit(flights[..start] + late + flights[end..late_start] + early + flights[late_end..])
      }
    }
  }
}

// Returns the pairs of stops, within these inclusive ranges, at which both lines may be cut.
fn meetings(
  mine: Chain,
  my_first: Int,
  my_last: Int,
  theirs: Chain,
  their_first: Int,
  their_last: Int,
  cuts: Cuts,
) -> List<(Int, Int)> {
  var found = List<(Int, Int)>()
  for i in my_first..=my_last {
    for j in their_first..=their_last {
      if cuts.allow(mine.stops[i], theirs.stops[j]) { found.push((i, j)) }
    }
  }

  found
}

fn splice(edit out: List<FlightId>, line: [FlightId], from: Int, to: Int, insert: [FlightId]) {
  out.clear()
  out.extend(line[..from])
  out.extend(insert)
  out.extend(line[to..])
}
