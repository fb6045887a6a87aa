// Sorts a plan's canceled flights into round trips, and flights that are canceled one way.
import ./day { Day, FlightId }

// Returns round trips until no more can be made, and each of the other flights by itself.
pub fn trips(today: Day, flights: [FlightId]) -> List<List<FlightId>> {
  var left = copy flights, found = List<List<FlightId>>()
  while not left.is_empty() {
    trip = round_trip(today, left) else [left[0]]
    left.retain(id => not trip.has(id))
    found.push(trip)
  }

  found
}

// Looks for a chain from the first of these flights back to its airport. It tries them in order, so
// a round trip that's in one piece in a line stays that way.
fn round_trip(today: Day, flights: [FlightId]) -> List<FlightId>? {
  first = today.flights[flights[0]]
  family = today.aircraft[first.aircraft].family
  var chain: List<FlightId> = [flights[0]]
  var untried =
    flights[1..].filter(id => today.aircraft[today.flights[id].aircraft].family == family)
  while chain.last() is some(last) {
    airport = today.flights[last].to
    if airport == first.from { return chain }
    if untried.find_where(id => today.flights[id].from == airport) is some(at) {
      chain.push(untried.remove(at))
    } else {
      _ = chain.pop()
    }
  }

  none
}
