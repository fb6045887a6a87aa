// A recovery plan: what every aircraft flies today, and what's canceled.
import ./clock { Minute }
import ./day { FlightId }

pub data Leg { flight: FlightId, departs: Minute, lands: Minute }

pub data Plan {
  routes: List<List<Leg>>,  // One for each of the day's aircraft, including its departed flights.
  canceled: List<List<FlightId>>,  // Round trips.
}
