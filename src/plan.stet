// A recovery plan: what every aircraft flies today, and what's canceled.
import ./clock { Minute }
import ./day { AircraftId, Day, Flight, FlightId }

pub data Leg { flight: FlightId, departs: Minute, lands: Minute }

pub data Plan {
  routes: List<List<Leg>>,  // One for each of the day's aircraft, including its departed flights.
  canceled: List<List<FlightId>>,  // Round trips.
}

// How bad some changes are. Costs compare by score, and the counts settle a tie, so that even a
// flight with no passengers isn't canceled or delayed for nothing.
pub data Cost { score: Int = 0, canceled: Int = 0, changes: Int = 0 }

pub Cost is Ordered

pub fn Cost.of_flying(today: Day, flight: Flight, aircraft: AircraftId, departs: Minute) -> Cost {
  delay = departs - flight.departs
  is_swapped = aircraft != flight.aircraft
  Cost {
    score: delay * flight.passengers + if is_swapped { today.weights.swapped_flight } else { 0 },
    changes: Int(delay > 0) + Int(is_swapped),
  }
}

pub fn Cost.of_canceling(today: Day, flight: Flight) -> Cost {
  Cost { score: flight.passengers * today.weights.canceled_passenger, canceled: 1 }
}

pub fn Cost.plus(self, other: Cost) -> Cost {
  Cost {
    score: @score + other.score,
    canceled: @canceled + other.canceled,
    changes: @changes + other.changes,
  }
}
