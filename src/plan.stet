// A recovery plan: what every aircraft flies today, and what's canceled.
import ./clock { Minute }
import ./day { AircraftId, Day, Flight, FlightId }

pub data Leg { flight: FlightId, departs: Minute, lands: Minute }

pub data Plan {
  routes: List<List<Leg>>,  // One for each of the day's aircraft, including its departed flights.
  canceled: List<List<FlightId>>,  // Round trips.
}

// What a plan does differently from the schedule, for one flight that hasn't departed.
pub data Change { flight: FlightId, outcome: Outcome }
pub type Outcome = canceled | flown(aircraft: AircraftId, leg: Leg)

pub fn Plan.changes(self, today: Day) -> List<Change> {
  var changes = List<Change>()
  for a, route in @routes {
    for leg in route {
      flight = today.flights[leg.flight]
      is_as_scheduled = flight.aircraft == AircraftId(a) and leg.departs == flight.departs
      if flight.has_departed() or is_as_scheduled { continue }
      changes.push(Change { flight: leg.flight, outcome: :flown(AircraftId(a), leg) })
    }
  }

  for trip in @canceled {
    for flight in trip { changes.push(Change { flight, outcome: :canceled }) }
  }

  changes
}

pub fn Plan.cost(self, today: Day) -> Cost {
  var total = Cost {}
  for change in @changes(today) {
    flight = today.flights[change.flight]
    total = total.plus(match change.outcome {
      :canceled => Cost.of_canceling(today, flight)
      :flown(aircraft, leg) => Cost.of_flying(today, flight, aircraft, leg.departs)
    })
  }

  total
}

// How bad some changes are. The fields compare in order, so the counts settle a tie in score, and
// even a flight with no passengers isn't canceled or delayed for nothing.
pub data Cost {
  stuck: Int = 0,  // Aircraft that have no legal way through their flights. A plan has none.
  score: Int = 0,
  canceled: Int = 0,
  changes: Int = 0,
}

pub Cost is Ordered

// This is above any real cost, and leaves room to subtract one.
pub const no_limit = Cost { stuck: 1 << 60 }

pub fn Cost.of_flying(today: Day, flight: Flight, aircraft: AircraftId, departs: Minute) -> Cost {
  delay = departs - flight.departs
  is_swapped = aircraft != flight.aircraft
  Cost {
    score: delay * flight.passengers + if is_swapped { today.weights.swapped_flight } else { 0 },
    changes: Int(delay > 0) + Int(is_swapped),
  }
}

pub fn Cost.of_canceling(today: Day, flight: Flight) -> Cost {
  Cost { score: flight.passengers * today.weights.canceled_passenger, canceled: 1 }
}

pub fn Cost.plus(self, other: Cost) -> Cost {
  Cost {
    stuck: @stuck + other.stuck,
    score: @score + other.score,
    canceled: @canceled + other.canceled,
    changes: @changes + other.changes,
  }
}

pub fn Cost.minus(self, other: Cost) -> Cost {
  Cost {
    stuck: @stuck - other.stuck,
    score: @score - other.score,
    canceled: @canceled - other.canceled,
    changes: @changes - other.changes,
  }
}
