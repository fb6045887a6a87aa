// A recovery plan: what every aircraft flies today, and what's canceled.
import ./clock { Minute }
import ./day { AircraftId, AirportId, Day, FerryId, Flight, FlightId }
import ./measures { Measure, delay_of, ranking }

pub data Leg { service: Service, departs: Minute, lands: Minute }
pub type Service = flight(FlightId) | ferry(FerryId)

// Returns none for a ferry.
pub fn Leg.flight(self) -> FlightId? {
  if @service is :flight(id) { id } else { none }
}

pub fn Leg.from(self, today: Day) -> AirportId {
  match @service {
    :flight(id) => today.flights[id].from
    :ferry(id) => today.ferries[id].from
  }
}

pub fn Leg.to(self, today: Day) -> AirportId {
  match @service {
    :flight(id) => today.flights[id].to
    :ferry(id) => today.ferries[id].to
  }
}

pub data Plan {
  routes: List<List<Leg>>,  // One for each of the day's aircraft, including its departed flights.
  canceled: List<List<FlightId>>,  // Round trips, and single flights that go one way.
}

// What a plan does differently from the schedule, for one flight that hasn't departed.
pub data Change { flight: FlightId, outcome: Outcome }
pub type Outcome = canceled | flown(aircraft: AircraftId, leg: Leg)

pub fn Plan.changes(self, today: Day) -> List<Change> {
  // Nothing is left out.
  claim every a, route in @routes {
    every leg in route {
      if is_changed(today, a, leg) {
        any change in result { is_flown_as(change, a, leg) }
      }
    }
  }

  claim every trip in @canceled {
    every flight in trip { result.has(Change { flight, outcome: :canceled }) }
  }

  // Nothing is made up.
  claim every change in result { is_planned(today, self, change) }

  // Nothing is counted twice.
  claim every measure: Measure {
    measure.of_changes(today, result) == measure.of_plan(today, self)
  }

  var changes = List<Change>()
  for a, route in @routes {
    for i, leg in route {
      invariant every measure: Measure {
        measure.of_changes(today, changes)
          == measure.of_routes(today, @routes, a) + measure.of_route(today, a, route[..i])
      }

      :flight(id) = leg.service else continue
      flight = today.flights[id]
      is_as_scheduled = flight.aircraft == AircraftId(a) and leg.departs == flight.departs
      if flight.has_departed() or is_as_scheduled { continue }
      changes.push(Change { flight: id, outcome: :flown(AircraftId(a), leg) })
    }
  }

  for t, trip in @canceled {
    for i, flight in trip {
      invariant every measure: Measure {
        measure.of_changes(today, changes)
          == measure.of_routes(today, @routes, @routes.size)
            + measure.of_trips(today, @canceled[..t])
            + trip[..i].sum(id => measure.of_canceling(today, id))
      }

      changes.push(Change { flight, outcome: :canceled })
    }
  }

  changes
}

pub spec fn is_changed(today: Day, a: Int, leg: Leg) -> Bool {
  :flight(id) = leg.service else return false
  flight = today.flights.get(Int(id)) else return false
  flight.actual is none and (Int(flight.aircraft) != a or leg.departs != flight.departs)
}

pub spec fn is_flown_as(change: Change, a: Int, leg: Leg) -> Bool {
  leg.service == :flight(change.flight)
    and change.outcome is :flown(aircraft, flown)
    and Int(aircraft) == a
    and flown == leg
}

pub spec fn is_planned(today: Day, plan: Plan, change: Change) -> Bool {
  match change.outcome {
    :canceled => any trip in plan.canceled { trip.has(change.flight) }
    :flown(aircraft, leg) => leg.service == :flight(change.flight)
      and is_changed(today, Int(aircraft), leg)
      and plan.routes.get(Int(aircraft)) is some(route)
      and route.has(leg)
  }
}

// A ferry that one of the plan's aircraft flies.
pub data EmptyLeg { aircraft: AircraftId, leg: Leg }

// These are in the order of the day's aircraft, and then as they're flown.
pub fn Plan.ferries(self) -> List<EmptyLeg> {
  claim every a, route in @routes {
    every leg in route {
      if leg.service is :ferry(_) {
        any empty in result { Int(empty.aircraft) == a and empty.leg == leg }
      }
    }
  }

  claim every empty in result {
    empty.leg.service is :ferry(_)
      and @routes.get(Int(empty.aircraft)) is some(route)
      and route.has(empty.leg)
  }

  var ferries = List<EmptyLeg>()
  for a, route in @routes {
    for leg in route {
      if leg.service is :ferry(_) { ferries.push(EmptyLeg { aircraft: AircraftId(a), leg }) }
    }
  }

  ferries
}

// What a plan does to passengers. A flight that has departed is history, and isn't counted.
pub data Impact {
  canceled: Tally = Tally {},
  delayed: Tally = Tally {},
  passenger_minutes: Int = 0,
  longest_delay: Int = 0,
}

pub data Tally { flights: Int = 0, passengers: Int = 0 }

pub fn Plan.impact(self, today: Day) -> Impact {
  claim result.canceled.flights == Measure.canceled_flights.of_plan(today, self)
  claim result.canceled.passengers == Measure.canceled_passengers.of_plan(today, self)
  claim result.delayed.flights == Measure.delayed_flights.of_plan(today, self)
  claim result.delayed.passengers == Measure.delayed_passengers.of_plan(today, self)
  claim result.passenger_minutes == Measure.passenger_minutes.of_plan(today, self)
  claim every route in @routes {
    every leg in route { delay_of(today, leg) <= result.longest_delay }
  }

  claim result.longest_delay == 0 or any route in @routes {
    any leg in route { delay_of(today, leg) == result.longest_delay }
  }

  var impact = Impact {}
  changes = @changes(today)
  for at, change in changes {
    invariant impact.canceled.flights == Measure.canceled_flights.of_changes(today, changes[..at])
    invariant impact.canceled.passengers
      == Measure.canceled_passengers.of_changes(today, changes[..at])
    invariant impact.delayed.flights == Measure.delayed_flights.of_changes(today, changes[..at])
    invariant impact.delayed.passengers
      == Measure.delayed_passengers.of_changes(today, changes[..at])
    invariant impact.passenger_minutes == Measure.passenger_minutes.of_changes(today, changes[..at])
    invariant impact.longest_delay >= 0
    invariant every done in changes[..at] {
      if done.outcome is :flown(_, leg) { delay_of(today, leg) <= impact.longest_delay }
    }

    invariant impact.longest_delay == 0 or any done in changes[..at] {
      done.outcome is :flown(_, leg) and delay_of(today, leg) == impact.longest_delay
    }

    flight = today.flights[change.flight]
    match change.outcome {
      :canceled => impact.canceled.add(flight)
      :flown(_, leg) => if leg.departs > flight.departs {
        impact.delayed.add(flight)
        impact.passenger_minutes += (leg.departs - flight.departs) * flight.passengers
        impact.longest_delay = max(impact.longest_delay, leg.departs - flight.departs)
      }
    }
  }

  impact
}

fn Tally.add(edit self, flight: Flight) {
  @flights += 1
  @passengers += flight.passengers
}

pub fn Plan.cost(self, today: Day) -> Cost {
  claim (result.score, result.canceled, result.changes) == ranking(today, self)
  claim result.stuck == 0 and result.stranded == 0

  var total = Cost {}
  changes = @changes(today)
  for at, change in changes {
    invariant total.score == Measure.score.of_changes(today, changes[..at])
    invariant total.canceled == Measure.canceled_flights.of_changes(today, changes[..at])
    invariant total.changes == Measure.delays_and_swaps.of_changes(today, changes[..at])

    flight = today.flights[change.flight]
    total = total.plus(match change.outcome {
      :canceled => Cost.of_canceling(today, flight)
      :flown(aircraft, leg) => Cost.of_flying(today, flight, aircraft, leg.departs)
    })
  }

  for route in @routes {
    for leg in route {
      if leg.service is :ferry(_) {
        total = total.plus(Cost.of_ferrying(today, leg.lands - leg.departs))
      }
    }
  }

  total
}

// How bad some changes are. The fields compare in order, so the counts settle a tie in score, and
// even a flight with no passengers isn't canceled or delayed for nothing.
pub data Cost {
  stuck: Int = 0,     // Aircraft that have no legal way through their flights. A plan has none.
  stranded: Int = 0,  // Grounded aircraft that are left standing, away from their lines' ends.
  score: Int = 0,
  canceled: Int = 0,
  changes: Int = 0,
}

pub Cost is Ordered

// This is above any real cost, and leaves room to subtract one.
pub const no_limit = Cost { stuck: 1 << 60 }

pub fn Cost.of_flying(today: Day, flight: Flight, aircraft: AircraftId, departs: Minute) -> Cost {
  delay = departs - flight.departs
  is_swapped = aircraft != flight.aircraft
  Cost {
    score: delay * flight.passengers + if is_swapped { today.weights.swapped_flight } else { 0 },
    changes: Int(delay > 0) + Int(is_swapped),
  }
}

pub fn Cost.of_canceling(today: Day, flight: Flight) -> Cost {
  Cost { score: flight.passengers * today.weights.canceled_passenger, canceled: 1 }
}

pub fn Cost.of_ferrying(today: Day, minutes: Int) -> Cost {
  Cost { score: minutes * today.weights.ferry_minute, changes: 1 }
}

// The part of a cost that no saving in score makes up for.
pub fn Cost.unplaced(self) -> (Int, Int) { (@stuck, @stranded) }

pub fn Cost.has_unplaced(self) -> Bool { @unplaced() > (0, 0) }

pub fn Cost.plus(self, other: Cost) -> Cost {
  Cost {
    stuck: @stuck + other.stuck,
    stranded: @stranded + other.stranded,
    score: @score + other.score,
    canceled: @canceled + other.canceled,
    changes: @changes + other.changes,
  }
}

pub fn Cost.minus(self, other: Cost) -> Cost {
  Cost {
    stuck: @stuck - other.stuck,
    stranded: @stranded - other.stranded,
    score: @score - other.score,
    canceled: @canceled - other.canceled,
    changes: @changes - other.changes,
  }
}
