// The totals that the controller is shown, for claims to use. They're defined on a plan's routes
// and canceled trips, and share no logic with the code that adds them up.
import ./day { Day, FlightId }
import ./plan { Change, Leg, Plan }

pub type Measure =
  | canceled_flights
  | canceled_passengers
  | delayed_flights
  | delayed_passengers
  | passenger_minutes
  | score
  | delays_and_swaps

pub spec fn Measure.of_canceling(self, today: Day, id: FlightId) -> Int {
  flight = today.flights.get(Int(id)) else return 0
  match self {
    :canceled_flights => 1
    :canceled_passengers => flight.passengers
    :score => flight.passengers * today.weights.canceled_passenger
    :delayed_flights | :delayed_passengers | :passenger_minutes | :delays_and_swaps => 0
  }
}

// A flight that has departed counts as on time, since its delay isn't the plan's doing.
pub spec fn delay_of(today: Day, leg: Leg) -> Int {
  :flight(id) = leg.service else return 0
  flight = today.flights.get(Int(id)) else return 0
  if flight.actual is none { leg.departs - flight.departs } else { 0 }
}

pub spec fn Measure.of_leg(self, today: Day, a: Int, leg: Leg) -> Int {
  :flight(id) = leg.service else return 0
  flight = today.flights.get(Int(id)) else return 0
  if flight.actual is not none { return 0 }
  delay = delay_of(today, leg)
  match self {
    :canceled_flights | :canceled_passengers => 0
    :delayed_flights => if delay > 0 { 1 } else { 0 }
    :delayed_passengers => if delay > 0 { flight.passengers } else { 0 }
    :passenger_minutes => if delay > 0 { delay * flight.passengers } else { 0 }
    :score => delay * flight.passengers
      + if Int(flight.aircraft) == a { 0 } else { today.weights.swapped_flight }
    :delays_and_swaps => Int(delay > 0) + Int(Int(flight.aircraft) != a)
  }
}

pub spec fn Measure.of_changes(self, today: Day, changes: [Change]) -> Int {
  changes.sum(change => match change.outcome {
    :canceled => @of_canceling(today, change.flight)
    :flown(aircraft, leg) => @of_leg(today, Int(aircraft), leg)
  })
}

pub spec fn Measure.of_route(self, today: Day, a: Int, route: [Leg]) -> Int {
  route.sum(leg => @of_leg(today, a, leg))
}

// Covers the routes of the first `count` aircraft.
pub spec fn Measure.of_routes(self, today: Day, routes: [List<Leg>], count: Int) -> Int {
  range_list(0, count).sum(a => @of_route(today, a, routes.get(a) else []))
}

pub spec fn Measure.of_trips(self, today: Day, trips: [List<FlightId>]) -> Int {
  trips.sum(trip => trip.sum(id => @of_canceling(today, id)))
}

pub spec fn Measure.of_plan(self, today: Day, plan: Plan) -> Int {
  @of_routes(today, plan.routes, plan.routes.size) + @of_trips(today, plan.canceled)
}

// The measures above are of flights, and this is what ferries add to the score.
spec fn ferry_score(today: Day, routes: [List<Leg>]) -> Int {
  routes.sum(route => route.sum(leg => empty_score(today, leg)))
}

pub spec fn empty_score(today: Day, leg: Leg) -> Int {
  if leg.service is :ferry(_) { (leg.lands - leg.departs) * today.weights.ferry_minute } else { 0 }
}

spec fn ferry_count(routes: [List<Leg>]) -> Int {
  routes.sum(route => route.count(leg => leg.service is :ferry(_)))
}

// What plans are ranked by: score, then canceled flights, and then delays, swaps and ferries.
pub spec fn ranking(today: Day, plan: Plan) -> (Int, Int, Int) {
  (
    Measure.score.of_plan(today, plan) + ferry_score(today, plan.routes),
    Measure.canceled_flights.of_plan(today, plan),
    Measure.delays_and_swaps.of_plan(today, plan) + ferry_count(plan.routes),
  )
}
