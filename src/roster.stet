// A roster gives every aircraft a line of flights, so that each flight that hasn't departed is in
// exactly one line.
import ./day { AircraftId, Day, FlightId }
import ./line { Solver, Way }
import ./plan { Cost, Leg, Plan }

pub data Line {
  flights: List<FlightId>,
  best: Way?,  // This is none if the aircraft is stuck.
  cost: Cost,
}

// A stuck line is also charged for all of its flights, so that handing some on counts as progress.
fn stuck_cost(today: Day, flights: [FlightId]) -> Cost {
  var cost = Cost { stuck: 1 }
  for id in flights {
    cost = cost.plus(Cost.of_canceling(today, today.flights[id]))
  }

  cost
}

pub fn Line.new(
  today: Day,
  edit solver: Solver,
  aircraft: AircraftId,
  flights: [FlightId],
) -> Line {
  best = solver.ways(aircraft, flights, 1).pop()
  Line { flights, best, cost: best?.cost else stuck_cost(today, flights) }
}

pub data Roster {
  lines: List<Frozen<Line>>,  // One for each of the day's aircraft.
  cost: Cost,
  involved: List<AircraftId>,  // The aircraft whose trouble is being worked on.
}

pub fn Roster.as_scheduled(today: Day, edit solver: Solver) -> Roster {
  var roster = Roster { lines: [], cost: Cost {}, involved: [] }
  for id: AircraftId, aircraft in today.aircraft {
    scheduled = Line(today, edit solver, id, today.remaining(id))
    roster.cost = roster.cost.plus(scheduled.cost)
    roster.lines.push(Frozen.of(scheduled))
    if aircraft.is_grounded() { roster.involved.push(id) }
  }

  roster
}

// A way other than the cheapest for one of a roster's aircraft.
pub data Detour { aircraft: AircraftId, way: Way }

pub fn Roster.plan(self, today: Day, detour: Detour?) -> Plan {
  require @cost.stuck == 0

  var result = Plan { routes: [], canceled: [] }
  for id: AircraftId, aircraft in today.aircraft {
    way = if detour is some(other) and other.aircraft == id {
      other.way
    } else {
      @lines[Int(id)].best else panic("no aircraft is stuck")
    }

    departed = aircraft.schedule.filter_map(flight => {
      today.flights[flight].actual.map(actual => Leg {
        flight,
        departs: actual.departed,
        lands: actual.lands,
      })
    })

    result.routes.push(departed + way.legs)
    result.canceled.extend(way.canceled)
  }

  result
}
