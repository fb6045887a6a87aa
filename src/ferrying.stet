// Finds the ways for an aircraft to get to an airport by flying empty.
import ./day { AircraftId, AirportId, Day, Ferry, FerryId }
import ./plan { Cost, Leg }
import ./timing { Stay }

// One or more ferries in a row, and the stay on the ground that follows them.
pub data FerryRun { cost: Cost, legs: List<Leg>, end: Stay }

// The search asks the same questions very often, so this keeps the answers.
pub type Ferrying {
  today: read Day,
  routes_from: List<List<FerryId>>,  // One for each of the day's airports.
  answers: Map<(AircraftId, Stay, AirportId), (Int, Int)> = Map(),
  pub readonly runs: List<FerryRun> = [],
}

pub fn Ferrying.new(today: Day) -> Ferrying {
  var routes_from = List.filled(today.airports.size, List<FerryId>())
  for id: FerryId, ferry in today.ferries { routes_from[Int(ferry.from)].push(id) }
  Ferrying { today, routes_from }
}

// Returns where the runs to an airport start and end in `runs`, with the cheapest first. A dearer
// one is there only if it's sooner, or gets to other appointments on the way. So a run may come
// back to where it began.
pub fn Ferrying.find(edit self, aircraft: AircraftId, from: Stay, to: AirportId) -> (Int, Int) {
  is_free = from.attended == @today.aircraft[aircraft].appointments.size
  if @routes_from[Int(from.airport)].is_empty() or (is_free and from.airport == to) {
    return (0, 0)
  }

  if @answers.get((aircraft, from, to)) is some(known) { return known }

  first = @runs.size
  @runs.append(@search(aircraft, from, to))
  @answers[(aircraft, from, to)] = (first, @runs.size)
  (first, @runs.size)
}

fn Ferrying.search(self, id: AircraftId, from: Stay, to: AirportId) -> List<FerryRun> {
  today = @today
  aircraft = today.aircraft[id]
  var queue = Heap.of([FerryRun { cost: Cost {}, legs: [], end: from }], is_cheaper)
  var found = List<FerryRun>(), soonest = Map<(AirportId, Int), Int>()
  while queue.pop(is_cheaper) is some(run) {
    here = run.end
    if soonest.get((here.airport, here.attended)) is some(ready) and ready <= here.ready {
      continue
    }

    soonest[(here.airport, here.attended)] = here.ready
    if here.airport == to and not run.legs.is_empty() { found.push(run) }

    for route in @routes_from[Int(here.airport)] {
      ferry = today.ferries[route]
      is_wanted = ferry.to == to or aircraft.appointments.any(visit => visit.airport == ferry.to)
      if not is_wanted and @is_dead_end(ferry) { continue }

      timing.each_window(today, aircraft, here, (ready, deadline, attended) => {
        departs = timing.earliest_ferry(today, ferry, ready, deadline) else return
        lands = departs + ferry.minutes
        end = Stay { airport: ferry.to, ready: lands + aircraft.turnaround, attended }
        if attended == aircraft.appointments.size
            and soonest.get((to, attended)) is some(arrived)
            and arrived <= end.ready {
          return
        }

        legs = run.legs + [Leg { service: :ferry(route), departs, lands }]
        cost = run.cost.plus(Cost.of_ferrying(today, ferry.minutes))
        queue.push(FerryRun { cost, legs, end }, is_cheaper)
      })
    }
  }

  found
}

// Says whether the only way on from this ferry is straight back, as it is for most of a hub's.
fn Ferrying.is_dead_end(self, ferry: Ferry) -> Bool {
  @routes_from[Int(ferry.to)].all(onward => @today.ferries[onward].to == ferry.from)
}

fn is_cheaper(a: FerryRun, b: FerryRun) -> Bool { (a.cost, a.end.ready) < (b.cost, b.end.ready) }
