// Works out what an aircraft could do with no help from the others. The controller is told that a
// plane can't keep a rule, so unlike the search, this allows for every order of its flights.
import ./clock { Minute }
import ./day { AircraftId, AirportId, Appointment, Day, FlightId }
import ./timing

// Some of the aircraft's own flights, and where they leave it.
data Itinerary {
  airport: AirportId,
  ready: Minute,
  attended: Int = 0,  // How many of the appointments are behind it.
  flown: List<FlightId> = [],
}

// Returns the airports where the aircraft could end the day, with these appointments kept. If it
// ends where it's due, then the flights that it left out are round trips, and can be canceled.
pub fn overnights(today: Day, id: AircraftId, appointments: [Appointment]) -> Set<AirportId> {
  Set.of(whole_days(today, id, appointments).map(end => end.airport))
}

// Returns flights of its own, in flying order, that keep the aircraft's appointments and leave it
// where it's due.
pub fn route_home(today: Day, id: AircraftId) -> List<FlightId>? {
  whole_days(today, id, today.aircraft[id].appointments)
    .first_where(end => end.airport == today.overnight(id))?.flown
}

// Returns at least one way to each airport where the aircraft could end the day.
fn whole_days(today: Day, id: AircraftId, appointments: [Appointment]) -> List<Itinerary> {
  // There are far too many routes to tell them all apart by which flights they've used up. So a
  // flight may be flown twice, and is only watched once the answer turns out to depend on that.
  var watched = Set<FlightId>()
  loop {
    ends =
      itineraries(today, id, appointments, watched).filter(end => end.attended == appointments.size)
    sound = ends.filter(end => end.repeats().is_empty())
    reached = Set.of(sound.map(end => end.airport))
    doubtful = ends.first_where(end => not reached.has(end.airport)) else return sound
    watched.extend(doubtful.repeats())
  }
}

// Returns every itinerary that the aircraft could fly, or one that's as good, without flying a
// watched flight twice.
fn itineraries(
  today: Day,
  id: AircraftId,
  appointments: [Appointment],
  watched: Set<FlightId>,
) -> List<Itinerary> {
  start = timing.start_of(today, id)
  if appointments.first() is some(first) and start.free > max(first.from, today.now) { return [] }

  var found: List<Itinerary> = [Itinerary { airport: start.airport, ready: start.ready }]
  var explored = 0
  while explored < found.size {
    so_far = copy found[explored]
    flights = today.remaining(id).filter(flight => not so_far.has_used_up(flight, watched))
    for next in so_far.followers(today, id, flights, appointments.get(so_far.attended)) {
      if not found.any(known => known.is_as_good_as(next, watched)) { found.push(next) }
    }

    explored += 1
  }

  found
}

// The aircraft sees out its next appointment if that's here, and otherwise takes one of the
// flights.
fn Itinerary.followers(
  self,
  today: Day,
  id: AircraftId,
  flights: [FlightId],
  next_visit: Appointment?,
) -> List<Itinerary> {
  if next_visit is some(visit) and visit.airport == @airport {
    return [Itinerary { ..self, ready: max(@ready, visit.to), attended: @attended + 1 }]
  }

  deadline = if next_visit is some(visit) { min(visit.from, today.ends) } else { today.ends }
  flights.filter_map(flight_id => {
    flight = today.flights[flight_id]
    if flight.from != @airport { return none }
    departs = try timing.earliest_departure(today, flight, @ready, deadline)
    ready = departs + flight.duration() + today.aircraft[id].turnaround
    Itinerary { airport: flight.to, ready, attended: @attended, flown: @flown + [flight_id] }
  })
}

fn Itinerary.repeats(self) -> List<FlightId> {
  @flown.filter(flight => @flown.count(other => other == flight) > 1)
}

fn Itinerary.has_used_up(self, flight: FlightId, watched: Set<FlightId>) -> Bool {
  watched.has(flight) and @flown.has(flight)
}

fn Itinerary.is_as_good_as(self, other: Itinerary, watched: Set<FlightId>) -> Bool {
  @airport == other.airport
    and @attended == other.attended
    and @ready <= other.ready
    and @flown.all(flight => not watched.has(flight) or other.flown.has(flight))
}
