// The airline's day as the controller described it, with every name turned into an id.
import ./clock { Curfew, Minute }

pub type AirportId = index of Day.airports
pub type AircraftId = index of Day.aircraft
pub type FlightId = index of Day.flights
pub type FerryId = index of Day.ferries

// These ranges are far beyond any real value, and keep a score from overflowing.
pub type Headcount = Int where 0 <= it <= 100_000
pub type Weight = Int where 0 <= it <= 1_000_000
pub type Turnaround = Int where 0 <= it <= clock.minutes_per_day

pub data Day {
  now: Minute,
  ends: Minute,  // Every flight that hasn't departed has to land by then.
  weights: Weights,
  airports: List<Airport>,
  aircraft: List<Aircraft>,
  flights: List<Flight>,
  ferries: List<Ferry>,
}

// What a change adds to a plan's score, where one passenger who's a minute late adds 1.
pub data Weights {
  canceled_passenger: Weight = 300,
  swapped_flight: Weight = 500,
  ferry_minute: Weight = 100,
}

pub data Airport { code: Text, curfews: List<Curfew> }

pub data Aircraft {
  tail: Text,
  kind: Text,
  // The first type in its family, or its own if it's in none. Families share flights.
  family: Text,
  seats: Headcount?,
  turnaround: Turnaround,
  starts_at: AirportId,
  status: Status = :serviceable,
  schedule: List<FlightId> = [],         // In flying order, so those that have departed come first.
  appointments: List<Appointment> = [],  // Those that bind today's plan, earliest first.
  past_appointments: List<Appointment> = [],
  later_appointments: List<Appointment> = [],  // Those that are left for a later day's plan.
}

pub type Status = serviceable | grounded_until(Minute) | grounded_all_day

pub data Appointment { airport: AirportId, from: Minute, to: Minute }

pub data Flight {
  name: Text,
  aircraft: AircraftId,
  from: AirportId,
  to: AirportId,
  departs: Minute,
  arrives: Minute,
  passengers: Headcount,
  actual: Actual?,  // This is none until the flight has departed.
}

pub data Actual { departed: Minute, lands: Minute } where departed < lands

pub type FerryMinutes = Int where 1 <= it <= clock.minutes_per_day

// A route that any aircraft may fly empty, in this direction, as often as it helps.
pub data Ferry { from: AirportId, to: AirportId, minutes: FerryMinutes, earliest: Minute? }

pub fn Flight.duration(self) -> Int { @arrives - @departs }

pub fn Flight.has_departed(self) -> Bool { @actual is not none }

pub fn Aircraft.is_grounded(self) -> Bool { @status is not :serviceable }

// Returns the flights that this aircraft is still scheduled to fly.
pub fn Day.remaining(self, aircraft: AircraftId) -> List<FlightId> {
  aircraft.schedule.filter(id => not @flights[id].has_departed())
}

// Returns the airport where the schedule leaves this aircraft tonight.
pub fn Day.overnight(self, aircraft: AircraftId) -> AirportId {
  if aircraft.schedule.last() is some(last) { last.to } else { aircraft.starts_at }
}

// Says whether any two types share their flights.
pub fn Day.has_families(self) -> Bool {
  @aircraft.any(aircraft => aircraft.family != aircraft.kind)
}

pub fn Day.without_families(self) -> Day {
  Day {
    ..self,
    aircraft: @aircraft.map(aircraft => Aircraft { ..aircraft, family: aircraft.kind }),
  }
}

pub fn Day.aircraft_ids(self) -> List<AircraftId> {
  List.filled_by(@aircraft.size, position => AircraftId(position))
}
