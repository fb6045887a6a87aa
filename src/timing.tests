import ./helpers { at, flight_id, noon_with }
import ./rules

test "an aircraft is ready after its turnaround and its repair" {
  today = noon_with([])
  lhr = AirportId(0)
  expect start_of(today, AircraftId(0))
    == Start { airport: lhr, free: at("12:00"), ready: at("16:30") }
  expect start_of(today, AircraftId(1))
    == Start { airport: lhr, free: at("12:30"), ready: at("13:10") }
  expect start_of(today, AircraftId(2))
    == Start { airport: lhr, free: at("12:00"), ready: at("12:00") }
  expect start_of(noon_with([("16:30", "12:05")]), AircraftId(0)).ready == at("12:10")
}

test "a flight waits out the curfews at both of its ends" {
  today = noon_with([])
  to_zurich = today.flights[flight_id(today, "XA13")]
  expect earliest_departure(today, to_zurich, at("12:00"), today.ends) == at("17:30")
  expect earliest_departure(today, to_zurich, at("20:19"), today.ends) == at("20:19")
  expect earliest_departure(today, to_zurich, at("20:20"), today.ends) is none
  expect earliest_departure(today, to_zurich, at("20:20"), at("07:40+1")) == at("06:00+1")
}

type Ready = Int where -100 <= it <= 3000

test "a flight leaves at the first free minute" (
  origin: List<Curfew>,
  destination: List<Curfew>,
  ready: Ready,
) {
  var today = noon_with([])
  flight = today.flights[flight_id(today, "XA13")]
  today.airports[flight.from].curfews = origin
  today.airports[flight.to].curfews = destination

  var expected: Minute? = none
  for minute in reverse max(ready, flight.departs)..=2900 {
    can_leave = rules.is_open(today.airports[flight.from], minute)
    if can_leave and rules.is_open(today.airports[flight.to], minute + 100) { expected = minute }
  }

  expect earliest_departure(today, flight, ready, 3000) == expected
}
