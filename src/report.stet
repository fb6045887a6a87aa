// Words the day and its plans for the controller.
import ./clock { format }
import ./day { AircraftId, Appointment, Day }

// Says what's grounded, and what's at stake.
pub fn situation(today: Day) -> Text {
  var text = ""
  for id: AircraftId, aircraft in today.aircraft {
    how_long = match aircraft.status {
      :serviceable => continue
      :grounded_until(minute) => "until {format(minute)}"
      :grounded_all_day => "for the rest of the day"
    }

    remaining = today.remaining(id)
    place = if remaining.first() is some(next) { next.from } else { today.overnight(id) }
    passengers = remaining.sum(flight => flight.passengers)
    text.add("{aircraft.tail} is grounded at {place.code} {how_long}, with ")
    text.add(
      "{remaining.size.with_noun("flight")} and {passengers.with_noun("passenger")} to go.\n"
    )
  }

  // Tonight's appointment reads as this morning's if its +1 was forgotten, so name each of these.
  for aircraft in today.aircraft {
    for appointment in aircraft.past_appointments {
      text.add("{aircraft.tail}'s {describe(today, appointment)} is taken as done.\n")
    }
  }

  text
}

fn describe(today: Day, appointment: Appointment) -> Text {
  code = today.airports[appointment.airport].code
  "maintenance at {code} from {format(appointment.from)} to {format(appointment.to)}"
}
