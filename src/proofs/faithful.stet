// Describes a day that's partly built, for the proof that the whole one is faithful to its file.
part of input

spec fn Names.has_at(self, name: Text, position: Int) -> Bool { @positions.get(name) == position }

spec fn are_the_codes(file: DayEntry, codes: Names) -> Bool {
  every code, position in codes.positions {
    file.airports.get(position) is some(entry) and entry.code == code
  }
}

spec fn are_the_tails(file: DayEntry, tails: Names) -> Bool {
  (every tail, position in tails.positions {
    file.aircraft.get(position) is some(entry) and entry.tail == tail
  }) and every position, entry in file.aircraft { tails.has_at(entry.tail, position) }
}

spec fn has_no_appointments(aircraft: Aircraft) -> Bool {
  aircraft.past_appointments.is_empty()
    and aircraft.appointments.is_empty()
    and aircraft.later_appointments.is_empty()
}

spec fn only_statuses_changed(before: [Aircraft], after: [Aircraft]) -> Bool {
  after.size == before.size and every a, aircraft in after {
    aircraft == Aircraft { ..before[a], status: aircraft.status }
  }
}

spec fn only_appointments_changed(before: [Aircraft], after: [Aircraft]) -> Bool {
  after.size == before.size and every a, aircraft in after {
    aircraft == Aircraft {
      ..before[a],
      appointments: aircraft.appointments,
      past_appointments: aircraft.past_appointments,
      later_appointments: aircraft.later_appointments,
    }
  }
}

spec fn only_schedules_changed(before: [Aircraft], after: [Aircraft]) -> Bool {
  after.size == before.size and every a, aircraft in after {
    aircraft == Aircraft { ..before[a], schedule: aircraft.schedule }
  }
}
