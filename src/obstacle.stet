// Explains why there's no plan that has the fleet in position.
import ./alone
import ./day { AircraftId, Day }

// Why an aircraft can't get through its own flights, whatever is delayed, reordered or canceled.
pub data Obstacle { aircraft: AircraftId, reason: Reason }
pub type Reason = misses_maintenance | out_of_position

pub fn find_all(today: Day) -> List<Obstacle> {
  var found = List<Obstacle>()
  for id: AircraftId, aircraft in today.aircraft {
    due = today.overnight(id)
    maintained = alone.overnights(today, id, aircraft.appointments)
    if maintained.has(due) { continue }

    can_get_there = alone.overnights(today, id, []).has(due)
    if not can_get_there {
      found.push(Obstacle { aircraft: id, reason: :out_of_position })
    }

    // A swap might get the fleet into position, but no other plane can keep this one's
    // appointments.
    if can_get_there or maintained.is_empty() {
      found.push(Obstacle { aircraft: id, reason: :misses_maintenance })
    }
  }

  found
}
