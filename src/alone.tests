import ./clock { format }
import ./input

// The plane shuttles between X and Y every half hour from 06:00. It's booked in at Y, X, Y and so
// on, every two hours from 12:00.
fn shuttle_day(flight_count: Int, visit_count: Int) -> Day {
  codes = ["X", "Y"]
  flights = List.filled_by(flight_count, n => {
    "\{\"id\": \"F{n}\", \"aircraft\": \"P\", \"passengers\": 9, "
      + "\"from\": \"{codes[n % 2]}\", \"to\": \"{codes[1 - n % 2]}\", "
      + "\"departs\": \"{format(360 + 30 * n)}\", \"arrives\": \"{format(375 + 30 * n)}\"}"
  })

  visits = List.filled_by(visit_count, n => {
    "\{\"aircraft\": \"P\", \"airport\": \"{codes[1 - n % 2]}\", "
      + "\"from\": \"{format(720 + 120 * n)}\", \"to\": \"{format(750 + 120 * n)}\"}"
  })

  input.read_day(
    `{"now": "06:00", "day_ends": "06:00+1", "grounded": [{"aircraft": "P", "until": "07:00"}],`
      + `"airports": [{"code": "X"}, {"code": "Y"}],`
      + `"aircraft": [{"tail": "P", "type": "A", "turnaround": 10, "starts_at": "X"}],`
      + "\"flights\": [{flights.join(",")}], \"maintenance\": [{visits.join(",")}]}"
  )
}

fn overnight_codes(today: Day) -> List<Text> {
  found = overnights(today, AircraftId(0), today.aircraft[0].appointments)
  found.keys().map(id => today.airports[id].code).sorted()
}

test "a flight can't take a plane to two of its appointments" {
  expect overnight_codes(shuttle_day(2, 2)) == ["X"]
  expect overnight_codes(shuttle_day(2, 3)) == []
  expect overnight_codes(shuttle_day(3, 3)) == ["Y"]
}

test "a long line with many appointments doesn't have each of its routes tried" {
  expect overnight_codes(shuttle_day(40, 6)) == ["X", "Y"]
}
