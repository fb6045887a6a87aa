import ./clock { format }
import ./sketch

// The plane shuttles between X and Y every half hour from 06:00. It's booked in at Y, X, Y and so
// on, every two hours from 12:00.
fn shuttle_day(flight_count: Int, visit_count: Int) -> Day {
  flights = List.filled_by(flight_count, n => {
    route = ["X-Y", "Y-X"][n % 2]
    "flight F{n} P {route} {format(360 + 30 * n)} {format(375 + 30 * n)} 9"
  })

  visits = List.filled_by(visit_count, n => {
    "maintenance P {["Y", "X"][n % 2]} {format(720 + 120 * n)} {format(750 + 120 * n)}"
  })

  sketch.to_day("""
    now 06:00
    day_ends 06:00+1
    airports X Y
    plane P A X turnaround=10
    grounded P until=07:00
    {flights.join("\n")}
    {visits.join("\n")}
    """)
}

fn overnight_codes(today: Day) -> List<Text> {
  found = overnights(today, AircraftId(0), today.aircraft[0].appointments)
  found.keys().map(id => today.airports[id].code).sorted()
}

test "a flight can't take a plane to two of its appointments" {
  expect overnight_codes(shuttle_day(2, 2)) == ["X"]
  expect overnight_codes(shuttle_day(2, 3)) == []
  expect overnight_codes(shuttle_day(3, 3)) == ["Y"]
}

test "a long line with many appointments doesn't have each of its routes tried" {
  expect overnight_codes(shuttle_day(40, 6)) == ["X", "Y"]
}
