import ./helpers { Edit, at, ferry_routes, leg_name, noon_with }

const night_check = `"LHR", "from": "21:00", "to": "04:00+1"`

// Lists the runs of ferries that G-CHAR could make from Heathrow, if it's ready at that time.
fn runs_to(code: Str, ready: Str, routes: [Str], edits: [Edit] = []) -> List<Text> {
  today = noon_with([ferry_routes(routes)] + edits)
  to = today.airports.find_where(airport => airport.code == code) else panic("no such airport")
  from = Stay { airport: AirportId(0), ready: at(ready), attended: 0 }
  var ferrying = Ferrying(today)
  (first, end) = ferrying.find(AircraftId(2), from, AirportId(to))
  expect ferrying.find(AircraftId(2), from, AirportId(to)) == (first, end)
  ferrying.runs[first..end].map(run => {
    "{run.cost.score}: {run.legs.map(leg => leg_name(today, leg)).join(" ")}"
  })
}

test "a ferry flies only a listed route, in its direction" {
  expect runs_to("AMS", "12:00", ["LHR-AMS 70"]) == ["7000: LHR-AMS@12:00"]
  expect runs_to("AMS", "12:00", ["AMS-LHR 70", "LHR-DUB 60"]) == []
}

test "a ferry waits for its earliest takeoff and for curfews, and lands before maintenance" {
  expect runs_to("AMS", "12:00", ["LHR-AMS 70 earliest=12:30"]) == ["7000: LHR-AMS@12:30"]
  lunch = (`{"code": "AMS"}`, `{"code": "AMS", "curfews": [{"from": "13:00", "to": "14:00"}]}`)
  expect runs_to("AMS", "12:00", ["LHR-AMS 70"], [lunch]) == ["7000: LHR-AMS@12:50"]
  expect runs_to("AMS", "19:50", ["LHR-AMS 70"]) == ["7000: LHR-AMS@19:50"]
  expect runs_to("AMS", "19:51", ["LHR-AMS 70"]) == []
}

test "a dearer way to ferry is kept only if it's sooner" {
  expect runs_to("AMS", "12:00", ["LHR-AMS 70", "LHR-EDI 30", "EDI-AMS 30"])
    == ["6000: LHR-EDI@12:00 EDI-AMS@13:05", "7000: LHR-AMS@12:00"]
  expect runs_to("AMS", "12:00", ["LHR-AMS 70", "LHR-EDI 40", "EDI-AMS 40"])
    == ["7000: LHR-AMS@12:00"]
}

test "a plane may go to its maintenance and come back" {
  visit = (night_check, `"DUB", "from": "15:00", "to": "16:00"`)
  expect runs_to("LHR", "12:00", ["LHR-DUB 60", "DUB-LHR 65"], [visit])
    == ["12500: LHR-DUB@12:00 DUB-LHR@16:00"]
}
