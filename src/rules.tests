// The check is only worth having if it refuses bad plans, so each rule is broken here on its own.
import ./helpers { Edit, a319, adding, ferry_routes, one_family, noon_with, plan_of }

const alfa = "XA10 XA13"
const bravo = "XA20 XA21 XA22 XA23"
const charlie = "XA31 XA32"
const trip = "XA11 XA12"
const waiting: Edit = ("162", `162, "waiting": true`)

fn broken(routes: [Str], canceled: [Str], edits: [Edit] = []) -> List<Rule> {
  today = noon_with(edits)
  tried = plan_of(today, routes, canceled)
  found = Rule.all.filter(rule => not rule.holds(today, tried))
  expect is_safe(today, tried) == found.is_empty()
  found
}

test "a cancellation, a swap and a delay can each be safe" {
  expect broken([alfa, bravo, charlie], [trip]) == []
  expect broken([alfa, bravo, "XA11 XA12 XA31@16:20 XA32@18:15"], []) == []
}

test "a plan has a route for each aircraft, and for no other" {
  expect broken([alfa, bravo], [trip, charlie]).size == Rule.all.size
  expect broken([alfa, bravo, charlie, ""], [trip]).size == Rule.all.size
}

test "a flight can't be lost, flown twice, or both flown and canceled" {
  expect broken([alfa, bravo, charlie], []) == [:flown_once]
  expect broken([alfa, bravo, "XA31 XA32 XA31@17:30 XA32@19:30"], [trip]) == [:flown_once]
  expect broken([alfa, bravo, charlie], [trip, charlie]) == [:flown_once]
}

test "canceled flights are listed as round trips wherever they make one" {
  expect broken([alfa, bravo, charlie], ["XA11", "XA12"]) == [:round_trips]
  expect broken([alfa, bravo, charlie], [trip, ""]) == [:round_trips]

  // Each of these ends where it began, but the first one's flights don't connect.
  expect broken([alfa, bravo, ""], ["XA11 XA31 XA12 XA32"]) == [:round_trips]
  expect broken([alfa, bravo, ""], ["XA11 XA12 XA31 XA32"]) == []
}

test "a flight may be canceled one way, unless it makes a round trip with another plane's" {
  edits = [ferry_routes(["LHR-DUB 60", "DUB-LHR 60"])]
  ferried = "XA20 XA21 XA22 LHR-DUB@20:00"
  expect broken([alfa, ferried, "LHR-DUB@12:00 XA32"], [trip, "XA23", "XA31"], edits) == []
  expect broken([alfa, ferried, "XA31 DUB-LHR@16:00"], [trip, "XA23", "XA32"], edits)
    == [:round_trips]
  expect broken([alfa, ferried, "XA31 DUB-LHR@16:00"], [trip, "XA32 XA23"], edits) == []
}

test "a canceled round trip can't mix types that aren't of one family" {
  other_type = (`"A320", "seats": 168`, `"B737", "seats": 168`)
  expect broken([alfa, bravo, ""], [trip, charlie], [other_type]) == []
  expect broken([alfa, bravo, ""], ["XA11 XA12 XA31 XA32"], [other_type]) == [:round_trips]
}

test "a departed flight keeps its times and its aircraft" {
  expect broken(["XA10@10:00 XA13", bravo, charlie], [trip]) == [:departed_unchanged]
  expect broken(["XA10@10:05>11:30 XA13", bravo, charlie], [trip]) == []
  expect broken([each("XA10@10:04>11:30 XA13", "XA10@10:06>11:30 XA13"), bravo, charlie], [trip])
    == [:departed_unchanged]
  expect broken([each("XA10@10:05>11:29 XA13", "XA10@10:05>11:31 XA13"), bravo, charlie], [trip])
    == [:departed_unchanged]
  expect broken([alfa, "", charlie], [trip, bravo]) == [:departed_unchanged]
  expect broken(["XA20 XA13", "XA10 XA21 XA22 XA23", charlie], [trip])
    == [:departed_unchanged, :continuity]
}

test "two flights that departed together can't change places" {
  together = (`"departed": "11:15", "lands": "12:30"`, `"departed": "10:05", "lands": "11:30"`)
  expect broken(["XA20 XA13", "XA10 XA21 XA22 XA23", charlie], [trip], [together])
    .has(:departed_unchanged)
}

test "a flight keeps its flying time" {
  expect broken(["XA10 XA13@17:40>19:20", bravo, charlie], [trip]) == []
  expect broken(["XA10 XA13@17:40>19:19", bravo, charlie], [trip]) == [:fit_to_fly]
  expect broken(["XA10 XA13@17:40>19:21", bravo, charlie], [trip]) == [:fit_to_fly]
  expect broken(["XA10 XA13@17:40>17:40", bravo, charlie], [trip]) == [:continuity, :fit_to_fly]
}

test "a short turnaround or a curfew isn't held against a flight that has departed" {
  left_at_once = ("162", `162, "departed": "11:31"`)
  early_curfew = (`"to": "06:00"`, `"to": "11:45"`)
  repaired = ("16:30", "12:30")
  routes = ["XA10 XA11 XA12 XA13", bravo, charlie]
  expect broken(routes, [], [repaired, each(left_at_once, early_curfew)]) == []
}

test "an aircraft leaves from where it landed, after its own full turnaround" {
  expect broken([alfa, bravo, "XA32 XA31@17:30"], [trip]).has(:continuity)
  expect broken([alfa, bravo, "XA31@13:35 XA32"], [trip]) == []
  expect broken([alfa, bravo, "XA31@13:36 XA32"], [trip]) == [:continuity]
  expect broken([alfa, "XA20 XA11@13:09 XA12@15:30 XA23", charlie], ["XA21 XA22"]) == [:continuity]

  // G-CHAR needs 35 minutes and the others 40, whoever's flight is next.
  expect broken([alfa, bravo, "XA11@12:40 XA12"], [charlie]) == []
  expect broken([alfa, "XA20 XA31@13:30 XA32 XA23", ""], [trip, "XA21 XA22"]) == []
  expect broken([alfa, "XA20 XA31@13:31 XA32 XA23", ""], [trip, "XA21 XA22"]) == [:continuity]
}

test "a curfew covers landings and takeoffs" {
  expect broken(["XA10 XA13@20:19", bravo, charlie], [trip]) == []
  expect broken(["XA10 XA13@20:20", bravo, charlie], [trip]) == [:curfews]
  expect broken([alfa, "XA20 XA21 XA22 XA23@23:29", charlie], [trip]) == []
  expect broken([alfa, "XA20 XA21 XA22 XA23@23:30", charlie], [trip]) == [:curfews]
}

test "a curfew comes back every day, and an airport may have several" {
  long_day = ("01:00+1", "12:00+2")
  expect broken(["XA10 XA13@05:59+1", bravo, charlie], [trip], [long_day]) == [:curfews]
  expect broken(["XA10 XA13@06:00+1", bravo, charlie], [trip], [long_day]) == []

  evening = (`"to": "06:00"}`, `"to": "06:00"}, {"from": "18:00", "to": "18:30"}`)
  (time, is_allowed) =
    each(("17:59", true), ("18:00", false), ("18:29", false), ("18:30", true), ("18:00+1", false))
  found = broken(["XA10 XA13@{time}", bravo, charlie], [trip], [long_day, evening])
  expect found == if is_allowed { [] } else { [:curfews] }
}

test "maintenance needs the aircraft at its airport from start to end" {
  expect broken([alfa, bravo, "XA31 XA32@19:40"], [trip]) == []
  expect broken([alfa, bravo, "XA31 XA32@19:41"], [trip]) == [:maintenance]
  expect broken([alfa, "XA20 XA21 XA22", "XA31 XA32 XA23"], [trip]) == [:maintenance]

  window = `"from": "21:00", "to": "04:00+1"`
  expect broken([alfa, bravo, charlie], [trip], [(window, `"from": "11:00", "to": "13:30"`)]) == []
  expect broken([alfa, bravo, charlie], [trip], [(window, `"from": "11:00", "to": "13:31"`)])
    == [:maintenance]
}

test "every appointment counts, even one that has begun" {
  second = `"04:00+1"}, {"aircraft": "G-CHAR", "airport": "DUB", "from": "05:00+1", "to": "06:00+1"`
  expect broken([alfa, bravo, charlie], [trip], [(`"04:00+1"`, second)]) == [:maintenance]

  // G-ALFA landed at 11:30, and G-BRAV lands at 12:30.
  booking = `"G-CHAR", "airport": "LHR", "from": "21:00", "to": "04:00+1"`
  begun = (booking, `"G-ALFA", "airport": "LHR", "from": "11:30", "to": "13:00"`)
  expect broken([alfa, bravo, charlie], [trip], [begun]) == []
  beginning = (booking, `"G-BRAV", "airport": "LHR", "from": "12:00", "to": "13:00"`)
  expect broken([alfa, bravo, charlie], [trip], [beginning]) == [:maintenance]
}

test "a flight may leave at the last moment, and with every seat taken" {
  expect broken([alfa, bravo, charlie], [trip], [("16:30", "17:30")]) == []
  expect broken([alfa, bravo, charlie], [trip], [(`"12:00"`, `"13:30"`), waiting]) == []
  expect broken([alfa, bravo, charlie], [trip], [("01:00+1", "21:35")]) == []
  expect broken([alfa, bravo, "XA11 XA12"], [charlie], [("168", "162")]) == []
}

test "a flight needs a working aircraft of its family and size, at a possible time" {
  (before, after) = each(
    (`"until": "16:30"`, `"until": "17:31"`),
    (`, "until": "16:30"`, ""),
    (`"departs": "17:30", "arrives": "19:10"`, `"departs": "17:31", "arrives": "19:11"`),
  )
  expect broken(["XA10 XA13@17:30", bravo, charlie], [trip], [(before, after)]) == [:fit_to_fly]

  swapped = [alfa, bravo, "XA11 XA12 XA31@16:20 XA32@18:15"]
  expect broken(swapped, [], [("168", "161")]) == [:fit_to_fly]
  expect broken(swapped, [], [(`"A320", "seats": 168`, `"B737", "seats": 168`)]) == [:fit_to_fly]
  expect broken(swapped, [], [(`"12:00"`, `"12:31"`), waiting]) == [:fit_to_fly]
  expect broken([alfa, "XA20 XA21 XA22 XA23@20:41", charlie], [trip], [("01:00+1", "22:00")])
    == [:fit_to_fly]
}

test "aircraft of one type may trade their overnight stops, but not leave one empty" {
  expect broken(["XA10 XA23", "XA20 XA21 XA22 XA13@19:45", charlie], [trip]) == []
  expect broken(
    ["XA10", bravo, charlie],
    [trip, "XA13"],
    [(`"G-ALFA", "until"`, `"G-CHAR", "until"`), ("16:30", "12:30")],
  ) == [:own_places]
  expect broken(["XA10 XA23", "XA20 XA21 XA22 XA13@19:45", charlie], [trip], [("A320", "B737")])
    == [:fit_to_fly, :own_places]
}

test "each airport needs its full number of aircraft, and not just one" {
  // Two aircraft are due at Dublin, and the second plan leaves one of them at Heathrow.
  edits = [adding(["plane G-SPAR A320 DUB turnaround=40"])]
  expect broken(["", alfa, bravo, charlie], [trip], edits) == []
  expect broken(["", alfa, "XA20 XA21 XA22", charlie], [trip, "XA23"], edits) == [:own_places]
}

// Returns the rules that are broken if G-CHAR flies this route, in place of its round trip.
fn broken_by_ferries(route: Str, edits: [Edit] = []) -> List<Rule> {
  routes = ferry_routes(["LHR-ZRH 90", "ZRH-LHR 95 earliest=14:00"])
  broken([alfa, bravo, route], [trip, charlie], [routes] + edits)
}

test "a ferry leaves from where its plane is, with full turnarounds before and after" {
  expect broken_by_ferries("LHR-ZRH@12:00 ZRH-LHR@14:05") == []
  expect broken_by_ferries("LHR-ZRH@12:00 ZRH-LHR@14:04") == [:continuity]
  expect broken_by_ferries("ZRH-LHR@14:05") == [:continuity]

  routes = ferry_routes(["LHR-DUB 60", "DUB-LHR 60"])
  (route, canceled, is_allowed) = each(
    ("LHR-DUB@13:55 XA32", "XA31", true),
    ("LHR-DUB@13:56 XA32", "XA31", false),
    ("XA31 DUB-LHR@15:25", "XA32", true),
    ("XA31 DUB-LHR@15:24", "XA32", false),
  )
  expect broken([alfa, bravo, route], [trip, canceled], [routes])
    == if is_allowed { [] } else { [:continuity] }
}

test "a ferry takes its route's minutes, on a working plane, at a possible time" {
  (route, edits) = each(
    ("LHR-ZRH@11:59 ZRH-LHR@14:05", List<Edit>()),
    ("LHR-ZRH@12:00>13:29 ZRH-LHR@14:05", []),
    ("LHR-ZRH@12:00 ZRH-LHR@14:05>15:41", []),
    ("LHR-ZRH@12:00 ZRH-LHR@14:05", [(`"14:00"`, `"14:06"`)]),
    ("LHR-ZRH@12:00 ZRH-LHR@14:05", [(`"16:30"}`, `"16:30"}, {"aircraft": "G-CHAR"}`)]),
    ("LHR-ZRH@12:00 ZRH-LHR@20:01", [("01:00+1", "21:35"), (`"21:00"`, `"22:00"`)]),
  )
  expect broken_by_ferries(route, edits) == [:fit_to_fly]
}

test "a ferry keeps curfews and maintenance, and moves its plane for the night" {
  early = (`"from": "21:00", "to": "04:00+1"`, `"from": "01:00", "to": "04:00"`)
  expect broken_by_ferries("LHR-ZRH@12:00 ZRH-LHR@21:54", [early]) == []
  expect broken_by_ferries("LHR-ZRH@12:00 ZRH-LHR@21:55", [early]) == [:curfews]
  expect broken_by_ferries("LHR-ZRH@12:00 ZRH-LHR@19:26") == [:maintenance]
  expect broken_by_ferries("LHR-ZRH@12:00", [early]) == [:own_places]
}

test "only a grounded plane that flies nothing more may be left out of tonight's count" {
  expect broken(["XA10", bravo, charlie], [trip, "XA13"]) == []
  expect broken(["XA10 XA11@16:30 XA12@18:25", bravo, charlie], ["XA13"]) == [:own_places]

  routes = ferry_routes(["LHR-AMS 70"])
  expect broken(["XA10 LHR-AMS@16:30", bravo, charlie], [trip, "XA13"], [routes]) == [:own_places]
}

test "any airport may be the one that's short, but two planes can't fill one place" {
  expect broken(["XA10", "XA20 XA21 XA22 XA13@19:45", charlie], [trip, "XA23"]) == []
  expect broken(["XA10", "XA20 XA21 XA22", charlie], [trip, "XA13", "XA23"]) == [:own_places]
}

test "shortages count every plane where it stands" {
  today = noon_with([])
  lacking = each(("XA20 XA21 XA22 XA23", "XA13", 1), ("XA20 XA21 XA22 XA13@19:45", "XA23", 3))
  expect shortages(today, plan_of(today, ["XA10", lacking.0, charlie], [trip, lacking.1]))
    == [Shortage { airport: AirportId(lacking.2), kind: "A320", planes: 1 }]
  expect shortages(today, plan_of(today, [alfa, bravo, charlie], [trip])) == []
}

test "a plane may take its family's flights if it has the seats, and no other family's" {
  swapped = [alfa, bravo, "XA11 XA12 XA31@16:20 XA32@18:15"]
  expect broken(swapped, [], [a319, one_family]) == []
  expect broken(swapped, [], [a319, one_family, ("168", "161")]) == [:fit_to_fly]

  apart: List<Edit> = [
    (`"G-BRAV", "type": "A320"`, `"G-BRAV", "type": "A321"`),
    (`"A320"]]`, `"A321"]]`),
  ]
  expect broken(swapped, [], [a319, one_family] + apart) == [:fit_to_fly]
}

test "a family's canceled flights are listed as a round trip wherever they make one" {
  expect broken([alfa, bravo, ""], ["XA11 XA12 XA31 XA32"], [a319, one_family]) == []

  edits = [ferry_routes(["LHR-DUB 60", "DUB-LHR 60"]), a319]
  ferried = [alfa, "XA20 XA21 XA22 LHR-DUB@20:00", "XA31 DUB-LHR@16:00"]
  expect broken(ferried, [trip, "XA23", "XA32"], edits) == []
  expect broken(ferried, [trip, "XA23", "XA32"], edits + [one_family]) == [:round_trips]
}

test "a plane can't take the overnight place of another type, even in its family" {
  edits = [(`"G-ALFA", "type": "A320"`, `"G-ALFA", "type": "A319"`), one_family]
  expect broken(["XA10 XA23", "XA20 XA21 XA22 XA13@19:45", charlie], [trip], edits) == [:own_places]
}
