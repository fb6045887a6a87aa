// The check is only worth having if it refuses bad plans, so each rule is broken here on its own.
import ./helpers { noon_with, plan_of }

const alfa = "XA10 XA13"
const bravo = "XA20 XA21 XA22 XA23"
const charlie = "XA31 XA32"
const trip = "XA11 XA12"

fn broken(routes: [Str], canceled: [Str], edits: [(Str, Str)] = []) -> List<Rule> {
  today = noon_with(edits)
  tried = plan_of(today, routes, canceled)
  found = Rule.all.filter(rule => not rule.holds(today, tried))
  expect is_safe(today, tried) == found.is_empty()
  found
}

test "a cancellation, a swap and a delay can each be safe" {
  expect broken([alfa, bravo, charlie], [trip]) == []
  expect broken([alfa, bravo, "XA11 XA12 XA31@16:20 XA32@18:15"], []) == []
}

test "a flight can't be lost, flown twice, or both flown and canceled" {
  expect broken([alfa, bravo, charlie], []) == [:flown_once]
  expect broken([alfa, bravo, "XA31 XA32 XA31@17:30 XA32@19:30"], [trip]) == [:flown_once]
  expect broken([alfa, bravo, charlie], [trip, charlie]) == [:flown_once]
}

test "only round trips are canceled" {
  expect broken([alfa, bravo, charlie], ["XA11", "XA12"]) == [:round_trips]
  expect broken([alfa, bravo, charlie], [trip, ""]) == [:round_trips]
}

test "a departed flight keeps its times and its aircraft" {
  expect broken(["XA10@10:00 XA13", bravo, charlie], [trip]) == [:departed_unchanged]
  expect broken([alfa, "", charlie], [trip, bravo]) == [:departed_unchanged]
  expect broken(["XA20 XA13", "XA10 XA21 XA22 XA23", charlie], [trip])
    == [:departed_unchanged, :continuity]
}

test "an aircraft leaves from where it landed, after its own full turnaround" {
  expect broken([alfa, bravo, "XA32 XA31@17:30"], [trip]).has(:continuity)
  expect broken([alfa, bravo, "XA31@13:35 XA32"], [trip]) == []
  expect broken([alfa, bravo, "XA31@13:36 XA32"], [trip]) == [:continuity]
  expect broken([alfa, "XA20 XA11@13:09 XA12@15:30 XA23", charlie], ["XA21 XA22"]) == [:continuity]
}

test "a curfew covers landings and takeoffs" {
  expect broken(["XA10 XA13@20:19", bravo, charlie], [trip]) == []
  expect broken(["XA10 XA13@20:20", bravo, charlie], [trip]) == [:curfews]
  expect broken([alfa, "XA20 XA21 XA22 XA23@23:29", charlie], [trip]) == []
  expect broken([alfa, "XA20 XA21 XA22 XA23@23:30", charlie], [trip]) == [:curfews]
}

test "maintenance needs the aircraft at its airport from start to end" {
  expect broken([alfa, bravo, "XA31 XA32@19:40"], [trip]) == []
  expect broken([alfa, bravo, "XA31 XA32@19:41"], [trip]) == [:maintenance]
  expect broken([alfa, "XA20 XA21 XA22", "XA31 XA32 XA23"], [trip]) == [:maintenance]

  window = `"from": "21:00", "to": "04:00+1"`
  expect broken([alfa, bravo, charlie], [trip], [(window, `"from": "11:00", "to": "13:30"`)]) == []
  expect broken([alfa, bravo, charlie], [trip], [(window, `"from": "11:00", "to": "13:31"`)])
    == [:maintenance]
}

test "a flight needs a working aircraft of its type and size, at a possible time" {
  (before, after) = each(
    (`"until": "16:30"`, `"until": "17:31"`),
    (`, "until": "16:30"`, ""),
    (`"departs": "17:30", "arrives": "19:10"`, `"departs": "17:31", "arrives": "19:11"`),
  )
  expect broken(["XA10 XA13@17:30", bravo, charlie], [trip], [(before, after)]) == [:fit_to_fly]

  swapped = [alfa, bravo, "XA11 XA12 XA31@16:20 XA32@18:15"]
  expect broken(swapped, [], [("168", "161")]) == [:fit_to_fly]
  expect broken(swapped, [], [(`"A320", "seats": 168`, `"B737", "seats": 168`)]) == [:fit_to_fly]
  expect broken(swapped, [], [(`"12:00"`, `"12:31"`), ("162", `162, "waiting": true`)])
    == [:fit_to_fly]
  expect broken([alfa, "XA20 XA21 XA22 XA23@20:41", charlie], [trip], [("01:00+1", "22:00")])
    == [:fit_to_fly]
}

test "aircraft of one type may trade their overnight stops, but not leave one empty" {
  expect broken(["XA10 XA23", "XA20 XA21 XA22 XA13@19:45", charlie], [trip]) == []
  expect broken(["XA10", bravo, charlie], [trip, "XA13"]) == [:round_trips, :in_position]
  expect broken(["XA10 XA23", "XA20 XA21 XA22 XA13@19:45", charlie], [trip], [("A320", "B737")])
    == [:fit_to_fly, :in_position]
}
