import ./controller
import ./day { AirportId }
import ./helpers { a319, adding, ferry_routes, one_family, noon_with, plan_of }
import ./random_days { odd_day, random_day, with_families, with_ferries }
import ./recovery

test "a plan shows its passenger impact, what to do, and each flight that changes" {
  today = noon_with([])
  shown =
    plan_of(today, ["XA10 XA23", "XA20 XA21 XA22 XA13@19:45", "XA31@13:35 XA32"], ["XA11 XA12"])
  expect ranked(today, [shown]) == """

    Plan 1 of 1, score 117,290
      Canceled: 310 passengers on 2 flights
      Delayed:  212 passengers on 2 flights, by up to 135 min (23,290 passenger-minutes)
      Swap at LHR: G-ALFA takes XA23 from G-BRAV
      Swap at LHR: G-BRAV takes XA13 from G-ALFA
      Cancel the round trip LHR-AMS-LHR: XA11, XA12
      Tonight: G-ALFA stays at DUB in place of ZRH
      Tonight: G-BRAV stays at ZRH in place of DUB

      Flight  Route    Passengers  Scheduled  Departs   Lands    Delay  Aircraft
      XA11    LHR-AMS         162  12:30      canceled
      XA31    LHR-DUB          41  13:30      13:35     14:55    5 min  G-CHAR
      XA12    AMS-LHR         148  14:30      canceled
      XA13    LHR-ZRH         171  17:30      19:45     21:25  135 min  G-BRAV    (was G-ALFA)
      XA23    LHR-DUB         140  20:15      20:15     21:35        -  G-ALFA    (was G-BRAV)
      No other flight changes.

    """
}

test "a swap's row gives both types if they differ, and only then" {
  today = noon_with([a319, one_family])
  shown = plan_of(today, ["XA10 XA23", "XA20 XA21 XA22 XA13@19:45", "XA11 XA12"], ["XA31 XA32"])
  expect details(today, shown)[2..5] == [
    "Swap at LHR: G-ALFA takes XA23 from G-BRAV",
    "Swap at LHR: G-BRAV takes XA13 from G-ALFA",
    "Swap at LHR: G-CHAR (A319) takes XA11, XA12 from G-ALFA (A320)",
  ]
}

test "a plan with no changes says so" {
  today = noon_with([("16:30", "12:30")])
  shown = plan_of(today, ["XA10 XA11 XA12 XA13", "XA20 XA21 XA22 XA23", "XA31 XA32"], [])
  expect ranked(today, [shown])
    == "\nPlan 1 of 1, score 0\n  Nothing has to change, and no passenger is affected.\n"
}

test "ferries go by takeoff and then by aircraft, and aren't in the table" {
  routes = ferry_routes(["LHR-AMS 70", "AMS-LHR 60", "LHR-ZRH 90"])
  today = noon_with([("16:30", "12:30"), routes])
  shown = plan_of(
    today,
    ["XA10 XA11 XA12 XA13", "XA20 XA21 XA22 XA23", "XA31 XA32 LHR-AMS@17:25 AMS-LHR@19:10"],
    [],
  )
  expect ranked(today, [shown]) == """

    Plan 1 of 1, score 13,000
      Canceled: nobody
      Delayed:  nobody
      Ferry LHR-AMS: G-CHAR leaves empty at 17:25 and lands at 18:35
      Ferry AMS-LHR: G-CHAR leaves empty at 19:10 and lands at 20:10
      No flight changes.

    """

  together = plan_of(today, ["XA10 LHR-ZRH@13:10", "XA20 LHR-AMS@13:10", "LHR-AMS@12:00"], [])
  expect details(today, together)[2..] == [
    "Ferry LHR-AMS: G-CHAR leaves empty at 12:00 and lands at 13:10",
    "Ferry LHR-ZRH: G-ALFA leaves empty at 13:10 and lands at 14:40",
    "Ferry LHR-AMS: G-BRAV leaves empty at 13:10 and lands at 14:20",
    "Tonight: G-BRAV stays at AMS in place of DUB",
    "Tonight: G-CHAR stays at AMS in place of LHR",
    "Short tonight: LHR lacks 1 A320",
    "Short tonight: DUB lacks 1 A320",
    "No flight changes.",
  ]
}

test "a canceled trip is named from its earliest flight" {
  today = noon_with([])
  trip = ["XA12", "XA11"].map(name => helpers.flight_id(today, name))
  expect cancellation(today, trip) == "Cancel the round trip LHR-AMS-LHR: XA11, XA12"
}

test "each canceled round trip has its own row" {
  today = noon_with([])
  shown = plan_of(today, ["XA10 XA13", "XA20 XA23", ""], ["XA11 XA12", "XA21 XA22", "XA31 XA32"])
  expect details(today, shown).first_items(6) == [
    "Canceled: 588 passengers on 6 flights",
    "Delayed:  nobody",
    "Cancel the round trip LHR-AMS-LHR: XA11, XA12",
    "Cancel the round trip LHR-EDI-LHR: XA21, XA22",
    "Cancel the round trip LHR-DUB-LHR: XA31, XA32",
    "",
  ]
}

test "one-way cancellations follow the round trips, by departure and then as listed" {
  today = noon_with([])
  shown = plan_of(today, ["XA10", "XA20", ""], ["XA13", "XA32", "XA11 XA12", "XA21"])
  expect details(today, shown)[2..6] == [
    "Cancel the round trip LHR-AMS-LHR: XA11, XA12",
    "Cancel one way LHR-EDI: XA21",
    "Cancel one way DUB-LHR: XA32",
    "Cancel one way LHR-ZRH: XA13",
  ]
}

test "shortages go by airport and then by type, which takes no plural" {
  spares = [("DHC6", "AMS"), ("Dash8", "AMS"), ("DHC6", "AMS"), ("E190", "ZRH")]
  var today = noon_with([("16:30", "12:30"), ferry_routes(["AMS-EDI 70"])])
  var shown = plan_of(today, ["XA10 XA11 XA12 XA13", "XA20 XA21 XA22 XA23", "XA31 XA32"], [])
  for (kind, code) in spares {
    airport = today.airports.find_where(airport => airport.code == code) else panic("it's listed")
    today.aircraft.push(Aircraft {
      tail: "G-SPAR",
      kind,
      family: kind,
      seats: none,
      turnaround: 30,
      starts_at: AirportId(airport),
    })

    shown.routes.append(plan_of(today, ["AMS-EDI@12:00"], []).routes)
  }

  expect details(today, shown).last_items(4) == [
    "Short tonight: ZRH lacks 1 E190",
    "Short tonight: AMS lacks 1 Dash8",
    "Short tonight: AMS lacks 2 DHC6",
    "No flight changes.",
  ]
}

// Returns the report, once the controller has followed each of its plans.
fn followed_report(today: Day) -> Text {
  plans = recovery.best_plans(today)
  text = ranked(today, plans)
  followed = controller.follow(today, text)
  expect followed.map(plan => plan.routes) == plans.map(plan => plan.routes)
  expect followed.all(plan => rules.is_safe(today, plan))
  text
}

test "a controller who follows the text carries out the plan that was checked" (seed: u32) {
  _ = followed_report(random_day(Int(seed), 3, 4))
}

test "on odd days, the text gives the plan that was checked" (seed: u32) {
  _ = followed_report(odd_day(Int(seed)))
}

test "with ferries, the text gives the plan that was checked" (seed: u32) {
  set_time_limit(120s)
  _ = followed_report(with_ferries(random_day(Int(seed), 2, 3), Int(seed)))
  _ = followed_report(with_ferries(odd_day(Int(seed)), Int(seed)))
}

test "with families, the text gives the plan that was checked" (seed: u32) {
  set_time_limit(120s)
  today = with_families(odd_day(Int(seed)), Int(seed))
  _ = followed_report(if seed % 2 == 0 { today } else { with_ferries(today, Int(seed)) })
}

test "with several rows of each kind, the text gives the plan that was checked" {
  set_time_limit(120s)
  var reports = ""
  for seed in 0..60 { reports.add(followed_report(random_day(seed, 4, 5))) }
  for kind in ["Swap at", "Cancel the round trip", "Tonight:"] {
    expect reports.split_text("\nPlan ").any(section => section.count(kind) >= 2)
  }
}

test "the opening names each grounded plane, and all maintenance that's taken as done" {
  // G-BRAV is still in the air, and G-CHAR hasn't flown yet.
  others = `"16:30"}, {"aircraft": "G-BRAV"}, {"aircraft": "G-CHAR", "until": "00:10+1"}`
  visits = `"from": "03:00", "to": "04:00"}, `
    + `{"aircraft": "G-CHAR", "airport": "DUB", "from": "22:00-1", "to": "01:00"`
  today = noon_with([(`"16:30"}`, others), (`"from": "21:00", "to": "04:00+1"`, visits[..])])
  expect situation(today) == """
    G-ALFA is grounded at LHR until 16:30, with 3 flights and 481 passengers to go.
    G-BRAV is grounded at LHR for the rest of the day, with 3 flights and 340 passengers to go.
    G-CHAR is grounded at LHR until 00:10+1, with 2 flights and 78 passengers to go.
    G-CHAR's maintenance at DUB from 22:00-1 to 01:00 is taken as done.
    G-CHAR's maintenance at LHR from 03:00 to 04:00 is taken as done.

    """
}

test "a plane that can't keep its maintenance has all of its appointments named" {
  second = `"04:00+1"}, {"aircraft": "G-CHAR", "airport": "AMS", "from": "05:00+1", "to": "06:00+1"`
  today = noon_with([(`"04:00+1"`, second)])
  expect no_plan(today, obstacle.find_all(today)).ends_with(
    "G-CHAR can't keep its maintenance at LHR from 21:00 to 04:00+1"
      + " and its maintenance at AMS from 05:00+1 to 06:00+1.\n"
  )
}

test "a broken plane's own maintenance is named, though it's also out of position" {
  // The spare could fly G-ALFA's day, so only the appointment in Zurich rules out a plan.
  today = noon_with([
    (`, "until": "16:30"`, ""),
    adding(["plane G-SPAR A320 LHR turnaround=40"]),
    (`"G-CHAR", "airport": "LHR"`, `"G-ALFA", "airport": "ZRH"`),
  ])
  expect recovery.best_plans(today).is_empty()
  expect no_plan(today, obstacle.find_all(today)) == """

    No plan was found that keeps every rule. On its own flights:
      G-ALFA can't get from LHR to ZRH by 01:00+1, to be in position for tomorrow.
      G-ALFA can't keep its maintenance at ZRH from 21:00 to 04:00+1.

    """
}

test "maintenance where a broken plane stands isn't blamed" {
  today = noon_with([(`, "until": "16:30"`, ""), (`"G-CHAR", "airport"`, `"G-ALFA", "airport"`)])
  expect obstacle.find_all(today).map(found => found.reason) == [:out_of_position]
}

test "a plane that can keep its maintenance by putting off a round trip isn't blamed" {
  // G-CHAR is to fly to Dublin and then to Edinburgh, and is booked in at them the other way round.
  today = noon_with([
    (`, "until": "16:30"`, ""),
    ("A320", "B737"),
    ("23:30", "00:30"),  // Heathrow stays open for it to get back.
    adding([
      "flight XA33 G-CHAR LHR-EDI 17:30 18:30 50",
      "flight XA34 G-CHAR EDI-LHR 19:10 20:10 50",
    ]),
    (`"LHR", "from": "21:00", "to": "04:00+1"`, `"DUB", "from": "22:15", "to": "22:45"`),
    adding(["maintenance G-CHAR EDI 18:30 19:00"]),
  ])
  expect no_plan(today, obstacle.find_all(today)) == """

    No plan was found that keeps every rule. On its own flights:
      G-ALFA can't get from LHR to ZRH by 01:00+1, to be in position for tomorrow.

    """
}

test "if the search misses a plan that needs no swap, the controller is told that there is one" {
  expect no_plan(noon_with([]), [])
    .ends_with("every rule. But there is one, since each plane can keep them on its own flights.\n")
}
