// Planes of different types that may take each other's flights.
import server/scenarios { CommandResult }
import ../main { recover }

const a320_held_up = """
  airports HUB AAA
  plane N1 A320 HUB seats=180
  grounded N1 until=17:00
  flight F1 N1 HUB-AAA 13:00 14:00 150
  flight F2 N1 AAA-HUB 14:30 15:30 140
  """

test "an A321 stands in for an A320" with scenarios {
  day = """
    {a320_held_up}
    plane N2 A321 HUB seats=220
    family A320 A321
    """
  expected = """
    N1 is grounded at HUB until 17:00, with 2 flights and 290 passengers to go.

    Plan 1 of 3, score 1,000
      Canceled: nobody
      Delayed:  nobody
      Swap at HUB: N2 (A321) takes F1, F2 from N1 (A320)

      Flight  Route    Passengers  Scheduled  Departs  Lands  Delay  Aircraft
      F1      HUB-AAA         150  13:00      13:00    14:00      -  N2        (was N1)
      F2      AAA-HUB         140  14:30      14:30    15:30      -  N2        (was N1)
      No other flight changes.

    Plan 2 of 3, score 69,600
      Canceled: nobody
      Delayed:  290 passengers on 2 flights, by up to 240 min (69,600 passenger-minutes)

      Flight  Route    Passengers  Scheduled  Departs  Lands    Delay  Aircraft
      F1      HUB-AAA         150  13:00      17:00    18:00  240 min  N1
      F2      AAA-HUB         140  14:30      18:30    19:30  240 min  N1
      No other flight changes.

    Plan 3 of 3, score 87,000
      Canceled: 290 passengers on 2 flights
      Delayed:  nobody
      Cancel the round trip HUB-AAA-HUB: F1, F2

      Flight  Route    Passengers  Scheduled  Departs   Lands  Delay  Aircraft
      F1      HUB-AAA         150  13:00      canceled
      F2      AAA-HUB         140  14:30      canceled
      No other flight changes.

    """
  expect recover(day) == CommandResult { exit_code: 0, stdout: expected }
}

test "a smaller plane of the family takes only the flights that it has seats for" with scenarios {
  day = """
    airports HUB AAA BBB
    family A319 A320
    plane N1 A320 HUB seats=180
    plane N2 A319 HUB seats=144
    grounded N1
    flight F1 N1 HUB-AAA 13:00 14:00 144
    flight F2 N1 AAA-HUB 14:30 15:30 120
    flight F3 N1 HUB-BBB 19:00 20:30 145
    flight F4 N1 BBB-HUB 21:00 22:30 160
    """
  expected = """
    N1 is grounded at HUB for the rest of the day, with 4 flights and 569 passengers to go.

    Plan 1 of 2, score 92,500
      Canceled: 305 passengers on 2 flights
      Delayed:  nobody
      Swap at HUB: N2 (A319) takes F1, F2 from N1 (A320)
      Cancel the round trip HUB-BBB-HUB: F3, F4

      Flight  Route    Passengers  Scheduled  Departs   Lands  Delay  Aircraft
      F1      HUB-AAA         144  13:00      13:00     14:00      -  N2        (was N1)
      F2      AAA-HUB         120  14:30      14:30     15:30      -  N2        (was N1)
      F3      HUB-BBB         145  19:00      canceled
      F4      BBB-HUB         160  21:00      canceled
      No other flight changes.

    Plan 2 of 2, score 170,700
      Canceled: 569 passengers on 4 flights
      Delayed:  nobody
      Cancel the round trip HUB-AAA-HUB: F1, F2
      Cancel the round trip HUB-BBB-HUB: F3, F4

      Flight  Route    Passengers  Scheduled  Departs   Lands  Delay  Aircraft
      F1      HUB-AAA         144  13:00      canceled
      F2      AAA-HUB         120  14:30      canceled
      F3      HUB-BBB         145  19:00      canceled
      F4      BBB-HUB         160  21:00      canceled
      No other flight changes.

    """
  expect recover(day) == CommandResult { exit_code: 0, stdout: expected }
}

test "a plane of another family, or of none, doesn't stand in" with scenarios {
  day = """
    {a320_held_up}
    family A320 A321
    family B738 B739
    plane N2 B738 HUB seats=189
    plane N3 B739 HUB seats=200
    plane N4 B752 HUB seats=200
    plane N5 A321 HUB seats=220
    plane N6 A320 AAA seats=180
    flight G1 N6 AAA-HUB 11:40 12:40 100 departed=11:40
    """
  expected = """
    N1 is grounded at HUB until 17:00, with 2 flights and 290 passengers to go.

    Plan 1 of 3, score 1,000
      Canceled: nobody
      Delayed:  nobody
      Swap at HUB: N5 (A321) takes F1, F2 from N1 (A320)

      Flight  Route    Passengers  Scheduled  Departs  Lands  Delay  Aircraft
      F1      HUB-AAA         150  13:00      13:00    14:00      -  N5        (was N1)
      F2      AAA-HUB         140  14:30      14:30    15:30      -  N5        (was N1)
      No other flight changes.

    Plan 2 of 3, score 3,900
      Canceled: nobody
      Delayed:  290 passengers on 2 flights, by up to 10 min (2,900 passenger-minutes)
      Swap at HUB: N6 takes F1, F2 from N1

      Flight  Route    Passengers  Scheduled  Departs  Lands   Delay  Aircraft
      F1      HUB-AAA         150  13:00      13:10    14:10  10 min  N6        (was N1)
      F2      AAA-HUB         140  14:30      14:40    15:40  10 min  N6        (was N1)
      No other flight changes.

    Plan 3 of 3, score 69,600
      Canceled: nobody
      Delayed:  290 passengers on 2 flights, by up to 240 min (69,600 passenger-minutes)

      Flight  Route    Passengers  Scheduled  Departs  Lands    Delay  Aircraft
      F1      HUB-AAA         150  13:00      17:00    18:00  240 min  N1
      F2      AAA-HUB         140  14:30      18:30    19:30  240 min  N1
      No other flight changes.

    """
  expect recover(day) == CommandResult { exit_code: 0, stdout: expected }
}

test "a canceled round trip may mix the flights of one family" with scenarios {
  day = """
    airports HUB AAA
    family A320 A321
    plane N1 A320 HUB seats=180
    plane N2 A321 HUB seats=220
    grounded N1
    flight F1 N1 HUB-AAA 13:00 16:00 150
    flight F2 N1 AAA-HUB 17:00 20:00 10
    flight G1 N2 HUB-AAA 13:10 16:10 20
    flight G2 N2 AAA-HUB 17:10 20:10 190
    """
  expected = """
    N1 is grounded at HUB for the rest of the day, with 2 flights and 160 passengers to go.

    Plan 1 of 3, score 9,500
      Canceled: 30 passengers on 2 flights
      Delayed:  nobody
      Swap at HUB: N2 (A321) takes F1 from N1 (A320)
      Cancel the round trip HUB-AAA-HUB: G1, F2

      Flight  Route    Passengers  Scheduled  Departs   Lands  Delay  Aircraft
      F1      HUB-AAA         150  13:00      13:00     16:00      -  N2        (was N1)
      G1      HUB-AAA          20  13:10      canceled
      F2      AAA-HUB          10  17:00      canceled
      No other flight changes.

    Plan 2 of 3, score 48,000
      Canceled: 160 passengers on 2 flights
      Delayed:  nobody
      Cancel the round trip HUB-AAA-HUB: F1, F2

      Flight  Route    Passengers  Scheduled  Departs   Lands  Delay  Aircraft
      F1      HUB-AAA         150  13:00      canceled
      F2      AAA-HUB          10  17:00      canceled
      No other flight changes.

    Plan 3 of 3, score 64,000
      Canceled: 210 passengers on 2 flights
      Delayed:  nobody
      Swap at HUB: N2 (A321) takes F1, F2 from N1 (A320)
      Cancel the round trip HUB-AAA-HUB: G1, G2

      Flight  Route    Passengers  Scheduled  Departs   Lands  Delay  Aircraft
      F1      HUB-AAA         150  13:00      13:00     16:00      -  N2        (was N1)
      G1      HUB-AAA          20  13:10      canceled
      F2      AAA-HUB          10  17:00      17:00     20:00      -  N2        (was N1)
      G2      AAA-HUB         190  17:10      canceled
      No other flight changes.

    """
  expect recover(day) == CommandResult { exit_code: 0, stdout: expected }
}

test "a plane of the family may be ferried in to stand in" with scenarios {
  day = """
    airports HUB AAA
    family A320 A321
    plane N1 A320 AAA seats=180
    plane N2 A321 HUB seats=220
    grounded N1 until=20:00
    flight F2 N1 AAA-HUB 14:30 15:30 140
    ferry HUB-AAA 55
    ferry AAA-HUB 55
    """
  expected = """
    N1 is grounded at AAA until 20:00, with 1 flight and 140 passengers to go.

    Plan 1 of 2, score 11,500
      Canceled: nobody
      Delayed:  nobody
      Ferry HUB-AAA: N2 leaves empty at 12:00 and lands at 12:55
      Ferry AAA-HUB: N1 leaves empty at 20:00 and lands at 20:55
      Swap at AAA: N2 (A321) takes F2 from N1 (A320)

      Flight  Route    Passengers  Scheduled  Departs  Lands  Delay  Aircraft
      F2      AAA-HUB         140  14:30      14:30    15:30      -  N2        (was N1)
      No other flight changes.

    Plan 2 of 2, score 46,200
      Canceled: nobody
      Delayed:  140 passengers on 1 flight, by up to 330 min (46,200 passenger-minutes)

      Flight  Route    Passengers  Scheduled  Departs  Lands    Delay  Aircraft
      F2      AAA-HUB         140  14:30      20:00    21:00  330 min  N1
      No other flight changes.

    """
  expect recover(day) == CommandResult { exit_code: 0, stdout: expected }
}

test "a family that can't be used exits with 2, and names the type or the tail" with scenarios {
  a321 = "plane N2 A321 HUB seats=220"
  (lines, problem): (List<Str>, Str) = match each(0..3) {
    0 => ([a321, "family A320 A321 A318"], "families: no aircraft is of type A318")
    1 => (
      [a321, "plane N3 A319 HUB seats=144", "family A320 A321", "family A319 A321"],
      "families: type A321 is listed twice",
    )
    else => (
      ["plane N2 A321 HUB", "family A320 A321"],
      `aircraft N2: it needs "seats", since A321 is in a family`,
    )
  }

  expect recover("{a320_held_up}\n{lines.join("\n")}")
    == CommandResult { exit_code: 2, stderr: "recover: {problem}\n" }
}

test "types that differ only by case don't trade" with scenarios {
  day = """
    airports HUB AAA
    plane N1 A320 HUB
    plane N2 a320 HUB
    grounded N1 until=14:00
    flight F1 N1 HUB-AAA 13:00 14:00 150
    flight F2 N1 AAA-HUB 14:30 15:30 140
    """
  expected = """
    N1 is grounded at HUB until 14:00, with 2 flights and 290 passengers to go.

    Plan 1 of 2, score 17,400
      Canceled: nobody
      Delayed:  290 passengers on 2 flights, by up to 60 min (17,400 passenger-minutes)

      Flight  Route    Passengers  Scheduled  Departs  Lands   Delay  Aircraft
      F1      HUB-AAA         150  13:00      14:00    15:00  60 min  N1
      F2      AAA-HUB         140  14:30      15:30    16:30  60 min  N1
      No other flight changes.

    Plan 2 of 2, score 87,000
      Canceled: 290 passengers on 2 flights
      Delayed:  nobody
      Cancel the round trip HUB-AAA-HUB: F1, F2

      Flight  Route    Passengers  Scheduled  Departs   Lands  Delay  Aircraft
      F1      HUB-AAA         150  13:00      canceled
      F2      AAA-HUB         140  14:30      canceled
      No other flight changes.

    """
  expect recover(day) == CommandResult { exit_code: 0, stdout: expected }
}

test "two pairs of planes may trade their places for the night across types" with scenarios {
  day = """
    airports HUB OUT AAA BBB
    family A320 A321
    plane N1 A320 HUB seats=180
    plane N2 A321 HUB seats=220
    plane N3 A320 OUT seats=180
    plane N4 A321 OUT seats=220
    grounded N1 until=15:00
    flight F1 N1 HUB-AAA 13:00 14:00 150
    flight F2 N2 HUB-BBB 15:00 16:00 120
    flight F3 N3 OUT-BBB 13:10 14:10 100
    flight F4 N4 OUT-AAA 13:20 14:20 110
    """
  expected = """
    N1 is grounded at HUB until 15:00, with 1 flight and 150 passengers to go.

    Plan 1 of 2, score 2,000
      Canceled: nobody
      Delayed:  nobody
      Swap at HUB: N1 (A320) takes F2 from N2 (A321)
      Swap at HUB: N2 (A321) takes F1 from N1 (A320)
      Swap at OUT: N3 (A320) takes F4 from N4 (A321)
      Swap at OUT: N4 (A321) takes F3 from N3 (A320)
      Tonight: N1 stays at BBB in place of AAA
      Tonight: N2 stays at AAA in place of BBB
      Tonight: N3 stays at AAA in place of BBB
      Tonight: N4 stays at BBB in place of AAA

      Flight  Route    Passengers  Scheduled  Departs  Lands  Delay  Aircraft
      F1      HUB-AAA         150  13:00      13:00    14:00      -  N2        (was N1)
      F3      OUT-BBB         100  13:10      13:10    14:10      -  N4        (was N3)
      F4      OUT-AAA         110  13:20      13:20    14:20      -  N3        (was N4)
      F2      HUB-BBB         120  15:00      15:00    16:00      -  N1        (was N2)
      No other flight changes.

    Plan 2 of 2, score 18,000
      Canceled: nobody
      Delayed:  150 passengers on 1 flight, by up to 120 min (18,000 passenger-minutes)

      Flight  Route    Passengers  Scheduled  Departs  Lands    Delay  Aircraft
      F1      HUB-AAA         150  13:00      15:00    16:00  120 min  N1
      No other flight changes.

    """
  expect recover(day) == CommandResult { exit_code: 0, stdout: expected }
}
