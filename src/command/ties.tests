// The order of plans that have the same score.
import server/scenarios { CommandResult }
import ../main { recover }

test "a tie in score goes to fewer canceled flights, even for a near twin" with scenarios {
  day = """
    airports HUB AAA BBB
    plane N1 A320 HUB
    plane N2 A320 HUB
    plane N3 A320 AAA
    plane N4 A320 AAA
    grounded N1
    maintenance N2 AAA 14:00 23:00
    flight F1 N1 HUB-AAA 13:00 14:00 90
    flight F2 N1 AAA-BBB 15:00 16:00 10
    flight F3 N1 BBB-AAA 17:00 18:00 10
    weights swapped_flight=3000
    """
  expected = """
    N1 is grounded at HUB for the rest of the day, with 3 flights and 110 passengers to go.

    Plan 1 of 3, score 9,000
      Canceled: nobody
      Delayed:  nobody
      Swap at HUB: N2 takes F1 from N1
      Swap at AAA: N3 takes F2, F3 from N1
      Tonight: N1 stays at HUB in place of AAA
      Tonight: N2 stays at AAA in place of HUB

      Flight  Route    Passengers  Scheduled  Departs  Lands  Delay  Aircraft
      F1      HUB-AAA          90  13:00      13:00    14:00      -  N2        (was N1)
      F2      AAA-BBB          10  15:00      15:00    16:00      -  N3        (was N1)
      F3      BBB-AAA          10  17:00      17:00    18:00      -  N3        (was N1)
      No other flight changes.

    Plan 2 of 3, score 9,000
      Canceled: nobody
      Delayed:  nobody
      Swap at HUB: N2 takes F1 from N1
      Swap at AAA: N4 takes F2, F3 from N1
      Tonight: N1 stays at HUB in place of AAA
      Tonight: N2 stays at AAA in place of HUB

      Flight  Route    Passengers  Scheduled  Departs  Lands  Delay  Aircraft
      F1      HUB-AAA          90  13:00      13:00    14:00      -  N2        (was N1)
      F2      AAA-BBB          10  15:00      15:00    16:00      -  N4        (was N1)
      F3      BBB-AAA          10  17:00      17:00    18:00      -  N4        (was N1)
      No other flight changes.

    Plan 3 of 3, score 9,000
      Canceled: 20 passengers on 2 flights
      Delayed:  nobody
      Swap at HUB: N2 takes F1 from N1
      Cancel the round trip AAA-BBB-AAA: F2, F3
      Tonight: N1 stays at HUB in place of AAA
      Tonight: N2 stays at AAA in place of HUB

      Flight  Route    Passengers  Scheduled  Departs   Lands  Delay  Aircraft
      F1      HUB-AAA          90  13:00      13:00     14:00      -  N2        (was N1)
      F2      AAA-BBB          10  15:00      canceled
      F3      BBB-AAA          10  17:00      canceled
      No other flight changes.

    """
  expect recover(day) == CommandResult { exit_code: 0, stdout: expected }
}

test "a tie in score and cancellations goes to fewer other changes, even for a near twin"
    with scenarios {
  day = """
    airports HUB AAA BBB
    plane N1 A320 HUB
    plane N2 A320 HUB seats=100
    plane N3 A320 AAA
    plane N4 A320 AAA
    plane N5 A320 BBB
    grounded N1
    flight F1 N1 HUB-AAA 13:00 14:00 0
    flight F2 N1 AAA-BBB 15:00 16:00 120
    flight F3 N5 BBB-HUB 11:50 12:50 80 departed=11:50
    """
  expected = """
    N1 is grounded at HUB for the rest of the day, with 2 flights and 120 passengers to go.

    Plan 1 of 3, score 1,000
      Canceled: nobody
      Delayed:  nobody
      Swap at HUB: N2 takes F1 from N1
      Swap at AAA: N3 takes F2 from N1
      Tonight: N1 stays at HUB in place of BBB
      Tonight: N2 stays at AAA in place of HUB
      Tonight: N3 stays at BBB in place of AAA

      Flight  Route    Passengers  Scheduled  Departs  Lands  Delay  Aircraft
      F1      HUB-AAA           0  13:00      13:00    14:00      -  N2        (was N1)
      F2      AAA-BBB         120  15:00      15:00    16:00      -  N3        (was N1)
      No other flight changes.

    Plan 2 of 3, score 1,000
      Canceled: nobody
      Delayed:  nobody
      Swap at HUB: N2 takes F1 from N1
      Swap at AAA: N4 takes F2 from N1
      Tonight: N1 stays at HUB in place of BBB
      Tonight: N2 stays at AAA in place of HUB
      Tonight: N4 stays at BBB in place of AAA

      Flight  Route    Passengers  Scheduled  Departs  Lands  Delay  Aircraft
      F1      HUB-AAA           0  13:00      13:00    14:00      -  N2        (was N1)
      F2      AAA-BBB         120  15:00      15:00    16:00      -  N4        (was N1)
      No other flight changes.

    Plan 3 of 3, score 1,000
      Canceled: nobody
      Delayed:  0 passengers on 1 flight, by up to 20 min (0 passenger-minutes)
      Swap at HUB: N5 takes F1, F2 from N1
      Tonight: N1 stays at HUB in place of BBB
      Tonight: N5 stays at BBB in place of HUB

      Flight  Route    Passengers  Scheduled  Departs  Lands   Delay  Aircraft
      F1      HUB-AAA           0  13:00      13:20    14:20  20 min  N5        (was N1)
      F2      AAA-BBB         120  15:00      15:00    16:00       -  N5        (was N1)
      No other flight changes.

    """
  expect recover(day) == CommandResult { exit_code: 0, stdout: expected }
}
