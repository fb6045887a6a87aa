// A plane that's stranded away from the hub: what ferries can do, and the last resort.
import server/scenarios { CommandResult }
import ../main { recover }

// N1 has flown to AAA, where each test grounds it.
const away_at_aaa = """
  airports HUB AAA BBB CCC
  plane N1 A320 HUB
  flight F1 N1 HUB-AAA 10:00 11:00 90 departed=10:00
  """

test "a rescue by ferry is weighed against a one-way cancellation and a delay" with scenarios {
  day = """
    {away_at_aaa}
    grounded N1 until=20:00
    flight F2 N1 AAA-HUB 13:00 14:00 100
    plane N2 A320 HUB
    ferry HUB-AAA 55
    ferry AAA-HUB 50
    """
  expected = """
    N1 is grounded at AAA until 20:00, with 1 flight and 100 passengers to go.

    Plan 1 of 3, score 13,500
      Canceled: nobody
      Delayed:  100 passengers on 1 flight, by up to 25 min (2,500 passenger-minutes)
      Ferry HUB-AAA: N2 leaves empty at 12:00 and lands at 12:55
      Ferry AAA-HUB: N1 leaves empty at 20:00 and lands at 20:50
      Swap at AAA: N2 takes F2 from N1

      Flight  Route    Passengers  Scheduled  Departs  Lands   Delay  Aircraft
      F2      AAA-HUB         100  13:00      13:25    14:25  25 min  N2        (was N1)
      No other flight changes.

    Plan 2 of 3, score 35,000
      Canceled: 100 passengers on 1 flight
      Delayed:  nobody
      Ferry AAA-HUB: N1 leaves empty at 20:00 and lands at 20:50
      Cancel one way AAA-HUB: F2

      Flight  Route    Passengers  Scheduled  Departs   Lands  Delay  Aircraft
      F2      AAA-HUB         100  13:00      canceled
      No other flight changes.

    Plan 3 of 3, score 42,000
      Canceled: nobody
      Delayed:  100 passengers on 1 flight, by up to 420 min (42,000 passenger-minutes)

      Flight  Route    Passengers  Scheduled  Departs  Lands    Delay  Aircraft
      F2      AAA-HUB         100  13:00      20:00    21:00  420 min  N1
      No other flight changes.

    """
  expect recover(day) == CommandResult { exit_code: 0, stdout: expected }
}

test "a plan may have only ferries, to maintenance and back" with scenarios {
  day = """
    {away_at_aaa}
    grounded N1 until=15:00
    maintenance N1 HUB 17:00 19:00
    ferry HUB-AAA 55
    ferry AAA-HUB 50
    """
  expected = """
    N1 is grounded at AAA until 15:00, with 0 flights and 0 passengers to go.

    Plan 1 of 1, score 10,500
      Canceled: nobody
      Delayed:  nobody
      Ferry AAA-HUB: N1 leaves empty at 15:00 and lands at 15:50
      Ferry HUB-AAA: N1 leaves empty at 19:00 and lands at 19:55
      No flight changes.

    """
  expect recover(day) == CommandResult { exit_code: 0, stdout: expected }
}

test "a ferry waits for its turnaround and a curfew, and scores by its weight" with scenarios {
  day = """
    {away_at_aaa}
    grounded N1
    flight F2 N1 AAA-HUB 13:00 14:00 100
    plane N2 A320 BBB turnaround=40
    flight F3 N2 BBB-HUB 11:20 12:20 70 departed=11:20
    curfew AAA 13:30 14:15
    ferry HUB-AAA 55
    weights ferry_minute=400
    """
  expected = """
    N1 is grounded at AAA for the rest of the day, with 1 flight and 100 passengers to go.

    No plan was found that keeps every rule. On its own flights:
      N1 can't get from AAA to HUB by 23:00, to be in position for tomorrow.

    These plans leave the fleet out of position.

    Plan 1 of 2, score 30,000
      Canceled: 100 passengers on 1 flight
      Delayed:  nobody
      Cancel one way AAA-HUB: F2
      Tonight: N1 stays at AAA in place of HUB
      Short tonight: HUB lacks 1 A320

      Flight  Route    Passengers  Scheduled  Departs   Lands  Delay  Aircraft
      F2      AAA-HUB         100  13:00      canceled
      No other flight changes.

    Plan 2 of 2, score 34,000
      Canceled: nobody
      Delayed:  100 passengers on 1 flight, by up to 115 min (11,500 passenger-minutes)
      Ferry HUB-AAA: N2 leaves empty at 13:20 and lands at 14:15
      Swap at AAA: N2 takes F2 from N1
      Tonight: N1 stays at AAA in place of HUB
      Short tonight: HUB lacks 1 A320

      Flight  Route    Passengers  Scheduled  Departs  Lands    Delay  Aircraft
      F2      AAA-HUB         100  13:00      14:55    15:55  115 min  N2        (was N1)
      No other flight changes.

    """
  expect recover(day) == CommandResult { exit_code: 4, stdout: expected }
}

test "a ferry route that's listed twice is refused" with scenarios {
  day = """
    {away_at_aaa}
    grounded N1
    flight F2 N1 AAA-HUB 13:00 14:00 100
    plane N2 A320 HUB
    ferry HUB-AAA 55
    ferry HUB-AAA 60
    """
  expect recover(day)
    == CommandResult { exit_code: 2, stderr: "recover: ferry HUB-AAA: it's listed twice\n" }
}

test "a stranded plane's passengers may be fetched by ferry, with an airport left short"
    with scenarios {
  day = """
    {away_at_aaa}
    grounded N1
    flight F2 N1 AAA-HUB 13:00 14:00 100
    plane N2 A320 HUB
    ferry HUB-AAA 55 earliest=12:30
    """
  expected = """
    N1 is grounded at AAA for the rest of the day, with 1 flight and 100 passengers to go.

    No plan was found that keeps every rule. On its own flights:
      N1 can't get from AAA to HUB by 23:00, to be in position for tomorrow.

    These plans leave the fleet out of position.

    Plan 1 of 2, score 11,500
      Canceled: nobody
      Delayed:  100 passengers on 1 flight, by up to 55 min (5,500 passenger-minutes)
      Ferry HUB-AAA: N2 leaves empty at 12:30 and lands at 13:25
      Swap at AAA: N2 takes F2 from N1
      Tonight: N1 stays at AAA in place of HUB
      Short tonight: HUB lacks 1 A320

      Flight  Route    Passengers  Scheduled  Departs  Lands   Delay  Aircraft
      F2      AAA-HUB         100  13:00      13:55    14:55  55 min  N2        (was N1)
      No other flight changes.

    Plan 2 of 2, score 30,000
      Canceled: 100 passengers on 1 flight
      Delayed:  nobody
      Cancel one way AAA-HUB: F2
      Tonight: N1 stays at AAA in place of HUB
      Short tonight: HUB lacks 1 A320

      Flight  Route    Passengers  Scheduled  Departs   Lands  Delay  Aircraft
      F2      AAA-HUB         100  13:00      canceled
      No other flight changes.

    """
  expect recover(day) == CommandResult { exit_code: 4, stdout: expected }
}

test "the last resort needs no ferries, and any airport may be the one that's short"
    with scenarios {
  day = """
    {away_at_aaa}
    grounded N1
    flight F2 N1 AAA-HUB 13:00 14:00 100
    flight F3 N1 HUB-BBB 15:00 16:00 40
    flight F4 N1 BBB-HUB 16:40 17:40 30
    flight F5 N1 HUB-CCC 18:30 19:30 120
    plane N2 A320 HUB
    """
  expected = """
    N1 is grounded at AAA for the rest of the day, with 4 flights and 290 passengers to go.

    No plan was found that keeps every rule. On its own flights:
      N1 can't get from AAA to CCC by 23:00, to be in position for tomorrow.

    These plans leave the fleet out of position.

    Plan 1 of 3, score 31,500
      Canceled: 100 passengers on 1 flight
      Delayed:  nobody
      Swap at HUB: N2 takes F3, F4, F5 from N1
      Cancel one way AAA-HUB: F2
      Tonight: N1 stays at AAA in place of CCC
      Tonight: N2 stays at CCC in place of HUB
      Short tonight: HUB lacks 1 A320

      Flight  Route    Passengers  Scheduled  Departs   Lands  Delay  Aircraft
      F2      AAA-HUB         100  13:00      canceled
      F3      HUB-BBB          40  15:00      15:00     16:00      -  N2        (was N1)
      F4      BBB-HUB          30  16:40      16:40     17:40      -  N2        (was N1)
      F5      HUB-CCC         120  18:30      18:30     19:30      -  N2        (was N1)
      No other flight changes.

    Plan 2 of 3, score 51,500
      Canceled: 170 passengers on 3 flights
      Delayed:  nobody
      Swap at HUB: N2 takes F5 from N1
      Cancel the round trip HUB-BBB-HUB: F3, F4
      Cancel one way AAA-HUB: F2
      Tonight: N1 stays at AAA in place of CCC
      Tonight: N2 stays at CCC in place of HUB
      Short tonight: HUB lacks 1 A320

      Flight  Route    Passengers  Scheduled  Departs   Lands  Delay  Aircraft
      F2      AAA-HUB         100  13:00      canceled
      F3      HUB-BBB          40  15:00      canceled
      F4      BBB-HUB          30  16:40      canceled
      F5      HUB-CCC         120  18:30      18:30     19:30      -  N2        (was N1)
      No other flight changes.

    Plan 3 of 3, score 67,000
      Canceled: 220 passengers on 2 flights
      Delayed:  nobody
      Swap at HUB: N2 takes F3, F4 from N1
      Cancel one way AAA-HUB: F2
      Cancel one way HUB-CCC: F5
      Tonight: N1 stays at AAA in place of CCC
      Short tonight: CCC lacks 1 A320

      Flight  Route    Passengers  Scheduled  Departs   Lands  Delay  Aircraft
      F2      AAA-HUB         100  13:00      canceled
      F3      HUB-BBB          40  15:00      15:00     16:00      -  N2        (was N1)
      F4      BBB-HUB          30  16:40      16:40     17:40      -  N2        (was N1)
      F5      HUB-CCC         120  18:30      canceled
      No other flight changes.

    """
  expect recover(day) == CommandResult { exit_code: 4, stdout: expected }
}

test "a plan that lacks more planes isn't shown, though it would score less" with scenarios {
  day = """
    {away_at_aaa}
    grounded N1
    flight F2 N1 AAA-HUB 13:00 14:00 100
    plane N2 E190 BBB
    grounded N2 until=20:00
    flight F3 N2 BBB-HUB 13:30 14:30 60
    """
  expected = """
    N1 is grounded at AAA for the rest of the day, with 1 flight and 100 passengers to go.
    N2 is grounded at BBB until 20:00, with 1 flight and 60 passengers to go.

    No plan was found that keeps every rule. On its own flights:
      N1 can't get from AAA to HUB by 23:00, to be in position for tomorrow.

    These plans leave the fleet out of position.

    Plan 1 of 1, score 53,400
      Canceled: 100 passengers on 1 flight
      Delayed:  60 passengers on 1 flight, by up to 390 min (23,400 passenger-minutes)
      Cancel one way AAA-HUB: F2
      Tonight: N1 stays at AAA in place of HUB
      Short tonight: HUB lacks 1 A320

      Flight  Route    Passengers  Scheduled  Departs   Lands    Delay  Aircraft
      F2      AAA-HUB         100  13:00      canceled
      F3      BBB-HUB          60  13:30      20:00     21:00  390 min  N2
      No other flight changes.

    """
  expect recover(day) == CommandResult { exit_code: 4, stdout: expected }
}

test "a stranded plane's own maintenance never gives way" with scenarios {
  day = """
    {away_at_aaa}
    grounded N1
    flight F2 N1 AAA-HUB 13:00 14:00 100
    plane N2 A320 HUB
    maintenance N1 HUB 22:00 05:00+1
    ferry HUB-AAA 55
    ferry AAA-HUB 50
    """
  expected = """
    N1 is grounded at AAA for the rest of the day, with 1 flight and 100 passengers to go.

    No plan was found that keeps every rule. On its own flights:
      N1 can't get from AAA to HUB by 23:00, to be in position for tomorrow.
      N1 can't keep its maintenance at HUB from 22:00 to 05:00+1.

    """
  expect recover(day) == CommandResult { exit_code: 1, stdout: expected }
}
