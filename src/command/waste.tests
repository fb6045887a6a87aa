// When a plan may cancel a flight and fly its route empty.
import server/scenarios { CommandResult }
import ../main { recover }

// N1 is grounded until half an hour after F1 is due out.
const held_up = """
  airports HUB AAA
  plane N1 A320 HUB
  grounded N1 until=14:00
  flight F1 N1 HUB-AAA 13:30 14:30 150
  """

test "a flight isn't canceled for its plane to fly the route empty" with scenarios {
  ferries = each("ferry HUB-AAA 60\nferry AAA-HUB 60", "ferry HUB-AAA 45")
  day = """
    {held_up}
    flight F2 N1 AAA-HUB 15:00 16:00 120
    {ferries}
    """
  expected = """
    N1 is grounded at HUB until 14:00, with 2 flights and 270 passengers to go.

    Plan 1 of 2, score 8,100
      Canceled: nobody
      Delayed:  270 passengers on 2 flights, by up to 30 min (8,100 passenger-minutes)

      Flight  Route    Passengers  Scheduled  Departs  Lands   Delay  Aircraft
      F1      HUB-AAA         150  13:30      14:00    15:00  30 min  N1
      F2      AAA-HUB         120  15:00      15:30    16:30  30 min  N1
      No other flight changes.

    Plan 2 of 2, score 81,000
      Canceled: 270 passengers on 2 flights
      Delayed:  nobody
      Cancel the round trip HUB-AAA-HUB: F1, F2

      Flight  Route    Passengers  Scheduled  Departs   Lands  Delay  Aircraft
      F1      HUB-AAA         150  13:30      canceled
      F2      AAA-HUB         120  15:00      canceled
      No other flight changes.

    """
  expect recover(day) == CommandResult { exit_code: 0, stdout: expected }
}

test "a flight isn't canceled for another plane to fly the route empty" with scenarios {
  day = """
    {held_up}
    plane N2 A320 HUB
    ferry HUB-AAA 60
    """
  expected = """
    N1 is grounded at HUB until 14:00, with 1 flight and 150 passengers to go.

    Plan 1 of 2, score 500
      Canceled: nobody
      Delayed:  nobody
      Swap at HUB: N2 takes F1 from N1
      Tonight: N1 stays at HUB in place of AAA
      Tonight: N2 stays at AAA in place of HUB

      Flight  Route    Passengers  Scheduled  Departs  Lands  Delay  Aircraft
      F1      HUB-AAA         150  13:30      13:30    14:30      -  N2        (was N1)
      No other flight changes.

    Plan 2 of 2, score 4,500
      Canceled: nobody
      Delayed:  150 passengers on 1 flight, by up to 30 min (4,500 passenger-minutes)

      Flight  Route    Passengers  Scheduled  Departs  Lands   Delay  Aircraft
      F1      HUB-AAA         150  13:30      14:00    15:00  30 min  N1
      No other flight changes.

    """
  expect recover(day) == CommandResult { exit_code: 0, stdout: expected }
}

test "a plane with too few seats may fly a canceled flight's route empty" with scenarios {
  day = """
    {held_up}
    plane N2 A320 HUB seats=149
    ferry HUB-AAA 60
    """
  expected = """
    N1 is grounded at HUB until 14:00, with 1 flight and 150 passengers to go.

    Plan 1 of 2, score 4,500
      Canceled: nobody
      Delayed:  150 passengers on 1 flight, by up to 30 min (4,500 passenger-minutes)

      Flight  Route    Passengers  Scheduled  Departs  Lands   Delay  Aircraft
      F1      HUB-AAA         150  13:30      14:00    15:00  30 min  N1
      No other flight changes.

    Plan 2 of 2, score 51,000
      Canceled: 150 passengers on 1 flight
      Delayed:  nobody
      Ferry HUB-AAA: N2 leaves empty at 12:00 and lands at 13:00
      Cancel one way HUB-AAA: F1
      Tonight: N1 stays at HUB in place of AAA
      Tonight: N2 stays at AAA in place of HUB

      Flight  Route    Passengers  Scheduled  Departs   Lands  Delay  Aircraft
      F1      HUB-AAA         150  13:30      canceled
      No other flight changes.

    """
  expect recover(day) == CommandResult { exit_code: 0, stdout: expected }
}

test "a ferry may beat a curfew that the canceled flight would land in" with scenarios {
  day = """
    {held_up}
    curfew AAA 15:00 06:00
    ferry HUB-AAA 45
    """
  expected = """
    N1 is grounded at HUB until 14:00, with 1 flight and 150 passengers to go.

    Plan 1 of 1, score 49,500
      Canceled: 150 passengers on 1 flight
      Delayed:  nobody
      Ferry HUB-AAA: N1 leaves empty at 14:00 and lands at 14:45
      Cancel one way HUB-AAA: F1

      Flight  Route    Passengers  Scheduled  Departs   Lands  Delay  Aircraft
      F1      HUB-AAA         150  13:30      canceled
      No other flight changes.

    """
  expect recover(day) == CommandResult { exit_code: 0, stdout: expected }
}

// Canceling F1 and flying its route empty scores 35,000, as a wait until 18:50 does.
fn long_wait_until(repaired: Str) -> Text {
  """
    airports HUB AAA
    plane N1 A320 HUB
    grounded N1 until={repaired}
    flight F1 N1 HUB-AAA 13:00 14:00 100
    ferry HUB-AAA 50
    """
}

test "a flight isn't canceled for a ferry that scores just what the wait would" with scenarios {
  day = long_wait_until("18:50")
  expected = """
    N1 is grounded at HUB until 18:50, with 1 flight and 100 passengers to go.

    Plan 1 of 1, score 35,000
      Canceled: nobody
      Delayed:  100 passengers on 1 flight, by up to 350 min (35,000 passenger-minutes)

      Flight  Route    Passengers  Scheduled  Departs  Lands    Delay  Aircraft
      F1      HUB-AAA         100  13:00      18:50    19:50  350 min  N1
      No other flight changes.

    """
  expect recover(day) == CommandResult { exit_code: 0, stdout: expected }
}

test "a flight may be canceled for a ferry if the wait would score more" with scenarios {
  day = long_wait_until("18:51")
  expected = """
    N1 is grounded at HUB until 18:51, with 1 flight and 100 passengers to go.

    Plan 1 of 2, score 35,000
      Canceled: 100 passengers on 1 flight
      Delayed:  nobody
      Ferry HUB-AAA: N1 leaves empty at 18:51 and lands at 19:41
      Cancel one way HUB-AAA: F1

      Flight  Route    Passengers  Scheduled  Departs   Lands  Delay  Aircraft
      F1      HUB-AAA         100  13:00      canceled
      No other flight changes.

    Plan 2 of 2, score 35,100
      Canceled: nobody
      Delayed:  100 passengers on 1 flight, by up to 351 min (35,100 passenger-minutes)

      Flight  Route    Passengers  Scheduled  Departs  Lands    Delay  Aircraft
      F1      HUB-AAA         100  13:00      18:51    19:51  351 min  N1
      No other flight changes.

    """
  expect recover(day) == CommandResult { exit_code: 0, stdout: expected }
}

test "a wasteful plan isn't shown, even as a last resort" with scenarios {
  day = """
    airports HUB AAA BBB
    plane N1 A320 BBB
    plane N2 A320 HUB
    grounded N1
    flight F0 N1 BBB-HUB 12:00 13:00 80
    flight F1 N1 HUB-AAA 13:30 14:30 150
    flight F2 N1 AAA-HUB 15:00 16:00 120
    ferry HUB-AAA 60
    ferry AAA-HUB 60
    """
  expected = """
    N1 is grounded at BBB for the rest of the day, with 3 flights and 350 passengers to go.

    No plan was found that keeps every rule. On its own flights:
      N1 can't get from BBB to HUB by 23:00, to be in position for tomorrow.

    These plans leave the fleet out of position.

    Plan 1 of 2, score 25,000
      Canceled: 80 passengers on 1 flight
      Delayed:  nobody
      Swap at HUB: N2 takes F1, F2 from N1
      Cancel one way BBB-HUB: F0
      Tonight: N1 stays at BBB in place of HUB
      Short tonight: HUB lacks 1 A320

      Flight  Route    Passengers  Scheduled  Departs   Lands  Delay  Aircraft
      F0      BBB-HUB          80  12:00      canceled
      F1      HUB-AAA         150  13:30      13:30     14:30      -  N2        (was N1)
      F2      AAA-HUB         120  15:00      15:00     16:00      -  N2        (was N1)
      No other flight changes.

    Plan 2 of 2, score 105,000
      Canceled: 350 passengers on 3 flights
      Delayed:  nobody
      Cancel the round trip HUB-AAA-HUB: F1, F2
      Cancel one way BBB-HUB: F0
      Tonight: N1 stays at BBB in place of HUB
      Short tonight: HUB lacks 1 A320

      Flight  Route    Passengers  Scheduled  Departs   Lands  Delay  Aircraft
      F0      BBB-HUB          80  12:00      canceled
      F1      HUB-AAA         150  13:30      canceled
      F2      AAA-HUB         120  15:00      canceled
      No other flight changes.

    """
  expect recover(day) == CommandResult { exit_code: 4, stdout: expected }
}
