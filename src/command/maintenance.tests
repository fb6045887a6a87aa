// Maintenance that was missed, that's done, that binds, and that's left for a later day.
import server/scenarios { CommandResult }
import ../main { recover }

// N1 stood at AAA from 08:00 to 10:30, and has been back at HUB since 11:30.
const morning = """
  airports HUB AAA BBB
  plane N1 A320 HUB
  flight F1 N1 HUB-AAA 07:00 08:00 90 departed=07:00
  flight F2 N1 AAA-HUB 10:30 11:30 80 departed=10:30
  flight F3 N1 HUB-AAA 12:30 13:30 100
  """

test "a file that shows that maintenance was missed is refused" with scenarios {
  (airport, from, to) = each(
    ("HUB", "06:00", "12:10"),
    ("HUB", "08:30", "10:00"),
    ("AAA", "08:00", "10:31"),
    ("AAA", "07:59", "10:30"),
    ("HUB", "06:00", "07:01"),
    ("BBB", "11:59", "14:00"),
  )
  day = """
    {morning}
    grounded N1 until=13:00
    maintenance N1 {airport} {from} {to}
    """
  problem = "it wasn't at {airport} for all of {from} to {to}, so correct or rebook it"
  expect recover(day)
    == CommandResult { exit_code: 2, stderr: "recover: maintenance of N1: {problem}\n" }
}

test "work may start as a plane lands, end as it leaves, or precede its flights" with scenarios {
  day = """
    {morning}
    grounded N1 until=13:00
    maintenance N1 AAA 08:00 10:30
    maintenance N1 BBB 01:00 03:00
    maintenance N1 HUB 11:30 13:10
    """
  expected = """
    N1 is grounded at HUB until 13:00, with 1 flight and 100 passengers to go.
    N1's maintenance at BBB from 01:00 to 03:00 is taken as done.
    N1's maintenance at AAA from 08:00 to 10:30 is taken as done.

    Plan 1 of 1, score 4,000
      Canceled: nobody
      Delayed:  100 passengers on 1 flight, by up to 40 min (4,000 passenger-minutes)

      Flight  Route    Passengers  Scheduled  Departs  Lands   Delay  Aircraft
      F3      HUB-AAA         100  12:30      13:10    14:10  40 min  N1
      No other flight changes.

    """
  expect recover(day) == CommandResult { exit_code: 0, stdout: expected }
}

test "maintenance that's days away is left for later, and changes no plan" with scenarios {
  (from, to) = each(("22:00+3", "05:00+4"), ("11:00+1", "15:00+1"))
  day = """
    {morning}
    grounded N1 until=13:00
    maintenance N1 HUB {from} {to}
    """
  expected = """
    N1 is grounded at HUB until 13:00, with 1 flight and 100 passengers to go.
    N1's maintenance at HUB from {from} to {to} is left for a later day's plan.

    Plan 1 of 1, score 3,000
      Canceled: nobody
      Delayed:  100 passengers on 1 flight, by up to 30 min (3,000 passenger-minutes)

      Flight  Route    Passengers  Scheduled  Departs  Lands   Delay  Aircraft
      F3      HUB-AAA         100  12:30      13:00    14:00  30 min  N1
      No other flight changes.

    """
  expect recover(day) == CommandResult { exit_code: 0, stdout: expected }
}

test "maintenance that starts under 12 hours after the day ends still binds" with scenarios {
  day = """
    {morning}
    grounded N1 until=13:00
    maintenance N1 HUB 10:59+1 15:00+1
    """
  expected = """
    N1 is grounded at HUB until 13:00, with 1 flight and 100 passengers to go.

    No plan was found that keeps every rule. On its own flights:
      N1 can't keep its maintenance at HUB from 10:59+1 to 15:00+1.

    These plans leave the fleet out of position.

    Plan 1 of 1, score 30,000
      Canceled: 100 passengers on 1 flight
      Delayed:  nobody
      Cancel one way HUB-AAA: F3
      Tonight: N1 stays at HUB in place of AAA
      Short tonight: AAA lacks 1 A320

      Flight  Route    Passengers  Scheduled  Departs   Lands  Delay  Aircraft
      F3      HUB-AAA         100  12:30      canceled
      No other flight changes.

    """
  expect recover(day) == CommandResult { exit_code: 4, stdout: expected }
}

test "later maintenance is listed after all that's done, and doesn't stop a swap" with scenarios {
  day = """
    {morning}
    grounded N1 until=13:00
    plane N2 A320 HUB
    maintenance N2 HUB 11:00+1 15:00+1
    maintenance N1 BBB 22:00+2 04:00+3
    maintenance N2 HUB 02:00 05:00
    """
  expected = """
    N1 is grounded at HUB until 13:00, with 1 flight and 100 passengers to go.
    N2's maintenance at HUB from 02:00 to 05:00 is taken as done.
    N1's maintenance at BBB from 22:00+2 to 04:00+3 is left for a later day's plan.
    N2's maintenance at HUB from 11:00+1 to 15:00+1 is left for a later day's plan.

    Plan 1 of 2, score 500
      Canceled: nobody
      Delayed:  nobody
      Swap at HUB: N2 takes F3 from N1
      Tonight: N1 stays at HUB in place of AAA
      Tonight: N2 stays at AAA in place of HUB

      Flight  Route    Passengers  Scheduled  Departs  Lands  Delay  Aircraft
      F3      HUB-AAA         100  12:30      12:30    13:30      -  N2        (was N1)
      No other flight changes.

    Plan 2 of 2, score 3,000
      Canceled: nobody
      Delayed:  100 passengers on 1 flight, by up to 30 min (3,000 passenger-minutes)

      Flight  Route    Passengers  Scheduled  Departs  Lands   Delay  Aircraft
      F3      HUB-AAA         100  12:30      13:00    14:00  30 min  N1
      No other flight changes.

    """
  expect recover(day) == CommandResult { exit_code: 0, stdout: expected }
}

test "with no plan in position, later maintenance is still listed, and isn't blamed"
    with scenarios {
  day = """
    {morning}
    grounded N1
    maintenance N1 BBB 22:00+2 04:00+3
    """
  expected = """
    N1 is grounded at HUB for the rest of the day, with 1 flight and 100 passengers to go.
    N1's maintenance at BBB from 22:00+2 to 04:00+3 is left for a later day's plan.

    No plan was found that keeps every rule. On its own flights:
      N1 can't get from HUB to AAA by 23:00, to be in position for tomorrow.

    These plans leave the fleet out of position.

    Plan 1 of 1, score 30,000
      Canceled: 100 passengers on 1 flight
      Delayed:  nobody
      Cancel one way HUB-AAA: F3
      Tonight: N1 stays at HUB in place of AAA
      Short tonight: AAA lacks 1 A320

      Flight  Route    Passengers  Scheduled  Departs   Lands  Delay  Aircraft
      F3      HUB-AAA         100  12:30      canceled
      No other flight changes.

    """
  expect recover(day) == CommandResult { exit_code: 4, stdout: expected }
}
