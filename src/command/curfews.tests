// Airports that close for the night, or for the rest of the day.
import server/scenarios { CommandResult }
import ../main { recover }

test "nothing lands as a curfew starts, and a flight may leave as one ends" with scenarios {
  day = """
    day_ends 08:00+1
    airports HUB AAA
    curfew HUB 23:00 06:00
    curfew AAA 23:00 06:00
    plane N1 A320 HUB
    grounded N1 until=22:00
    flight F1 N1 HUB-AAA 21:00 22:00 100
    """
  expected = """
    N1 is grounded at HUB until 22:00, with 1 flight and 100 passengers to go.

    Plan 1 of 1, score 54,000
      Canceled: nobody
      Delayed:  100 passengers on 1 flight, by up to 540 min (54,000 passenger-minutes)

      Flight  Route    Passengers  Scheduled  Departs  Lands      Delay  Aircraft
      F1      HUB-AAA         100  21:00      06:00+1  07:00+1  540 min  N1
      No other flight changes.

    """
  expect recover(day) == CommandResult { exit_code: 0, stdout: expected }
}

test "a closed airport that keeps a working plane out of position leaves no plan" with scenarios {
  day = """
    airports HUB AAA BBB
    curfew BBB 13:00 06:00
    plane N1 A320 HUB
    plane N2 E190 HUB
    grounded N1 until=14:00
    flight F1 N1 HUB-AAA 13:00 14:00 150
    flight F2 N2 HUB-BBB 13:00 14:00 80
    """
  expected = """
    N1 is grounded at HUB until 14:00, with 1 flight and 150 passengers to go.

    No plan was found that keeps every rule. On its own flights:
      N2 can't get from HUB to BBB by 23:00, to be in position for tomorrow.

    """
  expect recover(day) == CommandResult { exit_code: 1, stdout: expected }
}
