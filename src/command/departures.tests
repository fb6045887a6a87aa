// Flights that have left, or were due to.
import server/scenarios { CommandResult }
import ../main { recover }

// F1 was due out half an hour ago, before midnight. The argument is what's said of its takeoff.
fn past_midnight(takeoff: Str) -> Text {
  """
    now 00:20+1
    day_ends 06:00+1
    airports HUB AAA BBB
    plane N1 A320 HUB
    plane N2 A320 AAA
    grounded N1
    flight F1 N2 AAA-HUB 23:50 01:10+1 100 {takeoff}
    flight F2 N1 HUB-BBB 00:30+1 01:30+1 100
    flight F3 N1 BBB-HUB 02:30+1 03:30+1 100
    """
}

test "a flight that left 12 hours or more early is refused" with scenarios {
  (departed, lands) = each(("00:10", ""), ("00:10", "lands=01:30+1"), ("11:50", ""))
  day = past_midnight("departed={departed} {lands}")
  stderr = "recover: flight F1: it departed at {departed}, 12 hours or more before it was due out "
    + "(a time after midnight is written as 00:30+1)\n"
  expect recover(day) == CommandResult { exit_code: 2, stderr }
}

test "a plane that left after midnight gets no flight until it has landed" with scenarios {
  day = past_midnight("departed=00:10+1")
  expected = """
    N1 is grounded at HUB for the rest of the day, with 2 flights and 200 passengers to go.

    Plan 1 of 2, score 16,000
      Canceled: nobody
      Delayed:  200 passengers on 2 flights, by up to 90 min (15,000 passenger-minutes)
      Swap at HUB: N2 takes F2, F3 from N1

      Flight  Route    Passengers  Scheduled  Departs  Lands     Delay  Aircraft
      F2      HUB-BBB         100  00:30+1    02:00+1  03:00+1  90 min  N2        (was N1)
      F3      BBB-HUB         100  02:30+1    03:30+1  04:30+1  60 min  N2        (was N1)
      No other flight changes.

    Plan 2 of 2, score 60,000
      Canceled: 200 passengers on 2 flights
      Delayed:  nobody
      Cancel the round trip HUB-BBB-HUB: F2, F3

      Flight  Route    Passengers  Scheduled  Departs   Lands  Delay  Aircraft
      F2      HUB-BBB         100  00:30+1    canceled
      F3      BBB-HUB         100  02:30+1    canceled
      No other flight changes.

    """
  expect recover(day) == CommandResult { exit_code: 0, stdout: expected }
}

test "a flight that left less than 12 hours early is believed" with scenarios {
  day = past_midnight("departed=11:51")
  expected = """
    N1 is grounded at HUB for the rest of the day, with 2 flights and 200 passengers to go.

    Plan 1 of 2, score 1,000
      Canceled: nobody
      Delayed:  nobody
      Swap at HUB: N2 takes F2, F3 from N1

      Flight  Route    Passengers  Scheduled  Departs  Lands    Delay  Aircraft
      F2      HUB-BBB         100  00:30+1    00:30+1  01:30+1      -  N2        (was N1)
      F3      BBB-HUB         100  02:30+1    02:30+1  03:30+1      -  N2        (was N1)
      No other flight changes.

    Plan 2 of 2, score 60,000
      Canceled: 200 passengers on 2 flights
      Delayed:  nobody
      Cancel the round trip HUB-BBB-HUB: F2, F3

      Flight  Route    Passengers  Scheduled  Departs   Lands  Delay  Aircraft
      F2      HUB-BBB         100  00:30+1    canceled
      F3      BBB-HUB         100  02:30+1    canceled
      No other flight changes.

    """
  expect recover(day) == CommandResult { exit_code: 0, stdout: expected }
}

// F1 was due out half an hour ago. The argument is what's said of it.
fn overdue(status: Str) -> Text {
  """
    airports HUB AAA
    plane N1 A320 HUB
    grounded N1 until=14:00
    flight F1 N1 HUB-AAA 11:30 12:30 100 {status}
    flight F2 N1 AAA-HUB 13:00 14:00 80
    weights canceled_passenger=120
    """
}

test "an overdue flight that's waiting is late from its scheduled time" with scenarios {
  day = overdue("waiting=true")
  expected = """
    N1 is grounded at HUB until 14:00, with 2 flights and 180 passengers to go.

    Plan 1 of 2, score 21,600
      Canceled: 180 passengers on 2 flights
      Delayed:  nobody
      Cancel the round trip HUB-AAA-HUB: F1, F2

      Flight  Route    Passengers  Scheduled  Departs   Lands  Delay  Aircraft
      F1      HUB-AAA         100  11:30      canceled
      F2      AAA-HUB          80  13:00      canceled
      No other flight changes.

    Plan 2 of 2, score 27,000
      Canceled: nobody
      Delayed:  180 passengers on 2 flights, by up to 150 min (27,000 passenger-minutes)

      Flight  Route    Passengers  Scheduled  Departs  Lands    Delay  Aircraft
      F1      HUB-AAA         100  11:30      14:00    15:00  150 min  N1
      F2      AAA-HUB          80  13:00      15:30    16:30  150 min  N1
      No other flight changes.

    """
  expect recover(day) == CommandResult { exit_code: 0, stdout: expected }
}

test "an overdue flight that's neither departed nor waiting is refused" with scenarios {
  stderr = "recover: flight F1: it was due out at 11:30, "
    + "so it needs a \"departed\" time or \"waiting\": true\n"
  expect recover(overdue("")) == CommandResult { exit_code: 2, stderr }
}

test "a plane in the air is grounded where it lands, and a late one's delay counts" with scenarios {
  day = """
    airports HUB AAA BBB
    plane N1 A320 HUB
    plane N2 E190 HUB
    grounded N1 until=14:00
    flight F1 N1 HUB-AAA 11:30 12:30 90 departed=11:30
    flight F2 N1 AAA-HUB 13:30 14:30 100
    flight F3 N2 HUB-BBB 11:00 12:10 60 departed=11:05 lands=12:55
    flight F4 N2 BBB-HUB 12:40 13:50 70
    """
  expected = """
    N1 is grounded at AAA until 14:00, with 1 flight and 100 passengers to go.

    Plan 1 of 1, score 6,150
      Canceled: nobody
      Delayed:  170 passengers on 2 flights, by up to 45 min (6,150 passenger-minutes)

      Flight  Route    Passengers  Scheduled  Departs  Lands   Delay  Aircraft
      F4      BBB-HUB          70  12:40      13:25    14:35  45 min  N2
      F2      AAA-HUB         100  13:30      14:00    15:00  30 min  N1
      No other flight changes.

    """
  expect recover(day) == CommandResult { exit_code: 0, stdout: expected }
}
