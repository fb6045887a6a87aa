// These tests run the real main on a simulated machine. They're about its arguments, streams and
// exit codes, and those in command/ are about what it says of each kind of day.
import server/scenarios { CommandResult, run_command, start_command }
import ./helpers { noon }
import ./sketch

fn with_tool(scene: fn()) {
  scenarios.run(main, autostart: false, files: [("noon.json", noon)], scene)
}

// Runs the command with the sketch's file as its input.
pub fn recover(day: Str) -> CommandResult {
  var result: CommandResult? = none
  with_tool(() => { result = run_command("", input: sketch.to_json(day)) })
  result else panic("the command has run")
}

test "the day comes from a file or from standard input" with scenarios {
  with_tool(() => {
    result = run_command("noon.json")
    expect result.exit_code == 0
    expect result.stdout.starts_with(
      "G-ALFA is grounded at LHR until 16:30, with 3 flights and 481 passengers to go.\n"
    )
    expect run_command("", input: noon) == result
  })
}

test "maintenance that's already over is pointed out" with scenarios {
  day = noon.replace(`"from": "21:00", "to": "04:00+1"`, `"from": "01:00", "to": "04:00"`)
  with_tool(() => {
    expect run_command("", input: day).stdout
      .contains("G-CHAR's maintenance at LHR from 01:00 to 04:00 is taken as done.\n")
  })
}

test "input that can't be used exits with 2" with scenarios {
  with_tool(() => {
    expect run_command("x")
      == CommandResult { exit_code: 2, stderr: "recover: \"x\": no such file or folder\n" }
    expect run_command("", input: noon.replace("XA12", "XA11"))
      == CommandResult { exit_code: 2, stderr: "recover: flight XA11 is listed twice\n" }
  })
}

test "a reader that goes away ends the tool with 141" with scenarios {
  with_tool(() => {
    process = start_command("noon.json")
    process.close_output()
    expect process.wait_for_exit(1m) == 141
  })
}

test "with no plan, it says what's in the way and exits with 1" with scenarios {
  day = noon.replace(`, "until": "16:30"`, "")
    .replace_first("A320", "B737")
    .replace(`"airport": "LHR"`, `"airport": "AMS"`)
  expected = """
    G-ALFA is grounded at LHR for the rest of the day, with 3 flights and 481 passengers to go.

    No plan was found that keeps every rule. On its own flights:
      G-ALFA can't get from LHR to ZRH by 01:00+1, to be in position for tomorrow.
      G-CHAR can't keep its maintenance at AMS from 21:00 to 04:00+1.

    """
  with_tool(() => {
    expect run_command("", input: day) == CommandResult { exit_code: 1, stdout: expected }
  })
}

fn family_flight(words: Str) -> Text {
  [id, tail, from, to, departs, arrives, passengers] = words.words().list() else panic("7 words")
  "\{\"id\": \"{id}\", \"aircraft\": \"{tail}\", \"from\": \"{from}\", \"to\": \"{to}\", "
    + "\"departs\": \"{departs}\", \"arrives\": \"{arrives}\", \"passengers\": {passengers}}"
}

// It's 00:20+1, and F1 was due out at 23:50. The argument is what its entry says of its takeoff.
fn past_midnight(takeoff: Str) -> Text {
  `{"now": "00:20+1", "day_ends": "06:00+1", "grounded": [{"aircraft": "N1"}],`
    + `"airports": [{"code": "HUB"}, {"code": "AAA"}, {"code": "BBB"}],`
    + `"aircraft": [{"tail": "N1", "type": "A320", "turnaround": 30, "starts_at": "HUB"},`
    + `{"tail": "N2", "type": "A320", "turnaround": 30, "starts_at": "AAA"}],`
    + `"flights": [{"id": "F1", "aircraft": "N2", "from": "AAA", "to": "HUB",`
    + `"departs": "23:50", "arrives": "01:10+1", "passengers": 100, `
    + takeoff
    + "}, {family_flight("F2 N1 HUB BBB 00:30+1 01:30+1 100")},"
    + "{family_flight("F3 N1 BBB HUB 02:30+1 03:30+1 100")}]}"
}

test "a flight that left 12 hours or more early is refused" with scenarios {
  (departed, lands) = each(("00:10", ""), ("00:10", `, "lands": "01:30+1"`), ("11:50", ""))
  stderr = "recover: flight F1: it departed at {departed}, 12 hours or more before it was due out "
    + "(a time after midnight is written as 00:30+1)\n"
  with_tool(() => {
    expect run_command("", input: past_midnight("\"departed\": \"{departed}\"{lands}"))
      == CommandResult { exit_code: 2, stderr }
  })
}

test "a plane that left after midnight gets no flight until it has landed" with scenarios {
  expected = """
    N1 is grounded at HUB for the rest of the day, with 2 flights and 200 passengers to go.

    Plan 1 of 2, score 16,000
      Canceled: nobody
      Delayed:  200 passengers on 2 flights, by up to 90 min (15,000 passenger-minutes)
      Swap at HUB: N2 takes F2, F3 from N1

      Flight  Route    Passengers  Scheduled  Departs  Lands     Delay  Aircraft
      F2      HUB-BBB         100  00:30+1    02:00+1  03:00+1  90 min  N2        (was N1)
      F3      BBB-HUB         100  02:30+1    03:30+1  04:30+1  60 min  N2        (was N1)
      No other flight changes.

    Plan 2 of 2, score 60,000
      Canceled: 200 passengers on 2 flights
      Delayed:  nobody
      Cancel the round trip HUB-BBB-HUB: F2, F3

      Flight  Route    Passengers  Scheduled  Departs   Lands  Delay  Aircraft
      F2      HUB-BBB         100  00:30+1    canceled
      F3      BBB-HUB         100  02:30+1    canceled
      No other flight changes.

    """
  with_tool(() => {
    expect run_command("", input: past_midnight(`"departed": "00:10+1"`))
      == CommandResult { exit_code: 0, stdout: expected }
  })
}

test "a flight that left less than 12 hours early is believed" with scenarios {
  expected = """
    N1 is grounded at HUB for the rest of the day, with 2 flights and 200 passengers to go.

    Plan 1 of 2, score 1,000
      Canceled: nobody
      Delayed:  nobody
      Swap at HUB: N2 takes F2, F3 from N1

      Flight  Route    Passengers  Scheduled  Departs  Lands    Delay  Aircraft
      F2      HUB-BBB         100  00:30+1    00:30+1  01:30+1      -  N2        (was N1)
      F3      BBB-HUB         100  02:30+1    02:30+1  03:30+1      -  N2        (was N1)
      No other flight changes.

    Plan 2 of 2, score 60,000
      Canceled: 200 passengers on 2 flights
      Delayed:  nobody
      Cancel the round trip HUB-BBB-HUB: F2, F3

      Flight  Route    Passengers  Scheduled  Departs   Lands  Delay  Aircraft
      F2      HUB-BBB         100  00:30+1    canceled
      F3      BBB-HUB         100  02:30+1    canceled
      No other flight changes.

    """
  with_tool(() => {
    expect run_command("", input: past_midnight(`"departed": "11:51"`))
      == CommandResult { exit_code: 0, stdout: expected }
  })
}

// N1 is out for the day. Each plane is a tail and its airport, and the rest ends its entry.
fn tied_day(fields: Str, planes: [(Str, Str, Str)], flights: [Text]) -> Text {
  fleet = planes.map(((tail, airport, rest)) => {
    "\{\"tail\": \"{tail}\", \"type\": \"A320\", \"turnaround\": 30, "
      + "\"starts_at\": \"{airport}\"{rest}}"
  })

  `{"now": "12:00", "day_ends": "23:00", "grounded": [{"aircraft": "N1"}],`
    + `"airports": [{"code": "HUB"}, {"code": "AAA"}, {"code": "BBB"}],`
    + "{fields} \"aircraft\": [{fleet.join(",")}], \"flights\": [{flights.join(",")}]}"
}

test "a tie in score goes to fewer canceled flights, even for a near twin" with scenarios {
  day = tied_day(
    `"weights": {"swapped_flight": 3000},`
      + `"maintenance": [{"aircraft": "N2", "airport": "AAA", "from": "14:00", "to": "23:00"}],`,
    [("N1", "HUB", ""), ("N2", "HUB", ""), ("N3", "AAA", ""), ("N4", "AAA", "")],
    [
      family_flight("F1 N1 HUB AAA 13:00 14:00 90"),
      family_flight("F2 N1 AAA BBB 15:00 16:00 10"),
      family_flight("F3 N1 BBB AAA 17:00 18:00 10"),
    ],
  )
  expected = """
    N1 is grounded at HUB for the rest of the day, with 3 flights and 110 passengers to go.

    Plan 1 of 3, score 9,000
      Canceled: nobody
      Delayed:  nobody
      Swap at HUB: N2 takes F1 from N1
      Swap at AAA: N3 takes F2, F3 from N1
      Tonight: N1 stays at HUB in place of AAA
      Tonight: N2 stays at AAA in place of HUB

      Flight  Route    Passengers  Scheduled  Departs  Lands  Delay  Aircraft
      F1      HUB-AAA          90  13:00      13:00    14:00      -  N2        (was N1)
      F2      AAA-BBB          10  15:00      15:00    16:00      -  N3        (was N1)
      F3      BBB-AAA          10  17:00      17:00    18:00      -  N3        (was N1)
      No other flight changes.

    Plan 2 of 3, score 9,000
      Canceled: nobody
      Delayed:  nobody
      Swap at HUB: N2 takes F1 from N1
      Swap at AAA: N4 takes F2, F3 from N1
      Tonight: N1 stays at HUB in place of AAA
      Tonight: N2 stays at AAA in place of HUB

      Flight  Route    Passengers  Scheduled  Departs  Lands  Delay  Aircraft
      F1      HUB-AAA          90  13:00      13:00    14:00      -  N2        (was N1)
      F2      AAA-BBB          10  15:00      15:00    16:00      -  N4        (was N1)
      F3      BBB-AAA          10  17:00      17:00    18:00      -  N4        (was N1)
      No other flight changes.

    Plan 3 of 3, score 9,000
      Canceled: 20 passengers on 2 flights
      Delayed:  nobody
      Swap at HUB: N2 takes F1 from N1
      Cancel the round trip AAA-BBB-AAA: F2, F3
      Tonight: N1 stays at HUB in place of AAA
      Tonight: N2 stays at AAA in place of HUB

      Flight  Route    Passengers  Scheduled  Departs   Lands  Delay  Aircraft
      F1      HUB-AAA          90  13:00      13:00     14:00      -  N2        (was N1)
      F2      AAA-BBB          10  15:00      canceled
      F3      BBB-AAA          10  17:00      canceled
      No other flight changes.

    """
  with_tool(() => {
    expect run_command("", input: day) == CommandResult { exit_code: 0, stdout: expected }
  })
}

test "then it goes to fewer delays, swaps and ferries, even for a near twin" with scenarios {
  day = tied_day(
    "",
    [
      ("N1", "HUB", ""),
      ("N2", "HUB", `, "seats": 100`),
      ("N3", "AAA", ""),
      ("N4", "AAA", ""),
      ("N5", "BBB", ""),
    ],
    [
      family_flight("F1 N1 HUB AAA 13:00 14:00 0"),
      family_flight("F2 N1 AAA BBB 15:00 16:00 120"),
      family_flight("F3 N5 BBB HUB 11:50 12:50 80").replace("}", `, "departed": "11:50"}`),
    ],
  )
  expected = """
    N1 is grounded at HUB for the rest of the day, with 2 flights and 120 passengers to go.

    Plan 1 of 3, score 1,000
      Canceled: nobody
      Delayed:  nobody
      Swap at HUB: N2 takes F1 from N1
      Swap at AAA: N3 takes F2 from N1
      Tonight: N1 stays at HUB in place of BBB
      Tonight: N2 stays at AAA in place of HUB
      Tonight: N3 stays at BBB in place of AAA

      Flight  Route    Passengers  Scheduled  Departs  Lands  Delay  Aircraft
      F1      HUB-AAA           0  13:00      13:00    14:00      -  N2        (was N1)
      F2      AAA-BBB         120  15:00      15:00    16:00      -  N3        (was N1)
      No other flight changes.

    Plan 2 of 3, score 1,000
      Canceled: nobody
      Delayed:  nobody
      Swap at HUB: N2 takes F1 from N1
      Swap at AAA: N4 takes F2 from N1
      Tonight: N1 stays at HUB in place of BBB
      Tonight: N2 stays at AAA in place of HUB
      Tonight: N4 stays at BBB in place of AAA

      Flight  Route    Passengers  Scheduled  Departs  Lands  Delay  Aircraft
      F1      HUB-AAA           0  13:00      13:00    14:00      -  N2        (was N1)
      F2      AAA-BBB         120  15:00      15:00    16:00      -  N4        (was N1)
      No other flight changes.

    Plan 3 of 3, score 1,000
      Canceled: nobody
      Delayed:  0 passengers on 1 flight, by up to 20 min (0 passenger-minutes)
      Swap at HUB: N5 takes F1, F2 from N1
      Tonight: N1 stays at HUB in place of BBB
      Tonight: N5 stays at BBB in place of HUB

      Flight  Route    Passengers  Scheduled  Departs  Lands   Delay  Aircraft
      F1      HUB-AAA           0  13:00      13:20    14:20  20 min  N5        (was N1)
      F2      AAA-BBB         120  15:00      15:00    16:00       -  N5        (was N1)
      No other flight changes.

    """
  with_tool(() => {
    expect run_command("", input: day) == CommandResult { exit_code: 0, stdout: expected }
  })
}
