// These tests run the real main on a simulated machine. They're about its arguments, streams and
// exit codes, and those in command/ are about what it says of each kind of day.
import server/scenarios { CommandResult, run_command, start_command, write_file }
import ./helpers { noon }
import ./sketch

fn with_tool(scene: fn()) {
  scenarios.run(main, autostart: false, files: [("noon.json", noon)], scene)
}

// Runs the command with the sketch's file as its input.
pub fn recover(day: Str) -> CommandResult {
  var result: CommandResult? = none
  with_tool(() => { result = run_command("", input: sketch.to_json(day)) })
  result else panic("the command has run")
}

test "the day comes from a file or from standard input" with scenarios {
  with_tool(() => {
    result = run_command("noon.json")
    expect result.exit_code == 0
    expect result.stdout.starts_with(
      "G-ALFA is grounded at LHR until 16:30, with 3 flights and 481 passengers to go.\n"
    )
    expect run_command("", input: noon) == result
  })
}

const readme: Str = embed "../README.md"

test "README.md shows just what the example prints" with scenarios {
  with_tool(() => {
    shown = run_command("noon.json").stdout.lines().map(line => Text("    {line}".trim_end()))
    expect readme.contains("It prints this:\n\n{shown.join("\n")}\n\nIn the first plan")
  })
}

test "a day on which nothing has to change has one plan, and exits with 0" with scenarios {
  day = """
    airports HUB AAA
    plane N1 A320 HUB
    plane N2 A320 HUB
    grounded N1 until=13:00
    flight F1 N1 HUB-AAA 13:00 14:00 150
    flight F2 N1 AAA-HUB 14:30 15:30 140
    """
  expected = """
    N1 is grounded at HUB until 13:00, with 2 flights and 290 passengers to go.

    Plan 1 of 1, score 0
      Nothing has to change, and no passenger is affected.

    """
  with_tool(() => {
    write_file("day.json", sketch.to_json(day))
    expect run_command("day.json") == CommandResult { exit_code: 0, stdout: expected }
  })
}

test "maintenance that's already over is pointed out" with scenarios {
  day = noon.replace(`"from": "21:00", "to": "04:00+1"`, `"from": "01:00", "to": "04:00"`)
  with_tool(() => {
    expect run_command("", input: day).stdout
      .contains("G-CHAR's maintenance at LHR from 01:00 to 04:00 is taken as done.\n")
  })
}

test "input that can't be used exits with 2" with scenarios {
  with_tool(() => {
    expect run_command("x")
      == CommandResult { exit_code: 2, stderr: "recover: \"x\": no such file or folder\n" }
    expect run_command("", input: noon.replace("XA12", "XA11"))
      == CommandResult { exit_code: 2, stderr: "recover: flight XA11 is listed twice\n" }
  })
}

test "a reader that goes away ends the tool with 141" with scenarios {
  with_tool(() => {
    process = start_command("noon.json")
    process.close_output()
    expect process.wait_for_exit(1m) == 141
  })
}

test "with no plan, it says what's in the way and exits with 1" with scenarios {
  day = noon.replace(`, "until": "16:30"`, "")
    .replace_first("A320", "B737")
    .replace(`"airport": "LHR"`, `"airport": "AMS"`)
  expected = """
    G-ALFA is grounded at LHR for the rest of the day, with 3 flights and 481 passengers to go.

    No plan was found that keeps every rule. On its own flights:
      G-ALFA can't get from LHR to ZRH by 01:00+1, to be in position for tomorrow.
      G-CHAR can't keep its maintenance at AMS from 21:00 to 04:00+1.

    """
  with_tool(() => {
    expect run_command("", input: day) == CommandResult { exit_code: 1, stdout: expected }
  })
}
