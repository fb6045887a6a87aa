// recover [FILE]
//
// Reads an airline's day from the named file, or from standard input, and prints recovery plans.
import cli
import io
import system
import ./input
import ./obstacle
import ./recovery
import ./report
import ./rules

// Proposes aircraft swaps, delays, ferries and cancellations after a plane is grounded.
data Options {
  file: cli.File?,  // the day, in JSON (standard input if it's left out)
}

Options is cli.Cli { file as "FILE" }

fn report_error(exit_code: u8, message: Str) -> u8 {
  io.report(exit_code, "recover: {system.unquoted_line(message)}")
}

fn main() -> u8 {
  // The plans are checked against the day as it was read, and their report is printed whole.
  claim before report.ranked(day, _) {
    last input.read_day returned given and identical(day, given)
  }

  claim before report.ranked(_, shown) {
    last recovery.best_plans returned best and identical(shown, best)
  }

  claim if report.ranked called and (result == 0 or result == 4) {
    any report.ranked returned shown { io.printed() is some(out) and out.ends_with(shown) }
  }

  // Exit 0 means that every plan has the whole fleet in position.
  claim if result == 0 {
    after report.ranked(day, shown) returned _ {
      every plan in shown { rules.shortages(day, plan).is_empty() }
    }
  }

  // With a plan or without, that day's opening is printed too.
  claim if result <= 1 or result == 4 {
    after input.read_day returned given {
      any report.situation(day) returned opening {
        identical(day, given) and io.printed() is some(out) and out.starts_with(opening)
      }
    }
  }

  options = cli.read<Options>("recover") catch e { return cli.report(e) }
  source = io.reader_or_stdin(options.file?.path()).read_all() catch e {
    return report_error(2, "{e}")
  }

  today = input.read_day(source) catch e { return report_error(2, e.message) }

  plans = recovery.best_plans(today)
  situation = report.situation(today)
  is_short = plans.any(plan => not rules.shortages(today, plan).is_empty())
  text = situation
    + if plans.is_empty() {
      report.no_plan(today, obstacle.find_all(today))
    } else if is_short {
      report.last_resort(today, obstacle.find_all(today)) + report.ranked(today, plans)
    } else {
      report.ranked(today, plans)
    }

  io.with_stdout(add => add(text)) catch e {
    return report_error(3, "the output is incomplete: {e}")
  }

  // The proof that the opening is printed is slow without this.
  prove io.printed() is some(out) and out.starts_with(situation)

  if plans.is_empty() { 1 } else if is_short { 4 } else { 0 }
}
