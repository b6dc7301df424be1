// opening [--time-limit 5m] [FILE]
//
// Reads a design, and prints the fastest way to reach its goal.
import cli
import io
import system
import ./audit
import ./design { Design }
import ./obstacles
import ./parse
import ./referee
import ./report
import ./search

// Finds the fastest way to reach the goal of a village-building design.
data Options {
  file: cli.File?,            // the design (standard input if there's none)
  time_limit: Duration = 1m,  // settle for the best plan so far after about this long
}

Options is cli.Cli { file as "FILE" }

fn read_design(file: cli.File?) -> Design {
  bytes = io.reader_or_stdin(file?.path()).read_all()
  parse.design(bytes.utf8()
    else fail parse.BadDesign { line: none, message: "the design isn't UTF-8" })
}

// Returns what to print, and the exit code.
fn answer(design: Design, time_limit: Duration) -> (Text, u8) {
  reasons = obstacles.find(design)
  if not reasons.is_empty() { return (report.out_of_reach(reasons), 1) }

  start = Clock.monotonic()
  outcome = search.search(design, () => Clock.monotonic() - start >= time_limit)
  var text = report.headline(outcome.plan?.finish, outcome.is_complete)
  if outcome.plan is some(plan) {
    played = referee.replay(design, plan) catch _ { panic("the search's plan breaks a rule") }
    if outcome.is_complete and not audit.admits(design, plan) {
      panic("the search's shortcuts rule out its own plan")
    }

    text += "\n{report.timeline(design, played)}"
  }

  text += report.effort(outcome.tally)
  (text, if not outcome.is_complete { 3 } else if outcome.plan is none { 1 } else { 0 })
}

fn complain(message: Str) -> u8 { io.report(2, "opening: {system.unquoted_line(message)}") }

fn main() -> u8 {
  options = cli.read<Options>("opening") catch e { return cli.report(e) }
  design = read_design(options.file) catch e {
    return match e {
      io.Error(error) => complain("{error}")
      parse.BadDesign(bad) =>
        complain(if bad.line is some(line) { "line {line}: {bad.message}" } else { bad.message })
    }
  }

  (text, exit_code) = answer(design, options.time_limit)
  io.with_stdout(add => add(text)) catch e {
    return complain("the output is incomplete: {e.text()}")
  }

  exit_code
}
