// opening [--width N] [FILE]
//
// Reads a design, and prints the fastest way to reach its goal.
import cli
import io
import system
import ./design { Design }
import ./parse
import ./referee
import ./report
import ./rules { Rules }
import ./search { Outcome }

// Finds the fastest way to reach the goal of a village-building design.
data Options {
  file: cli.File?,                  // the design (standard input if there's none)
  width: search.Width = 2_000_000,  // keep at most N states after each purchase
}

Options is cli.Cli { file as "FILE" }

fn read_design(file: cli.File?) -> Design {
  bytes = io.reader_or_stdin(file?.path()).read_all()
  parse.design(bytes.utf8()
    else fail parse.BadDesign { line: none, message: "the design isn't UTF-8" })
}

fn answer(design: Design, outcome: Outcome) -> Text {
  headline = report.headline(outcome.plan?.finish, outcome.is_complete)
  plan = outcome.plan else return headline
  played = referee.replay(design, plan) catch _ { panic("the search's plan breaks a rule") }
  "{headline}\n{report.timeline(design, played)}"
}

fn complain(message: Str) -> u8 { io.report(2, "opening: {system.unquoted_line(message)}") }

fn main() -> u8 {
  options = cli.read<Options>("opening") catch e { return cli.report(e) }
  design = read_design(options.file) catch e {
    return match e {
      io.Error(error) => complain("{error}")
      parse.BadDesign(bad) =>
        complain(if bad.line is some(line) { "line {line}: {bad.message}" } else { bad.message })
    }
  }

  outcome = search.search(Rules.new(design), options.width)
  io.with_stdout(add => add(answer(design, outcome) + report.effort(outcome.tally))) catch e {
    return complain("the output is incomplete: {e.text()}")
  }

  if not outcome.is_complete { 3 } else if outcome.plan is none { 1 } else { 0 }
}
