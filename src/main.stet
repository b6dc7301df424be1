// opening [--order FILE] [--time-limit 5m] [--memory-limit 4000] [FILE]
//
// Reads a design, and prints the fastest way to reach its goal, or how a player's order compares.
import cli
import io
import runtime
import system
import ./audit
import ./budget { Budget }
import ./checks
import ./comparison
import ./counts { KindId }
import ./design { Design }
import ./limits { Limits }
import ./obstacles
import ./parse
import ./referee
import ./report
import ./rulebook
import ./search
import ./tally { Tally }

type Megabytes = Int where it >= 100, "has to be a whole number of megabytes, 100 or more"

// Finds the fastest way to reach the goal of a village-building design.
data Options {
  file: cli.File?,                 // the design (standard input if there's none)
  order: cli.File?,                // time this build order, and show which of its steps lose time
  time_limit: Duration = 1m,       // settle for the best plan so far after about this long
  memory_limit: Megabytes = 2000,  // likewise if the search needs more megabytes than this
}

Options is cli.Cli { file as "FILE", order as "--order FILE" }

fn read_design(file: cli.File?) -> Design {
  bytes = io.reader_or_stdin(file?.path()).read_all()
  parse.design(bytes.utf8()
    else fail parse.BadInput { line: none, message: "the design isn't UTF-8" })
}

fn read_order(design: Design, file: cli.File) -> List<KindId> {
  bytes = io.read(file.path())
  parse.order(design, bytes.utf8()
    else fail parse.BadInput { line: none, message: "the text isn't UTF-8" })
}

type RunLimits { start: MonotonicTime, time_limit: Duration, memory_limit: Megabytes }

RunLimits is Limits {
  fn is_time_up(self) -> Bool { Clock.monotonic() - @start >= @time_limit }

  // A limit that's too large to count in bytes is as good as none. If the system doesn't say what's
  // in use, as in a test, each round of the search has the whole limit.
  fn memory_left(self) -> Budget {
    Budget { bytes: @memory_limit.saturating_mul(1_000_000) - (runtime.read(:resident) else 0) }
  }
}

// Returns what to print, the exit code, and how much work the search did, if there was one.
fn answer(design: Design, time_limit: Duration, memory_limit: Megabytes) -> (Text, u8, Tally?) {
  claim result.1 is 0 | 1 | 3

  // The headline and the exit code agree, and neither says more than the search has shown.
  claim report.says_fastest(result.0) == (result.1 == 0)
  claim report.says_out_of_reach(result.0) == (result.1 == 1)
  claim if result.1 == 0 {
    last search.search returned outcome
      and outcome.is_complete()
      and outcome.plan is some(plan)
      and search.leaves_no_branch(design, outcome)
      and rulebook.is_legal(design, plan)
      and audit.admits(design, plan)
      and report.headline(plan.finish, none).bytes.is_prefix_of(result.0.bytes)
  }

  claim if result.1 == 1 and obstacles.find(design).is_empty() {
    last search.search returned outcome
      and outcome.is_complete()
      and outcome.plan is none
      and search.leaves_no_branch(design, outcome)
  }

  claim if result.1 == 3 {
    last search.search returned outcome
      and not outcome.is_complete()
      and report.headline(outcome.plan?.finish, outcome.stopped_by()).bytes
        .is_prefix_of(result.0.bytes)
  }

  // A timeline is only printed for the plan that was found, and only if that's legal.
  claim before report.timeline(_, shown) {
    last search.search returned outcome
      and outcome.plan is some(plan)
      and referee.replay(design, plan) == shown
  }

  reasons = obstacles.find(design)
  if not reasons.is_empty() { return (report.out_of_reach(reasons), 1, none) }

  start = Clock.monotonic()
  outcome = with Limits = RunLimits { start, time_limit, memory_limit } { search.search(design) }
  var text = report.headline(outcome.plan?.finish, outcome.stopped_by())
  if checks.verify(design, outcome) is some(played) {
    text += "\n{report.timeline(design, played)}"
  }

  exit_code: u8 = if not outcome.is_complete() { 3 } else if outcome.plan is none { 1 } else { 0 }
  (text, exit_code, outcome.tally)
}

// Like `answer`, for a player's order.
fn answer_order(
  design: Design,
  order: [KindId],
  time_limit: Duration,
  memory_limit: Megabytes,
) -> (Text, u8, Tally?) {
  // What's compared is the order as it plays, and the headline and the exit code are for that.
  claim before comparison.compare(asked, _) {
    referee.is_play_of(design, asked.listed, order) and comparison.is_same_game(asked, design)
  }

  claim every comparison.compare(asked, _) returned compared {
    report.order_headline(asked, compared).bytes.is_prefix_of(result.0.bytes)
      and result.1 == match compared {
        :settled(_, _, _) => 0
        :dead_end(_) => 1
        :uncompared(_, _) | :unsettled(_, _) => 3
      }
  }

  claim comparison.compare called
    or (result.1 == 1 and (not obstacles.find(design).is_empty() or referee.play_order failed _))

  // A timeline is only printed for the plan that was found, and only if that's legal. So it begins
  // with the listed steps.
  claim before report.timeline(_, shown, _) {
    any comparison.compare(asked, _) returned compared {
      compared.plan() is some(plan) and referee.replay(asked, plan) == shown
    }
  }

  claim before report.losses(_, shown) {
    last comparison.compare returned :settled(_, _, losses) and shown == losses
  }

  reasons = obstacles.find(design)
  if not reasons.is_empty() { return (report.out_of_reach(reasons), 1, none) }

  start = Clock.monotonic()
  listed = referee.play_order(design, order) catch stuck {
    return (report.stuck_step(design, order, stuck), 1, none)
  }

  ordered = Design { ..design, listed }
  var tally = Tally {}
  compared = with Limits = RunLimits { start, time_limit, memory_limit } {
    comparison.compare(ordered, edit tally)
  }

  var text = report.order_headline(ordered, compared)
  if compared.plan() is some(plan) {
    played = checks.replay(ordered, plan)
    text += "\n{report.timeline(ordered, played, added_mark: "+ ")}"
    if compared is :settled(_, _, losses) { text += report.losses(ordered, losses) }
    text += report.dropped_step(ordered, order)
  }

  exit_code: u8 = match compared {
    :settled(_, _, _) => 0
    :dead_end(_) => 1
    :uncompared(_, _) | :unsettled(_, _) => 3
  }

  (text, exit_code, tally)
}

fn complain(message: Str) -> u8 { io.report(2, "opening: {system.unquoted_line(message)}") }

spec fn delivers(text: Str, code: u8, exit_code: u8) -> Bool {
  if io.with_stdout failed _ {
    exit_code == 2
  } else {
    exit_code == code and io.printed() == text.bytes
  }
}

fn main() -> u8 {
  // Unless the output is lost, it prints the answer and nothing else, and exits with its code.
  claim every answer(_, _, _) returned reply { delivers(reply.0, reply.1, result) }
  claim every answer_order(_, _, _, _) returned reply { delivers(reply.0, reply.1, result) }

  // It answers whenever it can read a design and any order, and for those that it read.
  claim answer called
    or answer_order called
    or cli.read failed _
    or ((read_design failed _ or read_order failed _) and result == 2)
  claim before answer_order(asked, steps, _, _) {
    last read_design returned given
      and identical(given, asked)
      and last read_order returned listed
      and listed == steps
  }

  claim before answer(asked, _, _) { last read_design returned given and identical(given, asked) }

  options = cli.read<Options>("opening") catch e { return cli.report(e) }
  design = read_design(options.file) catch e {
    return match e {
      io.Error(error) => complain("{error}")
      parse.BadInput(bad) => complain(bad.text())
    }
  }

  (text, exit_code, tally) = if options.order is some(file) {
    order = read_order(design, file) catch e {
      return match e {
        io.Error(error) => complain("{error}")
        parse.BadInput(bad) => complain("in the order, {bad.text()}")
      }
    }

    answer_order(design, order, options.time_limit, options.memory_limit)
  } else {
    answer(design, options.time_limit, options.memory_limit)
  }

  io.with_stdout(add => add(text)) catch e {
    return complain("the output is incomplete: {e.text()}")
  }

  if tally is some(work) { io.print_error(report.effort(work)) }

  exit_code
}
