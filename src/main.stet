// opening [--order FILE] [--time-limit 5m] [--memory-limit 4000] [FILE]
//
// Reads a design, and prints the fastest way to reach its goal, or how a player's order compares.
import cli
import io
import runtime
import system
import ./audit
import ./budget { Budget }
import ./checks
import ./comparison
import ./counts { KindId }
import ./design { Design }
import ./limits { Limits }
import ./obstacles
import ./parse { BadInput }
import ./referee
import ./report
import ./rulebook
import ./search
import ./tally { Tally }

type Megabytes = Int where it >= 100, "has to be a whole number of megabytes, 100 or more"

// Finds the fastest way to reach the goal of a village-building design.
data Options {
  file: cli.File?,                 // the design (standard input if there's none)
  order: cli.File?,                // time this build order, and show which of its steps lose time
  time_limit: Duration = 1m,       // settle for the best plan so far after about this long
  memory_limit: Megabytes = 2000,  // likewise if the search needs more megabytes than this
}

Options is cli.Cli { file as "FILE", order as "--order FILE" }

data Question { design: Design, order: List<KindId>? = none }

// It has a tally if there was a search.
data Reply { text: Text, exit_code: u8, tally: Tally? = none }

fn read_question(options: Options) -> Question {
  claim if succeeds {
    last parse.design returned given and identical(given, result.design)
  }

  claim if succeeds and options.order is not none {
    last parse.order returned steps and result.order == steps
  }

  design = parse.design(decode(io.reader_or_stdin(options.file?.path()).read_all(), "the design"))
  file = options.order else return Question { design }
  order = parse.order(design, decode(io.read(file.path()), "the text")) catch BadInput(bad) {
    fail BadInput { line: none, message: "in the order, {bad.text()}" }
  }

  Question { design, order }
}

fn decode(bytes: [u8], what: Str) -> Str {
  bytes.utf8() else fail BadInput { line: none, message: "{what} isn't UTF-8" }
}

type RunLimits { start: MonotonicTime, time_limit: Duration, memory_limit: Megabytes }

RunLimits is Limits {
  fn is_time_up(self) -> Bool { Clock.monotonic() - @start >= @time_limit }

  // A limit that's too large to count in bytes is as good as none. If the system doesn't say what's
  // in use, as in a test, each round of the search has the whole limit.
  fn memory_left(self) -> Budget {
    Budget { bytes: @memory_limit.saturating_mul(1_000_000) - (runtime.read(:resident) else 0) }
  }
}

fn answer(question: Question, time_limit: Duration, memory_limit: Megabytes) -> Reply {
  // Unless there's a plain reason for no plan, it passes the question on, and that reply back.
  claim before answer_design(asked) { identical(asked, question.design) and question.order is none }
  claim before answer_order(asked, steps) {
    identical(asked, question.design) and question.order is some(listed) and listed == steps
  }

  claim every answer_design(_) returned reply { result == reply }
  claim every answer_order(_, _) returned reply { result == reply }
  claim answer_design called
    or answer_order called
    or (not obstacles.find(question.design).is_empty()
      and result.exit_code == 1
      and report.says_out_of_reach(result.text)
      and not report.says_fastest(result.text))

  Question { design, order } = question
  reasons = obstacles.find(design)
  if not reasons.is_empty() {
    return Reply { text: report.out_of_reach(reasons), exit_code: 1 }
  }

  with Limits = RunLimits { start: Clock.monotonic(), time_limit, memory_limit } {
    if order is some(steps) { answer_order(design, steps) } else { answer_design(design) }
  }
}

fn answer_design(design: Design) -> Reply {
  claim result.exit_code is 0 | 1 | 3

  // The headline and the exit code agree, and neither says more than the search has shown.
  claim report.says_fastest(result.text) == (result.exit_code == 0)
  claim report.says_out_of_reach(result.text) == (result.exit_code == 1)
  claim if result.exit_code == 0 {
    last search.search returned outcome
      and outcome.is_complete()
      and outcome.plan is some(plan)
      and search.leaves_no_branch(design, outcome)
      and rulebook.is_legal(design, plan)
      and audit.admits(design, plan)
      and report.headline(plan.finish, none).bytes.is_prefix_of(result.text.bytes)
  }

  claim if result.exit_code == 1 {
    last search.search returned outcome
      and outcome.is_complete()
      and outcome.plan is none
      and search.leaves_no_branch(design, outcome)
  }

  claim if result.exit_code == 3 {
    last search.search returned outcome
      and not outcome.is_complete()
      and report.headline(outcome.plan?.finish, outcome.stopped_by()).bytes
        .is_prefix_of(result.text.bytes)
  }

  // A timeline is only printed for the plan that was found, and only if that's legal.
  claim before report.timeline(_, shown) {
    last search.search returned outcome
      and outcome.plan is some(plan)
      and referee.replay(design, plan) == shown
  }

  outcome = search.search(design)
  var text = report.headline(outcome.plan?.finish, outcome.stopped_by())
  if checks.verify(design, outcome) is some(played) {
    text += "\n{report.timeline(design, played)}"
  }

  exit_code: u8 = if not outcome.is_complete() { 3 } else if outcome.plan is none { 1 } else { 0 }
  Reply { text, exit_code, tally: outcome.tally }
}

fn answer_order(design: Design, order: [KindId]) -> Reply {
  // What's compared is the order as it plays, and the headline and the exit code are for that.
  claim before comparison.compare(asked, _) {
    referee.is_play_of(design, asked.listed, order) and comparison.is_same_game(asked, design)
  }

  claim every comparison.compare(asked, _) returned compared {
    report.order_headline(asked, compared).bytes.is_prefix_of(result.text.bytes)
      and result.exit_code == match compared {
        :settled(_, _, _) => 0
        :dead_end(_) => 1
        :uncompared(_, _) | :unsettled(_, _) => 3
      }
  }

  claim comparison.compare called or (result.exit_code == 1 and referee.play_order failed _)

  // A timeline is only printed for the plan that was found, and only if that's legal. So it begins
  // with the listed steps.
  claim before report.timeline(_, shown, _) {
    any comparison.compare(asked, _) returned compared {
      compared.plan() is some(plan) and referee.replay(asked, plan) == shown
    }
  }

  claim before report.losses(_, shown) {
    last comparison.compare returned :settled(_, _, losses) and shown == losses
  }

  listed = referee.play_order(design, order) catch stuck {
    return Reply { text: report.stuck_step(design, order, stuck), exit_code: 1 }
  }

  ordered = Design { ..design, listed }
  var tally = Tally {}
  compared = comparison.compare(ordered, edit tally)
  var text = report.order_headline(ordered, compared)
  if compared.plan() is some(plan) {
    played = checks.replay(ordered, plan)
    text += "\n{report.timeline(ordered, played, added_mark: "+ ")}"
    if compared is :settled(_, _, losses) { text += report.losses(ordered, losses) }
    text += report.dropped_step(ordered, order)
  }

  exit_code: u8 = match compared {
    :settled(_, _, _) => 0
    :dead_end(_) => 1
    :uncompared(_, _) | :unsettled(_, _) => 3
  }

  Reply { text, exit_code, tally }
}

fn complain(message: Str) -> u8 { io.report(2, "opening: {system.unquoted_line(message)}") }

fn main() -> u8 {
  // Unless the output is lost, it prints the answer and nothing else, and exits with its code.
  claim every answer(_, _, _) returned reply {
    if io.with_stdout failed _ {
      result == 2
    } else {
      result == reply.exit_code and io.printed() == reply.text.bytes
    }
  }

  // It answers whenever it can read a design and any order, and for those that it read.
  claim answer called or cli.read failed _ or (read_question failed _ and result == 2)
  claim before answer(asked, _, _) {
    last read_question returned given and identical(given, asked)
  }

  options = cli.read<Options>("opening") catch e { return cli.report(e) }
  question = read_question(options) catch e {
    return match e {
      io.Error(error) => complain("{error}")
      BadInput(bad) => complain(bad.text())
    }
  }

  reply = answer(question, options.time_limit, options.memory_limit)
  io.with_stdout(add => add(reply.text)) catch e {
    return complain("the output is incomplete: {e.text()}")
  }

  if reply.tally is some(work) { io.print_error(report.effort(work)) }

  reply.exit_code
}
