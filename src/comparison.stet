// Compares a player's order with the fastest plan, and finds the steps that lose time.
//
// Each listed step can only make the best time later. So where two parts of the order have the same
// best time, no step between them loses any, and the rest can be found by bisection.
import ./checks
import ./design { Design, Plan, Tick }
import ./limits { Limit, Stopped }
import ./rulebook
import ./search { Aim, Outcome }
import ./tally { Tally }

// The best times for the order without a step and with it. Steps are numbered from 1.
pub data Loss { step: Size, before: Tick, after: Tick }

pub type Comparison =
  | settled(Plan, fastest: Tick, losses: List<Loss>)
  | uncompared(Plan, Limit)  // Only the order's own time is settled.
  | unsettled(Plan?, Limit)
  | dead_end(step: Size)  // the first that leaves no way to the goal, or 0 if there never was one

pub fn Comparison.plan(self) -> Plan? {
  match self {
    :settled(plan, _, _) | :uncompared(plan, _) => plan
    :unsettled(plan, _) => plan
    :dead_end(_) => none
  }
}

// The best time for the order up to a step.
type Best { step: Size, time: Tick }

// They can only differ in their listed steps.
pub spec fn is_same_game(a: Design, b: Design) -> Bool {
  a.resources == b.resources and a.kinds == b.kinds and a.goal == b.goal
}

spec fn is_up_to(part: Design, design: Design, step: Int) -> Bool {
  is_same_game(part, design)
    and part.listed.size == step
    and part.listed.is_prefix_of(design.listed)
}

// A search found a legal plan with this time for the order up to a step, and left no branch that
// could beat it. With no time, it left no branch at all.
spec fn is_best(design: Design, step: Int, time: Int?) -> Bool {
  any checked_search(part, _, _) returned outcome {
    is_up_to(part, design, step)
      and outcome.is_complete()
      and outcome.plan?.finish == time
      and search.leaves_no_branch(part, outcome)
      and if outcome.plan is some(plan) { rulebook.is_legal(part, plan) }
  }
}

spec fn has_a_plan(design: Design, step: Int) -> Bool {
  any checked_search(part, _, _) returned outcome {
    is_up_to(part, design, step) and outcome.plan is some(plan) and rulebook.is_legal(part, plan)
  }
}

// They're in step order, after `low` and up to `high`, and add up to the gap between those.
spec fn fill_gap(losses: [Loss], low: Int, high: Int, gap: Int) -> Bool {
  losses.sum(loss => loss.after - loss.before) == gap and every i, loss in losses {
    loss.before < loss.after
      and low < loss.step <= high
      and (i == 0 or losses[i - 1].step < loss.step)
  }
}

// The plans that it returns begin with all of the design's listed steps.
pub fn compare(design: Design, edit tally: Tally) -> Comparison {
  claim if result is :settled(plan, _, _) | :uncompared(plan, _) {
    is_best(design, design.listed.size, plan.finish)
  }

  claim if result is :settled(plan, fastest, losses) {
    is_best(design, 0, fastest)
      and fill_gap(losses, 0, design.listed.size, plan.finish - fastest)
      and every loss in losses {
        is_best(design, loss.step - 1, loss.before) and is_best(design, loss.step, loss.after)
      }
  }

  claim if result is :dead_end(step) {
    is_best(design, step, none) and (step == 0 or has_a_plan(design, step - 1))
  }

  own = checked_search(design, :fastest, edit tally)
  if own.stopped_by() is some(limit) { return :unsettled(own.plan, limit) }
  plan = own.plan else {
    step = first_dead_end(design, edit tally) catch stop { return :unsettled(none, stop.limit) }

    return :dead_end(step)
  }

  if design.listed.is_empty() { return :settled(plan, plan.finish, []) }
  {
    fastest = best_up_to(design, 0, edit tally)
    whole = Best { step: design.listed.size, time: plan.finish }
    losses = losses_between(design, fastest, whole, edit tally)
    :settled(plan, fastest.time, losses)
  } catch stop {
    :uncompared(plan, stop.limit)
  }
}

fn losses_between(design: Design, low: Best, high: Best, edit tally: Tally) -> List<Loss> {
  claim if succeeds { fill_gap(result, low.step, high.step, high.time - low.time) }
  claim if succeeds {
    every loss in result {
      ((loss.step - 1 == low.step and loss.before == low.time)
          or is_best(design, loss.step - 1, loss.before))
        and ((loss.step == high.step and loss.after == high.time)
          or is_best(design, loss.step, loss.after))
    }
  }

  if high.time < low.time { panic("a listed step can't save time") }
  if high.time == low.time { return [] }
  if high.step == low.step + 1 {
    return [Loss { step: high.step, before: low.time, after: high.time }]
  }

  middle = best_up_to(design, (low.step + high.step) / 2, edit tally)
  losses_between(design, low, middle, edit tally) + losses_between(design, middle, high, edit tally)
}

// The whole order has to have a plan.
fn best_up_to(design: Design, step: Size, edit tally: Tally) -> Best {
  claim if succeeds { result.step == step and is_best(design, step, result.time) }

  limits.check_time()
  outcome = checked_search(design.up_to(step), :fastest, edit tally)
  if outcome.stopped_by() is some(limit) { fail Stopped { limit } }
  Best { step, time: outcome.plan?.finish else panic("the whole order's plan is one") }
}

// The whole order has to have no plan. Any plan clears the steps that it begins with, however slow.
fn first_dead_end(design: Design, edit tally: Tally) -> Size {
  var first_suspect: Size = 0, dead_end = design.listed.size
  while first_suspect < dead_end {
    limits.check_time()
    step = (first_suspect + dead_end) / 2
    outcome = checked_search(design.up_to(step), :any_plan, edit tally)
    if outcome.plan is not none {
      first_suspect = step + 1
    } else if outcome.stopped_by() is some(limit) {
      fail Stopped { limit }
    } else {
      dead_end = step
    }
  }

  dead_end
}

// An answer rests on these plans, so they get the checks that a printed one does.
fn checked_search(design: Design, aim: Aim, edit tally: Tally) -> Outcome {
  claim if result.plan is some(plan) { rulebook.is_legal(design, plan) }
  claim if result.is_complete() { search.leaves_no_branch(design, result) }

  outcome = search.search(design, aim)
  tally.add(outcome.tally)
  _ = checks.verify(design, outcome)
  outcome
}
