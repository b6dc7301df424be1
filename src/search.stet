// Finds the fastest plan, by asking again and again whether one meets a deadline.
import ./design { Design, Plan, last_tick }
import ./layer { Tally }
import ./rules { Rules }
import ./sweep { Width }
import ./trial { Trial }
import ./village

const first_width = 4
const widening = 8

// `is_complete` says that no branch was left untried, so there's no faster plan, or with no plan,
// none at all.
pub data Outcome { plan: Plan?, is_complete: Bool, tally: Tally }

// Tries to beat the best plan with ever wider sweeps, until they have room for every state. The
// narrow ones aren't wasted, since the faster the plan that they find, the more the next can rule
// out.
pub fn search(design: Design, should_stop: fn() -> Bool) -> Outcome {
  claim result.is_complete == (last Trial.run returned :ruled_out)

  rules = Rules.new(design)
  var best: Plan? = none, tally = Tally {}, width: Width = first_width
  scout(design, rules, width, edit best, edit tally, should_stop)
  var trial = Trial.new(design, rules, deadline(best), :everything)
  loop {
    verdict = trial.run(width, edit tally, should_stop)
    if verdict is :found(plan) {
      best = tidy(rules, plan)
      scout(design, rules, width, edit best, edit tally, should_stop)
      trial = Trial.new(design, rules, deadline(best), :everything)
    } else if verdict is :trimmed and Width.of(widening * width) is some(wider) {
      width = wider
    } else {
      return Outcome { plan: best, is_complete: verdict is :ruled_out, tally }
    }
  }
}

// Ranks only tell states apart under a tight deadline, so this guesses at ones that can be met. It
// works up from 0 until it has a plan, and then down from the best in growing strides.
fn scout(
  design: Design,
  rules: Rules,
  width: Width,
  edit best: Plan?,
  edit tally: Tally,
  should_stop: fn() -> Bool,
) {
  var low = 0, stride = if best is none { last_tick } else { 1 }
  while low < deadline(best) {
    guess = if best is none {
      min(low + low / 4, last_tick)
    } else {
      max((low + deadline(best)) / 2, deadline(best) - stride)
    }

    var trial = Trial.new(design, rules, guess, :glance)
    match trial.run(width, edit tally, should_stop) {
      :found(plan) => (best, stride) = (tidy(rules, plan), min(2 * stride, last_tick))
      :ruled_out | :trimmed => low = guess + 1
      :stopped => return
    }
  }
}

// A sweep's plan may buy things that make no difference, which would mislead the designer.
fn tidy(rules: Rules, plan: Plan) -> Plan {
  claim result.finish <= plan.finish

  var best = plan, has_changed = true
  while has_changed {
    // Steps on one tick go in the design's order, which may let one of them begin earlier.
    in_order = best.steps.sorted_by(step => (step.at, step.kind))
    has_changed = in_order != best.steps
    if has_changed {
      best = village.schedule(rules, in_order.map(step => step.kind), best.finish)
        else panic("the order within a tick makes no difference")
    }

    for i in reverse 0..best.steps.size {
      kind = best.steps[i].kind
      least = rules.required.get(kind) - rules.start_counts.get(kind)
      if best.steps.count(step => step.kind == kind) == least { continue }

      var order = best.steps.map(step => step.kind)
      order.remove(i)
      best = village.schedule(rules, order, best.finish) else continue
      has_changed = true
    }
  }

  best
}

// Only a plan that's faster than the best so far is of interest.
fn deadline(best: Plan?) -> Int {
  if best is some(plan) { plan.finish - 1 } else { last_tick }
}
