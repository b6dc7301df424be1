import ./limits { FakeLimits }
import ./parse
import ./referee
import ./samples { mixed_opening, odd_design, overflowing, scarce_design, with_listed }

with Limits = FakeLimits {}

const next_age: [u8] = embed "../designs/next_age.txt"

test "each plan that it gives is legal, and faster than the last" (seed: u64) {
  sample = each(odd_design(seed), scarce_design(seed), overflowing(mixed_opening(seed), seed))
  design = each(sample, with_listed(sample, seed))
  rules = Rules.new(design)
  var annealing = Annealing.new(rules), best: Plan? = none
  for _ in 0..4 {
    plan = annealing.improve(best, Stint { left: 20_000 }) else continue
    _ = referee.replay(design, plan)
    if best is some(earlier) { expect plan.finish < earlier.finish }
    best = plan
  }
}

test "one turn finds the fastest way around a long job, unless it's stopped" {
  set_time_limit(120s)
  rules = Rules.new(
    parse.design(
      next_age.utf8_lossy().replace("mill         limit 1  time 35", "mill limit 1 time 600")
    )
  )
  var stopped = Annealing.new(rules), annealing = Annealing.new(rules)
  Limits.is_time_up.answer_next(true)
  expect stopped.take_turn(none, min_gap) fails Stopped { limit: :time, found: none }
  plan = annealing.take_turn(none, min_gap)
  expect plan?.finish == 1074 and annealing.next_turn() == 2 * min_gap

  // With nothing left to find, it has to wait longer.
  expect annealing.take_turn(plan, 2 * min_gap) is none
  expect annealing.next_turn() > 3 * min_gap
}
