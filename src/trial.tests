import ./design { last_tick }
import ./limits { FakeLimits }
import ./model
import ./parse
import ./plain
import ./referee
import ./samples {
  mixed_opening, odd_design, one_builder, overflowing, scaled, shuffled, small_design,
  small_opening, with_listed,
}

with Limits = FakeLimits {}

fn verdict(design: Design, deadline: Int, width: Width) -> Verdict {
  rules = Rules.new(design)
  var trial = Trial.new(design, rules, deadline, :everything), tally = Tally {}
  outcome = trial.run(width, edit tally) else panic("nothing paused it")
  expect trial.has_ruled_out_deadline() == (outcome == :ruled_out)
  outcome
}

// The bounds are at their tightest when the deadline is the fastest time itself.
fn expect_fastest(design: Design, fastest: Int) {
  expect verdict(design, fastest, 1_000_000) is :found(plan) and plan.finish == fastest
  expect verdict(design, fastest - 1, 1_000_000) == :ruled_out
}

test "the fastest time isn't ruled out in a small design" (seed: u64) {
  design = small_design(seed)
  expect_fastest(design, model.fastest_finish(design) else return)
}

test "the fastest time isn't ruled out in a small opening" (seed: u64) {
  design = small_opening(seed)
  expect_fastest(design, plain.fastest_finish(design) else return)
}

test "the fastest time isn't ruled out in an odd design, however large its amounts" (seed: u64) {
  design = odd_design(seed)
  fastest = plain.fastest_finish(design) else return
  expect_fastest(shuffled(design, seed), fastest)
  expect_fastest(scaled(design, 367), fastest)
}

test "the fastest time isn't ruled out in a mixed opening" (seed: u64) {
  design = mixed_opening(seed)
  expect_fastest(shuffled(design, seed), plain.fastest_finish(design) else return)
}

test "the fastest time isn't ruled out after listed steps" (seed: u64) {
  set_time_limit(120s)
  sample = each(scaled(small_opening(seed), 797), odd_design(seed), mixed_opening(seed))
  design = with_listed(sample, seed)
  expect_fastest(design, plain.fastest_finish(design) else return)
}

test "the fastest time isn't ruled out with amounts that fill a lane" (seed: u64) {
  design = scaled(small_opening(seed), 797)
  expect_fastest(design, plain.fastest_finish(design) else return)
}

test "the fastest time isn't ruled out with stocks that outgrow a lane" (seed: u64) {
  set_time_limit(120s)
  design = overflowing(each(small_opening(seed), odd_design(seed), mixed_opening(seed)), seed)
  expect_fastest(design, plain.fastest_finish(design) else return)
}

test "the fastest time isn't ruled out with more purchases than there are checkpoints" {
  huts = each(15, 17, 40, 127)
  design = parse.design("""
    resource wood start 2 cap 50
    building mill start 1 limit 3 time 9 cost 11 wood yields 1 wood
    worker builder start 1 limit 1
    building hut limit 127 time 2 cost 5 wood uses builder
    goal {huts} hut, 7 wood
    """)
  expect_fastest(design, plain.fastest_finish(design) else panic("it can be met"))
}

test "a listed gatherer that's finished too late doesn't count against its rivals" {
  unlisted = parse.design("""
    resource wood cap 99  resource gold start 20 cap 99
    building hall start 2 limit 2 yields 1 gold
    building grove limit 2 time 20 cost 20 gold uses hall yields 1 wood
    building saw limit 1 time 1 uses hall yields 1 wood
    goal 9 wood
    """)
  expect_fastest(Design { ..unlisted, listed: referee.play_order(unlisted, [1, 1]) }, 25)
}

test "a narrow sweep only rules out a deadline that can't be met" (
  seed: u64,
  width: u8,
  spare: u8,
) {
  design = small_design(seed, kinds: 5, most: 3)
  fastest = plain.fastest_finish(design)
  deadline = each(last_tick, (fastest else 0) + Int(spare) % 4)
  match verdict(design, deadline, 1 + Int(width) % 8) {
    :found(plan) => expect referee.replay(design, plan).entries.last()?.at == plan.finish
      and plan.finish <= deadline
    :ruled_out => expect fastest is none
    :trimmed => {}
  }
}

// Spending early makes room for more income, which a pinned purchase would lose.
test "pinning loses no plan to a full stock" {
  design = parse.design("""
    resource wood cap {each(10_000, 32_767)}
    building mill start 1 limit 1 yields 10000 wood
    building hut limit 5 time 1 cost 10000 wood
    goal 5 hut, 10000 wood
    """)
  expect_fastest(design, 6)
}

test "a plan that only works with its purchases pinned isn't taken" {
  design = parse.design("""
    worker builder start 1 limit 1
    building wall limit 1 time 5 uses builder
    building gate limit 1 time 5 uses builder
    goal 1 wall, 1 gate
    """)
  expect_fastest(design, 10)
}

test "a glance doesn't rule out its deadline" {
  design = parse.design("building hut limit 1 time 5 goal 1 hut")
  rules = Rules.new(design)
  var trial = Trial.new(design, rules, 4, :glance), tally = Tally {}
  expect trial.run(1000, edit tally) == :ruled_out and not trial.has_ruled_out_deadline()
}

test "a plan isn't lost if another sweep runs out of memory in the same round" {
  var kept = 0
  for seed in 0..20 {
    design = mixed_opening(u64(seed))
    rules = Rules.new(design)
    for share in 1..40 {
      var trial = Trial.new(design, rules, 200, :everything), tally = Tally {}
      (Limits.memory_checks, Limits.bytes) = (1, 4000 * share)
      _ = trial.run(4, edit tally) catch stop {
        expect stop.limit == :memory
        _ = referee.replay(design, stop.found else continue)
        kept += 1
      }
    }
  }

  expect kept > 0
}

test "a trial that's stopped or trimmed loses nothing when it's run again" (seed: u64, rounds: u8) {
  design = small_opening(seed)
  rules = Rules.new(design)
  fastest = plain.fastest_finish(design) else return
  var trial = Trial.new(design, rules, fastest, :everything)
  var tally = Tally {}
  with Limits = FakeLimits { time_checks: Int(rounds) % 3 } {
    has_found = (trial.run(1, edit tally) is :found(_)) catch _ { false }
    if has_found { return }
  }

  expect trial.run(1_000_000, edit tally) is :found(_)
}

// The middle layers take more than a stint each.
test "a trial can be stopped within a layer, and doesn't take that layer for a whole one" {
  set_time_limit(120s)
  design = one_builder(List.filled(17, 10))
  rules = Rules.new(design)
  var usual = Trial.new(design, rules, 169, :everything), usual_tally = Tally {}
  expect usual.run(1_000_000, edit usual_tally) == :ruled_out

  var hurried = Trial.new(design, rules, 169, :everything), tally = Tally {}, has_paused = false
  loop {
    Limits.time_checks = 1
    outcome = hurried.run(1_000_000, edit tally) catch stop {
      expect stop == Stopped { limit: :time }
      has_paused |= hurried.leads.any(lead => lead.sweep?.is_paused() else false)
      continue
    }

    expect outcome == :ruled_out
    break
  }

  expect has_paused and tally == usual_tally
}

test "a trial that pauses after every round does just the same work" (seed: u64, width: u8) {
  design = mixed_opening(seed, scale: 2)
  rules = Rules.new(design)
  (deadline, narrow) = (each(30, 60), 1 + Int(width) % 8)
  var usual = Trial.new(design, rules, deadline, :everything), usual_tally = Tally {}
  expected = usual.run(narrow, edit usual_tally)

  var paused = Trial.new(design, rules, deadline, :everything), tally = Tally {}
  var outcome: Verdict? = none
  while outcome is none and tally.effort <= usual_tally.effort {
    outcome = paused.run(narrow, edit tally, pause_at: tally.effort + 1)
  }

  expect outcome == expected and tally == usual_tally
}
