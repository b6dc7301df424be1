import ./limits { FakeLimits, Limits }
import ./model
import ./parse
import ./plain
import ./referee
import ./samples {
  mixed_opening, odd_design, one_builder, scarce_design, small_design, small_opening, with_listed,
}

with Limits = FakeLimits {}

fn unhurried(design: Design) -> Comparison {
  var tally = Tally {}
  compare(design, edit tally)
}

// `times` has the best time for the order up to each step, from 0.
fn expect_times(design: Design, times: [Int?]) {
  if times.find(none) is some(step) {
    expect unhurried(design) == :dead_end(step)
    return
  }

  known = times.filter_map(time => time)
  losses = List.filled_by(design.listed.size, i => Loss {
    step: i + 1,
    before: known[i],
    after: known[i + 1],
  })

  :settled(plan, fastest, found) = unhurried(design) else panic("nothing stopped it")
  expect plan.steps.starts_with(design.listed) and plan.finish == known.last()
  expect fastest == known[0] and found == losses.filter(loss => loss.before != loss.after)
}

fn parts_of(design: Design) -> List<Design> {
  List.filled_by(design.listed.size + 1, step => {
    Design { ..design, listed: design.listed.first_items(step) }
  })
}

test "each step loses what the model says" (seed: u64) {
  set_time_limit(120s)
  design = with_listed(small_design(seed), seed)
  expect_times(design, parts_of(design).map(part => model.fastest_finish(part)))
}

test "each step of a longer order loses what the plain search says" (seed: u64) {
  set_time_limit(120s)
  design = with_listed(each(small_opening(seed), odd_design(seed)), seed)
  expect_times(design, parts_of(design).map(part => plain.fastest_finish(part)))
}

// What a run that was cut short says has to agree with the usual answer.
fn expect_agrees(design: Design, cut: Comparison, limit: Limit) {
  usual = unhurried(design)
  match cut {
    :settled(_, _, _) | :dead_end(_) => expect cut == usual
    :uncompared(plan, named) =>
      expect named == limit and usual is :settled(best, _, _) and plan == best
    :unsettled(plan, named) => {
      expect named == limit
      if plan is some(found) { _ = referee.replay(design, found) }
    }
  }
}

test "wherever time runs out, it says no more than it has settled" (seed: u64, stop: u16) {
  set_time_limit(120s)
  design = with_listed(each(odd_design(seed), small_opening(seed)), seed)
  var tally = Tally {}
  _ = compare(design, edit tally)
  questions = Limits.is_time_up.calls.size
  hurried = with Limits = FakeLimits { time_checks: Int(stop) % (questions + 1) } {
    compare(design, edit tally)
  }

  expect_agrees(design, hurried, :time)
}

test "with any memory, it says no more than it has settled" (seed: u64, scale: u8) {
  set_time_limit(120s)
  design = with_listed(mixed_opening(seed), seed)
  var tally = Tally {}
  tight = with Limits = FakeLimits { bytes: Int(scale) * Int(scale) } {
    compare(design, edit tally)
  }

  expect_agrees(design, tight, :memory)
}

// Settling the fastest order for the 25 buildings would take gigabytes.
test "a dead end is found without settling how fast the steps before it are" {
  unlisted = one_builder(List.filled_by(25, k => 10 + k), """
    5 stone
    resource stone start 5 cap 5
    building wall limit 1 time 1 cost 1 stone
    """)
  listed = referee.play_order(unlisted, parse.order(unlisted, "k0, wall, k1"))
  expect unhurried(Design { ..unlisted, listed }) == :dead_end(2)
}

// Twenty more things for the goal that nothing else depends on, with far too many orders to sweep.
fn side_work() -> Text {
  """
    {List.filled_by(20, k => "1 side{k}").join(" ")}
    resource clay
    building pit start 1 limit 1 yields 1 clay
    {List.filled_by(20, k => "building side{k} limit 1 time {9 + k} uses pit yields 1 clay").join(" ")}
    """
}

test "a dead end is soon put down to its step, however much else there is to do" (seed: u64) {
  set_time_limit(120s)
  small = with_listed(scarce_design(seed), seed)
  if plain.fastest_finish(small) is not none { return }
  step = parts_of(small).partition_point(part => plain.fastest_finish(part) is not none)

  large = Design { ..scarce_design(seed, side_work()), listed: small.listed }
  var tally = Tally {}
  with Limits = FakeLimits { time_checks: 200, bytes: 5_000_000 } {
    expect compare(large, edit tally) == :dead_end(step)
  }
}
