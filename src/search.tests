import random
import ./audit
import ./draft { Draft }
import ./limits { FakeLimits }
import ./model
import ./parse
import ./plain
import ./referee
import ./samples {
  mixed_opening, odd_design, overflowing, played_at_random, random_order, scarce_design, shuffled,
  small_design, small_opening, uncapped, with_listed,
}
import ./stint { Stint }

with Limits = FakeLimits {}

fn plan_for(text: Str) -> Plan? { search(parse.design(text)).plan }

fn expect_finish(design: Design, fastest: Int?) {
  Outcome { plan, ending, .. } = search(design)
  expect ending == :complete
  expect plan?.finish == fastest
  if plan is some(found) { _ = referee.replay(design, found) }
}

test "it's as fast as trying everything on every tick" (seed: u64) {
  design = small_design(seed)
  expect_finish(design, model.fastest_finish(design))
}

test "the plain search agrees with the model" (seed: u64) {
  design = each(small_design(seed), uncapped(small_design(seed), seed))
  expect plain.fastest_finish(design) == model.fastest_finish(design)
}

test "it's as fast as the plain search on a small opening" (seed: u64) {
  design = small_opening(seed)
  expect_finish(design, plain.fastest_finish(design))
}

test "it's as fast as the plain search on an odd design, in any order" (seed: u64) {
  design = odd_design(seed)
  expect_finish(shuffled(design, seed), plain.fastest_finish(design))
}

test "it's as fast as the plain search on a mixed opening, in any order" (seed: u64) {
  design = mixed_opening(seed)
  expect_finish(shuffled(design, seed), plain.fastest_finish(design))
}

test "after listed steps, it's as fast as trying everything on every tick" (seed: u64) {
  design = with_listed(small_design(seed), seed)
  expect_finish(design, model.fastest_finish(design))
}

test "after listed steps, it's as fast as the plain search" (seed: u64) {
  set_time_limit(120s)
  sample = each(small_opening(seed), odd_design(seed), mixed_opening(seed))
  design = with_listed(shuffled(sample, seed), seed)
  expect_finish(design, plain.fastest_finish(design))
}

test "with no cap, it's as fast as trying everything on every tick" (seed: u64) {
  set_time_limit(120s)
  sample = each(uncapped(small_design(seed), seed), overflowing(small_design(seed), seed))
  design = each(sample, with_listed(sample, seed))
  expect_finish(design, model.fastest_finish(design))
}

test "with stocks that outgrow their lanes, it's as fast as the plain search" (seed: u64) {
  set_time_limit(120s)
  sample = shuffled(each(small_opening(seed), odd_design(seed), mixed_opening(seed)), seed)
  design = each(overflowing(sample, seed), with_listed(overflowing(sample, seed), seed))
  expect_finish(design, plain.fastest_finish(design))
}

test "leaving out a cap that's never reached doesn't change the fastest time" (seed: u64) {
  var roomy = each(small_opening(seed), mixed_opening(seed))
  for edit resource in roomy.resources { resource.cap = 30_000 }
  plan = search(roomy).plan else return
  expect referee.replay(roomy, plan).overflow.all(lost => lost == 0)
  expect_finish(shuffled(uncapped(roomy, seed), seed), plan.finish)
}

test "one unit more than a lane holds isn't lost" {
  price = each(16_383, 16_384)
  design = parse.design("""
    resource gold
    building mine start 1 limit 1 yields 1000 gold
    building hall limit 1 time 40
    building keep limit 1 time 9 cost 16384 gold needs 1 hall
    building wall limit 1 time 9 cost {price} gold needs 1 hall
    goal 1 keep, 1 wall
    """)
  expect Rules.new(design).deep.is_empty() == (price == 16_383)
  expect_finish(design, 49)
}

test "a listed step needn't be finished by the goal, or even by the last tick" {
  unlisted = parse.design("""
    resource wood cap 99
    building mill start 1 limit 1 yields 1 wood
    building dam limit 2 time {each(99, 32_767)} cost 2 wood yields 9 wood
    building saw limit 2 time 1 cost 2 wood yields 1 wood
    goal 20 wood
    """)
  design = Design { ..unlisted, listed: referee.play_order(unlisted, [1, 1]) }
  expect_finish(design, 15)
}

test "added steps have none to spare, and each tick's are in order" (seed: u64) {
  design = with_listed(each(odd_design(seed), mixed_opening(seed)), seed)
  plan = search(design).plan else return
  added = plan.steps[design.listed.size..]
  expect added.map(step => (step.at, step.kind)).is_sorted()
  for i in 0..added.size {
    var fewer = added.map(step => step.kind)
    fewer.remove(i)
    expect village.schedule(Rules.new(design), fewer, plan.finish) is none
  }
}

test "a search for any plan finds one if there is one, and doesn't call it fastest" (seed: u64) {
  design = with_listed(each(small_design(seed), scarce_design(seed)), seed)
  outcome = search(design, :any_plan)
  if plain.fastest_finish(design) is none {
    expect outcome.is_complete() and outcome.plan is none
  } else {
    expect outcome.ending == :found_any
    _ = referee.replay(design, outcome.plan else panic("it found one"))
  }
}

test "a search that's cut short only says it's complete if it's right" (seed: u64, layers: u8) {
  design = small_design(seed, kinds: 5, most: 3)
  fastest = search(design).plan?.finish
  hurried = with Limits = FakeLimits { time_checks: Int(layers) } { search(design) }
  if hurried.is_complete() { expect hurried.plan?.finish == fastest }
  if hurried.plan is some(found) {
    _ = referee.replay(design, found)
    expect fastest is some(least) and least <= found.finish
  }
}

// Each stop takes a search of its own, so it tries at most `most_stops` of them.
fn expect_stops_safely(design: Design, most_stops: Size, seed: u64) {
  unhurried = search(design)
  var stops = List.filled_by(Limits.is_time_up.calls.size, i => i), rng = random.new(seed)
  rng.shuffle(edit stops)
  for allowed in stops.first_items(most_stops) {
    hurried = with Limits = FakeLimits { time_checks: allowed } { search(design) }
    if hurried.is_complete() { expect hurried.plan == unhurried.plan }
    if hurried.plan is some(found) { _ = referee.replay(design, found) }
  }
}

test "wherever a search is stopped, it only says it's complete with the usual plan" (seed: u64) {
  set_time_limit(120s)
  expect_stops_safely(each(small_design(seed, kinds: 5, most: 3), small_opening(seed)), 4, seed)
}

test "a search that's stopped while it tidies its last plan doesn't say it's complete" {
  expect_stops_safely(small_opening(16_383), 1000, 0)
}

// A budget of a few kilobytes holds up parts and leads just as megabytes do in a large search.
test "with any memory, a search is the same as usual or says that it ran out" (
  seed: u64,
  scale: u8,
) {
  set_time_limit(120s)
  design = each(small_opening(seed), mixed_opening(seed))
  usual = search(design)
  tight = with Limits = FakeLimits { bytes: 4 * Int(scale) * Int(scale) } { search(design) }
  if tight.is_complete() {
    expect tight.plan == usual.plan and tight.tally == usual.tally
  } else {
    expect tight.stopped_by() == :memory
    if tight.plan is some(found) { _ = referee.replay(design, found) }
  }
}

test "wherever memory runs out, the search stops there and keeps its best plan" {
  design = parse.design("""
    worker builder start 1 limit 1
    building hut  limit 2 time 3 uses builder
    building wall limit 2 time 5 uses builder
    building gate limit 1 time 7 uses builder
    goal 2 hut, 2 wall, 1 gate
    """)
  usual = search(design)
  questions = Limits.memory_left.calls.size
  var best = Int.max_value()
  for allowed in 0..questions {
    cut = with Limits = FakeLimits { memory_checks: allowed } { search(design) }
    expect cut.stopped_by() == :memory
    finish = cut.plan?.finish else Int.max_value()
    expect finish <= best
    best = finish
  }

  expect best == usual.plan?.finish
}

// The first few dozen guesses are too early to leave anything to sweep.
test "a search can be stopped between guesses" {
  hurried = with Limits = FakeLimits { time_checks: 9 } {
    search(parse.design("building hut limit 1 time 20000 goal 1 hut"))
  }

  expect not hurried.is_complete() and hurried.tally.examined == 0
}

fn tidied(rules: Rules, take plan: Plan) -> Plan {
  tidy(rules, edit plan)
  plan
}

test "steps that make no difference are left out" {
  rules = Rules.new(parse.design("""
    building shed limit 1 time 1
    building well limit 1 time 1 needs 1 shed
    building wall limit 1 time 9
    goal 1 wall
    """))
  var wasteful = village.schedule(rules, [2, 0, 1], 9) else panic("it's legal")
  expect tidied(rules, wasteful).steps.map(step => step.kind) == [2]
  Limits.time_checks = 0
  expect tidy(rules, edit wasteful) fails Stopped { limit: :time, .. }
  expect wasteful.steps.size == 3
}

test "tidying can be stopped even if every step is needed" {
  rules =
    Rules.new(parse.design("building a limit 1 time 1 building b limit 1 time 1 goal 1 a 1 b"))
  var unsorted = village.schedule(rules, [1, 0], 1) else panic("it's legal")
  Limits.time_checks = 0
  expect tidy(rules, edit unsorted) fails Stopped { limit: :time, .. }
}

test "a run of steps that are all needed takes one replay" {
  rules = Rules.new(parse.design("""
    resource wood cap 0
    building mill start 1 limit 1 yields 100 wood
    building shed limit 127 time 5 stores 1 wood
    goal 100 wood
    """))
  wasteful = village.schedule(rules, List.filled(103, 1), 6) else panic("it's legal")
  plan = tidied(rules, wasteful)

  // Three sheds go, the next is needed, and a last pass finds that it still is.
  expect plan.steps.size == 100 and Limits.is_time_up.calls.size == 5
}

test "a tidied plan has no step to spare, and each tick's steps are in order" (seed: u64) {
  sample = each(odd_design(seed, kinds: 8, scale: 2), mixed_opening(seed, scale: 2))
  (design, order, deadline) = played_at_random(sample, seed)
  rules = Rules.new(design)
  played = village.schedule(rules, order, deadline) else panic("it was played")
  plan = tidied(rules, played)
  _ = referee.replay(design, plan)
  expect plan.steps.map(step => (step.at, step.kind)).is_sorted()
  for i in 0..plan.steps.size {
    var fewer = plan.steps.map(step => step.kind)
    fewer.remove(i)
    expect village.schedule(rules, fewer, plan.finish) is none
  }
}

test "once it's tidied, a drafted plan passes the audit like a sweep's" (seed: u64) {
  sample =
    each(odd_design(seed, kinds: 8, scale: 2), mixed_opening(seed, scale: 2), scarce_design(seed))
  design = each(sample, with_listed(sample, seed))
  rules = Rules.new(design)
  var rng = random.new(seed), stint = Stint.endless()
  wishes = random_order(design, ~seed)
  plan = Draft.new(rules).complete(wishes, last_tick, edit rng, edit stint) else return
  expect audit.admits(design, tidied(rules, plan))
}

test "a worker is bought only when it pays for itself" {
  camp = """
    resource wood start 10 cap 1000
    worker cutter start 1 limit 2 time 5 cost 10 wood yields 1 wood
    """
  expect plan_for("{camp} goal 20 wood") == Plan { steps: [], finish: 10 }
  expect plan_for("{camp} goal 105 wood")?.finish == 55
}

test "a goal that's already met takes no time" {
  expect plan_for("resource wood start 5 cap 5 goal 5 wood") == Plan { steps: [], finish: 0 }
}

test "two buildings that need each other can't be built" {
  expect plan_for("building a limit 1 time 1 needs 1 b building b limit 1 time 1 uses a goal 1 a")
    is none
}
