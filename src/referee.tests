import random
import ./design { Goal }
import ./model
import ./parse
import ./samples { odd_design, overflowing, random_order, uncapped }

const camp = """
  resource wood    start 10  cap 20
  building hall    start 1  limit 1  houses 3
  worker cutter    start 1  limit 4  time 3  cost 4 wood  uses hall  yields 2 wood
  building shed    limit 1  time 5  stores 20 wood  houses 1
  building tower   limit 1  time 2  cost 30 wood  needs 1 shed
  worker guard     limit 1  time 1  uses tower
  goal 2 cutter
  """
const wood = 0
const hall = 0
const cutter = 1
const shed = 2
const tower = 3
const guard = 4

fn played(steps: [(Int, Int)], finish: Int) -> Timeline {
  replay(parse.design(camp), Plan { steps: steps.map(((kind, at)) => Step { kind, at }), finish })
}

test "a legal plan gets its waits, its stocks and its overflow" {
  timeline = played([(cutter, 0), (cutter, 3), (shed, 3), (cutter, 8), (tower, 11)], 11)
  expect timeline.entries.map(entry => entry.waited) == [0, 3, 0, 5, 3, 0]
  expect timeline.entries.map(entry => entry.stock_left[wood]) == [6, 8, 8, 16, 4, 4]
  expect timeline.entries.map(entry => entry.held_up_by)
    == [[], [:busy(hall)], [], [:housing], [:resource(wood)], []]
  expect timeline.overflow == [12]
}

test "a plan can't spend what it doesn't have" {
  expect played([(shed, 0), (tower, 9)], 20) fails Foul.too_early(1, [:resource(wood)])
  expect played([(tower, 99)], 200) fails Foul.too_early(0, [:resource(wood), :unfinished(shed)])
}

test "a plan can't use what's unfinished or busy" {
  expect played([(shed, 0), (tower, 10), (guard, 11)], 20) fails Foul.too_early(2, [
    :unfinished(tower),
  ])
  expect played([(cutter, 0), (cutter, 2)], 20) fails Foul.too_early(1, [:busy(hall)])
}

test "a worker in training takes up housing" {
  expect played([(cutter, 0), (cutter, 3), (cutter, 5)], 20) fails Foul.too_early(2, [
    :housing,
    :busy(hall),
  ])
}

test "a plan has to keep to the limits, go forward in time and meet the goal" {
  expect played([(shed, 0), (shed, 0)], 20) fails Foul.over_limit(1)
  expect played([(shed, 1), (cutter, 0)], 20) fails Foul.out_of_order(1)
  expect played([(cutter, 0)], 2) fails Foul.too_early(1, [:unfinished(cutter)])
  expect played([(cutter, 0)], 3).entries[1].held_up_by == [:unfinished(cutter)]
}

test "a plan has to begin with the listed steps, on their ticks" {
  (first, second) = (Step { kind: shed, at: 0 }, Step { kind: cutter, at: 0 })
  design = Design { ..parse.design(camp), listed: [first, second] }
  _ = replay(design, Plan { steps: [first, second], finish: 9 })
  wrong: List<List<Step>> = [[second], [second, first], [first, Step { ..second, at: 1 }]]
  for steps in wrong {
    expect replay(design, Plan { steps, finish: 9 }) fails Foul.not_as_listed
  }
}

// The referee is proved to follow the rulebook, so this tries the rulebook against another account.
test "it allows the same purchases as the model, and leaves the same stocks" (seed: u64) {
  full = each(odd_design(seed), overflowing(odd_design(seed), seed))
  design = Design {
    ..full,
    goal: Goal { stock: full.resources.map(_ => 0), counts: full.kinds.map(_ => 0) },
  }

  var rng = random.new(seed), position = model.at_start(design), steps = List<Step>(), now = 0
  for _ in 0..40 {
    if rng.chance(0.5) { (position, now) = (model.ticked(design, position), now + 1) }
    step = Step { kind: rng.below(design.kinds.size), at: now }
    plan = Plan { steps: steps + [step], finish: now }
    if model.bought(design, position, step.kind) is some(next) {
      expect replay(design, plan).entries.last()?.stock_left == next.stock
      (position, steps) = (next, plan.steps)
    } else {
      expect replay(design, plan) fails Foul.too_early(_, _) | Foul.over_limit(_)
    }
  }
}

test "an order is played as the model plays it" (seed: u64) {
  design = each(odd_design(seed), uncapped(odd_design(seed), seed))
  order = random_order(design, seed)
  (steps, is_stuck) = model.played(design, order)
  if is_stuck {
    expect play_order(design, order) fails Stuck { made: steps, .. }
  } else {
    expect play_order(design, order) == steps
  }
}

fn ticks_of(text: Str, order: Str) -> List<Int> {
  design = parse.design(text)
  play_order(design, parse.order(design, order)).map(step => step.at)
}

test "a step is dropped if the goal is met first, even on its own tick" {
  farm = """
    resource food cap 20
    building mill start 1 limit 1 yields 1 food
    building hut limit 1 time 1 cost 9 food
    building barn limit 1 time 1 cost 10 food
    building keep limit 1 time 1 cost 99 food
    building flag limit 1 time 1
    """
  expect ticks_of("{farm} goal 10 food", "hut, flag") == [9, 9]
  expect ticks_of("{farm} goal 10 food", "flag, {each("barn", "keep")}, hut") == [0]
  expect ticks_of("{farm} goal 1 mill", "flag").is_empty()
}

test "a step can be made on the last tick, and is stuck if it's still waiting then" {
  slow = """
    resource wood cap 32767
    building mill start 1 limit 1 yields 1 wood
    building wall limit 1 time 32767 cost 32767 wood
    building gate limit 1 time 1 cost 1 wood needs 1 wall
    goal 1 gate
    """
  expect ticks_of(slow, "wall") == [32_767]
  expect ticks_of(slow, "wall, gate") fails Stuck {
    made: [Step { kind: 1, at: 32_767 }],
    held_up_by: [:resource(0), :unfinished(1)],
  }
}

test "a stuck step's storage is blamed even if it only stood full on the last tick" {
  expect ticks_of(
    """
      resource wood cap 32766
      building mill limit 1 time 1 yields 1 wood
      building wall limit 1 time 1 cost 32767 wood
      goal 1 wall
      """,
    "mill, wall",
  ) fails Stuck { made: [Step { kind: 0, at: 0 }], held_up_by: [:storage(0), :resource(0)] }
}
