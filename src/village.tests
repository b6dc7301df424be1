import ./design { Design, Goal }
import ./parse
import ./referee
import ./samples { odd_design, overflowing, small_design, with_listed }
import ./snapshots { Snapshots }

test "each purchase is made on the first tick that the referee allows" (
  seed: u64,
  picks: List<u8>,
) {
  sample = each(small_design(seed, most: 3), odd_design(seed, kinds: 4, scale: 2))
  full = each(sample, overflowing(sample, seed))
  no_goal = Goal { stock: full.resources.map(_ => 0), counts: full.kinds.map(_ => 0) }
  design = Design { ..full, goal: no_goal }
  rules = Rules.new(design)
  var order = List<KindId>()
  for pick in picks {
    kind = design.kinds.size - 1 - Int(pick) % 4
    has_room = design.kinds[kind].start + order.count(k => k == kind) < design.kinds[kind].limit
    if has_room and schedule(rules, order + [kind], 500) is not none { order.push(kind) }
  }

  plan = schedule(rules, order, 500) else panic("each step was tried")
  for entry in referee.replay(design, plan).entries {
    expect entry.waited == 0 or not entry.held_up_by.is_empty()
  }
}

test "a long wait at a full store doesn't leak into the next resource" {
  rules = Rules.new(parse.design("""
    resource wood cap 32767  resource stone cap 32767
    building mill start 1 limit 1 yields 32767 wood
    goal 1 stone
    """))
  var village = Village.at_start(rules)
  village.advance_to(rules, 32_767)
  expect village.stock.get(0) == 32_767 and village.stock.get(1) == 0
  expect schedule(rules, [], 32_767) is none
}

test "a deep stock is just what the referee has after each purchase" (seed: u64) {
  design = with_listed(overflowing(odd_design(seed, scale: 2), seed), seed)
  no_goal = Goal { stock: design.resources.map(_ => 0), counts: design.kinds.map(_ => 0) }
  plan = Plan { steps: design.listed, finish: design.listed_until() }
  entries = referee.replay(Design { ..design, goal: no_goal }, plan).entries
  rules = Rules.new(design)
  var village = Village.at_start(rules)
  for i, step in plan.steps {
    expect village.buy(rules, step.kind, step.at) and village.now == step.at
    for r in rules.deep {
      expect village.stock.get(r) + village.surplus.get(r) == entries[i].stock_left[r]
    }
  }
}

test "a job may still be running when the goal is met" {
  rules = Rules.new(parse.design("building a limit 1 time 9 building b limit 1 time 2 goal 1 b"))
  expect schedule(rules, [0, 1], 2)?.finish == 2
}

test "the deadline is the last tick that counts" {
  rules = Rules.new(parse.design("building hut limit 1 time 32767 goal 1 hut"))
  expect schedule(rules, [0], 32_767)?.finish == 32_767
  expect schedule(rules, [0], 32_766) is none
}

test "a village comes back from its snapshot" (seed: u64, picks: List<u8>) {
  sample = small_design(seed, most: 6)
  rules = Rules.new(each(sample, overflowing(sample, seed)))
  var village = Village.at_start(rules), loaded = Village.blank()
  var totals = Totals.at_start(rules), saved = Snapshots.new()
  for pick in picks {
    kind = rules.blueprints.size - 1 - Int(pick) % 4
    if totals.begun.get(kind) == rules.blueprints[kind].limit { continue }
    if village.buy(rules, kind, last_tick) { totals = totals.with_one(rules, kind) }

    saved.push(village.snapshot(rules))
    loaded.load(rules, totals, saved.get(saved.size() - 1))
    expect loaded == village
  }
}
