// What follows from the rulebook about when a plan makes its purchases. None of this is ever run.
import ./counts { Count }
import ./design { Design, Plan, Step }
import ./rulebook { are_legal, can_buy, finished, fits, homes, is_legal, ready_at, storage }
import ./word { Amount }

// A tick after the last.
pub const not_bought = 32_768

// A legal plan that meets the deadline, and adds no step that isn't finished by then.
pub spec fn meets(design: Design, plan: Plan, deadline: Int) -> Bool {
  opaque

  rulebook.starts_with_room(design)
    and is_legal(design, plan)
    and plan.finish <= deadline < not_bought
    and every i, step in plan.steps { i < design.listed.size or ready_at(design, step) <= deadline }
}

// When one of a kind is bought, after `n` others.
pub spec fn nth(steps: [Step], id: Int, n: Int) -> Int {
  claim 0 <= result <= not_bought

  last = steps.last() else return not_bought
  before = steps[..steps.size - 1]
  if last.kind == id and before.count(step => step.kind == id) == n {
    last.at
  } else {
    nth(before, id, n)
  }
}

pub spec fn bought(steps: [Step], id: Int, tick: Int) -> Int {
  steps.count(step => step.kind == id and step.at <= tick)
}

pub proof fn legal_before_last(design: Design, steps: [Step]) {
  require are_legal(design, steps), steps.size > 0

  spec before = steps[..steps.size - 1]
  spec last = steps[steps.size - 1]
  claim are_legal(design, before) and can_buy(design, before, last.at, last.kind)
  claim every step in before { step.at <= last.at }

  if before.size > 0 { legal_before_last(design, before) }
}

proof fn nth_counts(design: Design, steps: [Step], id: Int, n: Int, tick: Int) {
  require are_legal(design, steps), n >= 0
  claim (nth(steps, id, n) < not_bought) == (n < steps.count(step => step.kind == id))
  claim (nth(steps, id, n) <= min(tick, not_bought - 1)) == (n < bought(steps, id, tick))

  last = steps.last() else return
  spec before = steps[..steps.size - 1]
  legal_before_last(design, steps)
  nth_counts(design, before, id, n, tick)
  prove bought(before, id, tick) <= before.count(step => step.kind == id)
  prove if last.at <= tick {
    bought(before, id, tick) == before.count(step => step.kind == id)
  }
}

pub proof fn nth_rises(design: Design, plan: Plan, deadline: Int, id: Int, m: Int, n: Int) {
  require meets(design, plan, deadline), 0 <= m <= n
  claim nth(plan.steps, id, m) <= nth(plan.steps, id, n)

  nth_counts(design, plan.steps, id, m, nth(plan.steps, id, n))
  nth_counts(design, plan.steps, id, n, nth(plan.steps, id, n))
}

pub proof fn bought_by(design: Design, plan: Plan, deadline: Int, id: Int, n: Int, tick: Int) {
  require meets(design, plan, deadline), n >= 0
  claim (nth(plan.steps, id, n) <= min(tick, not_bought - 1)) == (n < bought(plan.steps, id, tick))
  claim (nth(plan.steps, id, n) < not_bought) == (n < plan.steps.count(step => step.kind == id))

  nth_counts(design, plan.steps, id, n, tick)
}

pub proof fn finished_is_bought(design: Design, steps: [Step], id: Int, tick: Int) {
  require 0 <= id < design.kinds.size
  claim finished(design, steps, tick, id)
    == design.kinds[id].start + bought(steps, id, tick - design.kinds[id].time)
}

// Whether `count` of a kind are finished depends on just one purchase.
pub proof fn finished_by(
  design: Design,
  plan: Plan,
  deadline: Int,
  id: Int,
  count: Int,
  tick: Int,
) {
  require meets(design, plan, deadline), 0 <= id < design.kinds.size

  spec kind = design.kinds[id]
  spec at = nth(plan.steps, id, count - kind.start - 1)
  claim (finished(design, plan.steps, tick, id) >= count)
    == (count <= kind.start or (at < not_bought and at + kind.time <= tick))

  if count > kind.start {
    bought_by(design, plan, deadline, id, count - kind.start - 1, tick - kind.time)
  }
}

pub proof fn begins_in_time(design: Design, plan: Plan, deadline: Int, id: Int, n: Int) {
  require meets(design, plan, deadline)
  claim nth(plan.steps, id, n) <= deadline or nth(plan.steps, id, n) == not_bought

  nth_is_no_later(design, plan.steps, id, n)
}

proof fn nth_is_no_later(design: Design, steps: [Step], id: Int, n: Int) {
  require are_legal(design, steps)
  claim nth(steps, id, n) <= rulebook.last_at(steps) or nth(steps, id, n) == not_bought

  if steps.size == 0 { return }
  nth_is_no_later(design, steps[..steps.size - 1], id, n)
}

// A kind's listed steps are its first purchases, and any other comes after all that are listed.
pub proof fn listed_come_first(design: Design, plan: Plan, deadline: Int, id: Int) {
  require meets(design, plan, deadline)

  spec own = design.listed.filter(step => step.kind == id)
  claim every n, step in own { nth(plan.steps, id, n) == step.at }
  claim nth(plan.steps, id, own.size) >= design.listed_until()
  claim design.listed_until() <= deadline

  first_steps_come_first(design, plan.steps, design.listed.size, id)
}

proof fn first_steps_come_first(design: Design, steps: [Step], size: Int, id: Int) {
  require are_legal(design, steps), 0 <= size <= steps.size

  spec own = steps[..size].filter(step => step.kind == id)
  claim every n, step in own { nth(steps, id, n) == step.at }
  claim nth(steps, id, own.size) >= rulebook.last_at(steps[..size])
  claim rulebook.last_at(steps[..size]) <= rulebook.last_at(steps)

  if steps.size == 0 { return }
  spec before = steps[..steps.size - 1]
  legal_before_last(design, steps)
  first_steps_come_first(design, before, min(size, before.size), id)
  nth_counts(design, steps, id, own.size, 0)
}

// Nothing that's finished is lost, whatever else is bought and however long it is.
proof fn only_grows(design: Design, steps: [Step], size: Int, from: Int, to: Int, r: Int) {
  require 0 <= size <= steps.size, from <= to
  claim every id in 0..32 {
    finished(design, steps[..size], from, id) <= finished(design, steps, to, id)
  }

  claim storage(design, steps[..size], from, r) <= storage(design, steps, to, r)
  claim homes(design, steps[..size], from) <= homes(design, steps, to)
}

pub proof fn stock_fits(design: Design, steps: [Step], tick: Int, r: Int) {
  require rulebook.starts_with_room(design), 0 <= r < design.resources.size, tick >= 0
  decreases steps.size + tick
  claim fits(design, steps, tick, r, rulebook.stock(design, steps, tick, r))

  if steps.last() is some(step) and step.at >= tick {
    stock_fits(design, steps[..steps.size - 1], tick, r)
    only_grows(design, steps, steps.size - 1, tick, tick, r)
  } else if tick > 0 {
    only_grows(design, steps, steps.size, tick - 1, tick, r)
  }
}

// The first of a kind can only be bought once there's what it needs, and room for what it costs.
pub proof fn needs_come_first(design: Design, plan: Plan, deadline: Int, id: Int, tick: Int) {
  require meets(design, plan, deadline), 0 <= id < design.kinds.size
  require nth(plan.steps, id, 0) <= min(tick, not_bought - 1)

  spec kind = design.kinds[id]
  claim is_ready_for(design, plan.steps, tick, kind.cost, kind.needs)
  claim if kind.workplace is some(place) { finished(design, plan.steps, tick, place) >= 1 }

  bought_by(design, plan, deadline, id, 0, tick)
  if plan.steps.find_where(step => step.kind == id and step.at <= tick) is some(i) {
    prove can_buy(design, plan.steps[..i], plan.steps[i].at, id)
    only_grows(design, plan.steps, i, plan.steps[i].at, tick, 0)
    was_ready(design, plan.steps, i, plan.steps[i].at, tick, kind.cost, kind.needs)
  }
}

pub proof fn goal_is_met(design: Design, plan: Plan, deadline: Int) {
  require meets(design, plan, deadline)
  claim is_ready_for(design, plan.steps, deadline, design.goal.stock, design.goal.counts)

  was_ready(
    design, plan.steps, plan.steps.size, plan.finish, deadline, design.goal.stock,
    design.goal.counts,
  )
}

pub spec fn is_ready_for(
  design: Design,
  steps: [Step],
  tick: Int,
  cost: [Amount],
  needs: [Count],
) -> Bool {
  every r, amount in cost { fits(design, steps, tick, r, amount) }
    and every id, count in needs { count <= finished(design, steps, tick, id) }
}

proof fn was_ready(
  design: Design,
  steps: [Step],
  size: Int,
  from: Int,
  to: Int,
  cost: [Amount],
  needs: [Count],
) {
  require rulebook.starts_with_room(design), 0 <= size <= steps.size, 0 <= from <= to
  require cost.size == design.resources.size, needs.size <= 32
  require rulebook.has(design, steps[..size], from, cost, needs)
  claim is_ready_for(design, steps, to, cost, needs)

  prove every r, amount in cost { fits(design, steps, to, r, amount) } by {
    stock_fits(design, steps[..size], from, r)
    only_grows(design, steps, size, from, to, r)
  }
}

// Each job of a kind that's running has a workplace of its own.
pub proof fn jobs_take_turns(
  design: Design,
  plan: Plan,
  deadline: Int,
  id: Int,
  place: Int,
  tick: Int,
) {
  require meets(design, plan, deadline),
    0 <= id < design.kinds.size,
    design.kinds[id].workplace == place
  claim bought(plan.steps, id, tick) - bought(plan.steps, id, tick - design.kinds[id].time)
    <= finished(design, plan.steps, tick, place)

  rulebook.never_overbooks(design, plan.steps, tick, place)
  prove bought(plan.steps, id, tick) - bought(plan.steps, id, tick - design.kinds[id].time)
    <= plan.steps.count(
      step => rulebook.works_at(design, step, place) and step.at <= tick < ready_at(design, step)
    )
}

// What the purchases up to `tick` come to, with a price for each kind.
pub spec fn paid(steps: [Step], tick: Int, prices: [Amount]) -> Int {
  steps.sum(step => if step.at <= tick { prices.get(step.kind) else 0 } else { 0 })
}

pub spec fn costs(design: Design, r: Int) -> [Amount] {
  design.kinds.map(kind => kind.cost.get(r) else 0)
}

pub spec fn homes_taken(design: Design) -> [Amount] {
  design.kinds.map(kind => Amount(Int(kind.is_worker)))
}

pub proof fn paid_by_kind(steps: [Step], tick: Int, prices: [Amount]) {
  claim paid(steps, tick, prices)
    == range_list(0, prices.size).sum(id => bought(steps, id, tick) * prices[id])

  if prices.size == 0 { return }
  spec last = prices.size - 1
  paid_by_kind(steps, tick, prices[..last])
  paid_for_last_kind(steps, tick, prices)
}

proof fn paid_for_last_kind(steps: [Step], tick: Int, prices: [Amount]) {
  require prices.size > 0

  spec last = prices.size - 1
  claim paid(steps, tick, prices)
    == paid(steps, tick, prices[..last]) + bought(steps, last, tick) * prices[last]

  if steps.size > 0 { paid_for_last_kind(steps[..steps.size - 1], tick, prices) }
}

pub proof fn stays_within_means(design: Design, plan: Plan, deadline: Int, tick: Int, r: Int) {
  require meets(design, plan, deadline), 0 <= tick <= deadline, 0 <= r < design.resources.size
  claim paid(plan.steps, tick, costs(design, r))
      + (if tick == deadline { design.goal.stock[r] } else { 0 })
    <= design.resources[r].start + rulebook.gathered(design, plan.steps, tick, r)

  rulebook.never_overspends(design, plan.steps, tick, r)
  rulebook.stock_is_what_is_left(design, plan.steps, plan.finish, r)
  rulebook.gathering_adds_up(design, plan.steps, plan.finish, deadline, r)
}

pub proof fn never_overcrowds(design: Design, steps: [Step], tick: Int) {
  require rulebook.starts_with_room(design),
    design.has_housing(),
    are_legal(design, steps),
    tick >= 0
  claim rulebook.workers(design, []) + paid(steps, tick, homes_taken(design))
    <= homes(design, steps, tick)

  only_grows(design, steps, 0, 0, tick, 0)
  last = steps.last() else return
  spec before = steps[..steps.size - 1]
  legal_before_last(design, steps)
  if last.at <= tick and design.kinds[last.kind].is_worker {
    only_grows(design, steps, before.size, last.at, tick, 0)
    paid_by_kind(before, tick, homes_taken(design))
    prove every id in 0..design.kinds.size {
      bought(before, id, tick) == before.count(step => step.kind == id)
    }

    prove rulebook.workers(design, before)
      == rulebook.workers(design, []) + paid(before, tick, homes_taken(design))
  } else {
    never_overcrowds(design, before, tick)
    only_grows(design, steps, before.size, tick, tick, 0)
  }
}

pub proof fn all_are_housed(design: Design, steps: [Step]) {
  require rulebook.starts_with_room(design), design.has_housing(), are_legal(design, steps)
  claim rulebook.workers(design, steps) <= homes(design, steps, 32_767)

  never_overcrowds(design, steps, 32_767)
  paid_by_kind(steps, 32_767, homes_taken(design))
  prove every id in 0..design.kinds.size {
    bought(steps, id, 32_767) == steps.count(step => step.kind == id)
  }
}
