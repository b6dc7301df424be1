// The rules of the game, for claims to refer to. None of this is ever run.
//
// Each figure is worked out afresh from `steps`, the purchases that have been made by `tick`.
import ./counts { Count }
import ./design { Design, Plan, Step }
import ./word { Amount }

// What the village starts with fits in its storage and its housing.
pub spec fn starts_with_room(design: Design) -> Bool {
  every r, resource in design.resources { fits(design, [], 0, r, resource.start) }
    and if design.has_housing() { workers(design, []) <= homes(design, [], 0) }
}

pub spec fn is_legal(design: Design, plan: Plan) -> Bool {
  design.listed.is_prefix_of(plan.steps)
    and are_legal(design, plan.steps)
    and last_at(plan.steps) <= plan.finish
    and has(design, plan.steps, plan.finish, design.goal.stock, design.goal.counts)
}

pub spec fn are_legal(design: Design, steps: [Step]) -> Bool {
  every i, step in steps { can_buy(design, steps[..i], step.at, step.kind) }
}

pub spec fn can_buy(design: Design, steps: [Step], tick: Int, id: Int) -> Bool {
  kind = design.kinds.get(id) else return false
  last_at(steps) <= tick
    and begun(design, steps, id) < kind.limit
    and has(design, steps, tick, kind.cost, kind.needs)
    and not (kind.is_worker and is_housing_full(design, steps, tick))
    and if kind.workplace is some(place) {
      busy(design, steps, tick, place) < finished(design, steps, tick, place)
    }
}

pub spec fn has(design: Design, steps: [Step], tick: Int, cost: [Amount], needs: [Count]) -> Bool {
  every r, amount in cost { stock(design, steps, tick, r) >= amount }
    and every id, count in needs { finished(design, steps, tick, id) >= count }
}

pub spec fn last_at(steps: [Step]) -> Int {
  if steps.last() is some(step) { step.at } else { 0 }
}

// Within a tick, income comes first, then jobs finish, and then purchases are paid for.
pub spec fn stock(design: Design, steps: [Step], tick: Int, r: Int) -> Int {
  decreases steps.size + max(tick, 0)

  if steps.last() is some(step) and step.at >= tick {
    stock(design, steps[..steps.size - 1], tick, r) - cost(design, step.kind, r)
  } else if tick > 0 {
    gathered = stock(design, steps, tick - 1, r) + income(design, steps, tick - 1, r)
    if has_cap(design, r) { min(gathered, storage(design, steps, tick - 1, r)) } else { gathered }
  } else {
    design.resources.get(r)?.start else 0
  }
}

pub spec fn cost(design: Design, id: Int, r: Int) -> Int {
  kind = design.kinds.get(id) else return 0
  kind.cost.get(r) else 0
}

pub spec fn income(design: Design, steps: [Step], tick: Int, r: Int) -> Int {
  range_list(0, design.kinds.size).sum(id => {
    finished(design, steps, tick, id) * (design.kinds[id].yields.get(r) else 0)
  })
}

pub spec fn has_cap(design: Design, r: Int) -> Bool { design.resources.get(r)?.cap is not none }

pub spec fn fits(design: Design, steps: [Step], tick: Int, r: Int, amount: Int) -> Bool {
  not has_cap(design, r) or amount <= storage(design, steps, tick, r)
}

// This only limits a resource that has a cap.
pub spec fn storage(design: Design, steps: [Step], tick: Int, r: Int) -> Int {
  (design.resources.get(r)?.cap else 0) + range_list(0, design.kinds.size).sum(id => {
    finished(design, steps, tick, id) * (design.kinds[id].stores.get(r) else 0)
  })
}

pub spec fn is_housing_full(design: Design, steps: [Step], tick: Int) -> Bool {
  design.has_housing() and workers(design, steps) >= homes(design, steps, tick)
}

pub spec fn homes(design: Design, steps: [Step], tick: Int) -> Int {
  range_list(0, design.kinds.size)
    .sum(id => finished(design, steps, tick, id) * design.kinds[id].houses)
}

// A worker takes up housing from the moment that it's ordered.
pub spec fn workers(design: Design, steps: [Step]) -> Int {
  range_list(0, design.kinds.size)
    .sum(id => if design.kinds[id].is_worker { begun(design, steps, id) } else { 0 })
}

pub spec fn begun(design: Design, steps: [Step], id: Int) -> Int {
  (design.kinds.get(id)?.start else 0) + steps.count(step => step.kind == id)
}

pub spec fn finished(design: Design, steps: [Step], tick: Int, id: Int) -> Int {
  (design.kinds.get(id)?.start else 0)
    + steps.count(step => step.kind == id and ready_at(design, step) <= tick)
}

// How many of a kind have a job.
pub spec fn busy(design: Design, steps: [Step], tick: Int, place: Int) -> Int {
  steps.count(step => works_at(design, step, place) and ready_at(design, step) > tick)
}

pub spec fn works_at(design: Design, step: Step, place: Int) -> Bool {
  design.kinds.get(step.kind) is some(kind) and kind.workplace == place
}

pub spec fn ready_at(design: Design, step: Step) -> Int {
  step.at + (design.kinds.get(step.kind)?.time else 0)
}

// The rest shows that those rules prevent the harm that they're meant to.

// By no tick has a plan paid more than it started with and has gathered.
pub proof fn never_overspends(design: Design, steps: [Step], tick: Int, r: Int) {
  require are_legal(design, steps), 0 <= r < design.resources.size, 0 <= tick
  claim spent(design, steps, tick, r)
    <= design.resources[r].start + gathered(design, steps, tick, r)

  last = steps.last() else return
  spec before = steps[..steps.size - 1]
  prove every i in 0..before.size { before[..i] == steps[..i] }
  prove can_buy(design, before, last.at, last.kind)
  more_steps_gather_more(design, steps, tick, r)
  if last.at <= tick {
    stock_is_what_is_left(design, before, last.at, r)
    prove stock(design, before, last.at, r) >= cost(design, last.kind, r)
    prove spent(design, before, tick, r) <= before.sum(step => cost(design, step.kind, r))
    gathering_adds_up(design, before, last.at, tick, r)
  } else {
    never_overspends(design, before, tick, r)
  }
}

pub spec fn spent(design: Design, steps: [Step], tick: Int, r: Int) -> Int {
  steps.sum(step => if step.at <= tick { cost(design, step.kind, r) } else { 0 })
}

pub spec fn gathered(design: Design, steps: [Step], tick: Int, r: Int) -> Int {
  if tick <= 0 {
    0
  } else {
    gathered(design, steps, tick - 1, r) + income(design, steps, tick - 1, r)
  }
}

// On no tick does a plan have more jobs at a workplace than it has finished workplaces.
pub proof fn never_overbooks(design: Design, steps: [Step], tick: Int, place: Int) {
  require are_legal(design, steps)
  claim steps.count(
    step => works_at(design, step, place) and step.at <= tick < ready_at(design, step)
  ) <= finished(design, steps, tick, place)

  last = steps.last() else return
  spec before = steps[..steps.size - 1]
  never_overbooks(design, before, tick, place)
  if last.at <= tick {
    // The other jobs were already running when the last began,
    prove before.count(
      step => works_at(design, step, place) and step.at <= tick < ready_at(design, step)
    ) <= busy(design, before, last.at, place)

    // and no workplace has been lost since.
    prove finished(design, before, last.at, place) <= finished(design, before, tick, place)
  }
}

pub proof fn stock_is_what_is_left(design: Design, steps: [Step], tick: Int, r: Int) {
  require 0 <= r < design.resources.size
  decreases steps.size + max(tick, 0)
  claim stock(design, steps, tick, r) + steps.sum(step => cost(design, step.kind, r))
    <= design.resources[r].start + gathered(design, steps, tick, r)

  if steps.last() is some(step) and step.at >= tick {
    stock_is_what_is_left(design, steps[..steps.size - 1], tick, r)
    more_steps_gather_more(design, steps, tick, r)
  } else if tick > 0 {
    stock_is_what_is_left(design, steps, tick - 1, r)
  }
}

// A stock with no cap is all that it started with and has gathered, less what has been paid.
pub proof fn keeps_all_it_gathers(design: Design, steps: [Step], tick: Int, r: Int) {
  require 0 <= r < design.resources.size, design.resources[r].cap is none, tick >= 0
  decreases steps.size + max(tick, 0)
  claim stock(design, steps, tick, r) + steps.sum(step => cost(design, step.kind, r))
    == design.resources[r].start + gathered(design, steps, tick, r)

  if steps.last() is some(step) and step.at >= tick {
    keeps_all_it_gathers(design, steps[..steps.size - 1], tick, r)
    last_step_gathers_nothing_yet(design, steps, tick, r)
  } else if tick > 0 {
    keeps_all_it_gathers(design, steps, tick - 1, r)
  }
}

proof fn last_step_gathers_nothing_yet(design: Design, steps: [Step], tick: Int, r: Int) {
  require steps.size > 0, tick <= last_at(steps)
  claim gathered(design, steps[..steps.size - 1], tick, r) == gathered(design, steps, tick, r)

  if tick <= 0 { return }
  spec before = steps[..steps.size - 1]
  last_step_gathers_nothing_yet(design, steps, tick - 1, r)
  prove income(design, before, tick - 1, r) == income(design, steps, tick - 1, r)
}

proof fn more_steps_gather_more(design: Design, steps: [Step], tick: Int, r: Int) {
  require steps.size > 0
  claim gathered(design, steps[..steps.size - 1], tick, r) <= gathered(design, steps, tick, r)

  if tick <= 0 { return }
  spec before = steps[..steps.size - 1]
  more_steps_gather_more(design, steps, tick - 1, r)

  prove income(design, before, tick - 1, r) <= income(design, steps, tick - 1, r)
}

pub proof fn gathering_adds_up(design: Design, steps: [Step], from: Int, to: Int, r: Int) {
  require from <= to
  decreases to - from
  claim gathered(design, steps, from, r) <= gathered(design, steps, to, r)

  if from == to { return }
  gathering_adds_up(design, steps, from, to - 1, r)
}
