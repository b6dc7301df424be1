// Why a goal that has an obstacle has no plan. None of this is ever run.
part of obstacles

spec fn has_a_plan(design: Design) -> Bool {
  starts_with_room(design) and any plan: Plan { is_legal(design, plan) }
}

// Adds up a property over so many of each kind.
spec fn total(design: Design, counts: [Count], property: fn(Kind) -> Int) -> Int {
  range_list(0, min(counts.size, design.kinds.size))
    .sum(id => counts[id] * property(design.kinds[id]))
}

spec fn most_income(design: Design, most: [Count], r: Int) -> Int {
  total(design, most, kind => kind.yields.get(r) else 0)
}

spec fn most_stored(design: Design, most: [Count], r: Int) -> Int {
  total(design, most, kind => kind.stores.get(r) else 0)
}

spec fn most_storage(design: Design, most: [Count], r: Int) -> Int {
  (design.resources.get(r)?.cap else 0) + most_stored(design, most, r)
}

spec fn workers_among(design: Design, counts: [Count]) -> Int {
  total(design, counts, kind => Int(kind.is_worker))
}

spec fn homes_among(design: Design, counts: [Count]) -> Int {
  total(design, counts, kind => kind.houses)
}

spec fn might_stock(design: Design, most: [Count], r: Int, amount: Int) -> Bool {
  if most_income(design, most, r) > 0 {
    not rulebook.has_cap(design, r) or amount <= most_storage(design, most, r)
  } else {
    amount <= (design.resources.get(r)?.start else 0)
  }
}

spec fn might_have(design: Design, most: [Count], cost: [Amount], needs: [Count]) -> Bool {
  every r, amount in cost { might_stock(design, most, r, amount) }
    and every id, count in needs { count <= (most.get(id) else 0) }
}

spec fn might_buy(design: Design, most: [Count], kind: Kind) -> Bool {
  might_have(design, most, kind.cost, kind.needs)
    and if kind.workplace is some(place) { (most.get(place) else 0) >= 1 }
}

spec fn are_in_range(design: Design, most: [Count]) -> Bool {
  most.size == design.kinds.size and every id, kind in design.kinds { kind.start <= most[id] }
}

spec fn is_settled(design: Design, most: [Count], id: Int) -> Bool {
  kind = design.kinds.get(id) else return false
  (most.get(id) else 0) >= kind.limit or not might_buy(design, most, kind)
}

spec fn is_closed(design: Design, most: [Count]) -> Bool {
  are_in_range(design, most) and every id in 0..most.size { is_settled(design, most, id) }
}

spec fn stays_within(design: Design, steps: [Step], most: [Count]) -> Bool {
  most.size == design.kinds.size and every id, count in most { begun(design, steps, id) <= count }
}

proof fn totals_stay_within(design: Design, steps: [Step], most: [Count], tick: Int, r: Int) {
  require stays_within(design, steps, most)
  claim every id, count in most { finished(design, steps, tick, id) <= count }
  claim rulebook.income(design, steps, tick, r) <= most_income(design, most, r)
  claim rulebook.storage(design, steps, tick, r) <= most_storage(design, most, r)
  claim rulebook.homes(design, steps, tick) <= homes_among(design, most)

  prove every id, count in most { finished(design, steps, tick, id) <= count } by {
    prove finished(design, steps, tick, id) <= begun(design, steps, id)
  }
}

proof fn gathers_nothing(design: Design, steps: [Step], most: [Count], tick: Int, r: Int) {
  require stays_within(design, steps, most), most_income(design, most, r) <= 0
  claim rulebook.gathered(design, steps, tick, r) <= 0

  if tick <= 0 { return }
  gathers_nothing(design, steps, most, tick - 1, r)
  totals_stay_within(design, steps, most, tick - 1, r)
}

proof fn has_no_more(
  design: Design,
  steps: [Step],
  most: [Count],
  tick: Int,
  cost: [Amount],
  needs: [Count],
) {
  require starts_with_room(design), stays_within(design, steps, most), tick >= 0
  require cost.size == design.resources.size, needs.size == most.size
  require rulebook.has(design, steps, tick, cost, needs)
  claim might_have(design, most, cost, needs)

  prove every r, amount in cost { might_stock(design, most, r, amount) } by {
    totals_stay_within(design, steps, most, tick, r)
    timetable.stock_fits(design, steps, tick, r)
    rulebook.stock_is_what_is_left(design, steps, tick, r)
    if most_income(design, most, r) <= 0 { gathers_nothing(design, steps, most, tick, r) }
  }
}

proof fn plans_stay_within(design: Design, steps: [Step], most: [Count]) {
  require starts_with_room(design), are_legal(design, steps), is_closed(design, most)
  claim stays_within(design, steps, most)
  claim every id, kind in design.kinds {
    begun(design, steps, id) == kind.start or might_buy(design, most, kind)
  }

  last = steps.last() else return
  spec before = steps[..steps.size - 1]
  timetable.legal_before_last(design, steps)
  plans_stay_within(design, before, most)
  has_no_more(
    design,
    before,
    most,
    last.at,
    design.kinds[last.kind].cost,
    design.kinds[last.kind].needs,
  )
  prove might_buy(design, most, design.kinds[last.kind])
}

proof fn no_obstacle_to_a_plan(design: Design, most: [Count], wanted: [Count]) {
  require is_closed(design, most), quotas.are_required(design, wanted)
  claim every plan: Plan {
    if starts_with_room(design) and is_legal(design, plan) {
      might_have(design, most, design.goal.stock, design.goal.counts)
        and every id, kind in design.kinds {
          wanted[id] == kind.start or might_buy(design, most, kind)
        }
        and if design.has_housing() { workers_among(design, wanted) <= homes_among(design, most) }
    }
  } by {
    plans_stay_within(design, plan.steps, most)
    has_no_more(design, plan.steps, most, plan.finish, design.goal.stock, design.goal.counts)
    prove every id, count in wanted { count <= begun(design, plan.steps, id) }
    if design.has_housing() {
      timetable.all_are_housed(design, plan.steps)
      totals_stay_within(design, plan.steps, most, 32_767, 0)
      prove workers_among(design, wanted) <= rulebook.workers(design, plan.steps)
    }
  }
}
