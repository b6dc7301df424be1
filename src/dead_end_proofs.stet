// Why no plan follows a dead end. None of this is ever run.
part of obstacles

spec fn holds(design: Design, span: Span, steps: [Step]) -> Bool {
  quotas.has_begun(design, steps, span.least) and stays_within(design, steps, span.most)
}

spec fn is_among(design: Design, spans: [Span], steps: [Step]) -> Bool {
  any span in spans { holds(design, span, steps) }
}

spec fn is_wider(wide: Span, narrow: Span) -> Bool {
  wide.least.size == narrow.least.size and every id in 0..wide.least.size {
    wide.least[id] <= narrow.least[id] and narrow.most[id] <= wide.most[id]
  }
}

// The steps are legal, and the span holds all but the last.
spec fn comes_from(design: Design, span: Span, steps: [Step]) -> Bool {
  starts_with_room(design)
    and are_legal(design, steps)
    and steps.size > 0
    and holds(design, span, steps[..steps.size - 1])
}

// No plan ends in a span that's been followed, and one more step only leads to a span that's known.
spec fn lead_nowhere_else(design: Design, followed: [Span], pending: [Span]) -> Bool {
  every span in followed {
    every plan: Plan {
      if starts_with_room(design) and is_legal(design, plan) { not holds(design, span, plan.steps) }
    }
      and every steps: List<Step> {
        if comes_from(design, span, steps) {
          is_among(design, followed, steps) or is_among(design, pending, steps)
        }
      }
  }
}

proof fn no_plan_gets_out(design: Design, spans: [Span]) {
  require is_among(design, spans, design.listed), lead_nowhere_else(design, spans, [])
  claim every plan: Plan {
    if starts_with_room(design) { not is_legal(design, plan) }
  } by {
    if is_legal(design, plan) { steps_stay_among(design, spans, plan.steps) }
  }
}

proof fn steps_stay_among(design: Design, spans: [Span], steps: [Step]) {
  require is_among(design, spans, design.listed), lead_nowhere_else(design, spans, [])
  require starts_with_room(design), are_legal(design, steps), design.listed.is_prefix_of(steps)
  claim is_among(design, spans, steps)

  if steps.size == design.listed.size { return }
  steps_stay_among(design, spans, steps[..steps.size - 1])
}

spec fn outlay_for(design: Design, counts: [Count], r: Int) -> Int {
  range_list(0, min(counts.size, design.kinds.size))
    .sum(id => (counts[id] - design.kinds[id].start) * rulebook.cost(design, id, r))
}

spec fn stretches_to(design: Design, most: [Count], counts: [Count], kept: [Amount]) -> Bool {
  every r, resource in design.resources {
    most_income(design, most, r) > 0
      or outlay_for(design, counts, r) + (kept.get(r) else 0) <= resource.start
  } and if design.has_housing() { workers_among(design, counts) <= homes_among(design, most) }
}

spec fn all_paid(design: Design, steps: [Step], r: Int) -> Int {
  steps.sum(step => rulebook.cost(design, step.kind, r))
}

proof fn outlay_is_paid(design: Design, steps: [Step], counts: [Count], r: Int) {
  require quotas.has_begun(design, steps, counts)
  claim outlay_for(design, counts, r) <= all_paid(design, steps, r)

  spec prices = timetable.costs(design, r)
  timetable.paid_by_kind(steps, 32_767, prices)
  prove timetable.paid(steps, 32_767, prices) == all_paid(design, steps, r)
  prove every id, kind in design.kinds {
    (counts[id] - kind.start) * rulebook.cost(design, id, r)
      <= timetable.bought(steps, id, 32_767) * prices[id]
  }
}

proof fn last_step_was_possible(design: Design, span: Span) {
  claim every steps: List<Step> {
    if comes_from(design, span, steps) {
      design.kinds.get(steps[steps.size - 1].kind) is some(kind)
        and begun(design, steps, steps[steps.size - 1].kind) <= kind.limit
        and might_buy(design, span.most, kind)
    }
  } by {
    spec (before, last) = (steps[..steps.size - 1], steps[steps.size - 1])
    spec kind = design.kinds[last.kind]
    has_no_more(design, before, span.most, last.at, kind.cost, kind.needs)
  }
}

proof fn last_step_was_affordable(design: Design, span: Span, counts: [Count]) {
  claim every steps: List<Step> {
    if comes_from(design, span, steps) and quotas.has_begun(design, steps, counts) {
      stretches_to(design, span.most, counts, [])
    }
  } by {
    spec (before, last) = (steps[..steps.size - 1], steps[steps.size - 1])
    timetable.legal_before_last(design, steps)
    prove every r, resource in design.resources {
      if most_income(design, span.most, r) <= 0 { outlay_for(design, counts, r) <= resource.start }
    } by {
      outlay_is_paid(design, steps, counts, r)
      rulebook.stock_is_what_is_left(design, before, last.at, r)
      gathers_nothing(design, before, span.most, last.at, r)
    }

    if design.has_housing() {
      timetable.all_are_housed(design, before)
      totals_stay_within(design, before, span.most, 32_767, 0)
      totals_stay_within(design, before, span.most, last.at, 0)
      prove rulebook.workers(design, steps)
        == rulebook.workers(design, before) + Int(design.kinds[last.kind].is_worker)
      prove workers_among(design, counts) <= rulebook.workers(design, steps)
    }
  }
}

proof fn goal_was_possible(design: Design, span: Span, counts: [Count]) {
  spec goal = design.goal
  claim every plan: Plan {
    if starts_with_room(design)
        and is_legal(design, plan)
        and holds(design, span, plan.steps)
        and quotas.has_begun(design, plan.steps, counts) {
      might_have(design, span.most, goal.stock, goal.counts)
        and stretches_to(design, span.most, counts, goal.stock)
    }
  } by {
    has_no_more(design, plan.steps, span.most, plan.finish, goal.stock, goal.counts)
    prove every r, resource in design.resources {
      if most_income(design, span.most, r) <= 0 {
        outlay_for(design, counts, r) + goal.stock[r] <= resource.start
      }
    } by {
      outlay_is_paid(design, plan.steps, counts, r)
      rulebook.stock_is_what_is_left(design, plan.steps, plan.finish, r)
      gathers_nothing(design, plan.steps, span.most, plan.finish, r)
    }

    if design.has_housing() {
      timetable.all_are_housed(design, plan.steps)
      totals_stay_within(design, plan.steps, span.most, 32_767, 0)
      prove workers_among(design, counts) <= rulebook.workers(design, plan.steps)
    }
  }
}
