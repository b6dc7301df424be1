// Why narrowing an agenda loses no plan. None of this is ever run.
part of agenda

spec fn most_by(agenda: Agenda, id: Int, tick: Int) -> Int {
  kind = agenda.design.kinds.get(id) else return 0
  kind.start + run_of(agenda, id).count(window => window.earliest + kind.time <= tick)
}

spec fn fewest_by(agenda: Agenda, id: Int, tick: Int) -> Int {
  run_of(agenda, id).count(window => window.latest <= tick)
}

spec fn is_same_question(a: Agenda, b: Agenda) -> Bool {
  a.design == b.design and a.deadline == b.deadline and a.run_starts == b.run_starts
}

// Only last ticks have changed, and none is later.
spec fn is_sooner(before: Agenda, after: Agenda) -> Bool {
  is_same_question(before, after)
    and after.all_windows.size == before.all_windows.size
    and every i, window in after.all_windows {
      window.earliest == before.all_windows[i].earliest
        and window.latest <= before.all_windows[i].latest
    }
}

proof fn purchases_are_in_order(agenda: Agenda, id: Int) {
  claim every plan: Plan {
    every m in 0..=max_count {
      every n in m..=max_count {
        if agenda.allows(plan) { nth(plan.steps, id, m) <= nth(plan.steps, id, n) }
      }
    }
  } by {
    timetable.nth_rises(agenda.design, plan, agenda.deadline, id, m, n)
  }
}

proof fn due_by(agenda: Agenda, id: Int, count: Int, tick: Int) {
  require 0 <= id < agenda.design.kinds.size

  spec kind = agenda.design.kinds[id]
  claim every plan: Plan {
    if agenda.allows(plan) and finished(agenda.design, plan.steps, tick, id) >= count {
      count - kind.start <= run_of(agenda, id).size
        and every n in 0..count - kind.start { nth(plan.steps, id, n) + kind.time <= tick }
    }
  } by {
    prove every n in 0..count - kind.start {
      nth(plan.steps, id, n) + kind.time <= tick and nth(plan.steps, id, n) < no_latest
    } by {
      timetable.finished_by(agenda.design, plan, agenda.deadline, id, kind.start + n + 1, tick)
    }
  }
}

spec fn loses_none(before: Agenda, after: Agenda) -> Bool {
  is_same_question(before, after) and every plan: Plan {
    if before.allows(plan) { after.allows(plan) }
  }
}

spec fn most_at_once(agenda: Agenda, kind: Kind) -> Int {
  if kind.workplace is some(workplace) {
    most_by(agenda, workplace, agenda.deadline)
  } else {
    max_count
  }
}

proof fn sooner_run(before: Agenda, after: Agenda, id: Int, tick: Int) {
  require is_sooner(before, after)
  claim run_of(after, id).size == run_of(before, id).size
  claim every n, window in run_of(after, id) {
    window.earliest == run_of(before, id)[n].earliest
      and window.latest <= run_of(before, id)[n].latest
  }

  claim most_by(after, id, tick) == most_by(before, id, tick)
  claim fewest_by(after, id, tick) >= fewest_by(before, id, tick)
}

proof fn splits_at_fewest(agenda: Agenda, id: Int, tick: Int) {
  claim every n, window in run_of(agenda, id) {
    (window.latest <= tick) == (n < fewest_by(agenda, id, tick))
  }

  splits_at_count(run_of(agenda, id), window => window.latest <= tick)
}

proof fn splits_at_count(windows: [Window], test: fn(Window) -> Bool) {
  require every m in 0..windows.size {
    every n in m..windows.size {
      if test(windows[n]) { test(windows[m]) }
    }
  }

  claim every n, window in windows { test(window) == (n < windows.count(test)) }

  if windows.size > 0 { splits_at_count(windows[..windows.size - 1], test) }
}

proof fn at_most(agenda: Agenda, plan: Plan, id: Int, tick: Int) {
  require agenda.allows(plan), 0 <= id < agenda.design.kinds.size
  claim finished(agenda.design, plan.steps, tick, id) <= most_by(agenda, id, tick)

  spec time = agenda.design.kinds[id].time
  splits_at_count(run_of(agenda, id), window => window.earliest + time <= tick)
  timetable.finished_by(
    agenda.design,
    plan,
    agenda.deadline,
    id,
    most_by(agenda, id, tick) + 1,
    tick,
  )
}

spec fn has_needs(design: Design, plan: Plan, kind: Kind, tick: Int) -> Bool {
  timetable.is_ready_for(design, plan.steps, tick, kind.cost, kind.needs)
    and if kind.workplace is some(place) { finished(design, plan.steps, tick, place) >= 1 }
}

proof fn needs_are_met(agenda: Agenda, id: Int) {
  require 0 <= id < agenda.design.kinds.size
  claim every plan: Plan {
    if agenda.allows(plan) and nth(plan.steps, id, 0) < no_latest {
      has_needs(agenda.design, plan, agenda.design.kinds[id], nth(plan.steps, id, 0))
    }
  } by {
    timetable.needs_come_first(agenda.design, plan, agenda.deadline, id, nth(plan.steps, id, 0))
  }
}

proof fn needs_are_due(agenda: Agenda, id: Int) {
  require run_of(agenda, id).size > 0, run_of(agenda, id)[0].latest < no_latest

  spec tick = run_of(agenda, id)[0].latest
  claim every plan: Plan {
    if agenda.allows(plan) {
      has_needs(agenda.design, plan, agenda.design.kinds[id], tick)
    }
  } by {
    timetable.needs_come_first(agenda.design, plan, agenda.deadline, id, tick)
  }
}

// A job can't begin until the one that's `at_once` places before it has finished.
proof fn turns_are_taken(agenda: Agenda, id: Int) {
  require 0 <= id < agenda.design.kinds.size

  spec kind = agenda.design.kinds[id]
  spec at_once = max(most_at_once(agenda, kind), 1)
  claim every plan: Plan {
    every n in at_once..run_of(agenda, id).size {
      if agenda.allows(plan) {
        nth(plan.steps, id, n) >= min(nth(plan.steps, id, n - at_once) + kind.time, no_latest)
      }
    }
  } by {
    spec tick = nth(plan.steps, id, n)
    if kind.workplace is some(place) {
      timetable.jobs_take_turns(agenda.design, plan, agenda.deadline, id, place, tick)
      timetable.finishes_in_time(agenda.design, plan, agenda.deadline, place, tick)
      at_most(agenda, plan, place, agenda.deadline)
      timetable.bought_by(agenda.design, plan, agenda.deadline, id, n, tick)
      timetable.bought_by(agenda.design, plan, agenda.deadline, id, n - at_once, tick - kind.time)
    }
  }
}

proof fn earlier_jobs_are_done(agenda: Agenda, id: Int, place: Int, n: Int, tick: Int) {
  require 0 <= n < run_of(agenda, id).size, run_of(agenda, id)[n].latest <= tick < no_latest
  require agenda.design.kinds[id].workplace == place
  claim every plan: Plan {
    if agenda.allows(plan) {
      finished(agenda.design, plan.steps, tick, id)
        >= agenda.design.kinds[id].start + n + 1 - most_by(agenda, place, tick)
    }
  } by {
    timetable.jobs_take_turns(agenda.design, plan, agenda.deadline, id, place, tick)
    at_most(agenda, plan, place, tick)
    timetable.bought_by(agenda.design, plan, agenda.deadline, id, n, tick)
    timetable.finished_is_bought(agenda.design, plan.steps, id, tick)
  }
}

spec fn provided(design: Design, plan: Plan, tick: Int, shares: [Amount]) -> Int {
  range_list(0, shares.size).sum(id => finished(design, plan.steps, tick, id) * shares[id])
}

spec fn most_provided(agenda: Agenda, tick: Int, shares: [Amount]) -> Int {
  range_list(0, shares.size).sum(id => most_by(agenda, id, tick) * shares[id])
}

proof fn each_does_its_share(agenda: Agenda, shares: [Amount], total: Int, tick: Int) {
  require shares.size == agenda.design.kinds.size

  spec spare = most_provided(agenda, tick, shares) - total
  claim every plan: Plan {
    every id in 0..shares.size {
      if agenda.allows(plan) and provided(agenda.design, plan, tick, shares) >= total {
        spare >= 0
          and if shares[id] > 0 {
            finished(agenda.design, plan.steps, tick, id)
              >= most_by(agenda, id, tick) - spare / shares[id]
          }
      }
    }
  } by {
    one_gap_is_within_all(agenda, plan, shares, tick, id)
    if shares[id] > 0 {
      whole_shares(
        most_by(agenda, id, tick) - finished(agenda.design, plan.steps, tick, id),
        shares[id],
        spare,
      )
    }
  }
}

proof fn one_gap_is_within_all(agenda: Agenda, plan: Plan, shares: [Amount], tick: Int, id: Int) {
  require agenda.allows(plan), 0 <= id < shares.size <= agenda.design.kinds.size

  spec gap = most_by(agenda, id, tick) - finished(agenda.design, plan.steps, tick, id)
  claim 0
    <= gap * shares[id]
    <= most_provided(agenda, tick, shares) - provided(agenda.design, plan, tick, shares)

  spec last = shares.size - 1
  spec (most, count) =
    (most_by(agenda, last, tick), finished(agenda.design, plan.steps, tick, last))
  at_most(agenda, plan, last, tick)
  prove most_provided(agenda, tick, shares)
    == most_provided(agenda, tick, shares[..last]) + most * shares[last]
  prove provided(agenda.design, plan, tick, shares)
    == provided(agenda.design, plan, tick, shares[..last]) + count * shares[last]
  prove count * shares[last] <= most * shares[last]
  if last > 0 {
    one_gap_is_within_all(agenda, plan, shares[..last], tick, min(id, last - 1))
  }
}

proof fn whole_shares(gap: Int, share: Int, spare: Int) {
  require share > 0, 0 <= gap * share <= spare
  claim gap <= spare / share
}

spec fn are_required(agenda: Agenda, purchases: [Step]) -> Bool {
  every i, purchase in purchases {
    purchase.kind < agenda.design.kinds.size
      and purchase.at <= agenda.deadline
      and every later in i..purchases.size { purchase.at <= purchases[later].at }
  }
    and every id in 0..agenda.design.kinds.size {
      every tick in 0..no_latest { bought(purchases, id, tick) <= fewest_by(agenda, id, tick) }
    }
}

// What the purchases that can't wait beyond `tick` come to.
spec fn owed(agenda: Agenda, tick: Int, prices: [Amount]) -> Int {
  range_list(0, prices.size).sum(id => fewest_by(agenda, id, tick) * prices[id])
}

spec fn is_owed(agenda: Agenda, checkpoint: Checkpoint) -> Bool {
  Checkpoint { tick, due } = checkpoint
  0 <= tick <= agenda.deadline and every r, amount in agenda.design.goal.stock {
    due[r]
      <= owed(agenda, tick, timetable.costs(agenda.design, r))
        + if tick == agenda.deadline { amount } else { 0 }
  }
}

proof fn first_purchases_are_owed(
  agenda: Agenda,
  purchases: [Step],
  size: Int,
  tick: Int,
  prices: [Amount],
) {
  require are_required(agenda, purchases), prices.size == agenda.design.kinds.size
  require 0 <= size <= purchases.size,
    0 <= tick < no_latest,
    size == 0 or purchases[size - 1].at <= tick
  claim paid(purchases[..size], no_latest, prices) <= owed(agenda, tick, prices)

  prove paid(purchases[..size], no_latest, prices) == paid(purchases[..size], tick, prices)
  prove paid(purchases[..size], tick, prices) <= paid(purchases, tick, prices)

  timetable.paid_by_kind(purchases, tick, prices)
  prove every id, price in prices {
    bought(purchases, id, tick) * price <= fewest_by(agenda, id, tick) * price
  }
}

proof fn at_least(agenda: Agenda, plan: Plan, id: Int, tick: Int) {
  require agenda.allows(plan), tick < no_latest
  claim bought(plan.steps, id, tick) >= fewest_by(agenda, id, tick)

  splits_at_fewest(agenda, id, tick)
  if fewest_by(agenda, id, tick) > 0 {
    timetable.bought_by(
      agenda.design,
      plan,
      agenda.deadline,
      id,
      fewest_by(agenda, id, tick) - 1,
      tick,
    )
  }
}

proof fn owed_is_paid(agenda: Agenda, plan: Plan, tick: Int, prices: [Amount]) {
  require agenda.allows(plan), tick < no_latest
  claim owed(agenda, tick, prices) <= paid(plan.steps, tick, prices)

  timetable.paid_by_kind(plan.steps, tick, prices)
  prove every id, price in prices {
    fewest_by(agenda, id, tick) * price <= bought(plan.steps, id, tick) * price
  } by {
    at_least(agenda, plan, id, tick)
  }
}

proof fn workers_are_housed(agenda: Agenda, purchases: [Step]) {
  spec design = agenda.design

  require design.has_housing(), are_required(agenda, purchases)
  require every purchase in purchases { design.kinds[purchase.kind].is_worker }

  claim every plan: Plan {
    every i, purchase in purchases {
      if agenda.allows(plan) {
        rulebook.workers(design, []) + i < rulebook.homes(design, plan.steps, purchase.at)
      }
    }
  } by {
    spec (prices, tick) = (timetable.homes_taken(design), purchase.at)
    first_purchases_are_owed(agenda, purchases, i + 1, tick, prices)
    prove paid(purchases[..i + 1], no_latest, prices) == i + 1
    owed_is_paid(agenda, plan, tick, prices)
    timetable.never_overcrowds(design, plan.steps, tick)
  }
}
