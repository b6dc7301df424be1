// Why narrowing an agenda loses no plan. None of this is ever run.
part of agenda

spec fn most_by(agenda: Agenda, id: Int, tick: Int) -> Int {
  kind = agenda.design.kinds.get(id) else return 0
  kind.start + run_of(agenda, id).count(window => window.earliest + kind.time <= tick)
}

spec fn fewest_by(agenda: Agenda, id: Int, tick: Int) -> Int {
  run_of(agenda, id).count(window => window.latest <= tick)
}

spec fn is_same_question(a: Agenda, b: Agenda) -> Bool {
  a.design == b.design and a.deadline == b.deadline and a.run_starts == b.run_starts
}

// Only last ticks have changed, and none is later.
spec fn is_sooner(before: Agenda, after: Agenda) -> Bool {
  is_same_question(before, after)
    and after.all_windows.size == before.all_windows.size
    and every i, window in after.all_windows {
      window.earliest == before.all_windows[i].earliest
        and window.latest <= before.all_windows[i].latest
    }
}

proof fn purchases_are_in_order(agenda: Agenda, id: Int) {
  claim every plan: Plan {
    every m in 0..=max_count {
      every n in m..=max_count {
        if agenda.allows(plan) { nth(plan.steps, id, m) <= nth(plan.steps, id, n) }
      }
    }
  } by {
    timetable.nth_rises(agenda.design, plan, agenda.deadline, id, m, n)
  }
}

proof fn due_by(agenda: Agenda, id: Int, count: Int, tick: Int) {
  require 0 <= id < agenda.design.kinds.size

  spec kind = agenda.design.kinds[id]
  claim every plan: Plan {
    if agenda.allows(plan) and finished(agenda.design, plan.steps, tick, id) >= count {
      count - kind.start <= run_of(agenda, id).size
        and every n in 0..count - kind.start { nth(plan.steps, id, n) + kind.time <= tick }
    }
  } by {
    prove every n in 0..count - kind.start {
      nth(plan.steps, id, n) + kind.time <= tick and nth(plan.steps, id, n) < no_latest
    } by {
      timetable.finished_by(agenda.design, plan, agenda.deadline, id, kind.start + n + 1, tick)
    }
  }
}

spec fn loses_none(before: Agenda, after: Agenda) -> Bool {
  is_same_question(before, after) and every plan: Plan {
    if before.allows(plan) { after.allows(plan) }
  }
}

spec fn most_at_once(agenda: Agenda, kind: Kind) -> Int {
  if kind.workplace is some(workplace) {
    most_by(agenda, workplace, agenda.deadline)
  } else {
    max_count
  }
}

proof fn sooner_run(before: Agenda, after: Agenda, id: Int, tick: Int) {
  require is_sooner(before, after)
  claim run_of(after, id).size == run_of(before, id).size
  claim every n, window in run_of(after, id) {
    window.earliest == run_of(before, id)[n].earliest
      and window.latest <= run_of(before, id)[n].latest
  }

  claim most_by(after, id, tick) == most_by(before, id, tick)
  claim fewest_by(after, id, tick) >= fewest_by(before, id, tick)
}

proof fn splits_at_fewest(agenda: Agenda, id: Int, tick: Int) {
  claim every n, window in run_of(agenda, id) {
    (window.latest <= tick) == (n < fewest_by(agenda, id, tick))
  }

  splits_at_count(run_of(agenda, id), window => window.latest <= tick)
}

proof fn splits_at_count(windows: [Window], test: fn(Window) -> Bool) {
  require every m in 0..windows.size {
    every n in m..windows.size {
      if test(windows[n]) { test(windows[m]) }
    }
  }

  claim every n, window in windows { test(window) == (n < windows.count(test)) }

  if windows.size > 0 { splits_at_count(windows[..windows.size - 1], test) }
}

proof fn at_most(agenda: Agenda, plan: Plan, id: Int, tick: Int) {
  require agenda.allows(plan), 0 <= id < agenda.design.kinds.size
  claim finished(agenda.design, plan.steps, tick, id) <= most_by(agenda, id, tick)

  spec time = agenda.design.kinds[id].time
  splits_at_count(run_of(agenda, id), window => window.earliest + time <= tick)
  timetable.finished_by(
    agenda.design,
    plan,
    agenda.deadline,
    id,
    most_by(agenda, id, tick) + 1,
    tick,
  )
}

spec fn has_needs(design: Design, plan: Plan, kind: Kind, tick: Int) -> Bool {
  timetable.is_ready_for(design, plan.steps, tick, kind.cost, kind.needs)
    and if kind.workplace is some(place) { finished(design, plan.steps, tick, place) >= 1 }
}

proof fn needs_are_met(agenda: Agenda, id: Int) {
  require 0 <= id < agenda.design.kinds.size
  claim every plan: Plan {
    if agenda.allows(plan) and nth(plan.steps, id, 0) < no_latest {
      has_needs(agenda.design, plan, agenda.design.kinds[id], nth(plan.steps, id, 0))
    }
  } by {
    timetable.needs_come_first(agenda.design, plan, agenda.deadline, id, nth(plan.steps, id, 0))
  }
}

proof fn needs_are_due(agenda: Agenda, id: Int) {
  require run_of(agenda, id).size > 0, run_of(agenda, id)[0].latest < no_latest

  spec tick = run_of(agenda, id)[0].latest
  claim every plan: Plan {
    if agenda.allows(plan) {
      has_needs(agenda.design, plan, agenda.design.kinds[id], tick)
    }
  } by {
    timetable.needs_come_first(agenda.design, plan, agenda.deadline, id, tick)
  }
}

// A job can't begin until the one that's `at_once` places before it has finished.
proof fn turns_are_taken(agenda: Agenda, id: Int) {
  require 0 <= id < agenda.design.kinds.size

  spec kind = agenda.design.kinds[id]
  spec at_once = max(most_at_once(agenda, kind), 1)
  claim every plan: Plan {
    every n in at_once..run_of(agenda, id).size {
      if agenda.allows(plan) {
        nth(plan.steps, id, n) >= min(nth(plan.steps, id, n - at_once) + kind.time, no_latest)
      }
    }
  } by {
    spec tick = nth(plan.steps, id, n)
    if kind.workplace is some(place) {
      timetable.jobs_take_turns(agenda.design, plan, agenda.deadline, id, place, tick)
      timetable.begins_in_time(agenda.design, plan, agenda.deadline, id, n)
      at_most(agenda, plan, place, agenda.deadline)
      timetable.bought_by(agenda.design, plan, agenda.deadline, id, n, tick)
      timetable.bought_by(agenda.design, plan, agenda.deadline, id, n - at_once, tick - kind.time)
    }
  }
}

proof fn earlier_jobs_are_done(agenda: Agenda, id: Int, place: Int, n: Int, tick: Int) {
  require 0 <= n < run_of(agenda, id).size, run_of(agenda, id)[n].latest <= tick < no_latest
  require agenda.design.kinds[id].workplace == place
  claim every plan: Plan {
    if agenda.allows(plan) {
      finished(agenda.design, plan.steps, tick, id)
        >= agenda.design.kinds[id].start + n + 1 - most_by(agenda, place, tick)
    }
  } by {
    timetable.jobs_take_turns(agenda.design, plan, agenda.deadline, id, place, tick)
    at_most(agenda, plan, place, tick)
    timetable.bought_by(agenda.design, plan, agenda.deadline, id, n, tick)
    timetable.finished_is_bought(agenda.design, plan.steps, id, tick)
  }
}

spec fn provided(design: Design, plan: Plan, tick: Int, shares: [Amount]) -> Int {
  range_list(0, shares.size).sum(id => finished(design, plan.steps, tick, id) * shares[id])
}

spec fn most_provided(agenda: Agenda, tick: Int, shares: [Amount]) -> Int {
  range_list(0, shares.size).sum(id => most_by(agenda, id, tick) * shares[id])
}

proof fn each_does_its_share(agenda: Agenda, shares: [Amount], total: Int, tick: Int) {
  require shares.size == agenda.design.kinds.size

  spec spare = most_provided(agenda, tick, shares) - total
  claim every plan: Plan {
    every id in 0..shares.size {
      if agenda.allows(plan) and provided(agenda.design, plan, tick, shares) >= total {
        spare >= 0
          and if shares[id] > 0 {
            finished(agenda.design, plan.steps, tick, id)
              >= most_by(agenda, id, tick) - spare / shares[id]
          }
      }
    }
  } by {
    one_gap_is_within_all(agenda, plan, shares, tick, id)
  }
}

proof fn one_gap_is_within_all(agenda: Agenda, plan: Plan, shares: [Amount], tick: Int, id: Int) {
  require agenda.allows(plan), 0 <= id < shares.size <= agenda.design.kinds.size

  spec gap = most_by(agenda, id, tick) - finished(agenda.design, plan.steps, tick, id)
  claim 0
    <= gap * shares[id]
    <= most_provided(agenda, tick, shares) - provided(agenda.design, plan, tick, shares)

  spec last = shares.size - 1
  spec (most, count) =
    (most_by(agenda, last, tick), finished(agenda.design, plan.steps, tick, last))
  at_most(agenda, plan, last, tick)
  prove most_provided(agenda, tick, shares)
    == most_provided(agenda, tick, shares[..last]) + most * shares[last]
  prove provided(agenda.design, plan, tick, shares)
    == provided(agenda.design, plan, tick, shares[..last]) + count * shares[last]
  if last > 0 {
    one_gap_is_within_all(agenda, plan, shares[..last], tick, min(id, last - 1))
  }
}

spec fn are_required(agenda: Agenda, purchases: [Step]) -> Bool {
  every i, purchase in purchases {
    purchase.kind < agenda.design.kinds.size
      and purchase.at <= agenda.deadline
      and every later in i..purchases.size { purchase.at <= purchases[later].at }
  }
    and every id in 0..agenda.design.kinds.size {
      every tick in 0..no_latest { bought(purchases, id, tick) <= fewest_by(agenda, id, tick) }
    }
}

// What the purchases that can't wait beyond `tick` come to.
spec fn owed(agenda: Agenda, tick: Int, prices: [Amount]) -> Int {
  range_list(0, prices.size).sum(id => fewest_by(agenda, id, tick) * prices[id])
}

spec fn is_owed(agenda: Agenda, checkpoint: Checkpoint) -> Bool {
  Checkpoint { tick, due } = checkpoint
  0 <= tick <= agenda.deadline and every r, amount in agenda.design.goal.stock {
    due[r]
      <= owed(agenda, tick, timetable.costs(agenda.design, r))
        + if tick == agenda.deadline { amount } else { 0 }
  }
}

proof fn first_purchases_are_owed(
  agenda: Agenda,
  purchases: [Step],
  size: Int,
  tick: Int,
  prices: [Amount],
) {
  require are_required(agenda, purchases), prices.size == agenda.design.kinds.size
  require 0 <= size <= purchases.size,
    0 <= tick < no_latest,
    size == 0 or purchases[size - 1].at <= tick
  claim paid(purchases[..size], no_latest, prices) <= owed(agenda, tick, prices)

  prove paid(purchases[..size], no_latest, prices) == paid(purchases[..size], tick, prices)
  prove paid(purchases[..size], tick, prices) <= paid(purchases, tick, prices)

  timetable.paid_by_kind(purchases, tick, prices)
  prove every id, price in prices {
    bought(purchases, id, tick) * price <= fewest_by(agenda, id, tick) * price
  }
}

proof fn at_least(agenda: Agenda, plan: Plan, id: Int, tick: Int) {
  require agenda.allows(plan), tick < no_latest
  claim bought(plan.steps, id, tick) >= fewest_by(agenda, id, tick)

  splits_at_fewest(agenda, id, tick)
  if fewest_by(agenda, id, tick) > 0 {
    timetable.bought_by(
      agenda.design,
      plan,
      agenda.deadline,
      id,
      fewest_by(agenda, id, tick) - 1,
      tick,
    )
  }
}

proof fn owed_is_paid(agenda: Agenda, plan: Plan, tick: Int, prices: [Amount]) {
  require agenda.allows(plan), tick < no_latest
  claim owed(agenda, tick, prices) <= paid(plan.steps, tick, prices)

  timetable.paid_by_kind(plan.steps, tick, prices)
  prove every id, price in prices {
    fewest_by(agenda, id, tick) * price <= bought(plan.steps, id, tick) * price
  } by {
    at_least(agenda, plan, id, tick)
  }
}

proof fn workers_are_housed(agenda: Agenda, purchases: [Step]) {
  spec design = agenda.design

  require design.has_housing(), are_required(agenda, purchases)
  require every purchase in purchases { design.kinds[purchase.kind].is_worker }

  claim every plan: Plan {
    every i, purchase in purchases {
      if agenda.allows(plan) {
        rulebook.workers(design, []) + i < rulebook.homes(design, plan.steps, purchase.at)
      }
    }
  } by {
    spec (prices, tick) = (timetable.homes_taken(design), purchase.at)
    first_purchases_are_owed(agenda, purchases, i + 1, tick, prices)
    prove paid(purchases[..i + 1], no_latest, prices) == i + 1
    owed_is_paid(agenda, plan, tick, prices)
    timetable.never_overcrowds(design, plan.steps, tick)
  }
}

spec fn yield_of(design: Design, id: Int, r: Int) -> Int {
  claim result >= 0

  kind = design.kinds.get(id) else return 0
  kind.yields.get(r) else 0
}

spec fn first_income(design: Design, r: Int) -> Int {
  range_list(0, design.kinds.size).sum(id => design.kinds[id].start * yield_of(design, id, r))
}

// What a purchase that's made at `at` adds, less its cost if that isn't already due.
spec fn gain_at(kind: Kind, at: Int, latest: Int, r: Int, tick: Int) -> Int {
  cost = if latest <= tick { 0 } else { kind.cost.get(r) else 0 }
  max((kind.yields.get(r) else 0) * (tick - at - kind.time) - cost, 0)
}

spec fn real_gain(agenda: Agenda, plan: Plan, id: Int, r: Int, tick: Int, first: Int) -> Int {
  kind = agenda.design.kinds.get(id) else return 0
  run = run_of(agenda, id)
  range_list(max(first, 0), run.size)
    .sum(n => gain_at(kind, nth(plan.steps, id, n), run[n].latest, r, tick))
}

spec fn most_gain(agenda: Agenda, id: Int, r: Int, tick: Int) -> Int {
  kind = agenda.design.kinds.get(id) else return 0
  if yield_of(agenda.design, id, r) == 0 { return 0 }
  run_of(agenda, id).sum(window => gain_at(kind, window.earliest, window.latest, r, tick))
}

spec fn real_gains(agenda: Agenda, plan: Plan, r: Int, tick: Int, kinds: Int) -> Int {
  range_list(0, kinds).sum(id => real_gain(agenda, plan, id, r, tick, 0))
}

spec fn most_gains(agenda: Agenda, r: Int, tick: Int, kinds: Int) -> Int {
  range_list(0, kinds).sum(id => most_gain(agenda, id, r, tick))
}

proof fn real_is_at_most(agenda: Agenda, plan: Plan, id: Int, r: Int, tick: Int) {
  require agenda.allows(plan), 0 <= id < agenda.design.kinds.size
  claim real_gain(agenda, plan, id, r, tick, 0) <= most_gain(agenda, id, r, tick)
}

proof fn each_gathers_its_share(agenda: Agenda, r: Int, tick: Int) {
  spec kinds = agenda.design.kinds.size
  claim every plan: Plan {
    every id in 0..kinds {
      if agenda.allows(plan) {
        0
          <= most_gain(agenda, id, r, tick) - real_gain(agenda, plan, id, r, tick, 0)
          <= most_gains(agenda, r, tick, kinds) - real_gains(agenda, plan, r, tick, kinds)
      }
    }
  } by {
    one_gain_gap_is_within_all(agenda, plan, r, tick, id, kinds)
  }

  claim every plan: Plan {
    if agenda.allows(plan) {
      real_gains(agenda, plan, r, tick, kinds) <= most_gains(agenda, r, tick, kinds)
    }
  }
}

proof fn one_gain_gap_is_within_all(
  agenda: Agenda,
  plan: Plan,
  r: Int,
  tick: Int,
  id: Int,
  kinds: Int,
) {
  require agenda.allows(plan), 0 <= id < kinds <= agenda.design.kinds.size
  claim 0
    <= most_gain(agenda, id, r, tick) - real_gain(agenda, plan, id, r, tick, 0)
    <= most_gains(agenda, r, tick, kinds) - real_gains(agenda, plan, r, tick, kinds)

  real_is_at_most(agenda, plan, kinds - 1, r, tick)
  if kinds > 1 {
    one_gain_gap_is_within_all(agenda, plan, r, tick, min(id, kinds - 2), kinds - 1)
  }
}

proof fn sooner_gains_more(before: Agenda, after: Agenda, id: Int, r: Int, tick: Int, first: Int) {
  require is_sooner(before, after), 0 <= id < before.design.kinds.size
  claim every plan: Plan {
    real_gain(after, plan, id, r, tick, first) >= real_gain(before, plan, id, r, tick, first)
  } by {
    spec kind = before.design.kinds[id]
    prove every n, window in run_of(after, id) {
      gain_at(kind, nth(plan.steps, id, n), window.latest, r, tick)
        >= gain_at(kind, nth(plan.steps, id, n), run_of(before, id)[n].latest, r, tick)
    }
  }
}

proof fn rest_gather_the_rest(agenda: Agenda, id: Int, r: Int, tick: Int, n: Int) {
  require 0 <= n < run_of(agenda, id).size

  spec (kind, window) = (agenda.design.kinds[id], run_of(agenda, id)[n])
  claim every plan: Plan {
    if agenda.allows(plan) {
      real_gain(agenda, plan, id, r, tick, n)
        <= gain_at(kind, window.earliest, window.latest, r, tick)
          + real_gain(agenda, plan, id, r, tick, n + 1)
    }
  }
}

// How much less than purchase `n` each from it on has to add, by waiting its turn and by its cost.
spec fn losses(agenda: Agenda, id: Int, n: Int, r: Int, tick: Int) -> [Int] {
  kind = agenda.design.kinds.get(id) else return []
  run = run_of(agenda, id)
  if not (0 <= n <= run.size) { return [] }
  at_once = max(most_at_once(agenda, kind), 1)
  range_list(0, run.size - n).map(i => {
    cost = if run[n + i].latest <= tick { 0 } else { kind.cost.get(r) else 0 }
    yield_of(agenda.design, id, r) * (i / at_once * kind.time) + cost
  })
}

spec fn falls_short(losses: [Int], first_gain: Int, missing: Int) -> Bool {
  losses.sum(loss => max(first_gain - loss, 0)) < missing
}

spec fn only_rise(losses: [Int]) -> Bool {
  every i in 0..losses.size {
    every j in i..losses.size { losses[i] <= losses[j] }
  }
}

proof fn losses_rise(agenda: Agenda, id: Int, n: Int, r: Int, tick: Int) {
  require 0 <= n < run_of(agenda, id).size
  claim only_rise(losses(agenda, id, n, r, tick))
}

// Where one more sharer would no longer help, a shorter lead can't be made up by any number.
proof fn best_sharing(losses: [Int], sharers: Int, missing: Int, yields: Int, lead: Int) {
  require only_rise(losses), 0 < sharers <= losses.size, yields > 0

  spec work = missing + losses[..sharers].sum()

  require losses[sharers - 1] * sharers < work,
    sharers == losses.size or losses[sharers] * sharers >= work
  require lead == work.ceil_div(yields * sharers)

  claim falls_short(losses, yields * (lead - 1), missing)

  spec first_gain = yields * (lead - 1)
  spec most = max(first_gain, losses[sharers - 1])
  sharers_gain_at_most(losses[..sharers], first_gain, most)
}

proof fn sharers_gain_at_most(losses: [Int], first_gain: Int, most: Int) {
  require first_gain <= most, every loss in losses { loss <= most }
  claim losses.sum(loss => max(first_gain - loss, 0)) <= most * losses.size - losses.sum()

  if losses.size > 0 {
    sharers_gain_at_most(losses[..losses.size - 1], first_gain, most)
  }
}

proof fn waits_its_turn(agenda: Agenda, plan: Plan, id: Int, n: Int, i: Int) {
  require agenda.allows(plan), 0 <= n, 0 <= i < run_of(agenda, id).size - n
  decreases i

  spec kind = agenda.design.kinds[id]
  spec at_once = max(most_at_once(agenda, kind), 1)
  claim nth(plan.steps, id, n + i)
    >= min(nth(plan.steps, id, n) + i / at_once * kind.time, no_latest)

  if i < at_once {
    timetable.nth_rises(agenda.design, plan, agenda.deadline, id, n, n + i)
  } else {
    waits_its_turn(agenda, plan, id, n, i - at_once)
    turns_are_taken(agenda, id)
  }
}

proof fn lead_is_needed(
  agenda: Agenda,
  id: Int,
  n: Int,
  r: Int,
  missing: Int,
  tick: Int,
  lead: Int,
) {
  require 0 <= n < run_of(agenda, id).size, tick < no_latest
  require falls_short(
    losses(agenda, id, n, r, tick),
    yield_of(agenda.design, id, r) * (lead - 1),
    missing,
  )
  claim every plan: Plan {
    if agenda.allows(plan) and real_gain(agenda, plan, id, r, tick, n) >= missing {
      finished(agenda.design, plan.steps, tick - lead, id) > agenda.design.kinds[id].start + n
    }
  } by {
    spec kind = agenda.design.kinds[id]
    timetable.finished_by(agenda.design, plan, agenda.deadline, id, kind.start + n + 1, tick - lead)
    if nth(plan.steps, id, n) >= min(tick - lead - kind.time + 1, no_latest) {
      late_gains_little(agenda, plan, id, n, r, tick, lead, run_of(agenda, id).size - n)
    }
  }
}

proof fn late_gains_little(
  agenda: Agenda,
  plan: Plan,
  id: Int,
  n: Int,
  r: Int,
  tick: Int,
  lead: Int,
  size: Int,
) {
  require agenda.allows(plan), 0 <= n < run_of(agenda, id).size, tick < no_latest

  spec (kind, run) = (agenda.design.kinds[id], run_of(agenda, id))

  require 0 <= size <= run.size - n,
    nth(plan.steps, id, n) >= min(tick - lead - kind.time + 1, no_latest)

  spec (yields, all) = (yield_of(agenda.design, id, r), losses(agenda, id, n, r, tick))
  claim range_list(n, n + size)
      .sum(m => gain_at(kind, nth(plan.steps, id, m), run[m].latest, r, tick))
    <= all[..size].sum(loss => max(yields * (lead - 1) - loss, 0))

  if size == 0 { return }
  spec i = size - 1
  late_gains_little(agenda, plan, id, n, r, tick, lead, i)
  waits_its_turn(agenda, plan, id, n, i)
  spec (at, lag) = (nth(plan.steps, id, n + i), i / max(most_at_once(agenda, kind), 1) * kind.time)
  prove yields * (tick - at - kind.time) <= max(yields * (lead - 1) - yields * lag, 0)
  prove gain_at(kind, at, run[n + i].latest, r, tick) <= max(yields * (lead - 1) - all[i], 0)
}

// For how many ticks, added up, the first `size` that a plan buys of a kind have been finished.
spec fn worked(plan: Plan, id: Int, time: Int, tick: Int, size: Int) -> Int {
  range_list(0, size).sum(n => max(tick - nth(plan.steps, id, n) - time, 0))
}

proof fn worked_one_more(
  design: Design,
  plan: Plan,
  deadline: Int,
  id: Int,
  time: Int,
  tick: Int,
  size: Int,
) {
  require meets(design, plan, deadline), size >= 0, time >= 0, tick < no_latest
  claim worked(plan, id, time, tick + 1, size)
    == worked(plan, id, time, tick, size) + min(bought(plan.steps, id, tick - time), size)

  if size == 0 { return }
  worked_one_more(design, plan, deadline, id, time, tick, size - 1)
  timetable.bought_by(design, plan, deadline, id, size - 1, tick - time)
}

spec fn yielded(agenda: Agenda, plan: Plan, id: Int, r: Int, tick: Int) -> Int {
  kind = agenda.design.kinds.get(id) else return 0
  yield_of(agenda.design, id, r) * worked(plan, id, kind.time, tick, run_of(agenda, id).size)
}

proof fn gathered_by_kind(agenda: Agenda, plan: Plan, r: Int, tick: Int) {
  require agenda.allows(plan), 0 <= tick < no_latest

  spec design = agenda.design
  claim rulebook.gathered(design, plan.steps, tick, r)
    == first_income(design, r) * tick
      + range_list(0, design.kinds.size).sum(id => yielded(agenda, plan, id, r, tick))

  if tick == 0 {
    prove every id in 0..design.kinds.size { yielded(agenda, plan, id, r, 0) == 0 }

    return
  }

  gathered_by_kind(agenda, plan, r, tick - 1)
  prove every id in 0..design.kinds.size {
    finished(design, plan.steps, tick - 1, id) * yield_of(design, id, r)
      == design.kinds[id].start * yield_of(design, id, r)
        + yielded(agenda, plan, id, r, tick)
        - yielded(agenda, plan, id, r, tick - 1)
  } by {
    spec (time, size) = (design.kinds[id].time, run_of(agenda, id).size)
    worked_one_more(design, plan, agenda.deadline, id, time, tick - 1, size)
    timetable.bought_by(design, plan, agenda.deadline, id, size, tick - 1 - time)
    timetable.finished_is_bought(design, plan.steps, id, tick - 1)
  }
}

proof fn kind_pays_its_way(agenda: Agenda, plan: Plan, id: Int, r: Int, tick: Int, size: Int) {
  require agenda.allows(plan), 0 <= id < agenda.design.kinds.size, tick < no_latest

  spec (kind, run) = (agenda.design.kinds[id], run_of(agenda, id))

  require 0 <= size <= run.size

  spec unforced = min(bought(plan.steps, id, tick), size) - min(fewest_by(agenda, id, tick), size)
  claim yield_of(agenda.design, id, r) * worked(plan, id, kind.time, tick, size)
      - unforced * (kind.cost.get(r) else 0)
    <= range_list(0, size).sum(n => gain_at(kind, nth(plan.steps, id, n), run[n].latest, r, tick))

  if size == 0 { return }
  kind_pays_its_way(agenda, plan, id, r, tick, size - 1)
  timetable.bought_by(agenda.design, plan, agenda.deadline, id, size - 1, tick)
  splits_at_fewest(agenda, id, tick)
  spec at = nth(plan.steps, id, size - 1)
  prove worked(plan, id, kind.time, tick, size)
    == worked(plan, id, kind.time, tick, size - 1) + max(tick - at - kind.time, 0)
}

proof fn shortfall_is_gathered(
  first: Agenda,
  agenda: Agenda,
  checkpoint: Checkpoint,
  r: Int,
  shortfall: Int,
) {
  spec (design, tick) = (agenda.design, checkpoint.tick)

  require is_sooner(first, agenda), is_owed(first, checkpoint), 0 <= r < design.resources.size
  require shortfall
    == checkpoint.due[r] - design.resources[r].start - first_income(design, r) * tick

  claim every plan: Plan {
    if agenda.allows(plan) {
      real_gains(agenda, plan, r, tick, design.kinds.size) >= shortfall
    }
  } by {
    spec prices = timetable.costs(design, r)
    timetable.stays_within_means(design, plan, agenda.deadline, tick, r)
    gathered_by_kind(agenda, plan, r, tick)
    timetable.paid_by_kind(plan.steps, tick, prices)
    kinds_pay_their_way(first, agenda, plan, r, tick, design.kinds.size)
  }
}

proof fn kinds_pay_their_way(
  first: Agenda,
  agenda: Agenda,
  plan: Plan,
  r: Int,
  tick: Int,
  kinds: Int,
) {
  require is_sooner(first, agenda),
    agenda.allows(plan),
    0 <= kinds <= agenda.design.kinds.size,
    tick < no_latest

  spec (ids, prices) = (range_list(0, kinds), timetable.costs(agenda.design, r))
  claim ids.sum(id => yielded(agenda, plan, id, r, tick))
      + ids.sum(id => fewest_by(first, id, tick) * prices[id])
    <= real_gains(agenda, plan, r, tick, kinds)
      + ids.sum(id => bought(plan.steps, id, tick) * prices[id])

  if kinds == 0 { return }
  spec last = kinds - 1
  kinds_pay_their_way(first, agenda, plan, r, tick, last)
  spec size = run_of(agenda, last).size
  kind_pays_its_way(agenda, plan, last, r, tick, size)
  timetable.bought_by(agenda.design, plan, agenda.deadline, last, size, tick)
  sooner_run(first, agenda, last, tick)
  prove fewest_by(first, last, tick) * prices[last] <= fewest_by(agenda, last, tick) * prices[last]
  prove yielded(agenda, plan, last, r, tick) + fewest_by(agenda, last, tick) * prices[last]
    <= real_gain(agenda, plan, last, r, tick, 0) + bought(plan.steps, last, tick) * prices[last]
}

proof fn goal_is_due(agenda: Agenda) {
  spec design = agenda.design
  claim every plan: Plan {
    if agenda.allows(plan) {
      timetable.is_ready_for(
        design, plan.steps, agenda.deadline, design.goal.stock, design.goal.counts,
      )
    }
  } by {
    timetable.goal_is_met(design, plan, agenda.deadline)
  }
}

proof fn listed_are_fixed(agenda: Agenda, id: Int) {
  require 0 <= id < agenda.design.kinds.size

  spec (design, kind) = (agenda.design, agenda.design.kinds[id])
  spec own = design.listed.filter(step => step.kind == id)
  claim every plan: Plan {
    if agenda.allows(plan) {
      nth(plan.steps, id, own.size) >= design.listed_until() and every n, step in own {
        nth(plan.steps, id, n) == step.at
          and finished(design, plan.steps, step.at + kind.time, id) >= kind.start + n + 1
      }
    }
  } by {
    timetable.listed_come_first(design, plan, agenda.deadline, id)
    prove every n, step in own {
      finished(design, plan.steps, step.at + kind.time, id) >= kind.start + n + 1
    } by {
      timetable.finished_by(
        design,
        plan,
        agenda.deadline,
        id,
        kind.start + n + 1,
        step.at + kind.time,
      )
    }
  }
}

proof fn listed_are_in_time(agenda: Agenda) {
  claim every plan: Plan {
    if agenda.allows(plan) { agenda.design.listed_until() <= agenda.deadline }
  } by {
    timetable.listed_come_first(agenda.design, plan, agenda.deadline, 0)
  }
}

proof fn starts_wide_open(agenda: Agenda) {
  spec design = agenda.design

  require every window in agenda.all_windows { window == Window {} }
  require every id, kind in design.kinds {
    run_of(agenda, id).size == quotas.most_useful(design)[id] - kind.start
  }

  claim every plan: Plan {
    if meets(design, plan, agenda.deadline) and quotas.is_within(design, plan) {
      agenda.allows(plan)
    }
  } by {
    prove every id in 0..design.kinds.size {
      nth(plan.steps, id, run_of(agenda, id).size) == no_latest
    } by {
      timetable.bought_by(design, plan, agenda.deadline, id, run_of(agenda, id).size, 0)
    }
  }
}

proof fn too_late_for(agenda: Agenda, id: Int, count: Int, tick: Int) {
  require 0 <= id < agenda.design.kinds.size

  spec kind = agenda.design.kinds[id]
  claim every plan: Plan {
    if agenda.allows(plan) and finished(agenda.design, plan.steps, tick, id) < count {
      nth(plan.steps, id, count - kind.start - 1) >= min(tick + 1 - kind.time, no_latest)
    }
  } by {
    timetable.finished_by(agenda.design, plan, agenda.deadline, id, count, tick)
  }
}
