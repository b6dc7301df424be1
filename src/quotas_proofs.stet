// Why a plan is as fast without what it buys beyond the quotas. None of this is ever run.
part of quotas

spec fn are_enough(design: Design, most: [Count]) -> Bool {
  most.size == design.kinds.size and every id, kind in design.kinds {
    kind.start <= most[id] <= kind.limit
      and (most[id] == kind.limit or is_plenty(design, most, id, most[id]))
  }
}

// Nothing within the quotas could gain from more than `count` of a kind.
spec fn is_plenty(design: Design, most: [Count], id: Int, count: Int) -> Bool {
  kind = design.kinds.get(id) else return false
  every amount in kind.yields { amount == 0 }
    and every amount in kind.stores { amount == 0 }
    and count >= design.goal.counts[id]
    and count >= begun(design, design.listed, id)
    and every user in 0..design.kinds.size { serves(design, most, user, id, count) }
    and (kind.houses == 0 or count * kind.houses >= unhoused(design, most, id, design.kinds.size))
}

spec fn serves(design: Design, most: [Count], user: Int, id: Int, count: Int) -> Bool {
  kind = design.kinds.get(user) else return false
  most.get(user) == kind.start or (kind.workplace != id and (kind.needs.get(id) else 0) <= count)
}

// Among the first few kinds, the most workers, less the housing that other kinds start with.
spec fn unhoused(design: Design, most: [Count], id: Int, kinds: Int) -> Int {
  range_list(0, kinds).sum(other => unhoused_by(design, most, id, other))
}

spec fn unhoused_by(design: Design, most: [Count], id: Int, other: Int) -> Int {
  kind = design.kinds.get(other) else return 0
  workers = if kind.is_worker { most.get(other) else 0 } else { 0 }
  workers - if other == id { 0 } else { kind.start * kind.houses }
}

proof fn still_enough(design: Design, most: [Count], id: Int, count: Count) {
  require are_enough(design, most), 0 <= id < most.size, design.kinds[id].start <= count < most[id]
  require is_plenty(design, most, id, count)

  spec fewer = most.with_item_at(id, count)
  claim are_enough(design, fewer)
}

spec fn kept(design: Design, most: [Count], finish: Int, steps: [Step]) -> [Step] {
  claim result.size <= steps.size

  last = steps.last() else return []
  before = kept(design, most, finish, steps[..steps.size - 1])
  has_room = begun(design, before, last.kind) < (most.get(last.kind) else 0)
  is_wanted = steps.size <= design.listed.size or ready_at(design, last) <= finish
  if has_room and is_wanted { before + [last] } else { before }
}

// Every listed step is kept, and any other is finished in time.
proof fn kept_begin_as_listed(design: Design, most: [Count], finish: Int, steps: [Step]) {
  spec size = min(steps.size, design.listed.size)

  require are_enough(design, most), are_legal(design, steps), steps[..size] == design.listed[..size]

  spec fewer = kept(design, most, finish, steps)
  claim steps[..size].is_prefix_of(fewer)
  claim every i, step in fewer { i < size or ready_at(design, step) <= finish }

  last = steps.last() else return
  spec before = steps[..steps.size - 1]
  kept_begin_as_listed(design, most, finish, before)
  if steps.size == size {
    prove begun(design, steps, last.kind) <= begun(design, design.listed, last.kind)
  }
}

proof fn kept_are_no_later(design: Design, most: [Count], finish: Int, steps: [Step]) {
  require are_legal(design, steps)
  claim last_at(kept(design, most, finish, steps)) <= last_at(steps)

  if steps.size == 0 { return }
  kept_are_no_later(design, most, finish, steps[..steps.size - 1])
}

proof fn kept_counts(
  design: Design,
  most: [Count],
  finish: Int,
  steps: [Step],
  tick: Int,
  id: Int,
) {
  require are_enough(design, most), are_legal(design, steps), tick <= finish, 0 <= id < most.size

  spec fewer = kept(design, most, finish, steps)
  claim finished(design, fewer, tick, id) == min(finished(design, steps, tick, id), most[id])
  claim begun(design, fewer, id) <= min(begun(design, steps, id), most[id])
  claim finished(design, steps, tick, id) <= begun(design, steps, id) <= design.kinds[id].limit
  claim rulebook.busy(design, fewer, tick, id) <= rulebook.busy(design, steps, tick, id)

  last = steps.last() else return
  spec before = steps[..steps.size - 1]
  timetable.legal_before_last(design, steps)
  kept_counts(design, most, finish, before, tick, id)
  spec kept_before = kept(design, most, finish, before)
  prove finished(design, kept_before, tick, id) <= begun(design, kept_before, id)
  prove if last.kind == id and ready_at(design, last) <= tick {
    finished(design, before, tick, id) == begun(design, before, id)
  }
}

proof fn kept_gather_as_much(
  design: Design,
  most: [Count],
  finish: Int,
  steps: [Step],
  tick: Int,
  r: Int,
) {
  require are_enough(design, most), are_legal(design, steps), tick <= finish

  spec fewer = kept(design, most, finish, steps)
  claim rulebook.income(design, fewer, tick, r) == rulebook.income(design, steps, tick, r)
  claim rulebook.storage(design, fewer, tick, r) == rulebook.storage(design, steps, tick, r)

  prove every id, kind in design.kinds {
    finished(design, fewer, tick, id) == finished(design, steps, tick, id)
      or ((kind.yields.get(r) else 0) == 0 and (kind.stores.get(r) else 0) == 0)
  } by {
    kept_counts(design, most, finish, steps, tick, id)
  }
}

proof fn kept_leave_more(
  design: Design,
  most: [Count],
  finish: Int,
  steps: [Step],
  tick: Int,
  r: Int,
) {
  require are_enough(design, most), are_legal(design, steps), last_at(steps) <= tick <= finish
  decreases steps.size + tick
  claim stock(design, kept(design, most, finish, steps), tick, r) >= stock(design, steps, tick, r)

  last = steps.last() else return
  if last.at == tick {
    kept_leave_more(design, most, finish, steps[..steps.size - 1], tick, r)
  } else {
    kept_are_no_later(design, most, finish, steps)
    kept_leave_more(design, most, finish, steps, tick - 1, r)
    kept_gather_as_much(design, most, finish, steps, tick - 1, r)
  }
}

proof fn kept_have_enough(
  design: Design,
  most: [Count],
  finish: Int,
  steps: [Step],
  tick: Int,
  cost: [Amount],
  needs: [Count],
) {
  require are_enough(design, most), are_legal(design, steps), last_at(steps) <= tick <= finish
  require rulebook.has(design, steps, tick, cost, needs), needs.size == most.size
  require every id, count in needs { count <= most[id] or most[id] == design.kinds[id].limit }

  spec fewer = kept(design, most, finish, steps)
  claim rulebook.has(design, fewer, tick, cost, needs) and last_at(fewer) <= tick

  kept_are_no_later(design, most, finish, steps)
  prove every r, amount in cost { stock(design, fewer, tick, r) >= amount } by {
    kept_leave_more(design, most, finish, steps, tick, r)
  }

  prove every id, count in needs { finished(design, fewer, tick, id) >= count } by {
    kept_counts(design, most, finish, steps, tick, id)
  }
}

// Either no house was left out, or those of one kind are enough for every worker in the quotas.
proof fn kept_have_a_home(
  design: Design,
  most: [Count],
  finish: Int,
  steps: [Step],
  tick: Int,
  worker: Int,
) {
  require are_enough(design, most),
    are_legal(design, steps),
    tick <= finish,
    0 <= worker < most.size

  spec fewer = kept(design, most, finish, steps)

  require design.kinds[worker].is_worker, begun(design, fewer, worker) < most[worker]
  require rulebook.workers(design, steps) < rulebook.homes(design, steps, tick)

  claim rulebook.workers(design, fewer) < rulebook.homes(design, fewer, tick)

  prove every id in 0..most.size {
    finished(design, fewer, tick, id) == min(finished(design, steps, tick, id), most[id])
      and begun(design, fewer, id) <= min(begun(design, steps, id), most[id])
      and finished(design, steps, tick, id) <= design.kinds[id].limit
  } by {
    kept_counts(design, most, finish, steps, tick, id)
  }

  spec cut = range_list(0, most.size)
    .first_where(id => design.kinds[id].houses > 0 and most[id] < finished(design, steps, tick, id))
  if cut is some(house) {
    one_kind_houses_all(design, most, fewer, tick, worker, house, most.size)
  } else {
    prove every id, kind in design.kinds {
      kind.houses == 0 or finished(design, fewer, tick, id) == finished(design, steps, tick, id)
    }

    prove rulebook.workers(design, fewer) <= rulebook.workers(design, steps)
  }
}

proof fn one_kind_houses_all(
  design: Design,
  most: [Count],
  steps: [Step],
  tick: Int,
  worker: Int,
  house: Int,
  kinds: Int,
) {
  require most.size == design.kinds.size,
    0 <= kinds <= most.size,
    0 <= worker < most.size,
    0 <= house < most.size
  require every id in 0..most.size { begun(design, steps, id) <= most[id] }
  require design.kinds[worker].is_worker, begun(design, steps, worker) < most[worker]
  require finished(design, steps, tick, house) == most[house]

  spec ids = range_list(0, kinds)
  claim ids.sum(id => if design.kinds[id].is_worker { begun(design, steps, id) } else { 0 })
      + Int(worker < kinds)
      + (if house < kinds { most[house] * design.kinds[house].houses } else { 0 })
    <= ids.sum(id => finished(design, steps, tick, id) * design.kinds[id].houses)
      + unhoused(design, most, house, kinds)

  if kinds == 0 { return }
  one_kind_houses_all(design, most, steps, tick, worker, house, kinds - 1)
}

proof fn kept_are_legal(design: Design, most: [Count], finish: Int, steps: [Step]) {
  require are_enough(design, most), are_legal(design, steps), last_at(steps) <= finish
  claim are_legal(design, kept(design, most, finish, steps))

  last = steps.last() else return
  spec before = steps[..steps.size - 1]
  timetable.legal_before_last(design, steps)
  kept_are_legal(design, most, finish, before)
  spec fewer = kept(design, most, finish, before)
  if begun(design, fewer, last.kind) >= most[last.kind] { return }

  spec kind = design.kinds[last.kind]
  prove every id in 0..most.size {
    most[id] == design.kinds[id].limit or serves(design, most, last.kind, id, most[id])
  }

  kept_have_enough(design, most, finish, before, last.at, kind.cost, kind.needs)
  if kind.workplace is some(place) { kept_counts(design, most, finish, before, last.at, place) }
  if kind.is_worker and design.has_housing() {
    kept_have_a_home(design, most, finish, before, last.at, last.kind)
  }
}

proof fn needs_are_begun(design: Design, id: Int) {
  require 0 <= id < design.kinds.size

  spec kind = design.kinds[id]
  claim every steps: List<Step> {
    if are_legal(design, steps) and begun(design, steps, id) > kind.start {
      every needed, count in kind.needs { begun(design, steps, needed) >= count }
        and if kind.workplace is some(place) { begun(design, steps, place) >= 1 }
    }
  } by {
    if steps.find_where(step => step.kind == id) is some(i) {
      prove every other in 0..design.kinds.size {
        finished(design, steps[..i], steps[i].at, other) <= begun(design, steps, other)
      } by {
        prove finished(design, steps[..i], steps[i].at, other) <= begun(design, steps[..i], other)
      }
    }
  }
}
