// The slow and obvious answer. On each tick it tries every set of purchases, including none, so it
// doesn't assume that buying early is best. It has no lanes or bounds, and only drops a position
// that it has already been in.
import ./counts { Count, KindId }
import ./design { Design, Kind, Step }
import ./word { Amount }

// A job is a kind and the ticks that it has left.
pub data Position { stock: List<Int>, finished: List<Int>, jobs: List<(Int, Int)> }

pub fn at_start(design: Design) -> Position {
  Position {
    stock: design.resources.map(resource => Int(resource.start)),
    finished: design.kinds.map(kind => Int(kind.start)),
    jobs: [],
  }
}

// The village once the listed steps are made, and the tick of the last.
pub fn after_listed(design: Design) -> (Position, Int) {
  var position = at_start(design), now = 0
  for step in design.listed {
    while now < step.at { (position, now) = (ticked(design, position), now + 1) }
    position = bought(design, position, step.kind) else panic("the listed steps are legal")
  }

  (position, now)
}

// A stock with no cap never comes back to where it was. So for telling whether a position is new,
// it only counts as far as would buy all that's left and meet the goal.
fn gist(design: Design, take position: Position) -> Position {
  for r, resource in design.resources {
    if resource.cap is not none { continue }
    var enough = Int(design.goal.stock[r])
    for id, kind in design.kinds {
      enough += (kind.limit - position.finished[id]) * kind.cost[r]
    }

    position.stock[r] = min(position.stock[r], enough)
  }

  position
}

pub fn fastest_finish(design: Design) -> Int? {
  (start, first_tick) = after_listed(design)
  var seen = Set.of([gist(design, start)]), pending: List<Position> = [start], now = first_tick
  while not pending.is_empty() {
    var next_tick = List<Position>()
    while pending.pop() is some(position) {
      if has(position, design.goal.stock, design.goal.counts) { return now }
      for id in 0..design.kinds.size {
        if bought(design, position, id) is some(next) and seen.add(gist(design, next)) {
          pending.push(next)
        }
      }

      next_tick.push(ticked(design, position))
    }

    for position in next_tick {
      if seen.add(gist(design, position)) { pending.push(position) }
    }

    now += 1
  }

  none
}

// The steps of an order that get made, and whether the next is stuck rather than dropped.
pub fn played(design: Design, order: [KindId]) -> (List<Step>, Bool) {
  var position = at_start(design), steps = List<Step>(), now = 0
  while steps.size < order.size and not has(position, design.goal.stock, design.goal.counts) {
    if bought(design, position, order[steps.size]) is some(next) {
      steps.push(Step { kind: order[steps.size], at: now })
      position = next
    } else {
      next = ticked(design, position)
      if gist(design, next) == gist(design, position) or now == 32_767 { return (steps, true) }
      (position, now) = (next, now + 1)
    }
  }

  (steps, false)
}

pub fn has(position: Position, stock: [Amount], finished: [Count]) -> Bool {
  for r, amount in stock {
    if position.stock[r] < amount { return false }
  }

  for id, count in finished {
    if position.finished[id] < count { return false }
  }

  true
}

fn total(design: Design, position: Position, property: fn(Kind) -> Int) -> Int {
  var sum = 0
  for id, count in position.finished {
    if count > 0 { sum += count * property(design.kinds[id]) }
  }

  sum
}

pub fn bought(design: Design, position: Position, id: Int) -> Position? {
  kind = design.kinds[id]
  if position.finished[id] + position.jobs.count(job => job.0 == id) >= kind.limit { return none }
  if not has(position, kind.cost, kind.needs) { return none }
  if kind.workplace is some(place) {
    busy = position.jobs.count(job => design.kinds[job.0].workplace == place)
    if busy >= position.finished[place] { return none }
  }

  if kind.is_worker and design.kinds.any(other => other.houses > 0) {
    workers = total(design, position, other => Int(other.is_worker))
      + position.jobs.count(job => design.kinds[job.0].is_worker)
    if workers >= total(design, position, other => other.houses) { return none }
  }

  var next = position
  for r, cost in kind.cost { next.stock[r] -= cost }
  next.jobs.push((id, kind.time))
  next.jobs.sort()
  next
}

pub fn storage(design: Design, position: Position, r: Int) -> Int? {
  cap = try design.resources[r].cap
  cap + total(design, position, kind => kind.stores[r])
}

pub fn ticked(design: Design, position: Position) -> Position {
  var next = Position { ..position, jobs: [] }
  for r in 0..design.resources.size {
    next.stock[r] += total(design, position, kind => kind.yields[r])
    if storage(design, position, r) is some(room) { next.stock[r] = min(next.stock[r], room) }
  }

  for (id, left) in position.jobs {
    if left == 1 { next.finished[id] += 1 } else { next.jobs.push((id, left - 1)) }
  }

  next
}
