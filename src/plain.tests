// The search in its plain form, for designs that are too large for the model. It makes the model's
// moves, a tick at a time, and shares no code with the real search. It has no bounds, and only
// drops a position that's no better than one that it has already been in.
import ./design { Design }
import ./model { Position }

// The positions that nothing has beaten, by how many of each kind they've begun.
type Seen { fronts: Map<List<Int>, List<Position>>, plenty: List<Int> }

pub fn fastest_finish(design: Design) -> Int? {
  var seen = Seen { fronts: Map(), plenty: plenty(design) }
  (start, first_tick) = model.after_listed(design)
  var pending: List<Position> = [start], now = first_tick
  while not pending.is_empty() {
    var next_tick = List<Position>(), done = 0
    while done < pending.size {
      position = pending[done]
      done += 1
      if not seen.add(position) { continue }
      if model.has(position, design.goal.stock, design.goal.counts) { return now }
      for id in 0..design.kinds.size {
        if model.bought(design, position, id) is some(next) { pending.push(next) }
      }

      next_tick.push(model.ticked(design, position))
    }

    (pending, now) = (next_tick, now + 1)
  }

  none
}

// Enough of each resource to buy everything and meet the goal. More than that is no better, which
// spares a hopeless search from waiting for a large store to fill.
fn plenty(design: Design) -> List<Int> {
  List.filled_by(design.resources.size, r => {
    design.goal.stock[r] + design.kinds.sum(kind => (kind.limit - kind.start) * kind.cost[r])
  })
}

// Returns false if the position is beaten.
fn Seen.add(edit self, position: Position) -> Bool {
  var begun = copy position.finished
  for (id, _) in position.jobs { begun[id] += 1 }
  edit rivals = @fronts.get_or_insert(begun, [])
  if rivals.any(rival => beats(rival, position, @plenty)) { return false }
  rivals.retain(rival => not beats(position, rival, @plenty))
  rivals.push(position)
  true
}

// Both have to have begun the same things.
fn beats(a: Position, b: Position, plenty: [Int]) -> Bool {
  for r, enough in plenty {
    if a.stock[r] < min(b.stock[r], enough) { return false }
  }

  a.jobs.all(((id, left)) => {
    a.jobs.count(job => job.0 == id and job.1 >= left)
      <= b.jobs.count(job => job.0 == id and job.1 >= left)
  })
}
