// How many of each kind a plan can end with, whatever its deadline.
import ./counts { Count, KindId }
import ./design { Design, Plan }
import ./rulebook

// What the goal asks for, with all that those need and use.
pub fn fewest(design: Design) -> List<Count> {
  var counts = List.filled_by(design.kinds.size, id => {
    Count(max(design.kinds[id].start, design.goal.counts[id]))
  })

  // Each round follows the needs one step further.
  for _ in 0..design.kinds.size {
    for id, kind in design.kinds {
      if counts[id] == kind.start { continue }
      for needed, count in kind.needs { counts[needed] = max(counts[needed], count) }
      if kind.workplace is some(workplace) { counts[workplace] = max(counts[workplace], 1) }
    }
  }

  counts
}

pub spec fn is_within(design: Design, plan: Plan) -> Bool {
  every id, most in most_useful(design) { rulebook.begun(design, plan.steps, id) <= most }
}

// A plan that buys more than these is as fast without them.
pub fn most_useful(design: Design) -> List<Count> {
  claim result.size == design.kinds.size
  claim every id, kind in design.kinds { kind.start <= result[id] <= kind.limit }

  var most = design.kinds.map(kind => kind.limit), has_changed = true
  while has_changed {
    has_changed = false
    for id, kind in design.kinds {
      wanted = max(most_wanted(design, most, id), kind.start)
      if wanted < most[id] { (most[id], has_changed) = (wanted, true) }
    }
  }

  most
}

fn most_wanted(design: Design, most: [Count], id: KindId) -> Int {
  kind = design.kinds[id]
  if kind.gathers() or kind.stores.any(amount => amount > 0) { return kind.limit }
  var wanted = Int(design.goal.counts[id]), homeless = 0
  for other_id, other in design.kinds {
    if other.is_worker { homeless += most[other_id] }
    if other_id != id { homeless -= other.start * other.houses }
    if most[other_id] == other.start { continue }
    if other.workplace == id { return kind.limit }
    wanted = max(wanted, other.needs[id])
  }

  if kind.houses > 0 { max(wanted, homeless.ceil_div(kind.houses)) } else { wanted }
}
