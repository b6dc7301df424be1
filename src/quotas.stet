// How many of each kind a plan can end with, whatever its deadline.
part quotas_proofs

import ./counts { Count, KindId }
import ./design { Design, Plan, Step }
import ./rulebook { are_legal, begun, can_buy, finished, last_at, ready_at, stock }
import ./timetable
import ./word { Amount }

pub spec fn are_required(design: Design, counts: [Count]) -> Bool {
  counts.size == design.kinds.size and every id, count in counts {
    count >= design.kinds[id].start and is_required(design, id, count)
  }
}

pub spec fn is_required(design: Design, id: Int, count: Int) -> Bool {
  every plan: Plan {
    if rulebook.is_legal(design, plan) { begun(design, plan.steps, id) >= count }
  }
}

// What the goal asks for, with all that those need and use.
pub fn fewest(design: Design) -> List<Count> {
  claim are_required(design, result)

  with_needs(design, List.filled_by(design.kinds.size, id => {
    Count(max(design.kinds[id].start, design.goal.counts[id]))
  }))
}

pub spec fn has_begun(design: Design, steps: [Step], counts: [Count]) -> Bool {
  counts.size == design.kinds.size
    and every id, count in counts { count <= begun(design, steps, id) }
}

// Adds all that a village must have had, to have begun so many of each kind.
pub fn with_needs(design: Design, take counts: List<Count>) -> List<Count> {
  require counts.size == design.kinds.size
  claim result.size == design.kinds.size and every id, count in old counts { result[id] >= count }
  claim every steps: List<Step> {
    if are_legal(design, steps) and has_begun(design, steps, old counts) {
      has_begun(design, steps, result)
    }
  }

  // Each round follows the needs at least one step further.
  loop {
    before = copy counts
    for id, kind in reverse design.kinds {
      if counts[id] <= kind.start { continue }
      proof needs_are_begun(design, id)
      for needed, count in kind.needs { counts[needed] = max(counts[needed], count) }

      if kind.workplace is some(workplace) { counts[workplace] = max(counts[workplace], 1) }
    }

    if counts == before { return counts }
  }
}

pub spec fn is_within(design: Design, plan: Plan) -> Bool {
  every id, most in most_useful(design) { begun(design, plan.steps, id) <= most }
}

// The plan without what it adds beyond the quotas, or too late to be finished.
pub spec fn essentials(design: Design, plan: Plan) -> Plan {
  Plan { steps: kept(design, most_useful(design), plan.finish, plan.steps), finish: plan.finish }
}

pub proof fn essentials_suffice(design: Design, plan: Plan, deadline: Int) {
  require rulebook.starts_with_room(design),
    rulebook.is_legal(design, plan),
    plan.finish <= deadline <= 32_767
  claim timetable.meets(design, essentials(design, plan), deadline)
  claim is_within(design, essentials(design, plan))

  spec most = most_useful(design)
  kept_are_legal(design, most, plan.finish, plan.steps)
  kept_begin_as_listed(design, most, plan.finish, plan.steps)
  kept_have_enough(
    design, most, plan.finish, plan.steps, plan.finish, design.goal.stock, design.goal.counts,
  )
  prove every id in 0..most.size {
    begun(design, kept(design, most, plan.finish, plan.steps), id) <= most[id]
  } by {
    kept_counts(design, most, plan.finish, plan.steps, plan.finish, id)
  }
}

// A plan that buys more than these is as fast without them.
pub fn most_useful(design: Design) -> List<Count> {
  claim result.size == design.kinds.size
  claim every id, kind in design.kinds { kind.start <= result[id] <= kind.limit }
  claim are_enough(design, result)
  claim terminates
  claim never panics

  var most = design.kinds.map(kind => kind.limit), has_changed = true
  while has_changed {
    invariant are_enough(design, most)
    decreases most.sum() + Int(has_changed)

    has_changed = false
    spec before = most.sum()
    for id, kind in design.kinds {
      invariant are_enough(design, most) and most.sum() + Int(has_changed) <= before

      wanted = max(most_wanted(design, most, id), kind.start)
      if wanted < most[id] {
        proof still_enough(design, most, id, wanted)
        (most[id], has_changed) = (wanted, true)
      }
    }
  }

  most
}

fn most_wanted(design: Design, most: [Count], id: KindId) -> Int {
  proved require most.size == design.kinds.size
    and every other, kind in design.kinds { most[other] >= kind.start }
  claim every count in result..design.kinds[id].limit { is_plenty(design, most, id, count) }

  kind = design.kinds[id]
  if kind.gathers() or kind.stores.any(amount => amount > 0) { return kind.limit }
  var wanted = max(design.goal.counts[id], kind.start + design.listed_count(id)), homeless = 0
  for other_id, other in design.kinds {
    invariant wanted >= begun(design, design.listed, id)
    invariant wanted >= design.goal.counts[id] and homeless == unhoused(design, most, id, other_id)
    invariant every user in 0..other_id { serves(design, most, user, id, wanted) }

    if other.is_worker { homeless += most[other_id] }
    if other_id != id { homeless -= other.start * other.houses }
    if most[other_id] == other.start { continue }
    if other.workplace == id { return kind.limit }
    wanted = max(wanted, other.needs[id])
  }

  if kind.houses > 0 { max(wanted, homeless.ceil_div(kind.houses)) } else { wanted }
}
