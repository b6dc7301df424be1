// Works out what every plan has to buy, and how long before the goal.
import ./counts { Count, KindId, max_count }
import ./design { Design }

// The purchase that brings a kind up to `count` has to be made at least `lead` ticks before the
// goal is met.
pub data Milestone { kind: KindId, count: Count, lead: Int }

// Returns them with the longest lead first.
pub fn of(design: Design) -> List<Milestone> {
  // tails[kind][n] is the least time from the finish of the kind's n + 1st to the goal.
  var tails = design.goal.counts.map(count => List.filled(count, 0))
  var milestones = List<Milestone>()

  // Each round follows the needs one step further. Only a cycle could add more after the last.
  for _ in 0..design.kinds.size {
    milestones.clear()
    for id, kind in design.kinds {
      leads = leads_of(design, id, tails[id])
      first_lead = leads.first() else continue
      for n, lead in leads {
        milestones.push(Milestone { kind: id, count: kind.start + n + 1, lead })
      }

      for needed, count in kind.needs { raise(edit tails[needed], count, first_lead) }
      if kind.workplace is some(workplace) { raise(edit tails[workplace], 1, first_lead) }
    }
  }

  milestones.sorted_by(milestone => -milestone.lead)
}

// Returns how many of each kind there have to be in the end.
pub fn required(design: Design, milestones: [Milestone]) -> List<Count> {
  var counts = design.kinds.map(kind => kind.start)
  for milestone in milestones {
    counts[milestone.kind] = max(counts[milestone.kind], milestone.count)
  }

  counts
}

// Returns a lead for each of the kind that has to be bought.
fn leads_of(design: Design, id: KindId, tails: [Int]) -> List<Int> {
  kind = design.kinds[id]
  at_once = if kind.workplace is some(workplace) {
    design.kinds[workplace].limit
  } else {
    max_count
  }

  var leads = tails.last_items(max(tails.size - kind.start, 0)).map(tail => tail + kind.time)

  // With every workplace taken, a later job has to wait for this one to finish.
  for n in reverse 0..leads.size {
    if leads.get(n + at_once) is some(later) { leads[n] = max(leads[n], later + kind.time) }
  }

  leads
}

fn raise(edit tails: List<Int>, count: Count, least: Int) {
  tails.grow_to(count, 0)
  for edit tail in tails[..count] { tail = max(tail, least) }
}
