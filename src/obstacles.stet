// Finds plain reasons why a goal can never be met. They tell the designer what to mend, and spare a
// search that would have no deadline to cut it short.
part dead_end, dead_end_proofs, obstacles_proofs

import ./counts { Count, KindId }
import ./design { Design, Goal, Kind, Plan, Step }
import ./quotas
import ./rulebook { are_legal, begun, finished, is_legal, starts_with_room }
import ./timetable
import ./word { Amount }

// If this is empty, the goal may still be out of reach.
pub fn find(design: Design) -> List<Text> {
  claim every plan: Plan {
    if starts_with_room(design) and is_legal(design, plan) { result.is_empty() }
  }

  most = most_of_each(design)
  wanted = quotas.fewest(design)
  proof no_obstacle_to_a_plan(design, most, wanted)
  var reasons = shortfalls(design, most, "the goal", design.goal.stock, design.goal.counts)
  for id, kind in design.kinds {
    // No reason is ever given against a goal that has a plan.
    invariant if has_a_plan(design) { reasons.is_empty() }

    if wanted[id] > kind.start { reasons += kind_shortfalls(design, most, kind) }
  }

  (workers, housing) = (workforce(design, wanted), add_up(design, most, kind => kind.houses))
  if design.has_housing() and workers > housing {
    reasons.push(too_few("the goal", "housing for {workers}", housing))
  }

  reasons
}

// A kind might reach its limit if one could be bought when all else is at its most.
fn most_of_each(design: Design) -> List<Count> {
  claim is_closed(design, result)

  var most = design.kinds.map(kind => kind.start), has_changed = true
  while has_changed {
    invariant are_in_range(design, most) and (has_changed or is_closed(design, most))

    has_changed = false
    for id, kind in design.kinds {
      invariant has_changed or every other in 0..id { is_settled(design, most, other) }

      if most[id] < kind.limit and kind_shortfalls(design, most, kind).is_empty() {
        (most[id], has_changed) = (kind.limit, true)
      }
    }
  }

  most
}

fn kind_shortfalls(design: Design, most: [Count], kind: Kind) -> List<Text> {
  proved require most.size == design.kinds.size and design.kinds.has(kind)
  claim result.is_empty() == might_buy(design, most, kind)

  var needs = copy kind.needs
  if kind.workplace is some(workplace) { needs[workplace] = max(needs[workplace], 1) }
  shortfalls(design, most, kind.name, kind.cost, needs)
}

fn shortfalls(
  design: Design,
  most: [Count],
  who: Str,
  stock: [Amount],
  needs: [Count],
) -> List<Text> {
  proved require most.size == design.kinds.size
    and needs.size == most.size
    and stock.size == design.resources.size
  claim result.is_empty() == might_have(design, most, stock, needs)

  var reasons = List<Text>()
  for r, resource in design.resources {
    invariant reasons.is_empty() == might_have(design, most, stock[..r], [])

    income = add_up(design, most, kind => kind.yields[r])
    stored = add_up(design, most, kind => kind.stores[r])

    // With an income and no cap, it's only a matter of time.
    most_stock = if income > 0 { stored + (resource.cap else continue) } else { resource.start }
    if stock[r] > most_stock {
      reasons.push(too_few(who, "{stock[r]} {resource.name}", most_stock))
    }
  }

  for id, kind in design.kinds {
    invariant reasons.is_empty() == might_have(design, most, stock, needs[..id])

    if needs[id] > most[id] {
      reasons.push(too_few(who, "{needs[id]} {kind.name}", most[id]))
    }
  }

  reasons
}

fn too_few(who: Str, what: Str, most: Int) -> Text {
  "{who} needs {what}, but there can never be {if most == 0 { "any" } else { "more than {most}" }}"
}

fn workforce(design: Design, counts: [Count]) -> Int {
  claim result == workers_among(design, counts)

  add_up(design, counts, kind => Int(kind.is_worker))
}

fn add_up(design: Design, counts: [Count], property: fn(Kind) -> Int) -> Int {
  claim result == total(design, counts, property)

  var sum = 0
  for id, kind in design.kinds { sum += counts[id] * property(kind) }
  sum
}
