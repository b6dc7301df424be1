// Finds plain reasons why a goal can never be met. They tell the designer what to mend, and spare a
// search that would have no deadline to cut it short.
import ./counts { Count }
import ./design { Design, Kind }
import ./quotas
import ./word { Amount }

// If this is empty, the goal may still be out of reach.
pub fn find(design: Design) -> List<Text> {
  most = most_of_each(design)
  wanted = quotas.fewest(design)
  var reasons = shortfalls(design, most, "the goal", design.goal.stock, design.goal.counts)
  var workers = 0, housing = 0
  for id, kind in design.kinds {
    if wanted[id] > kind.start { reasons += kind_shortfalls(design, most, kind) }
    if kind.is_worker { workers += wanted[id] }
    housing += most[id] * kind.houses
  }

  if design.has_housing() and workers > housing {
    reasons.push(too_few("the goal", "housing for {workers}", housing))
  }

  reasons
}

// A kind might reach its limit if one could be bought when all else is at its most.
fn most_of_each(design: Design) -> List<Count> {
  var most = design.kinds.map(kind => kind.start)
  for _ in 0..design.kinds.size {
    for id, kind in design.kinds {
      if kind_shortfalls(design, most, kind).is_empty() { most[id] = kind.limit }
    }
  }

  most
}

fn kind_shortfalls(design: Design, most: [Count], kind: Kind) -> List<Text> {
  var needs = copy kind.needs
  if kind.workplace is some(workplace) { needs[workplace] = max(needs[workplace], 1) }
  shortfalls(design, most, kind.name, kind.cost, needs)
}

fn shortfalls(
  design: Design,
  most: [Count],
  who: Str,
  stock: [Amount],
  needs: [Count],
) -> List<Text> {
  var reasons = List<Text>()
  for r, resource in design.resources {
    var income = 0, storage = Int(resource.cap)
    for id, kind in design.kinds {
      income += most[id] * kind.yields[r]
      storage += most[id] * kind.stores[r]
    }

    most_stock = if income > 0 { storage } else { resource.start }
    if stock[r] > most_stock {
      reasons.push(too_few(who, "{stock[r]} {resource.name}", most_stock))
    }
  }

  for id, kind in design.kinds {
    if needs[id] > most[id] {
      reasons.push(too_few(who, "{needs[id]} {kind.name}", most[id]))
    }
  }

  reasons
}

fn too_few(who: Str, what: Str, most: Int) -> Text {
  "{who} needs {what}, but there can never be {if most == 0 { "any" } else { "more than {most}" }}"
}
