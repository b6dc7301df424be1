// What a sweep plays by: an agenda, and either the real rules or easier ones.
//
// Much of a search goes on when to buy things that only serve the goal, such as soldiers. If they
// needed no workplace and stocks had room to spare, they'd be best bought on their last tick. So
// easier rules pin them there. Any real plan still works under those, with its purchases moved, so
// what they rule out is ruled out. A plan that they allow has to be tried under the real rules.
import ./agenda { Agenda }
import ./counts { Counts, KindId }
import ./design { Design }
import ./outlook { Outlook }
import ./rules { Price, Rules }
import ./stocks { Stocks }
import ./village { Totals, Village }
import ./word { Amount, max_amount }

// Which of the kinds that only serve the goal are pinned.
pub table Pinning | stricter: Pinning? {
  all_kinds       | :uncontended
  uncontended     | :no_kinds  // those that don't compete for a scarce workplace
  no_kinds        | none       // These are the real rules.
}

pub data Course {
  rules: Rules,
  agenda: Agenda,
  outlook: Outlook,
  brim: Stocks,    // A stock above this may have overflowed a lane that the easier rules needed.
  start: Village,  // as the listed steps leave it
}

pub fn Course.new(take rules: Rules, take agenda: Agenda, pinning: Pinning) -> Course {
  design = agenda.design
  outlook = Outlook.new(design, agenda)

  // The listed steps are past, so they get no benefit from the easier rules.
  listed = Village.after_listed(rules)
  is_pinned = pinned_kinds(design, pinning)
  for id, edit blueprint in rules.blueprints {
    if not is_pinned[id] { continue }
    agenda.pin(id)
    blueprint.price = Price { ..blueprint.price, finished: Counts.zero(), idle: Counts.zero() }
    (blueprint.time, blueprint.stores) = (0, Stocks.empty())
  }

  // The storage is all there from the start, with room for what the pinned purchases put off
  // paying. A stock with no cap has that already.
  var storage: [Amount; 8] = [max_amount; 8], brim = copy storage
  for r, resource in design.resources {
    cap = resource.cap else continue
    var base = Int(cap), to_build = 0
    for id, kind in design.kinds {
      if is_pinned[id] {
        base += kind.limit * kind.stores[r]
          + agenda.fewest_bought(id, agenda.deadline) * kind.cost[r]
      } else {
        to_build += kind.limit * kind.stores[r]
      }
    }

    if base + to_build <= max_amount {
      storage[r] = base
    } else {
      brim[r] = max_amount - 1
      for edit blueprint in rules.blueprints { blueprint.stores = blueprint.stores.without(r) }
    }
  }

  rules.base_storage = Stocks.of(storage)
  var start = Village.blank()
  start.load(rules, Totals.after_listed(rules), listed.snapshot(rules))
  Course { rules, agenda, outlook, brim: Stocks.of(brim), start }
}

// Whether a lane was full just before the village bought one of a kind. The easier rules can't
// follow it any further, so they mustn't rule it out.
pub inline fn Course.may_have_overflowed(self, village: Village, kind: KindId) -> Bool {
  not @brim.covers(village.stock.saturating_plus(@rules.blueprints[kind].price.stock))
}

// Skips any that pins the same kinds as this one.
pub fn Pinning.next(self, design: Design) -> Pinning? {
  stricter = try @stricter
  if pinned_kinds(design, stricter) == pinned_kinds(design, self) {
    stricter.next(design)
  } else {
    stricter
  }
}

// Nothing that's pinned gathers or houses, or is needed or used by a kind that isn't pinned.
fn pinned_kinds(design: Design, pinning: Pinning) -> List<Bool> {
  var is_pinned = design.kinds.map(kind => {
    is_eligible = match pinning {
      :all_kinds => true
      :uncontended => not (kind.workplace is some(workplace) and is_scarce(design, workplace))
      :no_kinds => false
    }

    is_eligible and kind.start < kind.limit and kind.houses == 0 and not kind.gathers()
  })

  var has_changed = true
  while has_changed {
    has_changed = false
    for id, kind in design.kinds {
      if is_pinned[id] or kind.start == kind.limit { continue }
      for other, count in kind.needs {
        if count > 0 or kind.workplace == other {
          has_changed |= replace(edit is_pinned[other], false)
        }
      }
    }
  }

  is_pinned
}

// Several kinds use it, and the village starts with fewer of it than that.
fn is_scarce(design: Design, workplace: Int) -> Bool {
  design.kinds.count(kind => kind.workplace == workplace) > max(design.kinds[workplace].start, 1)
}
