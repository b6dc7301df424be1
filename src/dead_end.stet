// Finds whether the listed steps leave too little of a resource that isn't coming in.
//
// A sweep's bounds let a gatherer pay for itself, so it would have to try all that can be bought
// meanwhile. This ignores time instead. A village can then wait for whatever it gathers, so all
// that matters is how many it has of each kind, and few purchases are a real choice.
part of obstacles

// After this many, it takes no purchase for a choice. That only rules out less, and keeps it quick.
const max_spans = 1024

// The villages that have begun from `least` to `most` of each kind. They're charged for the least,
// and get the good of the most.
type Span { least: List<Count>, most: List<Count> } where least.size == most.size

// If this is false, the goal may still be out of reach.
pub fn is_dead_end(design: Design) -> Bool {
  claim every plan: Plan {
    if starts_with_room(design) and is_legal(design, plan) { not result }
  }

  listed =
    List.filled_by(design.kinds.size, id => Count(design.kinds[id].start + design.listed_count(id)))
  var pending: List<Span> = [Span { least: listed, most: listed }], followed = List<Span>()
  while pending.pop() is some(narrow) {
    invariant is_among(design, followed, design.listed) or is_among(design, pending, design.listed)
    invariant lead_nowhere_else(design, followed, pending)

    if followed.any(other => other.contains(narrow)) { continue }
    span = narrow.widened(design, is_rough: followed.size + pending.size >= max_spans)
    if span.might_meet_goal(design) { return false }
    pending += span.exits(design)
    followed.push(span)
  }

  proof no_plan_gets_out(design, followed)
  true
}

fn Span.contains(self, other: Span) -> Bool {
  require other.least.size == @least.size
  claim if result { is_wider(self, other) }

  for id in 0..@least.size {
    if other.least[id] < @least[id] or @most[id] < other.most[id] { return false }
  }

  true
}

// Takes in every purchase that isn't a choice. Such a one is only charged for by what needs it.
fn Span.widened(self, design: Design, is_rough: Bool) -> Span {
  claim is_wider(result, self)

  var span = self, has_changed = true
  while has_changed {
    has_changed = false
    for id, kind in design.kinds {
      next = span.with_one_more(design, id) else continue
      if is_rough or not (span.is_helped_by(design, kind) and span.has_more_left(design, next)) {
        (span.most[id], has_changed) = (kind.limit, true)
      }
    }
  }

  span
}

// Whether a kind could do any good for a purchase that doesn't name it.
fn Span.is_helped_by(self, design: Design, kind: Kind) -> Bool {
  kind.houses > 0
    or kind.stores.any(amount => amount > 0)
    or @scarce(design).any(r => kind.yields[r] > 0)
}

fn Span.has_more_left(self, design: Design, other: Span) -> Bool {
  @scarce(design).any(r => outlay(design, @least, r) < outlay(design, other.least, r))
    or (design.has_housing() and workforce(design, @least) < workforce(design, other.least))
}

// Where a purchase can take a village that it takes out of the span.
fn Span.exits(self, design: Design) -> List<Span> {
  claim every steps: List<Step> {
    if comes_from(design, self, steps) {
      holds(design, self, steps) or is_among(design, result, steps)
    }
  }

  var exits = List<Span>()
  for id in 0..design.kinds.size {
    invariant every steps: List<Step> {
      if comes_from(design, self, steps) and steps[steps.size - 1].kind < id {
        holds(design, self, steps) or is_among(design, exits, steps)
      }
    }

    if @with_one_more(design, id) is some(next) { exits.push(next) }
  }

  exits
}

// Returns none if no village in the span can buy more than its most of a kind.
fn Span.with_one_more(self, design: Design, id: KindId) -> Span? {
  require id < @most.size == design.kinds.size
  claim if result is not none { @most[id] < design.kinds[id].limit }
  claim every steps: List<Step> {
    if comes_from(design, self, steps) and steps[steps.size - 1].kind == id {
      holds(design, self, steps) or (result is some(next) and holds(design, next, steps))
    }
  }

  kind = design.kinds[id]
  proof last_step_was_possible(design, self)
  if @most[id] >= kind.limit or not kind_shortfalls(design, @most, kind).is_empty() { return none }
  var next = self
  next.most[id] += 1
  next.least[id] = next.most[id]
  next.least = quotas.with_needs(design, next.least)
  proof last_step_was_affordable(design, self, next.least)
  if @might_afford(design, next.least, []) { next } else { none }
}

fn Span.might_meet_goal(self, design: Design) -> Bool {
  require @most.size == design.kinds.size
  claim every plan: Plan {
    if starts_with_room(design) and is_legal(design, plan) and holds(design, self, plan.steps) {
      result
    }
  }

  Goal { stock, counts } = design.goal
  least = quotas.with_needs(design, List.filled_by(counts.size, id => max(@least[id], counts[id])))
  proof goal_was_possible(design, self, least)
  shortfalls(design, @most, "the goal", stock, counts).is_empty()
    and @might_afford(design, least, stock)
}

// Whether the housing and the scarce resources could stretch to so many of each kind, with some of
// each resource kept.
fn Span.might_afford(self, design: Design, counts: [Count], kept: [Amount]) -> Bool {
  require counts.size == @most.size == design.kinds.size
  claim if stretches_to(design, @most, counts, kept) { result }

  @scarce(design)
      .all(r => outlay(design, counts, r) + (kept.get(r) else 0) <= design.resources[r].start)
    and not (design.has_housing()
      and workforce(design, counts) > add_up(design, @most, kind => kind.houses))
}

// The resources that none of its villages gathers.
fn Span.scarce(self, design: Design) -> List<Int> {
  claim every r in result {
    0 <= r < design.resources.size and most_income(design, @most, r) == 0
  }

  var scarce = List<Int>()
  for r in 0..design.resources.size {
    if add_up(design, @most, kind => kind.yields[r]) == 0 { scarce.push(r) }
  }

  scarce
}

fn outlay(design: Design, counts: [Count], r: Int) -> Int {
  claim result == outlay_for(design, counts, r)

  var sum = 0
  for id, kind in design.kinds { sum += (counts[id] - kind.start) * kind.cost[r] }
  sum
}
