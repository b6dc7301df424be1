// Makes up designs, in which caps, housing and busy workplaces often matter.
import random
import ./counts { KindId, max_kinds }
import ./design { Design, Goal, max_resources }
import ./model
import ./parse
import ./rules { Rules }
import ./village { Village }
import ./word { Amount, max_amount }

// Spare resources and kinds come first, which moves the real ones into every lane and word.
pub fn small_design(seed: u64, kinds: Int = 4, most: Int = 2) -> Design {
  var rng = random.new(seed), text = ""
  for i in 0..rng.below(6) { text.add("resource spare{i} cap 0\n") }
  for i in 0..rng.below(33 - kinds) { text.add("building unused{i} limit 0\n") }
  for r in 0..2 {
    text.add("resource r{r} start {rng.below(6)} cap {5 + rng.below(4)}\n")
  }

  has_housing = rng.below(2) == 0
  text.add("building k0 start 1 limit {1 + rng.below(2)} time {1 + rng.below(4)} cost 4 r1")
  text.add(" yields 1 r0{if rng.below(2) == 0 { " 1 r1" } else { "" }}")
  if has_housing { text.add(" houses {1 + rng.below(2)}") }
  for k in 1..kinds {
    text.add("\n{if rng.below(2) == 0 { "worker" } else { "building" }} k{k}")
    text.add(" limit {1 + rng.below(most)} time {1 + rng.below(4)} cost {1 + rng.below(6)} r0")
    if rng.below(3) == 0 { text.add(" {1 + rng.below(7)} r1") }
    if rng.below(4) > 0 { text.add(" yields {1 + rng.below(3)} r{rng.below(2)}") }
    if rng.below(4) == 0 { text.add(" stores {1 + rng.below(4)} r{rng.below(2)}") }
    if rng.below(2) == 0 { text.add(" uses k{earlier_kind(edit rng, k, kinds)}") }
    if rng.below(4) == 0 {
      text.add(" needs {1 + rng.below(4) / 3} k{earlier_kind(edit rng, k, kinds)}")
    }

    if has_housing and rng.below(2) == 0 { text.add(" houses {1 + rng.below(2)}") }
  }

  text.add("\ngoal {1 + rng.below(4) / 2} k{kinds - 1}")
  if rng.below(2) == 0 { text.add(" 1 k{kinds - 2}") }
  if rng.below(2) == 0 { text.add(" {1 + rng.below(7)} r{rng.below(2)}") }
  parsed(text)
}

// Now and then it's any kind, so that some designs have a cycle.
fn earlier_kind(edit rng: random.Rng, k: Int, kinds: Int) -> Int {
  rng.below(if rng.below(8) == 0 { kinds } else { k })
}

// A real opening in miniature: gatherers, housing, a chain of buildings and an army.
pub fn small_opening(seed: u64) -> Design {
  var rng = random.new(seed)
  builder = if rng.below(2) == 0 { "builder" } else { "farmer" }
  soldiers = 2 + rng.below(3)
  text = """
    resource food start {rng.below(12)} cap {if rng.below(2) == 0 { 12 } else { 32_767 }}
    resource wood start {rng.below(12)} cap {11 + rng.below(20)}
    building hall start 1 limit 1 houses {4 + rng.below(3)}
    worker builder start 1 limit 1
    worker farmer start {1 + rng.below(2)} limit 3 time {2 + rng.below(4)} uses hall
      cost {2 + rng.below(6)} food yields {1 + rng.below(2)} food
    worker cutter start {rng.below(2)} limit 2 time {2 + rng.below(4)} uses hall
      cost {2 + rng.below(6)} food yields {1 + rng.below(3)} wood
    building house limit 2 time {1 + rng.below(5)} uses {builder}
      cost {1 + rng.below(5)} food houses {2 + rng.below(3)}
    building age limit 1 time {3 + rng.below(9)} uses {if rng.below(2) == 0 { "hall" } else { builder }}
      cost {4 + rng.below(9)} food stores {1 + rng.below(9)} wood
    building barracks limit {1 + rng.below(3)} time {2 + rng.below(6)} uses {builder}
      cost {2 + rng.below(11)} wood {if rng.below(2) == 0 { "needs 1 age" } else { "" }}
    worker soldier limit {soldiers} time {2 + rng.below(9)} uses barracks
      cost {1 + rng.below(8)} food {1 + rng.below(8)} wood
    goal {soldiers} soldier {if rng.below(3) == 0 { "{5 + rng.below(9)} wood" } else { "" }}
    """
  parsed(text)
}

// Anything goes: any number of resources, and kinds that mix gathering, storing, housing and work.
// `scale` stretches the limits, times and amounts.
pub fn odd_design(seed: u64, kinds: Int = 5, scale: Int = 1) -> Design {
  var rng = random.new(seed), text = ""
  resources = if rng.chance(0.5) { rng.between(1, 3) } else { rng.between(1, max_resources) }
  for r in 0..resources {
    cap = rng.between(7, 24) * scale
    text.add("resource r{r} start {rng.between(0, cap / 2)} cap {cap}\n")
  }

  has_housing = rng.chance(0.4)
  text.add("building k0 start {rng.between(1, 2)} limit 2 time {rng.between(1, 4 * scale)}")
  text.add(" cost {amounts(edit rng, resources, 1.0, 9 * scale)}")
  text.add(" yields {amounts(edit rng, resources, 0.9 * F64(resources), 1)}")
  if has_housing { text.add(" houses {kinds / 2 + 1}") }
  var goal = "", homes = kinds / 2 + 1
  for k in 1..kinds {
    is_worker = rng.chance(0.5)
    start = Int(rng.chance(0.25) and homes > 0)
    homes -= start
    limit = rng.between(1, 3 * scale)
    text.add("\n{if is_worker { "worker" } else { "building" }} k{k} start {start} limit {limit}")
    text.add(" time {rng.between(1, 5 * scale)}")
    if rng.chance(0.9) {
      text.add(" cost {amounts(edit rng, resources, 1.5, 12 * scale)}")
    }

    if rng.chance(0.5) { text.add(" yields {amounts(edit rng, resources, 1.5, 3)}") }
    if rng.chance(0.25) {
      text.add(" stores {amounts(edit rng, resources, 2.0, 6 * scale)}")
    }

    if rng.chance(0.6) { text.add(" uses k{earlier_kind(edit rng, k, kinds)}") }
    if rng.chance(0.25) {
      text.add(" needs {1 + rng.below(4) / 3} k{earlier_kind(edit rng, k, kinds)}")
    }

    if has_housing and rng.chance(0.4) { text.add(" houses {rng.between(1, 3)}") }
    if k == kinds - 1 or rng.chance(0.4) { goal.add(" {rng.between((limit + 1) / 2, limit)} k{k}") }
  }

  if rng.chance(0.5) { goal.add(" {amounts(edit rng, resources, 1.5, 18 * scale)}") }
  parsed("{text}\ngoal{goal}")
}

// A list such as "3 r0 1 r2", of about `expected` resources and at least one.
fn amounts(edit rng: random.Rng, resources: Int, expected: F64, most: Int) -> Text {
  var items = List<Text>()
  certain = rng.below(resources)
  for r in 0..resources {
    if r == certain or rng.float() * F64(resources - 1) < expected - 1.0 {
      items.push("{rng.between(1, most)} r{r}")
    }
  }

  items.join(" ")
}

// An opening with three resources, rival gatherers, and two kinds of soldier that may share a
// workplace. `scale` stretches the limits and times.
pub fn mixed_opening(seed: u64, scale: Int = 1) -> Design {
  var rng = random.new(seed)
  time = List.filled_by(8, _ => rng.between(2, 5 * scale))
  cost = List.filled_by(11, _ => rng.between(2, 7 * scale))
  (archers, knights) = (rng.between(1, 3 * scale), rng.between(1, 2 * scale))
  parsed("""
    resource food start {rng.below(10 * scale)} cap {one_of(edit rng, [10 * scale, 99 * scale])}
    resource wood start {rng.below(10 * scale)} cap {one_of(edit rng, [10 * scale, 32_000])}
    resource gold start {rng.below(4)} cap {rng.between(6, 12) * scale}
    building hall start 1 limit {one_of(edit rng, [1, 1, 2])} time {time[0]} cost {cost[0]} wood
      houses {rng.between(4, 7) * scale} yields 1 wood
    worker farmer start 1 limit {2 * scale} time {time[1]} uses hall cost {cost[1]} food
      yields 1 food
    worker trader limit {scale} time {time[2]} uses hall cost {cost[2]} food
      yields {one_of(edit rng, ["1 food", "2 food", "1 wood"])} 1 gold
    building mine limit {scale} time {time[3]} uses farmer cost {cost[3]} wood
      yields {rng.between(1, 2)} gold {one_of(edit rng, ["", "stores 9 gold", "houses 2"])}
    building barracks limit {rng.between(1, 2 * scale)} time {time[4]} uses farmer
      cost {cost[4]} wood
    building stable limit {scale} time {time[5]} uses {one_of(edit rng, ["farmer", "hall"])}
      cost {cost[5]} wood {one_of(edit rng, ["", "needs 1 barracks", "stores 5 food"])}
    worker archer limit {archers} time {time[6]} uses barracks cost {cost[6]} food {cost[7]} wood
    worker knight limit {knights} time {time[7]} uses {one_of(edit rng, ["stable", "barracks"])}
      cost {cost[8]} food {cost[9]} gold {one_of(edit rng, ["", "", "needs 1 archer"])}
    goal {archers} archer {knights} knight {one_of(edit rng, ["", "{cost[10]} gold"])}
    """)
}

// Only wood comes in at first. There's little gold and stone, and anything may cost some: the goal,
// their gatherers, and the housing, storage and buildings that those need. `extra` is added after
// the goal's last item.
pub fn scarce_design(seed: u64, extra: Str = "") -> Design {
  var rng = random.new(seed)
  var text = """
    resource wood cap 4
    resource gold start {rng.between(3, 9)} cap 12
    resource stone start {rng.between(2, 7)} cap 9
    building k0 start 1 limit 1 yields 2 wood houses {rng.between(1, 2)}
    """
  var roles: List<Text> = ["yields 3 gold", "yields 3 stone", "houses 1", "stores 2 wood", ""]
  roles.push(one_of(edit rng, roles))
  rng.shuffle(edit roles)
  roles.push("")
  for i, role in roles {
    k = i + 1
    text.add("\n{if rng.chance(0.4) { "worker" } else { "building" }} k{k} limit 2 time 1 {role}")
    text.add(" cost {one_of(edit rng, [1, 1, 1, 4, 6, 8])} wood")
    if rng.chance(0.7) { text.add(" {rng.between(1, 4)} gold") }
    if rng.chance(0.4) { text.add(" {rng.between(1, 3)} stone") }
    if rng.chance(0.2) { text.add(" uses k{rng.below(k)}") }
    if k > 1 and rng.chance(0.3) { text.add(" needs {rng.between(1, 2)} k{rng.between(1, i)}") }
  }

  stock = one_of(edit rng, ["", "{rng.between(1, 12)} gold", "{rng.between(1, 9)} stone", "7 wood"])
  parsed("{text}\ngoal {rng.between(1, 2)} k{roles.size} {stock} {extra}")
}

// One builder has to raise k0, k1 and so on, which take these times, in any order. `extra` is added
// after the goal's last item.
pub fn one_builder(times: [Int], extra: Str = "") -> Design {
  var text = "worker builder start 1 limit 1\n", goal = ""
  for k, time in times {
    text.add("building k{k} limit 1 time {time} uses builder\n")
    goal.add(" 1 k{k}")
  }

  parsed("{text}goal{goal} {extra}")
}

pub fn one_of<T: Copy>(edit rng: random.Rng, choices: [T]) -> T { choices[rng.below(choices.size)] }

fn parsed(text: Str) -> Design {
  parse.design(text) catch e { panic("{e.message} in {text}") }
}

// The same design in another order, with unused resources and kinds among its own. That moves each
// of them into every lane and word, and can't change the fastest time.
pub fn shuffled(design: Design, seed: u64) -> Design {
  var rng = random.new(seed), lines = List<Text>()
  (resources, kinds) =
    (design.resources.map(each => each.name), design.kinds.map(each => each.name))
  for resource in design.resources {
    cap = if resource.cap is some(amount) { "cap {amount}" } else { "" }
    lines.push("resource {resource.name} start {resource.start} {cap}")
  }

  for kind in design.kinds {
    var line = "{if kind.is_worker { "worker" } else { "building" }} {kind.name}"
    line += " start {kind.start} limit {kind.limit} time {max(kind.time, 1)}"
    line += written("cost", kind.cost, resources) + written("needs", kind.needs, kinds)
    line += written("yields", kind.yields, resources) + written("stores", kind.stores, resources)
    if kind.workplace is some(workplace) { line += " uses {kinds[workplace]}" }
    if kind.houses > 0 { line += " houses {kind.houses}" }
    lines.push(line)
  }

  goal = written("", design.goal.stock, resources) + written("", design.goal.counts, kinds)
  lines.push("goal {goal}")
  for i in 0..rng.between(0, max_resources - resources.size) { lines.push("resource x{i} cap 0") }
  for i in 0..rng.between(0, max_kinds - kinds.size) { lines.push("building y{i} limit 0") }
  rng.shuffle(edit lines)
  parsed(lines.join("\n"))
}

fn written(property: Str, numbers: [Int], names: [Text]) -> Text {
  var text = ""
  for i, number in numbers {
    if number > 0 { text.add(" {number} {names[i]}") }
  }

  if text.is_empty() { "" } else { " {property}{text}" }
}

// Takes away most of the caps.
pub fn uncapped(design: Design, seed: u64) -> Design {
  var rng = random.new(~seed), resources = copy design.resources, kinds = copy design.kinds
  for r, edit resource in resources {
    if rng.chance(0.25) { continue }
    resource.cap = none
    for edit kind in kinds { kind.stores[r] = 0 }
  }

  Design { ..design, resources, kinds }
}

// Multiplies every amount, as far as a lane allows.
pub fn scaled(take design: Design, factor: Int) -> Design {
  for edit resource in design.resources {
    (resource.start, resource.cap) =
      (resource.start * factor, resource.cap.map(cap => min(cap * factor, max_amount)))
  }

  for edit kind in design.kinds {
    scale(edit kind.cost, factor)
    scale(edit kind.yields, factor)
    scale(edit kind.stores, factor)
  }

  scale(edit design.goal.stock, factor)
  design
}

// Takes away most of the caps, and multiplies each such resource's amounts as far as the limits
// allow, so that a few ticks of income outgrow a lane.
pub fn overflowing(design: Design, seed: u64) -> Design {
  var large = uncapped(design, seed)
  for r, resource in design.resources {
    if large.resources[r].cap is not none { continue }
    var most = max(resource.start, design.goal.stock[r])
    most = max(most, design.kinds.sum(kind => kind.limit * kind.yields[r]))
    for kind in design.kinds { most = max(most, kind.cost[r]) }

    factor = max_amount / max(most, 1)
    large.resources[r].start *= factor
    large.goal.stock[r] *= factor
    for edit kind in large.kinds {
      kind.cost[r] *= factor
      kind.yields[r] *= factor
    }
  }

  large
}

fn scale(edit amounts: [Amount], factor: Int) {
  for edit amount in amounts { amount *= factor }
}

// Makes random purchases, and then sets a goal that they only just meet. That gives a plan with
// little slack for a design of any size, with no search to say what's fastest.
pub fn played_at_random(take design: Design, seed: u64) -> (Design, List<KindId>, Int) {
  var rng = random.new(seed), order = List<KindId>()
  rules = Rules.new(design)
  var village = Village.at_start(rules), begun = design.kinds.map(kind => kind.start)
  for _ in 0..rng.below(60) {
    id = rng.below(design.kinds.size)
    var buyer = copy village
    if begun[id] == design.kinds[id].limit { continue }
    if not buyer.buy(rules, id, village.now + 30) { continue }
    village = buyer
    begun[id] += 1
    order.push(id)
  }

  finish = (village.jobs.first()?.finish else 0) + if rng.chance(0.5) { 0 } else { rng.below(20) }
  village.advance_to(rules, max(finish, village.now))
  design.goal = Goal {
    stock: List.filled_by(design.resources.size, r => {
      if rng.chance(0.7) { village.stock.get(r) } else { 0 }
    }),
    counts: begun.map(count => if rng.chance(0.6) { count } else { 0 }),
  }

  for id, edit kind in design.kinds {
    if rng.chance(0.7) { kind.limit = begun[id] }
  }

  (design, order, village.now)
}

// Some of what the limits leave room for, in any order. Many of these get stuck.
pub fn random_order(design: Design, seed: u64) -> List<KindId> {
  var rng = random.new(seed), order = List<KindId>()
  for id, kind in design.kinds { order.grow_by(kind.limit - kind.start, id) }
  rng.shuffle(edit order)
  order.truncate(rng.between(0, order.size))
  order
}

// Lists the steps of a random order, leaving out any that would get stuck.
pub fn with_listed(take design: Design, seed: u64) -> Design {
  var order = List<KindId>()
  for id in random_order(design, seed) {
    if not model.played(design, order + [id]).1 { order.push(id) }
  }

  design.listed = model.played(design, order).0
  design
}
