// Makes up small designs, in which caps, housing and busy workplaces often matter.
import random
import ./design { Design }
import ./parse
import ./word { Amount, max_amount }

// Spare resources and kinds come first, which moves the real ones into every lane and word.
pub fn small_design(seed: u64, kinds: Int = 4, most: Int = 2) -> Design {
  var rng = random.new(seed), text = ""
  for i in 0..rng.below(6) { text.add("resource spare{i} cap 0\n") }
  for i in 0..rng.below(33 - kinds) { text.add("building unused{i} limit 0\n") }
  for r in 0..2 {
    text.add("resource r{r} start {rng.below(6)} cap {5 + rng.below(4)}\n")
  }

  has_housing = rng.below(2) == 0
  text.add("building k0 start 1 limit {1 + rng.below(2)} time {1 + rng.below(4)} cost 4 r1")
  text.add(" yields 1 r0{if rng.below(2) == 0 { " 1 r1" } else { "" }}")
  if has_housing { text.add(" houses {1 + rng.below(2)}") }
  for k in 1..kinds {
    text.add("\n{if rng.below(2) == 0 { "worker" } else { "building" }} k{k}")
    text.add(" limit {1 + rng.below(most)} time {1 + rng.below(4)} cost {1 + rng.below(6)} r0")
    if rng.below(3) == 0 { text.add(" {1 + rng.below(7)} r1") }
    if rng.below(4) > 0 { text.add(" yields {1 + rng.below(3)} r{rng.below(2)}") }
    if rng.below(4) == 0 { text.add(" stores {1 + rng.below(4)} r{rng.below(2)}") }
    if rng.below(2) == 0 { text.add(" uses k{earlier_kind(edit rng, k, kinds)}") }
    if rng.below(4) == 0 {
      text.add(" needs {1 + rng.below(4) / 3} k{earlier_kind(edit rng, k, kinds)}")
    }

    if has_housing and rng.below(2) == 0 { text.add(" houses {1 + rng.below(2)}") }
  }

  text.add("\ngoal {1 + rng.below(4) / 2} k{kinds - 1}")
  if rng.below(2) == 0 { text.add(" 1 k{kinds - 2}") }
  if rng.below(2) == 0 { text.add(" {1 + rng.below(7)} r{rng.below(2)}") }
  parse.design(text) catch e { panic("{e.message} in {text}") }
}

// Now and then it's any kind, so that some designs have a cycle.
fn earlier_kind(edit rng: random.Rng, k: Int, kinds: Int) -> Int {
  rng.below(if rng.below(8) == 0 { kinds } else { k })
}

// A real opening in miniature: gatherers, housing, a chain of buildings and an army.
pub fn small_opening(seed: u64) -> Design {
  var rng = random.new(seed)
  builder = if rng.below(2) == 0 { "builder" } else { "farmer" }
  soldiers = 2 + rng.below(3)
  text = """
    resource food start {rng.below(12)} cap {if rng.below(2) == 0 { 12 } else { 32_767 }}
    resource wood start {rng.below(12)} cap {11 + rng.below(20)}
    building hall start 1 limit 1 houses {4 + rng.below(3)}
    worker builder start 1 limit 1
    worker farmer start {1 + rng.below(2)} limit 3 time {2 + rng.below(4)} uses hall
      cost {2 + rng.below(6)} food yields {1 + rng.below(2)} food
    worker cutter start {rng.below(2)} limit 2 time {2 + rng.below(4)} uses hall
      cost {2 + rng.below(6)} food yields {1 + rng.below(3)} wood
    building house limit 2 time {1 + rng.below(5)} uses {builder}
      cost {1 + rng.below(5)} food houses {2 + rng.below(3)}
    building age limit 1 time {3 + rng.below(9)} uses {if rng.below(2) == 0 { "hall" } else { builder }}
      cost {4 + rng.below(9)} food stores {1 + rng.below(9)} wood
    building barracks limit {1 + rng.below(3)} time {2 + rng.below(6)} uses {builder}
      cost {2 + rng.below(11)} wood {if rng.below(2) == 0 { "needs 1 age" } else { "" }}
    worker soldier limit {soldiers} time {2 + rng.below(9)} uses barracks
      cost {1 + rng.below(8)} food {1 + rng.below(8)} wood
    goal {soldiers} soldier {if rng.below(3) == 0 { "{5 + rng.below(9)} wood" } else { "" }}
    """
  parse.design(text) catch e { panic("{e.message} in {text}") }
}

// Multiplies every amount, as far as a lane allows.
pub fn scaled(take design: Design, factor: Int) -> Design {
  for edit resource in design.resources {
    (resource.start, resource.cap) =
      (resource.start * factor, min(resource.cap * factor, max_amount))
  }

  for edit kind in design.kinds {
    scale(edit kind.cost, factor)
    scale(edit kind.yields, factor)
    scale(edit kind.stores, factor)
  }

  scale(edit design.goal.stock, factor)
  design
}

fn scale(edit amounts: [Amount], factor: Int) {
  for edit amount in amounts { amount *= factor }
}
