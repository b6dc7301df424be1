// Makes up small designs, in which caps, housing and busy workplaces often matter.
import random
import ./design { Design }
import ./parse

// Spare resources and kinds come first, which moves the real ones into every lane and word.
pub fn small_design(seed: u64, kinds: Int = 4, most: Int = 2) -> Design {
  var rng = random.new(seed), text = ""
  for i in 0..rng.below(6) { text.add("resource spare{i} cap 0\n") }
  for i in 0..rng.below(33 - kinds) { text.add("building unused{i} limit 0\n") }
  for r in 0..2 {
    text.add("resource r{r} start {rng.below(6)} cap {5 + rng.below(4)}\n")
  }

  has_housing = rng.below(2) == 0
  text.add("building k0 start 1 limit {1 + rng.below(2)} time {1 + rng.below(4)} cost 4 r1")
  text.add(" yields 1 r0{if rng.below(2) == 0 { " 1 r1" } else { "" }}")
  if has_housing { text.add(" houses {1 + rng.below(2)}") }
  for k in 1..kinds {
    text.add("\n{if rng.below(2) == 0 { "worker" } else { "building" }} k{k}")
    text.add(" limit {1 + rng.below(most)} time {1 + rng.below(4)} cost {1 + rng.below(6)} r0")
    if rng.below(3) == 0 { text.add(" {1 + rng.below(7)} r1") }
    if rng.below(4) > 0 { text.add(" yields {1 + rng.below(3)} r{rng.below(2)}") }
    if rng.below(4) == 0 { text.add(" stores {1 + rng.below(4)} r{rng.below(2)}") }
    if rng.below(2) == 0 { text.add(" uses k{earlier_kind(edit rng, k, kinds)}") }
    if rng.below(4) == 0 {
      text.add(" needs {1 + rng.below(4) / 3} k{earlier_kind(edit rng, k, kinds)}")
    }

    if has_housing and rng.below(2) == 0 { text.add(" houses {1 + rng.below(2)}") }
  }

  text.add("\ngoal {1 + rng.below(4) / 2} k{kinds - 1}")
  if rng.below(2) == 0 { text.add(" 1 k{kinds - 2}") }
  if rng.below(2) == 0 { text.add(" {1 + rng.below(7)} r{rng.below(2)}") }
  parse.design(text) catch e { panic("{e.message} in {text}") }
}

// Now and then it's any kind, so that some designs have a cycle.
fn earlier_kind(edit rng: random.Rng, k: Int, kinds: Int) -> Int {
  rng.below(if rng.below(8) == 0 { kinds } else { k })
}
