import ./model
import ./parse
import ./plain
import ./samples { odd_design, scarce_design, small_design, uncapped, with_listed }

fn reasons(text: Str) -> List<Text> { find(parse.design(text)) }

test "a goal that can be met has no obstacle" (seed: u64) {
  design = small_design(seed)
  if not find(design).is_empty() { expect model.fastest_finish(design) is none }
}

test "a goal that can be met has no obstacle in an odd design" (seed: u64) {
  design = each(odd_design(seed), uncapped(odd_design(seed), seed))
  if not find(design).is_empty() { expect plain.fastest_finish(design) is none }
}

test "a store that costs more than fits is no help" {
  expect reasons("""
    resource wood cap 50
    building mill start 1 limit 1 yields 1 wood
    building shed limit 1 time 1 cost 60 wood stores 100 wood
    building keep limit 1 time 1 cost 80 wood
    goal 1 keep
    """)
    == [
      "the goal needs 1 keep, but there can never be any",
      "keep needs 80 wood, but there can never be more than 50",
    ]
}

test "limits, cycles and housing are named" {
  expect reasons("building a limit 2 time 1 goal 3 a")
    == ["the goal needs 3 a, but there can never be more than 2"]
  expect reasons("building a limit 1 time 1 uses a goal 1 a")
    .has("a needs 1 a, but there can never be any")
  expect reasons("building a limit 1 time 1 houses 2 worker b limit 3 time 1 goal 3 b")
    == ["the goal needs housing for 3, but there can never be more than 2"]
}

test "in a small design, it's a dead end exactly when there's no plan" (seed: u64) {
  set_time_limit(120s)
  sample = each(scarce_design(seed), uncapped(scarce_design(seed), seed), odd_design(seed))
  design = each(sample, with_listed(sample, seed))
  expect is_dead_end(design) == (plain.fastest_finish(design) is none)
}

test "with too many choices to follow, a gatherer that's out of reach is still seen to be" {
  price = each(100, 101)
  design = parse.design("""
    resource gold start 100
    {List.filled_by(4, k => "building hut{k} limit 99 time 1 cost 1 gold houses 1").join(" ")}
    building mine limit 1 time 1 cost {price} gold yields 1 gold
    goal 200 gold
    """)
  expect is_dead_end(design) == (price == 101)
}
