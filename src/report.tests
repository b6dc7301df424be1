import ./design { Plan, Step }
import ./model { Position }
import ./parse
import ./referee
import ./rules { Rules }
import ./samples { odd_design, played_at_random, uncapped }
import ./village

test "each cause of a wait is named, and counts in full" {
  design = parse.design("""
    resource food cap 9  resource wood cap 4
    building mill  start 1  limit 1  yields 1 food, 1 wood  houses 1
    building hall  start 1  limit 1
    building shed  limit 1  time 6  uses hall  stores 9 wood  houses 1
    worker archer  limit 2  time 3  uses hall  cost 6 food, 4 wood
    goal 1 shed, 1 archer
    """)
  steps: List<Step> = [Step { kind: 2, at: 0 }, Step { kind: 3, at: 6 }, Step { kind: 3, at: 12 }]
  expect timeline(design, referee.replay(design, Plan { steps, finish: 12 })) == """
    tick  step       ready  waited  held up by       food  wood
       0  shed           6                              0     0
       6  archer #1      9       6  food, hall busy     0     0
      12  archer #2     15       6  food                0     2
      12  goal met                                      0     2

    Ticks held up by: food 12, hall busy 6.
    Lost to full storage: 2 wood.

    """
}

test "a cause that held up two steps on one tick counts once" {
  design = parse.design("""
    resource wood cap 9
    building mill start 1 limit 1 yields 4 wood
    building hall limit 1 time 3
    building hut  limit 1 time 1 cost 1 wood needs 1 hall
    building wall limit 1 time 1 cost 8 wood needs 1 hall
    goal 1 hut, 1 wall
    """)
  steps: List<Step> = [Step { kind: 1, at: 0 }, Step { kind: 2, at: 3 }, Step { kind: 3, at: 3 }]
  entries = referee.replay(design, Plan { steps, finish: 4 }).entries
  expect entries[1].held_up_by == [:unfinished(1)] and entries[2].held_up_by == [:unfinished(1)]
  expect waits(design, entries)
    == "Ticks held up by: hall unfinished 3, hut unfinished 1, wall unfinished 1.\n"
}

// The model's village at the end of each tick before the finish.
fn positions_of(design: Design, plan: Plan) -> List<Position> {
  var positions = List<Position>(), position = model.at_start(design)
  for now in 0..plan.finish {
    for step in plan.steps.filter(each => each.at == now) {
      position = model.bought(design, position, step.kind) else panic("the plan is legal")
    }

    positions.push(position)
    position = model.ticked(design, position)
  }

  positions
}

test "each tick of a wait for a resource counts once, against it or its full storage" (seed: u64) {
  sample = odd_design(seed, kinds: 8)
  (design, order, deadline) = played_at_random(each(sample, uncapped(sample, seed)), seed)
  plan = village.schedule(Rules.new(design), order, deadline) else panic("it was played")
  entries = referee.replay(design, plan).entries
  positions = positions_of(design, plan)
  var ticks = Map<Text, Int>(), counted = Set<(Int, Int)>()
  for entry in entries.filter(each => each.at > 0) {
    wait = positions[(plan.steps.last_where(step => step.at < entry.at)?.at else 0)..entry.at]
    cost = if entry.kind is some(id) { design.kinds[id].cost } else { design.goal.stock }
    var named = List<Text>()
    for r, resource in design.resources {
      if wait[wait.size - 1].stock[r] >= cost[r] { continue }
      full = wait.count(position => model.storage(design, position, r) == position.stock[r])
      is_new = counted.add((entry.at, r))
      for (cause, share) in [("{resource.name} storage", full), (resource.name, wait.size - full)] {
        if share == 0 { continue }
        named.push(cause)
        if is_new { ticks.get_or_insert(cause, 0) += share }
      }
    }

    stocks = entry.held_up_by.filter(lack => lack is :resource(_) | :storage(_))
    expect stocks.map(lack => describe(design, lack)) == named
  }

  // Only the resources' names begin with an r.
  summary = waits(design, entries).trim_prefix("Ticks held up by: ").trim_suffix(".\n")
  expect summary.split_text(", ").filter(item => item.starts_with("r")).join(", ")
    == ticks.entry_list()
      .sorted_by(each => -each.value)
      .map(each => "{each.key} {each.value}")
      .join(", ")
}

test "each kind of lack has its own words" {
  design = parse.design("""
    resource food cap 9  resource wood cap 9
    building mill limit 0  building hall limit 0
    goal 1 food
    """)
  lacks: List<Lack> = [:resource(1), :storage(1), :housing, :unfinished(0), :busy(0), :busy(1)]
  expect lacks.map(lack => describe(design, lack))
    == ["wood", "wood storage", "housing", "mill unfinished", "mill busy", "hall busy"]
}
