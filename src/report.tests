import ./design { Plan, Step }
import ./parse
import ./referee

test "each cause of a wait is named, and counts in full" {
  design = parse.design("""
    resource food cap 9  resource wood cap 4
    building mill  start 1  limit 1  yields 1 food, 1 wood  houses 1
    building hall  start 1  limit 1
    building shed  limit 1  time 6  uses hall  stores 9 wood  houses 1
    worker archer  limit 2  time 3  uses hall  cost 6 food, 4 wood
    goal 1 shed, 1 archer
    """)
  steps: List<Step> = [Step { kind: 2, at: 0 }, Step { kind: 3, at: 6 }, Step { kind: 3, at: 12 }]
  expect timeline(design, referee.replay(design, Plan { steps, finish: 12 })) == """
    tick  step       ready  waited  held up by       food  wood
       0  shed           6                              0     0
       6  archer #1      9       6  food, hall busy     0     0
      12  archer #2     15       6  food                0     2
      12  goal met                                      0     2

    Ticks held up by: food 12, hall busy 6.
    Lost to full storage: 2 wood.

    """
}

test "a cause that held up two steps on one tick counts once" {
  design = parse.design("""
    resource wood cap 9
    building mill start 1 limit 1 yields 4 wood
    building hall limit 1 time 3
    building hut  limit 1 time 1 cost 1 wood needs 1 hall
    building wall limit 1 time 1 cost 8 wood needs 1 hall
    goal 1 hut, 1 wall
    """)
  steps: List<Step> = [Step { kind: 1, at: 0 }, Step { kind: 2, at: 3 }, Step { kind: 3, at: 3 }]
  entries = referee.replay(design, Plan { steps, finish: 4 }).entries
  expect entries[1].held_up_by == [:unfinished(1)] and entries[2].held_up_by == [:unfinished(1)]
  expect waits(design, entries)
    == "Ticks held up by: hall unfinished 3, hut unfinished 1, wall unfinished 1.\n"
}

test "each kind of lack has its own words" {
  design = parse.design("""
    resource food cap 9  resource wood cap 9
    building mill limit 0  building hall limit 0
    goal 1 food
    """)
  lacks: List<Lack> = [:resource(1), :storage(1), :housing, :unfinished(0), :busy(0), :busy(1)]
  expect lacks.map(lack => describe(design, lack))
    == ["wood", "wood storage", "housing", "mill unfinished", "mill busy", "hall busy"]
}
