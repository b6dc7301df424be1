import ./parse
import ./village { Job }

const camp = """
  resource wood cap 40  resource stone cap 40
  building hall  start 1  limit 1  yields 1 wood
  worker mason   limit 2  time 30  yields 2 stone  stores 5 wood
  goal 1 mason
  """

type Small = Int where 0 <= it <= 12

// A village with two masons, each of which is finished if it has no time left.
data Sketch { now: Small, wood: Small, stone: Small, time_left: [Small; 2] }

fn Sketch.finishes(self) -> List<Int> { @time_left.map(ticks => @now + ticks).sorted() }

fn plainly_beats(a: Sketch, b: Sketch) -> Bool {
  a.now <= b.now
    and a.finishes()[0] <= b.finishes()[0]
    and a.finishes()[1] <= b.finishes()[1]
    and a.wood + (b.now - a.now) >= b.wood
    and min(a.stone + a.finishes().sum(finish => 2 * max(b.now - finish, 0)), 40) >= b.stone
}

test "it beats just the states that one of its members beats" (sketches: List<Sketch>) {
  rules = Rules.new(parse.design(camp))
  var begun = copy rules.start_counts
  begun.add(1, 2)
  layout = Layout.new(rules, begun)
  var front = Front.new(rules, layout), village = Village.at_start(rules)
  in_order = sketches.sorted_by(sketch => sketch.now)
  for i, sketch in in_order {
    stock = Stocks.of([sketch.wood, sketch.stone, 0, 0, 0, 0, 0, 0])
    village.reset(Village.settled(rules, begun), sketch.now, stock)
    for finish in sketch.finishes() {
      if finish > sketch.now { village.reopen(rules, Job { kind: 1, finish }) }
    }

    var row = List<u64>()
    layout.append_row(village, edit row)
    front.advance_to(rules, layout, sketch.now)
    expect front.beats(row) == in_order[..i].any(earlier => plainly_beats(earlier, sketch))
    front.add(row, village)
  }
}

test "an empty slot beats nothing" {
  expect not any_covers([[0; 8]], 0, [0])
  expect any_covers([[0; 8]], 1, [0])
}
