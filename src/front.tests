import ./budget { bytes_each }
import ./parse
import ./surplus { Surplus }
import ./word { Amount }

const camp = """
  resource wood cap 40  resource stone cap 40
  building hall  start 1  limit 1  yields 1 wood
  worker mason   limit 2  time 30  yields 2 stone  stores 5 wood
  goal 1 mason
  """

type Small = Int where 0 <= it <= 12

// A village with two masons, each of which is finished if it has no time left.
data Sketch { now: Small, wood: Small, stone: Small, time_left: [Small; 2] }

fn Sketch.finishes(self) -> List<Int> { @time_left.map(ticks => @now + ticks).sorted() }

fn plainly_beats(a: Sketch, b: Sketch) -> Bool {
  a.now <= b.now
    and a.finishes()[0] <= b.finishes()[0]
    and a.finishes()[1] <= b.finishes()[1]
    and a.wood + (b.now - a.now) >= b.wood
    and min(a.stone + a.finishes().sum(finish => 2 * max(b.now - finish, 0)), 40) >= b.stone
}

fn Sketch.village(self, rules: Rules, totals: Totals) -> Village {
  running = @finishes().reversed().filter(finish => finish > @now)
  jobs = running.map(finish => Job { kind: 1, finish: u16(finish) })
  stock = Stocks.of([@wood, @stone, 0, 0, 0, 0, 0, 0])
  var village = Village.blank()
  village.load(rules, totals, Snapshot { now: u16(@now), stock, jobs })
  village
}

// The position and any surplus of each village that's kept, in as many stints as it takes.
fn Front.unbeaten(
  edit self,
  rules: Rules,
  totals: Totals,
  each_stint: Stint = Stint.endless(),
) -> List<(Int, Surplus?)> {
  var scratch = Village.blank(), kept = List<(Int, Surplus?)>(), status = Status.paused
  while status is :paused {
    var stint = each_stint
    status = @each_unbeaten(rules, totals, edit scratch, edit stint, (i, snapshot) => {
      kept.push((i, snapshot.surplus))
    })
  }

  kept
}

test "it keeps just the states that no other beats" (sketches: List<Sketch>, far: Bool) {
  rules = Rules.new(parse.design(camp))
  totals = Totals.at_start(rules).with_one(rules, 1).with_one(rules, 1)
  var front = Front.new()
  for sketch in sketches {
    front.enter(rules, sketch.village(rules, totals), if far { last_tick } else { 12 })
  }

  kept = front.unbeaten(rules, totals, each(Stint.endless(), Stint { left: 1 })).map(((i, _)) => i)
  expect kept.map(i => sketches[i].now).is_sorted()
  for i, sketch in sketches {
    var is_beaten = false
    for j, other in sketches {
      is_beaten |= plainly_beats(other, sketch) and (j < i or not plainly_beats(sketch, other))
    }

    expect kept.count(entry => entry == i) == Int(not is_beaten)
  }
}

test "an empty front keeps nothing" {
  rules = Rules.new(parse.design(camp))
  var front = Front.new()
  expect front.unbeaten(rules, Totals.at_start(rules)).is_empty()
}

test "each running job needs its own match, of its kind and no earlier" {
  (mason, late_mason, farmer) =
    (Job { kind: 1, finish: 5 }, Job { kind: 1, finish: 6 }, Job { kind: 2, finish: 9 })
  expect finish_no_later([mason, mason], [farmer, late_mason, mason], 0)
  expect not finish_no_later([late_mason], [mason], 0)
  expect not finish_no_later([mason, mason], [farmer, late_mason], 0)
  expect finish_no_later([mason], [], 5)
}

// Far from the horizon both supplies fill their lanes, so the summaries can't tell the two apart.
test "one unit more of any resource keeps a village" {
  (lane, wait) = (each(0..max_resources), each(0, 1))
  all = List.filled_by(max_resources, r => r)
  rules = Rules.new(parse.design("""
    {all.map(r => "resource r{r} cap 99").join(" ")}
    building hall start 1 limit 1 yields {all.map(r => "2 r{r}").join(" ")}
    goal 1 hall
    """))
  totals = Totals.at_start(rules)
  var front = Front.new(), village = Village.blank()
  early = [Amount(9); 8]
  var late = [Amount(0); 8]
  late[lane] = 10 + 2 * wait
  for (now, amounts) in [(0, early), (wait, late)] {
    village.load(rules, totals, Snapshot { now: u16(now), stock: Stocks.of(amounts) })
    front.enter(rules, village, last_tick)
  }

  expect front.unbeaten(rules, totals).size == 2
}

test "above a full lane too, it keeps just the states that no other beats" (
  states: List<(Small, Small)>,
) {
  rules = Rules.new(parse.design("""
    resource gold
    building mine start 1 limit 3 time 1 cost 30000 gold yields 1 gold
    goal 1 mine
    """))
  totals = Totals.at_start(rules)
  var front = Front.new(), village = Village.blank(), kept = List<Int>()
  full = Stocks.of([32_767, 0, 0, 0, 0, 0, 0, 0])
  for (now, extra) in states {
    var surplus = Surplus.empty()
    surplus.collect(rules.deep, full, totals.income, extra)
    village.load(rules, totals, Snapshot { now: u16(now), stock: full, surplus })
    front.enter(rules, village, last_tick)
  }

  for (i, surplus) in front.unbeaten(rules, totals, each(Stint.endless(), Stint { left: 1 })) {
    expect surplus?.get(0) == states[i].1
    kept.push(i)
  }

  for i, (now, extra) in states {
    is_beaten = states[..i].has((now, extra)) or states.any(other => {
      other != (now, extra) and other.0 <= now and other.1 + (now - other.0) >= extra
    })

    expect kept.has(i) == not is_beaten
  }
}

test "a rough amount keeps its order, up to the most that can be gathered" (amount: u32) {
  most = 32_767 + 32_767 * 32_767
  less = each(Int(amount) % most, most - 1)
  expect 0 <= rough(less) <= rough(less + 1) <= rough(most)
  expect rough(less / 2) < rough(less + 1)
}

test "what's counted is what things take in memory" {
  summary: Summary = [0; 32]
  expect bytes_each(summary) == summary_bytes
  expect bytes_each(Member { summary, entry: 0 }) == member_bytes
}
