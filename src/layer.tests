import ./agenda { Agenda }
import ./budget { bytes_each }
import ./course { Pinning }
import ./design { Design }
import ./limits { FakeLimits, Limits, unlimited }
import ./rules { Rules }
import ./samples { mixed_opening, odd_design, overflowing, shuffled }
import ./search
import ./stocks { Stocks }
import ./village { Job }

with Limits = FakeLimits {}

// Its deadline is a little after the fastest time. Returns none if the design has no plan.
fn tight_course(design: Design, pinning: Pinning = :no_kinds, spare_ticks: Int = 2) -> Course? {
  fastest = try search.search(design).plan
  Course.new(Rules.new(design), Agenda.new(design, fastest.finish + spare_ticks), pinning)
}

data State { begun: Counts, now: u16, stock: Stocks, jobs: List<Job>, label: Label }

// All that a layer holds, in order, whichever parts it's in.
fn Layer.states(self) -> List<State> {
  var states = List<State>()
  for part in @parts {
    for group in part.states.groups {
      for i in group.start..group.end {
        snapshot = part.states.snapshots.get(i)
        states.push(State {
          begun: group.totals.begun,
          now: snapshot.now,
          stock: snapshot.stock,
          jobs: copy snapshot.jobs,
          label: part.states.labels[i],
        })
      }
    }
  }

  states
}

fn Layer.villages(self, course: Course) -> List<Village> {
  var villages = List<Village>()
  for part in @parts {
    for group in part.states.groups {
      for i in group.start..group.end {
        var village = Village.blank()
        village.load(course.rules, group.totals, part.states.snapshots.get(i))
        villages.push(village)
      }
    }
  }

  villages
}

fn Layer.tally(self) -> Tally {
  var tally = Tally {}
  @add_tally_to(edit tally)
  tally
}

// Becomes the layer after another. Returns how many stints that took.
fn Layer.make(
  edit self,
  course: Course,
  before: Layer,
  edit budget: Budget,
  work: Size = usual_part_work,
  each_stint: Stint = Stint.endless(),
) -> Int {
  @start_over()
  var stint = each_stint, stints = 1
  while @follow(course, before, edit budget, edit stint, work) is :paused {
    (stint, stints) = (each_stint, stints + 1)
  }

  stints
}

// Goes on as a sweep does, with two layers by turns. Returns the links of the layer that it leaves.
fn step(
  course: Course,
  width: Size,
  work: Size,
  edit layer: Layer,
  edit spare: Layer,
) -> List<Link> {
  if layer.size() > width {
    ranks = layer.states().map(state => state.label.rank).sorted()
    layer.drop_worst(width)
    expect layer.states().map(state => state.label.rank).sorted() == ranks.last_items(width)
  }

  links = layer.number_states()
  var budget = unlimited()
  _ = spare.make(course, layer, edit budget, work)
  swap(edit layer, edit spare)
  links
}

test "a layer that's shared among the cores is the same as one that isn't" (seed: u64, work: u8) {
  design = mixed_opening(seed)
  course = tight_course(design, each(Pinning.all_kinds, :no_kinds)) else return
  width = each(20, 300)
  var whole = Layer.at_start(course), spare_whole = Layer.new()
  var shared = Layer.at_start(course), spare_shared = Layer.new()
  while whole.size() > 0 {
    expect step(course, width, 1 + Int(work) % 16, edit shared, edit spare_shared)
      == step(course, width, 1_000_000, edit whole, edit spare_whole)
    expect shared.states() == whole.states()
    expect shared.first_arrival() == whole.first_arrival()
    expect shared.tally() == whole.tally()
  }
}

// Whatever the budget, a part that's held up has to go on from just where it was.
test "a layer is made as usual within its budget, or not at all" (seed: u64, percent: u8) {
  design = each(mixed_opening(seed), overflowing(mixed_opening(seed), seed))
  course = tight_course(design) else return
  (work, stint) = (each(8, 1_000_000), each(Stint.endless(), Stint { left: 500 }))
  var layer = Layer.at_start(course), usual = Layer.new(), tight = Layer.new()
  while layer.size() > 0 {
    if layer.size() > 100 { layer.drop_worst(100) }
    _ = layer.number_states()
    var plenty = unlimited()
    _ = usual.make(course, layer, edit plenty, work)
    needed = unlimited().bytes - plenty.bytes

    var budget = Budget { bytes: needed * Int(percent) / 100 }, has_fit = true
    _ = tight.make(course, layer, edit budget, work, stint) catch OutOfMemory {} { has_fit = false }
    if has_fit {
      expect percent >= 100 or needed == 0
      expect tight.states() == usual.states() and tight.tally() == usual.tally()
      expect tight.first_arrival() == usual.first_arrival()
    } else {
      expect percent < 200
    }

    swap(edit layer, edit usual)
  }
}

test "a layer that pauses at every chance is the same as one that never does" (seed: u64) {
  design = each(mixed_opening(seed), overflowing(mixed_opening(seed), seed))
  course = tight_course(design) else return
  work = each(8, 1_000_000)
  var layer = Layer.at_start(course), usual = Layer.new(), paused = Layer.new()
  var budget = unlimited()
  while layer.size() > 0 {
    if layer.size() > 100 { layer.drop_worst(100) }
    _ = layer.number_states()
    _ = usual.make(course, layer, edit budget, work)
    stints = paused.make(course, layer, edit budget, work, Stint { left: 1 })
    expect paused.states() == usual.states() and paused.tally() == usual.tally()
    expect paused.first_arrival() == usual.first_arrival()

    // It can pause after finding any group's moves, and after comparing any state.
    expect stints
      >= layer.parts.sum(part => part.states.groups.size) + paused.parts[0].states.size()
    swap(edit layer, edit usual)
  }
}

test "what's counted is what things take in memory" {
  design = mixed_opening(1)
  course = Course.new(Rules.new(design), Agenda.new(design, 1000), :no_kinds)
  var first = Layer.at_start(course), second = Layer.new(), budget = unlimited()
  _ = second.make(course, first, edit budget)
  part = second.parts[0]
  expect bytes_each(part.states.labels[0].link) == link_bytes
  expect bytes_each(part.states.labels[0]) == label_bytes
  expect bytes_each(part.states.groups[0]) == group_bytes
  expect bytes_each(second.moves[0]) == move_bytes
}

// This is what ties a snapshot to its own group's totals, and a link to its own parent.
test "each state is the village that its links lead to" (seed: u64) {
  design = each(mixed_opening(seed), overflowing(mixed_opening(seed), seed))
  course = tight_course(design, each(Pinning.all_kinds, :no_kinds)) else return
  var layer = Layer.at_start(course), spare = Layer.new()
  var villages = layer.villages(course)
  while layer.size() > 0 {
    _ = step(course, 1_000_000, 8, edit layer, edit spare)
    if layer.size() > 40 { layer.drop_worst(40) }
    parents = replace(edit villages, layer.villages(course))
    for i, state in layer.states() {
      Link { parent, kind } = state.label.link
      var village = copy parents[parent]
      window = course.agenda.windows(kind)[state.begun.get(kind) - design.kinds[kind].start - 1]
      village.advance_to(course.rules, max(village.now, window.earliest))
      expect village.buy(course.rules, kind, window.latest)
      expect village == villages[i]
    }
  }
}

// Both have to have bought the same things.
fn beats(rules: Rules, a: Village, b: Village) -> Bool {
  if a.now > b.now { return false }
  var later = copy a
  later.advance_to(rules, b.now)
  later.stock.covers(b.stock) and later.surplus.covers(b.surplus) and later.jobs.all(job => {
    later.jobs.count(other => other.kind == job.kind and other.finish >= job.finish)
      <= b.jobs.count(other => other.kind == job.kind and other.finish >= job.finish)
  })
}

// What each village of a layer could buy next, one at a time, unless it's then too slow.
fn Layer.children(self, course: Course) -> List<(Counts, Village)> {
  var children = List<(Counts, Village)>(), dues = Dues.new()
  states = @states()
  for i, village in @villages(course) {
    urgency = course.agenda.urgency(states[i].begun)
    course.agenda.each_choice(states[i].begun, urgency, village.now, (kind, window) => {
      var child = copy village, begun = copy states[i].begun
      child.advance_to(course.rules, max(child.now, window.earliest))
      if not child.buy(course.rules, kind, window.latest) { return }
      begun.add(kind, 1)
      course.outlook.work_out(begun, edit dues)
      if course.outlook.margin(edit dues, child) >= 0.0 { children.push((begun, child)) }
    })
  }

  children
}

// A lost state seldom changes the answer, since most designs have many fastest plans.
test "a layer loses no state, unless it's too slow or another beats it" (seed: u64) {
  sample = shuffled(each(mixed_opening(seed), odd_design(seed, kinds: 6)), seed)
  design = each(sample, overflowing(sample, seed))
  course = tight_course(design, spare_ticks: each(1, 6)) else return
  var layer = Layer.at_start(course), spare = Layer.new()
  while layer.size() > 0 {
    if layer.size() > 60 { layer.drop_worst(60) }
    children = layer.children(course)
    _ = step(course, 60, 8, edit layer, edit spare)
    var groups = Map<Counts, List<Village>>()
    states = layer.states()
    for i, village in layer.villages(course) {
      groups.get_or_insert(states[i].begun, []).push(village)
    }

    for (begun, child) in children {
      expect groups.get(begun) is some(kept)
        and kept.any(rival => beats(course.rules, rival, child))
    }
  }
}
