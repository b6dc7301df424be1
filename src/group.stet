// The states that have bought the same things, in whatever order.
import ./agenda { Agenda }
import ./counts { Counts, KindId }
import ./design { Tick }
import ./front { Front }
import ./layout { Layout }
import ./outlook { Dues, Outlook }
import ./rules { Rules }
import ./village { Village }
import ./word

// How a state was reached: a state's number in the layer before, and what that one bought.
pub data Link { parent: u32, kind: u8 }

pub data State { now: u16, margin: F32, link: Link }

// A group in the layer before, which becomes this one by buying one of a kind.
pub data Source { group: Int, kind: KindId }

// A state that meets the goal at `finish`, with no more purchases.
pub data Arrival { finish: Tick, link: Link }

pub data Tally { examined: Int = 0, beaten: Int = 0, too_slow: Int = 0 }

pub fn Tally.add(edit self, other: Tally) {
  @examined += other.examined
  @beaten += other.beaten
  @too_slow += other.too_slow
}

pub type Group {
  pub readonly begun: Counts,
  pub readonly states: List<State> = [],
  pub readonly arrival: Arrival? = none,  // the earliest
  pub readonly tally: Tally = Tally {},
  pub first_number: Int = 0,  // States are numbered across their whole layer.
  layout: Layout,
  rows: List<u64> = [],
}

pub fn Group.at_start(rules: Rules, agenda: Agenda, outlook: Outlook, deadline: Int) -> Group {
  var group = Group.empty(rules, rules.start_counts)
  var candidates = Group.empty(rules, rules.start_counts)
  candidates.push(Village.at_start(rules), Link { parent: 0, kind: 0 })
  group.keep_best(rules, candidates, agenda, outlook, deadline)
  group
}

// Tries each source's purchase from each of its states, and keeps the results that are worth it.
pub fn Group.from_sources(
  rules: Rules,
  agenda: Agenda,
  outlook: Outlook,
  begun: Counts,
  sources: [Source],
  layer_before: [Group],
  deadline: Int,
) -> Group {
  var group = Group.empty(rules, begun), candidates = copy group, village = Village.at_start(rules)
  for source in sources {
    parents = layer_before[source.group]
    latest_finish =
      min(agenda.latest_next(parents.begun) + rules.blueprints[source.kind].time, deadline)
    for i in 0..parents.states.size {
      parents.load(rules, i, edit village)
      if village.buy(rules, source.kind, latest_finish) {
        candidates.push(village, Link {
          parent: u32(parents.first_number + i),
          kind: u8(source.kind),
        })
      }
    }
  }

  group.keep_best(rules, candidates, agenda, outlook, deadline)
  group
}

// `keep` is asked about each state's position in turn.
pub fn Group.retain(edit self, keep: fn(Int) -> Bool) {
  var states = List<State>(), rows = List<u64>()
  for i, state in @states {
    if keep(i) {
      states.push(state)
      rows.extend(@row(i))
    }
  }

  (@states, @rows) = (states, rows)
}

fn Group.empty(rules: Rules, begun: Counts) -> Group {
  Group { begun, layout: Layout.new(rules, begun) }
}

fn Group.keep_best(
  edit self,
  rules: Rules,
  candidates: Group,
  agenda: Agenda,
  outlook: Outlook,
  deadline: Int,
) {
  var front = Front.new(rules, @layout), village = Village.at_start(rules), now: Tick = 0
  var dues = Dues.new()
  outlook.work_out(@begun, edit dues)
  latest_next = agenda.latest_next(@begun)
  has_goal_counts = @begun.covers(rules.goal.finished)
  for i in candidates.strongest_first() {
    state = candidates.states[i]
    row = candidates.row(i)
    if state.now > now {
      now = state.now
      front.advance_to(rules, @layout, now)
    }

    @tally.examined += 1
    if front.beats(row) {
      @tally.beaten += 1
      continue
    }

    candidates.load(rules, i, edit village)
    margin = outlook.margin(edit dues, village)
    if margin < 0.0 {
      @tally.too_slow += 1
      continue
    }

    front.add(row, village)
    @states.push(State {
      ..state,
      margin: min(margin * F32(deadline - now), F32(latest_next - now)),
    })

    @rows.extend(row)

    latest = if @arrival is some(earlier) { earlier.finish - 1 } else { deadline }
    if has_goal_counts and village.wait_for(rules, rules.goal, latest) {
      @arrival = Arrival { finish: village.now, link: state.link }
    }
  }
}

// Orders the states by time, and then by the sum of their lanes, so that none comes before one that
// beats it.
fn Group.strongest_first(self) -> List<Int> {
  row_limit = @layout.row_size * word.lanes * word.max_amount + 1
  keys =
    List.filled_by(@states.size, i => Int(@states[i].now) * row_limit - @row(i).sum(word.total))
  var order = List.filled_by(@states.size, i => i)
  order.sort_by_int(i => keys[i])
  order
}

inline fn Group.push(edit self, village: Village, link: Link) {
  @states.push(State { now: u16(village.now), margin: 0.0, link })
  @layout.append_row(village, edit @rows)
}

inline fn Group.load(self, rules: Rules, i: Int, edit village: Village) {
  @layout.load(rules, @row(i), @states[i].now, edit village)
}

inline fn Group.row(self, i: Int) -> [u64] {
  @rows[i * @layout.row_size..(i + 1) * @layout.row_size]
}
