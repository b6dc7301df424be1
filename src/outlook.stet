// Rules out states that can't keep to an agenda, however they go on.
//
// By each checkpoint, some purchases have to be paid for. Whatever a village's own income won't
// bring in by then has to come from new gatherers. Every guess here errs in the village's favor: no
// stock overflows, housing is free, and nothing waits for the price of a new purchase.
//
// The checkpoints are worked on side by side, one in each lane of a vector.
import masks
import ./agenda { Agenda }
import ./counts { Counts, KindId, max_kinds }
import ./design { Design, Kind, last_tick, max_resources }
import ./stocks { Lane }
import ./village { Village }
import ./word { Amount }

const lanes = 16

type Row = [F32; lanes]
type Amounts = [F32; max_resources]

// All income is overstated by far more than floats can round off, so rounding rules nothing out.
const generosity: F32 = 1.0001

// The margin of a village that needs no new gatherers.
const ample: F32 = 1e9

// A kind that the agenda has some of due.
type Bill { kind: KindId, cost: List<(Lane, F32)> }

// What a purchase yields and costs, and the whole ticks that it takes to pay for itself.
type Terms { yields: F32, cost: F32, payback: F32 }

// How long a turn at a workplace takes, and how many purchases share one.
type Pace { time: F32, per_time: F32, at_once: F32, per_at_once: F32 }

// A kind that gathers, and can be bought.
type Offer {
  kind: KindId,
  most: Int,
  queue: Size,
  pace: Pace,
  gathers: u32,  // a bit for each resource
  worth: F32,    // the weighted sum of its yields
}

// The offers that take turns at one workplace, with the most worth first.
type Queue { offers: List<Offer>, workplace: Workplace?, least_cost: Amounts }
type Workplace { kind: KindId, most: Int, time: Int, users: u32 }

// A resource that something is due in. A weight of 1 is what its usual gatherer yields in a tick.
type Need { resource: Lane, weight: F32, offers: List<(Offer, Terms)> }

pub type Outlook {
  ticks: List<Row>,  // The last checkpoints come first, and spare lanes hold -1.
  bills: List<Bill>,
  due_counts: List<Row>,       // for each row of ticks, and then for each kind
  goal: [Row; max_resources],  // It's due in the first lane.
  needs: List<Need>,
  queues: List<Queue>,
  resources: Size,
  yields: List<List<(Lane, F32)>>,  // of each kind
  has_rivals: Bool,                 // Two kinds in one queue gather the same resource.
}

// What the villages that have bought the same things still owe.
pub type Dues {
  begun: Counts = Counts.zero(),
  amounts: List<[Row; max_resources]> = [],   // for each row of ticks
  left: [F32; max_kinds] = [0.0; max_kinds],  // how many more can be bought
  bought: [F32; max_kinds] = [0.0; max_kinds],
  // The rest is scratch space.
  free_at: [F32; max_kinds] = [0.0; max_kinds],  // for each queue
  supply: [Row; max_resources] = [[0.0; lanes]; max_resources],
}

pub fn Dues.new() -> Dues { Dues {} }

pub fn Outlook.new(design: Design, agenda: Agenda) -> Outlook {
  checkpoints = agenda.checkpoints()
  var ticks = List.filled(checkpoints.size.ceil_div(lanes), [F32(-1); lanes])
  var due_counts = List.filled(ticks.size * design.kinds.size, [F32(0); lanes])
  var bills = List<Bill>()
  for i, checkpoint in checkpoints.reversed() {
    ticks[i / lanes][i % lanes] = F32(checkpoint.tick)
    for id, kind in design.kinds {
      count = kind.start + agenda.fewest_bought(id, checkpoint.tick)
      due_counts[i / lanes * design.kinds.size + id][i % lanes] = F32(count)
      if i == 0 and count > kind.start {
        bills.push(Bill { kind: id, cost: above_zero(kind.cost) })
      }
    }
  }

  var goal = [[F32(0); lanes]; max_resources]
  for r, amount in design.goal.stock { goal[r][0] = F32(amount) }

  weights = weights_of(design, agenda)
  queues = queues_of(design, agenda, weights)
  offers = queues.flat_map(queue => copy queue.offers)
  var needs = List<Need>(), has_rivals = false
  for r in 0..design.resources.size {
    if checkpoints[checkpoints.size - 1].due[r] == 0 { continue }
    var need = Need { resource: r, weight: weights[r], offers: [] }
    for offer in offers {
      kind = design.kinds[offer.kind]
      if kind.yields[r] == 0 { continue }
      has_rivals |= need.offers.any(((other, _)) => other.queue == offer.queue)
      need.offers.push((offer, Terms.new(F32(kind.yields[r]), F32(kind.cost[r]))))
    }

    needs.push(need)
  }

  Outlook {
    ticks,
    bills,
    due_counts,
    goal,
    has_rivals,
    needs,
    queues,
    resources: design.resources.size,
    yields: design.kinds.map(kind => above_zero(kind.yields)),
  }
}

fn above_zero(amounts: [Amount]) -> List<(Lane, F32)> {
  var result = List<(Lane, F32)>()
  for r, amount in amounts {
    if amount > 0 { result.push((r, F32(amount))) }
  }

  result
}

fn floats(amounts: [Amount]) -> Amounts {
  var result = [F32(0); max_resources]
  for r, amount in amounts { result[r] = F32(amount) }
  result
}

// Any weights are safe. These make a turn at a workplace worth the same whatever it's spent on.
fn weights_of(design: Design, agenda: Agenda) -> Amounts {
  var weights = [F32(1); max_resources], most = [0; max_resources]
  for id, kind in design.kinds {
    for r, amount in kind.yields {
      if amount > 0 and agenda.windows(id).size > most[r] {
        (weights[r], most[r]) = (1.0 / F32(amount), agenda.windows(id).size)
      }
    }
  }

  weights
}

fn queues_of(design: Design, agenda: Agenda, weights: Amounts) -> List<Queue> {
  var queues = List<Queue>()
  for id, kind in design.kinds {
    most = agenda.most_finished(id, agenda.deadline)
    if most == kind.start or not kind.gathers() or agenda.at_once(kind) == 0 { continue }
    shared = queues.find_where(queue => queue.workplace is some(w) and kind.workplace == w.kind)
    queue = shared else queues.size
    if shared is none { queues.push(queue_for(design, agenda, kind)) }

    var worth = F32(0), gathers: u32 = 0
    for r, amount in kind.yields {
      worth += F32(amount) * weights[r]
      gathers |= u32(amount > 0) << r
      queues[queue].least_cost[r] = min(queues[queue].least_cost[r], F32(kind.cost[r]))
    }

    (time, at_once) = (F32(kind.time), F32(agenda.at_once(kind)))
    pace = Pace { time, per_time: 1.0 / time, at_once, per_at_once: 1.0 / at_once }
    queues[queue].offers.push(Offer { kind: id, most, queue, pace, gathers, worth })
  }

  for edit queue in queues { queue.offers.sort_by(offer => -offer.worth) }
  queues
}

fn queue_for(design: Design, agenda: Agenda, kind: Kind) -> Queue {
  at_once = agenda.at_once(kind)
  workplace = kind.workplace.map(place => {
    var users: u32 = 0
    for id, other in design.kinds {
      if id == place or other.workplace == place { users |= u32(1) << id }
    }

    Workplace { kind: place, most: at_once, time: design.kinds[place].time, users }
  })

  Queue { offers: [], workplace, least_cost: floats(kind.cost) }
}

pub simd fn Outlook.work_out(self, begun: Counts, edit dues: Dues) {
  dues.begun = begun
  for queue in @queues {
    for offer in queue.offers {
      dues.bought[offer.kind] = F32(begun.get(offer.kind))

      // The listed steps may have begun more than can be finished in time.
      dues.left[offer.kind] = positive(F32(offer.most - begun.get(offer.kind)))
    }
  }

  dues.amounts.grow_to(@ticks.size, [[0.0; lanes]; max_resources])
  for row in 0..@ticks.size {
    edit amounts = dues.amounts[row]
    amounts = if row == 0 { @goal } else { [[0.0; lanes]; max_resources] }
    for bill in @bills {
      var counts = @due_counts[row * @yields.size + bill.kind]
      for k in 0..lanes { counts[k] = positive(counts[k] - F32(begun.get(bill.kind))) }
      for (r, cost) in bill.cost {
        for k in 0..lanes { amounts[r][k] += counts[k] * cost }
      }
    }
  }
}

// Returns what the village might have to spare at its tightest checkpoint, as a share of what's due
// by then. If that's below 0, it can't keep to the agenda. It mustn't be late for a purchase yet.
pub simd fn Outlook.margin(self, edit dues: Dues, village: Village) -> F32 {
  for i, queue in @queues {
    dues.free_at[i] = F32(soonest_free(queue, dues.begun, village))
  }

  var margins = [ample; lanes]
  for row, ticks in @ticks {
    if ticks[0] < F32(village.now) { break }
    @count_supply(village, ticks, edit dues.supply)

    // First each resource alone.
    var joint = Shortage {}, short_needs = 0
    for need in @needs {
      due = dues.amounts[row][need.resource]
      var spare = [F32(0); lanes]
      for k in 0..lanes {
        spare[k] = dues.supply[need.resource][k] * generosity - due[k]
      }

      if not any_below_zero(spare) { continue }
      short_needs += 1
      joint.add(need, spare, due)
      unaided = spare
      for (offer, terms) in need.offers {
        prepaid = @prepaid(dues, row, offer)
        for k in 0..lanes {
          span = ticks[k] - dues.free_at[offer.queue]
          spare[k] += gain(terms, offer.pace, span, prepaid[k], 0.0, dues.left[offer.kind])
        }
      }

      if any_below_zero(spare) { return -1.0 }
      for k in 0..lanes {
        margins[k] = smaller(margins[k], if unaided[k] < 0.0 { spare[k] / due[k] } else { ample })
      }
    }

    // Each might be found in time, but they compete for the same workplaces.
    if short_needs + Int(@has_rivals) < 2 { continue }
    for queue in @queues { @add_joint_gain(queue, dues, row, edit joint) }
    if any_below_zero(joint.spare) { return -1.0 }
    for k in 0..lanes {
      share = if joint.resources[k] != 0 { joint.spare[k] / joint.due[k] } else { ample }
      margins[k] = smaller(margins[k], share)
    }
  }

  least(margins)
}

// What the village would have by then, with no more purchases and endless storage.
inline fn Outlook.count_supply(
  self,
  village: Village,
  ticks: Row,
  edit supply: [Row; max_resources],
) {
  var span = [F32(0); lanes]
  for k in 0..lanes { span[k] = positive(ticks[k] - F32(village.now)) }
  for r in 0..max_resources {
    if r == @resources { break }
    stock = F32(village.stock.get(r) + village.surplus.get(r))
    income = F32(village.income.get(r))
    for k in 0..lanes { supply[r][k] = stock + income * span[k] }
  }

  for job in village.jobs {
    for (r, amount) in @yields[job.kind] {
      for k in 0..lanes {
        supply[r][k] += amount * positive(ticks[k] - F32(job.finish))
      }
    }
  }
}

// How many more of an offer are already counted in what's due.
inline fn Outlook.prepaid(self, dues: Dues, row: Size, offer: Offer) -> Row {
  var counts = @due_counts[row * @yields.size + offer.kind]
  for k in 0..lanes { counts[k] = positive(counts[k] - dues.bought[offer.kind]) }
  counts
}

// The weighted sums of the resources that are short at each checkpoint.
type Shortage {
  resources: [u32; lanes] = [0; lanes],  // a bit for each
  spare: Row = [0.0; lanes],
  due: Row = [0.0; lanes],
}

inline fn Shortage.add(edit self, need: Need, spare: Row, due: Row) {
  bit = u32(1) << need.resource
  for k in 0..lanes {
    weight = if spare[k] < 0.0 { need.weight } else { 0.0 }
    @resources[k] |= if spare[k] < 0.0 { bit } else { 0 }
    @spare[k] += weight * spare[k]
    @due[k] += weight * due[k]
  }
}

// Adds the most that a queue could do for a shortage. The most worth gets the first turns, and each
// gets the lowest cost and time of any of them.
inline fn Outlook.add_joint_gain(self, queue: Queue, dues: Dues, row: Size, edit joint: Shortage) {
  var cost = [F32(0); lanes]
  for need in @needs {
    (bit, amount) = (u32(1) << need.resource, need.weight * queue.least_cost[need.resource])
    for k in 0..lanes {
      cost[k] += if joint.resources[k] & bit != 0 { amount } else { 0.0 }
    }
  }

  var time = [ample; lanes], prepaid = [F32(0); lanes]
  for offer in queue.offers {
    counts = @prepaid(dues, row, offer)
    for k in 0..lanes {
      helps = joint.resources[k] & offer.gathers != 0
      time[k] = if helps { smaller(time[k], offer.pace.time) } else { time[k] }
      prepaid[k] += if helps { counts[k] } else { 0.0 }
    }
  }

  ticks = @ticks[row]
  var first = [F32(0); lanes], last = [F32(0); lanes]
  for i, offer in queue.offers {
    left = dues.left[offer.kind]
    for k in 0..lanes {
      last[k] += if joint.resources[k] & offer.gathers != 0 { left } else { 0.0 }
    }

    if queue.offers.get(i + 1)?.worth == offer.worth { continue }
    for k in 0..lanes {
      pace = Pace { ..offer.pace, time: time[k], per_time: 1.0 / time[k] }
      span = ticks[k] - dues.free_at[offer.queue]
      joint.spare[k] += gain(
        Terms.new(offer.worth, cost[k]),
        pace,
        span,
        prepaid[k],
        first[k],
        last[k],
      )
    }

    first = last
  }
}

inline fn Terms.new(true_yield: F32, cost: F32) -> Terms {
  yields = true_yield * generosity
  Terms { yields, cost, payback: (cost * (1.0 / yields)).floor() }
}

// The most that a queue's purchases after the `first`, up to the `last`, could gather in `span`
// ticks, less what those after the `prepaid` cost. Rounding can't change a floor here, since it's
// half a tick from a whole number.
inline fn gain(terms: Terms, pace: Pace, span: F32, prepaid: F32, first: F32, last: F32) -> F32 {
  paying = ((span - (terms.payback + 0.5)) * pace.per_time).floor() * pace.at_once
  in_time = ((span - 0.5) * pace.per_time).floor() * pace.at_once
  end = larger(smaller(larger(paying, smaller(in_time, prepaid)), last), first)
  waits = pace.turns_waited(end) - pace.turns_waited(first)
  gathered = terms.yields * ((end - first) * span - waits * pace.time)
  gathered - terms.cost * positive(end - larger(first, prepaid))
}

// Adds up the turn on which each of the first `count` purchases is finished.
inline fn Pace.turns_waited(self, count: F32) -> F32 {
  full_turns = ((count + 0.5) * @per_at_once).floor()
  (full_turns + 1.0) * (count - 0.5 * @at_once * full_turns)
}

inline fn any_below_zero(row: Row) -> Bool { masks.bitmask_x16(k => row[k] < 0.0) != 0 }

inline fn least(row: Row) -> F32 {
  var half = [F32(0); 8], quarter = [F32(0); 4]
  for k in 0..8 { half[k] = smaller(row[k], row[k + 8]) }
  for k in 0..4 { quarter[k] = smaller(half[k], half[k + 4]) }
  smaller(smaller(quarter[0], quarter[2]), smaller(quarter[1], quarter[3]))
}

inline fn soonest_free(queue: Queue, begun: Counts, village: Village) -> Int {
  workplace = queue.workplace else return village.now
  if village.idle.get(workplace.kind) > 0 { return village.now }
  can_add_one = begun.get(workplace.kind) < workplace.most
  var soonest = if can_add_one { village.now + workplace.time } else { last_tick }
  for job in village.jobs {
    if (workplace.users >> job.kind) & 1 == 1 { soonest = min(soonest, job.finish) }
  }

  soonest
}

// Unlike `min` and `max`, these have no case for NaN, so each is one instruction.
inline fn smaller(a: F32, b: F32) -> F32 {
  if a < b { a } else { b }
}

inline fn larger(a: F32, b: F32) -> F32 {
  if a > b { a } else { b }
}

inline fn positive(x: F32) -> F32 { larger(x, 0.0) }
