// Rules out states that can't keep to an agenda, however they go on.
//
// By each checkpoint, some purchases have to be paid for. Whatever a village's own income won't
// bring in by then has to come from new gatherers. Every guess here errs in the village's favor: no
// stock overflows, housing is free, and nothing waits for the price of a new purchase.
//
// The checkpoints are worked on side by side, one in each lane of a vector.
import ./agenda { Agenda }
import ./counts { Counts, KindId, max_kinds }
import ./design { Design, Kind, last_tick, max_resources }
import ./stocks { Lane }
import ./village { Village }
import ./word { Amount }

const lanes = 16

type Row = [F32; lanes]
type Amounts = [F32; max_resources]

// All income is overstated by far more than floats can round off, so rounding rules nothing out.
const generosity: F32 = 1.0001

// The margin of a village that needs no new gatherers.
const ample: F32 = 1e9

// A kind that the agenda has some of due.
type Bill { kind: KindId, cost: Amounts }

// A kind that gathers, and can be bought.
type Offer {
  kind: KindId,
  most: Int,
  queue: Size,
  time: F32,
  per_time: F32,  // the reciprocal
  cost: Amounts,
  yields: Amounts,
  worth: F32,  // the weighted sum of its yields
}

// The offers that take turns at one workplace, with the most worth first.
type Queue { offers: List<Offer>, workplace: Workplace?, at_once: F32, per_at_once: F32 }
type Workplace { kind: KindId, most: Int, time: Int, users: u32 }

// A resource that something is due in. A weight of 1 is what its usual gatherer yields in a tick.
type Need { resource: Lane, weight: F32, offers: List<Offer> }

pub type Outlook {
  ticks: List<Row>,  // The last checkpoints come first, and spare lanes hold -1.
  bills: List<Bill>,
  due_counts: List<Row>,  // for each row of ticks, and then for each kind
  goal: Amounts,
  needs: List<Need>,
  queues: List<Queue>,
  yields: List<Amounts>,  // of each kind
  has_rivals: Bool,       // Two kinds in one queue gather the same resource.
}

// What the villages that have bought the same things still owe.
pub type Dues {
  begun: Counts,
  amounts: List<[Row; max_resources]>,  // for each row of ticks
  left: [F32; max_kinds],               // how many more can be bought
  bought: [F32; max_kinds],
  free_at: [F32; max_kinds],  // This is scratch space, for each queue.
}

pub fn Dues.new() -> Dues {
  zeros = [F32(0); max_kinds]
  Dues { begun: Counts.zero(), amounts: [], left: zeros, bought: zeros, free_at: zeros }
}

pub fn Outlook.new(design: Design, agenda: Agenda) -> Outlook {
  checkpoints = agenda.checkpoints()
  var ticks = List.filled(checkpoints.size.ceil_div(lanes), [F32(-1); lanes])
  var due_counts = List.filled(ticks.size * design.kinds.size, [F32(0); lanes])
  var bills = List<Bill>()
  for i, checkpoint in checkpoints.reversed() {
    ticks[i / lanes][i % lanes] = F32(checkpoint.tick)
    for id, kind in design.kinds {
      count = kind.start + agenda.fewest_bought(id, checkpoint.tick)
      due_counts[i / lanes * design.kinds.size + id][i % lanes] = F32(count)
      if i == 0 and count > kind.start { bills.push(Bill { kind: id, cost: floats(kind.cost) }) }
    }
  }

  weights = weights_of(design, agenda)
  queues = queues_of(design, agenda, weights)
  offers = queues.flat_map(queue => copy queue.offers)
  var needs = List<Need>()
  for r in 0..design.resources.size {
    if checkpoints[checkpoints.size - 1].due[r] == 0 { continue }
    needs.push(Need {
      resource: r,
      weight: weights[r],
      offers: offers.filter(o => o.yields[r] > 0.0),
    })
  }

  Outlook {
    ticks,
    bills,
    due_counts,
    goal: floats(design.goal.stock),
    has_rivals: needs.any(
      need => need.offers.chunks_by(offer => offer.queue).any(run => run.size > 1)
    ),
    needs,
    queues,
    yields: design.kinds.map(kind => floats(kind.yields)),
  }
}

fn floats(amounts: [Amount]) -> Amounts {
  var result = [F32(0); max_resources]
  for r, amount in amounts { result[r] = F32(amount) }
  result
}

// Any weights are safe. These make a turn at a workplace worth the same whatever it's spent on.
fn weights_of(design: Design, agenda: Agenda) -> Amounts {
  var weights = [F32(1); max_resources], most = [0; max_resources]
  for id, kind in design.kinds {
    for r, amount in kind.yields {
      if amount > 0 and agenda.windows(id).size > most[r] {
        (weights[r], most[r]) = (1.0 / F32(amount), agenda.windows(id).size)
      }
    }
  }

  weights
}

fn queues_of(design: Design, agenda: Agenda, weights: Amounts) -> List<Queue> {
  var queues = List<Queue>()
  for id, kind in design.kinds {
    most = agenda.most_finished(id, agenda.deadline)
    if most == kind.start or not kind.gathers() or agenda.at_once(kind) == 0 { continue }
    shared = queues.find_where(queue => queue.workplace is some(w) and kind.workplace == w.kind)
    queue = shared else queues.size
    if shared is none { queues.push(queue_for(design, agenda, kind)) }

    var worth = F32(0)
    for r, amount in kind.yields { worth += F32(amount) * weights[r] }
    (time, cost, yields) = (F32(kind.time), floats(kind.cost), floats(kind.yields))
    queues[queue].offers.push(Offer {
      kind: id,
      most,
      queue,
      time,
      per_time: 1.0 / time,
      cost,
      yields,
      worth,
    })
  }

  for edit queue in queues { queue.offers.sort_by(offer => -offer.worth) }
  queues
}

fn queue_for(design: Design, agenda: Agenda, kind: Kind) -> Queue {
  at_once = agenda.at_once(kind)
  workplace = kind.workplace.map(place => {
    var users: u32 = 0
    for id, other in design.kinds {
      if id == place or other.workplace == place { users |= u32(1) << id }
    }

    Workplace { kind: place, most: at_once, time: design.kinds[place].time, users }
  })

  Queue { offers: [], workplace, at_once: F32(at_once), per_at_once: 1.0 / F32(at_once) }
}

pub simd fn Outlook.work_out(self, begun: Counts, edit dues: Dues) {
  dues.begun = begun
  for queue in @queues {
    for offer in queue.offers {
      dues.bought[offer.kind] = F32(begun.get(offer.kind))
      dues.left[offer.kind] = F32(offer.most - begun.get(offer.kind))
    }
  }

  dues.amounts.grow_to(@ticks.size, [[0.0; lanes]; max_resources])
  for row in 0..@ticks.size {
    var amounts = [[F32(0); lanes]; max_resources]
    for bill in @bills {
      due_counts = @due_counts[row * @yields.size + bill.kind]
      bought = F32(begun.get(bill.kind))
      for r in 0..max_resources {
        for k in 0..lanes {
          amounts[r][k] += positive(due_counts[k] - bought) * bill.cost[r]
        }
      }
    }

    dues.amounts[row] = amounts
  }

  for r in 0..max_resources { dues.amounts[0][r][0] += @goal[r] }
}

// Returns what the village might have to spare at its tightest checkpoint, as a share of what's due
// by then. If that's below 0, it can't keep to the agenda. It mustn't be late for a purchase yet.
pub simd fn Outlook.margin(self, edit dues: Dues, village: Village) -> F32 {
  for i, queue in @queues {
    dues.free_at[i] = F32(soonest_free(queue, dues.begun, village))
  }

  now = F32(village.now)
  var margins = [ample; lanes], weights = [[F32(0); lanes]; max_resources]
  for row, ticks in @ticks {
    if ticks[0] < now { break }

    // First each resource alone.
    var spare_total = [F32(0); lanes], due_total = [F32(0); lanes], short_needs = 0
    for need in @needs {
      r = need.resource
      due = dues.amounts[row][r]
      var spare = @supply(village, r, ticks), is_short = false
      for k in 0..lanes {
        spare[k] = spare[k] * generosity - due[k]
        is_short |= spare[k] < 0.0
      }

      var weight = [F32(0); lanes]
      for k in 0..lanes {
        weight[k] = if spare[k] < 0.0 { need.weight } else { 0.0 }
      }

      weights[r] = weight
      if not is_short { continue }
      short_needs += 1
      for k in 0..lanes {
        spare_total[k] += weight[k] * spare[k]
        due_total[k] += weight[k] * due[k]
      }

      for offer in need.offers {
        queue = @queues[offer.queue]
        due_counts = @due_counts[row * @yields.size + offer.kind]
        for k in 0..lanes {
          turns = Turns {
            span: ticks[k] - dues.free_at[offer.queue],
            time: offer.time,
            per_time: offer.per_time,
            cost: offer.cost[r],
            prepaid: due_counts[k] - dues.bought[offer.kind],
          }

          spare[k] += turns.gain(queue, offer.yields[r], 0.0, dues.left[offer.kind])
        }
      }

      if not narrow(edit margins, spare, due, weight) { return -1.0 }
    }

    // Each might be found in time, but they compete for the same workplaces.
    if short_needs + Int(@has_rivals) < 2 { continue }
    for i, queue in @queues {
      @add_joint_gain(queue, dues, row, dues.free_at[i], weights, edit spare_total)
    }

    if not narrow(edit margins, spare_total, due_total, due_total) { return -1.0 }
  }

  var least = ample
  for k in 0..lanes { least = smaller(least, margins[k]) }
  least
}

// What the village would have by then, with no more purchases and endless storage.
inline fn Outlook.supply(self, village: Village, r: Lane, ticks: Row) -> Row {
  (now, stock, income) = (F32(village.now), F32(village.stock.get(r)), F32(village.income.get(r)))
  var supply = [stock; lanes]
  for k in 0..lanes { supply[k] += income * positive(ticks[k] - now) }
  for job in village.jobs {
    (finish, yields) = (F32(job.finish), @yields[job.kind][r])
    for k in 0..lanes { supply[k] += yields * positive(ticks[k] - finish) }
  }

  supply
}

// Adds the most that a queue could add to the weighted sum of the resources that are short. The
// most worth gets the first turns, and each gets the lowest cost and time of any of them.
inline fn Outlook.add_joint_gain(
  self,
  queue: Queue,
  dues: Dues,
  row: Size,
  free_at: F32,
  weights: [Row; max_resources],
  edit total: Row,
) {
  var cost = [ample; lanes], time = [ample; lanes], per_time = [F32(0); lanes]
  var prepaid = [F32(0); lanes]
  for offer in queue.offers {
    helps = @weighted(offer.yields, weights)
    costs = @weighted(offer.cost, weights)
    due_counts = @due_counts[row * @yields.size + offer.kind]
    for k in 0..lanes {
      is_wanted = helps[k] > 0.0
      cost[k] = if is_wanted { smaller(cost[k], costs[k]) } else { cost[k] }
      time[k] = if is_wanted { smaller(time[k], offer.time) } else { time[k] }
      per_time[k] = if is_wanted { larger(per_time[k], offer.per_time) } else { per_time[k] }
      prepaid[k] += if is_wanted { positive(due_counts[k] - dues.bought[offer.kind]) } else { 0.0 }
    }
  }

  ticks = @ticks[row]
  var first = [F32(0); lanes], last = [F32(0); lanes]
  for i, offer in queue.offers {
    helps = @weighted(offer.yields, weights)
    for k in 0..lanes {
      last[k] += if helps[k] > 0.0 { dues.left[offer.kind] } else { 0.0 }
    }

    if queue.offers.get(i + 1)?.worth == offer.worth { continue }
    for k in 0..lanes {
      turns = Turns {
        span: ticks[k] - free_at,
        time: time[k],
        per_time: per_time[k],
        cost: cost[k],
        prepaid: prepaid[k],
      }

      total[k] += turns.gain(queue, offer.worth, first[k], last[k])
    }

    first = last
  }
}

inline fn Outlook.weighted(self, amounts: Amounts, weights: [Row; max_resources]) -> Row {
  var sum = [F32(0); lanes]
  for need in @needs {
    for k in 0..lanes { sum[k] += weights[need.resource][k] * amounts[need.resource] }
  }

  sum
}

// A workplace is free for `span` ticks, and each turn there takes `time`. The first `prepaid`
// purchases are already counted in what's due, and the rest cost `cost`.
type Turns { span: F32, time: F32, per_time: F32, cost: F32, prepaid: F32 }

// The most that a queue's purchases after the `first`, up to the `last`, could gather, less what
// they cost. Rounding can't change a floor here, since it's half a tick from a whole number.
inline fn Turns.gain(self, queue: Queue, true_yield: F32, first: F32, last: F32) -> F32 {
  yields = true_yield * generosity
  payback = (@cost * (1.0 / yields)).floor()
  paying = ((@span - payback - 0.5) * @per_time).floor() * queue.at_once
  in_time = ((@span - 0.5) * @per_time).floor() * queue.at_once
  end = larger(smaller(larger(paying, smaller(in_time, @prepaid)), last), first)
  waits = queue.turns_waited(end) - queue.turns_waited(first)
  yields * ((end - first) * @span - waits * @time) - @cost * positive(end - larger(first, @prepaid))
}

// Adds up the turn on which each of the first `count` purchases is finished.
inline fn Queue.turns_waited(self, count: F32) -> F32 {
  full_turns = ((count + 0.5) * @per_at_once).floor()
  (full_turns + 1.0) * (count - 0.5 * @at_once * full_turns)
}

// Lowers the margins in the lanes where `counts` is above 0. Returns false if any is short.
inline fn narrow(edit margins: Row, spare: Row, due: Row, counts: Row) -> Bool {
  var is_short = false
  for k in 0..lanes { is_short |= spare[k] < 0.0 }
  if is_short { return false }
  for k in 0..lanes {
    margins[k] = smaller(margins[k], if counts[k] > 0.0 { spare[k] / due[k] } else { ample })
  }

  true
}

inline fn soonest_free(queue: Queue, begun: Counts, village: Village) -> Int {
  workplace = queue.workplace else return village.now
  if village.idle.get(workplace.kind) > 0 { return village.now }
  can_add_one = begun.get(workplace.kind) < workplace.most
  var soonest = if can_add_one { village.now + workplace.time } else { last_tick }
  for job in village.jobs {
    if (workplace.users >> job.kind) & 1 == 1 { soonest = min(soonest, job.finish) }
  }

  soonest
}

// Unlike `min` and `max`, these have no case for NaN, so each is one instruction.
inline fn smaller(a: F32, b: F32) -> F32 {
  if a < b { a } else { b }
}

inline fn larger(a: F32, b: F32) -> F32 {
  if a > b { a } else { b }
}

inline fn positive(x: F32) -> F32 { larger(x, 0.0) }
