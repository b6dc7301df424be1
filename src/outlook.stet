// Rules out states that can't meet the goal by a deadline, however they go on.
//
// The milestones that are left have to be paid for in time. Whatever a village's own income won't
// bring in by then has to come from new purchases. Every guess here errs in the village's favor: no
// stock overflows, housing is free, and nothing waits for the price of a new purchase.
import ./counts { Counts, KindId }
import ./design { Tick, last_tick }
import ./rules { Rules, housing }
import ./stocks { Stocks }
import ./village { Village }

// By `tick`, the village has to have gathered `due`, counting what's in stock.
type Checkpoint { tick: Int, due: Stocks }

// The best that each of `count` more purchases could do for a set of resources. They're finished no
// sooner than `delay` ticks after their workplace is free.
type Investment { count: Int, yields: Int, cost: Int, delay: Int, workplace: KindId? }

// A set of resources, with a bit for each lane.
type Resources = u8

// The outlook for the villages that have bought the same things.
pub type Outlook {
  begun: Counts,
  checkpoints: List<Checkpoint>,
  // These are worked out for each set when it's first needed.
  investments: List<List<Investment>?>,
}

pub fn Outlook.new(rules: Rules, begun: Counts, deadline: Int) -> Outlook {
  var checkpoints = List<Checkpoint>(), due = Stocks.empty()
  for milestone in rules.milestones {
    if milestone.count <= begun.get(milestone.kind) { continue }
    due = due.saturating_plus(rules.blueprints[milestone.kind].price.stock)
    tick = deadline - milestone.lead
    if checkpoints.last()?.tick == tick { checkpoints.pop() }
    checkpoints.push(Checkpoint { tick, due })
  }

  checkpoints.push(Checkpoint { tick: deadline, due: due.saturating_plus(rules.goal.stock) })
  Outlook { begun, checkpoints, investments: List.filled(1 << housing, none) }
}

// Returns when a job has to be finished, if it's the purchase that led to these villages.
pub fn Outlook.latest_finish(self, rules: Rules, kind: KindId, deadline: Int) -> Int {
  var latest_start = @checkpoints[0].tick
  for milestone in rules.milestones {
    if milestone.kind == kind and milestone.count == @begun.get(kind) {
      latest_start = min(latest_start, deadline - milestone.lead)
    }
  }

  min(latest_start + rules.blueprints[kind].time, deadline)
}

pub fn Outlook.is_hopeless(edit self, rules: Rules, village: Village) -> Bool {
  if village.now > @checkpoints[0].tick { return true }
  for index in reverse 0..@checkpoints.size {
    Checkpoint { tick, due } = @checkpoints[index]
    if not @might_gather(rules, village, due, tick) { return true }
  }

  false
}

// Returns by how many ticks the village might beat the deadline, or 0 if it can't.
pub fn Outlook.slack(edit self, rules: Rules, village: Village) -> Tick {
  var slack = max(@checkpoints[0].tick - village.now, 0)
  for index in reverse 0..@checkpoints.size {
    Checkpoint { tick, due } = @checkpoints[index]
    if slack == 0 or @might_gather(rules, village, due, tick - slack) { continue }

    // This checkpoint is the tightest so far. Bisect for what it allows.
    var too_much = slack
    slack = 0
    while slack + 1 < too_much {
      middle = (slack + too_much) / 2
      if @might_gather(rules, village, due, tick - middle) {
        slack = middle
      } else {
        too_much = middle
      }
    }
  }

  slack
}

fn Outlook.might_gather(edit self, rules: Rules, village: Village, due: Stocks, tick: Int) -> Bool {
  supply = supply_by(rules, village, tick)
  var short: Resources = 0, total = 0
  for r in 0..housing {
    deficit = due.get(r) - supply.get(r)
    if deficit <= 0 { continue }
    if deficit > @most_gain(rules, village, 1 << r, tick) { return false }
    short |= 1 << r
    total += deficit
  }

  // Each resource alone might be found in time, but they compete for the same workplaces.
  short.count_ones() <= 1 or total <= @most_gain(rules, village, short, tick)
}

// What the village would have by then, with no more purchases and endless storage.
inline fn supply_by(rules: Rules, village: Village, tick: Int) -> Stocks {
  var supply = village.stock.filled(village.income, tick - village.now, Stocks.full())
  for job in village.jobs {
    if job.finish < tick {
      supply = supply.filled(rules.blueprints[job.kind].yields, tick - job.finish, Stocks.full())
    }
  }

  supply
}

// The most that new purchases could add to the sum of some resources by then, less what they cost.
fn Outlook.most_gain(edit self, rules: Rules, village: Village, set: Resources, tick: Int) -> Int {
  if @investments[set] is none { @investments[set] = investments(rules, @begun, set) }
  var gain = 0, workplace: KindId? = none, free_at = Int(village.now)
  for investment in @investments[set] else panic("they were just worked out") {
    if investment.workplace != workplace {
      workplace = investment.workplace
      free_at = soonest_free(rules, village, @begun, workplace)
    }

    earned = investment.yields * (tick - free_at - investment.delay)
    gain += investment.count * max(earned - investment.cost, 0)
  }

  gain
}

fn soonest_free(rules: Rules, village: Village, begun: Counts, workplace: KindId?) -> Int {
  kind = workplace else return village.now
  if village.idle.get(kind) > 0 { return village.now }
  blueprint = rules.blueprints[kind]
  var soonest = if begun.get(kind) < blueprint.limit {
    village.now + blueprint.time
  } else {
    last_tick
  }

  for job in village.jobs {
    if job.kind == kind or rules.blueprints[job.kind].workplace == kind {
      soonest = min(soonest, job.finish)
    }
  }

  soonest
}

// Lists every purchase that's left and yields some of the set, by workplace.
fn investments(rules: Rules, begun: Counts, set: Resources) -> List<Investment> {
  var offers = List<Investment>()
  for kind, blueprint in rules.blueprints {
    count = blueprint.limit - begun.get(kind)
    yields = sum_of(blueprint.yields, set)
    if count == 0 or yields == 0 { continue }

    // A milestone's cost is already in what's due.
    is_due = begun.get(kind) < rules.required.get(kind)
    cost = if is_due { 0 } else { sum_of(blueprint.price.stock, set) }
    offers.push(Investment {
      count,
      yields,
      cost,
      delay: blueprint.time,
      workplace: blueprint.workplace,
    })
  }

  offers.sort_by(offer => (offer.workplace else -1, -offer.yields))
  var result = List<Investment>()
  for queue in offers.chunks_by(offer => offer.workplace) {
    if queue[0].workplace is some(workplace) {
      take_turns(queue, rules.blueprints[workplace].limit, edit result)
    } else {
      result.extend(queue)
    }
  }

  result
}

// The best yields get the first turns, and each gets the lowest cost and time of any of them.
fn take_turns(queue: [Investment], at_once: Int, edit result: List<Investment>) {
  if at_once == 0 { return }
  var cost = queue[0].cost, time = queue[0].delay, placed = 0
  for offer in queue {
    (cost, time) = (min(cost, offer.cost), min(time, offer.delay))
  }

  for offer in queue {
    end = placed + offer.count
    while placed < end {
      turn = placed / at_once + 1
      count = min(end, turn * at_once) - placed
      result.push(Investment { ..offer, count, cost, delay: turn * time })
      placed += count
    }
  }
}

fn sum_of(stocks: Stocks, set: Resources) -> Int {
  var sum = 0
  for r in 0..housing {
    if (set >> r) & 1 == 1 { sum += stocks.get(r) }
  }

  sum
}
