// A village in packed form, which jumps from one event to the next instead of counting ticks.
import ./counts { Counts, KindId, count }
import ./design { Plan, Step, Tick, last_tick }
import ./rules { Price, Rules }
import ./stocks { Stocks, amount }

pub data Job { kind: KindId, finish: Tick }

pub type Village {
  pub readonly now: Tick,
  pub readonly stock: Stocks,
  pub readonly income: Stocks,
  pub readonly storage: Stocks,
  pub readonly finished: Counts,
  pub readonly idle: Counts,     // those that are finished and have no job
  pub readonly jobs: List<Job>,  // The next to finish is last.
}

pub fn Village.at_start(rules: Rules) -> Village {
  Village { ..Village.settled(rules, rules.start_counts), stock: rules.start_stock }
}

// A village in which all of these are finished, with nothing in stock.
pub fn Village.settled(rules: Rules, finished: Counts) -> Village {
  var income = Stocks.empty(), storage = rules.base_storage
  for kind, blueprint in rules.blueprints {
    income = income.filled(blueprint.yields, finished.get(kind), Stocks.full())
    storage = storage.filled(blueprint.stores, finished.get(kind), Stocks.full())
  }

  Village { now: 0, stock: Stocks.empty(), income, storage, finished, idle: finished, jobs: [] }
}

// Becomes a settled village at a given time and stock. It keeps its memory for jobs.
pub inline fn Village.reset(edit self, settled: Village, now: Tick, stock: Stocks) {
  @now = now
  @stock = stock
  @income = settled.income
  @storage = settled.storage
  @finished = settled.finished
  @idle = settled.idle
  @jobs.clear()
}

// Turns something that was counted as finished back into a job.
pub inline fn Village.reopen(edit self, rules: Rules, job: Job) {
  blueprint = rules.blueprints[job.kind]
  @income = @income.minus(blueprint.yields)
  @storage = @storage.minus(blueprint.stores)
  @finished.add(job.kind, -1)
  @idle.add(job.kind, -1)
  @add_job(rules, job)
}

pub inline fn Village.can_meet(self, price: Price) -> Bool {
  claim result == meets(self, price)

  @stock.covers(price.stock) & @finished.covers(price.finished) & @idle.covers(price.idle)
}

pub spec fn meets(village: Village, price: Price) -> Bool {
  every r in 0..8 { amount(village.stock, r) >= amount(price.stock, r) }
    and every kind in 0..32 { count(village.finished, kind) >= count(price.finished, kind) }
    and every kind in 0..32 { count(village.idle, kind) >= count(price.idle, kind) }
}

// Jumps to the first tick on which the price can be met. Returns false if that's after the
// deadline.
pub fn Village.wait_for(edit self, rules: Rules, price: Price, deadline: Int) -> Bool {
  claim if result { meets(self, price) and @now <= deadline }

  while not @can_meet(price) {
    var next = @next_event()
    if @finished.covers(price.finished) & @idle.covers(price.idle) {
      if @stock.ticks_to_afford(price.stock, @income, @storage) is some(ticks) {
        next = min(next, @now + ticks)
      }
    }

    if next > min(deadline, last_tick) { return false }
    @advance_to(rules, next)
  }

  @now <= deadline
}

// Waits until one of a kind can be bought, and begins it. Returns false if it wouldn't be finished
// by the deadline.
pub fn Village.buy(edit self, rules: Rules, kind: KindId, deadline: Int) -> Bool {
  blueprint = rules.blueprints[kind]
  if not @wait_for(rules, blueprint.price, deadline - blueprint.time) { return false }
  @pay(blueprint.price)
  @add_job(rules, Job { kind, finish: @now + blueprint.time })
  true
}

pub fn Village.advance_to(edit self, rules: Rules, tick: Tick) {
  while @jobs.last() is some(job) and job.finish <= tick {
    Job { kind, finish } = job
    @jobs.pop()
    @gather_until(finish)
    @finish(rules, kind)
  }

  @gather_until(tick)
}

// Returns when the next job finishes, or a tick past the last if there's none.
pub inline fn Village.next_event(self) -> Int { @jobs.last()?.finish else last_tick + 1 }

inline fn Village.pay(edit self, price: Price) {
  proved require meets(self, price)
  claim every r in 0..8 {
    amount(@stock, r) == amount(old @stock, r) - amount(price.stock, r)
  }

  @stock = @stock.minus(price.stock)
}

inline fn Village.gather_until(edit self, tick: Tick) {
  @stock = @stock.filled(@income, tick - @now, @storage)
  @now = tick
}

inline fn Village.add_job(edit self, rules: Rules, job: Job) {
  if rules.blueprints[job.kind].workplace is some(workplace) { @idle.add(workplace, -1) }
  @jobs.push(job)
  var at = @jobs.size - 1
  while at > 0 and @jobs[at - 1].finish < job.finish {
    @jobs.swap(at - 1, at)
    at -= 1
  }
}

inline fn Village.finish(edit self, rules: Rules, kind: KindId) {
  blueprint = rules.blueprints[kind]
  @stock = @stock.plus(blueprint.houses)
  @income = @income.plus(blueprint.yields)
  @storage = @storage.plus(blueprint.stores)
  @finished.add(kind, 1)
  @idle.add(kind, 1)
  if blueprint.workplace is some(workplace) { @idle.add(workplace, 1) }
}

// Makes each purchase in turn, as early as it can be made. Returns none if the goal isn't then met
// by the deadline.
pub fn schedule(rules: Rules, order: [KindId], deadline: Tick) -> Plan? {
  var village = Village.at_start(rules), steps = List<Step>()
  for kind in order {
    if not village.buy(rules, kind, last_tick) { return none }
    steps.push(Step { kind, at: village.now })
  }

  if not village.wait_for(rules, rules.goal, deadline) { return none }
  Plan { steps, finish: village.now }
}
