// A village in packed form, which jumps from one event to the next instead of counting ticks.
import ./counts { Counts, KindId, count }
import ./design { Plan, Step, Tick, last_tick }
import ./rules { Price, Rules }
import ./stocks { Stocks, amount }

pub data Job { kind: u8, finish: u16 }

// What a village would have if all that it has begun were finished.
pub data Totals { begun: Counts, income: Stocks, storage: Stocks }

pub fn Totals.at_start(rules: Rules) -> Totals {
  var income = Stocks.empty(), storage = rules.base_storage
  for kind, blueprint in rules.blueprints {
    income = income.filled(blueprint.yields, rules.start_counts.get(kind), Stocks.full())
    storage = storage.filled(blueprint.stores, rules.start_counts.get(kind), Stocks.full())
  }

  Totals { begun: rules.start_counts, income, storage }
}

pub inline fn Totals.with_one(self, rules: Rules, kind: KindId) -> Totals {
  blueprint = rules.blueprints[kind]
  Totals {
    begun: @begun.plus(blueprint.one),
    income: @income.plus(blueprint.yields),
    storage: @storage.plus(blueprint.stores),
  }
}

// With its totals, this is all that there is to a village. Its jobs are in a list that many share.
pub data Snapshot { stock: Stocks, first_job: u32, job_count: u16, now: u16 }

pub inline fn Snapshot.jobs(self, shared_jobs: [Job]) -> [Job] {
  shared_jobs[Int(@first_job)..Int(@first_job) + @job_count]
}

pub type Village {
  pub readonly now: Tick,
  pub readonly stock: Stocks,
  pub readonly income: Stocks,
  pub readonly storage: Stocks,
  pub readonly finished: Counts,
  pub readonly idle: Counts,     // those that are finished and have no job
  pub readonly jobs: List<Job>,  // The next to finish is last.
}

pub fn Village.blank() -> Village {
  (nothing, nobody) = (Stocks.empty(), Counts.zero())
  Village {
    now: 0,
    stock: nothing,
    income: nothing,
    storage: nothing,
    finished: nobody,
    idle: nobody,
    jobs: [],
  }
}

pub fn Village.at_start(rules: Rules) -> Village {
  Totals { begun, income, storage } = Totals.at_start(rules)
  Village {
    now: 0,
    stock: rules.start_stock,
    income,
    storage,
    finished: begun,
    idle: begun,
    jobs: [],
  }
}

pub inline fn Village.save(self, edit shared_jobs: List<Job>) -> Snapshot {
  first_job = u32(shared_jobs.size)
  for job in @jobs { shared_jobs.push(job) }
  Snapshot { stock: @stock, first_job, job_count: u16(@jobs.size), now: u16(@now) }
}

// Becomes a village that was saved. It keeps its memory for jobs.
pub inline fn Village.load(
  edit self,
  rules: Rules,
  totals: Totals,
  snapshot: Snapshot,
  shared_jobs: [Job],
) {
  var income = totals.income, storage = totals.storage, finished = totals.begun, idle = totals.begun
  @jobs.clear()
  for job in snapshot.jobs(shared_jobs) {
    blueprint = rules.blueprints[job.kind]
    (income, storage) = (income.minus(blueprint.yields), storage.minus(blueprint.stores))
    finished = finished.minus(blueprint.one)
    idle = idle.minus(blueprint.one).minus(blueprint.price.idle)
    @jobs.push(job)
  }

  (@now, @stock, @income, @storage) = (snapshot.now, snapshot.stock, income, storage)
  (@finished, @idle) = (finished, idle)
}

pub inline fn Village.can_meet(self, price: Price) -> Bool {
  claim result == meets(self, price)

  @stock.covers(price.stock) & @finished.covers(price.finished) & @idle.covers(price.idle)
}

pub spec fn meets(village: Village, price: Price) -> Bool {
  every r in 0..8 { amount(village.stock, r) >= amount(price.stock, r) }
    and every kind in 0..32 { count(village.finished, kind) >= count(price.finished, kind) }
    and every kind in 0..32 { count(village.idle, kind) >= count(price.idle, kind) }
}

// Jumps to the first tick on which the price can be met. Returns false if that's after the
// deadline.
pub inline fn Village.wait_for(edit self, rules: Rules, price: Price, deadline: Int) -> Bool {
  claim if result { meets(self, price) and @now <= deadline }

  while not @can_meet(price) {
    var next = @next_event()
    if @finished.covers(price.finished) & @idle.covers(price.idle) {
      if @stock.ticks_to_afford(price.stock, @income, @storage) is some(ticks) {
        next = min(next, @now + ticks)
      }
    }

    if next > min(deadline, last_tick) { return false }
    @advance_to(rules, next)
  }

  @now <= deadline
}

// Waits until one of a kind can be bought, and begins it. Returns false if that's after `latest`.
pub inline fn Village.buy(edit self, rules: Rules, kind: KindId, latest: Int) -> Bool {
  blueprint = rules.blueprints[kind]
  if not @wait_for(rules, blueprint.price, min(latest, last_tick - blueprint.time)) { return false }
  @pay(blueprint.price)
  if blueprint.time == 0 {
    @finish(rules, kind)
  } else {
    @add_job(rules, Job { kind: u8(kind), finish: u16(@now + blueprint.time) })
  }

  true
}

pub inline fn Village.advance_to(edit self, rules: Rules, tick: Tick) {
  while @jobs.last() is some(job) and job.finish <= tick {
    Job { kind, finish } = job
    @jobs.pop()
    @gather_until(finish)
    @finish(rules, kind)
  }

  @gather_until(tick)
}

// Returns when the next job finishes, or a tick past the last if there's none.
pub inline fn Village.next_event(self) -> Int {
  if @jobs.last() is some(job) { job.finish } else { last_tick + 1 }
}

inline fn Village.pay(edit self, price: Price) {
  proved require meets(self, price)
  claim every r in 0..8 {
    amount(@stock, r) == amount(old @stock, r) - amount(price.stock, r)
  }

  @stock = @stock.minus(price.stock)
}

inline fn Village.gather_until(edit self, tick: Tick) {
  @stock = @stock.filled(@income, tick - @now, @storage)
  @now = tick
}

inline fn Village.add_job(edit self, rules: Rules, job: Job) {
  @idle = @idle.minus(rules.blueprints[job.kind].price.idle)
  @jobs.push(job)
  var at = @jobs.size - 1
  while at > 0 and @jobs[at - 1].finish < job.finish {
    @jobs.swap(at - 1, at)
    at -= 1
  }
}

inline fn Village.finish(edit self, rules: Rules, kind: KindId) {
  blueprint = rules.blueprints[kind]
  @stock = @stock.plus(blueprint.houses)
  @income = @income.plus(blueprint.yields)
  @storage = @storage.plus(blueprint.stores)
  @finished = @finished.plus(blueprint.one)
  @idle = @idle.plus(blueprint.one).plus(blueprint.price.idle)
}

// Makes each purchase in turn, as early as it can be made. Returns none if the goal isn't then met
// by the deadline.
pub fn schedule(rules: Rules, order: [KindId], deadline: Tick) -> Plan? {
  var village = Village.at_start(rules), steps = List<Step>()
  for kind in order {
    if not village.buy(rules, kind, last_tick) { return none }
    steps.push(Step { kind, at: village.now })
  }

  if not village.wait_for(rules, rules.goal, deadline) { return none }
  Plan { steps, finish: village.now }
}
