// A village in packed form, which jumps from one event to the next instead of counting ticks.
import ./counts { Counts, KindId, count }
import ./design { Plan, Step, Tick, last_tick }
import ./rules { Blueprint, Price, Rules }
import ./stocks { Stocks, amount, is_short_after }
import ./surplus { Surplus, whole }

pub data Job { kind: u8, finish: u16 }

pub const job_bytes = 4

// What a village would have if all that it has begun were finished.
pub data Totals { begun: Counts, income: Stocks, storage: Stocks }

pub fn Totals.at_start(rules: Rules) -> Totals {
  claim result.begun == rules.start_counts
  claim every r in 0..8 {
    amount(result.income, r)
        == min(at_start_of(rules, rules.blueprints.size, each => amount(each.yields, r)), 32_767)
      and amount(result.storage, r) == min(
        amount(rules.base_storage, r)
          + at_start_of(rules, rules.blueprints.size, each => amount(each.stores, r)),
        32_767,
      )
  }

  var income = Stocks.empty(), storage = rules.base_storage
  for kind, blueprint in rules.blueprints {
    invariant kind <= 32
    invariant every r in 0..8 {
      amount(income, r) == min(at_start_of(rules, kind, each => amount(each.yields, r)), 32_767)
        and amount(storage, r) == min(
          amount(rules.base_storage, r) + at_start_of(rules, kind, each => amount(each.stores, r)),
          32_767,
        )
    }

    income = income.filled(blueprint.yields, rules.start_counts.get(kind), Stocks.full())
    storage = storage.filled(blueprint.stores, rules.start_counts.get(kind), Stocks.full())
  }

  Totals { begun: rules.start_counts, income, storage }
}

// Adds up a property over what the village starts with, of the first few kinds.
pub spec fn at_start_of(rules: Rules, kinds: Int, property: fn(Blueprint) -> Int) -> Int {
  range_list(0, min(kinds, min(rules.blueprints.size, 32)))
    .sum(id => count(rules.start_counts, id) * property(rules.blueprints[id]))
}

pub fn Totals.after_listed(rules: Rules) -> Totals {
  var totals = Totals.at_start(rules)
  for step in rules.listed { totals = totals.with_one(rules, step.kind) }
  totals
}

pub spec fn is_one_more(more: Totals, totals: Totals, blueprint: Blueprint) -> Bool {
  every id in 0..32 {
    count(more.begun, id) == count(totals.begun, id) + count(blueprint.one, id)
  }
    and every r in 0..8 {
      amount(more.income, r) == amount(totals.income, r) + amount(blueprint.yields, r)
        and amount(more.storage, r) == amount(totals.storage, r) + amount(blueprint.stores, r)
    }
}

pub inline fn Totals.with_one(self, rules: Rules, kind: KindId) -> Totals {
  claim is_one_more(result, self, rules.blueprints[kind])

  blueprint = rules.blueprints[kind]
  Totals {
    begun: @begun.plus(blueprint.one),
    income: @income.plus(blueprint.yields),
    storage: @storage.plus(blueprint.stores),
  }
}

// With its totals, this is all that there is to a village. With no deep lanes, it has no surplus.
pub data Snapshot { now: u16, stock: Stocks, jobs: [Job] = [], surplus: read Surplus? = none }

pub type Village {
  pub readonly now: Tick,
  pub readonly stock: Stocks,
  pub readonly surplus: Surplus,
  pub readonly income: Stocks,
  pub readonly storage: Stocks,
  pub readonly finished: Counts,
  pub readonly idle: Counts,     // those that are finished and have no job
  pub readonly jobs: List<Job>,  // The next to finish is last.
}

// A job that's running counts for nothing yet, and keeps its workplace from being idle.
pub spec fn adds_up(village: Village, rules: Rules, totals: Totals) -> Bool {
  every id in 0..32 {
    begun(village, rules, id) == count(totals.begun, id) and unaccounted(village, rules, id) == 0
  }
    and every r in 0..8 {
      final_income(village, rules, r) == amount(totals.income, r)
        and final_storage(village, rules, r) == amount(totals.storage, r)
    }
}

pub spec fn begun(village: Village, rules: Rules, id: Int) -> Int {
  count(village.finished, id) + running(village.jobs, rules, each => count(each.one, id))
}

// Those that are finished, but neither idle nor at work.
pub spec fn unaccounted(village: Village, rules: Rules, id: Int) -> Int {
  at_work = running(village.jobs, rules, each => count(each.price.idle, id))
  count(village.finished, id) - count(village.idle, id) - at_work
}

pub spec fn final_income(village: Village, rules: Rules, r: Int) -> Int {
  amount(village.income, r) + running(village.jobs, rules, each => amount(each.yields, r))
}

pub spec fn final_storage(village: Village, rules: Rules, r: Int) -> Int {
  amount(village.storage, r) + running(village.jobs, rules, each => amount(each.stores, r))
}

pub spec fn running(jobs: [Job], rules: Rules, property: fn(Blueprint) -> Int) -> Int {
  jobs.sum(job => if rules.blueprints.get(job.kind) is some(each) { property(each) } else { 0 })
}

pub spec fn has_same_totals(a: Village, b: Village, rules: Rules) -> Bool {
  every id in 0..32 {
    begun(a, rules, id) == begun(b, rules, id)
      and unaccounted(a, rules, id) == unaccounted(b, rules, id)
  }
    and every r in 0..8 {
      final_income(a, rules, r) == final_income(b, rules, r)
        and final_storage(a, rules, r) == final_storage(b, rules, r)
    }
}

pub spec fn is_in_order(jobs: [Job]) -> Bool {
  every i in 0..jobs.size {
    every j in i..jobs.size { jobs[i].finish >= jobs[j].finish }
  }
}

// The only jobs that have gone are some whose time had come.
pub spec fn ends_no_job_early(before: [Job], after: [Job], now: Int) -> Bool {
  after.is_prefix_of(before) and every i in after.size..before.size { before[i].finish <= now }
}

pub fn Village.blank() -> Village {
  (nothing, nobody) = (Stocks.empty(), Counts.zero())
  Village {
    now: 0,
    stock: nothing,
    surplus: Surplus.empty(),
    income: nothing,
    storage: nothing,
    finished: nobody,
    idle: nobody,
    jobs: [],
  }
}

pub fn Village.at_start(rules: Rules) -> Village {
  claim adds_up(result, rules, Totals.at_start(rules))
  claim result.now == 0 and result.stock == rules.start_stock and result.jobs.is_empty()

  Totals { begun, income, storage } = Totals.at_start(rules)
  Village {
    now: 0,
    stock: rules.start_stock,
    surplus: Surplus.empty(),
    income,
    storage,
    finished: begun,
    idle: begun,
    jobs: [],
  }
}

// Each listed step has to be on its first tick.
pub fn Village.after_listed(rules: Rules) -> Village {
  var village = Village.at_start(rules)
  for step in rules.listed {
    if not village.buy(rules, step.kind, step.at) or village.now != step.at {
      panic("the search and the referee play an order alike")
    }
  }

  village
}

pub inline fn Village.snapshot(self, rules: Rules) -> Snapshot {
  claim if not rules.deep.is_empty() { result.surplus == @surplus }
  claim result.stock == @stock and result.now == @now and result.jobs == @jobs

  snapshot = Snapshot { now: u16(@now), stock: @stock, jobs: @jobs }
  if rules.deep.is_empty() { snapshot } else { Snapshot { ..snapshot, surplus: @surplus } }
}

// Becomes a village that was saved. It keeps its memory for jobs.
pub inline fn Village.load(edit self, rules: Rules, totals: Totals, snapshot: Snapshot) {
  claim if not rules.deep.is_empty() { snapshot.surplus == @surplus }
  claim @stock == snapshot.stock and @now == snapshot.now and @jobs == snapshot.jobs
  claim adds_up(self, rules, totals)

  var income = totals.income, storage = totals.storage, finished = totals.begun, idle = totals.begun
  @jobs.clear()
  for job in snapshot.jobs {
    blueprint = rules.blueprints[job.kind]
    (income, storage) = (income.minus(blueprint.yields), storage.minus(blueprint.stores))
    finished = finished.minus(blueprint.one)
    idle = idle.minus(blueprint.one).minus(blueprint.price.idle)
    @jobs.push(job)
  }

  (@now, @stock, @income, @storage) = (snapshot.now, snapshot.stock, income, storage)
  (@finished, @idle) = (finished, idle)
  if not rules.deep.is_empty() {
    @surplus = snapshot.surplus else panic("a deep lane's surplus is saved")
  }
}

// So a village that's loaded with its own totals is the one that was saved.
pub proof fn snapshot_says_it_all(saved: Village, loaded: Village, rules: Rules, totals: Totals) {
  require adds_up(saved, rules, totals), adds_up(loaded, rules, totals), loaded.jobs == saved.jobs
  claim every id in 0..32 {
    count(loaded.finished, id) == count(saved.finished, id)
      and count(loaded.idle, id) == count(saved.idle, id)
  }

  claim every r in 0..8 {
    amount(loaded.income, r) == amount(saved.income, r)
      and amount(loaded.storage, r) == amount(saved.storage, r)
  }
}

pub inline fn Village.can_meet(self, price: Price) -> Bool {
  claim result == meets(self, price)

  @stock.covers(price.stock) & @finished.covers(price.finished) & @idle.covers(price.idle)
}

pub spec fn meets(village: Village, price: Price) -> Bool {
  every r in 0..8 { amount(village.stock, r) >= amount(price.stock, r) }
    and every kind in 0..32 { count(village.finished, kind) >= count(price.finished, kind) }
    and every kind in 0..32 { count(village.idle, kind) >= count(price.idle, kind) }
}

// Jumps to the first tick on which the price can be met. Returns false if that's after the
// deadline.
pub inline fn Village.wait_for(edit self, rules: Rules, price: Price, deadline: Int) -> Bool {
  claim if result { meets(self, price) and @now <= deadline }
  claim has_same_totals(self, old self, rules)
  claim old @now <= @now and ends_no_job_early(old @jobs, @jobs, @now)
  claim before Village.advance_to(village, _, tick) { tick <= village.next_chance(price) }

  while not @can_meet(price) {
    next = @next_chance(price)
    if next > min(deadline, last_tick) { return false }
    @advance_to(rules, next)
  }

  @now <= deadline
}

// The first tick on which a job finishes, or on which gathering alone is enough to meet the price.
inline fn Village.next_chance(self, price: Price) -> Int {
  claim result <= @next_event()
  claim every tick in @now..min(result, last_tick + 1) {
    is_short_after(@stock, price.stock, @income, tick - @now, @storage)
      or not (@finished.covers(price.finished) and @idle.covers(price.idle))
  }

  if not (@finished.covers(price.finished) & @idle.covers(price.idle)) { return @next_event() }
  ticks = @stock.ticks_to_afford(price.stock, @income, @storage) else return @next_event()
  min(@next_event(), @now + ticks)
}

// Waits until one of a kind can be bought, and begins it. Returns false if that's after `latest`.
pub inline fn Village.buy(edit self, rules: Rules, kind: KindId, latest: Int) -> Bool {
  claim if not result { has_same_totals(self, old self, rules) }
  claim every totals: Totals {
    every more: Totals {
      if result
          and adds_up(old self, rules, totals)
          and is_one_more(more, totals, rules.blueprints[kind]) {
        adds_up(self, rules, more)
      }
    }
  }

  claim if result { old @now <= @now <= latest }

  // The new job takes its full time, and no other is cut short.
  claim if result and rules.blueprints[kind].time > 0 {
    any job in @jobs {
      job.kind == kind and job.finish == @now + rules.blueprints[kind].time
    }
  }

  claim every job in old @jobs { job.finish <= @now or @jobs.has(job) }
  claim if is_in_order(old @jobs) { is_in_order(@jobs) }

  blueprint = rules.blueprints[kind]
  if not @wait_for(rules, blueprint.price, latest) { return false }
  @pay(rules, blueprint.price)
  if blueprint.time == 0 {
    @finish(rules, kind)
  } else {
    @add_job(Job { kind: u8(kind), finish: u16(@now + blueprint.time) })
  }

  // Finished or not, the purchase is counted once. This keeps the proof quick.
  prove every id in 0..32 {
    begun(self, rules, id) == begun(old self, rules, id) + count(blueprint.one, id)
      and unaccounted(self, rules, id) == unaccounted(old self, rules, id)
  }

  // The same goes for what it yields and stores.
  prove every r in 0..8 {
    final_income(self, rules, r) == final_income(old self, rules, r) + amount(blueprint.yields, r)
      and final_storage(self, rules, r)
        == final_storage(old self, rules, r) + amount(blueprint.stores, r)
  }

  true
}

pub inline fn Village.advance_to(edit self, rules: Rules, tick: Tick) {
  claim has_same_totals(self, old self, rules)
  claim old @now <= @now == tick and ends_no_job_early(old @jobs, @jobs, tick)
  claim if is_in_order(old @jobs) {
    every job in @jobs { job.finish > tick }
  }

  claim every r in 0..8 { amount(@stock, r) <= amount(@storage, r) }

  while @jobs.last() is some(job) and job.finish <= tick {
    invariant has_same_totals(self, old self, rules)
    invariant old @now <= @now and ends_no_job_early(old @jobs, @jobs, tick)

    Job { kind, finish } = job
    @jobs.pop()
    @gather_until(rules, finish)
    @finish(rules, kind)
  }

  @gather_until(rules, tick)
}

// Returns when the next job finishes, or a tick past the last if there's none.
pub inline fn Village.next_event(self) -> Int {
  if @jobs.last() is some(job) { job.finish } else { last_tick + 1 }
}

// The workplace is taken until the purchase is finished.
inline fn Village.pay(edit self, rules: Rules, price: Price) {
  proved require meets(self, price)
  claim every r in 0..8 {
    whole(@stock, @surplus, r) == whole(old @stock, old @surplus, r) - amount(price.stock, r)
  }

  @stock = @stock.minus(price.stock)
  if not rules.deep.is_empty() { @surplus.refill(edit @stock) }
  @idle = @idle.minus(price.idle)
}

inline fn Village.gather_until(edit self, rules: Rules, tick: Tick) {
  // A deep stock keeps all that's gathered, so long as its storage is the whole lane.
  claim every r in 0..8 {
    if rules.deep.has(r) and amount(@storage, r) == 32_767 {
      whole(@stock, @surplus, r)
        == whole(old @stock, old @surplus, r) + amount(@income, r) * (tick - old @now)
    }
  }

  if not rules.deep.is_empty() { @surplus.collect(rules.deep, @stock, @income, tick - @now) }
  @stock = @stock.filled(@income, tick - @now, @storage)
  @now = tick
}

inline fn Village.add_job(edit self, job: Job) {
  claim is_permutation(@jobs, old @jobs + [job])
  claim if is_in_order(old @jobs) { is_in_order(@jobs) }

  @jobs.push(job)
  var at = @jobs.size - 1
  while at > 0 and @jobs[at - 1].finish < job.finish {
    invariant 0 <= at < @jobs.size and @jobs == (old @jobs)[..at] + [job] + (old @jobs)[at..]

    @jobs.swap(at - 1, at)
    at -= 1
  }
}

inline fn Village.finish(edit self, rules: Rules, kind: KindId) {
  blueprint = rules.blueprints[kind]
  @stock = @stock.plus(blueprint.houses)
  @income = @income.plus(blueprint.yields)
  @storage = @storage.plus(blueprint.stores)
  @finished = @finished.plus(blueprint.one)
  @idle = @idle.plus(blueprint.one).plus(blueprint.price.idle)
}

// After the listed steps, makes each purchase in turn, as early as it can be made. Returns none if
// the goal isn't then met by the deadline.
pub fn schedule(rules: Rules, order: [KindId], deadline: Tick) -> Plan? {
  var village = Village.after_listed(rules), steps = copy rules.listed
  for kind in order {
    if not village.buy(rules, kind, last_tick - rules.blueprints[kind].time) { return none }
    steps.push(Step { kind, at: village.now })
  }

  if not village.wait_for(rules, rules.goal, deadline) { return none }
  Plan { steps, finish: village.now }
}
