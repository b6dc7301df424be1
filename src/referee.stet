// Plays a plan a tick at a time in plain numbers, to check it and to see what held up each step. It
// shares no code with the search, so that one slip can't fool both.
import ./counts { Count, KindId }
import ./design { Design, Kind, Plan, Step, Tick, last_tick }
import ./rulebook { busy, finished, has_cap, stock, storage }
import ./word { Amount }

// Something that holds up a step or the goal. The number is a resource's or a kind's position.
pub type Lack =
  | resource(Int)
  | storage(Int)  // Its stock stood full during the wait. This alone never makes a step too early.
  | housing
  | unfinished(Int)
  | busy(Int)

// A rule that the plan breaks. The number is the step's position, and the goal comes last.
pub type Foul = too_early(Int, List<Lack>) | over_limit(Int) | out_of_order(Int) | not_as_listed

pub data Entry {
  kind: Int?,  // This is none for the goal.
  at: Int,
  waited: Int,             // since the entry before
  held_up_by: List<Lack>,  // what was still missing one tick earlier, each after any full storage
  ticks_full: List<Int>,   // for how much of the wait each stock stood full
  stock_left: List<Int>,
}

// Only `replay` makes one, so whatever is printed has been checked.
pub type Timeline { pub readonly entries: List<Entry>, pub readonly overflow: List<Int> }

type Game {
  design: read Design,
  now: Int,
  stock: List<Int>,
  begun: List<Int>,
  finished: List<Int>,
  jobs: List<Step>,
  quiet_until: Int = 0,  // No job finishes before this, so most ticks needn't look at the jobs.
  overflow: List<Int>,
  steps: ProofOnly<List<Step>> = proof_only([]),
}

// The ticks that lead up to a step. The eve is the game as it stood on the last of them.
type Wait { eve: Game, ticks_full: List<Int> }

// The game's running figures are the ones that the rulebook gives.
spec fn is_right(game: Game) -> Bool {
  Game { design, now, steps, .. } = game
  0 <= rulebook.last_at(steps) <= now
    and game.stock.size == design.resources.size
    and every r, amount in game.stock { amount == stock(design, steps, now, r) }
    and counts_are_right(game)
    and game.jobs == steps.filter(step => rulebook.ready_at(design, step) > now)
    and every job in game.jobs { rulebook.ready_at(design, job) >= game.quiet_until }
    and game.begun.size == design.kinds.size
    and every id, count in game.begun { count == rulebook.begun(design, steps, id) }
}

spec fn counts_are_right(game: Game) -> Bool {
  Game { design, now, steps, .. } = game
  game.finished.size == design.kinds.size
    and every id, count in game.finished { count == finished(design, steps, now, id) }
}

// What it means for something to be missing for one of a kind, or with none, for the goal.
pub spec fn is_missing(design: Design, steps: [Step], tick: Int, wanted: Int?, lack: Lack) -> Bool {
  id = wanted else return is_short(design, steps, tick, design.goal.stock, design.goal.counts, lack)
  kind = design.kinds.get(id) else return false
  is_short(design, steps, tick, kind.cost, kind.needs, lack) or match lack {
    :housing => kind.is_worker and rulebook.is_housing_full(design, steps, tick)
    :unfinished(place) => kind.workplace == place and finished(design, steps, tick, place) == 0
    :busy(place) => kind.workplace == place
      and 0 < finished(design, steps, tick, place) <= busy(design, steps, tick, place)
    :resource(_) | :storage(_) => false
  }
}

pub spec fn is_short(
  design: Design,
  steps: [Step],
  tick: Int,
  cost: [Amount],
  needs: [Count],
  lack: Lack,
) -> Bool {
  match lack {
    :resource(r) => 0 <= r < cost.size and stock(design, steps, tick, r) < cost[r]
    :unfinished(id) => 0 <= id < needs.size and finished(design, steps, tick, id) < needs[id]
    :storage(_) | :housing | :busy(_) => false
  }
}

// Whether an entry is true of the step that comes after `steps`, or with no kind, of the goal.
pub spec fn is_true(entry: Entry, design: Design, steps: [Step], kind: Int?, at: Int) -> Bool {
  entry.kind == kind
    and entry.at == at
    and entry.waited == at - rulebook.last_at(steps)
    and every lack: Lack {
      entry.held_up_by.has(lack)
        == (at > 0 and is_to_blame(design, made_before(steps, at), at, kind, lack))
    }
    and entry.ticks_full.size == design.resources.size
    and every r, ticks in entry.ticks_full {
      ticks == ticks_full(design, made_before(steps, at), at, r)
    }
    and entry.stock_left.size == design.resources.size
    and every r, left in entry.stock_left {
      left >= 0 and left == stock(design, steps, at, r) - rulebook.cost(design, kind else -1, r)
    }
}

// What was missing on the wait's last tick is to blame. So is a missing resource's storage, if that
// stock stood full during the wait. `steps` are those that were made before `at`.
spec fn is_to_blame(design: Design, steps: [Step], at: Int, kind: Int?, lack: Lack) -> Bool {
  :storage(r) = lack else return is_missing(design, steps, at - 1, kind, lack)
  is_missing(design, steps, at - 1, kind, :resource(r)) and ticks_full(design, steps, at, r) > 0
}

// On how many ticks, from the last step's to the one before `end`, a stock equaled its storage.
spec fn ticks_full(design: Design, steps: [Step], end: Int, r: Int) -> Int {
  range_list(rulebook.last_at(steps), end).count(
    tick => has_cap(design, r) and stock(design, steps, tick, r) == storage(design, steps, tick, r)
  )
}

spec fn made_before(steps: [Step], tick: Int) -> List<Step> { steps.filter(step => step.at < tick) }

// So a timeline never blames the storage of a resource with no cap, or counts it as full.
pub proof fn no_cap_is_never_full(
  entry: Entry,
  design: Design,
  steps: [Step],
  kind: Int?,
  at: Int,
  r: Int,
) {
  require is_true(entry, design, steps, kind, at)
  require 0 <= r < design.resources.size, design.resources[r].cap is none
  claim not entry.held_up_by.has(:storage(r)) and entry.ticks_full[r] == 0
}

// Tick 0 has no wait.
spec fn leads_up_to(latest: Wait?, game: Game) -> Bool {
  wait = latest else return game.now == 0
  is_wait_until(wait, game.now)
    and wait.eve.design == game.design
    and wait.eve.steps == made_before(game.steps, game.now)
}

spec fn is_wait_until(wait: Wait, at: Int) -> Bool {
  is_right(wait.eve)
    and wait.eve.now == at - 1
    and wait.ticks_full.size == wait.eve.design.resources.size
    and every r, ticks in wait.ticks_full {
      ticks == ticks_full(wait.eve.design, wait.eve.steps, at, r)
    }
}

pub fn replay(design: Design, plan: Plan) -> Timeline {
  claim succeeds == rulebook.is_legal(design, plan)
  claim if succeeds {
    result.entries.size == plan.steps.size + 1
      and every i, step in plan.steps {
        is_true(result.entries[i], design, plan.steps[..i], step.kind, step.at)
      }
      and is_true(result.entries[plan.steps.size], design, plan.steps, none, plan.finish)
  }

  if not plan.steps.starts_with(design.listed) { fail Foul.not_as_listed }
  var game = Game.new(design)
  var entries = List<Entry>(), wait: Wait? = none
  for position, step in plan.steps {
    invariant is_right(game) and game.design == design and game.steps == plan.steps[..position]
    invariant rulebook.are_legal(design, plan.steps[..position]) and leads_up_to(wait, game)

    entries.push(game.play(edit wait, position, step.kind, step.at))
  }

  entries.push(game.play(edit wait, plan.steps.size, none, plan.finish))
  Timeline { entries, overflow: game.overflow }
}

// A step of an order that's still waiting on the last tick, and the steps before it.
pub data Stuck { made: List<Step>, held_up_by: List<Lack> }

pub spec fn is_goal_met(design: Design, steps: [Step], tick: Int) -> Bool {
  rulebook.has(design, steps, tick, design.goal.stock, design.goal.counts)
}

// From the last step's tick to the one before `end`, the goal isn't met and the kind can't be
// bought.
pub spec fn waits_until(design: Design, steps: [Step], id: Int, end: Int) -> Bool {
  every tick in rulebook.last_at(steps)..end {
    not is_goal_met(design, steps, tick) and not rulebook.can_buy(design, steps, tick, id)
  }
}

// They're the order's first steps, each on the first tick that allows it, and before the goal is
// met.
pub spec fn are_as_ordered(design: Design, steps: [Step], order: [KindId]) -> Bool {
  steps.size <= order.size and every i, step in steps {
    step.kind == order[i] and is_first_chance(design, steps[..i], step)
  }
}

spec fn is_first_chance(design: Design, steps: [Step], step: Step) -> Bool {
  waits_until(design, steps, step.kind, step.at)
    and rulebook.can_buy(design, steps, step.at, step.kind)
    and not is_goal_met(design, steps, step.at)
}

// They're all of the order's steps, less those from the first that the goal is met before.
pub spec fn is_play_of(design: Design, steps: [Step], order: [KindId]) -> Bool {
  are_as_ordered(design, steps, order)
    and if order.get(steps.size) is some(next) {
      any tick in rulebook.last_at(steps)..=32_767 {
        waits_until(design, steps, next, tick) and is_goal_met(design, steps, tick)
      }
    }
}

// It's blamed as if it were made on the tick after the last.
pub spec fn is_stuck(design: Design, order: [KindId], stuck: Stuck) -> Bool {
  id = order.get(stuck.made.size) else return false
  are_as_ordered(design, stuck.made, order)
    and waits_until(design, stuck.made, id, 32_768)
    and every lack: Lack {
      stuck.held_up_by.has(lack) == is_to_blame(design, stuck.made, 32_768, id, lack)
    }
}

// Makes each step of an order on its first tick, until the goal is met. The order has to keep to
// the limits.
pub fn play_order(design: Design, order: [KindId]) -> List<Step> {
  claim if succeeds { is_play_of(design, result, order) }
  claim if fails Stuck(stuck) { is_stuck(design, order, stuck) }

  var game = Game.new(design), steps = List<Step>()
  for position, id in order {
    invariant is_right(game) and game.design == design and game.steps == steps
    invariant steps.size == position and game.now == rulebook.last_at(steps)
    invariant are_as_ordered(design, steps, order)

    if game.begun[id] >= design.kinds[id].limit { panic("the order keeps to the limits") }
    var ahead = copy game
    match ahead.wait_for(id) {
      :goal_met => break
      :out_of_ticks => fail Stuck {
        made: steps,
        held_up_by: game.wait_until(last_tick + 1).causes(id),
      }
      :ready => game = ahead
    }

    step = Step { kind: id, at: game.now }
    game.begin(step)
    steps.push(step)
  }

  steps
}

type WaitEnd = goal_met | ready | out_of_ticks

// Goes on until the goal is met or, failing that, one of a kind can be bought.
fn Game.wait_for(edit self, id: KindId) -> WaitEnd {
  proved require is_right(self) and rulebook.last_at(@steps) == @now <= 32_767
  proved require id < @design.kinds.size
    and rulebook.begun(@design, @steps, id) < @design.kinds[id].limit
  claim is_right(self) and @design == old @design and @steps == old @steps and @now <= 32_767
  claim waits_until(@design, @steps, id, if result == :out_of_ticks { 32_768 } else { @now })
  claim (result == :goal_met) == is_goal_met(@design, @steps, @now)
  claim if result == :ready { rulebook.can_buy(@design, @steps, @now, id) }

  loop {
    if @lacks(none).is_empty() { return :goal_met }
    if @lacks(id).is_empty() { return :ready }
    if @now == last_tick { return :out_of_ticks }
    @tick()
  }
}

fn Game.new(design: Design) -> Game {
  claim is_right(result) and result.design == design and result.now == 0 and result.steps.is_empty()

  Game {
    design,
    now: 0,
    stock: design.resources.map(resource => Int(resource.start)),
    begun: design.kinds.map(kind => Int(kind.start)),
    finished: design.kinds.map(kind => Int(kind.start)),
    jobs: [],
    overflow: design.resources.map(_ => 0),
  }
}

// Waits until `at`, and then begins one of a kind, or with none, checks the goal.
fn Game.play(edit self, edit wait: Wait?, position: Int, kind: KindId?, at: Tick) -> Entry {
  proved require is_right(self) and @now == rulebook.last_at(@steps) and leads_up_to(wait, self)
  proved require every step in @steps { step.at <= @now }
  claim @design == old @design
  claim succeeds
    == if kind is some(id) {
      rulebook.can_buy(@design, old @steps, at, id)
    } else {
      old @now <= at
        and rulebook.has(@design, old @steps, at, @design.goal.stock, @design.goal.counts)
    }

  claim if succeeds {
    is_right(self)
      and @now == at
      and leads_up_to(wait, self)
      and is_true(result, @design, old @steps, kind, at)
  }

  claim if succeeds and kind is some(id) { @steps == old @steps + [Step { kind: id, at }] }

  waited = at - @now
  if waited < 0 { fail Foul.out_of_order(position) }
  if waited > 0 { wait = @wait_until(at) }

  lacks = @lacks(kind)
  if not lacks.is_empty() { fail Foul.too_early(position, lacks) }
  if kind is some(id) {
    if @begun[id] >= @design.kinds[id].limit { fail Foul.over_limit(position) }
    @begin(Step { kind: id, at })
  }

  Entry {
    kind,
    at,
    waited,
    held_up_by: wait?.causes(kind) else [],
    ticks_full: wait?.ticks_full else @stock.map(_ => 0),
    stock_left: @stock,
  }
}

fn Game.wait_until(edit self, at: Int) -> Wait {
  proved require is_right(self) and rulebook.last_at(@steps) == @now < at
  claim is_right(self) and @design == old @design and @steps == old @steps and @now == at
  claim is_wait_until(result, at) and result.eve.design == @design and result.eve.steps == @steps

  var counted = @stock.map(_ => 0)
  loop {
    invariant is_right(self) and @design == old @design and @steps == old @steps and @now < at
    invariant counted.size == @stock.size
    invariant every r, ticks in counted { ticks == ticks_full(@design, @steps, @now, r) }

    for r, amount in @stock {
      invariant counted.size == @stock.size
      invariant every i, ticks in counted {
        ticks == ticks_full(@design, @steps, if i < r { @now + 1 } else { @now }, i)
      }

      if @storage(r) == amount { counted[r] += 1 }
    }

    if @now == at - 1 { break }
    @tick()
  }

  wait = Wait { eve: copy self, ticks_full: counted }
  @tick()
  wait
}

fn Wait.causes(self, wanted: Int?) -> List<Lack> {
  proved require is_wait_until(self, @eve.now + 1)
  claim every lack: Lack {
    result.has(lack) == is_to_blame(@eve.design, @eve.steps, @eve.now + 1, wanted, lack)
  }

  var causes = List<Lack>()
  lacks = @eve.lacks(wanted)
  for done, lack in lacks {
    invariant every cause: Lack {
      causes.has(cause)
        == (lacks[..done].has(cause)
          or (cause is :storage(i)
            and lacks[..done].has(:resource(i))
            and @ticks_full.get(i) is some(ticks)
            and ticks > 0))
    }

    if lack is :resource(r) and @ticks_full[r] > 0 { causes.push(:storage(r)) }
    causes.push(lack)
  }

  causes
}

fn Game.begin(edit self, step: Step) {
  proved require is_right(self) and step.at == @now < rulebook.ready_at(@design, step)
  claim is_right(self) and @design == old @design and @now == old @now
  claim @steps == old @steps + [step]

  for r, cost in @design.kinds[step.kind].cost { @stock[r] -= cost }
  @begun[step.kind] += 1
  @jobs.push(step)
  @quiet_until = min(@quiet_until, ready_at(@design, step))
  @steps = proof_only(@steps + [step])
}

// Income comes before jobs finish, so a new worker first yields on the tick after it's ready.
fn Game.tick(edit self) {
  proved require is_right(self)
  claim is_right(self) and @design == old @design and @steps == old @steps and @now == old @now + 1

  for r in 0..@stock.size {
    invariant @stock.size == old @stock.size
    invariant every i, amount in @stock {
      amount == stock(@design, @steps, if i < r { @now + 1 } else { @now }, i)
    }

    gathered = @stock[r] + @income(r)
    @stock[r] = if @storage(r) is some(room) { min(gathered, room) } else { gathered }
    @overflow[r] += gathered - @stock[r]
  }

  proof one_tick_on(@design, @steps, @now)
  @now += 1
  if @now < @quiet_until { return }
  for i, job in @jobs {
    invariant @finished.size == old @finished.size
    invariant every id, count in @finished {
      count
        == (old @finished)[id]
          + @jobs[..i].count(each => each.kind == id and rulebook.ready_at(@design, each) == @now)
    }

    if ready_at(@design, job) == @now { @finished[job.kind] += 1 }
  }

  @jobs.retain(job => ready_at(@design, job) > @now)
  @quiet_until = @jobs.map(job => ready_at(@design, job)).min() else @now
}

fn ready_at(design: Design, job: Step) -> Int { job.at + design.kinds[job.kind].time }

fn Game.lacks(self, wanted: Int?) -> List<Lack> {
  proved require is_right(self)
  claim every lack: Lack {
    result.has(lack) == is_missing(@design, @steps, @now, wanted, lack)
  }

  claim if wanted is none { result.is_empty() == is_goal_met(@design, @steps, @now) }
  claim if wanted is some(id)
      and 0 <= id < @design.kinds.size
      and rulebook.begun(@design, @steps, id) < @design.kinds[id].limit {
    result.is_empty() == rulebook.can_buy(@design, @steps, @now, id)
  }

  id = wanted else return @lacks_of(@design.goal.stock, @design.goal.counts)
  kind = @design.kinds[id]
  var lacks = @lacks_of(kind.cost, kind.needs)
  if kind.is_worker and @is_housing_full() { lacks.push(:housing) }
  if kind.workplace is some(workplace) {
    if @finished[workplace] == 0 {
      lacks.push_unique(:unfinished(workplace))
    } else if @busy(workplace) >= @finished[workplace] {
      lacks.push(:busy(workplace))
    }
  }

  lacks
}

fn Game.lacks_of(self, cost: [Amount], needs: [Count]) -> List<Lack> {
  proved require is_right(self)
  claim every lack: Lack {
    result.has(lack) == is_short(@design, @steps, @now, cost, needs, lack)
  }

  claim result.is_empty() == rulebook.has(@design, @steps, @now, cost, needs)

  var lacks = List<Lack>()
  for r, amount in cost {
    invariant every lack: Lack {
      lacks.has(lack) == is_short(@design, @steps, @now, cost[..r], [], lack)
    }

    invariant lacks.is_empty() == rulebook.has(@design, @steps, @now, cost[..r], [])

    if @stock[r] < amount { lacks.push(:resource(r)) }
  }

  for id, count in needs {
    invariant every lack: Lack {
      lacks.has(lack) == is_short(@design, @steps, @now, cost, needs[..id], lack)
    }

    invariant lacks.is_empty() == rulebook.has(@design, @steps, @now, cost, needs[..id])

    if @finished[id] < count { lacks.push(:unfinished(id)) }
  }

  lacks
}

// A worker takes up housing from the moment that it's ordered.
fn Game.workers(self) -> Int {
  proved require is_right(self)
  claim result == rulebook.workers(@design, @steps)

  var workers = 0
  for id, kind in @design.kinds {
    if kind.is_worker { workers += @begun[id] }
  }

  workers
}

fn Game.income(self, r: Int) -> Int {
  proved require counts_are_right(self)
  claim result == rulebook.income(@design, @steps, @now, r)

  @total(kind => kind.yields[r])
}

fn Game.storage(self, r: Int) -> Int? {
  proved require counts_are_right(self)
  claim (result is not none) == has_cap(@design, r)
  claim if result is some(room) { room == storage(@design, @steps, @now, r) }

  cap = try @design.resources[r].cap
  cap + @total(kind => kind.stores[r])
}

fn Game.is_housing_full(self) -> Bool {
  proved require is_right(self)
  claim result == rulebook.is_housing_full(@design, @steps, @now)

  @design.has_housing() and @workers() >= @homes()
}

fn Game.homes(self) -> Int {
  proved require counts_are_right(self)
  claim result == rulebook.homes(@design, @steps, @now)

  @total(kind => kind.houses)
}

fn Game.busy(self, place: Int) -> Int {
  proved require is_right(self)
  claim result == busy(@design, @steps, @now, place)

  @jobs.count(job => @design.kinds[job.kind].workplace == place)
}

// Adds up a property over everything that's finished.
fn Game.total(self, property: fn(Kind) -> Int) -> Int {
  var total = 0
  for id, kind in @design.kinds { total += @finished[id] * property(kind) }
  total
}

proof fn one_tick_on(design: Design, steps: [Step], now: Int) {
  spec jobs = steps.filter(step => rulebook.ready_at(design, step) > now)
  claim every id in 0..design.kinds.size {
    finished(design, steps, now + 1, id)
      == finished(design, steps, now, id)
        + jobs.count(each => each.kind == id and rulebook.ready_at(design, each) == now + 1)
  }

  claim jobs.filter(step => rulebook.ready_at(design, step) > now + 1)
    == steps.filter(step => rulebook.ready_at(design, step) > now + 1)
}
