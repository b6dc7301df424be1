// Plays a plan a tick at a time in plain numbers, to check it and to see what held up each step. It
// shares no code with the search, so that one slip can't fool both.
import ./counts { Count }
import ./design { Design, Kind, Plan }
import ./word { Amount }

// Something that a step or the goal is missing. The number is a resource's or a kind's position.
pub type Lack =
  | resource(Int)
  | storage(Int)  // The resource is short, and there isn't yet room for enough of it.
  | housing
  | unfinished(Int)
  | busy(Int)

// A rule that the plan breaks. The number is the step's position, and the goal comes last.
pub type Foul = too_early(Int, List<Lack>) | over_limit(Int) | out_of_order(Int)

pub data Entry {
  kind: Int?,  // This is none for the goal.
  at: Int,
  waited: Int,             // since the entry before
  held_up_by: List<Lack>,  // what was still missing one tick earlier
  stock_left: List<Int>,
}

// Only `replay` makes one, so whatever is printed has been checked.
pub type Timeline { pub readonly entries: List<Entry>, pub readonly overflow: List<Int> }

type Job { kind: Int, finish: Int }

type Game {
  design: read Design,
  now: Int,
  stock: List<Int>,
  finished: List<Int>,
  jobs: List<Job>,
  overflow: List<Int>,
}

pub fn replay(design: Design, plan: Plan) -> Timeline {
  var game = Game {
    design,
    now: 0,
    stock: design.resources.map(resource => Int(resource.start)),
    finished: design.kinds.map(kind => Int(kind.start)),
    jobs: [],
    overflow: design.resources.map(_ => 0),
  }

  var entries = List<Entry>()
  for position, step in plan.steps { entries.push(game.play(position, step.kind, step.at)) }

  entries.push(game.play(plan.steps.size, none, plan.finish))
  Timeline { entries, overflow: game.overflow }
}

// Waits until `at`, and then begins one of a kind, or with none, checks the goal.
fn Game.play(edit self, position: Int, kind: Int?, at: Int) -> Entry {
  waited = at - @now
  if waited < 0 { fail Foul.out_of_order(position) }
  var held_up_by = List<Lack>()
  while @now < at {
    if @now == at - 1 { held_up_by = @lacks(kind) }
    @tick()
  }

  lacks = @lacks(kind)
  if not lacks.is_empty() { fail Foul.too_early(position, lacks) }
  if kind is some(id) {
    if @started(id) >= @design.kinds[id].limit { fail Foul.over_limit(position) }
    for r, cost in @design.kinds[id].cost { @stock[r] -= cost }
    @jobs.push(Job { kind: id, finish: @now + @design.kinds[id].time })
  }

  Entry { kind, at, waited, held_up_by, stock_left: @stock }
}

// Income comes before jobs finish, so a new worker first yields on the tick after it's ready.
fn Game.tick(edit self) {
  for r in 0..@stock.size {
    gathered = @stock[r] + @total(kind => kind.yields[r])
    @stock[r] = min(gathered, @storage(r))
    @overflow[r] += gathered - @stock[r]
  }

  @now += 1
  for job in @jobs {
    if job.finish == @now { @finished[job.kind] += 1 }
  }

  @jobs.retain(job => job.finish > @now)
}

fn Game.lacks(self, wanted: Int?) -> List<Lack> {
  id = wanted else return @lacks_of(@design.goal.stock, @design.goal.counts)
  kind = @design.kinds[id]
  var lacks = @lacks_of(kind.cost, kind.needs)
  if kind.is_worker
      and @design.has_housing()
      and @workers() >= @total(each_kind => each_kind.houses) {
    lacks.push(:housing)
  }

  if kind.workplace is some(workplace) {
    busy = @jobs.count(job => @design.kinds[job.kind].workplace == workplace)
    if @finished[workplace] == 0 {
      lacks.push_unique(:unfinished(workplace))
    } else if busy >= @finished[workplace] {
      lacks.push(:busy(workplace))
    }
  }

  lacks
}

fn Game.lacks_of(self, stock: [Amount], finished: [Count]) -> List<Lack> {
  var lacks = List<Lack>()
  for r, amount in stock {
    if @stock[r] < amount {
      lacks.push(if @storage(r) < amount { :storage(r) } else { :resource(r) })
    }
  }

  for id, count in finished {
    if @finished[id] < count { lacks.push(:unfinished(id)) }
  }

  lacks
}

fn Game.started(self, id: Int) -> Int { @finished[id] + @jobs.count(job => job.kind == id) }

// A worker takes up housing from the moment that it's ordered.
fn Game.workers(self) -> Int {
  var workers = 0
  for id, kind in @design.kinds {
    if kind.is_worker { workers += @started(id) }
  }

  workers
}

fn Game.storage(self, r: Int) -> Int { @design.resources[r].cap + @total(kind => kind.stores[r]) }

// Adds up a property over everything that's finished.
fn Game.total(self, property: fn(Kind) -> Int) -> Int {
  var total = 0
  for id, kind in @design.kinds { total += @finished[id] * property(kind) }
  total
}
