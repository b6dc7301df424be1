// When each purchase can be made, in the plans that meet a deadline.
//
// Working back from the goal gives some purchases a last tick: the goal's own, and then the
// buildings, housing, storage and gatherers that those can't do without.
part agenda_proofs

import ./counts { Counts, KindId, max_count, max_kinds }
import ./design { Design, Kind, Plan, Step, Tick, last_tick, max_resources }
import ./quotas
import ./rulebook { finished }
import ./timetable { bought, meets, nth, paid }
import ./word { Amount }

// A purchase is made from `earliest` to `latest`. One that a plan can do without has no latest.
pub data Window { earliest: Int = 0, latest: Int = no_latest }

pub const no_latest = last_tick + 1

// No plan can keep to the windows.
pub data Impossible {}

// Looking at fewer ticks only rules out less. It keeps a design with thousands of purchases quick.
const max_checkpoints = 64

// By `tick`, the purchases that can't wait have cost `due`.
pub data Checkpoint { tick: Int, due: [Int; max_resources] }

pub type Agenda {
  pub readonly design: read Design,
  pub readonly deadline: Tick,
  // Each kind has a run of these, in the order of its purchases, so both ticks only rise along it.
  all_windows: List<Window>,
  run_starts: [u16; max_kinds + 1],
  // The least that a resource could have to spare at a checkpoint, in thousandths of what's due.
  pub readonly margin: Int = 0,
  most_homes: Int,
  required: [u8; max_kinds],  // how many of each kind there have to be in the end
  has_changed: Bool = false,
}
  claim every i in 0..=@design.kinds.size {
    every j in i..=@design.kinds.size { @run_starts[i] <= @run_starts[j] <= @all_windows.size }
  }
  claim every id in 0..@design.kinds.size {
    are_in_order(@all_windows[Int(@run_starts[id])..Int(@run_starts[id + 1])], @deadline)
  }

spec fn are_in_order(windows: [Window], deadline: Int) -> Bool {
  windows.size <= max_count and every n, window in windows {
    0 <= window.earliest <= window.latest
      and (window.latest <= deadline or window.latest == no_latest)
      and every later in n..windows.size {
        window.earliest <= windows[later].earliest and window.latest <= windows[later].latest
      }
  }
}

// The plan is legal, meets the deadline, and makes each purchase within its window.
pub spec fn Agenda.allows(self, plan: Plan) -> Bool {
  meets(@design, plan, @deadline) and every id in 0..@design.kinds.size {
    nth(plan.steps, id, run_of(self, id).size) == no_latest
      and every n, window in run_of(self, id) {
        window.earliest <= nth(plan.steps, id, n) <= window.latest
      }
  }
}

pub spec fn is_allowed(agendas: [Agenda], plan: Plan) -> Bool {
  any agenda in agendas { agenda.allows(plan) }
}

pub spec fn run_of(agenda: Agenda, id: Int) -> [Window] {
  if not (0 <= id < agenda.design.kinds.size) { return [] }
  agenda.all_windows[Int(agenda.run_starts[id])..Int(agenda.run_starts[id + 1])]
}

// Fails with Impossible if it's plain that no plan meets the deadline.
pub fn Agenda.new(design: Design, deadline: Tick) -> Agenda {
  claim if succeeds { result.design == design and result.deadline == deadline }
  claim every plan: Plan {
    if meets(design, plan, deadline) and quotas.is_within(design, plan) {
      succeeds and result.allows(plan)
    }
  }

  var run_starts = [u16(0); max_kinds + 1], size = 0
  var most_homes = if design.has_housing() { 0 } else { max_kinds * max_count }
  var required = [u8(0); max_kinds]
  quota = quotas.most_useful(design)
  for id, most in quota {
    invariant size == run_starts[id]
    invariant every i in 0..=id {
      every j in i..=id { run_starts[i] <= run_starts[j] }
    }

    invariant every i in 0..id {
      run_starts[i + 1] - run_starts[i] == quota[i] - design.kinds[i].start
    }

    size += most - design.kinds[id].start
    run_starts[id + 1] = u16(size)
    most_homes += most * design.kinds[id].houses
    required[id] = u8(design.kinds[id].start)
  }

  var agenda = Agenda {
    design,
    deadline,
    all_windows: List.filled(size, Window {}),
    run_starts,
    most_homes,
    required,
  }

  proof starts_wide_open(agenda)
  proof goal_is_due(agenda)
  spec wide_open = agenda
  for id, count in design.goal.counts {
    invariant loses_none(wide_open, agenda)

    agenda.demand(id, count, deadline)
  }

  agenda.fix_listed()
  agenda.tighten()
  agenda
}

// Has each listed step made on its own tick, and every other purchase no sooner than the last.
fn Agenda.fix_listed(edit self) {
  claim is_same_question(old self, self)
  claim every plan: Plan {
    if (old self).allows(plan) { succeeds and @allows(plan) }
  }

  proof listed_are_in_time(self)
  if @design.listed_until() > @deadline { fail Impossible {} }
  for id, kind in @design.kinds {
    invariant loses_none(old self, self)

    own = @design.listed.filter(step => step.kind == id)
    proof listed_are_fixed(self, id)
    for n, step in own {
      @postpone(id, n, step.at)
      @demand(id, kind.start + n + 1, step.at + kind.time)
    }

    @postpone(id, own.size, @design.listed_until())
  }
}

pub fn Agenda.size(self) -> Size { @all_windows.size }

// Has one for each of the kind that's worth buying.
pub inline fn Agenda.windows(self, id: KindId) -> [Window] {
  claim if id < @design.kinds.size { result == run_of(self, id) }

  @all_windows[Int(@run_starts[id])..Int(@run_starts[id + 1])]
}

// The most of a kind that can be finished by then.
pub fn Agenda.most_finished(self, id: KindId, tick: Int) -> Int {
  claim result == most_by(self, id, tick)

  kind = @design.kinds[id]
  kind.start + @windows(id).partition_point(window => window.earliest + kind.time <= tick)
}

// How many of a kind have to have been bought by then.
pub fn Agenda.fewest_bought(self, id: KindId, tick: Int) -> Int {
  claim if id < @design.kinds.size { result == fewest_by(self, id, tick) }

  @windows(id).partition_point(window => window.latest <= tick)
}

// What presses on a village that has begun certain things.
pub data Urgency {
  latest: Tick,  // for its next purchase, whatever that is
  fixed: Step?,  // the first purchase left whose window is a single tick
  has_bought_enough: Bool,
  has_spare_home: Bool,  // for a worker that the agenda doesn't ask for
}

pub fn Agenda.urgency(self, begun: Counts) -> Urgency {
  var latest = @deadline, fixed: Step? = none, spare_homes = @most_homes
  for id, kind in @design.kinds {
    if kind.is_worker { spare_homes -= max(begun.get(id), @required[id]) }
    next = @windows(id).get(begun.get(id) - kind.start) else continue
    latest = min(latest, next.latest)
    if next.earliest == next.latest and next.latest < (fixed?.at else no_latest) {
      fixed = Step { kind: id, at: next.latest }
    }
  }

  Urgency { latest, fixed, has_bought_enough: latest == @deadline, has_spare_home: spare_homes > 0 }
}

// Visits each purchase that could come next, from `now` on. The order within a tick makes no
// difference, so one that's fixed goes first.
pub inline fn Agenda.each_choice(
  self,
  begun: Counts,
  urgency: Urgency,
  now: Tick,
  visit: fn(KindId, Window),
) {
  for id, kind in @design.kinds {
    next = @windows(id).get(begun.get(id) - kind.start) else continue
    if kind.is_worker and next.latest == no_latest and not urgency.has_spare_home { continue }
    var latest = min(urgency.latest, @deadline - kind.time)
    if urgency.fixed is some(step) and step.kind != id { latest = min(latest, step.at - 1) }
    if max(next.earliest, now) <= latest { visit(id, Window { earliest: next.earliest, latest }) }
  }
}

// How many jobs of a kind can run at once.
pub fn Agenda.at_once(self, kind: Kind) -> Int {
  claim result == most_at_once(self, kind)

  if kind.workplace is some(workplace) { @most_finished(workplace, @deadline) } else { max_count }
}

// They're in order of time, and the last is at the deadline.
pub fn Agenda.checkpoints(self) -> List<Checkpoint> {
  claim every checkpoint in result { is_owed(self, checkpoint) }

  purchases = @required_purchases(_ => true)
  var checkpoints = List<Checkpoint>(), due = [0; max_resources], next_at = 0
  spacing = purchases.size.ceil_div(max_checkpoints - 1)
  for i, purchase in purchases {
    invariant every r in 0..@design.resources.size {
      due[r] == paid(purchases[..i], no_latest, timetable.costs(@design, r))
    }

    for r, cost in @design.kinds[purchase.kind].cost { due[r] += cost }
    prove every r in 0..@design.resources.size {
      due[r] <= owed(self, purchase.at, timetable.costs(@design, r))
    } by {
      prove due[r] == paid(purchases[..i + 1], no_latest, timetable.costs(@design, r))
      first_purchases_are_owed(self, purchases, i + 1, purchase.at, timetable.costs(@design, r))
    }

    if i >= next_at and purchases.get(i + 1)?.at != purchase.at {
      checkpoints.push(Checkpoint { tick: purchase.at, due })
      next_at = i + spacing
    }
  }

  prove every r in 0..@design.resources.size {
    due[r] <= owed(self, @deadline, timetable.costs(@design, r))
  } by {
    first_purchases_are_owed(
      self,
      purchases,
      purchases.size,
      @deadline,
      timetable.costs(@design, r),
    )
  }

  for r, amount in @design.goal.stock { due[r] += amount }
  checkpoints.push(Checkpoint { tick: @deadline, due })
  checkpoints
}

// Has each of a kind bought on its last tick, or not at all.
pub fn Agenda.pin(edit self, id: KindId) {
  require id < @design.kinds.size

  for edit window in @all_windows[Int(@run_starts[id])..Int(@run_starts[id + 1])] {
    window.earliest = window.latest
  }
}

// A workplace that's counted on at `tick`, though the agenda doesn't have it bought in time.
pub type Doubt { workplace: KindId, count: Int, tick: Int }

// The last ticks are worked out as if every workplace that could be finished were, but they only
// charge for the first. This settles one such doubt both ways: the workplace is finished in time
// and paid for, or it isn't and the jobs move earlier. Every plan that keeps to this agenda keeps
// to one of those returned.
pub fn Agenda.split(take self, doubt: Doubt) -> List<Agenda> {
  claim every half in result {
    half.design == old @design and half.deadline == old @deadline
  }

  claim every plan: Plan {
    if (old self).allows(plan) { is_allowed(result, plan) }
  }

  var halves = List<Agenda>()
  if @half(doubt, is_in_time: true) is some(half) { halves.push(half) }
  if @half(doubt, is_in_time: false) is some(half) { halves.push(half) }
  halves
}

fn Agenda.half(take self, doubt: Doubt, is_in_time: Bool) -> Agenda? {
  claim if result is some(half) { is_same_question(old self, half) }
  claim every plan: Plan {
    if (old self).allows(plan)
        and is_in_time
          == (finished(old @design, plan.steps, doubt.tick, doubt.workplace) >= doubt.count) {
      result is some(half) and half.allows(plan)
    }
  }

  Doubt { workplace, count, tick } = doubt
  kind = @design.kinds[workplace]
  proof too_late_for(self, workplace, count, tick)
  var half = self
  {
    if is_in_time {
      half.demand(workplace, count, tick)
    } else {
      half.postpone(workplace, count - kind.start - 1, tick + 1 - kind.time)
    }

    half.tighten()
  } catch Impossible {} {
    return none
  }

  half
}

pub fn Agenda.last_doubt(self) -> Doubt? {
  var last: Doubt? = none
  for id, kind in @design.kinds {
    workplace = kind.workplace else continue
    place = @design.kinds[workplace]
    for n in reverse 0..@fewest_bought(id, @deadline) {
      tick = @windows(id)[n].latest
      if tick <= (last?.tick else -1) { break }
      running = @fewest_bought(id, tick) - @fewest_bought(id, tick - kind.time)
      count = min(running, @most_finished(workplace, tick))
      if count > place.start + @fewest_bought(workplace, tick - place.time) {
        last = Doubt { workplace, count, tick }
      }
    }
  }

  last
}

// Each is on its last tick, and the most urgent comes first.
fn Agenda.required_purchases(self, is_wanted: fn(Kind) -> Bool) -> List<Step> {
  claim are_required(self, result)
  claim every purchase in result { is_wanted(@design.kinds[purchase.kind]) }

  var purchases = List<Step>()
  for id, kind in @design.kinds {
    invariant every purchase in purchases {
      purchase.kind < id and purchase.at <= @deadline and is_wanted(@design.kinds[purchase.kind])
    }

    if not is_wanted(kind) { continue }
    for n, window in @windows(id) {
      invariant every other in 0..id {
        every tick in 0..no_latest {
          bought(purchases, other, tick) <= fewest_by(self, other, tick)
        }
      }

      invariant every tick in 0..no_latest {
        bought(purchases, id, tick) <= run_of(self, id)[..n].count(each => each.latest <= tick)
      }

      if window.latest == no_latest { break }
      purchases.push(Step { kind: id, at: window.latest })
    }
  }

  purchases.sort_by(purchase => purchase.at)
  purchases
}

// Narrows the windows by each rule in turn. Stopping early is safe, and ends a cycle of needs.
fn Agenda.tighten(edit self) {
  claim is_same_question(old self, self)
  claim every plan: Plan {
    if (old self).allows(plan) { succeeds and @allows(plan) }
  }

  for _ in 0..@design.kinds.size + 1 {
    invariant loses_none(old self, self)

    @has_changed = false
    for id in 0..@design.kinds.size { @wait_for_needs(id) }
    for id in reverse 0..@design.kinds.size { @demand_needs(id) }

    proof goal_is_due(self)
    @demand_storage(@design.goal.stock, @deadline)
    if @design.has_housing() { @demand_housing() }
    if not @has_changed { @demand_gatherers() }
    if not @has_changed { return }
  }
}

// Has `count` of a kind finished by `tick`.
fn Agenda.demand(edit self, id: KindId, count: Int, tick: Int) {
  require id < @design.kinds.size and tick - @design.kinds[id].time <= @deadline
  claim is_sooner(old self, self)
  claim every plan: Plan {
    if (old self).allows(plan) and finished(@design, plan.steps, tick, id) >= count {
      succeeds and @allows(plan)
    }
  }

  kind = @design.kinds[id]
  proof due_by(self, id, count, tick)
  if count - kind.start > @windows(id).size { fail Impossible {} }
  if count > @required[id] { @required[id] = u8(count) }
  for n in reverse 0..count - kind.start {
    invariant every i, window in @all_windows {
      window.earliest == (old @all_windows)[i].earliest
        and if @run_starts[id] + n <= i < @run_starts[id] + count - kind.start {
          window.latest == tick - kind.time
            and window.earliest <= window.latest < (old @all_windows)[i].latest
        } else {
          window.latest == (old @all_windows)[i].latest
        }
    }

    edit window = @all_windows[Int(@run_starts[id]) + n]
    if window.latest <= tick - kind.time { return }
    if tick - kind.time < window.earliest { fail Impossible {} }
    window.latest = tick - kind.time
    @has_changed = true
  }
}

// Keeps a kind's purchases from being made before `tick`, apart from the first `spared`.
fn Agenda.postpone(edit self, id: KindId, spared: Int, tick: Int) {
  require id < @design.kinds.size and spared >= 0
  claim is_same_question(old self, self)
  claim every plan: Plan {
    if (old self).allows(plan) and nth(plan.steps, id, spared) >= min(tick, no_latest) {
      succeeds and @allows(plan)
    }
  }

  proof purchases_are_in_order(self, id)
  earliest = min(tick, no_latest)
  for i in Int(@run_starts[id]) + spared..Int(@run_starts[id + 1]) {
    // Only the windows that it has passed have changed, so stopping early leaves them in order.
    invariant every j, window in @all_windows {
      window.latest == (old @all_windows)[j].latest
        and if @run_starts[id] + spared <= j < i {
          window.earliest == earliest and (old @all_windows)[j].earliest < earliest <= window.latest
        } else {
          window.earliest == (old @all_windows)[j].earliest
        }
    }

    edit window = @all_windows[i]
    if window.earliest >= earliest { return }
    if window.latest < earliest { fail Impossible {} }
    window.earliest = earliest
    @has_changed = true
  }
}

// The first tick on which `count` of a kind can be finished.
fn Agenda.first_finish(self, id: KindId, count: Int) -> Int {
  claim every plan: Plan {
    every tick in 0..no_latest {
      if @allows(plan) and finished(@design, plan.steps, tick, id) >= count { result <= tick }
    }
  } by {
    due_by(self, id, count, tick)
  }

  kind = @design.kinds[id]
  if count <= kind.start { return 0 }
  window = @windows(id).get(count - kind.start - 1) else return no_latest
  window.earliest + kind.time
}

fn Agenda.wait_for_needs(edit self, id: KindId) {
  claim is_same_question(old self, self)
  claim every plan: Plan {
    if (old self).allows(plan) { succeeds and @allows(plan) }
  }

  kind = @design.kinds[id]
  proof needs_are_met(self, id)
  var first = if kind.workplace is some(workplace) { @first_finish(workplace, 1) } else { 0 }
  for needed, count in kind.needs {
    invariant every plan: Plan {
      if @allows(plan) { min(first, no_latest) <= nth(plan.steps, id, 0) }
    }

    if count > 0 { first = max(first, @first_finish(needed, count)) }
  }

  @postpone(id, 0, first)

  // With every workplace taken, a job has to wait for an earlier one to finish.
  at_once = max(@at_once(kind), 1)
  proof turns_are_taken(self, id)
  for n in at_once..@windows(id).size {
    invariant loses_none(old self, self)

    @postpone(id, n, @windows(id)[n - at_once].earliest + kind.time)
  }
}

fn Agenda.demand_needs(edit self, id: KindId) {
  claim is_same_question(old self, self)
  claim every plan: Plan {
    if (old self).allows(plan) { succeeds and @allows(plan) }
  }

  kind = @design.kinds[id]
  required = @fewest_bought(id, @deadline)
  if required == 0 { return }
  if kind.workplace is some(workplace) {
    // A job can only begin if enough of those before it have finished.
    for n in reverse 0..required {
      tick = @windows(id)[n].latest
      proof earlier_jobs_are_done(self, id, workplace, n, tick)
      @demand(id, kind.start + n + 1 - max(@most_finished(workplace, tick), 1), tick)
    }

    proof needs_are_due(self, id)
    @demand(workplace, 1, @windows(id)[0].latest)
  }

  first = @windows(id)[0].latest
  proof needs_are_due(self, id)
  for needed, count in kind.needs {
    invariant loses_none(old self, self)

    if count > 0 { @demand(needed, count, first) }
  }

  @demand_storage(kind.cost, first)
}

fn Agenda.demand_storage(edit self, stock: [Amount], tick: Int) {
  claim is_same_question(old self, self)
  claim every plan: Plan {
    if (old self).allows(plan)
        and every r, amount in stock { rulebook.fits(@design, plan.steps, tick, r, amount) } {
      succeeds and @allows(plan)
    }
  }

  for r, amount in stock {
    invariant every plan: Plan {
      if (old self).allows(plan)
          and every i, most in stock { rulebook.fits(@design, plan.steps, tick, i, most) } {
        @allows(plan)
      }
    }

    if @design.resources[r].cap is some(cap) and amount > cap {
      _ = @demand_total(amount - cap, tick, kind => kind.stores[r])
    }
  }
}

fn Agenda.demand_housing(edit self) {
  proved require @design.has_housing()
  claim is_same_question(old self, self)
  claim every plan: Plan {
    if (old self).allows(plan) { succeeds and @allows(plan) }
  }

  var workers = @design.kinds.sum(kind => if kind.is_worker { kind.start } else { 0 }), room = 0
  purchases = @required_purchases(kind => kind.is_worker)
  proof workers_are_housed(self, purchases)
  for i, purchase in purchases {
    invariant loses_none(old self, self) and workers == rulebook.workers(@design, []) + i

    workers += 1
    if workers > room {
      room = @demand_total(workers, purchase.at, kind => kind.houses)
    }
  }
}

// Has what's finished by `tick` provide `total` between them. Each kind has to make up what all the
// others can't. Returns how much is then certain.
fn Agenda.demand_total(edit self, total: Int, tick: Int, provided_by: fn(Kind) -> Amount) -> Int {
  spec shares = (old @design).kinds.map(provided_by)
  claim is_same_question(old self, self)
  claim every plan: Plan {
    if (old self).allows(plan) and provided(@design, plan, tick, shares) >= total {
      succeeds and @allows(plan)
    }
  }

  var spare = -total, certain = 0
  for id, kind in @design.kinds {
    invariant spare + total == most_provided(self, tick, shares[..id])

    if provided_by(kind) > 0 { spare += provided_by(kind) * @most_finished(id, tick) }
  }

  proof each_does_its_share(self, shares, total, tick)
  if spare < 0 { fail Impossible {} }
  for id, kind in @design.kinds {
    invariant every plan: Plan {
      if (old self).allows(plan) and provided(@design, plan, tick, shares) >= total {
        @allows(plan)
      }
    }

    if provided_by(kind) == 0 { continue }
    proof sooner_run(old self, self, id, tick)
    count = max(@most_finished(id, tick) - spare / provided_by(kind), kind.start)
    @demand(id, count, tick)
    certain += count * provided_by(kind)
  }

  certain
}

// New gatherers have to bring in whatever the village's first income won't by each checkpoint.
fn Agenda.demand_gatherers(edit self) {
  claim is_same_question(old self, self)
  claim every plan: Plan {
    if (old self).allows(plan) { succeeds and @allows(plan) }
  }

  checkpoints = @checkpoints()
  @margin = Int.max_value()
  for r, resource in @design.resources {
    invariant loses_none(old self, self) and is_sooner(old self, self)

    income = @design.kinds.sum(kind => kind.start * kind.yields[r])
    prove income == first_income(@design, r)
    var earlier_due = 0
    for checkpoint in checkpoints {
      invariant loses_none(old self, self) and is_sooner(old self, self)

      (tick, due) = (checkpoint.tick, checkpoint.due[r])
      shortfall = due - resource.start - income * tick
      if shortfall <= 0 or due == replace(edit earlier_due, due) { continue }
      proof shortfall_is_gathered(old self, self, checkpoint, r, shortfall)
      spare = @demand_gains(r, shortfall, tick)
      @margin = min(@margin, 1000 * spare / due)
    }
  }
}

// Has the purchases add `total` to a resource by `tick`. Each kind has to bring in what all the
// others can't. Returns the most that they could have to spare.
fn Agenda.demand_gains(edit self, r: Int, total: Int, tick: Int) -> Int {
  proved require 0 <= r < @design.resources.size and total > 0 and tick <= @deadline
  claim is_sooner(old self, self)
  claim every plan: Plan {
    if (old self).allows(plan)
        and real_gains(old self, plan, r, tick, @design.kinds.size) >= total {
      succeeds and @allows(plan)
    }
  }

  var spare = -total, gains = [0; max_kinds]
  for id, kind in @design.kinds {
    invariant spare + total == most_gains(self, r, tick, id)
    invariant every other in 0..max_kinds {
      gains[other] == if other < id { most_gain(self, other, r, tick) } else { 0 }
    }

    if kind.yields[r] == 0 { continue }
    gains[id] = @windows(id).sum(window => gain(kind, window, r, tick))
    spare += gains[id]
  }

  proof each_gathers_its_share(self, r, tick)
  if spare < 0 { fail Impossible {} }
  for id in 0..@design.kinds.size {
    invariant is_sooner(old self, self)
    invariant every plan: Plan {
      if (old self).allows(plan)
          and real_gains(old self, plan, r, tick, @design.kinds.size) >= total {
        @allows(plan)
      }
    }

    proof sooner_gains_more(old self, self, id, r, tick, 0)
    if gains[id] > spare { @demand_gain(id, r, gains[id] - spare, tick) }
  }

  spare
}

// Has a kind's purchases add `total` to a resource by `tick`.
fn Agenda.demand_gain(edit self, id: KindId, r: Int, total: Int, tick: Int) {
  proved require tick <= @deadline
  claim is_sooner(old self, self)
  claim every plan: Plan {
    if (old self).allows(plan) and real_gain(old self, plan, id, r, tick, 0) >= total {
      succeeds and @allows(plan)
    }
  }

  kind = @design.kinds[id]
  var missing = total, n = 0
  while missing > 0 {
    invariant every plan: Plan {
      if (old self).allows(plan) and real_gain(old self, plan, id, r, tick, 0) >= total {
        @allows(plan) and real_gain(self, plan, id, r, tick, n) >= missing
      }
    }

    lead = @lead_time(id, n, r, missing, tick)
    spec before = self
    proof lead_is_needed(self, id, n, r, missing, tick, lead)
    missing -= gain(kind, @windows(id)[n], r, tick)
    proof rest_gather_the_rest(self, id, r, tick, n)
    n += 1
    @demand(id, kind.start + n, tick - lead)
    proof sooner_gains_more(before, self, id, r, tick, n)
  }
}

// How long before `tick` a kind's purchase has to be finished, if those from it on are to add
// `missing`. That's shared among as many of them as it helps to have.
fn Agenda.lead_time(self, id: KindId, n: Int, r: Int, missing: Int, tick: Int) -> Int {
  proved require missing > 0
  claim 0 <= n < run_of(self, id).size and 0 <= r < @design.resources.size
  claim falls_short(
    losses(self, id, n, r, tick),
    @design.kinds[id].yields[r] * (result - 1),
    missing,
  )

  kind = @design.kinds[id]
  at_once = max(@at_once(kind), 1)
  spec all = losses(self, id, n, r, tick)
  var work = missing, sharers = 0
  for i, window in @windows(id)[n..] {
    invariant sharers == i and work == missing + all[..i].sum()
    invariant i == 0 or all[i - 1] * i < work

    loss = kind.yields[r] * (sharers / at_once * kind.time) + extra_cost(kind, window, r, tick)
    prove loss == all[i]
    if sharers > 0 and loss * sharers >= work { break }
    (work, sharers) = (work + loss, sharers + 1)
  }

  lead = work.ceil_div(kind.yields[r] * sharers)
  proof losses_rise(self, id, n, r, tick)
  proof best_sharing(all, sharers, missing, kind.yields[r], lead)
  lead
}

// The most that a purchase can add to a resource by then.
inline fn gain(kind: Kind, window: Window, r: Int, tick: Int) -> Int {
  claim result == gain_at(kind, window.earliest, window.latest, r, tick)

  max(kind.yields[r] * (tick - window.earliest - kind.time) - extra_cost(kind, window, r, tick), 0)
}

// What can't wait is already counted in what's due.
inline fn extra_cost(kind: Kind, window: Window, r: Int, tick: Int) -> Int {
  if window.latest <= tick { 0 } else { kind.cost[r] }
}
