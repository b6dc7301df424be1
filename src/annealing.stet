// Looks for a faster plan by making random changes to an order, and drafting each result.
//
// It can't rule anything out. But it judges an order by when it really meets the goal, so it has
// none of the blind spots of a sweep's ranks.
import random { Rng }
import ./counts { KindId }
import ./design { Plan, last_tick }
import ./draft { Draft }
import ./limits { Limits, Stopped }
import ./rules { Rules }
import ./stint { Stint }
import ./stocks { Stocks }

// This doesn't depend on the machine, so that the answer doesn't.
const walk_count = 4

// It gets a stint for each gap of the sweeps' effort, so a search that's soon settled does without.
// The gap widens while it finds nothing, which keeps it from slowing one that's settled later.
const min_gap = 300_000_000
const max_gap = 1_500_000_000

// A stint that finds a faster plan is free, though a turn has at most so many times its due.
const max_bonus = 8

const first_cycle_effort = 30_000_000

// A walk goes in ever longer cycles. Each begins afresh, and takes fewer and fewer changes for the
// worse as it cools.
type Walk {
  rng: Rng,
  order: List<KindId> = [],
  score: F64 = F64.infinity(),
  cycle: Cycle = Cycle {},
  fastest: Plan? = none,
}

// No settings suit every design, so each cycle draws its own.
type Cycle {
  effort: Int = first_cycle_effort,
  left: Int = 0,
  heat: F64 = 0.0,   // the share of its score that a change may usually lose at first
  haste: F64 = 0.0,  // how much it favors an early start on what the goal requires
  is_from_scratch: Bool = false,
}

pub type Annealing { rules: read Rules, walks: List<Walk>, last_turn: Int = 0, gap: Int = min_gap }

pub fn Annealing.new(rules: Rules) -> Annealing {
  Annealing { rules, walks: List.filled_by(walk_count, i => Walk { rng: random.new(u64(i)) }) }
}

// The sweeps' effort at which it's next due.
pub fn Annealing.next_turn(self) -> Int { @last_turn + @gap }

// Returns any plan that's faster than the best.
pub fn Annealing.take_turn(edit self, best: Plan?, sweep_effort: Int) -> Plan? {
  due = (sweep_effort - replace(edit @last_turn, sweep_effort)) / @gap
  var faster: Plan? = none, fruitless = 0
  for _ in 0..due * max_bonus {
    if Limits.is_time_up() { fail Stopped { limit: :time, found: faster } }
    known = if faster is none { best } else { copy faster }
    if @improve(known, Stint.usual()) is some(plan) { faster = plan } else { fruitless += 1 }
    if fruitless == due { break }
  }

  @gap = if faster is none { min(@gap + @gap / 2, max_gap) } else { min_gap }
  faster
}

// Goes on for a stint, and returns its fastest plan if that beats the one that's known.
fn Annealing.improve(edit self, known: Plan?, stint: Stint) -> Plan? {
  (rules, share) = (@rules, stint.share(walk_count))
  @walks.parallel_each((_, edit walk) => walk.go_on(rules, known, share))
  plan = try @walks.filter_map(walk => walk.fastest).min_by(each => each.finish)
  if is_faster(plan, known) { plan } else { none }
}

fn is_faster(plan: Plan, other: Plan?) -> Bool { plan.finish < (other?.finish else last_tick + 1) }

fn Walk.go_on(edit self, rules: Rules, known: Plan?, allowed: Stint) {
  start = Draft.new(rules)
  var stint = allowed
  while not stint.is_over() {
    if @cycle.left <= 0 { @begin_cycle(rules, known) }
    warmth = F64(@cycle.left) / F64(@cycle.effort)
    is_outlining = @score == F64.infinity() or (@cycle.is_from_scratch and warmth > 0.8)
    wishes = if is_outlining {
      outline(rules, edit @rng)
    } else {
      changed(@order, rules, edit @rng)
    }

    slack = if is_outlining { 0.0 } else { -@cycle.heat * warmth * (1.0 - @rng.float()).ln() }
    worst = @score * (1.0 + slack)

    before = stint.left
    drafted =
      (copy start).complete(wishes, worst.to_int_clamped(0, last_tick), edit @rng, edit stint)
    @cycle.left -= before - stint.left
    plan = drafted else continue
    if score(rules, plan, @cycle.haste) <= worst { @move_to(rules, plan) }
    if is_faster(plan, @fastest) { @fastest = plan }
  }
}

fn Walk.begin_cycle(edit self, rules: Rules, known: Plan?) {
  effort = @cycle.effort + @cycle.effort / 4
  @cycle = Cycle {
    effort,
    left: effort,
    heat: 0.02 / F64(few(100, edit @rng)),
    haste: 0.3 / F64(few(100, edit @rng)),
    is_from_scratch: @rng.chance(0.4),
  }

  @score = F64.infinity()
  if not @cycle.is_from_scratch and known is some(plan) { @move_to(rules, plan) }
}

fn Walk.move_to(edit self, rules: Rules, plan: Plan) {
  @order = plan.steps[rules.listed.size..].map(step => step.kind)
  @score = score(rules, plan, @cycle.haste)
}

// The lower the better, and it's never below the finish. Most changes leave that as it is, so it
// also counts when the required steps are made, and how many others there are.
fn score(rules: Rules, plan: Plan, haste: F64) -> F64 {
  var begun = rules.start_counts, required = 0, ticks = 0
  for step in plan.steps {
    if begun.get(step.kind) >= rules.required.get(step.kind) { continue }
    begun.add(step.kind, 1)
    (required, ticks) = (required + 1, ticks + step.at)
  }

  F64(plan.finish) + haste * F64(ticks + plan.steps.size - required) / F64(required + 1)
}

// Draws an order of the usual form: some gatherers, and then what the goal requires.
fn outline(rules: Rules, edit rng: Rng) -> List<KindId> {
  var kinds = List.filled_by(rules.blueprints.size, id => KindId(id))
  if rng.chance(0.7) { rng.shuffle(edit kinds) }

  var economy = List<KindId>(), goal = List<KindId>()
  zeal = if rng.chance(0.3) { 1.0 } else { rng.float() }
  for kind in needs_first(rules, kinds) {
    (blueprint, start) = (rules.blueprints[kind], rules.start_counts.get(kind))
    room = if blueprint.yields == Stocks.empty() { 0 } else { blueprint.limit - start }
    count = if rng.chance(zeal) { room } else { few(room + 1, edit rng) - 1 }
    economy.grow_by(count, kind)
    goal.grow_by(max(rules.required.get(kind) - start - count, 0), kind)
  }

  if rng.chance(0.4) { rng.shuffle(edit economy) }
  if rng.chance(0.3) { rng.shuffle(edit goal) }
  economy + goal
}

// Moves each kind after those that it needs or uses, unless they need each other.
fn needs_first(rules: Rules, take left: List<KindId>) -> List<KindId> {
  var sorted = List<KindId>(), counts = rules.start_counts
  while not left.is_empty() {
    next = left.find_where(kind => {
      price = rules.blueprints[kind].price
      counts.covers(price.finished) and counts.covers(price.idle)
    })

    kind = left.remove(next else 0)
    counts.add(kind, rules.blueprints[kind].limit - counts.get(kind))
    sorted.push(kind)
  }

  sorted
}

type Change = add | remove | replace | move | swap

fn changed(take order: List<KindId>, rules: Rules, edit rng: Rng) -> List<KindId> {
  if rules.blueprints.is_empty() { return order }
  for _ in 0..few(3, edit rng) {
    // The first steps matter the most.
    at = if rng.chance(0.5) {
      few(order.size + 1, edit rng) - 1
    } else {
      rng.between(0, order.size)
    }

    size = if rng.chance(0.5) { 1 } else { few(order.size / 4 + 1, edit rng) }
    end = min(at + size, order.size)
    distance = few(order.size + 1, edit rng) * if rng.chance(0.5) { 1 } else { -1 }
    nearby = if rng.chance(0.5) { order.get(at + distance) } else { none }
    kind = KindId(nearby else rng.below(rules.blueprints.size))
    match Change.all[rng.below(Change.all.size)] {
      :add => order = order[..at] + List.filled(size, kind) + order[at..]
      :remove => order.remove_range(at, end)
      :replace => for edit each in order[at..end] { each = kind }
      :move => {
        moved = copy order[at..end]
        order.remove_range(at, end)
        to = (at + distance).clamp(0, order.size)
        order = order[..to] + moved + order[to..]
      }
      :swap => if at < order.size { order.swap(at, (at + distance).clamp(0, order.size - 1)) }
    }
  }

  order
}

// A number from 1 to `most`, which is as likely to have any number of digits as any other.
fn few(most: Int, edit rng: Rng) -> Int { F64(most + 1).pow(rng.float()).to_int_clamped(1, most) }
