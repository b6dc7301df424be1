// Makes a plan out of any list of wishes, as a player would: it buys each in turn, after whatever
// that one can't do without, and then whatever the goal still lacks.
import random { Rng }
import ./counts { Counts, KindId }
import ./design { Plan, Step, Tick, last_tick }
import ./rules { Blueprint, Price, Rules }
import ./stint { Stint }
import ./stocks { Lane, Stocks }
import ./village { Totals, Village }
import ./word { max_amount }

// The effort of trying a purchase. It takes one more for each running job.
const step_effort = 60

const max_tries = 10_000

// Looks for a plan, however slow. Each try begins with a few helpful kinds that are drawn at
// random, in the hope that they get a scarce resource gathered before it's spent.
pub fn any_plan(rules: Rules) -> Plan? {
  start = Draft.new(rules)
  kinds =
    List.filled_by(rules.blueprints.size, id => KindId(id)).filter(id => start.is_eased_by(id))
  var rng = random.new(0), stint = Stint.usual()
  for _ in 0..max_tries {
    if stint.is_over() { break }
    var wishes = kinds.flat_map(kind => List.filled(rng.below(3), kind))
    rng.shuffle(edit wishes)
    wishes.truncate(rng.between(0, wishes.size))
    if (copy start).complete(wishes, last_tick, edit rng, edit stint) is some(plan) { return plan }
  }

  none
}

// A plan in the making.
pub type Draft {
  rules: read Rules,
  village: Village,
  totals: Totals,
  in_reach: Stocks,  // what the village would have, if it only waited
  steps: List<Step>,
  deadline: Tick = 0,
  tried: u32 = 0,  // a bit for each kind that's waiting for another, or that couldn't be had
}

// It has just the listed steps.
pub fn Draft.new(rules: Rules) -> Draft {
  (village, totals) = (Village.after_listed(rules), Totals.after_listed(rules))
  var in_reach = village.stock.filled(totals.income, max_amount, totals.storage)
  for job in village.jobs { in_reach = in_reach.plus(rules.blueprints[job.kind].houses) }
  Draft { rules, village, totals, in_reach, steps: rules.listed }
}

data TooLate {}

// A wish that can't be had is passed over. Returns none if the goal isn't met by the deadline.
// Where several kinds would make up for a lack, it draws one.
pub fn Draft.complete(
  take self,
  wishes: [KindId],
  deadline: Tick,
  edit rng: Rng,
  edit stint: Stint,
) -> Plan? {
  stint.spend(step_effort + @steps.size + wishes.size)
  @deadline = deadline
  {
    for kind in wishes {
      _ = @buy(kind, edit rng, edit stint)
      @tried = 0
    }

    if not @provide_for(@rules.goal, edit rng, edit stint) { return none }
  } catch TooLate {} {
    return none
  }

  if not @village.wait_for(@rules, @rules.goal, deadline) { return none }
  Plan { steps: @steps, finish: @village.now }
}

fn Draft.buy(edit self, kind: KindId, edit rng: Rng, edit stint: Stint) -> Bool fails TooLate {
  (rules, bit) = (@rules, u32(1) << kind)
  blueprint = rules.blueprints[kind]
  if @totals.begun.get(kind) == blueprint.limit or @tried & bit != 0 { return false }
  stint.spend(step_effort + @village.jobs.size)
  @tried |= bit
  if not @provide_for(blueprint.price, edit rng, edit stint) { return false }
  @tried &= ~bit

  if not @village.buy(rules, kind, @deadline - blueprint.time) { fail TooLate {} }
  @steps.push(Step { kind, at: @village.now })
  @totals = @totals.with_one(rules, kind)
  @in_reach = @in_reach.minus(blueprint.price.stock)
    .plus(blueprint.houses)
    .filled(@totals.income, max_amount, @totals.storage)
  true
}

// Buys until the price is only a matter of waiting.
fn Draft.provide_for(edit self, price: Price, edit rng: Rng, edit stint: Stint) -> Bool
    fails TooLate {
  if not @buy_up_to(price.finished, edit rng, edit stint) { return false }
  if not @buy_up_to(price.idle, edit rng, edit stint) { return false }
  while not @in_reach.covers(price.stock) {
    lane = rng.below(stocks.lanes)
    if @in_reach.get(lane) >= price.stock.get(lane) { continue }
    if not @buy_help(lane, price.stock.get(lane), edit rng, edit stint) { return false }
  }

  true
}

inline fn Draft.buy_up_to(edit self, counts: Counts, edit rng: Rng, edit stint: Stint) -> Bool
    fails TooLate {
  if @totals.begun.covers(counts) { return true }
  for kind in 0..@rules.blueprints.size {
    while @totals.begun.get(kind) < counts.get(kind) {
      if not @buy(kind, edit rng, edit stint) { return false }
    }
  }

  true
}

// Buys one thing that brings an amount nearer.
fn Draft.buy_help(edit self, lane: Lane, amount: Int, edit rng: Rng, edit stint: Stint) -> Bool
    fails TooLate {
  kinds = @rules.blueprints.size
  first = rng.below(max(kinds, 1))
  for i in 0..kinds {
    kind = (first + i) % kinds
    if @is_helped_by(@rules.blueprints[kind], lane, amount) and @buy(kind, edit rng, edit stint) {
      return true
    }
  }

  false
}

fn Draft.is_helped_by(self, blueprint: Blueprint, lane: Lane, amount: Int) -> Bool {
  if @totals.storage.get(lane) < amount { return blueprint.stores.get(lane) > 0 }
  blueprint.yields.get(lane) > 0 or blueprint.houses.get(lane) > 0
}

// Whether a kind houses, stores, or gathers what nothing else does yet.
fn Draft.is_eased_by(self, kind: KindId) -> Bool {
  Blueprint { yields, stores, houses, .. } = @rules.blueprints[kind]
  for lane in 0..stocks.lanes {
    if yields.get(lane) > 0 and @totals.income.get(lane) == 0 { return true }
  }

  stores != Stocks.empty() or houses != Stocks.empty()
}
