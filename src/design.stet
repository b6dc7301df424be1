// What the designer wrote, in plain numbers.
import ./counts { Count, KindId, max_kinds }
import ./word { Amount, max_amount }

// Housing takes the last of the eight lanes.
pub const max_resources = 7

// The search keeps times in lanes too.
pub const last_tick = max_amount

pub type Tick = Amount

// With no cap, its stock keeps all that's gathered, and nothing stores any of it.
pub data Resource { name: Text, start: Amount = 0, cap: Amount? = none }

// A kind of building or worker. `needs` has an item for each kind, and the other lists have one for
// each resource.
pub data Kind {
  name: Text,
  is_worker: Bool,
  start: Count = 0,
  limit: Count = 0,  // This includes those that the village starts with.
  time: Tick = 0,    // This is 0 only for a kind that starts at its limit.
  cost: List<Amount>,
  needs: List<Count>,
  workplace: KindId? = none,  // One of these is busy for as long as the job takes.
  yields: List<Amount>,
  stores: List<Amount>,
  houses: Amount = 0,
}

pub fn Kind.gathers(self) -> Bool { @yields.any(amount => amount > 0) }

pub data Goal { stock: List<Amount>, counts: List<Count> }

pub data Design {
  resources: List<Resource>,
  kinds: List<Kind>,
  goal: Goal,
  listed: List<Step> = [],  // Every plan has to begin with these, which come from a player's order.
}
  where resources.size <= max_resources
    and kinds.size <= max_kinds
    and goal.stock.size == resources.size
    and goal.counts.size == kinds.size
    and every kind in kinds { kind.fits(resources.size, kinds.size) }
    and every r, resource in resources {
      resource.cap is not none or every kind in kinds { kind.stores[r] == 0 }
    }

fn Kind.fits(self, resources: Size, kinds: Size) -> Bool {
  @cost.size == resources
    and @yields.size == resources
    and @stores.size == resources
    and @needs.size == kinds
    and (@workplace else -1) < kinds
    and @start <= @limit
    and (@time > 0 or @start == @limit)
}

// Workers need housing only in a design where something provides it.
pub fn Design.has_housing(self) -> Bool {
  claim result == any kind in @kinds { kind.houses > 0 }

  @kinds.any(kind => kind.houses > 0)
}

// The same design, with only the first few of its listed steps.
pub fn Design.up_to(self, step: Size) -> Design { Design { ..self, listed: @listed[..step] } }

// How many of a kind the listed steps buy.
pub fn Design.listed_count(self, id: Int) -> Size { @listed.count(step => step.kind == id) }

// The first tick on which a step can be added to the listed ones.
pub fn Design.listed_until(self) -> Tick { @listed.last()?.at else 0 }

// One purchase, and the tick on which it's paid for and begun.
pub data Step { kind: KindId, at: Tick }

// `finish` is the tick on which the goal is met.
pub data Plan { steps: List<Step>, finish: Tick }
