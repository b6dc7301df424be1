// A design, packed into lanes for the search. Housing becomes one more stock, which has no income:
// a finished house adds to it, and ordering a worker spends one.
import ./counts { Count, Counts, KindId, count }
import ./design { Design, Kind, Step, Tick }
import ./quotas
import ./stocks { Lane, Stocks, amount }
import ./word { Amount, max_amount }

pub const housing = stocks.lanes - 1

// All that a purchase or the goal asks for.
pub data Price { stock: Stocks, finished: Counts, idle: Counts }

pub data Blueprint {
  price: Price,
  time: Tick,
  limit: Count,
  one: Counts,  // of this kind
  yields: Stocks,
  stores: Stocks,
  houses: Stocks,
}

pub data Rules {
  blueprints: List<Blueprint>,
  goal: Price,
  required: Counts,  // what every plan ends with
  start_counts: Counts,
  start_stock: Stocks,
  base_storage: Stocks,
  deep: List<Lane>,  // These keep a surplus.
  listed: List<Step>,
}

// Each resource has its own lane, any others are empty, and the last has `homes`.
pub spec fn holds_amounts(stocks: Stocks, resources: [Amount], homes: Int) -> Bool {
  every r in 0..7 { amount(stocks, r) == (resources.get(r) else 0) } and amount(stocks, 7) == homes
}

pub spec fn holds_counts(counts: Counts, plain: [Count]) -> Bool {
  every id in 0..32 { count(counts, id) == (plain.get(id) else 0) }
}

pub spec fn holds_one(counts: Counts, kind: Int?) -> Bool {
  every id in 0..32 { count(counts, id) == Int(kind == id) }
}

pub spec fn is_blueprint_of(blueprint: Blueprint, design: Design, id: Int) -> Bool {
  kind = design.kinds.get(id) else return false
  blueprint.time == kind.time
    and blueprint.limit == kind.limit
    and holds_one(blueprint.one, id)
    and holds_amounts(
      blueprint.price.stock,
      kind.cost,
      Int(kind.is_worker and design.has_housing()),
    )
    and holds_counts(blueprint.price.finished, kind.needs)
    and holds_one(blueprint.price.idle, kind.workplace)
    and holds_amounts(blueprint.yields, kind.yields, 0)
    and holds_amounts(blueprint.stores, kind.stores, 0)
    and holds_amounts(blueprint.houses, [], kind.houses)
}

pub fn Rules.new(design: Design) -> Rules {
  claim result.blueprints.size == design.kinds.size
  claim every id, blueprint in result.blueprints { is_blueprint_of(blueprint, design, id) }
  claim holds_amounts(result.goal.stock, design.goal.stock, 0)
  claim holds_counts(result.goal.finished, design.goal.counts) and holds_one(result.goal.idle, none)
  claim holds_counts(result.start_counts, design.kinds.map(kind => kind.start))
  claim holds_amounts(
    result.base_storage,
    design.resources.map(resource => resource.cap else 32_767),
    32_767,
  )
  claim holds_amounts(
    result.start_stock,
    design.resources.map(resource => resource.start),
    design.kinds.sum(
      kind => kind.start * (kind.houses - Int(kind.is_worker and design.has_housing()))
    ),
  )

  spare_housing = design.kinds.sum(kind => kind.start * (kind.houses - housing_taken(design, kind)))
  Rules {
    blueprints: List.filled_by(design.kinds.size, id => blueprint(design, id)),
    goal: price(pack_stocks(design.goal.stock, 0), design.goal.counts, none),
    required: pack_counts(quotas.fewest(design)),
    start_counts: pack_counts(design.kinds.map(kind => kind.start)),
    start_stock: pack_stocks(design.resources.map(resource => resource.start), spare_housing),
    base_storage: pack_stocks(
      design.resources.map(resource => resource.cap else max_amount),
      max_amount,
    ),
    deep: List.filled_by(design.resources.size, r => Lane(r)).filter(r => is_deep(design, r)),
    listed: design.listed,
  }
}

// With no cap, a stock can outgrow its lane. That only matters if a plan could use more than a lane
// holds, since otherwise a lane that has once been full pays for all the rest.
fn is_deep(design: Design, r: Lane) -> Bool {
  outlay = design.kinds.sum(kind => (kind.limit - kind.start) * kind.cost[r])
  design.resources[r].cap is none and outlay + design.goal.stock[r] > max_amount
}

fn blueprint(design: Design, id: KindId) -> Blueprint {
  claim is_blueprint_of(result, design, id)

  kind = design.kinds[id]
  var one = Counts.zero()
  one.add(id, 1)
  Blueprint {
    price: price(pack_stocks(kind.cost, housing_taken(design, kind)), kind.needs, kind.workplace),
    time: kind.time,
    limit: kind.limit,
    one,
    yields: pack_stocks(kind.yields, 0),
    stores: pack_stocks(kind.stores, 0),
    houses: pack_stocks([], kind.houses),
  }
}

fn housing_taken(design: Design, kind: Kind) -> Amount {
  Int(kind.is_worker and design.has_housing())
}

fn price(stock: Stocks, needs: [Count], workplace: KindId?) -> Price {
  var idle = Counts.zero()
  if workplace is some(kind) { idle.add(kind, 1) }
  Price { stock, finished: pack_counts(needs), idle }
}

fn pack_stocks(resources: [Amount], housing_amount: Amount) -> Stocks {
  require resources.size <= housing
  claim holds_amounts(result, resources, housing_amount)

  var amounts: [Amount; 8] = [0; 8]
  for r, n in resources { amounts[r] = n }
  amounts[housing] = housing_amount
  Stocks.of(amounts)
}

fn pack_counts(plain: [Count]) -> Counts {
  claim holds_counts(result, plain)

  var packed = Counts.zero()
  for kind, n in plain { packed.add(kind, n) }

  packed
}
