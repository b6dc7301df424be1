// A design, packed into lanes for the search. Housing becomes one more stock, which has no income:
// a finished house adds to it, and ordering a worker spends one.
import ./counts { Count, Counts, KindId }
import ./design { Design, Kind, Tick }
import ./quotas
import ./stocks { Stocks }
import ./word { Amount, max_amount }

pub const housing = stocks.lanes - 1

// All that a purchase or the goal asks for.
pub data Price { stock: Stocks, finished: Counts, idle: Counts }

pub data Blueprint {
  price: Price,
  time: Tick,
  limit: Count,
  one: Counts,  // of this kind
  yields: Stocks,
  stores: Stocks,
  houses: Stocks,
}

pub data Rules {
  blueprints: List<Blueprint>,
  goal: Price,
  required: Counts,  // what every plan ends with
  start_counts: Counts,
  start_stock: Stocks,
  base_storage: Stocks,
}

pub fn Rules.new(design: Design) -> Rules {
  spare_housing = design.kinds.sum(kind => kind.start * (kind.houses - housing_taken(design, kind)))
  Rules {
    blueprints: List.filled_by(design.kinds.size, id => blueprint(design, id)),
    goal: price(pack_stocks(design.goal.stock, 0), design.goal.counts, none),
    required: pack_counts(quotas.fewest(design)),
    start_counts: pack_counts(design.kinds.map(kind => kind.start)),
    start_stock: pack_stocks(design.resources.map(resource => resource.start), spare_housing),
    base_storage: pack_stocks(design.resources.map(resource => resource.cap), max_amount),
  }
}

fn blueprint(design: Design, id: KindId) -> Blueprint {
  kind = design.kinds[id]
  var one = Counts.zero()
  one.add(id, 1)
  Blueprint {
    price: price(pack_stocks(kind.cost, housing_taken(design, kind)), kind.needs, kind.workplace),
    time: kind.time,
    limit: kind.limit,
    one,
    yields: pack_stocks(kind.yields, 0),
    stores: pack_stocks(kind.stores, 0),
    houses: pack_stocks([], kind.houses),
  }
}

fn housing_taken(design: Design, kind: Kind) -> Amount {
  Int(kind.is_worker and design.has_housing())
}

fn price(stock: Stocks, needs: [Count], workplace: KindId?) -> Price {
  var idle = Counts.zero()
  if workplace is some(kind) { idle.add(kind, 1) }
  Price { stock, finished: pack_counts(needs), idle }
}

fn pack_stocks(resources: [Amount], housing_amount: Amount) -> Stocks {
  require resources.size <= housing

  var amounts: [Amount; 8] = [0; 8]
  for r, amount in resources { amounts[r] = amount }
  amounts[housing] = housing_amount
  Stocks.of(amounts)
}

fn pack_counts(plain: [Count]) -> Counts {
  var packed = Counts.zero()
  for kind, count in plain { packed.add(kind, count) }
  packed
}
