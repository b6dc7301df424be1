// An amount of every resource, packed into two words.
import ./word { Amount, guards, is_clear, lane, max_amount }

pub const lanes = 8

pub type Lane = Int where 0 <= it < lanes

pub type Stocks { pub readonly low: u64, pub readonly high: u64 }
  // No amount ever reaches its guard, let alone the next lane.
  claim is_clear(@low) and is_clear(@high)

pub spec fn amount(stocks: Stocks, i: Int) -> Int {
  claim 0 <= result <= max_amount

  if i < 4 { lane(stocks.low, i) } else { lane(stocks.high, i - 4) }
}

pub inline fn Stocks.empty() -> Stocks {
  claim every i in 0..8 { amount(result, i) == 0 }

  Stocks { low: 0, high: 0 }
}

pub inline fn Stocks.full() -> Stocks { Stocks { low: ~guards, high: ~guards } }

pub inline fn Stocks.of(a: [Amount; lanes]) -> Stocks {
  claim every i in 0..8 { amount(result, i) == a[i] }

  Stocks { low: word.pack(a[0], a[1], a[2], a[3]), high: word.pack(a[4], a[5], a[6], a[7]) }
}

// Undoes reading `low` and `high`.
pub inline fn Stocks.from_words(low: u64, high: u64) -> Stocks {
  require (low | high) & guards == 0

  Stocks { low, high }
}

pub inline fn Stocks.get(self, i: Lane) -> Amount {
  claim result == amount(self, i)

  if i < 4 { word.get(@low, i) } else { word.get(@high, i - 4) }
}

pub fn Stocks.without(self, i: Lane) -> Stocks {
  var ceiling: [Amount; lanes] = [max_amount; lanes]
  ceiling[i] = 0
  @capped(Stocks.of(ceiling))
}

pub inline fn Stocks.covers(self, cost: Stocks) -> Bool {
  claim result == every i in 0..8 { amount(self, i) >= amount(cost, i) }

  word.surviving_guards(@low, cost.low) & word.surviving_guards(@high, cost.high) == guards
}

// Panics if a lane would overflow. A design is checked so that none can.
pub inline fn Stocks.plus(self, other: Stocks) -> Stocks {
  claim every i in 0..8 { amount(result, i) == amount(self, i) + amount(other, i) }

  Stocks.from_words(@low +% other.low, @high +% other.high)
}

pub inline fn Stocks.minus(self, cost: Stocks) -> Stocks {
  require @covers(cost)
  claim every i in 0..8 { amount(result, i) == amount(self, i) - amount(cost, i) }

  Stocks { low: @low -% cost.low, high: @high -% cost.high }
}

// Adds some ticks of income. What doesn't fit in the storage is lost.
pub inline fn Stocks.filled(self, income: Stocks, ticks: Amount, storage: Stocks) -> Stocks {
  claim every i in 0..8 {
    amount(result, i) == min(amount(self, i) + amount(income, i) * ticks, amount(storage, i))
  }

  @add_up_to(income.saturating_times(ticks), storage)
}

pub spec fn is_short_after(
  stocks: Stocks,
  cost: Stocks,
  income: Stocks,
  wait: Int,
  storage: Stocks,
) -> Bool {
  any i in 0..8 {
    min(amount(stocks, i) + amount(income, i) * wait, amount(storage, i)) < amount(cost, i)
  }
}

// Returns how long it takes to save up for a cost, or none if this income and storage never can.
pub inline fn Stocks.ticks_to_afford(
  self,
  cost: Stocks,
  income: Stocks,
  storage: Stocks,
) -> Amount? {
  claim every wait in 0..(result else max_amount + 1) {
    is_short_after(self, cost, income, wait, storage)
  }

  if not storage.covers(cost) { return none }
  max(
    try word.ticks_to_afford(@low, cost.low, income.low),
    try word.ticks_to_afford(@high, cost.high, income.high),
  )
}

inline fn Stocks.add_up_to(self, gain: Stocks, storage: Stocks) -> Stocks {
  claim every i in 0..8 {
    amount(result, i) == min(amount(self, i) + amount(gain, i), amount(storage, i))
  }

  @saturating_plus(gain).capped(storage)
}

pub inline fn Stocks.saturating_plus(self, other: Stocks) -> Stocks {
  claim every i in 0..8 {
    amount(result, i) == min(amount(self, i) + amount(other, i), max_amount)
  }

  Stocks { low: word.saturating_sum(@low, other.low), high: word.saturating_sum(@high, other.high) }
}

inline fn Stocks.saturating_times(self, factor: Amount) -> Stocks {
  claim every i in 0..8 {
    amount(result, i) == min(amount(self, i) * factor, max_amount)
  }

  Stocks {
    low: word.saturating_product(@low, factor),
    // Most designs have at most four resources.
    high: if @high == 0 { 0 } else { word.saturating_product(@high, factor) },
  }
}

inline fn Stocks.capped(self, storage: Stocks) -> Stocks {
  claim every i in 0..8 {
    amount(result, i) == min(amount(self, i), amount(storage, i))
  }

  Stocks { low: word.smaller(@low, storage.low), high: word.smaller(@high, storage.high) }
}
