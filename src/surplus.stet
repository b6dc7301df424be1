// What stocks that have no cap hold beyond their lanes.
//
// A stock only has a surplus while its lane is full, and no price is more than a lane holds. So the
// lane alone still says whether a price can be paid, and how long it takes to save up for one.
import ./stocks { Lane, Stocks, amount, lanes }
import ./word { Amount, max_amount }

// A full lane of income on every tick comes to less than 2^30.
pub type Surplus { amounts: [u32; lanes] = [0; lanes] }

pub const surplus_bytes = 4 * lanes

pub spec fn beyond(surplus: Surplus, r: Int) -> Int {
  if 0 <= r < 8 { Int(surplus.amounts[r]) } else { 0 }
}

// All that there is of a resource.
pub spec fn whole(stock: Stocks, surplus: Surplus, r: Int) -> Int {
  amount(stock, r) + beyond(surplus, r)
}

pub inline fn Surplus.empty() -> Surplus {
  claim every r in 0..8 { beyond(result, r) == 0 }

  Surplus {}
}

pub inline fn Surplus.get(self, r: Lane) -> Int { Int(@amounts[r]) }

pub fn Surplus.total(self) -> Int { @amounts.sum(each => Int(each)) }

pub inline fn Surplus.covers(self, other: Surplus) -> Bool {
  claim result == every r in 0..8 { beyond(self, r) >= beyond(other, r) }

  for r in 0..lanes {
    if @amounts[r] < other.amounts[r] { return false }
  }

  true
}

// Takes what some ticks of income would add beyond the top of each of the `deep` lanes.
pub fn Surplus.collect(edit self, deep: [Lane], stock: Stocks, income: Stocks, ticks: Amount) {
  claim every r in 0..8 {
    beyond(self, r)
      == beyond(old self, r)
        + if deep.has(r) {
          max(amount(stock, r) + amount(income, r) * ticks - max_amount, 0)
        } else {
          0
        }
  }

  for r in 0..lanes {
    if not deep.has(r) { continue }
    @amounts[r] += u32(max(stock.get(r) + income.get(r) * ticks - max_amount, 0))
  }
}

// Moves all that fits back into the lanes.
pub fn Surplus.refill(edit self, edit stock: Stocks) {
  claim every r in 0..8 { whole(stock, self, r) == whole(old stock, old self, r) }
  claim every r in 0..8 { beyond(self, r) == 0 or amount(stock, r) == max_amount }

  var moved: [Amount; lanes] = [0; lanes]
  for r in 0..lanes {
    moved[r] = min(@get(r), max_amount - stock.get(r))
    @amounts[r] -= u32(moved[r])
  }

  stock = stock.plus(Stocks.of(moved))
}
