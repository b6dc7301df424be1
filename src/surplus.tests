fn only(r: Lane, amount: Amount) -> Stocks {
  var amounts: [Amount; lanes] = [0; lanes]
  amounts[r] = amount
  Stocks.of(amounts)
}

test "a deep lane and its surplus hold just what a plain number would" (
  moves: List<(Amount, u8, Amount)>,
) {
  r = each(0..lanes)
  var stock = Stocks.empty(), surplus = Surplus.empty(), plain = 0
  for (income, ticks, cost) in moves {
    surplus.collect([r], stock, only(r, income), ticks % 4)
    stock = stock.filled(only(r, income), ticks % 4, Stocks.full())
    plain += income * (ticks % 4)
    expect stock.covers(only(r, cost)) == (plain >= cost)
    if plain >= cost {
      stock = stock.minus(only(r, cost))
      surplus.refill(edit stock)
      plain -= cost
    }

    expect stock == only(r, min(plain, max_amount))
    expect surplus.get(r) == plain - stock.get(r) and surplus.total() == surplus.get(r)
  }
}

test "the most that can ever be gathered fits, and only a deep lane keeps it" {
  var surplus = Surplus.empty()
  surplus.collect([2], Stocks.full(), Stocks.full(), 32_767)
  expect surplus.get(2) == 32_767 * 32_767 and surplus.total() == surplus.get(2)
}

test "a surplus that's one unit short of any resource doesn't cover another" {
  r = each(0..lanes)
  var more = Surplus.empty()
  more.collect([r], Stocks.full(), only(r, 1), 1)
  expect more.covers(more) and more.covers(Surplus.empty()) and not Surplus.empty().covers(more)
}
