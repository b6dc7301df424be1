fn packed(amount_of: fn(Int) -> Amount) -> Stocks {
  var amounts: [Amount; 8] = [0; 8]
  for r in 0..8 { amounts[r] = amount_of(r) }
  Stocks.of(amounts)
}

test "amounts come back as they were packed" (amounts: [Amount; 8]) {
  for i, expected in amounts { expect Stocks.of(amounts).get(i) == expected }
}

test "one unit short in any lane refuses the purchase" {
  short = each(0..8)
  cost: [Amount; 8] = [500; 8]
  var have: [Amount; 8] = [32_767; 8]
  have[short] = 499
  expect not Stocks.of(have).covers(Stocks.of(cost))
  have[short] = 500
  expect Stocks.of(have).minus(Stocks.of(cost)).get(short) == 0
}

test "the wait ends on the first tick that has enough" (lanes: [(u8, u8, u8); 8]) {
  stock = packed(r => lanes[r].0 / 2)
  cost = packed(r => lanes[r].1)
  income = packed(r => lanes[r].2 % 16)
  storage = Stocks.of([254; 8])
  first = List
    .filled_by(256, ticks => ticks)
    .find_where(ticks => { stock.filled(income, ticks, storage).covers(cost) })
  expect stock.ticks_to_afford(cost, income, storage) == first
}
