import arrays

test "amounts come back as they were packed" (amounts: [Amount; 8]) {
  for i, expected in amounts { expect Stocks.of(amounts).get(i) == expected }
}

test "one unit short in any lane refuses the purchase" {
  short = each(0..8)
  cost: [Amount; 8] = [500; 8]
  var have: [Amount; 8] = [32_767; 8]
  have[short] = 499
  expect not Stocks.of(have).covers(Stocks.of(cost))
  have[short] = 500
  expect Stocks.of(have).minus(Stocks.of(cost)).get(short) == 0
}

test "the wait ends on the first tick that has enough" (lanes: [(u8, u8, u8); 8]) {
  stock = Stocks.of(arrays.map(lanes, lane => Amount(lane.0 / 2)))
  cost = Stocks.of(arrays.map(lanes, lane => Amount(lane.1)))
  income = Stocks.of(arrays.map(lanes, lane => Amount(lane.2 % 16)))
  storage = Stocks.of([254; 8])
  first = List
    .filled_by(256, ticks => ticks)
    .find_where(ticks => { stock.filled(income, ticks, storage).covers(cost) })
  expect stock.ticks_to_afford(cost, income, storage) == first
}
