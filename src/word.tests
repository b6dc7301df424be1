fn packed(amounts: [Amount; 4]) -> u64 {
  var word: u64 = 0
  for i, amount in amounts { word |= u64(amount) << (16 * i) }
  word
}

test "each lane gets the plain answer" (a: [Amount; 4], b: [Amount; 4], factor: Amount) {
  var least = a, sums = a, products = a, enough: u64 = 0
  for i in 0..4 {
    least[i] = min(a[i], b[i])
    sums[i] = min(a[i] + b[i], 32_767)
    products[i] = min(a[i] * factor, 32_767)
    if a[i] >= b[i] { enough |= u64(0x8000) << (16 * i) }
  }

  expect surviving_guards(packed(a), packed(b)) == enough
  expect smaller(packed(a), packed(b)) == packed(least)
  expect saturating_sum(packed(a), packed(b)) == packed(sums)
  expect saturating_product(packed(a), factor) == packed(products)
  expect total(packed(a)) == a[0] + a[1] + a[2] + a[3]
}

test "a full lane leaves its empty neighbors empty" {
  full = packed([32_767, 0, 32_767, 0])
  expect saturating_sum(full, full) == full
  expect saturating_product(full, 32_767) == full
  expect saturating_product(full << 16, 32_767) == full << 16
}

test "a short lane can't borrow from a rich neighbor" {
  expect surviving_guards(packed([0, 32_767, 0, 0]), packed([1, 0, 0, 0])) == guards - 0x8000
}
