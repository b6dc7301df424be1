// Arithmetic on four amounts at once. A word has four lanes of 16 bits. The low 15 bits of a lane
// hold an amount, and the top one is a guard, which is clear at rest. It takes any borrow or carry
// that would otherwise reach the next lane.

pub const lanes = 4
pub const max_amount = 0x7fff
pub const guards: u64 = 0x8000_8000_8000_8000

const even_lanes: u64 = 0x0000_7fff_0000_7fff

pub type Amount = Int where 0 <= it <= max_amount

// All 16 bits of a lane, so that a claim about a lane also says that its guard is clear.
pub spec fn lane(word: u64, i: Int) -> Int {
  Int(match i {
    0 => word & 0xffff
    1 => (word >> 16) & 0xffff
    2 => (word >> 32) & 0xffff
    else => word >> 48
  })
}

pub spec fn is_clear(word: u64) -> Bool { word & guards == 0 }

pub inline fn pack(a: Amount, b: Amount, c: Amount, d: Amount) -> u64 {
  claim is_clear(result) by bits
  claim lane(result, 0) == a and lane(result, 1) == b by bits
  claim lane(result, 2) == c and lane(result, 3) == d by bits

  u64(a) | (u64(b) << 16) | (u64(c) << 32) | (u64(d) << 48)
}

pub inline fn get(word: u64, i: Int) -> Amount {
  require 0 <= i < lanes
  claim if is_clear(word) { result == lane(word, i) } by bits

  Int((word >> (16 * i)) & max_amount)
}

// Subtracts every lane at once. A lane keeps its guard if it had enough.
pub inline fn surviving_guards(have: u64, need: u64) -> u64 {
  claim if is_clear(have) and is_clear(need) {
    every i in 0..4 {
      lane(result, i) == if lane(have, i) >= lane(need, i) { 0x8000 } else { 0 }
    }
  } by bits

  ((have | guards) -% need) & guards
}

pub inline fn smaller(a: u64, b: u64) -> u64 {
  claim if is_clear(a) and is_clear(b) {
    is_clear(result) and every i in 0..4 { lane(result, i) == min(lane(a, i), lane(b, i)) }
  } by bits

  from_b = amount_bits(surviving_guards(a, b))
  (b & from_b) | (a & ~from_b)
}

pub inline fn saturating_sum(a: u64, b: u64) -> u64 {
  claim is_clear(result) by bits
  claim if is_clear(a) and is_clear(b) {
    every i in 0..4 { lane(result, i) == min(lane(a, i) + lane(b, i), max_amount) }
  } by bits

  sum = a +% b
  (sum | amount_bits(sum & guards)) & ~guards
}

// A product needs 30 bits, so the even and the odd lanes are multiplied apart.
pub inline fn saturating_product(word: u64, factor: Amount) -> u64 {
  claim is_clear(result)
  claim if is_clear(word) {
    every i in 0..4 { lane(result, i) == min(lane(word, i) * factor, max_amount) }
  }

  even = scale_halves(word & even_lanes, factor)
  odd = scale_halves((word >> 16) & even_lanes, factor)
  even | (odd <<% 16)
}

pub inline fn each_short_lane(have: u64, need: u64, visit: fn(Int)) {
  var short = surviving_guards(have, need) ^ guards
  while short != 0 {
    invariant short & ~(surviving_guards(have, need) ^ guards) == 0

    visit(short.trailing_zeros() / 16)
    short &= short - 1
  }
}

// Returns none if a lane is short and has no income. Only the lanes that are short need a division.
pub inline fn ticks_to_afford(stock: u64, cost: u64, income: u64) -> Amount? {
  claim if is_clear(stock) and is_clear(cost) and is_clear(income) {
    every wait in 0..(result else max_amount + 1) {
      any i in 0..4 { lane(stock, i) + lane(income, i) * wait < lane(cost, i) }
    }
  }

  var ticks: Amount = 0, is_stuck = false
  each_short_lane(stock, cost, i => {
    invariant if is_clear(stock) and is_clear(cost) and is_clear(income) {
      (ticks == 0 or any j in 0..4 {
        lane(stock, j) + lane(income, j) * (ticks - 1) < lane(cost, j)
      })
        and (not is_stuck
          or any j in 0..4 { lane(income, j) == 0 and lane(stock, j) < lane(cost, j) })
    }

    rate = u32(get(income, i))
    if rate == 0 {
      is_stuck = true
    } else {
      ticks = max(ticks, Int(u32(get(cost, i) - get(stock, i)).ceil_div(rate)))
    }
  })

  if is_stuck { none } else { ticks }
}

pub inline fn total(word: u64) -> Int {
  claim if is_clear(word) {
    result == lane(word, 0) + lane(word, 1) + lane(word, 2) + lane(word, 3)
  } by bits

  pairs = (word & even_lanes) + ((word >> 16) & even_lanes)
  Int((pairs & 0xffff_ffff) + (pairs >> 32))
}

// Turns each guard that's set into the 15 bits below it.
inline fn amount_bits(set_guards: u64) -> u64 { set_guards -% (set_guards >> 15) }

spec fn low_half(halves: u64) -> Int { Int(halves & 0xffff_ffff) }
spec fn high_half(halves: u64) -> Int { Int(halves >> 32) }

// Multiplies the amount in each half of a word, and cuts the product down to max_amount.
inline fn scale_halves(halves: u64, factor: Amount) -> u64 {
  proved require low_half(halves) <= max_amount and high_half(halves) <= max_amount
  claim result & even_lanes == result
  claim low_half(result) == min(low_half(halves) * factor, max_amount)
  claim high_half(result) == min(high_half(halves) * factor, max_amount)

  saturate_halves(halves *% u64(factor))
}

inline fn saturate_halves(halves: u64) -> u64 {
  proved require low_half(halves) < 1 << 30 and high_half(halves) < 1 << 30
  claim result & even_lanes == result by bits
  claim low_half(result) == min(low_half(halves), max_amount) by bits
  claim high_half(result) == min(high_half(halves), max_amount) by bits

  too_large = (halves +% 0x7fff_8000_7fff_8000) & 0x8000_0000_8000_0000
  (halves | (too_large -% (too_large >> 31))) & even_lanes
}
