// How many there are of each kind of building and worker. A word has eight lanes of 8 bits, and the
// top bit of each is a guard, as in word.stet.

pub const max_kinds = 32
pub const max_count = 0x7f

const words = 4
const guards: u64 = 0x8080_8080_8080_8080

pub type KindId = Int where 0 <= it < max_kinds
pub type Count = Int where 0 <= it <= max_count

pub type Counts { words: [u64; words] }
  claim every w in 0..4 { @words[w] & guards == 0 }

pub spec fn count(counts: Counts, kind: Int) -> Int { lane(counts.words[kind / 8], kind % 8) }

spec fn lane(word: u64, i: Int) -> Int { Int((word >> (8 * i)) & 0xff) }

pub inline fn Counts.zero() -> Counts {
  claim every kind in 0..32 { count(result, kind) == 0 }

  Counts { words: [0; words] }
}

pub inline fn Counts.get(self, kind: KindId) -> Count {
  claim result == count(self, kind)

  get_lane(@words[kind / 8], kind % 8)
}

// Panics if the count would leave its range, rather than touch a neighbor.
pub inline fn Counts.add(edit self, kind: KindId, change: Int) {
  claim every other in 0..32 {
    count(self, other) == count(old self, other) + if other == kind { change } else { 0 }
  }

  @words[kind / 8] = with_lane(@words[kind / 8], kind % 8, @get(kind) + change)
}

// These two panic too, if any count would leave its range.
pub inline fn Counts.plus(self, other: Counts) -> Counts {
  claim every kind in 0..32 {
    count(result, kind) == count(self, kind) + count(other, kind)
  }

  Counts.from_words([
    word_sum(@words[0], other.words[0]),
    word_sum(@words[1], other.words[1]),
    word_sum(@words[2], other.words[2]),
    word_sum(@words[3], other.words[3]),
  ])
}

pub inline fn Counts.minus(self, other: Counts) -> Counts {
  claim every kind in 0..32 {
    count(result, kind) == count(self, kind) - count(other, kind)
  }

  Counts.from_words([
    word_difference(@words[0], other.words[0]),
    word_difference(@words[1], other.words[1]),
    word_difference(@words[2], other.words[2]),
    word_difference(@words[3], other.words[3]),
  ])
}

inline fn Counts.from_words(packed: [u64; words]) -> Counts {
  require (packed[0] | packed[1] | packed[2] | packed[3]) & guards == 0
  claim result.words == packed

  Counts { words: packed }
}

inline fn word_sum(a: u64, b: u64) -> u64 {
  claim if (a | b) & guards == 0 {
    every i in 0..8 { lane(result, i) == lane(a, i) + lane(b, i) }
  } by bits

  a +% b
}

// A lane that's short sets its guard.
inline fn word_difference(a: u64, b: u64) -> u64 {
  claim if (a | b | result) & guards == 0 {
    every i in 0..8 { lane(result, i) == lane(a, i) - lane(b, i) }
  } by bits

  a -% b
}

pub inline fn Counts.covers(self, need: Counts) -> Bool {
  claim result == every kind in 0..32 { count(self, kind) >= count(need, kind) }

  word_covers(@words[0], need.words[0])
    & word_covers(@words[1], need.words[1])
    & word_covers(@words[2], need.words[2])
    & word_covers(@words[3], need.words[3])
}

inline fn word_covers(have: u64, need: u64) -> Bool {
  claim if (have | need) & guards == 0 {
    result == every i in 0..8 { lane(have, i) >= lane(need, i) }
  } by bits

  ((have | guards) -% need) & guards == guards
}

inline fn get_lane(word: u64, i: Int) -> Count {
  require 0 <= i < 8
  claim if word & guards == 0 { result == lane(word, i) } by bits

  Int((word >> (8 * i)) & max_count)
}

inline fn with_lane(word: u64, i: Int, value: Count) -> u64 {
  require 0 <= i < 8
  claim if word & guards == 0 { result & guards == 0 } by bits
  claim every j in 0..8 {
    lane(result, j) == if j == i { value } else { lane(word, j) }
  } by bits

  (word & ~(u64(0xff) << (8 * i))) | (u64(value) << (8 * i))
}
