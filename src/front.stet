// The states that no other beats, among those that have bought the same things.
//
// One state beats another if it's no later, each of its jobs finishes no later, and by the other's
// time it has as much of every stock. It can then copy whatever the other goes on to do.
//
// States are offered in order of time, and the members' stocks are brought forward to match, so
// that a comparison is one subtraction for each word.
import ./design { Tick }
import ./layout { Layout }
import ./rules { Rules }
import ./stocks { Stocks }
import ./village { Village }
import ./word { guards }

const block_size = 8

// The same word of eight members' rows, side by side for a vector unit.
type Column = [u64; block_size]

// A member's income and storage, which hold until its next job finishes.
type Member { now: Tick, income: Stocks, storage: Stocks, next_event: Int }

pub type Front {
  row_size: Size,
  columns: List<Column>,  // Each block of members has `row_size` of them.
  members: List<Member>,
  row: List<u64>,  // This and the village are scratch space.
  village: Village,
}

pub fn Front.new(rules: Rules, layout: Layout) -> Front {
  Front {
    row_size: layout.row_size,
    columns: [],
    members: [],
    row: List.filled(layout.row_size, 0),
    village: Village.at_start(rules),
  }
}

pub fn Front.add(edit self, row: [u64], village: Village) {
  index = @members.size
  if index % block_size == 0 { @columns.grow_by(@row_size, [0; block_size]) }
  for w, lanes in row {
    @columns[index / block_size * @row_size + w][index % block_size] = lanes
  }

  @members.push(member_of(village))
}

// The row has to be for the time that the front has been brought to.
pub fn Front.beats(self, row: [u64]) -> Bool { any_covers(@columns, @members.size, row) }

pub fn Front.advance_to(edit self, rules: Rules, layout: Layout, now: Tick) {
  for index in 0..@members.size {
    first = index / block_size * @row_size
    slot = index % block_size
    edit member = @members[index]
    var stock = Stocks.from_words(@columns[first][slot], @columns[first + 1][slot])
    if now < member.next_event {
      stock = stock.filled(member.income, now - member.now, member.storage)
      member.now = now
    } else {
      for w in 0..@row_size { @row[w] = @columns[first + w][slot] }
      layout.load(rules, @row, member.now, edit @village)
      @village.advance_to(rules, now)
      stock = @village.stock
      member = member_of(@village)
    }

    @columns[first][slot] = stock.low
    @columns[first + 1][slot] = stock.high
  }
}

inline fn member_of(village: Village) -> Member {
  Member {
    now: village.now,
    income: village.income,
    storage: village.storage,
    next_event: village.next_event(),
  }
}

// It starts with the newest members, which are the likeliest to beat a row.
simd fn any_covers(columns: [Column], members: Size, row: [u64]) -> Bool {
  for block in reverse 0..members.ceil_div(block_size) {
    var surviving = [guards; block_size]
    for w, column in columns[block * row.size..(block + 1) * row.size] {
      for k in 0..block_size { surviving[k] &= word.surviving_guards(column[k], row[w]) }
    }

    var covering: u32 = 0
    for k in 0..block_size {
      covering |= if surviving[k] == guards { u32(1) << k } else { 0 }
    }

    // The last block may have empty slots.
    if covering != 0 and block * block_size + covering.trailing_zeros() < members { return true }
  }

  false
}
