// Stores a village as a row of words, in which more is better in every lane.
//
// A layout serves the villages that have bought the same things. They differ only in their stocks
// and in when their jobs finish. So a row has the stocks, and then a timer for each job that could
// be running, which holds the ticks from its finish to the last tick. A kind's latest job has its
// first timer, and a timer with no job holds the ticks from now.
import ./counts { Counts, KindId, max_kinds }
import ./design { Tick, last_tick }
import ./rules { Rules }
import ./stocks { Stocks }
import ./village { Job, Village }
import ./word

const stock_words = 2

pub type Layout {
  pub readonly row_size: Size,
  settled: Village,
  timer_kinds: List<KindId>,
  first_timers: [u16; max_kinds],
}

// `begun` counts what the village started with and all that it has bought, finished or not.
pub fn Layout.new(rules: Rules, begun: Counts) -> Layout {
  var timer_kinds = List<KindId>(), first_timers = [u16(0); max_kinds]
  for kind, blueprint in rules.blueprints {
    var timers = begun.get(kind) - rules.start_counts.get(kind)
    if blueprint.workplace is some(workplace) { timers = min(timers, begun.get(workplace)) }
    first_timers[kind] = u16(timer_kinds.size)
    timer_kinds.grow_by(timers, kind)
  }

  Layout {
    row_size: stock_words + timer_kinds.size.ceil_div(word.lanes),
    settled: Village.settled(rules, begun),
    timer_kinds,
    first_timers,
  }
}

pub inline fn Layout.append_row(self, village: Village, edit rows: List<u64>) {
  rows.push(village.stock.low)
  rows.push(village.stock.high)
  timers_at = rows.size
  for _ in stock_words..@row_size { rows.push(word.repeated(last_tick - village.now)) }

  var next_timers = @first_timers
  for job in village.jobs {
    timer = Int(next_timers[job.kind])
    next_timers[job.kind] += 1
    rows[timers_at + timer / word.lanes] -= word.only(timer % word.lanes, job.finish - village.now)
  }
}

pub fn Layout.load(self, rules: Rules, row: [u64], now: Tick, edit village: Village) {
  village.reset(@settled, now, Stocks.from_words(row[0], row[1]))
  no_jobs = word.repeated(last_tick - now)
  for w, timers in row[stock_words..] {
    word.each_short_lane(timers, no_jobs, i => {
      kind = @timer_kinds[w * word.lanes + i]
      village.reopen(rules, Job { kind, finish: last_tick - word.get(timers, i) })
    })
  }
}
