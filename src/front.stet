// Finds the villages that no other beats, among those that have bought the same things.
//
// One village beats another if it's no later, each of its jobs finishes no later, and by the
// other's time it has as much of every stock. It can then copy whatever the other goes on to do.
import masks
import ./counts { max_kinds }
import ./design { Tick, last_tick, max_resources }
import ./rules { Rules }
import ./snapshots { Snapshots }
import ./stint { Status, Stint }
import ./stocks { Lane, Stocks }
import ./village { Job, Snapshot, Totals, Village, is_in_order }
import ./word

// Lanes in which a village has at least as much as any that it beats, so that one comparison of
// vectors rules out nearly every pair. There's one for each resource, and the rest are timers.
type Summary = [i16; 32]

const timers = 32 - max_resources

// Each kind's timers begin this far after the last kind's, so that neighbors in a design can run
// several jobs each before they share one. It has no factor in common with `timers`, so that the
// kinds begin at every timer before two begin at the same. It only affects speed.
const timer_stride = 6

// A village's strength, which is its stocks less its jobs' time left, is within 2^34 of zero. So no
// difference in strength outweighs a tick.
const tick_weight = 1 << 40

// The lower key comes first: the earlier village, and then the stronger. So no village comes before
// one that beats it.
type Place { key: Int, entry: Size }

// An entry that has been kept.
type Member { summary: Summary, entry: Size }

// A place counts twice, since sorting takes a copy.
const summary_bytes = 64
const member_bytes = 72
const place_bytes = 2 * 16

// Comparing two summaries is a unit of effort. A closer look takes this, and more for each job.
const look_effort = 20
const job_effort = 4

// It's used for one group after another, and keeps its memory.
pub type Front {
  entries: Snapshots = Snapshots.new(),
  summaries: List<Summary> = [],  // for each entry
  places: List<Place> = [],
  members: List<Member> = [],
  next_place: Size = 0,  // the first that hasn't been compared with the members
}

pub fn Front.new() -> Front { Front {} }

pub fn Front.clear(edit self) {
  @entries.clear()
  @summaries.clear()
  @places.clear()
  @members.clear()
  @next_place = 0
}

pub inline fn Front.bytes(self) -> Int {
  @entries.bytes()
    + @summaries.size * summary_bytes
    + @members.size * member_bytes
    + @places.size * place_bytes
}

// The horizon has to be the same for a whole group, and no earlier than any of its villages.
pub inline fn Front.enter(edit self, rules: Rules, village: Village, horizon: Tick) {
  var supply = village.stock.filled(village.income, horizon - village.now, Stocks.full())
  var summary = [i16(-village.now); 32], seen = [u8(0); max_kinds]
  var strength = word.total(village.stock.low) + word.total(village.stock.high)
  for job in village.jobs {
    yields = rules.blueprints[job.kind].yields
    if job.finish < horizon and yields != Stocks.empty() {
      supply = supply.filled(yields, horizon - job.finish, Stocks.full())
    }

    // A timer counts down to a kind's last job, or its last but one, and so on. Where two jobs
    // share a timer, the later counts. A listed step's job may outlast the last tick.
    edit timer = summary[max_resources + (timer_stride * Int(job.kind) + seen[job.kind]) % timers]
    timer = min(timer, -i16(min(job.finish, last_tick)))
    seen[job.kind] += 1
    strength -= job.finish - village.now
  }

  // Housing is left out, since it follows from the jobs.
  for r in 0..max_resources { summary[r] = i16(supply.get(r)) }
  if not rules.deep.is_empty() {
    for r in rules.deep { summary[r] = rough(deep_supply(rules, village, r, horizon)) }
    strength += village.surplus.total()
  }

  @places.push(Place { key: village.now * tick_weight - strength, entry: @entries.size() })
  @entries.push(village.snapshot(rules))
  @summaries.push(summary)
}

// What a village would have by the horizon. In a deep lane that's often more than fits, which would
// make all of the summaries alike.
fn deep_supply(rules: Rules, village: Village, r: Lane, horizon: Tick) -> Int {
  from_jobs = village.jobs.sum(job => {
    rules.blueprints[job.kind].yields.get(r) * max(horizon - job.finish, 0)
  })

  from_income = village.income.get(r) * (horizon - village.now)
  village.stock.get(r) + village.surplus.get(r) + from_income + from_jobs
}

// An amount's exponent and its first ten bits, so that a larger amount never gets a smaller number.
fn rough(amount: Int) -> i16 { i16((F32(amount + 1).bits() - F32(1).bits()) >> 13) }

// Calls `keep` for each village that isn't beaten, in order of time, with its position among those
// entered. Of equals, the first stays. `village` is scratch space.
pub inline fn Front.each_unbeaten(
  edit self,
  rules: Rules,
  totals: Totals,
  edit village: Village,
  edit stint: Stint,
  keep: fn(Size, Snapshot),
) -> Status {
  if @next_place == 0 { @places.sort_by(place => place.key) }
  for i in @next_place..@places.size {
    if stint.is_over() {
      @next_place = i
      return :paused
    }

    place = @places[i]
    (summary, snapshot) = (@summaries[place.entry], @entries.get(place.entry))
    if @is_beaten(rules, totals, summary, snapshot, edit village, edit stint) { continue }

    @members.push(Member { summary, entry: place.entry })
    keep(place.entry, snapshot)
  }

  :done
}

// Most designs have no deep lane, and get a loop of their own, which is quicker.
inline fn Front.is_beaten(
  self,
  rules: Rules,
  totals: Totals,
  summary: Summary,
  b: Snapshot,
  edit village: Village,
  edit stint: Stint,
) -> Bool {
  if b.surplus is some(held) {
    return @any_rival(summary, b, edit stint, a => {
      village.load(rules, totals, a)
      village.advance_to(rules, b.now)
      village.stock.covers(b.stock) and village.surplus.covers(held)
    })
  }

  @any_rival(summary, b, edit stint, a => {
    if a.stock.covers(b.stock) { return true }
    village.load(rules, totals, a)
    village.advance_to(rules, b.now)
    village.stock.covers(b.stock)
  })
}

// Asks about each member whose summary and jobs are no worse than an entry's. It starts with the
// newest, which are the likeliest to beat it.
inline fn Front.any_rival(
  self,
  summary: Summary,
  b: Snapshot,
  edit stint: Stint,
  has_as_much: fn(Snapshot) -> Bool,
) -> Bool {
  for i, member in reverse @members {
    if masks.bitmask_x32(k => member.summary[k] < summary[k]) != 0 { continue }

    a = @entries.get(member.entry)
    stint.spend(look_effort + job_effort * a.jobs.size)
    if finish_no_later(a.jobs, b.jobs, b.now) and has_as_much(a) {
      stint.spend(@members.size - i)
      return true
    }
  }

  stint.spend(@members.size)
  false
}

// Whether each job in `a` that's unfinished at `now` has its own match in `b`, of the same kind and
// no earlier. Both have the last to finish first.
inline fn finish_no_later(a: [Job], b: [Job], now: Tick) -> Bool {
  claim if result and is_in_order(a) {
    every kind in 0..max_kinds {
      every tick in now..=last_tick { still_running(a, kind, tick) <= still_running(b, kind, tick) }
    }
  }

  var unmatched = [u8(0); max_kinds], next = 0
  for done, job in a {
    invariant 0 <= next <= b.size and every kind in 0..max_kinds {
      unmatched[kind] == of_kind(b[..next], kind) - of_kind(a[..done], kind)
    }

    invariant if is_in_order(a) {
      every i in 0..next { done > 0 and b[i].finish >= a[done - 1].finish }
        and every kind in 0..max_kinds {
          every tick in now..=last_tick {
            still_running(a[..done], kind, tick) <= still_running(b, kind, tick)
          }
        }
    }

    if job.finish <= now { break }
    while next < b.size and b[next].finish >= job.finish {
      invariant 0 <= next <= b.size and every kind in 0..max_kinds {
        unmatched[kind] == of_kind(b[..next], kind) - of_kind(a[..done], kind)
      }

      invariant if is_in_order(a) {
        every i in 0..next { b[i].finish >= job.finish }
      }

      unmatched[b[next].kind] += 1
      next += 1
    }

    if unmatched[job.kind] == 0 { return false }
    unmatched[job.kind] -= 1
    prove every tick in now..Int(job.finish) {
      if is_in_order(a) {
        still_running(a[..done + 1], job.kind, tick) <= still_running(b, job.kind, tick)
      }
    } by {
      prove still_running(a[..done + 1], job.kind, tick) <= of_kind(a[..done + 1], job.kind)
      prove of_kind(b[..next], job.kind) <= still_running(b[..next], job.kind, tick)
    }
  }

  true
}

spec fn of_kind(jobs: [Job], kind: Int) -> Int { jobs.count(job => job.kind == kind) }

spec fn still_running(jobs: [Job], kind: Int, tick: Int) -> Int {
  jobs.count(job => job.kind == kind and job.finish > tick)
}
