// Finds the villages that no other beats, among those that have bought the same things.
//
// One village beats another if it's no later, each of its jobs finishes no later, and by the
// other's time it has as much of every stock. It can then copy whatever the other goes on to do.
import masks
import ./counts { max_kinds }
import ./design { Tick, max_resources }
import ./rules { Rules }
import ./stocks { Stocks }
import ./village { Job, Snapshot, Totals, Village }
import ./word

// Lanes in which a village has at least as much as any that it beats, so that one comparison of
// vectors rules out nearly every pair. There's one for each resource, and the rest are timers.
type Summary = [i16; 32]

const timers = 32 - max_resources

// The lower key comes first, so that no village comes before one that beats it.
type Place { key: Int, entry: Size }

type Entry { summary: Summary, snapshot: Snapshot }

// It's used for one group after another, and keeps its memory.
pub type Front {
  entries: List<Entry> = [],
  jobs: List<Job> = [],
  places: List<Place> = [],
  members: List<Entry> = [],
}

pub fn Front.new() -> Front { Front {} }

pub fn Front.clear(edit self) {
  @entries.clear()
  @jobs.clear()
  @places.clear()
  @members.clear()
}

// The horizon has to be the same for a whole group, and no earlier than any of its villages.
pub inline fn Front.enter(edit self, rules: Rules, village: Village, horizon: Tick) {
  var supply = village.stock.filled(village.income, horizon - village.now, Stocks.full())
  var summary = [i16(-village.now); 32], seen = [u8(0); max_kinds]
  var strength = word.total(village.stock.low) + word.total(village.stock.high)
  for job in village.jobs {
    if job.finish < horizon {
      supply = supply.filled(rules.blueprints[job.kind].yields, horizon - job.finish, Stocks.full())
    }

    // A timer counts down to a kind's last job, or its last but one, and so on. Where two jobs
    // share a timer, the later counts.
    edit timer = summary[max_resources + (6 * Int(job.kind) + seen[job.kind]) % timers]
    timer = min(timer, -i16(job.finish))
    seen[job.kind] += 1
    strength -= job.finish - village.now
  }

  // Housing is left out, since it follows from the jobs.
  for r in 0..max_resources { summary[r] = i16(supply.get(r)) }
  @places.push(Place { key: (village.now << 32) - strength, entry: @entries.size })
  @entries.push(Entry { summary, snapshot: village.save(edit @jobs) })
}

// Calls `keep` for each village that isn't beaten, in order of time, with its position among those
// entered and its jobs. Of equals, the first stays. `village` is scratch space.
pub inline fn Front.each_unbeaten(
  edit self,
  rules: Rules,
  totals: Totals,
  edit village: Village,
  keep: fn(Size, Snapshot, [Job]),
) {
  @places.sort_by(place => place.key)
  for place in @places {
    entry = @entries[place.entry]
    if @is_beaten(rules, totals, entry, edit village) { continue }
    @members.push(entry)
    keep(place.entry, entry.snapshot, entry.snapshot.jobs(@jobs))
  }
}

// It starts with the newest members, which are the likeliest to beat an entry.
inline fn Front.is_beaten(
  self,
  rules: Rules,
  totals: Totals,
  entry: Entry,
  edit village: Village,
) -> Bool {
  (summary, b) = (entry.summary, entry.snapshot)
  for member in reverse @members {
    if masks.bitmask_x32(k => member.summary[k] < summary[k]) != 0 { continue }

    a = member.snapshot
    if not finish_no_later(a.jobs(@jobs), b.jobs(@jobs), b.now) { continue }
    if a.stock.covers(b.stock) { return true }
    village.load(rules, totals, a, @jobs)
    village.advance_to(rules, b.now)
    if village.stock.covers(b.stock) { return true }
  }

  false
}

// Whether each job in `a` that's unfinished at `now` has its own match in `b`, of the same kind and
// no earlier. Both have the last to finish first.
inline fn finish_no_later(a: [Job], b: [Job], now: Tick) -> Bool {
  var unmatched = [u8(0); max_kinds], next = 0
  for job in a {
    if job.finish <= now { break }
    while next < b.size and b[next].finish >= job.finish {
      unmatched[b[next].kind] += 1
      next += 1
    }

    if unmatched[job.kind] == 0 { return false }
    unmatched[job.kind] -= 1
  }

  true
}
