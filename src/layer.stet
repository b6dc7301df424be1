// The states after some number of purchases, in groups by what they bought.
//
// A layer is split into parts. Each only reads the layer before it, so all cores can work on a
// layer without locks, and the answer is the same on every run.
import ./agenda { Urgency }
import ./budget { Budget, OutOfMemory }
import ./counts { Counts, KindId }
import ./course { Course }
import ./design { Tick }
import ./front { Front }
import ./outlook { Dues }
import ./states { Group, Label, Link, States, group_bytes, label_bytes, link_bytes }
import ./stint { Status, Stint }
import ./tally { Tally }
import ./village { Totals, Village }

// A part has at least about this many purchases to try, so that it's worth another core's while.
const usual_part_work = 1000
const max_parts = 64

// What each of these takes in memory. A target's includes its entry in the map, and a rank counts
// twice, since sorting takes a copy.
const rank_bytes = 2 * 4
const move_bytes = 20
const target_bytes = 80

// The effort of finding a move, and of trying it from a state, with more for each running job.
const move_effort = 200
const try_effort = 150
const job_effort = 5

// A state that meets the goal at `finish`, with no more purchases. Under easier rules, it may also
// be one that they can't follow any further.
pub data Arrival { finish: Tick, link: Link }

type Part {
  states: States = States.new(),
  arrival: Arrival? = none,
  tally: Tally = Tally {},
  next_target: Size = 0,  // It has yet to make the groups for those from here to `end_target`.
  end_target: Size = 0,
  open_group: Group? = none,  // the next target's, while its states are being compared
  byte_limit: Int? = none,    // This is none while it has nothing to do, or waits for more memory.
  most_scratch_bytes: Int = 0,
  stint: Stint = Stint.endless(),
  // The rest is scratch space.
  front: Front = Front.new(),
  entered: List<Label> = [],
  dues: Dues = Dues.new(),
  village: Village = Village.blank(),
}

// A purchase that leads from a group in the layer before to a target. `next` is its next such move.
type Move { part: u8, kind: u8, earliest: u16, latest: u16, group: u32, next: u32? }

// A group that's about to be made, and how many purchases that will try.
type Target { first_move: u32, work: Size }

// How far a layer has got with being made.
type Progress {
  next_part: Size = 0,  // It has yet to find the moves from this group of this part on.
  next_group: Size = 0,
  unfilled: Size = 0,  // how many parts were, when memory was last dealt
  stalls: Int = 0,     // how many deals in a row have filled none
}

// A sweep uses two by turns, and they keep their memory.
pub type Layer {
  parts: List<Part> = [],
  moves: List<Move> = [],
  targets: List<Target> = [],
  target_of: Map<Counts, Size> = Map(),
  progress: Progress = Progress {},
}

pub fn Layer.new() -> Layer { Layer {} }

pub fn Layer.at_start(course: Course) -> Layer {
  var part = Part { village: course.start }
  totals = Totals.after_listed(course.rules)
  urgency = course.agenda.urgency(totals.begun)
  course.outlook.work_out(totals.begun, edit part.dues)
  part.consider(course, urgency, Link { parent: 0, kind: 0 })
  part.open_group = Group { totals, urgency, start: 0, end: 0 }
  _ = part.close_group(course)
  Layer { parts: [part] }
}

// No part has a state left, or one that met the goal.
pub spec fn Layer.is_spent(self) -> Bool {
  every part in @parts { part.states.size() == 0 and part.arrival is none }
}

pub fn Layer.size(self) -> Size { @parts.sum(part => part.states.size()) }

pub fn Layer.add_tally_to(self, edit tally: Tally) {
  for part in @parts { tally.add(part.tally) }
}

pub fn Layer.first_arrival(self) -> Arrival? {
  var first: Arrival? = none
  for part in @parts {
    if part.arrival is some(arrival) and arrival.finish < (first?.finish else arrival.finish + 1) {
      first = arrival
    }
  }

  first
}

// The memory that it takes to drop all but `width` states, and to number the rest.
pub fn Layer.bytes_to_finish(self, width: Size) -> Int {
  if @size() > width { @size() * rank_bytes + width * link_bytes } else { @size() * link_bytes }
}

// Keeps the states of the highest rank. Of those that tie for last place, the first stay.
pub fn Layer.drop_worst(edit self, width: Size) {
  var ranks = List<u32>()
  for part in @parts {
    for label in part.states.labels { ranks.push(label.rank) }
  }

  ranks.sort_by_int(rank => -Int(rank))
  cutoff = ranks[width - 1]
  var room = width - ranks.partition_point(rank => rank > cutoff)
  for edit part in @parts {
    part.states.retain(rank => {
      if rank == cutoff { room -= 1 }
      rank > cutoff or (rank == cutoff and room >= 0)
    })
  }
}

// Returns each state's link, which is all that's kept of a layer once the next one is made.
pub fn Layer.number_states(edit self) -> List<Link> {
  var links = List<Link>()
  links.reserve(@size())
  for edit part in @parts { part.states.number(edit links) }

  links
}

pub fn Layer.start_over(edit self) {
  @moves.clear()
  @targets.clear()
  @target_of.clear()
  @progress = Progress {}
}

// Once it has started over, this makes it the layer after another. If it takes more than the
// budget, it fails, and has to start over.
pub fn Layer.follow(
  edit self,
  course: Course,
  before: Layer,
  edit budget: Budget,
  edit stint: Stint,
  part_work: Size = usual_part_work,
) -> Status {
  // No part is left with groups that it had no memory or no time for.
  claim if succeeds and result is :done {
    every part in @parts { part.is_filled() }
  }

  if @progress.next_part < before.parts.size {
    if @find_moves(course, before, edit budget, edit stint) is :paused { return :paused }
    @deal_targets(part_work)
  }

  while not @parts.all(part => part.is_filled()) {
    if stint.is_over() { return :paused }
    if @parts.all(part => part.byte_limit is none) { @deal_memory(budget) }

    share = stint.share(@parts.count(part => part.byte_limit is not none))
    stored = @parts.sum(part => part.bytes())
    @parts.parallel_each((_, edit part) => part.fill(course, before, @targets, @moves, share))
    stint.spend(@parts.sum(part => share.left - part.stint.left))
    budget.spend(@parts.sum(part => part.bytes()) - stored)
  }

  :done
}

// Each part gets an equal share. Those that need more go on with what the others have left.
fn Layer.deal_memory(edit self, budget: Budget) {
  unfilled = @parts.count(part => not part.is_filled())
  has_stalled = replace(edit @progress.unfilled, unfilled) == unfilled
  @progress.stalls = if has_stalled { @progress.stalls + 1 } else { 0 }
  if @progress.stalls > 1 { fail OutOfMemory {} }

  // One at a time they may still fit, since a part asks for more than it turns out to need.
  share = if has_stalled { budget } else { budget.share(unfilled) }
  for edit part in @parts {
    if part.is_filled() { continue }
    part.byte_limit = part.bytes() + share.bytes
    if has_stalled { break }
  }
}

// Gives each part a run of the targets, with about as much work as the others.
fn Layer.deal_targets(edit self, part_work: Size) {
  work = @targets.sum(target => target.work)
  part_count = (work / part_work).clamp(1, max_parts)
  while @parts.size < part_count { @parts.push(Part {}) }
  @parts.truncate(part_count)

  var end: Size = 0, done = 0
  for i, edit part in @parts {
    start = end
    while done * part_count < (i + 1) * work {
      done += @targets[end].work
      end += 1
    }

    part.start_over(start, end)
  }
}

fn Layer.find_moves(
  edit self,
  course: Course,
  before: Layer,
  edit budget: Budget,
  edit stint: Stint,
) -> Status {
  for p in @progress.next_part..before.parts.size {
    parents = before.parts[p].states
    for g in replace(edit @progress.next_group, 0)..parents.groups.size {
      if stint.is_over() {
        @progress.next_group = g
        return :paused
      }

      (group, first_move) = (parents.groups[g], @moves.size)
      now = parents.snapshots.get(group.start).now
      course.agenda.each_choice(group.totals.begun, group.urgency, now, (kind, window) => {
        price = course.rules.blueprints[kind].price
        if not group.totals.begun.covers(price.finished) { return }
        if not group.totals.begun.covers(price.idle) { return }
        begun = group.totals.begun.plus(course.rules.blueprints[kind].one)
        index = @target_of.get_or_insert(begun, @targets.size)
        next = @targets.get(index)?.first_move
        if next is none { @targets.push(Target { first_move: 0, work: 0 }) }
        @targets[index].first_move = u32(@moves.size)
        @targets[index].work += group.end - group.start
        @moves.push(Move {
          part: u8(p),
          kind: u8(kind),
          earliest: u16(window.earliest),
          latest: u16(window.latest),
          group: u32(g),
          next,
        })
      })

      stint.spend(move_effort * (1 + @moves.size - first_move))
      if @bytes_for_moves() > budget.bytes { fail OutOfMemory {} }
    }

    @progress.next_part += 1
  }

  budget.spend(@bytes_for_moves())
  :done
}

inline fn Layer.bytes_for_moves(self) -> Int {
  @moves.size * move_bytes + @targets.size * target_bytes
}

fn Part.start_over(edit self, next_target: Size, end_target: Size) {
  @states.clear()
  (@arrival, @tally, @most_scratch_bytes) = (none, Tally {}, 0)
  (@open_group, @byte_limit) = (none, none)
  (@next_target, @end_target) = (next_target, end_target)
}

inline fn Part.is_filled(self) -> Bool { @next_target == @end_target }

inline fn Part.bytes(self) -> Int { @states.bytes() + @most_scratch_bytes }

inline fn Part.scratch_bytes(self) -> Int { @front.bytes() + @entered.size * label_bytes }

inline fn Part.clear_scratch(edit self) {
  @most_scratch_bytes = max(@most_scratch_bytes, @scratch_bytes())
  @front.clear()
  @entered.clear()
}

// Makes as many of its groups as its byte limit and the stint allow. It can go on later.
simd fn Part.fill(
  edit self,
  course: Course,
  before: Layer,
  targets: [Target],
  moves: [Move],
  stint: Stint,
) {
  @stint = stint
  byte_limit = @byte_limit else return
  while not @is_filled() {
    if @stint.is_over() { return }
    effort_left = @stint.left
    if @open_group is none {
      // Closing a group can take as much again as entering its states did, and only the entering is
      // sure to fit in the scratch space that's there already.
      left = byte_limit - @bytes() - group_bytes
      scratch_limit = min(left, (left + @most_scratch_bytes) / 2)
      tally = @tally
      if not @try_moves(course, before, moves, targets[@next_target].first_move, scratch_limit) {
        @clear_scratch()
        @tally = tally
        break
      }
    }

    status = @close_group(course)
    @tally.effort += effort_left - @stint.left
    if status is :paused { return }
    @next_target += 1
  }

  @byte_limit = none
}

// Tries each move from each of its group's states, and opens a group for any results. Returns
// false, with none opened, if they take too much scratch space.
inline fn Part.try_moves(
  edit self,
  course: Course,
  before: Layer,
  moves: [Move],
  first_move: u32,
  scratch_limit: Int,
) -> Bool {
  first = moves[first_move]
  totals =
    before.parts[first.part].states.groups[first.group].totals.with_one(course.rules, first.kind)
  var urgency: Urgency? = none, next: u32? = first_move
  while next is some(index) {
    move = moves[index]
    next = move.next
    parents = before.parts[move.part].states
    group = parents.groups[move.group]
    for i in group.start..group.end {
      parent = parents.snapshots.get(i)
      if parent.now > move.latest { break }
      @stint.spend(try_effort + job_effort * parent.jobs.size)
      @village.load(course.rules, group.totals, parent)
      if move.earliest > @village.now { @village.advance_to(course.rules, move.earliest) }
      if not @village.buy(course.rules, move.kind, move.latest) { continue }

      // Many targets are never reached, so this waits for the first state.
      if urgency is none {
        urgency = course.agenda.urgency(totals.begun)
        course.outlook.work_out(totals.begun, edit @dues)
      }

      link = Link { parent: u32(parents.first_number + i), kind: move.kind }
      if course.may_have_overflowed(@village, move.kind) {
        @arrival = Arrival { finish: course.agenda.deadline, link }
      }

      @consider(course, urgency else panic("it was just worked out"), link)
      if @scratch_bytes() > scratch_limit { return false }
    }
  }

  if urgency is some(known) {
    @open_group = Group { totals, urgency: known, start: @states.size(), end: @states.size() }
  }

  true
}

// Enters the scratch village in the front, unless it's too slow.
inline fn Part.consider(edit self, course: Course, urgency: Urgency, link: Link) {
  @tally.examined += 1
  margin = course.outlook.margin(edit @dues, @village)
  if margin < 0.0 {
    @tally.too_slow += 1
    return
  }

  @entered.push(Label { link, rank: rank(@village, margin, course.agenda.deadline) })
  @front.enter(course.rules, @village, urgency.latest)
}

// It favors a wide margin and plenty of time left. The margin has blind spots, such as a lack of
// housing, so some jitter keeps a narrow sweep from filling up with states that share one.
inline fn rank(village: Village, margin: F32, deadline: Tick) -> u32 {
  jitter = ((village.stock.low +% village.stock.high) *% 0x9e37_79b9_7f4a_7c15) >> 59
  score = (min(margin, 1.0) + 0.1) * F32(deadline - village.now) * F32(256 + jitter)
  u32(score.to_int_clamped(0, 1 << 24))
}

// Fills any open group with the states that were entered and aren't beaten.
inline fn Part.close_group(edit self, course: Course) -> Status {
  group = @open_group else return :done
  status = @front.each_unbeaten(
    course.rules,
    group.totals,
    edit @village,
    edit @stint,
    (entry, snapshot) => @states.push(snapshot, @entered[entry]),
  )

  if status is :paused { return :paused }
  @tally.beaten += @entered.size - (@states.size() - group.start)
  @clear_scratch()
  @states.add_group(group)
  if group.urgency.has_bought_enough { @look_for_arrival(course, group.totals, group.start) }
  @open_group = none
  :done
}

// Tries the states from `start` on, which all have these totals.
inline fn Part.look_for_arrival(edit self, course: Course, totals: Totals, start: Size) {
  for i in start..@states.size() {
    @village.load(course.rules, totals, @states.snapshots.get(i))
    latest = if @arrival is some(earlier) { earlier.finish - 1 } else { course.agenda.deadline }
    if @village.wait_for(course.rules, course.rules.goal, latest) {
      @arrival = Arrival { finish: @village.now, link: @states.labels[i].link }
    }
  }
}
