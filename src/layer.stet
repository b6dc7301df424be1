// The states after some number of purchases, in groups by what they bought.
//
// A layer is split into parts. Each only reads the layer before it, so all cores can work on a
// layer without locks, and the answer is the same on every run. This file deals out the work and
// the memory, and layer_part.stet does the work.
part layer_part

import ./agenda { Urgency }
import ./budget { Budget, OutOfMemory }
import ./counts { Counts, KindId }
import ./course { Course }
import ./design { Tick }
import ./front { Front }
import ./outlook { Dues }
import ./states { Group, Label, Link, States, group_bytes, label_bytes, link_bytes }
import ./stint { Status, Stint }
import ./tally { Tally }
import ./village { Totals, Village }

// A part has at least about this many purchases to try, so that it's worth another core's while.
const usual_part_work = 1000
const max_parts = 64

// What each of these takes in memory. A target's includes its entry in the map, and a rank counts
// twice, since sorting takes a copy.
const rank_bytes = 2 * 4
const move_bytes = 20
const target_bytes = 80

// The effort of finding a move.
const move_effort = 200

// A state that meets the goal at `finish`, with no more purchases. Under easier rules, it may also
// be one that they can't follow any further.
pub data Arrival { finish: Tick, link: Link }

// A purchase that leads from a group in the layer before to a target. `next` is its next such move.
type Move { part: u8, kind: u8, earliest: u16, latest: u16, group: u32, next: u32? }

// A group that's about to be made, and how many purchases that will try.
type Target { first_move: u32, work: Size }

// How far a layer has got with being made.
type Progress {
  next_part: Size = 0,  // It has yet to find the moves from this group of this part on.
  next_group: Size = 0,
  unfilled: Size = 0,  // how many parts were, when memory was last dealt
  stalls: Int = 0,     // how many deals in a row have filled none
}

// A sweep uses two by turns, and they keep their memory.
pub type Layer {
  parts: List<Part> = [],
  moves: List<Move> = [],
  targets: List<Target> = [],
  target_of: Map<Counts, Size> = Map(),
  progress: Progress = Progress {},
}

pub fn Layer.new() -> Layer { Layer {} }

pub fn Layer.at_start(course: Course) -> Layer { Layer { parts: [Part.at_start(course)] } }

// No part has a state left, or one that met the goal.
pub spec fn Layer.is_spent(self) -> Bool {
  every part in @parts { part.states.size() == 0 and part.arrival is none }
}

pub fn Layer.size(self) -> Size { @parts.sum(part => part.states.size()) }

pub fn Layer.add_tally_to(self, edit tally: Tally) {
  for part in @parts { tally.add(part.tally) }
}

pub fn Layer.first_arrival(self) -> Arrival? {
  var first: Arrival? = none
  for part in @parts {
    if part.arrival is some(arrival) and arrival.finish < (first?.finish else arrival.finish + 1) {
      first = arrival
    }
  }

  first
}

// The memory that it takes to drop all but `width` states, and to number the rest.
pub fn Layer.bytes_to_finish(self, width: Size) -> Int {
  if @size() > width { @size() * rank_bytes + width * link_bytes } else { @size() * link_bytes }
}

// Keeps the states of the highest rank. Of those that tie for last place, the first stay.
pub fn Layer.drop_worst(edit self, width: Size) {
  var ranks = List<u32>()
  for part in @parts {
    for label in part.states.labels { ranks.push(label.rank) }
  }

  ranks.sort_by_int(rank => -Int(rank))
  cutoff = ranks[width - 1]
  var room = width - ranks.partition_point(rank => rank > cutoff)
  for edit part in @parts {
    part.states.retain(rank => {
      if rank == cutoff { room -= 1 }
      rank > cutoff or (rank == cutoff and room >= 0)
    })
  }
}

// Returns each state's link, which is all that's kept of a layer once the next one is made.
pub fn Layer.number_states(edit self) -> List<Link> {
  var links = List<Link>()
  links.reserve(@size())
  for edit part in @parts { part.states.number(edit links) }

  links
}

pub fn Layer.start_over(edit self) {
  @moves.clear()
  @targets.clear()
  @target_of.clear()
  @progress = Progress {}
}

// Once it has started over, this makes it the layer after another. If it takes more than the
// budget, it fails, and has to start over.
pub fn Layer.follow(
  edit self,
  course: Course,
  before: Layer,
  edit budget: Budget,
  edit stint: Stint,
  part_work: Size = usual_part_work,
) -> Status {
  // No part is left with groups that it had no memory or no time for.
  claim if succeeds and result is :done {
    every part in @parts { part.is_filled() }
  }

  if @progress.next_part < before.parts.size {
    if @find_moves(course, before, edit budget, edit stint) is :paused { return :paused }
    @deal_targets(part_work)
  }

  while not @parts.all(part => part.is_filled()) {
    if stint.is_over() { return :paused }
    if not @parts.any(part => part.can_go_on()) { @deal_memory(budget) }

    share = stint.share(@parts.count(part => part.can_go_on()))
    stored = @parts.sum(part => part.bytes())
    @parts.parallel_each((_, edit part) => part.fill(course, before, @targets, @moves, share))
    stint.spend(@parts.sum(part => share.left - part.stint.left))
    budget.spend(@parts.sum(part => part.bytes()) - stored)
  }

  :done
}

// Each part gets an equal share. Those that need more go on with what the others have left.
fn Layer.deal_memory(edit self, budget: Budget) {
  unfilled = @parts.count(part => not part.is_filled())
  has_stalled = replace(edit @progress.unfilled, unfilled) == unfilled
  @progress.stalls = if has_stalled { @progress.stalls + 1 } else { 0 }
  if @progress.stalls > 1 { fail OutOfMemory {} }

  // One at a time they may still fit, since a part asks for more than it turns out to need.
  share = if has_stalled { budget } else { budget.share(unfilled) }
  for edit part in @parts {
    if part.is_filled() { continue }
    part.byte_limit = part.bytes() + share.bytes
    if has_stalled { break }
  }
}

// Gives each part a run of the targets, with about as much work as the others.
fn Layer.deal_targets(edit self, part_work: Size) {
  work = @targets.sum(target => target.work)
  part_count = (work / part_work).clamp(1, max_parts)
  while @parts.size < part_count { @parts.push(Part {}) }
  @parts.truncate(part_count)

  var end: Size = 0, done = 0
  for i, edit part in @parts {
    start = end
    while done * part_count < (i + 1) * work {
      done += @targets[end].work
      end += 1
    }

    part.start_over(start, end)
  }
}

fn Layer.find_moves(
  edit self,
  course: Course,
  before: Layer,
  edit budget: Budget,
  edit stint: Stint,
) -> Status {
  for p in @progress.next_part..before.parts.size {
    parents = before.parts[p].states
    for g in replace(edit @progress.next_group, 0)..parents.groups.size {
      if stint.is_over() {
        @progress.next_group = g
        return :paused
      }

      (group, first_move) = (parents.groups[g], @moves.size)
      now = parents.snapshots.get(group.start).now
      course.agenda.each_choice(group.totals.begun, group.urgency, now, (kind, window) => {
        price = course.rules.blueprints[kind].price
        if not group.totals.begun.covers(price.finished) { return }
        if not group.totals.begun.covers(price.idle) { return }
        begun = group.totals.begun.plus(course.rules.blueprints[kind].one)
        index = @target_of.get_or_insert(begun, @targets.size)
        next = @targets.get(index)?.first_move
        if next is none { @targets.push(Target { first_move: 0, work: 0 }) }
        @targets[index].first_move = u32(@moves.size)
        @targets[index].work += group.end - group.start
        @moves.push(Move {
          part: u8(p),
          kind: u8(kind),
          earliest: u16(window.earliest),
          latest: u16(window.latest),
          group: u32(g),
          next,
        })
      })

      stint.spend(move_effort * (1 + @moves.size - first_move))
      if @bytes_for_moves() > budget.bytes { fail OutOfMemory {} }
    }

    @progress.next_part += 1
  }

  budget.spend(@bytes_for_moves())
  :done
}

inline fn Layer.bytes_for_moves(self) -> Int {
  @moves.size * move_bytes + @targets.size * target_bytes
}
