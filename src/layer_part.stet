// Makes one part of a layer, by trying the moves that lead to each of its groups.
part of layer

// The effort of trying a move from a state, with more for each running job.
const try_effort = 150
const job_effort = 5

type Part {
  states: States = States.new(),
  arrival: Arrival? = none,
  tally: Tally = Tally {},
  backlog: Backlog = Backlog {},
  byte_limit: Int? = none,  // This is none while it waits for memory.
  stint: Stint = Stint.endless(),
  scratch: Scratch = Scratch {},
}

// The targets whose groups a part has yet to make.
type Backlog {
  next_target: Size = 0,
  end_target: Size = 0,
  open_group: Group? = none,  // the next target's, while its states are being compared
}

// It's used for one group after another, and keeps its memory.
type Scratch {
  front: Front = Front.new(),
  entered: List<Label> = [],  // for each of the front's entries
  dues: Dues = Dues.new(),
  village: Village = Village.blank(),
  most_bytes: Int = 0,  // that a group of this layer has taken
}

inline fn Scratch.bytes(self) -> Int { @front.bytes() + @entered.size * label_bytes }

inline fn Scratch.clear(edit self) {
  @most_bytes = max(@most_bytes, @bytes())
  @front.clear()
  @entered.clear()
}

// It has just the village that the course starts with, unless that's too slow.
fn Part.at_start(course: Course) -> Part {
  var part = Part { scratch: Scratch { village: course.start } }
  totals = Totals.after_listed(course.rules)
  urgency = course.agenda.urgency(totals.begun)
  course.outlook.work_out(totals.begun, edit part.scratch.dues)
  part.consider(course, urgency, Link { parent: 0, kind: 0 })
  part.backlog.open_group = Group { totals, urgency, start: 0, end: 0 }
  _ = part.close_group(course)
  part
}

fn Part.start_over(edit self, next_target: Size, end_target: Size) {
  @states.clear()
  @backlog = Backlog { next_target, end_target }
  (@arrival, @tally) = (none, Tally {})
  (@byte_limit, @scratch.most_bytes) = (none, 0)
}

inline fn Part.is_filled(self) -> Bool { @backlog.next_target == @backlog.end_target }

fn Part.can_go_on(self) -> Bool { not @is_filled() and @byte_limit is not none }

inline fn Part.bytes(self) -> Int { @states.bytes() + @scratch.most_bytes }

// Makes as many of its groups as its byte limit and the stint allow. It can go on later.
simd fn Part.fill(
  edit self,
  course: Course,
  before: Layer,
  targets: [Target],
  moves: [Move],
  stint: Stint,
) {
  @stint = stint
  byte_limit = @byte_limit else return
  while not @is_filled() {
    if @stint.is_over() { return }
    effort_left = @stint.left
    if @backlog.open_group is none {
      // Closing a group can take as much again as entering its states did, and only the entering is
      // sure to fit in the scratch space that's there already.
      left = byte_limit - @bytes() - group_bytes
      scratch_limit = min(left, (left + @scratch.most_bytes) / 2)
      (tally, first_move) = (@tally, targets[@backlog.next_target].first_move)
      if not @try_moves(course, before, moves, first_move, scratch_limit) {
        @scratch.clear()
        (@tally, @byte_limit) = (tally, none)
        return
      }
    }

    status = @close_group(course)
    @tally.effort += effort_left - @stint.left
    if status is :paused { return }
    @backlog.next_target += 1
  }
}

// Tries each move from each of its group's states, and opens a group for any results. Returns
// false, with none opened, if they take too much scratch space.
inline fn Part.try_moves(
  edit self,
  course: Course,
  before: Layer,
  moves: [Move],
  first_move: u32,
  scratch_limit: Int,
) -> Bool {
  first = moves[first_move]
  totals =
    before.parts[first.part].states.groups[first.group].totals.with_one(course.rules, first.kind)
  var urgency: Urgency? = none, next: u32? = first_move
  while next is some(index) {
    move = moves[index]
    next = move.next
    parents = before.parts[move.part].states
    group = parents.groups[move.group]
    for i in group.start..group.end {
      parent = parents.snapshots.get(i)
      if parent.now > move.latest { break }
      @stint.spend(try_effort + job_effort * parent.jobs.size)
      @scratch.village.load(course.rules, group.totals, parent)
      if move.earliest > @scratch.village.now {
        @scratch.village.advance_to(course.rules, move.earliest)
      }

      if not @scratch.village.buy(course.rules, move.kind, move.latest) { continue }

      // Many targets are never reached, so this waits for the first state.
      if urgency is none {
        urgency = course.agenda.urgency(totals.begun)
        course.outlook.work_out(totals.begun, edit @scratch.dues)
      }

      link = Link { parent: u32(parents.first_number + i), kind: move.kind }
      if course.may_have_overflowed(@scratch.village, move.kind) {
        @arrival = Arrival { finish: course.agenda.deadline, link }
      }

      @consider(course, urgency else panic("it was just worked out"), link)
      if @scratch.bytes() > scratch_limit { return false }
    }
  }

  if urgency is some(known) {
    @backlog.open_group = Group {
      totals,
      urgency: known,
      start: @states.size(),
      end: @states.size(),
    }
  }

  true
}

// Enters the scratch village in the front, unless it's too slow.
inline fn Part.consider(edit self, course: Course, urgency: Urgency, link: Link) {
  @tally.examined += 1
  margin = course.outlook.margin(edit @scratch.dues, @scratch.village)
  if margin < 0.0 {
    @tally.too_slow += 1
    return
  }

  @scratch.entered.push(Label {
    link,
    rank: rank(@scratch.village, margin, course.agenda.deadline),
  })

  @scratch.front.enter(course.rules, @scratch.village, urgency.latest)
}

// It favors a wide margin and plenty of time left. The margin has blind spots, such as a lack of
// housing, so some jitter keeps a narrow sweep from filling up with states that share one.
inline fn rank(village: Village, margin: F32, deadline: Tick) -> u32 {
  jitter = ((village.stock.low +% village.stock.high) *% 0x9e37_79b9_7f4a_7c15) >> 59
  score = (min(margin, 1.0) + 0.1) * F32(deadline - village.now) * F32(256 + jitter)
  u32(score.to_int_clamped(0, 1 << 24))
}

// Fills any open group with the states that were entered and aren't beaten.
inline fn Part.close_group(edit self, course: Course) -> Status {
  group = @backlog.open_group else return :done
  status = @scratch.front.each_unbeaten(
    course.rules,
    group.totals,
    edit @scratch.village,
    edit @stint,
    (entry, snapshot) => @states.push(snapshot, @scratch.entered[entry]),
  )

  if status is :paused { return :paused }
  @tally.beaten += @scratch.entered.size - (@states.size() - group.start)
  @scratch.clear()
  @states.add_group(group)
  if group.urgency.has_bought_enough { @look_for_arrival(course, group.totals, group.start) }
  @backlog.open_group = none
  :done
}

// Tries the states from `start` on, which all have these totals.
inline fn Part.look_for_arrival(edit self, course: Course, totals: Totals, start: Size) {
  for i in start..@states.size() {
    @scratch.village.load(course.rules, totals, @states.snapshots.get(i))
    latest = if @arrival is some(earlier) { earlier.finish - 1 } else { course.agenda.deadline }
    if @scratch.village.wait_for(course.rules, course.rules.goal, latest) {
      @arrival = Arrival { finish: @scratch.village.now, link: @states.labels[i].link }
    }
  }
}
