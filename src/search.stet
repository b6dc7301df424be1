// Finds the fastest plan, by asking again and again whether one meets a deadline.
import ./annealing { Annealing }
import ./counts { KindId }
import ./design { Design, Plan, Tick, last_tick }
import ./draft
import ./limits { Limit, Limits, Stopped }
import ./obstacles
import ./quotas
import ./rulebook
import ./rules { Rules }
import ./sweep { Sweep, Width }
import ./tally { Tally }
import ./trial { Trial, Verdict }
import ./village

const first_width = 4
const widening = 8
const max_scouting_width = 32

pub type Aim = fastest | any_plan

pub type Ending =
  | complete   // No branch is left, so there's no faster plan, or with no plan, none at all.
  | found_any  // It has a plan, and any would do.
  | stopped(Limit)

pub data Outcome { plan: Plan?, ending: Ending, tally: Tally, sweeps: ProofOnly<List<Sweep>> }

pub fn Outcome.is_complete(self) -> Bool { @ending is :complete }

pub fn Outcome.stopped_by(self) -> Limit? {
  if @ending is :stopped(limit) { limit } else { none }
}

// Any plan that finished a tick sooner, or with no plan, any at all, would be within the agenda of
// a sweep that ran out of states. So it could only exist if that sweep had missed it.
pub spec fn leaves_no_branch(design: Design, outcome: Outcome) -> Bool {
  deadline = if outcome.plan is some(plan) { plan.finish - 1 } else { 32_767 }
  every faster: Plan {
    if rulebook.starts_with_room(design)
        and rulebook.is_legal(design, faster)
        and faster.finish <= deadline {
      any sweep in outcome.sweeps {
        sweep.has_ruled_out()
          and sweep.agenda.design == design
          and sweep.agenda.allows(quotas.essentials(design, faster))
      }
    }
  }
}

spec fn has_run_out_of_memory() -> Bool { Trial.run failed Stopped { limit: :memory, .. } }

type Search {
  design: read Design,
  rules: read Rules,
  best: Plan?,
  width: Width = first_width,
  floor: Int = 0,       // Guesses below this have come to nothing, and would at any width.
  scouted_to: Int = 0,  // Those below this have at the width that was last scouted.
  tally: Tally = Tally {},
  annealing: Annealing,
  spent_sweeps: ProofOnly<List<Sweep>> = proof_only([]),
}

pub fn search(design: Design, aim: Aim = :fastest) -> Outcome {
  claim result.is_complete()
    == (obstacles.is_dead_end returned true or last Trial.has_ruled_out_deadline returned true)
  claim if result.is_complete() { leaves_no_branch(design, result) }
  claim if result.ending is :found_any { aim == :any_plan and result.plan is not none }
  claim (result.stopped_by() == :memory) == has_run_out_of_memory()

  // Once it's stopped, it names that limit and keeps any last plan. Its plan may then have steps to
  // spare, and is never called fastest.
  claim every Search.pursue(_, _) failed stop {
    result.stopped_by() == stop.limit
      and if stop.found is some(plan) { result.plan is some(kept) and kept.finish <= plan.finish }
  }

  claim if tidy failed _ { result.ending is :stopped(_) }

  rules = Rules.new(design)
  best = village.schedule(rules, [], last_tick)
  var progress = Search { design, rules, best, annealing: Annealing.new(rules) }
  ending = progress.pursue(aim) catch stop {
    // Tidying takes next to no memory and heeds the clock, so a last plan can still be kept. The
    // limit to name is the first that was reached.
    if stop.found is some(plan) {
      progress.adopt(plan) catch _ {}
    }

    Ending.stopped(stop.limit)
  }

  Outcome { plan: progress.best, ending, tally: progress.tally, sweeps: progress.spent_sweeps }
}

fn Search.pursue(edit self, aim: Aim) -> Ending {
  claim if tidy failed _ { fails }
  claim (fails Stopped { limit: :memory, .. }) == has_run_out_of_memory()

  if obstacles.is_dead_end(@design) { return :complete }
  match aim {
    :fastest => {
      while @find_faster() is some(plan) { @adopt(plan) }
      :complete
    }
    :any_plan => {
      // A draft is far quicker than a sweep.
      if @best is none {
        plan = draft.any_plan(@rules) else @find_faster() else return :complete
        @adopt(plan)
      }

      :found_any
    }
  }
}

// Only a plan that's faster than the best so far is of interest.
fn Search.deadline(self) -> Int {
  if @best is some(plan) { plan.finish - 1 } else { last_tick }
}

// Tries to beat the best plan with ever wider sweeps, until they have room for every state. The
// narrow ones aren't wasted, since the faster the plan that they find, the more the next can rule
// out. Returns none if it has ruled out every branch.
fn Search.find_faster(edit self) -> Plan? {
  claim (fails Stopped { limit: :memory, .. }) == has_run_out_of_memory()

  if @scout() is some(plan) { return plan }

  var trial = Trial.new(@design, @rules, @deadline(), :everything)
  while not trial.has_ruled_out_deadline() {
    match @run(edit trial) {
      :found(plan) => {
        @width = max(first_width, @width / widening)
        return plan
      }
      :ruled_out => {}
      :trimmed => {
        @widen()
        if @scout() is some(plan) { return plan }
      }
    }
  }

  @spent_sweeps = trial.spent_sweeps
  none
}

// While sweeps are still narrow, the guesses that were trimmed are worth scouting again.
fn Search.widen(edit self) {
  // Past the widest sweep, states can't be numbered, so branches have to be left untried. That's
  // put down to time, since the memory limit mustn't be blamed by a search that fits in it.
  @width = Width.of(widening * @width) else fail Stopped { limit: :time }
  if @width <= max_scouting_width { @scouted_to = @floor }
}

// A sweep finds a plan that meets its deadline, and seldom a much faster one. So this guesses at
// tighter deadlines: upward until there's a plan, and then by bisection. It returns the first
// faster plan, and goes on from there when it's next called.
fn Search.scout(edit self) -> Plan? {
  claim @best == old @best
  claim (fails Stopped { limit: :memory, .. }) == has_run_out_of_memory()

  // It doesn't fail between guesses, since the real deadline may be ruled out with no sweep at all.
  while @scouted_to < @deadline() and not Limits.is_time_up() {
    guess = min(@scouted_to + @scouted_to / 4, (@scouted_to + @deadline()) / 2)
    var trial = Trial.new(@design, @rules, guess, :glance)
    match @run(edit trial) {
      :found(plan) => return plan
      :ruled_out => (@floor, @scouted_to) = (guess + 1, guess + 1)
      :trimmed => @scouted_to = guess + 1
    }
  }

  none
}

// Runs a trial by turns with annealing. Any plan from that counts as found if it beats the best.
fn Search.run(edit self, edit trial: Trial) -> Verdict {
  claim @best == old @best
  claim (succeeds and result is :ruled_out) == (last Trial.run returned some(:ruled_out))
  claim (fails Stopped { limit: :memory, .. }) == has_run_out_of_memory()

  loop {
    if trial.run(@width, edit @tally, @annealing.next_turn()) is some(verdict) { return verdict }

    if @annealing.take_turn(@best, @tally.effort) is some(plan) { return :found(plan) }
  }
}

fn Search.adopt(edit self, take plan: Plan) {
  claim @best is some(kept) and kept.finish <= old plan.finish

  @best = plan
  if edit @best is some(best) { tidy(@rules, edit best) }
}

// A sweep's plan may buy things that make no difference, which would mislead the designer. Each is
// tried by replaying the rest, which is slow for a long plan. The listed steps stay as they are.
// If it's stopped, the plan is still legal.
fn tidy(rules: Rules, edit plan: Plan) {
  claim plan.finish <= old plan.finish

  first = rules.listed.size
  var has_changed = true
  while has_changed {
    // Steps on one tick go in the design's order, which may let one of them begin earlier.
    in_order = plan.steps[first..].sorted_by(step => (step.at, step.kind))
    has_changed = in_order != plan.steps[first..]
    if has_changed {
      plan = village.schedule(rules, in_order.map(step => step.kind), plan.finish)
        else panic("the order within a tick makes no difference")
      limits.check_time()
    }

    // Whichever of a run of one kind is left out, the order is the same. So one failure settles it.
    var needed: KindId? = none
    for i in reverse first..plan.steps.size {
      kind = plan.steps[i].kind
      if replace(edit needed, kind) == kind { continue }
      least = rules.required.get(kind) - rules.start_counts.get(kind)
      if plan.steps.count(step => step.kind == kind) == least { continue }
      limits.check_time()

      var order = plan.steps[first..].map(step => step.kind)
      order.remove(i - first)
      plan = village.schedule(rules, order, plan.finish) else continue
      (has_changed, needed) = (true, none)
    }
  }
}
