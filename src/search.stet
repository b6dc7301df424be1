// Finds the fastest plan, by asking again and again whether one meets a deadline.
import ./annealing { Annealing }
import ./counts { KindId }
import ./design { Design, Plan, Tick, last_tick }
import ./draft
import ./limits { Limit, Limits, Stopped }
import ./obstacles
import ./quotas
import ./rulebook
import ./rules { Rules }
import ./sweep { Sweep, Width }
import ./tally { Tally }
import ./trial { Trial, Verdict, cover_every_plan }
import ./village

const first_width = 4
const widening = 8
const max_scouting_width = 32

pub data Outcome { plan: Plan?, stopped_by: Limit?, tally: Tally, sweeps: ProofOnly<List<Sweep>> }

// No branch was left untried, so there's no faster plan, or with no plan, none at all. Or else the
// plan is one that the caller said was good enough.
pub fn Outcome.is_complete(self) -> Bool { @stopped_by is none }

// Any plan that finished a tick sooner, or with no plan, any at all, would be within the agenda of
// a sweep that ran out of states. So it could only exist if that sweep had missed it.
pub spec fn leaves_no_branch(design: Design, outcome: Outcome) -> Bool {
  deadline = if outcome.plan is some(plan) { plan.finish - 1 } else { 32_767 }
  every faster: Plan {
    if rulebook.starts_with_room(design)
        and rulebook.is_legal(design, faster)
        and faster.finish <= deadline {
      any sweep in outcome.sweeps {
        sweep.has_ruled_out()
          and sweep.agenda.design == design
          and sweep.agenda.allows(quotas.essentials(design, faster))
      }
    }
  }
}

type Search {
  design: read Design,
  rules: read Rules,
  best: Plan?,
  good_enough: Tick?,
  is_dead_end: Bool,
  spent_sweeps: ProofOnly<List<Sweep>> = proof_only([]),
  floor: Int = 0,  // Guesses below this have come to nothing.
  tally: Tally = Tally {},
  annealing: Annealing,
}

// Tries to beat the best plan with ever wider sweeps, until they have room for every state. The
// narrow ones aren't wasted, since the faster the plan that they find, the more the next can rule
// out. A plan that finishes by `good_enough` ends the search.
pub fn search(design: Design, good_enough: Tick? = none) -> Outcome {
  claim result.is_complete() == (last Trial.run returned some(:ruled_out))
  claim if result.is_complete() and (good_enough is none or result.plan is none) {
    leaves_no_branch(design, result)
  }

  claim (result.stopped_by == :memory) == (Trial.run failed Stopped { limit: :memory, .. })

  rules = Rules.new(design)
  var progress = Search {
    design,
    rules,
    best: village.schedule(rules, [], last_tick),
    good_enough,
    is_dead_end: obstacles.is_dead_end(design),
    annealing: Annealing.new(rules),
  }

  var stopped_by: Limit? = none
  progress.settle() catch stop {
    // Tidying takes next to no memory and heeds the clock, so a last plan can still be kept.
    if stop.found is some(plan) {
      progress.adopt(plan) catch _ {}
    }

    stopped_by = stop.limit
  }

  Outcome { plan: progress.best, stopped_by, tally: progress.tally, sweeps: progress.spent_sweeps }
}

fn Search.settle(edit self) {
  // Where any plan will do, a draft is far quicker than a sweep.
  if @good_enough == last_tick and @deadline() >= 0 and draft.any_plan(@rules) is some(plan) {
    @adopt(plan)
  } else {
    _ = @scout(first_width)
  }

  var width: Width = first_width
  var trial = Trial.new(@design, @rules, @deadline(), :everything)
  while not trial.has_ruled_out_deadline() {
    invariant cover_every_plan(trial.agendas, @design, @deadline())

    verdict = @run(edit trial, width)
    if verdict is :ruled_out { continue }
    if verdict is :found(plan) {
      @adopt(plan)
      width = max(first_width, width / widening)
    } else {
      width = Width.of(widening * width) else fail Stopped { limit: :time }
      if not (width <= max_scouting_width and @scout(width)) { continue }
    }

    trial = Trial.new(@design, @rules, @deadline(), :everything)
  }

  @spent_sweeps = trial.spent_sweeps
}

// Only a plan that's faster than the best so far is of interest, and none is if that's good enough.
// After a dead end, there's none to look for.
fn Search.deadline(self) -> Int {
  plan = @best else return if @is_dead_end { -1 } else { last_tick }
  if @good_enough is some(tick) and plan.finish <= tick { -1 } else { plan.finish - 1 }
}

// A sweep finds a plan that meets its deadline, and seldom a much faster one. So this guesses at
// tighter deadlines: upward until there's a plan, and then by bisection. Returns whether it found a
// faster plan.
fn Search.scout(edit self, width: Width) -> Bool {
  var low = @floor, has_improved = false
  while low < @deadline() and not Limits.is_time_up() {
    guess = min(low + low / 4, (low + @deadline()) / 2)
    var trial = Trial.new(@design, @rules, guess, :glance)
    match @run(edit trial, width) {
      :found(plan) => {
        @adopt(plan)
        has_improved = true
      }
      :ruled_out => (@floor, low) = (guess + 1, guess + 1)
      :trimmed => low = guess + 1
    }
  }

  has_improved
}

// Runs a trial by turns with annealing. Any plan from that counts as found if it beats the best.
fn Search.run(edit self, edit trial: Trial, width: Width) -> Verdict {
  claim @best == old @best
  claim (succeeds and result is :ruled_out) == (last Trial.run returned some(:ruled_out))
  claim (fails Stopped { limit: :memory, .. }) == (Trial.run failed Stopped { limit: :memory, .. })

  loop {
    if trial.run(width, edit @tally, @annealing.next_turn()) is some(verdict) { return verdict }

    if @annealing.take_turn(@best, @tally.effort) is some(plan) { return :found(plan) }
  }
}

fn Search.adopt(edit self, take plan: Plan) {
  claim @best is some(kept) and kept.finish <= old plan.finish

  @best = plan
  if edit @best is some(best) { tidy(@rules, edit best) }
}

// A sweep's plan may buy things that make no difference, which would mislead the designer. Each is
// tried by replaying the rest, which is slow for a long plan. The listed steps stay as they are.
// If it's stopped, the plan is still legal.
fn tidy(rules: Rules, edit plan: Plan) {
  claim plan.finish <= old plan.finish

  first = rules.listed.size
  var has_changed = true
  while has_changed {
    // Steps on one tick go in the design's order, which may let one of them begin earlier.
    in_order = plan.steps[first..].sorted_by(step => (step.at, step.kind))
    has_changed = in_order != plan.steps[first..]
    if has_changed {
      plan = village.schedule(rules, in_order.map(step => step.kind), plan.finish)
        else panic("the order within a tick makes no difference")
      limits.check_time()
    }

    // Whichever of a run of one kind is left out, the order is the same. So one failure settles it.
    var needed: KindId? = none
    for i in reverse first..plan.steps.size {
      kind = plan.steps[i].kind
      if replace(edit needed, kind) == kind { continue }
      least = rules.required.get(kind) - rules.start_counts.get(kind)
      if plan.steps.count(step => step.kind == kind) == least { continue }
      limits.check_time()

      var order = plan.steps[first..].map(step => step.kind)
      order.remove(i - first)
      plan = village.schedule(rules, order, plan.finish) else continue
      (has_changed, needed) = (true, none)
    }
  }
}
