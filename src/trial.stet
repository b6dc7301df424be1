// Settles whether any plan meets a deadline.
import ./agenda { Agenda, Impossible, is_allowed }
import ./budget { Budget, OutOfMemory }
import ./course { Pinning }
import ./design { Design, Plan, Tick }
import ./limits { Limits, Stopped }
import ./quotas
import ./rulebook
import ./rules { Rules }
import ./stint { Stint }
import ./sweep { Sweep, Width }
import ./tally { Tally }
import ./timetable
import ./village

// A few sweeps run at a time, each for about this many states before their plans are compared. None
// of this depends on the machine, so that the answer doesn't.
const batch_size = 4
const states_per_round = 50_000

// A state takes longer the more jobs it has running, so a round counts it once for every this many
// purchases that it has made.
const usual_depth = 100

// Wide sweeps keep the cores busy by themselves, so they take turns, which saves memory.
const batch_width = 8192

const max_agendas = 128
const glance_size = 4

// A split takes time for each window, and the clock isn't read meanwhile. So a design with
// thousands of purchases only gets a few.
const windows_to_split = 32_768

// What came of sweeping a lead's agenda, or all of a trial's.
pub type Verdict =
  | found(Plan)
  | ruled_out
  | trimmed  // It needs wider sweeps.

// An agenda that hasn't been ruled out.
type Lead {
  agenda: Agenda,
  pinning: Pinning = :all_kinds,
  sweep: Sweep? = none,  // One that has ruled the agenda out is kept, for the claims to point to.
  verdict: Verdict? = none,
  tally: Tally = Tally {},
  budget: Budget? = none,     // This is none while it waits for memory.
  has_stepped: Bool = false,  // with that budget
}
  claim if @sweep is some(sweep) { sweep.agenda == @agenda }
  claim if @verdict is some(:ruled_out) { @sweep is some(sweep) and sweep.has_ruled_out() }

pub type Trial {
  rules: read Rules,
  scope: Scope,
  last_width: Width? = none,
  leads: List<Lead>,
  trimmed_leads: List<Lead> = [],                 // These wait for a wider run.
  pub readonly agendas: ProofOnly<List<Agenda>>,  // all that it began with
  pub readonly spent_sweeps: ProofOnly<List<Sweep>> = proof_only([]),
}
  // An agenda stays open until a sweep of it has ruled it out.
  claim every agenda in @agendas {
    is_among(@leads, agenda)
      or is_among(@trimmed_leads, agenda)
      or is_ruled_out(@spent_sweeps, agenda)
  }

spec fn is_among(leads: [Lead], agenda: Agenda) -> Bool {
  any lead in leads { lead.agenda == agenda }
}

pub spec fn is_ruled_out(sweeps: [Sweep], agenda: Agenda) -> Bool {
  any sweep in sweeps { sweep.agenda == agenda and sweep.has_ruled_out() }
}

// They're for this deadline, and each plan that meets it keeps to one of them in its essentials.
pub spec fn cover_every_plan(agendas: [Agenda], design: Design, deadline: Int) -> Bool {
  every agenda in agendas { agenda.design == design and agenda.deadline == deadline }
    and every plan: Plan {
      if rulebook.starts_with_room(design)
          and rulebook.is_legal(design, plan)
          and plan.finish <= deadline <= 32_767 {
        is_allowed(agendas, quotas.essentials(design, plan))
      }
    }
}

// A glance only follows the few agendas that look best, so it's quick
// to find a plan, but can't rule one out.
pub type Scope = everything | glance

pub fn Trial.new(design: Design, rules: Rules, deadline: Int, scope: Scope) -> Trial {
  claim if scope == :everything { cover_every_plan(result.agendas, design, deadline) }

  agendas = agendas_for(design, deadline, scope)
  prove every plan: Plan {
    if rulebook.starts_with_room(design)
        and rulebook.is_legal(design, plan)
        and plan.finish <= deadline <= 32_767 {
      timetable.meets(design, quotas.essentials(design, plan), deadline)
        and quotas.is_within(design, quotas.essentials(design, plan))
    }
  } by {
    quotas.essentials_suffice(design, plan, deadline)
  }

  Trial {
    rules,
    scope,
    leads: agendas.map(agenda => Lead { agenda }),
    agendas: proof_only(agendas),
  }
}

// Splits them for as long as there's room. Those with the widest margins come first.
pub fn agendas_for(design: Design, deadline: Int, scope: Scope) -> List<Agenda> {
  claim every agenda in result { agenda.design == design and agenda.deadline == deadline }
  claim every plan: Plan {
    if scope == :everything
        and timetable.meets(design, plan, deadline)
        and quotas.is_within(design, plan) {
      is_allowed(result, plan)
    }
  }

  whole = Agenda.new(design, Tick.of(deadline) else return []) catch Impossible {} { return [] }
  spec unsplit = whole
  var splits_left = windows_to_split / max(whole.size(), 1)
  var settled = List<Agenda>(), doubtful: List<Agenda> = [whole]
  while 0 < doubtful.size <= splits_left and settled.size + 2 * doubtful.size <= max_agendas {
    // Each round of splits keeps every plan that the whole agenda allowed.
    invariant every plan: Plan {
      if scope == :everything and unsplit.allows(plan) {
        is_allowed(settled, plan) or is_allowed(doubtful, plan)
      }
    }

    invariant every agenda in doubtful { agenda.design == design and agenda.deadline == deadline }

    splits_left -= doubtful.size
    var halves = List<Agenda>()
    spec before = doubtful
    for i, agenda in take doubtful {
      invariant every each in settled { each.design == design and each.deadline == deadline }
      invariant every plan: Plan {
        if scope == :everything and unsplit.allows(plan) {
          is_allowed(settled, plan) or is_allowed(halves, plan) or is_allowed(before[i..], plan)
        }
      }

      if agenda.last_doubt() is some(doubt) {
        halves += agenda.split(doubt)
      } else {
        settled.push(agenda)
      }
    }

    doubtful = halves
    if scope == :glance {
      doubtful.sort_by(agenda => -agenda.margin)
      doubtful.truncate(glance_size)
    }
  }

  var agendas = (settled + doubtful).sorted_by(agenda => -agenda.margin)
  if scope == :glance { agendas.truncate(glance_size) }
  agendas
}

// A glance may rule out all of its agendas, but there are others.
pub fn Trial.has_ruled_out_deadline(self) -> Bool {
  claim if result { @scope == :everything }
  claim if result {
    every agenda in @agendas { is_ruled_out(@spent_sweeps, agenda) }
  }

  @scope == :everything and @leads.is_empty() and @trimmed_leads.is_empty()
}

// It pauses between rounds, with no verdict, once the tally's effort has reached `pause_at`. After
// that or :trimmed it can be run again, and only sweeps what's left.
pub fn Trial.run(
  edit self,
  width: Width,
  edit tally: Tally,
  pause_at: Int = Int.max_value(),
) -> Verdict? {
  claim (fails Stopped { limit: :memory, .. }) == (play_round failed Stopped { limit: :memory, .. })
  claim if succeeds and result is some(:ruled_out) {
    @leads.is_empty() and @trimmed_leads.is_empty()
  }

  claim if succeeds and result is some(:ruled_out) {
    every agenda in @agendas { is_ruled_out(@spent_sweeps, agenda) }
  }

  claim @agendas == old @agendas

  if replace(edit @last_width, width) != width { @leads.append(replace(edit @trimmed_leads, [])) }
  while not @leads.is_empty() {
    limits.check_time()
    if tally.effort >= pause_at { return none }
    size = min(@leads.size, (batch_width / width).clamp(1, batch_size))
    play_round(edit @leads[..size], @rules, width) catch stop {
      // Another sweep may have found a plan in the same round.
      fail Stopped { ..stop, found: @end_round(size, edit tally) }
    }

    if @end_round(size, edit tally) is some(plan) { return :found(plan) }
  }

  if @trimmed_leads.is_empty() { :ruled_out } else { :trimmed }
}

// Collects the work and the verdicts of the first `size` leads, and returns their fastest plan.
fn Trial.end_round(edit self, size: Size, edit tally: Tally) -> Plan? {
  claim @agendas == old @agendas

  var fastest: Plan? = none
  for i in reverse 0..size {
    tally.add(replace(edit @leads[i].tally, Tally {}))
    match @leads[i].verdict.take() else continue {
      :found(plan) => if plan.finish <= (fastest?.finish else plan.finish) { fastest = plan }
      :ruled_out => {
        spec spent = @leads[i].sweep
        @spent_sweeps = proof_only(@spent_sweeps + if spent is some(sweep) { [sweep] } else { [] })
        _ = @leads.remove(i)
      }
      :trimmed => @trimmed_leads.push(@leads.remove(i))
    }
  }

  fastest
}

// Unless a limit stops it, each lead gets just as far as it would with none.
fn play_round(edit leads: [Lead], rules: Rules, width: Width) {
  claim have_same_agendas(leads, old leads)

  if leads.size > 1 {
    follow_all(edit leads, rules, width, Limits.memory_left().share(leads.size))
  }

  // Any lead that needed more than its share goes on alone, with all that's left.
  for i in 0..leads.size {
    while not leads[i].is_round_over() {
      follow_all(edit leads[i..i + 1], rules, width, Limits.memory_left())
      if not leads[i].has_stepped { fail Stopped { limit: :memory } }
    }
  }
}

spec fn have_same_agendas(a: [Lead], b: [Lead]) -> Bool {
  a.size == b.size and every i, lead in a { lead.agenda == b[i].agenda }
}

// Each lead sweeps until its round is over or its allowance is spent.
fn follow_all(edit leads: [Lead], rules: Rules, width: Width, allowance: Budget) {
  claim have_same_agendas(leads, old leads)

  for edit lead in leads { (lead.budget, lead.has_stepped) = (allowance, false) }
  stint = Stint.usual().share(leads.size)
  loop {
    leads.parallel_each((_, edit lead) => lead.follow(rules, width, stint))
    if leads.all(lead => lead.is_round_over() or lead.budget is none) { return }
    limits.check_time()
  }
}

fn Lead.is_round_over(self) -> Bool {
  @verdict is not none
    or @tally.examined * max((@sweep?.depth() else 0) / usual_depth, 1) >= states_per_round
}

fn Lead.follow(edit self, rules: Rules, width: Width, allowed: Stint) {
  claim if old @verdict is none and @verdict is some(:ruled_out) {
    last Sweep.step returned some(:ruled_out)
  }

  claim @agenda == old @agenda

  var stint = allowed
  while not @is_round_over() and not stint.is_over() {
    edit budget = @budget else return
    if @sweep is none { @sweep = Sweep.new(rules, @agenda, @pinning, width) }

    edit sweep = @sweep else panic("it was just made")
    step = sweep.step(edit @tally, edit budget, edit stint) catch OutOfMemory {} {
      @budget = none
      return
    }

    @has_stepped |= not sweep.is_paused()
    ending = step else continue
    if ending is not :ruled_out { @sweep = none }
    match ending {
      :ruled_out => @verdict = :ruled_out
      :trimmed => @verdict = :trimmed
      :arrived(order) => if village.schedule(rules, order, @agenda.deadline) is some(plan) {
        @verdict = :found(plan)
      } else {
        @pinning =
          @pinning.next(@agenda.design) else panic("with nothing pinned, the rules are real")
      }
    }
  }
}
