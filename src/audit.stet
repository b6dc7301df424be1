// Tries the search's shortcuts on a plan that's known to work. With the plan's own finish as the
// deadline they're at their tightest, and one that rules this plan out could lose a faster one too.
import ./agenda { Agenda, Window, no_latest }
import ./course { Course, Pinning }
import ./design { Design, Plan, Step }
import ./outlook { Dues }
import ./rules { Rules }
import ./trial
import ./village { Totals, Village }

// The plan has to be legal and within the quotas, and only a listed step may leave its job running
// at the finish.
pub fn admits(design: Design, plan: Plan) -> Bool {
  agendas = trial.agendas_for(design, plan.finish, :everything)
  agenda = agendas.first_where(each => keeps_to(plan, each)) else return false
  rules = Rules.new(design)
  var pinning: Pinning? = :all_kinds
  while pinning is some(pinned) {
    if not can_follow(Course.new(copy rules, copy agenda, pinned), plan) { return false }
    pinning = pinned.next(design)
  }

  true
}

fn keeps_to(plan: Plan, agenda: Agenda) -> Bool {
  for id in 0..agenda.design.kinds.size {
    steps = plan.steps.filter(step => step.kind == id)
    if steps.size > agenda.windows(id).size { return false }
    for n, window in agenda.windows(id) {
      if not (window.earliest <= (steps.get(n)?.at else no_latest) <= window.latest) {
        return false
      }
    }
  }

  true
}

// Whether a sweep would be offered each of the plan's purchases, find none of its villages too
// slow, and see that it meets the goal.
fn can_follow(course: Course, plan: Plan) -> Bool {
  var village = copy course.start, begun = Totals.after_listed(course.rules).begun
  var left = pinned_steps(course.agenda, plan), dues = Dues.new()
  loop {
    course.outlook.work_out(begun, edit dues)
    if course.outlook.margin(edit dues, village) < 0.0 { return false }
    urgency = course.agenda.urgency(begun)
    if left.is_empty() {
      return urgency.has_bought_enough
        and village.wait_for(course.rules, course.rules.goal, plan.finish)
    }

    // Of the steps on one tick, a sweep only tries the fixed one first.
    next = left.find_where(step => step == urgency.fixed and step.at == left[0].at) else 0
    kind = left.remove(next).kind
    var offered: Window? = none
    course.agenda.each_choice(begun, urgency, village.now, (choice, window) => {
      if choice == kind { offered = window }
    })

    window = offered else return false
    if window.earliest > village.now { village.advance_to(course.rules, window.earliest) }
    if not village.buy(course.rules, kind, window.latest) { return false }
    if course.may_have_overflowed(village, kind) { return true }
    begun.add(kind, 1)
  }
}

// The plan's added steps, with each pinned one moved to its last tick, or left out if it has none.
fn pinned_steps(agenda: Agenda, plan: Plan) -> List<Step> {
  design = agenda.design
  var steps = List<Step>()
  var bought = List.filled_by(design.kinds.size, id => design.listed_count(id))
  for step in plan.steps[design.listed.size..] {
    at = max(step.at, agenda.windows(step.kind)[bought[step.kind]].earliest)
    bought[step.kind] += 1
    if at < no_latest { steps.push(Step { kind: step.kind, at }) }
  }

  steps.sort_by(step => step.at)
  steps
}
