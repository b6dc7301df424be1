// What a search's plan has to pass before an answer may rest on it. These panic, since a wrong
// verdict would mislead the designer.
import ./audit
import ./design { Design, Plan }
import ./referee { Timeline }
import ./rulebook
import ./search { Outcome }

// Returns the timeline of the plan, if there is one.
pub fn verify(design: Design, outcome: Outcome) -> Timeline? {
  claim (result is none) == (outcome.plan is none)
  claim if outcome.plan is some(plan) { rulebook.is_legal(design, plan) }

  plan = try outcome.plan
  played = replay(design, plan)

  // A stopped search's plan may still have needless steps, which the shortcuts rightly rule out.
  if outcome.stopped_by() is none and not audit.admits(design, plan) {
    panic("the search's shortcuts rule out its own plan")
  }

  played
}

pub fn replay(design: Design, plan: Plan) -> Timeline {
  referee.replay(design, plan) catch _ { panic("the search's plan breaks a rule") }
}
