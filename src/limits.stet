// The time and the memory that a run may take.
import ./budget { Budget }
import ./design { Plan }

pub type Limit = time | memory

// Work on several cores can't ask, so it's handed a budget and a stint instead.
pub port Limits {
  is_time_up() -> Bool
  memory_left() -> Budget
}

// Whatever reaches a limit fails with this, and hands over any plan that it had just found.
pub data Stopped { limit: Limit, found: Plan? = none }

pub fn check_time() {
  if Limits.is_time_up() { fail Stopped { limit: :time } }
}
