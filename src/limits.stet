// The time and the memory that a run may take.
import ./budget { Budget }

pub type Limit = time | memory

// Work on several cores can't ask, so it's handed a budget and a stint instead.
pub port Limits {
  is_time_up() -> Bool
  memory_left() -> Budget
}
