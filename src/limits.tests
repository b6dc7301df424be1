// Time and memory each run out once they've been asked about so many times.
pub data FakeLimits {
  time_checks: Int = Int.max_value(),
  memory_checks: Int = Int.max_value(),
  bytes: Int = unlimited().bytes,  // what's left until then
}

pub FakeLimits is Limits {
  fn is_time_up(edit self) -> Bool { not take_one(edit @time_checks) }

  fn memory_left(edit self) -> Budget {
    Budget { bytes: if take_one(edit @memory_checks) { @bytes } else { 0 } }
  }
}

fn take_one(edit left: Int) -> Bool {
  left -= 1
  left >= 0
}

// For work that has no limit.
pub fn unlimited() -> Budget { Budget { bytes: Int.max_value() } }
