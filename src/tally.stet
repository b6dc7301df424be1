// How much work a search has done.

// It leaves out any work that had to be done again for lack of memory.
pub data Tally { examined: Int = 0, beaten: Int = 0, too_slow: Int = 0, effort: Int = 0 }

pub fn Tally.add(edit self, other: Tally) {
  @examined += other.examined
  @beaten += other.beaten
  @too_slow += other.too_slow
  @effort += other.effort
}
