// How much more work may be done before the clock has to be read.
//
// Work on several cores can't read the clock. So it counts its effort, pauses when its stint is
// over, and goes on in the next. A unit of effort is very roughly a nanosecond on one core.

pub data Stint { left: Int }

// Work that has paused has to be called again for the rest.
pub type Status = done | paused

pub fn Stint.usual() -> Stint { Stint { left: 60_000_000 } }

// For work that's known to be short.
pub fn Stint.endless() -> Stint { Stint { left: Int.max_value() } }

pub inline fn Stint.spend(edit self, effort: Int) { @left -= effort }

pub inline fn Stint.is_over(self) -> Bool { @left <= 0 }

// No share is over unless the whole is.
pub fn Stint.share(self, among: Size) -> Stint { Stint { left: @left.ceil_div(among) } }
