// How much more memory some work may take.
//
// Work on several cores can't ask the system how much is in use, so it counts what it stores. It
// counts memory that it uses again as if it were new, which errs on the safe side.

pub data OutOfMemory {}

pub data Budget { bytes: Int }

pub fn Budget.spend(edit self, bytes: Int) {
  if bytes > @bytes { fail OutOfMemory {} }
  @bytes -= bytes
}

pub fn Budget.share(self, among: Size) -> Budget { Budget { bytes: @bytes / among } }
