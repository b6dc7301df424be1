// Looks for an order of purchases that keeps to an agenda, a layer at a time.
//
// Nothing has upkeep, so a purchase is never better for being put off. A plan is therefore just an
// order, with each purchase made as early as its window allows.
import ./agenda { Agenda }
import ./counts { KindId }
import ./course { Course, Pinning }
import ./layer { Layer, Link, Tally }
import ./rules { Rules }

// How many states a sweep keeps in each layer. They're numbered by a u32.
pub type Width = Int where 1 <= it < 1 << 32

pub type Ending =
  | arrived(List<KindId>)
  | ruled_out  // No order keeps to the agenda.
  | trimmed    // None was found, but states were dropped for lack of room.

pub type Sweep {
  pub readonly agenda: ProofOnly<Agenda>,  // before any of it was pinned
  course: Course,
  width: Width,
  layer: Layer,
  spare_layer: Layer = Layer.new(),
  history: List<List<Link>> = [],
  has_trimmed: Bool = false,
}

// It has run out of states without dropping any for lack of room, and none met the goal.
pub spec fn Sweep.has_ruled_out(self) -> Bool { not @has_trimmed and @layer.is_spent() }

pub fn Sweep.new(take rules: Rules, take agenda: Agenda, pinning: Pinning, width: Width) -> Sweep {
  claim result.agenda == old agenda

  spec unpinned = agenda
  course = Course.new(rules, agenda, pinning)
  layer = Layer.at_start(course)
  Sweep { agenda: proof_only(unpinned), course, width, layer }
}

// How many purchases its states have made.
pub fn Sweep.depth(self) -> Size { @history.size }

// Goes on to the next layer, or returns how the sweep has ended.
pub fn Sweep.step(edit self, edit tally: Tally) -> Ending? {
  // Once a state has been dropped for lack of room, the sweep can't rule anything out.
  claim @has_trimmed == (old @has_trimmed or Layer.drop_worst called)
  claim if result is some(:ruled_out) { not @has_trimmed and @has_ruled_out() }
  claim @agenda == old @agenda

  @layer.add_tally_to(edit tally)
  if @layer.first_arrival() is some(arrival) { return :arrived(@order_of(arrival.link)) }
  if @layer.size() == 0 {
    return if @has_trimmed { :trimmed } else { :ruled_out }
  }

  if @layer.size() > @width {
    @layer.drop_worst(@width)
    @has_trimmed = true
  }

  @history.push(@layer.number_states())
  @spare_layer.follow(@course, @layer)
  swap(edit @layer, edit @spare_layer)
  none
}

// Follows the links back from a state in the current layer.
fn Sweep.order_of(self, last: Link) -> List<KindId> {
  var order = List<KindId>(), link = last
  for links in reverse @history {
    order.push(link.kind)
    link = links[link.parent]
  }

  order.reversed()
}
