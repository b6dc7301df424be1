// Looks for an order of purchases that keeps to an agenda, a layer at a time.
//
// Nothing has upkeep, so a purchase is never better for being put off. A plan is therefore just an
// order, with each purchase made as early as its window allows.
import ./agenda { Agenda }
import ./budget { Budget }
import ./counts { KindId }
import ./course { Course, Pinning }
import ./layer { Layer }
import ./rules { Rules }
import ./states { Link }
import ./stint { Stint }
import ./tally { Tally }

// How many states a sweep keeps in each layer. They're numbered by a u32.
pub type Width = Int where 1 <= it < 1 << 32

pub type Ending =
  | arrived(List<KindId>)
  | ruled_out  // No order keeps to the agenda.
  | trimmed    // None was found, but states were dropped for lack of room.

pub type Sweep {
  pub readonly agenda: ProofOnly<Agenda>,  // before any of it was pinned
  course: Course,
  width: Width,
  layer: Layer,
  spare_layer: Layer = Layer.new(),
  history: List<List<Link>> = [],
  paused_links: List<Link>? = none,  // the layer's, while the next one is half made
  has_trimmed: Bool = false,
}

// It has run out of states without dropping any for lack of room, and none met the goal.
pub spec fn Sweep.has_ruled_out(self) -> Bool { not @has_trimmed and @layer.is_spent() }

pub fn Sweep.new(take rules: Rules, take agenda: Agenda, pinning: Pinning, width: Width) -> Sweep {
  claim result.agenda == old agenda

  spec unpinned = agenda
  course = Course.new(rules, agenda, pinning)
  layer = Layer.at_start(course)
  Sweep { agenda: proof_only(unpinned), course, width, layer }
}

// How many purchases its states have made.
pub fn Sweep.depth(self) -> Size { @history.size }

pub fn Sweep.is_paused(self) -> Bool { @paused_links is not none }

// Goes on toward the next layer for as long as the stint lasts, or returns how the sweep has ended.
// If that layer takes more than the budget, it fails, and can be tried again.
pub fn Sweep.step(edit self, edit tally: Tally, edit budget: Budget, edit stint: Stint) -> Ending? {
  // Once a state has been dropped for lack of room, the sweep can't rule anything out.
  claim @has_trimmed == (old @has_trimmed or Layer.drop_worst called)
  claim if succeeds and result is some(:ruled_out) { not @has_trimmed and @has_ruled_out() }
  claim @agenda == old @agenda

  // A layer that ran out of memory or paused is never taken for a whole one.
  claim (@history.size > old @history.size) == (Layer.follow returned :done)
  claim if Layer.follow failed _ { fails }
  claim if fails { @history == old @history and tally == old tally }

  ending = @ending()
  if ending is not none {
    @layer.add_tally_to(edit tally)
    return ending
  }

  if @paused_links is none {
    budget.spend(@layer.bytes_to_finish(@width))
    if @layer.size() > @width {
      @layer.drop_worst(@width)
      @has_trimmed = true
    }

    @spare_layer.start_over()
  }

  links = @paused_links.take() else @layer.number_states()
  if @spare_layer.follow(@course, @layer, edit budget, edit stint) is :paused {
    @paused_links = links
    return none
  }

  @layer.add_tally_to(edit tally)
  @history.push(links)
  swap(edit @layer, edit @spare_layer)
  none
}

fn Sweep.ending(self) -> Ending? {
  if @layer.first_arrival() is some(arrival) { return :arrived(@order_of(arrival.link)) }
  if @layer.size() > 0 { return none }
  if @has_trimmed { :trimmed } else { :ruled_out }
}

// Follows the links back from a state in the current layer.
fn Sweep.order_of(self, last: Link) -> List<KindId> {
  var order = List<KindId>(), link = last
  for links in reverse @history {
    order.push(link.kind)
    link = links[link.parent]
  }

  order.reversed()
}
