// Searches the orders in which things can be bought.
//
// Nothing has upkeep, so a purchase is never better for being put off. A plan is therefore just an
// order, with each purchase made as early as it can be. Layer n has the states after n purchases,
// in groups by what they bought. A group only reads the layer before it, so all cores can work on a
// layer without locks, and the answer is the same on every run.
import parallel
import ./agenda { Agenda }
import ./counts { Counts, KindId }
import ./design { Design, Plan, Tick, last_tick }
import ./group { Group, Link, Source, Tally }
import ./outlook { Outlook }
import ./rules { Rules }
import ./village

// How many states a sweep keeps in each layer. They're numbered by a u32.
type Width = Int where 1 <= it < 1 << 32

// `is_complete` says that no branch was left untried, so there's no faster plan, or with no plan,
// none at all.
pub data Outcome { plan: Plan?, is_complete: Bool, tally: Tally }

// Sweeps ever wider, until one has room for every state. The narrow ones aren't wasted, since the
// faster the plan that they find, the more the next can rule out.
pub fn search(design: Design, should_stop: fn() -> Bool) -> Outcome {
  claim result.is_complete == (last sweep returned :complete)

  rules = Rules.new(design)
  var best: Plan? = none, tally = Tally {}, width: Width = 1
  loop {
    scout(design, width, edit best, edit tally, should_stop)
    ending = sweep(design, deadline(best), width, edit best, edit tally, should_stop)
    best = best.map(plan => without_spare_steps(rules, plan))
    if ending == :trimmed and Width.of(10 * width) is some(wider) {
      width = wider
    } else {
      return Outcome { plan: best, is_complete: ending == :complete, tally }
    }
  }
}

// Margins only tell states apart under a tight deadline, so this bisects for one that can be met.
fn scout(
  design: Design,
  width: Width,
  edit best: Plan?,
  edit tally: Tally,
  should_stop: fn() -> Bool,
) {
  var low = 0
  while low < deadline(best) and width <= 100 {
    guess = if best is none { min(low + low / 2, last_tick) } else { (low + deadline(best)) / 2 }
    _ = sweep(design, guess, width, edit best, edit tally, should_stop)
    if deadline(best) >= guess { low = guess + 1 }
  }
}

type Ending = complete | trimmed | stopped

// Looks for a plan that's faster than the best.
fn sweep(
  design: Design,
  target: Int,
  width: Width,
  edit best: Plan?,
  edit tally: Tally,
  should_stop: fn() -> Bool,
) -> Ending {
  claim if result == :complete { drop_worst never called }

  agenda = Agenda.new(design, Tick.of(target) else return :complete) catch _ { return :complete }

  rules = Rules.new(design)
  outlook = Outlook.new(design, agenda)
  var layer: List<Group> = [Group.at_start(rules, agenda, outlook, target)]
  var history = List<List<Link>>()
  var ending = Ending.complete
  while not layer.is_empty() {
    for group in layer {
      tally.add(group.tally)
      if group.arrival is some(arrival) and arrival.finish <= deadline(best) {
        best = village.schedule(rules, order_of(arrival.link, history), arrival.finish)
          else panic("an order that the search found can be played")
      }
    }

    if should_stop() { return :stopped }
    if layer.sum(group => group.states.size) > width {
      drop_worst(edit layer, width)
      ending = :trimmed
    }

    layer.retain(group => not group.states.is_empty())
    history.push(number_states(edit layer))
    layer = next_layer(rules, agenda, outlook, layer, min(target, deadline(best)))
  }

  ending
}

// Keeps the states with the widest margins. Of those that tie for last place, the first stay.
fn drop_worst(edit layer: [Group], width: Width) {
  margins = layer.flat_map(group => group.states.map(state => state.margin))
  cutoff = margins.sorted_by(margin => -margin)[width - 1]
  var room = width - margins.count(margin => margin > cutoff), next = 0
  for edit group in layer {
    group.retain(_ => {
      margin = margins[next]
      next += 1
      if margin == cutoff { room -= 1 }
      margin > cutoff or (margin == cutoff and room >= 0)
    })
  }
}

// A sweep's plan may buy things that make no difference, which would mislead the designer.
fn without_spare_steps(rules: Rules, plan: Plan) -> Plan {
  claim result.finish <= plan.finish

  var best = plan, has_changed = true
  while has_changed {
    // Steps on one tick go in the design's order, which may let one of them begin earlier.
    in_order = best.steps.sorted_by(step => (step.at, step.kind))
    has_changed = in_order != best.steps
    if has_changed {
      best = village.schedule(rules, in_order.map(step => step.kind), best.finish)
        else panic("the order within a tick makes no difference")
    }

    for i in reverse 0..best.steps.size {
      kind = best.steps[i].kind
      least = rules.required.get(kind) - rules.start_counts.get(kind)
      if best.steps.count(step => step.kind == kind) == least { continue }

      var order = best.steps.map(step => step.kind)
      order.remove(i)
      best = village.schedule(rules, order, best.finish) else continue
      has_changed = true
    }
  }

  best
}

// Only a plan that's faster than the best so far is of interest.
fn deadline(best: Plan?) -> Int {
  if best is some(plan) { plan.finish - 1 } else { last_tick }
}

fn next_layer(
  rules: Rules,
  agenda: Agenda,
  outlook: Outlook,
  layer: [Group],
  deadline: Int,
) -> List<Group> {
  var sources = Map<Counts, List<Source>>()
  for index, group in layer {
    for kind, blueprint in rules.blueprints {
      if group.begun.get(kind) == agenda.most_finished(kind, agenda.deadline) { continue }
      if not group.begun.covers(blueprint.price.finished) { continue }
      if not group.begun.covers(blueprint.price.idle) { continue }
      var begun = group.begun
      begun.add(kind, 1)
      sources.get_or_insert(begun, []).push(Source { group: index, kind })
    }
  }

  parallel.map(sources.entry_list(), entry => {
    Group.from_sources(rules, agenda, outlook, entry.key, entry.value, layer, deadline)
  })
}

// Returns each state's link, which is all that's kept of a layer once the next one is made.
fn number_states(edit layer: [Group]) -> List<Link> {
  var links = List<Link>()
  for edit group in layer {
    group.first_number = links.size
    for state in group.states { links.push(state.link) }
  }

  links
}

// Follows the links back from a state whose layer comes after all those in the history.
fn order_of(last: Link, history: [List<Link>]) -> List<KindId> {
  var order = List<KindId>(), link = last
  for links in reverse history {
    order.push(link.kind)
    link = links[link.parent]
  }

  order.reversed()
}
