// Searches the orders in which things can be bought.
//
// Nothing has upkeep, so a purchase is never better for being put off. A plan is therefore just an
// order, with each purchase made as early as it can be. Layer n has the states after n purchases,
// in groups by what they bought. A group only reads the layer before it, so all cores can work on a
// layer without locks, and the answer is the same on every run.
import parallel
import ./counts { Counts, KindId }
import ./design { Plan, last_tick }
import ./group { Group, Link, Source, Tally }
import ./rules { Rules }
import ./village

pub data Outcome { plan: Plan?, tally: Tally }

pub fn search(rules: Rules) -> Outcome {
  var outcome = Outcome { plan: none, tally: Tally {} }
  var layer: List<Group> = [Group.at_start(rules, last_tick)], history = List<List<Link>>()
  while not layer.is_empty() {
    for group in layer {
      outcome.tally.add(group.tally)
      if group.arrival is some(arrival) and arrival.finish <= deadline(outcome.plan) {
        outcome.plan = village.schedule(rules, order_of(arrival.link, history), arrival.finish)
          else panic("an order that the search found can be played")
      }
    }

    layer.retain(group => not group.states.is_empty())
    history.push(number_states(edit layer))
    layer = next_layer(rules, layer, deadline(outcome.plan))
  }

  outcome
}

// Only a plan that's faster than the best so far is of interest.
fn deadline(best: Plan?) -> Int {
  if best is some(plan) { plan.finish - 1 } else { last_tick }
}

fn next_layer(rules: Rules, layer: [Group], deadline: Int) -> List<Group> {
  var sources = Map<Counts, List<Source>>()
  for index, group in layer {
    for kind, blueprint in rules.blueprints {
      if group.begun.get(kind) == blueprint.limit { continue }
      if not group.begun.covers(blueprint.price.finished) { continue }
      if not group.begun.covers(blueprint.price.idle) { continue }
      var begun = group.begun
      begun.add(kind, 1)
      sources.get_or_insert(begun, []).push(Source { group: index, kind })
    }
  }

  parallel.map(sources.entry_list(), entry => {
    Group.from_sources(rules, entry.key, entry.value, layer, deadline)
  })
}

// Returns each state's link, which is all that's kept of a layer once the next one is made.
fn number_states(edit layer: [Group]) -> List<Link> {
  var links = List<Link>()
  for edit group in layer {
    group.first_number = links.size
    for state in group.states { links.push(state.link) }
  }

  links
}

// Follows the links back from a state whose layer comes after all those in the history.
fn order_of(last: Link, history: [List<Link>]) -> List<KindId> {
  var order = List<KindId>(), link = last
  for links in reverse history {
    order.push(link.kind)
    link = links[link.parent]
  }

  order.reversed()
}
