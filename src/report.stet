// Words the answer for the designer.
import unicode { Align }
import ./comparison { Comparison, Loss }
import ./counts { KindId }
import ./design { Design, last_tick }
import ./limits { Limit }
import ./referee { Entry, Lack, Stuck, Timeline }
import ./tally { Tally }

pub spec fn says_fastest(text: [u8]) -> Bool { "Fastest".bytes.is_prefix_of(text) }
pub spec fn says_out_of_reach(text: [u8]) -> Bool { "No plan meets".bytes.is_prefix_of(text) }

pub spec fn says_at_best(text: [u8]) -> Bool { "This order takes".bytes.is_prefix_of(text) }

pub fn headline(finish: Int?, stopped_by: Limit?) -> Text {
  spec is_complete = stopped_by is none
  claim not says_at_best(result)
  claim says_fastest(result) == (is_complete and finish is not none)
  claim says_out_of_reach(result) == (is_complete and finish is none)
  claim if is_complete and finish is some(ticks) {
    "Fastest plan: {ticks.with_noun("tick", "ticks")}.".bytes.is_prefix_of(result.bytes)
  }

  match (finish.map(ticks => ticks.with_noun("tick", "ticks")), stopped_by) {
    (some(time), none) => "Fastest plan: {time}. Every other branch was ruled out.\n"
    (some(time), some(limit)) => "Best plan found: {time}. {untried(limit, "settle")}\n"
    (none, none) => "No plan meets the goal within {last_tick.with_commas()} ticks.\n"
    (none, some(limit)) => "No plan was found. {untried(limit, "settle")}\n"
  }
}

fn untried(limit: Limit, verb: Str) -> Text {
  "Some branches weren't tried, so raise --{limit.name}-limit to {verb} it."
}

pub fn order_headline(design: Design, compared: Comparison) -> Text {
  claim not says_fastest(result)
  claim says_at_best(result) == (compared is :settled(_, _, _) | :uncompared(_, _))
  claim says_out_of_reach(result) == (compared is :dead_end(_))
  claim if compared is :settled(plan, fastest, _) {
    result
      == "This order takes {plan.finish.with_noun("tick", "ticks")} at best. The fastest plan takes {fastest.with_noun("tick", "ticks")}.\n"
  }

  match compared {
    :settled(plan, fastest, _) =>
      "{at_best(plan.finish)} The fastest plan takes {fastest.with_noun("tick", "ticks")}.\n"
    :uncompared(plan, limit) => "{at_best(plan.finish)} {untried(limit, "compare")}\n"
    :unsettled(plan, limit) => headline(plan?.finish, limit)
    :dead_end(0) => headline(none, none)
    :dead_end(step) =>
      "No plan meets the goal after {step_name(design, step, design.listed[step - 1].kind)}.\n"
  }
}

fn at_best(finish: Int) -> Text {
  "This order takes {finish.with_noun("tick", "ticks")} at best."
}

pub fn stuck_step(design: Design, order: [KindId], stuck: Stuck) -> Text {
  "Step {stuck.made.size + 1} ({design.kinds[order[stuck.made.size]].name}) can't be made. "
    + "It's held up by: {causes(design, stuck.held_up_by)}.\n"
}

pub fn losses(design: Design, lost: [Loss]) -> Text {
  listing("Ticks lost", lost.map(loss => {
    "{loss.after - loss.before} at {step_name(design, loss.step, design.listed[loss.step - 1].kind)}"
  }))
}

// Names the first of the order's steps that's not among the design's listed ones, if any.
pub fn dropped_step(design: Design, order: [KindId]) -> Text {
  kind = order.get(design.listed.size) else return ""
  "The goal is met before {step_name(design, design.listed.size + 1, kind)}.\n"
}

fn step_name(design: Design, number: Int, kind: KindId) -> Text {
  "step {number} ({design.kinds[kind].name})"
}

pub fn out_of_reach(reasons: [Text]) -> Text {
  claim says_out_of_reach(result) and not says_fastest(result)

  "No plan meets the goal:\n" + reasons.map(reason => "- {reason}\n").join("")
}

// Each step after the listed ones has `added_mark` before its name.
pub fn timeline(design: Design, played: Timeline, added_mark: Str = "") -> Text {
  var rows: List<List<Text>> = [["tick", "step", "ready", "waited", "held up by"]]
  var alignments: List<Align> = [:right, :left, :right, :right, :left]
  for resource in design.resources {
    rows[0].push(resource.name)
    alignments.push(:right)
  }

  var begun = design.kinds.map(kind => Int(kind.start))
  for position, entry in played.entries {
    var row: List<Text> = ["{entry.at}"]
    if entry.kind is some(id) {
      kind = design.kinds[id]
      begun[id] += 1
      name = if position < design.listed.size { kind.name } else { added_mark + kind.name }
      row.push(if kind.limit == 1 { name } else { "{name} #{begun[id]}" })
      row.push("{entry.at + kind.time}")
    } else {
      row += ["goal met", ""]
    }

    row.push(if entry.waited == 0 { "" } else { "{entry.waited}" })
    row.push(causes(design, entry.held_up_by))
    rows.push(row + entry.stock_left.map(amount => "{amount}"))
  }

  unicode.format_table(rows, alignments)
    + "\n"
    + waits(design, played.entries)
    + overflow(design, played.overflow)
}

pub fn effort(tally: Tally) -> Text {
  "States examined: {tally.examined.with_commas()}, of which {tally.beaten.with_commas()} were "
    + "beaten by another and {tally.too_slow.with_commas()} were too slow."
}

fn causes(design: Design, lacks: [Lack]) -> Text {
  lacks.map(lack => describe(design, lack)).join(", ")
}

fn describe(design: Design, lack: Lack) -> Text {
  match lack {
    :resource(r) => design.resources[r].name
    :storage(r) => "{design.resources[r].name} storage"
    :housing => "housing"
    :unfinished(kind) => "{design.kinds[kind].name} unfinished"
    :busy(kind) => "{design.kinds[kind].name} busy"
  }
}

// A wait with two causes counts in full against both, except that a resource and its storage divide
// it. The steps on one tick share a wait.
fn waits(design: Design, entries: [Entry]) -> Text {
  var ticks = Map<Lack, Int>()
  for together in entries.chunks_by(entry => entry.at) {
    lacks = Set.of(together.flat_map(entry => copy entry.held_up_by))
    Entry { waited, ticks_full, .. } = together[0]
    for lack in lacks {
      ticks.get_or_insert(lack, 0) += match lack {
        :storage(r) => ticks_full[r]
        :resource(r) => waited - ticks_full[r]
        :housing | :unfinished(_) | :busy(_) => waited
      }
    }
  }

  longest_first = ticks.entry_list().sorted_by(wait => -wait.value)
  listing(
    "Ticks held up by",
    longest_first.map(wait => "{describe(design, wait.key)} {wait.value}"),
  )
}

fn overflow(design: Design, lost: [Int]) -> Text {
  var items = List<Text>()
  for r, amount in lost {
    if amount > 0 { items.push("{amount} {design.resources[r].name}") }
  }

  listing("Lost to full storage", items)
}

fn listing(title: Str, items: [Text]) -> Text {
  if items.is_empty() { "" } else { "{title}: {items.join(", ")}.\n" }
}
