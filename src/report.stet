// Words the answer for the designer.
import unicode { Align }
import ./design { Design, last_tick }
import ./layer { Tally }
import ./referee { Entry, Lack, Timeline }
import ./search { Limit }

pub spec fn says_fastest(text: [u8]) -> Bool { "Fastest".bytes.is_prefix_of(text) }
pub spec fn says_out_of_reach(text: [u8]) -> Bool { "No plan meets".bytes.is_prefix_of(text) }

pub fn headline(finish: Int?, stopped_by: Limit?) -> Text {
  spec is_complete = stopped_by is none
  claim says_fastest(result) == (is_complete and finish is not none)
  claim says_out_of_reach(result) == (is_complete and finish is none)
  claim if is_complete and finish is some(ticks) {
    "Fastest plan: {ticks.with_noun("tick", "ticks")}.".bytes.is_prefix_of(result.bytes)
  }

  match (finish.map(ticks => ticks.with_noun("tick", "ticks")), stopped_by) {
    (some(time), none) => "Fastest plan: {time}. Every other branch was ruled out.\n"
    (some(time), some(limit)) => "Best plan found: {time}. {untried(limit)}\n"
    (none, none) => "No plan meets the goal within {last_tick.with_commas()} ticks.\n"
    (none, some(limit)) => "No plan was found. {untried(limit)}\n"
  }
}

fn untried(limit: Limit) -> Text {
  "Some branches weren't tried, so raise --{limit.name}-limit to settle it."
}

pub fn out_of_reach(reasons: [Text]) -> Text {
  claim says_out_of_reach(result) and not says_fastest(result)

  "No plan meets the goal:\n" + reasons.map(reason => "- {reason}\n").join("")
}

pub fn timeline(design: Design, played: Timeline) -> Text {
  var rows: List<List<Text>> = [["tick", "step", "ready", "waited", "held up by"]]
  var alignments: List<Align> = [:right, :left, :right, :right, :left]
  for resource in design.resources {
    rows[0].push(resource.name)
    alignments.push(:right)
  }

  var begun = design.kinds.map(kind => Int(kind.start))
  for entry in played.entries {
    var row: List<Text> = ["{entry.at}"]
    if entry.kind is some(id) {
      kind = design.kinds[id]
      begun[id] += 1
      row.push(if kind.limit == 1 { kind.name } else { "{kind.name} #{begun[id]}" })
      row.push("{entry.at + kind.time}")
    } else {
      row += ["goal met", ""]
    }

    row.push(if entry.waited == 0 { "" } else { "{entry.waited}" })
    row.push(entry.held_up_by.map(lack => describe(design, lack)).join(", "))
    rows.push(row + entry.stock_left.map(amount => "{amount}"))
  }

  unicode.format_table(rows, alignments)
    + "\n"
    + waits(design, played.entries)
    + overflow(design, played.overflow)
}

pub fn effort(tally: Tally) -> Text {
  "States examined: {tally.examined.with_commas()}, of which {tally.beaten.with_commas()} were "
    + "beaten by another and {tally.too_slow.with_commas()} were too slow."
}

fn describe(design: Design, lack: Lack) -> Text {
  match lack {
    :resource(r) => design.resources[r].name
    :storage(r) => "{design.resources[r].name} storage"
    :housing => "housing"
    :unfinished(kind) => "{design.kinds[kind].name} unfinished"
    :busy(kind) => "{design.kinds[kind].name} busy"
  }
}

// A wait with two causes counts in full against both, except that a resource and its storage divide
// it. The steps on one tick share a wait.
fn waits(design: Design, entries: [Entry]) -> Text {
  var ticks = Map<Lack, Int>()
  for together in entries.chunks_by(entry => entry.at) {
    causes = Set.of(together.flat_map(entry => copy entry.held_up_by))
    Entry { waited, ticks_full, .. } = together[0]
    for lack in causes {
      ticks.get_or_insert(lack, 0) += match lack {
        :storage(r) => ticks_full[r]
        :resource(r) => waited - ticks_full[r]
        :housing | :unfinished(_) | :busy(_) => waited
      }
    }
  }

  longest_first = ticks.entry_list().sorted_by(wait => -wait.value)
  listing(
    "Ticks held up by",
    longest_first.map(wait => "{describe(design, wait.key)} {wait.value}"),
  )
}

fn overflow(design: Design, lost: [Int]) -> Text {
  var items = List<Text>()
  for r, amount in lost {
    if amount > 0 { items.push("{amount} {design.resources[r].name}") }
  }

  listing("Lost to full storage", items)
}

fn listing(title: Str, items: [Text]) -> Text {
  if items.is_empty() { "" } else { "{title}: {items.join(", ")}.\n" }
}
