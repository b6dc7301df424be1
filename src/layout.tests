import ./samples { small_design }

fn summary(village: Village) -> (Tick, List<Stocks>, List<Counts>, List<(Tick, KindId)>) {
  (
    village.now,
    [village.stock, village.income, village.storage],
    [village.finished, village.idle],
    village.jobs.map(job => (job.finish, job.kind)).sorted(),
  )
}

test "a village comes back from its row" (seed: u64, picks: List<u8>) {
  rules = Rules.new(small_design(seed, most: 6))
  var village = Village.at_start(rules), loaded = Village.at_start(rules)
  var begun = copy rules.start_counts
  for pick in picks {
    kind = rules.blueprints.size - 1 - Int(pick) % 4
    if begun.get(kind) == rules.blueprints[kind].limit { continue }
    if village.buy(rules, kind, last_tick) { begun.add(kind, 1) }

    layout = Layout.new(rules, begun)
    var row = List<u64>()
    layout.append_row(village, edit row)
    expect row.size == layout.row_size
    layout.load(rules, row, village.now, edit loaded)
    expect summary(loaded) == summary(village)
    expect loaded.next_event() == village.next_event()
  }
}
