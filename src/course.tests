import ./parse

test "what gathers or houses is never pinned, and nor is what it depends on" {
  design = parse.design("""
    resource gold cap 99
    worker builder start 1 limit 1
    building house limit 1 time 1 uses builder houses 9 start 1
    building mine limit 1 time 1 uses builder
    worker miner limit 1 time 1 needs 1 mine yields 1 gold
    building barracks limit 1 time 1 uses builder
    worker archer limit 1 time 1 uses barracks
    goal 1 archer
    """)
  pinned = Pinning.all.map(pinning => {
    pinned_kinds(design, pinning).map(is_pinned => if is_pinned { "x" } else { "-" }).join("")
  })

  expect pinned == ["----xx", "-----x", "------"]
}

test "a pinning that changes nothing is skipped" {
  expect Pinning.all_kinds.next(parse.design("building hut limit 1 time 1 goal 1 hut")) == :no_kinds
  expect Pinning.all_kinds.next(parse.design("resource wood cap 1 goal 1 wood")) is none
}
