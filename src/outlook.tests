import ./agenda { Impossible }
import ./design { Tick }
import ./parse
import ./rules { Rules }

fn margin_at_start(text: Str, deadline: Tick) -> F32 {
  design = parse.design(text)
  rules = Rules.new(design)
  outlook = Outlook.new(design, Agenda.new(design, deadline) catch Impossible {} { return -1.0 })
  var dues = Dues.new()
  outlook.work_out(rules.start_counts, edit dues)
  outlook.margin(edit dues, Village.at_start(rules))
}

// Expects the bound to allow this deadline and no earlier one.
fn expect_bound(text: Str, ticks: Tick) {
  expect margin_at_start(text, ticks) >= 0.0
  expect margin_at_start(text, ticks - 1) < 0.0
  expect margin_at_start(text, ticks + 100) >= margin_at_start(text, ticks)
}

test "a cost is due when its job has to begin" {
  expect_bound(
    """
      resource wood cap 99
      building mill start 1 limit 1 yields 2 wood
      building hut limit 1 time 5 cost 20 wood
      goal 1 hut
      """,
    15,
  )
}

test "a purchase that the goal asks for isn't charged twice" {
  expect_bound(
    """
      resource wood start 10 cap 99
      building mill limit 1 time 5 cost 10 wood yields 1 wood
      goal 1 mill, 3 wood
      """,
    8,
  )
}

test "two resources compete for one workplace" {
  expect_bound(
    """
      resource wood cap 99  resource food cap 99
      building hall start 1 limit 1
      worker cutter limit 1 time 10 uses hall yields 1 wood
      worker farmer limit 1 time 10 uses hall yields 1 food
      goal 20 wood, 20 food
      """,
    35,
  )
}

test "at a shared workplace, the best yield goes first" {
  expect_bound(
    """
      resource wood cap 100
      building hall start 1 limit 1
      worker novice limit 1 time 10 cost 5 wood uses hall yields 1 wood
      worker expert limit 1 time 10 uses hall yields 3 wood
      goal 100 wood
      """,
    40,
  )
  expect_bound(
    """
      resource wood cap 100
      building hall start 1 limit 1
      worker novice limit 1 time 10 uses hall yields 1 wood
      worker expert limit 1 time 10 uses hall yields 3 wood
      goal 100 wood
      """,
    38,
  )
}

test "a costly gatherer doesn't raise the price of a cheap one" {
  expect_bound(
    """
      resource wood start 10 cap 200
      building hall start 1 limit 1
      worker cutter limit 3 time 10 uses hall yields 1 wood
      worker lord limit 1 time 10 cost 200 wood uses hall yields 1 wood
      goal 70 wood
      """,
    40,
  )
}
