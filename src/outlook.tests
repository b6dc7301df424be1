import ./agenda { Agenda }
import ./parse

fn rules_for(text: Str) -> Rules {
  design = parse.design(text)
  Rules.new(design).keeping_to(Agenda.new(design, last_tick))
}

fn is_hopeless_at_start(text: Str, deadline: Int) -> Bool {
  rules = rules_for(text)
  var outlook = Outlook.new(rules, rules.start_counts, deadline)
  outlook.is_hopeless(rules, Village.at_start(rules))
}

// Expects the bound to allow this deadline and no earlier one.
fn expect_bound(text: Str, ticks: Int) {
  expect not is_hopeless_at_start(text, ticks)
  expect is_hopeless_at_start(text, ticks - 1)

  rules = rules_for(text)
  var outlook = Outlook.new(rules, rules.start_counts, ticks + 100)
  expect outlook.slack(rules, Village.at_start(rules)) == 100
}

const army = """
  building forge     limit 1  time 7
  building barracks  limit 2  time 10  needs 1 forge
  worker archer      limit 9  time 3   uses barracks
  goal 5 archer
  """

test "needs and busy workplaces add up to a lead" { expect_bound(army, 26) }

test "a cost is due when its job has to begin" {
  expect_bound(
    """
      resource wood cap 99
      building mill start 1 limit 1 yields 2 wood
      building hut limit 1 time 5 cost 20 wood
      goal 1 hut
      """,
    15,
  )
}

test "a purchase that the goal asks for isn't charged twice" {
  expect_bound(
    """
      resource wood start 10 cap 99
      building mill limit 1 time 5 cost 10 wood yields 1 wood
      goal 1 mill, 3 wood
      """,
    8,
  )
}

test "two resources compete for one workplace" {
  expect_bound(
    """
      resource wood cap 99  resource food cap 99
      building hall start 1 limit 1
      worker cutter limit 1 time 10 uses hall yields 1 wood
      worker farmer limit 1 time 10 uses hall yields 1 food
      goal 20 wood, 20 food
      """,
    35,
  )
}

test "at a shared workplace, the best yield goes first and at the lowest price" {
  expect_bound(
    """
      resource wood cap 100
      building hall start 1 limit 1
      worker novice limit 1 time 10 cost 5 wood uses hall yields 1 wood
      worker expert limit 1 time 10 uses hall yields 3 wood
      goal 100 wood
      """,
    38,
  )
}
