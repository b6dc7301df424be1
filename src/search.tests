import ./model
import ./parse
import ./referee
import ./samples { small_design }

fn plan_for(text: Str) -> Plan? { search(Rules.new(parse.design(text))).plan }

test "it's as fast as trying everything on every tick" (seed: u64) {
  design = small_design(seed)
  plan = search(Rules.new(design)).plan
  expect plan?.finish == model.fastest_finish(design)
  if plan is some(found) { _ = referee.replay(design, found) }
}

test "a worker is bought only when it pays for itself" {
  camp = """
    resource wood start 10 cap 1000
    worker cutter start 1 limit 2 time 5 cost 10 wood yields 1 wood
    """
  expect plan_for("{camp} goal 20 wood") == Plan { steps: [], finish: 10 }
  expect plan_for("{camp} goal 105 wood")?.finish == 55
}

test "a goal that's already met takes no time" {
  expect plan_for("resource wood start 5 cap 5 goal 5 wood") == Plan { steps: [], finish: 0 }
}

test "two buildings that need each other can't be built" {
  expect plan_for("building a limit 1 time 1 needs 1 b building b limit 1 time 1 uses a goal 1 a")
    is none
}
