import ./design { Design, last_tick }
import ./parse
import ./referee
import ./samples { mixed_opening, odd_design, overflowing, scarce_design, with_listed }

fn drafted(design: Design, wishes: [KindId], deadline: Tick = last_tick) -> Plan? {
  rules = Rules.new(design)
  var rng = random.new(0), stint = Stint.endless()
  Draft.new(rules).complete(wishes, deadline, edit rng, edit stint)
}

test "whatever is wished for, the plan is legal and makes each step at its first chance" (
  seed: u64,
  wishes: List<u8>,
) {
  sample = each(odd_design(seed), scarce_design(seed), overflowing(mixed_opening(seed), seed))
  design = each(sample, with_listed(sample, seed))
  plan = drafted(design, wishes.map(wish => KindId(Int(wish) % design.kinds.size))) else return
  _ = referee.replay(design, plan)
  added = plan.steps[design.listed.size..].map(step => step.kind)
  expect village.schedule(Rules.new(design), added, last_tick) == plan
}

test "a wish comes after the needs, income, storage and housing that it lacks" {
  design = parse.design("""
    resource wood cap 5
    building hut limit 9 time 1 houses 1
    worker cutter limit 9 time 1 yields 1 wood
    building shed limit 9 time 1 cost 5 wood stores 5 wood
    building yard limit 9 time 1
    building forge limit 9 time 1
    building keep limit 1 time 1 cost 15 wood needs 2 forge uses yard
    building folly limit 1 time 1 needs 1 folly
    building flag limit 1 time 1
    goal 1 flag
    """)
  wishes = parse.order(design, "folly, keep") + parse.order(design, "keep")
  plan = drafted(design, wishes) else panic("the goal is in reach")
  expect plan.steps.map(step => step.kind)
    == parse.order(design, "2 forge, yard, hut, cutter, 2 shed, keep, flag")
  expect drafted(design, wishes, plan.finish) == plan
  expect drafted(design, wishes, plan.finish - 1) is none
}
