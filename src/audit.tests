import random
import ./counts { KindId }
import ./design { Goal, last_tick }
import ./parse
import ./quotas
import ./referee
import ./samples { mixed_opening, odd_design, shuffled }
import ./search
import ./village

// Makes random purchases, and then sets a goal that they only just meet. That gives a plan with
// little slack for a design of any size, with no search to say what's fastest.
fn played_at_random(take design: Design, seed: u64) -> (Design, List<KindId>, Int) {
  var rng = random.new(seed), order = List<KindId>()
  rules = Rules.new(design)
  var village = Village.at_start(rules), begun = design.kinds.map(kind => kind.start)
  for _ in 0..rng.below(60) {
    id = rng.below(design.kinds.size)
    var buyer = copy village
    if begun[id] == design.kinds[id].limit { continue }
    if not buyer.buy(rules, id, village.now + 30) { continue }
    village = buyer
    begun[id] += 1
    order.push(id)
  }

  finish = (village.jobs.first()?.finish else 0) + if rng.chance(0.5) { 0 } else { rng.below(20) }
  village.advance_to(rules, max(finish, village.now))
  design.goal = Goal {
    stock: List.filled_by(design.resources.size, r => {
      if rng.chance(0.7) { village.stock.get(r) } else { 0 }
    }),
    counts: begun.map(count => if rng.chance(0.6) { count } else { 0 }),
  }

  for id, edit kind in design.kinds {
    if rng.chance(0.7) { kind.limit = begun[id] }
  }

  (design, order, village.now)
}

fn within_quotas(design: Design, order: [KindId]) -> List<KindId> {
  var room = quotas.most_useful(design).map(most => Int(most)), kept = List<KindId>()
  for id in order {
    room[id] -= 1
    if room[id] >= design.kinds[id].start { kept.push(id) }
  }

  kept
}

fn expect_admits_random_play(sample: Design, seed: u64) {
  (design, order, deadline) = played_at_random(sample, seed)
  rules = Rules.new(design)
  var plan = village.schedule(rules, within_quotas(design, order), deadline)
    else panic("a purchase beyond the quotas was needed")
  plan.steps.retain(step => step.at + design.kinds[step.kind].time <= plan.finish)
  _ = referee.replay(design, plan)
  expect admits(design, plan)
}

test "no shortcut rules out a random plan in a large design" (seed: u64) {
  for round in 0..4 {
    expect_admits_random_play(odd_design(seed, kinds: 4 + 3 * round, scale: 3), seed)
    expect_admits_random_play(mixed_opening(seed, scale: 1 + round), seed)
  }
}

test "nor the fastest plan" (seed: u64) {
  design = shuffled(each(odd_design(seed, kinds: 6), mixed_opening(seed)), seed)
  expect admits(design, search.search(design, () => false).plan else return)
}

const camp = """
  resource wood cap 99
  building mill start 1 limit 1 yields 2 wood
  building hut limit 2 time 5 cost 20 wood
  """

// The shortcuts are right to rule these out, which shows that the audit would notice.
test "a plan that doesn't work isn't admitted" {
  design = parse.design("{camp} goal 1 hut")
  hut = Step { kind: 1, at: 10 }
  expect admits(design, Plan { steps: [hut], finish: 15 })
  expect not admits(design, Plan { steps: [Step { ..hut, at: 9 }], finish: 14 })
  expect not admits(design, Plan { steps: [Step { ..hut, at: 11 }], finish: 15 })
  expect not admits(design, Plan { steps: [], finish: last_tick })
  expect not admits(design, Plan { steps: [hut, Step { ..hut, at: 20 }], finish: 25 })
  expect not admits(
    parse.design(
      "{camp} building gate limit 1 time 1 uses mill building wall limit 1 time 1 uses mill goal 1 gate 1 wall"
    ),
    Plan { steps: [Step { kind: 2, at: 0 }, Step { kind: 3, at: 0 }], finish: 1 },
  )
}
