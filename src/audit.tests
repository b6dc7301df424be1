import ./counts { KindId }
import ./design { last_tick }
import ./limits { FakeLimits, Limits }
import ./parse
import ./quotas
import ./referee
import ./samples { mixed_opening, odd_design, overflowing, played_at_random, shuffled, with_listed }
import ./search
import ./village

with Limits = FakeLimits {}

fn within_quotas(design: Design, order: [KindId]) -> List<KindId> {
  var room = quotas.most_useful(design).map(most => Int(most)), kept = List<KindId>()
  for id in order {
    room[id] -= 1
    if room[id] >= design.kinds[id].start { kept.push(id) }
  }

  kept
}

fn expect_admits_random_play(sample: Design, seed: u64) {
  (design, order, deadline) = played_at_random(sample, seed)
  rules = Rules.new(design)
  var plan = village.schedule(rules, within_quotas(design, order), deadline)
    else panic("a purchase beyond the quotas was needed")
  plan.steps.retain(step => step.at + design.kinds[step.kind].time <= plan.finish)
  _ = referee.replay(design, plan)
  expect admits(design, plan)
}

test "no shortcut rules out a random plan in a large design" (seed: u64) {
  for round in 0..4 {
    expect_admits_random_play(odd_design(seed, kinds: 4 + 3 * round, scale: 3), seed)
    expect_admits_random_play(mixed_opening(seed, scale: 1 + round), seed)
    expect_admits_random_play(overflowing(mixed_opening(seed, scale: 1 + round), seed), seed)
  }
}

test "no shortcut rules out the fastest plan" (seed: u64) {
  design = shuffled(each(odd_design(seed, kinds: 6), mixed_opening(seed)), seed)
  expect admits(design, search.search(design).plan else return)
}

test "no shortcut rules out the fastest plan after listed steps" (seed: u64) {
  design = with_listed(each(odd_design(seed, kinds: 6), mixed_opening(seed)), seed)
  expect admits(design, search.search(design).plan else return)
}

const camp = """
  resource wood cap 99
  building mill start 1 limit 1 yields 2 wood
  building hut limit 2 time 5 cost 20 wood
  """

// The shortcuts are right to rule these out, which shows that the audit would notice.
test "a plan that doesn't work isn't admitted" {
  design = parse.design("{camp} goal 1 hut")
  hut = Step { kind: 1, at: 10 }
  expect admits(design, Plan { steps: [hut], finish: 15 })
  expect not admits(design, Plan { steps: [Step { ..hut, at: 9 }], finish: 14 })
  expect not admits(design, Plan { steps: [Step { ..hut, at: 11 }], finish: 15 })
  expect not admits(design, Plan { steps: [], finish: last_tick })
  expect not admits(design, Plan { steps: [hut, Step { ..hut, at: 20 }], finish: 25 })
  expect not admits(
    parse.design(
      "{camp} building gate limit 1 time 1 uses mill building wall limit 1 time 1 uses mill goal 1 gate 1 wall"
    ),
    Plan { steps: [Step { kind: 2, at: 0 }, Step { kind: 3, at: 0 }], finish: 1 },
  )
}
