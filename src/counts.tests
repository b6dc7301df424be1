fn packed(plain: [Count; 32]) -> Counts {
  var counts = Counts.zero()
  for kind, n in plain { counts.add(kind, n) }
  counts
}

test "a change leaves the other kinds alone" (plain: [Count; 32], kind: KindId, n: Count) {
  var counts = packed(plain)
  counts.add(kind, n - plain[kind])
  for other in 0..32 {
    expect counts.get(other) == if other == kind { n } else { plain[other] }
  }
}

test "one short of any kind isn't enough" {
  var have = packed([127; 32])
  expect have.covers(packed([127; 32]))
  have.add(each(0..32), -1)
  expect not have.covers(packed([127; 32]))
  expect have.covers(packed([126; 32]))
}

test "whole counts add and subtract lane by lane" (a: [Count; 32], b: [Count; 32]) {
  var part = a, rest = a
  for kind in 0..32 {
    (part[kind], rest[kind]) = (min(a[kind], b[kind]), max(a[kind] - b[kind], 0))
  }

  expect packed(part).plus(packed(rest)) == packed(a)
  expect packed(a).minus(packed(part)) == packed(rest)
}
