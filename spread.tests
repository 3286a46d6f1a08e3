fn margin_of(rewards: [F64]) -> F64 {
  // The rewards are dealt out to some of the spreads, and the rest stay empty.
  var spreads = List.filled(5, Spread())
  used = each(1..=3)
  for at, reward in rewards { spreads[1 + at % used].add(reward) }
  Doubt(spreads, 1.0).margin
}

expect margin_of([]) == 0.0
expect margin_of([0.1, 0.1, 0.1]) == 0.0
expect margin_of([1e100, -1e100, 1e100]).is_finite()

test "the margin is the standard deviation times the root of the count's logarithm" {
  offset = each(0.0, 1e9)
  rewards = [2.0, 4.0, 4.0, 4.0, 5.0, 5.0, 7.0, 9.0].map(reward => reward + offset)
  expect (margin_of(rewards) - 2.0 * F64(8).ln().sqrt()).abs() < 1e-6
}

test "only an estimate that's below the typical reward is pulled toward it" {
  doubt = Doubt { typical: 10.0, typical_weight: 4.0, margin: 2.0 }
  expect doubt.upper_bound(0.0, 3) == 6.0 and doubt.upper_bound(20.0, 3) == 21.0
}
