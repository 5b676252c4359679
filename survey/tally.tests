test "a clean sweep's margin leaves room for odds that often give one" {
  // Where the first player wins 98% of games and loses the rest, one survey in eight sweeps 100.
  sweep = each(Tally { first_wins: 100 }, Tally { second_wins: 100 })
  expect sweep.margin() is some(margin) and 1.0 - margin <= 0.98 - 0.02
}
