test "a clean sweep's margin leaves room for odds that often give one" {
  // Where the first player wins 98% of games and loses the rest, one survey in eight sweeps 100.
  sweep = each(Tally { first_wins: 100 }, Tally { second_wins: 100 })
  expect sweep.margin() is some(margin) and 1.0 - margin <= 0.98 - 0.02
}

// One way for a survey to turn out, and the number of orders that its games could come in.
data Sample { tally: Tally, orders: F64, edge: F64, margin: F64 }

fn every_sample(games: Size) -> List<Sample> {
  var samples = List<Sample>()
  for first_wins in 0..=games {
    for second_wins in 0..=games - first_wins {
      tally = Tally { first_wins, second_wins, draws: games - first_wins - second_wins }
      samples.push(Sample {
        tally,
        orders: choose(games, first_wins) * choose(games - first_wins, second_wins),
        edge: tally.edge() else panic("there are games"),
        margin: tally.margin() else panic("there are games"),
      })
    }
  }

  samples
}

fn choose(n: Int, k: Int) -> F64 {
  var ways = 1.0
  for i in 0..k { ways *= F64(n - i) / F64(i + 1) }
  ways
}

// Returns the exact chance that a survey's edge is within its margin of the true one, where the
// players win these percentages of all games.
fn confidence(samples: [Sample], first: Int, second: Int) -> F64 {
  true_edge = F64(first - second) / 100.0
  samples.sum(sample => if (sample.edge - true_edge).abs() > sample.margin {
    0.0
  } else {
    sample.orders * chance(first, sample.tally.first_wins)
      * chance(second, sample.tally.second_wins) * chance(100 - first - second, sample.tally.draws)
  })
}

fn chance(percent: Int, times: Int) -> F64 { (F64(percent) / 100.0).powi(times) }

test "a margin holds the true edge about 95% of the time, however lopsided the game" {
  games = each(1, 2, 5, 10, 30, 50, 100)
  samples = every_sample(games)
  var confidences = List<F64>()
  for first in 0..=100 by 4 {
    for second in 0..=100 - first by 4 { confidences.push(confidence(samples, first, second)) }
  }

  mean = confidences.sum() / F64(confidences.size)
  expect mean >= 0.95

  // A few games have too few results for every kind of odds to come near 95%.
  if games >= 30 {
    expect mean <= 0.97 and confidences.all(found => found >= 0.93)
  }
}

test "tallies that are added up keep the room that their uneven games need" {
  tilted = Tally { first_wins: 50, uneven_games: 50 }
  var total = Tally {}
  for _ in 0..10 { total.add(tilted) }
  expect total.margin() is some(margin) and 1.0 <= margin <= 1.1
}

test "a tally says how many of its games had any length" (lengths: List<u8>, other: Int) {
  var total = Tally {}
  for length in lengths {
    total.add(Tally { draws: 1, lengths: List.filled(length, 0) + [1] })
  }

  for asked in lengths.map(length => Int(length)) + [other, -1, total.lengths.size] {
    expect total.of_length(asked) == lengths.count(length => length == asked)
  }
}
