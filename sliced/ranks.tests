import ./samples { in_lane, number_of }
import ./statistics { looks_uniform }

test "with any number of digits, a draw is below its count and spread evenly over it" {
  count = each(6, 12, 24, 48, 96, 192, 384, 12_288, 3 << 30)
  totals = number_of(count, _ => count)
  var dice = Dice(1, 0), ranks = Ranks(totals.size)
  var by_sixth = List.filled(6, 0), by_remainder = List.filled(6, 0)
  for _ in 0..20 {
    ranks.draw(edit dice, totals, row.ones)
    for lane in 0..row.lanes {
      rank = in_lane(ranks.latest(), lane)
      expect rank < count
      by_sixth[rank / (count / 6)] += 1
      by_remainder[rank % 6] += 1
    }
  }

  expect looks_uniform(by_sixth) and looks_uniform(by_remainder)
}

test "a draw is uniform, whatever the limits of the lanes beside it" {
  limits = [0, 1, 2, 4, 5, 7, 8, 40, each(64, 600)]
  totals = number_of(1023, lane => limits[lane % limits.size] + 1)
  var dice = Dice(1, 0), ranks = Ranks(totals.size)
  var counts = limits.map(limit => List.filled(limit + 1, 0))
  for _ in 0..200 {
    ranks.draw(edit dice, totals, row.ones)
    for lane in 0..row.lanes {
      counts[lane % limits.size][in_lane(ranks.latest(), lane)] += 1
    }
  }

  for of_limit in counts { expect looks_uniform(of_limit) }
}
