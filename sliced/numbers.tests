import ./statistics { looks_uniform }

fn number_of(limit: Size, value: fn(Lane) -> Int) -> List<Row> {
  var number = zero(limit)
  for lane in 0..row.lanes {
    for i, edit digit in number {
      digit[lane / 64] |= u64((value(lane) >> i) & 1) << (lane % 64)
    }
  }

  number
}

test "every combination of seven rows is counted" {
  counted = count_group(number_of(127, lane => lane % 128))
  for lane in 0..row.lanes { expect in_lane(counted, lane) == (lane % 128).count_ones() }
}

test "sums, differences and comparisons match ordinary arithmetic" {
  large = number_of(63, lane => lane % 57)
  small = number_of(63, lane => lane % 8)
  var sum = copy large, difference = copy large
  add(edit sum, [small[0], small[1], small[2]])
  wrapped = subtract(edit difference, [small[0], small[1], small[2]])
  expect wrapped == is_less(large, small)
  expect row.is_empty(equals(large, 64))
  for lane in 0..row.lanes {
    (a, b) = (lane % 57, lane % 8)
    expect in_lane(sum, lane) == a + b
    expect in_lane(difference, lane) == (a - b).floor_mod(64)
    expect row.has(wrapped, lane) == (a < b)
    expect row.has(equals(large, 37), lane) == (a == 37)
  }
}

test "a draw is uniform, whatever the limits of the lanes beside it" {
  limits = [0, 1, 2, 4, 5, 7, 8, 40, 64]
  highest = number_of(255, lane => limits[lane % limits.size])
  var dice = Dice(1, 0), drawn = number_of(255, _ => 255)
  var counts = limits.map(limit => List.filled(limit + 1, 0))
  for _ in 0..200 {
    draw(edit dice, highest, row.ones, edit drawn)
    for lane in 0..row.lanes { counts[lane % limits.size][in_lane(drawn, lane)] += 1 }
  }

  for of_limit in counts { expect looks_uniform(of_limit) }
}
