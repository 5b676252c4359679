import ./samples { number_of }

test "every combination of seven rows is counted" {
  counted = count_group(number_of(127, lane => lane % 128))
  for lane in 0..row.lanes { expect in_lane(counted, lane) == (lane % 128).count_ones() }
}

test "sums, differences and comparisons match ordinary arithmetic" {
  large = number_of(63, lane => lane % 57)
  small = number_of(63, lane => lane % 8)
  var sum = copy large, difference = copy large
  add(edit sum, [small[0], small[1], small[2]])
  wrapped = subtract(edit difference, [small[0], small[1], small[2]])
  expect wrapped == is_less(large, small)
  expect row.is_empty(equals(large, 64))
  for lane in 0..row.lanes {
    (a, b) = (lane % 57, lane % 8)
    expect in_lane(sum, lane) == a + b
    expect in_lane(difference, lane) == (a - b).floor_mod(64)
    expect row.has(wrapped, lane) == (a < b)
    expect row.has(equals(large, 37), lane) == (a == 37)
  }
}
