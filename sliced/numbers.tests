import ./samples { in_lane, number_of }

expect [0, 7, 8, 511, 512, 16_383, 16_384].map(digits_for) == [3, 3, 4, 9, 14, 14, 32]

test "sums, differences and comparisons match ordinary arithmetic" {
  large = number_of(63, lane => lane % 57)
  small = number_of(63, lane => lane % 8)
  var sum = copy large, difference = copy large
  increment(edit sum, small[0])
  wrapped = decrement(edit difference, small[0])
  expect row.is_empty(equals(large, 64))
  for lane in 0..row.lanes {
    (a, b) = (lane % 57, lane % 8)
    expect in_lane(sum, lane) == a + b % 2
    expect in_lane(difference, lane) == (a - b % 2).floor_mod(64)
    expect row.has(wrapped, lane) == (a < b % 2)
    expect row.has(is_less(large, small), lane) == (a < b)
    expect row.has(equals(large, 37), lane) == (a == 37)
  }
}

test "a histogram counts only the given lanes, and leaves none of them out" {
  number = number_of(7, lane => lane % 4)
  expect histogram(number, row.first_lanes(6), 4) == [2, 2, 1, 1, 0]
  expect histogram(number, row.first_lanes(3), 2) == [1, 1, 1]
  expect histogram(number, row.first_lanes(4), 2) is none
  expect histogram(number, row.zeros, 0) == [0]
}
