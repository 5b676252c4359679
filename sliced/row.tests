test "the first lanes are set, and no others" (size: LaneCount) {
  row = first_lanes(size)
  expect count(row) == size and is_empty(row) == (size == 0)
  expect has_any(inverse(row)) == (size < lanes)
  for lane in 0..lanes { expect has(row, lane) == (lane < size) }
}
