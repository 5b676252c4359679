part of fold

// As many lanes leave as arrive, and that's at least one if any is left.
spec fn makes_progress(left: u64, free: u64, distance: Int, arrivals: u64) -> Bool {
  require 0 <= distance < 64

  moved = arrivals.count_ones()
  (left == 0 or moved > 0)
    and (free & ~arrivals).count_ones() == free.count_ones() - moved
    and (left & ~arrivals.rotate_right(distance)).count_ones() == left.count_ones() - moved
}

proof fn shift_makes_progress(left: u64, free: u64, distance: Int, arrivals: u64) {
  require left.count_ones() <= free.count_ones(), 0 <= distance < 64
  require distance == (free.trailing_zeros() - left.trailing_zeros()) & 63
  require arrivals == left.rotate_left(distance) & free
  claim makes_progress(left, free, distance, arrivals)

  first_lane_arrives(left, free)
  only_those_left_leave(left, free, distance)
  only_zero_has_none(left)
  only_zero_has_none(free)
  only_zero_has_none(arrivals)
  rotating_keeps_count(arrivals, distance)
  counts_subtract(free, arrivals)
  counts_subtract(left, arrivals.rotate_right(distance))
}

proof fn first_lane_arrives(left: u64, free: u64) {
  spec distance = (free.trailing_zeros() - left.trailing_zeros()) & 63
  claim left == 0 or free == 0 or left.rotate_left(distance) & free != 0 by bits
}

proof fn only_those_left_leave(left: u64, free: u64, distance: Int) {
  require 0 <= distance < 64
  claim (left.rotate_left(distance) & free).rotate_right(distance) & ~left == 0 by bits
}

proof fn only_zero_has_none(word: u64) { claim (word.count_ones() == 0) == (word == 0) by bits }

proof fn counts_subtract(whole: u64, part: u64) {
  require part & ~whole == 0
  claim (whole & ~part).count_ones() == whole.count_ones() - part.count_ones()

  prove (whole & ~part) | part == whole by bits

  row.disjoint_counts_add(whole & ~part, part)
}

proof fn rotating_keeps_count(word: u64, distance: Int) {
  require 0 <= distance < 64
  claim word.rotate_right(distance).count_ones() == word.count_ones()

  if distance > 0 {
    spec nearly = word.rotate_right(distance - 1)
    rotating_keeps_count(word, distance - 1)
    prove word.rotate_right(distance) == nearly.rotate_right(1) by bits
    turn_keeps_count(nearly)
  }
}

proof fn turn_keeps_count(word: u64) {
  claim word.rotate_right(1).count_ones() == word.count_ones() by bits
}

proof fn fewer_lanes(now: Half, before: Half) {
  require any k in 0..half.words { before[k] != 0 }
  require every k in 0..half.words {
    now[k].count_ones() + Int(before[k] != 0) <= before[k].count_ones()
  }

  claim row.size_of(now) < row.size_of(before)

  prove every end in 0..=half.words {
    row.size_of(now[..end]) + Int(any k in 0..end { before[k] != 0 }) <= row.size_of(before[..end])
  }
}
