part of fold

// As many lanes leave as arrive, and that's at least one if any is left.
spec fn makes_progress(left: u64, free: u64, distance: Int, arrivals: u64) -> Bool {
  require 0 <= distance < 64

  moved = arrivals.count_ones()
  (left == 0 or moved > 0)
    and (free & ~arrivals).count_ones() == free.count_ones() - moved
    and (left & ~arrivals.rotate_right(distance)).count_ones() == left.count_ones() - moved
}

proof fn shift_makes_progress(left: u64, free: u64, distance: Int, arrivals: u64) {
  require left.count_ones() <= free.count_ones(), 0 <= distance < 64
  require distance == (free.trailing_zeros() - left.trailing_zeros()) & 63
  require arrivals == left.rotate_left(distance) & free
  claim makes_progress(left, free, distance, arrivals)

  first_lane_arrives(left, free)
  only_those_left_leave(left, free, distance)
  only_zero_has_none(left)
  only_zero_has_none(arrivals)
  rotating_keeps_count(arrivals, distance)
  counts_subtract(free, arrivals)
  counts_subtract(left, arrivals.rotate_right(distance))
}

proof fn first_lane_arrives(left: u64, free: u64) {
  spec distance = (free.trailing_zeros() - left.trailing_zeros()) & 63
  claim left == 0 or free == 0 or left.rotate_left(distance) & free != 0

  if left != 0 and free != 0 {
    spec seat = free.trailing_zeros()
    rotation_turns_bits(left, distance, seat)
  }
}

proof fn only_those_left_leave(left: u64, free: u64, distance: Int) {
  require 0 <= distance < 64
  claim (left.rotate_left(distance) & free).rotate_right(distance) & ~left == 0 by bits
}

proof fn only_zero_has_none(word: u64) { claim (word.count_ones() == 0) == (word == 0) by bits }

proof fn counts_subtract(whole: u64, part: u64) {
  require part & ~whole == 0
  claim (whole & ~part).count_ones() == whole.count_ones() - part.count_ones()
}

proof fn rotating_keeps_count(word: u64, distance: Int) {
  require 0 <= distance < 64
  claim word.rotate_right(distance).count_ones() == word.count_ones()

  if distance > 0 {
    spec nearly = word.rotate_right(distance - 1)
    rotating_keeps_count(word, distance - 1)
    prove word.rotate_right(distance) == nearly.rotate_right(1) by bits
    turn_keeps_count(nearly)
  }
}

proof fn turn_keeps_count(word: u64) {
  claim word.rotate_right(1).count_ones() == word.count_ones() by bits
}

// Where a rotation takes a lane, and where it brings one from.
spec fn turned(lane: HalfLane, distance: Half) -> Int {
  opaque

  claim 0 <= result < half.lanes and result / 64 == lane / 64

  lane - lane % 64 + (lane + Int(distance[lane / 64] & 63)) % 64
}

spec fn turned_back(lane: HalfLane, distance: Half) -> Int {
  opaque

  claim 0 <= result < half.lanes and result / 64 == lane / 64

  lane - lane % 64 + (lane + 64 - Int(distance[lane / 64] & 63)) % 64
}

proof fn turns_cancel(distance: Half) {
  claim every lane: HalfLane { turned(turned_back(lane, distance), distance) == lane }

  claim every lane: HalfLane { turned_back(turned(lane, distance), distance) == lane }
}

proof fn rotation_turns_lanes(bits: Half, distance: Half, lane: HalfLane) {
  spec steps = Int(distance[lane / 64] & 63)
  claim has_bit(bits[lane / 64].rotate_left(steps), lane % 64)
    == is_set(bits, turned_back(lane, distance))
  claim has_bit(bits[lane / 64].rotate_right(steps), lane % 64)
    == is_set(bits, turned(lane, distance))

  rotation_turns_bits(bits[lane / 64], steps, lane % 64)
}

proof fn rotation_turns_bits(word: u64, distance: Int, bit: Int) {
  require 0 <= distance < 64, 0 <= bit < 64
  claim (word.rotate_left(distance) >> bit) & 1
    == (word >> ((bit + 64 - distance) % 64)) & 1 by bits
  claim (word.rotate_right(distance) >> bit) & 1 == (word >> ((bit + distance) % 64)) & 1 by bits
}

spec fn source_after(shifts: [Shift], seat: HalfLane) -> Int {
  claim result == seat or half.lanes <= result < row.lanes

  last = shifts.last() else return seat
  if is_set(last.arrivals, seat) { return half.lanes + turned_back(seat, last.distance) }
  source_after(shifts[..shifts.size - 1], seat)
}

spec fn seat_after(shifts: [Shift], lane: Lane) -> Int {
  claim -1 <= result < half.lanes
  claim lane >= half.lanes or result == lane or result == -1

  last = shifts.last() else return if lane < half.lanes { lane } else { -1 }
  if lane < half.lanes {
    if is_set(last.arrivals, lane) { return -1 }
  } else {
    seat = turned(lane - half.lanes, last.distance)
    if is_set(last.arrivals, seat) { return seat }
  }

  seat_after(shifts[..shifts.size - 1], lane)
}

spec fn is_fresh(shift: Shift, earlier: [Shift]) -> Bool {
  (every seat: HalfLane {
    not is_set(shift.arrivals, seat) or source_after(earlier, seat) == seat
  })
    and every lane: HalfLane {
      not is_set(shift.arrivals, turned(lane, shift.distance))
        or seat_after(earlier, half.lanes + lane) == -1
    }
}

// Says that the free seats really are, and that only the lanes that are left still need one.
spec fn is_seating(shifts: [Shift], needed: Row, free: Half, left: Half) -> Bool {
  opaque

  every lane: HalfLane {
    (not is_set(free, lane) or (source_after(shifts, lane) == lane and not is_set(needed, lane)))
      and (not is_set(needed, lane) or seat_after(shifts, lane) >= 0)
      and is_set(left, lane)
        == (is_set(needed, half.lanes + lane) and seat_after(shifts, half.lanes + lane) == -1)
  }
}

spec fn Shift.moves(
  self,
  free: Half,
  left: Half,
  now_free: Half,
  now_left: Half,
  lane: HalfLane,
) -> Bool {
  is_set(@arrivals, lane) == (is_set(free, lane) and is_set(left, turned_back(lane, @distance)))
    and is_set(now_free, lane) == (is_set(free, lane) and not is_set(@arrivals, lane))
    and is_set(now_left, lane)
      == (is_set(left, lane) and not is_set(@arrivals, turned(lane, @distance)))
}

proof fn one_more_shift(
  shifts: [Shift],
  shift: Shift,
  needed: Row,
  free: Half,
  left: Half,
  now_free: Half,
  now_left: Half,
) {
  require is_seating(shifts, needed, free, left)
  require every lane: HalfLane { shift.moves(free, left, now_free, now_left, lane) }
  claim is_fresh(shift, shifts) and is_seating(shifts + [shift], needed, now_free, now_left)

  turns_cancel(shift.distance)
}

proof fn source_of_seat(shifts: [Shift], lane: Lane) {
  require every i, shift in shifts { is_fresh(shift, shifts[..i]) }
  claim seat_after(shifts, lane) == -1 or source_after(shifts, seat_after(shifts, lane)) == lane

  if shifts.last() is some(last) { source_of_seat(shifts[..shifts.size - 1], lane) }
}
