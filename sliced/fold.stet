// Moves the lanes that are still needed in a row's high half into free lanes of its low half. Once
// most of a batch's games are over, one board can then play all the rest.
part proofs/fold

import ./half { Half, HalfLane, has_at }
import ./row { Lane, Row, both, either, copied, inverse, is_set, select, without }

// Each word of the high half is rotated by its own distance, and gives these lanes of the low half.
data Shift { distance: Half, arrivals: Half }

pub type Fold { shifts: List<Shift> }
  // No seat is filled twice, and no lane moves twice.
  claim every i, shift in @shifts { is_fresh(shift, @shifts[..i]) }

// A lane's place in the folded half, or -1 if it's dropped.
pub spec fn Fold.seat(self, lane: Lane) -> Int { seat_after(@shifts, lane) }

// The lane that a seat is taken from.
pub spec fn Fold.source(self, seat: HalfLane) -> Int { source_after(@shifts, seat) }

// Says that a lane has a seat of its own.
pub spec fn Fold.keeps(self, lane: Lane) -> Bool {
  @seat(lane) >= 0 and @source(@seat(lane)) == lane
}

// Returns none if any word of the low half has too few free lanes.
pub inline fn Fold.of(needed: Row) -> Fold? {
  claim if result is some(fold) {
    every lane: Lane { not is_set(needed, lane) or fold.keeps(lane) }
  }

  for k in 0..half.words {
    invariant every j in 0..k {
      needed[j].count_ones() + needed[half.words + j].count_ones() <= 64
    }

    if needed[k].count_ones() + needed[half.words + k].count_ones() > 64 { return none }
  }

  var shifts = List<Shift>(), free = inverse(half.of(needed, 0)), left = half.of(needed, 1)

  for round in 0..64 {
    // There are always seats enough, so each round seats a lane from every word that has any left.
    invariant every k in 0..half.words { left[k].count_ones() <= free[k].count_ones() }
    invariant every k in 0..half.words { left[k].count_ones() <= 64 - round }

    // No needed lane loses its seat, or gets a second one.
    invariant is_seating(shifts, needed, free, left)
    invariant every i, shift in shifts { is_fresh(shift, shifts[..i]) }

    if left == half.zeros() { break }
    spec earlier = shifts
    spec was_free = free
    spec was_left = left
    shift = Shift.next(edit free, edit left)
    proof one_more_shift(earlier, shift, needed, was_free, was_left, free, left)
    shifts.push(shift)
  }

  prove every k in 0..half.words { left[k] == 0 } by { only_zero_has_none(left[k]) }
  prove every lane: Lane {
    seat_after(shifts, lane) == -1 or source_after(shifts, seat_after(shifts, lane)) == lane
  } by {
    source_of_seat(shifts, lane)
  }

  Fold { shifts }
}

// Each word's first lane is aimed at a free one, and any other that meets a free one goes too.
inline fn Shift.next(edit free: Half, edit left: Half) -> Shift {
  proved require every k in 0..half.words { left[k].count_ones() <= free[k].count_ones() }
  claim every k in 0..half.words {
    left[k].count_ones() <= free[k].count_ones()
      and left[k].count_ones() + Int((old left)[k] != 0) <= (old left)[k].count_ones()
  } by {
    shift_makes_progress(
      (old left)[k],
      (old free)[k],
      Int(result.distance[k] & 63),
      result.arrivals[k],
    )
  }

  claim every lane: HalfLane { result.moves(old free, old left, free, left, lane) }

  distance =
    row.of_size<half.words>(k => u64((free[k].trailing_zeros() - left[k].trailing_zeros()) & 63))
  arrivals = both(rotated(left, distance), free)
  free = without(free, arrivals)
  left = without(left, rotated_back(arrivals, distance))
  Shift { distance, arrivals }
}

// Says that each seat has the bit of its source.
pub spec fn Fold.gives(self, low: Half, high: Half, folded: Half) -> Bool {
  is_folded(@shifts, low, high, folded)
}

spec fn is_folded(shifts: [Shift], low: [u64], high: [u64], folded: [u64]) -> Bool {
  every seat: HalfLane {
    from = source_after(shifts, seat)
    is_set(folded, seat)
      == if from < half.lanes { is_set(low, from) } else { is_set(high, from - half.lanes) }
  }
}

inline fn Shift.apply(self, low: Half, high: Half) -> Half {
  claim every seat: HalfLane {
    is_set(result, seat)
      == if is_set(@arrivals, seat) {
        is_set(high, turned_back(seat, @distance))
      } else {
        is_set(low, seat)
      }
  }

  select(@arrivals, rotated(high, @distance), low)
}

pub inline fn Fold.apply(self, low: Half, high: Half) -> Half {
  claim @gives(low, high, result)

  var folded = copied(low)
  for i, shift in @shifts {
    invariant is_folded(@shifts[..i], low, high, folded)

    folded = shift.apply(folded, high)
  }

  copied(folded)
}

// Folds each half of one list into the other. Their number has to be a multiple of eight.
pub simd fn Fold.apply_to_all(self, edit lows: [u64], highs: [u64]) {
  require lows.size % (8 * half.words) == 0, highs.size == lows.size
  claim every seat: HalfLane {
    every i in 0..lows.size / half.words {
      has_at(lows, i, seat) == has_in_either(old lows, highs, i, @source(seat))
    }
  }

  for eight in 0..lows.size / (8 * half.words) {
    invariant every seat: HalfLane {
      every i in 0..lows.size / half.words {
        has_at(lows, i, seat)
          == has_in_either(old lows, highs, i, if i < 8 * eight { @source(seat) } else { seat })
      }
    }

    @apply_to_eight(edit lows, highs, 8 * eight)
  }
}

pub spec fn has_in_either(lows: [u64], highs: [u64], i: Int, lane: Int) -> Bool {
  if lane < half.lanes { has_at(lows, i, lane) } else { has_at(highs, i, lane - half.lanes) }
}

inline fn Fold.apply_to_eight(self, edit lows: [u64], highs: [u64], first: Size) {
  require first + 8 <= lows.size / half.words, highs.size == lows.size
  claim every seat: HalfLane {
    every i in 0..lows.size / half.words {
      has_at(lows, i, seat) == has_in_either(
        old lows,
        highs,
        i,
        if first <= i < first + 8 { @source(seat) } else { seat },
      )
    }
  }

  var folded = [[u64(0); half.words]; 8]
  for i in 0..8 { folded[i] = half.get(lows, first + i) }

  for done, shift in @shifts {
    invariant every seat: HalfLane {
      every j in 0..8 {
        is_set(folded[j], seat)
          == has_in_either(lows, highs, first + j, source_after(@shifts[..done], seat))
      }
    }

    for i in 0..8 {
      folded[i] = shift.apply(folded[i], half.get(highs, first + i))
    }
  }

  half.put_all(edit lows, first, folded, half.zeros())
}

// Returns each lane to where it came from.
pub inline fn Fold.undo(self, folded: Half) -> Row {
  claim every lane: Lane { is_set(result, lane) == is_set(folded, @seat(lane)) }

  var low = copied(folded), high = half.zeros()
  for i, shift in @shifts {
    invariant every lane: HalfLane {
      is_set(low, lane) == is_set(folded, seat_after(@shifts[..i], lane))
    }

    invariant every lane: HalfLane {
      is_set(high, lane) == is_set(folded, seat_after(@shifts[..i], half.lanes + lane))
    }

    shift.undo(folded, edit low, edit high)
  }

  half.join(low, high)
}

inline fn Shift.undo(self, folded: Half, edit low: Half, edit high: Half) {
  claim every lane: HalfLane {
    is_set(low, lane) == (is_set(old low, lane) and not is_set(@arrivals, lane))
  }

  claim every lane: HalfLane {
    seat = turned(lane, @distance)
    is_set(high, lane)
      == (is_set(old high, lane) or (is_set(@arrivals, seat) and is_set(folded, seat)))
  }

  low = without(low, @arrivals)
  high = either(high, rotated_back(both(folded, @arrivals), @distance))
}

inline fn rotated(bits: Half, distance: Half) -> Half {
  claim every k in 0..half.words { result[k] == bits[k].rotate_left(Int(distance[k] & 63)) }
  claim every lane: HalfLane {
    is_set(result, lane) == is_set(bits, turned_back(lane, distance))
  } by {
    rotation_turns_lanes(bits, distance, lane)
  }

  row.of_size<half.words>(k => bits[k].rotate_left(Int(distance[k] & 63)))
}

inline fn rotated_back(bits: Half, distance: Half) -> Half {
  claim every k in 0..half.words { result[k] == bits[k].rotate_right(Int(distance[k] & 63)) }
  claim every lane: HalfLane { is_set(result, lane) == is_set(bits, turned(lane, distance)) } by {
    rotation_turns_lanes(bits, distance, lane)
  }

  row.of_size<half.words>(k => bits[k].rotate_right(Int(distance[k] & 63)))
}
