// Moves the lanes that are still needed in a row's high half into free lanes of its low half. Once
// most of a batch's games are over, one board can then play all the rest.
part proofs/fold

import ./half { Half, load, store }
import ./row { Row, both, either, held, inverse, select, without }

// Each word of the high half is rotated by its own distance, and gives these lanes of the low half.
data Shift { distance: Half, arrivals: Half }

pub type Fold { shifts: List<Shift> }

// Returns none if any word of the low half has too few free lanes.
pub inline fn Fold.of(needed: Row) -> Fold? {
  claim terminates

  for k in 0..half.words {
    if needed[k].count_ones() + needed[half.words + k].count_ones() > 64 { return none }
  }

  var shifts = List<Shift>(), free = inverse(half.of(needed, 0)), left = half.of(needed, 1)
  while left != half.zeros() {
    invariant every k in 0..half.words { left[k].count_ones() <= free[k].count_ones() }
    decreases row.size_of(left)

    // Each word's first lane is aimed at a free one, and any other that meets a free one goes too.
    distance =
      row.of_size<half.words>(k => u64((free[k].trailing_zeros() - left[k].trailing_zeros()) & 63))
    arrivals = both(rotated(left, distance), free)
    prove every k in 0..half.words {
      makes_progress(left[k], free[k], Int(distance[k] & 63), arrivals[k])
    } by {
      shift_makes_progress(left[k], free[k], Int(distance[k] & 63), arrivals[k])
    }

    shifts.push(Shift { distance, arrivals })
    free = without(free, arrivals)
    spec before = left
    left = without(left, rotated_back(arrivals, distance))
    proof fewer_lanes(left, before)
  }

  Fold { shifts }
}

pub inline fn Fold.apply(self, low: Half, high: Half) -> Half {
  var folded = held(low)
  for shift in @shifts {
    folded = select(shift.arrivals, rotated(high, shift.distance), folded)
  }

  held(folded)
}

// Folds each half of one list into the other. Their number has to be a multiple of eight.
pub simd fn Fold.apply_to_all(self, edit lows: [u64], highs: [u64]) {
  require lows.size % (8 * half.words) == 0, highs.size == lows.size

  for eight in 0..lows.size / (8 * half.words) {
    edit low = lows.chunk(eight, 8 * half.words)
    high = highs.chunk(eight, 8 * half.words)
    var folded = [[u64(0); half.words]; 8]
    for i in 0..8 { folded[i] = load(low, i * half.words) }
    for shift in @shifts {
      for i in 0..8 {
        moved = rotated(load(high, i * half.words), shift.distance)
        folded[i] = select(shift.arrivals, moved, folded[i])
      }
    }

    for i in 0..8 { store(edit low, i * half.words, folded[i]) }
  }
}

// Returns each lane to where it came from.
pub inline fn Fold.undo(self, folded: Half) -> Row {
  var low = held(folded), high = half.zeros()
  for shift in @shifts {
    low = without(low, shift.arrivals)
    high = either(high, rotated_back(both(folded, shift.arrivals), shift.distance))
  }

  half.join(low, high)
}

inline fn rotated(bits: Half, distance: Half) -> Half {
  row.of_size<half.words>(k => bits[k].rotate_left(Int(distance[k] & 63)))
}

inline fn rotated_back(bits: Half, distance: Half) -> Half {
  row.of_size<half.words>(k => bits[k].rotate_right(Int(distance[k] & 63)))
}
