// Takes each lane's cells from its own group, so that the search from slot to slot is only done
// once.
part of chooser

// Says that these slots of a lane show the cells of its group, if it's in just one.
spec fn shows_group(
  merged: [u64],
  from: Int,
  to: Int,
  in_group: [u64],
  cells: [Bool],
  lane: Int,
) -> Bool {
  group = sole_group(in_group, lane)
  first = group * (merged.size / half.words)
  group < 0 or every slot in from..to {
    first + slot >= cells.size or has_at(merged, slot, lane) == is_legal(cells, first + slot)
  }
}

simd fn merge_groups(cells: [u64], in_group: [u64], edit merged: [u64]) {
  require merged.size % (8 * half.words) == 0
  claim every lane in 0..half.lanes {
    shows_group(merged, 0, merged.size / half.words, in_group, column(cells, lane), lane)
  }

  slots = merged.size / half.words
  for block in 0..slots / 8 {
    invariant every lane in 0..half.lanes {
      shows_group(merged, 0, 8 * block, in_group, column(cells, lane), lane)
    }

    var sums = [[u64(0); half.words]; 8]
    for group in 0..in_group.size / half.words {
      invariant every lane in 0..half.lanes {
        sole = sole_group(in_group, lane)
        sole < 0 or every i in 0..8 {
          is_set(sums[i], lane)
            == (sole < group and has_at(cells, sole * slots + 8 * block + i, lane))
        }
      }

      gather(
        edit sums,
        half.get(in_group, group),
        half.some_of(cells, group * slots + 8 * block, 8),
      )
    }

    half.put_all(edit merged, 8 * block, sums, half.zeros())
  }
}

// Adds each cell to its sum, in these lanes.
inline fn gather<n>(edit sums: [Half; n], lanes: Half, cells: [u64]) {
  require cells.size == n * half.words
  claim every lane in 0..half.lanes {
    every i in 0..n {
      is_set(sums[i], lane)
        == (is_set((old sums)[i], lane) or (is_set(lanes, lane) and has_at(cells, i, lane)))
    }
  }

  for i in 0..n {
    invariant every lane in 0..half.lanes {
      every j in 0..n {
        is_set(sums[j], lane)
          == (is_set((old sums)[j], lane)
            or (j < i and is_set(lanes, lane) and has_at(cells, j, lane)))
      }
    }

    sums[i] = either(sums[i], both(lanes, half.get(cells, i)))
  }
}

// Inverts a sum wherever its cell has a stone, in these lanes.
inline fn toggle<n>(edit sums: [Half; n], lanes: Half, own: [u64], opposing: [u64]) {
  require own.size == n * half.words, opposing.size == own.size
  claim every lane in 0..half.lanes {
    every i in 0..n {
      is_set(sums[i], lane)
        == (is_set((old sums)[i], lane)
          != (is_set(lanes, lane) and (has_at(own, i, lane) or has_at(opposing, i, lane))))
    }
  }

  for i in 0..n {
    invariant every lane in 0..half.lanes {
      every j in 0..n {
        is_set(sums[j], lane)
          == (is_set((old sums)[j], lane)
            != (j < i
              and is_set(lanes, lane)
              and (has_at(own, j, lane) or has_at(opposing, j, lane))))
      }
    }

    sums[i] = xor(sums[i], both(lanes, either(half.get(own, i), half.get(opposing, i))))
  }
}

// The mover's stones and the opponent's.
data PlanePair { own: [u64], opposing: [u64], is_stacked: Bool }

// Merges the legal cells of a board that has no list of them, and also the mover's stones.
inline fn merge_stones(stones: PlanePair, in_group: [u64], edit legal: [u64], edit own: [u64]) {
  require own.size == legal.size
  claim every lane in 0..half.lanes {
    stones.are_merged(legal, 0, legal.size / half.words, in_group, lane)
  }

  slots = legal.size / half.words
  for block in 0..slots.ceil_div(8) {
    invariant every lane in 0..half.lanes {
      stones.are_merged(legal, 0, min(8 * block, slots), in_group, lane)
    }

    first = 8 * block
    match slots - first {
      1 => merge_slots<1>(stones, in_group, first, edit legal, edit own)
      2 => merge_slots<2>(stones, in_group, first, edit legal, edit own)
      3 => merge_slots<3>(stones, in_group, first, edit legal, edit own)
      4 => merge_slots<4>(stones, in_group, first, edit legal, edit own)
      5 => merge_slots<5>(stones, in_group, first, edit legal, edit own)
      6 => merge_slots<6>(stones, in_group, first, edit legal, edit own)
      7 => merge_slots<7>(stones, in_group, first, edit legal, edit own)
      else => merge_slots<8>(stones, in_group, first, edit legal, edit own)
    }
  }
}

simd fn merge_slots<n>(
  stones: PlanePair,
  in_group: [u64],
  first: Size,
  edit legal: [u64],
  edit own: [u64],
) {
  require own.size == legal.size, first + n <= legal.size / half.words
  claim every lane in 0..half.lanes { stones.are_merged(legal, first, first + n, in_group, lane) }
  claim every lane in 0..half.lanes {
    every slot in 0..first { has_at(legal, slot, lane) == has_at(old legal, slot, lane) }
  }

  slots = legal.size / half.words
  var ours = [[u64(0); half.words]; n], closed = [[u64(0); half.words]; n]
  if stones.is_stacked {
    // In a stack, a cell is legal if exactly one of it and the cell below has a stone.
    var above = half.zeros()
    for group in reverse 0..in_group.size / half.words {
      invariant every lane in 0..half.lanes { is_set(above, lane) == has_at(in_group, group, lane) }
      invariant every lane in 0..half.lanes {
        sole = sole_group(in_group, lane)
        sole < 0 or every i in 0..n {
          cell = sole * slots + first + i
          is_set(closed[i], lane)
            == ((sole >= group and stones.has(cell, lane))
              != (sole > group and stones.has(cell - slots, lane)))
        }
      }

      lanes = half.get(in_group, group)
      stones.gather(group * slots + first, lanes, edit ours, either(lanes, above), edit closed)
      above = copied(lanes)
    }

    half.put_all(edit legal, first, closed, above)
  } else {
    for group in 0..in_group.size / half.words {
      invariant every lane in 0..half.lanes {
        sole = sole_group(in_group, lane)
        sole < 0 or every i in 0..n {
          is_set(closed[i], lane) == (sole < group and stones.has(sole * slots + first + i, lane))
        }
      }

      lanes = half.get(in_group, group)
      stones.gather(group * slots + first, lanes, edit ours, lanes, edit closed)
    }

    half.put_all(edit legal, first, closed, half.ones())
  }

  half.put_all(edit own, first, ours, half.zeros())
}

inline fn PlanePair.gather<n>(
  self,
  first: Size,
  lanes: Half,
  edit ours: [Half; n],
  near: Half,
  edit closed: [Half; n],
) {
  claim every lane in 0..half.lanes {
    every i in 0..n {
      is_set(closed[i], lane)
        == (is_set((old closed)[i], lane) != (is_set(near, lane) and @has(first + i, lane)))
    }
  }

  own = half.some_of(@own, first, n)
  opposing = half.some_of(@opposing, first, n)
  gather(edit ours, lanes, own)
  toggle(edit closed, near, own, opposing)
}
