// Narrows each lane's legal cells down to those that it picks among.
part proofs/picks

import ./numbers { Digits, value }
import ./ranking { has_rank, is_legal, rank_of }
import ./row { Lane, Row, both, either, inverse, is_set, without }

// Each list has a row for every cell.
pub type Picks { pub readonly legal: List<Row>, pub readonly picked: List<Row> }
  where picked.size == legal.size
  claim every lane: Lane { are_some_of(@picked, @legal, lane) }

// Says that a lane only picks legal cells, and has a pick if it has a legal cell.
spec fn are_some_of(picked: [Row], legal: [Row], lane: Int) -> Bool {
  picked.size == legal.size
    and (every cell in 0..legal.size {
      is_set(legal[cell], lane) or not is_set(picked[cell], lane)
    })
    and has_any(picked, lane) == has_any(legal, lane)
}

spec fn has_any(cells: [Row], lane: Int) -> Bool {
  any cell in 0..cells.size { is_set(cells[cell], lane) }
}

// What one game sees of a list of rows.
pub spec fn column(cells: [Row], lane: Int) -> [Bool] {
  opaque

  claim result.size == cells.size
  claim every cell, is_there in result { is_there == is_set(cells[cell], lane) }

  range_list(0, cells.size).map(cell => is_set(cells[cell], lane))
}

pub spec fn count_of(cells: [Row], lane: Int) -> Int { rank_of(column(cells, lane), cells.size) }

// At first, each lane picks among all of its legal cells.
pub fn Picks.new(take legal: List<Row>) -> Picks {
  claim result.legal == legal and result.picked == legal

  Picks { picked: legal, legal }
}

// Keeps just the wanted picks, in those of these lanes that have any. Returns the rest of them.
pub simd fn Picks.prefer(edit self, wanted: [Row], lanes: Row) -> Row {
  require wanted.size == @picked.size
  claim @legal == old @legal

  var found = row.zeros
  for cell, picked in @picked {
    invariant every lane: Lane {
      if is_set(found, lane) {
        any done in 0..cell { is_set(@picked[done], lane) and is_set(wanted[done], lane) }
      }
    }

    found = either(found, both(both(picked, wanted[cell]), lanes))
  }

  for cell, edit picked in @picked {
    invariant every lane: Lane {
      every i in 0..@picked.size {
        is_set(@picked[i], lane)
          == (is_set((old @picked)[i], lane)
            and (i >= cell or is_set(wanted[i], lane) or not is_set(found, lane)))
      }
    }

    picked = both(picked, either(wanted[cell], inverse(found)))
  }

  without(lanes, found)
}

pub simd fn Picks.counts(self, digits: Digits) -> List<Row> {
  claim result.size == digits
  claim every lane: Lane {
    if count_of(@picked, lane) < 1 << digits { value(result, lane) == count_of(@picked, lane) }
  }

  var counts = List.filled(digits, row.zeros)
  for cell, picked in @picked {
    invariant every lane: Lane {
      exact = rank_of(column(@picked, lane), cell)
      if exact < 1 << digits { value(counts, lane) == exact }
    }

    numbers.increment(edit counts, picked)
  }

  counts
}

// Finds the pick that has each lane's rank, and returns its rank among all of the legal cells.
pub simd fn Picks.legal_ranks(self, ranks: [Row], digits: Digits) -> List<Row> {
  claim result.size == digits
  claim every lane: Lane {
    @is_legal_rank(value(result, lane), value(ranks, lane), @legal.size, digits, lane)
  }

  var left = copy ranks, searching = row.ones, passed = List.filled(digits, row.zeros)
  for cell, picked in @picked {
    invariant every lane: Lane {
      rest = value(ranks, lane) - rank_of(column(@picked, lane), cell)
      is_set(searching, lane) == (rest >= 0) and (rest < 0 or value(left, lane) == rest)
    }

    invariant every lane: Lane {
      @is_legal_rank(value(passed, lane), value(ranks, lane), cell, digits, lane)
    }

    pass_cell(edit left, edit searching, edit passed, picked, @legal[cell])
  }

  passed
}

// A lane stops searching at the pick that finds none of its rank left.
inline fn pass_cell(
  edit left: [Row],
  edit searching: Row,
  edit passed: [Row],
  picked: Row,
  legal: Row,
) {
  claim every lane: Lane {
    rest = value(old left, lane) - Int(is_set(picked, lane))
    is_set(searching, lane) == (is_set(old searching, lane) and rest >= 0)
      and (rest < 0 or value(left, lane) == rest)
  }

  claim every lane: Lane {
    sum = value(old passed, lane) + Int(is_set(legal, lane) and is_set(searching, lane))
    if sum < 1 << passed.size { value(passed, lane) == sum }
  }

  searching = without(searching, numbers.decrement(edit left, picked))
  numbers.increment(edit passed, both(legal, searching))
}

// Says that a rank counts the legal cells before the drawn pick, or before the end if that comes
// first, provided that there are digits enough.
pub spec fn Picks.is_legal_rank(
  self,
  rank: Int,
  drawn: Int,
  end: Int,
  digits: Digits,
  lane: Int,
) -> Bool {
  (legal, picked) = (column(@legal, lane), column(@picked, lane))
  if rank_of(legal, end) >= 1 << digits { return true }
  if drawn >= rank_of(picked, end) { return rank == rank_of(legal, end) }
  any cell in 0..end {
    has_rank(picked, cell, drawn) and rank == rank_of(legal, cell)
  }
}

// Says that the picks were made from these cells, apart from any that are only a plane's padding.
pub spec fn Picks.are_from(self, legal: [Bool], lane: Int) -> Bool {
  every cell in 0..@legal.size { is_set(@legal[cell], lane) == is_legal(legal, cell) }
}
