import ./row { Lane }
import ./statistics { looks_uniform }

fn rows_where(cells: Size, is_set: fn(Int, Lane) -> Bool) -> List<Row> {
  var rows = List.filled(cells, row.zeros)
  for cell, edit bits in rows {
    for lane in 0..row.lanes {
      if is_set(cell, lane) { bits[lane / 64] |= u64(1) << (lane % 64) }
    }
  }

  rows
}

fn cells_in(rows: [Row], lane: Lane) -> List<Int> {
  List.filled_by(rows.size, cell => cell).filter(cell => row.has(rows[cell], lane))
}

// With a uniform rank, this is what makes the choice exactly fair.
test "each rank picks its own legal cell, in every subset of ten cells" {
  first = each(0, 6)  // The ten cells span two groups, or three.
  legal = rows_where(21, (cell, lane) => cell >= first and (lane >> (cell - first)) & 1 == 1)
  var chooser = Chooser(21), chosen = List.filled(21, row.ones)
  for rank in 0..10 {
    lanes = rows_where(1, (_, lane) => rank < lane.count_ones())[0]
    expect chooser.count(legal) == rows_where(1, (_, lane) => lane != 0)[0]
    chooser.rank = rows_where(chooser.rank.size, (digit, _) => (rank >> digit) & 1 == 1)
    chooser.pick(legal, lanes, edit chosen)
    for lane in 1..row.lanes {
      options = cells_in(legal, lane)
      expect numbers.in_lane(chooser.total, lane) == options.size
      expect cells_in(chosen, lane) == if rank < options.size { [options[rank]] } else { [] }
    }
  }
}

test "no legal cell is favored, on sparse and crowded boards side by side" {
  spacings = [1, 2, 7, 30, 69]
  legal = rows_where(70, (cell, lane) => cell % spacings[lane % 5] == 0)
  kinds = rows_where(5, (kind, lane) => lane % 5 == kind)
  var chooser = Chooser(70), dice = Dice(7, 0), chosen = List.filled(70, row.zeros)
  var counts = List.filled(5, Map<Int, Int>())
  for _ in 0..500 {
    expect chooser.count(legal) == row.ones
    chooser.choose(edit dice, legal, row.ones, edit chosen)
    expect chosen.sum(lanes => row.count(lanes)) == row.lanes
    for kind, of_kind in kinds {
      for cell, lanes in chosen {
        times = row.count(row.build(k => lanes[k] & of_kind[k]))
        if times > 0 { counts[kind].get_or_insert(cell, 0) += times }
      }
    }
  }

  for kind, by_cell in counts {
    expect by_cell.keys().sorted() == cells_in(legal, kind)
    expect looks_uniform(by_cell.values())
  }
}
