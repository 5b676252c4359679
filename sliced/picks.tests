import ./samples { in_lane, number_of }

// Each lane has the cells of one number's binary digits.
fn cells_of(bits: fn(Int) -> Int) -> List<Row> { number_of(31, lane => bits(lane)) }

test "each rank finds its own wanted cell, or its own legal one if none is wanted" {
  // The lanes have every pairing of five legal cells and five wanted ones.
  var picks = Picks(cells_of(lane => lane % 32))
  lanes = row.first_lanes(each(700, row.lanes))
  unmet = picks.prefer(cells_of(lane => lane / 32), lanes)

  rank = each(0..5)
  (counts, found) = (picks.counts(3), picks.legal_ranks(number_of(7, _ => rank), 3))
  for lane in 0..row.lanes {
    legal = [0, 1, 2, 3, 4].filter(cell => ((lane % 32) >> cell) & 1 == 1)
    wanted = legal.filter(cell => row.has(lanes, lane) and ((lane / 32) >> cell) & 1 == 1)
    expect row.has(unmet, lane) == (row.has(lanes, lane) and wanted.is_empty())

    expected = if wanted.is_empty() { legal } else { wanted }
    expect in_lane(counts, lane) == expected.size
    if rank < expected.size { expect legal[in_lane(found, lane)] == expected[rank] }
  }
}
