import ./numbers { digits_for }
import ./samples { halves_where, in_lane, number_of, set_in }

fn value_in(number: [Half], lane: Int) -> Int {
  in_lane(number.map(digit => half.join(digit, digit)), lane)
}

test "every combination of nine cells is counted and searched, with any number of digits" {
  limit = each(15, 31, 63, 127, 255, 511, 512, 20_000)
  cells = halves_where(16, (cell, lane) => (lane >> cell) & 1 == 1)
  var totals = Totals(2, digits_for(limit), :recounted)
  totals.count(cells, 8)

  var found = Found { in_group: half.list(2), rank: List.filled(totals.digits, half.zeros()) }
  totals.find(number_of(limit, lane => max(0, lane.count_ones() - 1)), 0, half.ones(), edit found)
  for lane in 1..half.lanes {
    expect value_in(totals.through(0), lane) == (lane % 256).count_ones()
    expect value_in(totals.overall(), lane) == lane.count_ones()
    expect set_in(found.in_group, lane) == [lane / 256]
    expect value_in(found.rank, lane) == if lane < 256 { lane.count_ones() - 1 } else { 0 }
  }
}

test "the totals follow a cell that's removed or raised, in the lanes that took one" {
  upkeep = each(Upkeep.removed, Upkeep.raised)
  var totals = Totals(3, 3, upkeep)
  totals.start_at([true, false, true, false, false, false, true, true, true], 3)
  var found = Found { in_group: half.list(3), rank: List.filled(3, half.zeros()) }
  totals.find(number_of(7, lane => lane % 5), 0, half.of(row.first_lanes(5), 0), edit found)
  after = [0, 2, 5].map(lane => [0, 1, 2].map(group => value_in(totals.through(group), lane)))
  expect after[0] == if upkeep is :raised { [1, 2, 5] } else { [1, 1, 4] }
  expect after[1] == [2, 2, 4] and after[2] == [2, 2, 5]
}
