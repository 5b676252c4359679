import ./numbers { digits_for, in_lane }
import ./samples { halves_where, number_of, set_in }

fn value_in(number: [Half], lane: Int) -> Int {
  in_lane(number.map(digit => half.join(digit, digit)), lane)
}

test "every combination of nine cells is counted and searched, with any number of digits" {
  limit = each(15, 31, 63, 127, 255, 511, 512, 20_000)
  cells = halves_where(16, (cell, lane) => (lane >> cell) & 1 == 1)
  var totals = Totals(2, digits_for(limit))
  totals.count(cells, 8)

  var found = Found { in_group: half.list(2), rank: List.filled(totals.digits, half.zeros()) }
  totals.find(number_of(limit, lane => max(0, lane.count_ones() - 1)), 0, half.ones(), edit found)
  for lane in 1..half.lanes {
    expect value_in(totals.through(0), lane) == (lane % 256).count_ones()
    expect value_in(totals.overall(), lane) == lane.count_ones()
    expect set_in(found.in_group, lane) == [lane / 256]
    expect value_in(found.rank, lane) == if lane < 256 { lane.count_ones() - 1 } else { 0 }
  }
}
