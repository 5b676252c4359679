// Chooses one legal cell in each lane, with no branch on any one game. It counts a lane's legal
// cells, draws a rank below that count, and picks the legal cell that has that rank.
import ./dice { Dice }
import ./numbers { Small, group_size }
import ./ranks { Ranks }
import ./row { Row, both, either, without }

// This is scratch space, which is kept so that a move doesn't allocate.
pub type Chooser {
  // How many legal cells each group has.
  counts: List<Small>,
  // The lanes whose pick is in each group.
  in_group: List<Row>,
  total: List<Row>,
  ranks: Ranks,
  rank: List<Row>,
}

// The cells come in whole groups, so pad a board with some that are never legal.
pub fn Chooser.new(cells: Size) -> Chooser {
  require cells % group_size == 0

  Chooser {
    counts: List.filled(cells / group_size, [row.zeros; 3]),
    in_group: List.filled(cells / group_size, row.zeros),
    total: numbers.zero(cells),
    ranks: Ranks(numbers.zero(cells).size),
    rank: numbers.zero(cells),
  }
}

// Counts the legal cells, ready for `choose`, and returns the lanes that have any.
pub simd fn Chooser.count(edit self, legal: [Row]) -> Row {
  require legal.size == @counts.size * group_size

  var has_any = row.zeros
  @total.fill(row.zeros)
  for group in 0..@counts.size {
    count = numbers.count_group(legal.chunk(group, group_size))
    @counts[group] = count
    numbers.add(edit @total, count)
    has_any = row.build(k => has_any[k] | count[0][k] | count[1][k] | count[2][k])
  }

  has_any
}

// Chooses one of the cells that were just counted in each of these lanes, which must all have one,
// and none in any other lane.
pub fn Chooser.choose(edit self, edit dice: Dice, legal: [Row], lanes: Row, edit chosen: [Row]) {
  @ranks.draw(edit dice, @total, lanes)
  @rank.copy_from(@ranks.drawn)
  @pick(legal, lanes, edit chosen)
}

// Each lane first finds the group that its rank falls in. Those groups are merged into one, so that
// the search from cell to cell is only done once.
simd fn Chooser.pick(edit self, legal: [Row], lanes: Row, edit chosen: [Row]) {
  require legal.size == @counts.size * group_size, chosen.size == legal.size

  var searching = lanes, merged = [row.zeros; group_size], rank_in_group = [row.zeros; 3]
  for group, count in @counts {
    for i in 0..3 {
      rank_in_group[i] = either(both(@rank[i], searching), without(rank_in_group[i], searching))
    }

    ran_out = numbers.subtract(edit @rank, count)
    found = both(searching, ran_out)
    searching = without(searching, ran_out)
    @in_group[group] = found

    cells = legal.chunk(group, group_size)
    for i in 0..group_size { merged[i] = either(merged[i], both(cells[i], found)) }
  }

  picked = pick_in_group(merged, rank_in_group)
  for group, found in @in_group {
    edit cells = chosen.chunk(group, group_size)
    for i in 0..group_size { cells[i] = both(picked[i], found) }
  }
}

// Each legal cell takes one from the rank, and the one that finds it at zero is picked. The rank
// then wraps to 7, and too few cells are left to bring it to zero again.
inline fn pick_in_group(legal: [Row; group_size], rank: Small) -> [Row; group_size] {
  var picked = [row.zeros; group_size], left = rank
  for i in 0..group_size {
    var borrow = legal[i]
    for digit in 0..3 {
      left[digit] = row.build(k => left[digit][k] ^ borrow[k])
      borrow = both(borrow, left[digit])
    }

    picked[i] = borrow
  }

  picked
}
