import ./dice { Dice }
import ./half { load }
import ./ranks { Ranks }
import ./samples { halves_where, in_lane, number_of, set_in }
import ./statistics { looks_uniform }

fn Chooser.counts(self) -> List<Row> { @totals.overall().map(digit => half.join(digit, digit)) }

// With a uniform rank, this is what makes the choice exactly fair.
test "each rank picks its own legal cell, in every subset of ten cells" {
  first = each(0, 7)  // The ten cells span two groups, or three.
  side: Side = each(0..2)
  legal = halves_where(
    24,
    (cell, lane) => cell >= first and ((2 * lane + side) >> (cell - first)) & 1 == 1,
  )
  check_every_rank(Grouping { groups: 3, slots: 8 }, legal, side, 10)
}

test "each rank picks its own legal cell, in sparse or full groups of every size" {
  slots = each(8, 16, 24, 32, 40)
  legal = halves_where(2 * slots, (cell, lane) => (cell + lane) % (1 + lane % 7) == 0)
  check_every_rank(Grouping { groups: 2, slots }, legal, 0, 2 * slots)
}

fn check_every_rank(grouping: Grouping, legal: [u64], side: Side, limit: Size) {
  options = List.filled_by(half.lanes, lane => set_in(legal, lane))
  var chooser = Chooser(grouping, numbers.digits_for(limit), :recounted)
  chooser.count(legal)
  counts = chooser.counts()
  for lane, cells in options { expect in_lane(counts, lane) == cells.size }
  for rank in 0..limit {
    lanes = load(halves_where(1, (_, lane) => rank < options[lane].size), 0)
    chooser.choose(number_of(limit, _ => rank), side, lanes, legal)
    for lane, cells in options { expect chooser.chosen(lane) == cells.get(rank) }
    expect chooser.times_chosen(lanes).sum() == options.count(cells => rank < cells.size)
  }
}

// Returns how many of these lanes chose each cell.
fn Chooser.times_chosen(self, lanes: Half) -> List<Int> {
  List.filled_by(@grouping.groups * @grouping.slots, cell => {
    in_group = load(@in_group(), cell / @grouping.slots * half.words)
    in_slot = load(@in_slot, cell % @grouping.slots * half.words)
    both(both(in_group, in_slot), lanes).sum(word => word.count_ones())
  })
}

test "no legal cell is favored, on sparse and crowded boards side by side" {
  spacings = [1, 2, 7, 30, 69]
  legal = halves_where(72, (cell, lane) => cell % spacings[lane % 5] == 0)
  kinds = halves_where(5, (kind, lane) => lane % 5 == kind)
  var chooser = Chooser(Grouping { groups: 9, slots: 8 }, 7, :recounted)
  var dice = Dice(7, 0)
  var ranks = Ranks(7)
  var counts = List.filled(5, Map<Int, Int>())
  for _ in 0..1000 {
    chooser.count(legal)
    ranks.draw(edit dice, chooser.counts(), row.ones)
    chooser.choose(ranks.latest(), 1, half.ones(), legal)
    expect chooser.times_chosen(half.ones()).sum() == half.lanes
    for kind, edit by_cell in counts {
      for cell, times in chooser.times_chosen(load(kinds, kind * half.words)) {
        if times > 0 { by_cell.get_or_insert(cell, 0) += times }
      }
    }
  }

  for kind, by_cell in counts {
    expect by_cell.keys().sorted() == set_in(legal, kind)
    expect looks_uniform(by_cell.values())
  }
}
