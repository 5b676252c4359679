// Narrows each lane's legal cells down to those that it picks among.
import ./numbers { Digits }
import ./row { Row, both, either, inverse, without }

// Each list has a row for every cell.
pub type Picks { legal: List<Row>, pub readonly picked: List<Row> } where picked.size == legal.size

// At first, each lane picks among all of its legal cells.
pub fn Picks.new(take legal: List<Row>) -> Picks { Picks { picked: legal, legal } }

// Keeps just the wanted picks, in those of these lanes that have any. Returns the rest of them.
pub simd fn Picks.prefer(edit self, wanted: [Row], lanes: Row) -> Row {
  require wanted.size == @picked.size

  var found = row.zeros
  for cell, picked in @picked {
    found = either(found, both(both(picked, wanted[cell]), lanes))
  }

  for cell, edit picked in @picked { picked = both(picked, either(wanted[cell], inverse(found))) }

  without(lanes, found)
}

pub simd fn Picks.counts(self, digits: Digits) -> List<Row> {
  var counts = List.filled(digits, row.zeros)
  for picked in @picked { numbers.increment(edit counts, picked) }

  counts
}

// Finds the pick that has each lane's rank, and returns its rank among all of the legal cells.
pub simd fn Picks.legal_ranks(self, ranks: [Row], digits: Digits) -> List<Row> {
  var left = copy ranks, searching = row.ones, passed = List.filled(digits, row.zeros)
  for cell, picked in @picked {
    searching = without(searching, numbers.decrement(edit left, picked))
    numbers.increment(edit passed, both(@legal[cell], searching))
  }

  passed
}
