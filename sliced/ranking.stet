// What a rank means, for one game's list of which cells are legal.

// The number of legal cells that come before this one.
pub spec fn rank_of(legal: [Bool], cell: Int) -> Int {
  claim 0 <= result <= max(0, cell)

  if cell <= 0 { 0 } else { rank_of(legal, cell - 1) + Int(is_legal(legal, cell - 1)) }
}

pub spec fn is_legal(legal: [Bool], cell: Int) -> Bool { 0 <= cell < legal.size and legal[cell] }

pub spec fn has_rank(legal: [Bool], cell: Int, rank: Int) -> Bool {
  is_legal(legal, cell) and rank_of(legal, cell) == rank
}

// The ranks below the count pair off with the legal cells, so a fair rank makes a fair choice.
pub proof fn ranks_pair_off(legal: [Bool], cell: Int, other: Int, rank: Int) {
  spec count = legal.count_of(true)
  claim rank_of(legal, legal.size) == count
  claim if is_legal(legal, cell) { rank_of(legal, cell) < count }
  claim if has_rank(legal, cell, rank) and has_rank(legal, other, rank) { cell == other }
  claim if 0 <= rank < count {
    any found in 0..legal.size { has_rank(legal, found, rank) }
  }

  prove every end in 0..=legal.size { rank_of(legal, end) == legal[..end].count_of(true) }
  rank_is_taken(legal, legal.size, rank)
}

pub proof fn ranks_rise(legal: [Bool], from: Int, to: Int) {
  decreases max(0, to - from)
  claim if from <= to { 0 <= rank_of(legal, to) - rank_of(legal, from) <= to - from }
  claim if from < to and is_legal(legal, from) { rank_of(legal, from) < rank_of(legal, to) }

  if from < to { ranks_rise(legal, from, to - 1) }
}

pub proof fn rank_is_taken(legal: [Bool], end: Int, rank: Int) {
  claim if 0 <= rank < rank_of(legal, end) {
    any cell in 0..end { has_rank(legal, cell, rank) }
  }

  if end > 0 { rank_is_taken(legal, end - 1, rank) }
}

pub proof fn fewer_rank_lower(fewer: [Bool], legal: [Bool], end: Int) {
  require every cell in 0..end { is_legal(legal, cell) or not is_legal(fewer, cell) }
  claim rank_of(fewer, end) <= rank_of(legal, end)

  if end > 0 { fewer_rank_lower(fewer, legal, end - 1) }
}
