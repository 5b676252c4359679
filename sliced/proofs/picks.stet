part of picks

pub proof fn picks_are_fewer(picks: Picks, legal: [Bool], end: Int, lane: Lane) {
  require picks.are_from(legal, lane), picks.legal.size <= end

  spec size = picks.legal.size
  claim count_of(picks.picked, lane) <= count_of(picks.legal, lane) <= rank_of(legal, end)
  claim (count_of(picks.picked, lane) > 0) == (rank_of(legal, size) > 0)
  claim count_of(picks.legal, lane) == rank_of(legal, size)

  ranking.rank_is_taken(legal, size, 0)
  prove every cell in 0..size {
    if is_set(picks.picked[cell], lane) { count_of(picks.picked, lane) > 0 }
  }
}

// Playing the legal cell of this rank plays the pick that was drawn.
pub proof fn ranks_agree(
  picks: Picks,
  legal: [Bool],
  end: Int,
  rank: Int,
  drawn: Int,
  digits: Digits,
  lane: Lane,
) {
  spec count = count_of(picks.picked, lane)

  require picks.are_from(legal, lane), picks.legal.size <= end
  require 0 < rank_of(legal, end) < 1 << digits, 0 <= drawn, count == 0 or drawn < count
  require picks.is_legal_rank(rank, drawn, picks.legal.size, digits, lane)

  claim rank < rank_of(legal, end)
  claim if count > 0 {
    every cell in 0..end {
      has_rank(legal, cell, rank) == has_rank(column(picks.picked, lane), cell, drawn)
    }
  }

  picks_are_fewer(picks, legal, end, lane)
  prove every pick in 0..picks.legal.size {
    if has_rank(column(picks.picked, lane), pick, drawn)
        and rank == rank_of(column(picks.legal, lane), pick) {
      rank < rank_of(legal, end) and every cell in 0..end {
        has_rank(legal, cell, rank) == has_rank(column(picks.picked, lane), cell, drawn)
      }
    }
  } by {
    ranking.fewer_rank_lower(column(picks.legal, lane), legal, pick)
    ranking.fewer_rank_lower(legal, column(picks.legal, lane), pick)
    ranking.ranks_rise(legal, pick, end)
    prove every cell in 0..end {
      has_rank(legal, cell, rank) == has_rank(column(picks.picked, lane), cell, drawn)
    } by {
      ranking.ranks_pair_off(legal, cell, pick, rank)
      ranking.ranks_pair_off(column(picks.picked, lane), cell, pick, drawn)
    }
  }
}
