// Which of a batch's games are still going, and how the others ended.
import ../game/rules { Outcome }
import ../sliced/counting
import ../sliced/row { Lane, LaneCount, Row, Word, both, either, without }

pub type Standings {
  pub readonly live: Row,
  pub readonly first_won: Row,
  pub readonly second_won: Row,
  pub readonly drawn: Row,
}
  // Every game is in exactly one of the four.
  claim every k in 0..row.words {
    is_partition(@live[k], @first_won[k], @second_won[k], @drawn[k])
  }

pub fn Standings.new() -> Standings {
  Standings { live: row.ones, first_won: row.zeros, second_won: row.zeros, drawn: row.zeros }
}

// Gives every word's games the standings of the first word's.
pub fn Standings.like_first(self) -> Standings {
  claim result.live == row.like_first(@live)

  Standings {
    live: row.like_first(@live),
    first_won: row.like_first(@first_won),
    second_won: row.like_first(@second_won),
    drawn: row.like_first(@drawn),
  }
}

// Ends the games in these lanes, apart from those that have already ended.
pub inline fn Standings.end(edit self, lanes: Row, outcome: Outcome) {
  claim every k in 0..row.words { @live[k] == (old @live)[k] & ~lanes[k] }
  claim every k in 0..row.words {
    @ended_in(outcome, k) == (old self).ended_in(outcome, k) | ((old @live)[k] & lanes[k])
  }

  claim @keeps(old self)

  ending = both(@live, lanes)
  @live = without(@live, lanes)
  match outcome {
    :won_by(:first) => @first_won = either(@first_won, ending)
    :won_by(:second) => @second_won = either(@second_won, ending)
    :draw => @drawn = either(@drawn, ending)
  }
}

// The same, given the lanes that each player wins. The others are drawn.
pub inline fn Standings.end_with_winners(edit self, lanes: Row, first: Row, second: Row) {
  claim every k in 0..row.words { @live[k] == (old @live)[k] & ~lanes[k] }
  claim @keeps(old self)

  @end(both(lanes, first), :won_by(:first))
  @end(both(lanes, second), :won_by(:second))
  @end(lanes, :draw)
}

pub fn Standings.outcome(self, lane: Lane) -> Outcome? {
  if row.has(@first_won, lane) { return :won_by(:first) }
  if row.has(@second_won, lane) { return :won_by(:second) }
  if row.has(@drawn, lane) { :draw } else { none }
}

// Says whether all of the games in the first lanes are over.
pub inline fn Standings.have_ended(self, lanes: LaneCount) -> Bool {
  claim result == every k in 0..row.words { @live[k] & row.first_lanes(lanes)[k] == 0 }

  not row.has_any(both(@live, row.first_lanes(lanes)))
}

// Returns the first player's wins, the second's and the draws in the first lanes.
pub inline fn Standings.totals(self, lanes: LaneCount) -> (Int, Int, Int) {
  claim if @have_ended(lanes) { result.0 + result.1 + result.2 == lanes }
  claim result.0 == @games_with(:won_by(:first), lanes)
  claim result.1 == @games_with(:won_by(:second), lanes)
  claim result.2 == @games_with(:draw, lanes)

  counted = row.first_lanes(lanes)
  var first_wins = 0, second_wins = 0, draws = 0
  for k in 0..row.words {
    invariant if @have_ended(lanes) { first_wins + second_wins + draws == min(lanes, 64 * k) }
    invariant first_wins == row.size_of(both(counted, @first_won)[..k])
    invariant second_wins == row.size_of(both(counted, @second_won)[..k])
    invariant draws == row.size_of(both(counted, @drawn)[..k])

    proof parts_add_up(counted[k], @live[k], @first_won[k], @second_won[k], @drawn[k])
    first_wins += (counted[k] & @first_won[k]).count_ones()
    second_wins += (counted[k] & @second_won[k]).count_ones()
    draws += (counted[k] & @drawn[k]).count_ones()
  }

  proof bits_count_games(self, :won_by(:first), lanes, both(counted, @first_won))
  proof bits_count_games(self, :won_by(:second), lanes, both(counted, @second_won))
  proof bits_count_games(self, :draw, lanes, both(counted, @drawn))
  (first_wins, second_wins, draws)
}

// How many of the games in the first lanes have this outcome, taking them one at a time.
pub spec fn Standings.games_with(self, outcome: Outcome, lanes: LaneCount) -> Int {
  range_list(0, row.lanes).count(lane => 0 <= lane < lanes and @outcome(lane) == outcome)
}

proof fn bits_count_games(standings: Standings, outcome: Outcome, lanes: LaneCount, bits: Row) {
  spec counted = row.first_lanes(lanes)

  require every k in 0..row.words { bits[k] == counted[k] & standings.ended_in(outcome, k) }

  claim row.size_of(bits) == standings.games_with(outcome, lanes)

  prove every lane: Lane {
    row.is_set(bits, lane) == (lane < lanes and standings.outcome(lane) == outcome)
  } by {
    prove (standings.outcome(lane) == outcome)
      == ((standings.ended_in(outcome, lane / 64) >> (lane % 64)) & 1 == 1)
  }

  counting.size_counts_lanes(bits)
}

proof fn parts_add_up(mask: u64, live: u64, a: u64, b: u64, c: u64) {
  require is_partition(live, a, b, c)
  claim if live & mask == 0 {
    (mask & a).count_ones() + (mask & b).count_ones() + (mask & c).count_ones() == mask.count_ones()
  }

  row.disjoint_counts_add(mask & a, mask & b)
  row.disjoint_counts_add((mask & a) | (mask & b), mask & c)
  prove if live & mask == 0 { (mask & a) | (mask & b) | (mask & c) == mask } by bits
}

pub spec fn Standings.are_live(self, lanes: Row) -> Bool {
  every k in 0..row.words { lanes[k] & ~@live[k] == 0 }
}

pub proof fn live_games_have_no_outcome(standings: Standings, lanes: Row) {
  require standings.are_live(lanes)
  claim every lane: Lane {
    is_live = row.is_set(standings.live, lane)
    is_live == (standings.outcome(lane) is none) and (is_live or not row.is_set(lanes, lane))
  }
}

// Says that no result of the earlier standings has been taken back.
pub spec fn Standings.keeps(self, earlier: Standings) -> Bool {
  every k in 0..row.words {
    earlier.first_won[k] & ~@first_won[k] == 0
      and earlier.second_won[k] & ~@second_won[k] == 0
      and earlier.drawn[k] & ~@drawn[k] == 0
  }
}

pub proof fn outcome_stays(earlier: Standings, later: Standings, lane: Lane) {
  require later.keeps(earlier)
  claim if earlier.outcome(lane) is not none { later.outcome(lane) == earlier.outcome(lane) }
}

spec fn Standings.ended_in(self, outcome: Outcome, k: Word) -> u64 {
  match outcome {
    :won_by(:first) => @first_won[k]
    :won_by(:second) => @second_won[k]
    :draw => @drawn[k]
  }
}

spec fn is_partition(a: u64, b: u64, c: u64, d: u64) -> Bool {
  a | b | c | d == u64.max_value() and a & b == 0 and (a | b) & c == 0 and (a | b | c) & d == 0
}
