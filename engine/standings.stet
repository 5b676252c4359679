// Which of a batch's games are still going, and how the others ended.
import ../game/rules { Outcome }
import ../sliced/row { Lane, Row, Word, both, either, without }

pub type Standings {
  pub readonly live: Row,
  pub readonly first_won: Row,
  pub readonly second_won: Row,
  pub readonly drawn: Row,
}
  // Every game is in exactly one of the four.
  claim every k in 0..row.words {
    is_partition(@live[k], @first_won[k], @second_won[k], @drawn[k])
  }

pub fn Standings.new() -> Standings {
  Standings { live: row.ones, first_won: row.zeros, second_won: row.zeros, drawn: row.zeros }
}

// Ends the games in these lanes, apart from those that have already ended.
pub inline fn Standings.end(edit self, lanes: Row, outcome: Outcome) {
  claim every k in 0..row.words { @live[k] == (old @live)[k] & ~lanes[k] }
  claim every k in 0..row.words {
    @ended_in(outcome, k) == (old self).ended_in(outcome, k) | ((old @live)[k] & lanes[k])
  }

  // No result is ever taken back.
  claim every k in 0..row.words {
    every earlier: Outcome {
      (old self).ended_in(earlier, k) & ~@ended_in(earlier, k) == 0
    }
  }

  ending = both(@live, lanes)
  @live = without(@live, lanes)
  match outcome {
    :won_by(:first) => @first_won = either(@first_won, ending)
    :won_by(:second) => @second_won = either(@second_won, ending)
    :draw => @drawn = either(@drawn, ending)
  }
}

pub fn Standings.outcome(self, lane: Lane) -> Outcome? {
  if row.has(@first_won, lane) { return :won_by(:first) }
  if row.has(@second_won, lane) { return :won_by(:second) }
  if row.has(@drawn, lane) { :draw } else { none }
}

spec fn Standings.ended_in(self, outcome: Outcome, k: Word) -> u64 {
  match outcome {
    :won_by(:first) => @first_won[k]
    :won_by(:second) => @second_won[k]
    :draw => @drawn[k]
  }
}

spec fn is_partition(a: u64, b: u64, c: u64, d: u64) -> Bool {
  a | b | c | d == u64.max_value() and a & b == 0 and (a | b) & c == 0 and (a | b | c) & d == 0
}
