// How many stones a player has left, in each game of a batch. Games differ once some have passed.
import ../game/rules { StoneCount }
import ../sliced/half { Half, Side }
import ../sliced/numbers
import ../sliced/row { Lane, Row, is_set }

// Nothing is counted for a player who can't run out.
pub type Stock { counts: List<Row>? }

pub spec fn Stock.left(self, lane: Int) -> Int? { numbers.value(try @counts, lane) }

// Each move fills a cell, so a supply that could fill the whole board is as good as no limit.
pub fn Stock.new(supply: StoneCount?, cells: Size) -> Stock {
  claim every lane: Lane {
    result.left(lane) == if supply is some(stones) and stones < cells { supply } else { none }
  }

  if supply is some(stones) and stones < cells {
    var counts = numbers.zero(stones)
    numbers.fill(edit counts, stones)
    return Stock { counts }
  }

  Stock { counts: none }
}

// Returns those of these lanes in which the player has a stone.
pub inline fn Stock.can_play(self, lanes: Row) -> Row {
  claim every lane: Lane {
    is_set(result, lane) == (is_set(lanes, lane) and @left(lane) != 0)
  }

  if @counts is some(counts) {
    row.both(lanes, numbers.is_positive(counts))
  } else {
    row.held(lanes)
  }
}

// Takes one stone in each of these lanes.
pub inline fn Stock.spend(edit self, lanes: Row) {
  if edit @counts is some(counts) { _ = numbers.decrement(edit counts, lanes) }
}

// Gives every word's games the stones of the first word's.
pub fn Stock.like_first(self) -> Stock {
  Stock { counts: @counts.map(counts => counts.map(digit => row.like_first(digit))) }
}

// The lanes of one side in which each player still has a stone, straight after a move.
pub data Stocked { mover: Half, opponent: Half }

// In `after_reply`, the mover is the one who replies.
pub data Outlook { after_move: Stocked, after_reply: Stocked }

pub fn Outlook.new(own: Stock, opposing: Stock, side: Side) -> Outlook {
  spare = half.of(own.has_two(), side)
  Outlook {
    after_move: Stocked { mover: spare, opponent: half.of(opposing.can_play(row.ones), side) },
    after_reply: Stocked { mover: half.of(opposing.has_two(), side), opponent: spare },
  }
}

fn Stock.has_two(self) -> Row {
  if @counts is some(counts) { numbers.is_positive(counts[1..]) } else { row.ones }
}
