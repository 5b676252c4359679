// How many stones a player has left, in each game of a batch. Games differ once some have passed.
import ../game/rules { StoneCount }
import ../sliced/half { Half, Side }
import ../sliced/numbers
import ../sliced/row { Lane, Row, is_set }

// Nothing is counted for a player who can't run out.
pub type Stock { counts: List<Row>? }

pub spec fn Stock.left(self, lane: Int) -> Int? { numbers.value(try @counts, lane) }

pub spec fn Stock.has_spent(self, earlier: Stock, stones: Int, lane: Int) -> Bool {
  match earlier.left(lane) {
    some(before) => @left(lane) == before - stones
    none => @left(lane) is none
  }
}

// Each move fills a cell, so a supply that could fill the whole board is as good as no limit.
pub fn Stock.new(supply: StoneCount?, cells: Size) -> Stock {
  claim every lane: Lane {
    result.left(lane) == if supply is some(stones) and stones < cells { supply } else { none }
  }

  if supply is some(stones) and stones < cells {
    var counts = numbers.zero(stones)
    numbers.fill(edit counts, stones)
    return Stock { counts }
  }

  Stock { counts: none }
}

// Returns those of these lanes in which the player has a stone.
pub inline fn Stock.can_play(self, lanes: Row) -> Row {
  claim every lane: Lane {
    is_set(result, lane) == (is_set(lanes, lane) and @left(lane) != 0)
  }

  if @counts is some(counts) {
    row.both(lanes, numbers.is_positive(counts))
  } else {
    row.copied(lanes)
  }
}

// Takes one stone in each of these lanes.
pub inline fn Stock.spend(edit self, lanes: Row) {
  claim every lane: Lane {
    if not is_set(lanes, lane) or (old self).left(lane) != 0 {
      @has_spent(old self, Int(is_set(lanes, lane)), lane)
    }
  }

  if edit @counts is some(counts) { _ = numbers.decrement(edit counts, lanes) }
}

// Gives every word's games the stones of the first word's.
pub fn Stock.like_first(self) -> Stock {
  claim every lane: Lane { result.left(lane) == @left(lane % 64) }

  counts = @counts else return Stock { counts: none }
  Stock { counts: counts.map(digit => row.like_first(digit)) }
}

// A plain assignment would slow a survey of a small game, even with nothing to copy.
pub inline fn Stock.restore(edit self, saved: Stock) {
  claim identical(self, saved)

  if @counts is not none or saved.counts is not none { self = saved }
}

// The lanes of one side in which each player still has a stone, straight after a move.
pub data Stocked { mover: Half, opponent: Half }

// In `after_reply`, the mover is the one who replies.
pub data Outlook { after_move: Stocked, after_reply: Stocked }

pub simd fn Outlook.of_sides(own: Stock, opposing: Stock) -> [Outlook; 2] {
  [Outlook.of_side(own, opposing, 0), Outlook.of_side(own, opposing, 1)]
}

inline fn Outlook.of_side(own: Stock, opposing: Stock, side: Side) -> Outlook {
  spare = half.of(own.has_two(), side)
  Outlook {
    after_move: Stocked { mover: spare, opponent: half.of(opposing.can_play(row.ones), side) },
    after_reply: Stocked { mover: half.of(opposing.has_two(), side), opponent: spare },
  }
}

inline fn Stock.has_two(self) -> Row {
  if @counts is some(counts) { numbers.is_positive(counts[1..]) } else { row.ones }
}
