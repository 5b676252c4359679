// How many stones a player has left, in each game of a batch. Games differ once some have passed.
import ../game/rules { StoneCount }
import ../sliced/half { Half, Side }
import ../sliced/numbers
import ../sliced/row { Lane, Row, is_set }

// Nothing is counted for a player who can't run out.
pub type SupplyLeft { counts: List<Row>? }

pub spec fn SupplyLeft.left(self, lane: Int) -> Int? { numbers.value(try @counts, lane) }

pub spec fn SupplyLeft.has_spent(self, earlier: SupplyLeft, stones: Int, lane: Int) -> Bool {
  match earlier.left(lane) {
    some(before) => @left(lane) == before - stones
    none => @left(lane) is none
  }
}

// Each move fills a cell, so a supply that could fill the whole board is as good as no limit.
pub fn SupplyLeft.new(supply: StoneCount?, cells: Size) -> SupplyLeft {
  claim every lane: Lane {
    result.left(lane) == if supply is some(stones) and stones < cells { supply } else { none }
  }

  if supply is some(stones) and stones < cells {
    var counts = numbers.zero(stones)
    numbers.fill(edit counts, stones)
    return SupplyLeft { counts }
  }

  SupplyLeft { counts: none }
}

// Returns those of these lanes in which the player has a stone.
pub inline fn SupplyLeft.can_play(self, lanes: Row) -> Row {
  claim every lane: Lane {
    is_set(result, lane) == (is_set(lanes, lane) and @left(lane) != 0)
  }

  if @counts is some(counts) {
    row.both(lanes, numbers.is_positive(counts))
  } else {
    row.copied(lanes)
  }
}

// Takes one stone in each of these lanes.
pub inline fn SupplyLeft.spend(edit self, lanes: Row) {
  claim every lane: Lane {
    if not is_set(lanes, lane) or (old self).left(lane) != 0 {
      @has_spent(old self, Int(is_set(lanes, lane)), lane)
    }
  }

  if edit @counts is some(counts) { _ = numbers.decrement(edit counts, lanes) }
}

// Gives every word's games the stones of the first word's.
pub fn SupplyLeft.like_first(self) -> SupplyLeft {
  claim every lane: Lane { result.left(lane) == @left(lane % 64) }

  counts = @counts else return SupplyLeft { counts: none }
  SupplyLeft { counts: counts.map(digit => row.like_first(digit)) }
}

// A plain assignment would slow a survey of a small game, even with nothing to copy.
pub inline fn SupplyLeft.restore(edit self, saved: SupplyLeft) {
  claim identical(self, saved)

  if @counts is not none or saved.counts is not none { self = saved }
}

// The lanes of one side in which each player still has a stone, straight after a move.
pub data HasSupply { mover: Half, opponent: Half }

// What looking ahead needs to know of the supplies. In `after_reply`, the mover is the one who
// replies.
pub data SupplyAhead { after_move: HasSupply, after_reply: HasSupply }

pub simd fn SupplyAhead.of_sides(own: SupplyLeft, opposing: SupplyLeft) -> [SupplyAhead; 2] {
  [SupplyAhead.of_side(own, opposing, 0), SupplyAhead.of_side(own, opposing, 1)]
}

inline fn SupplyAhead.of_side(own: SupplyLeft, opposing: SupplyLeft, side: Side) -> SupplyAhead {
  spare = half.of(own.has_two(), side)
  SupplyAhead {
    after_move: HasSupply { mover: spare, opponent: half.of(opposing.can_play(row.ones), side) },
    after_reply: HasSupply { mover: half.of(opposing.has_two(), side), opponent: spare },
  }
}

inline fn SupplyLeft.has_two(self) -> Row {
  if @counts is some(counts) { numbers.is_positive(counts[1..]) } else { row.ones }
}
