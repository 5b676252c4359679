// The terms in which claims describe a batch.
part of batch

// Only a survey folds a batch, and then it drops the boards of finished games.
pub spec fn Batch.is_folded(self) -> Bool { @fold is not none }

pub spec fn Batch.length(self, lane: Lane) -> Int { numbers.value(@lengths, lane) }

// Says that each finished game in the first lanes is counted under its own result and length.
pub spec fn Batch.is_tallied(self, tally: Tally, lanes: LaneCount) -> Bool {
  tally.first_wins == @standings.games_with(:won_by(:first), lanes)
    and tally.second_wins == @standings.games_with(:won_by(:second), lanes)
    and tally.draws == @standings.games_with(:draw, lanes)
    and every length, games in tally.lengths { games == @games_of_length(length, lanes) }
}

spec fn Batch.games_of_length(self, length: Int, lanes: LaneCount) -> Int {
  range_list(0, row.lanes).count(lane => {
    0 <= lane < lanes and @outcome(lane) is not none and @length(lane) == length
  })
}

spec fn rest(boards: [Board; 2], earlier: [Board; 2], game: Game, lane: Lane) -> Bool {
  boards[lane / half.lanes].rests(earlier[lane / half.lanes], game, lane % half.lanes)
}

// Says that no result has been taken back, and that the stones and the last choices are the same.
spec fn Batch.keeps(self, earlier: Batch) -> Bool {
  @standings.keeps(earlier.standings)
    and every side in 0..2 { @boards[side].keeps(earlier.boards[side], @game) }
}

// It's none for a player whose supply has no limit, or could fill the board.
pub spec fn Batch.stones_left(self, player: Player, lane: Lane) -> Int? {
  @supply_of(player).left(lane)
}

pub spec fn Batch.has_stone(self, lane: Lane) -> Bool { @stones_left(@mover, lane) != 0 }

// Says that a game that was due to move took one of the mover's stones, and that no other was
// taken.
pub spec fn Batch.has_paid(self, earlier: Batch, lane: Lane) -> Bool {
  every player: Player {
    stones = Int(player == earlier.mover and is_set(earlier.moving, lane))
    @supply_of(player).has_spent(earlier.supply_of(player), stones, lane)
  }
}

// Says that a game chose no cell, and has the stones and the length that it had.
pub spec fn Batch.sat_out(self, earlier: Batch, lane: Lane) -> Bool {
  @length(lane) == earlier.length(lane)
    and rest(@boards, earlier.boards, @game, lane)
    and @boards[lane / half.lanes].chooser.is_idle(lane % half.lanes)
}

// The cells that the mover can play in one game if it has a stone, by their positions.
pub spec fn Batch.legal_cells(self, lane: Lane) -> [Bool] {
  @boards[lane / half.lanes].legal_cells(@game, @mover, lane % half.lanes)
}

// Says that each live game's count is that of its legal cells. That's so of every batch that the
// package's callers can have.
pub spec fn Batch.is_ready(self) -> Bool {
  not @is_folded() and every lane: Lane {
    if is_set(@standings.live, lane) {
      is_counted(@boards, @game, @mover, @counts, lane)
        and is_set(@moving, lane) == (numbers.value(@counts, lane) > 0 and @has_stone(lane))
    }
  }
}

spec fn is_counted(
  boards: [Board; 2],
  game: Game,
  mover: Player,
  counts: [Row],
  lane: Lane,
) -> Bool {
  opaque

  (side, seat) = (boards[lane / half.lanes], lane % half.lanes)
  side.is_counted(game, mover, seat) and numbers.value(counts, lane) == side.count(seat)
}

spec fn Batch.is_kept_up(self) -> Bool {
  not @is_folded() and every lane: Lane {
    if is_set(@standings.live, lane) {
      @boards[lane / half.lanes].is_kept_up(@game, lane % half.lanes)
    }
  }
}

// Says that a game is live, that its mover has a stone, and that it has from one legal cell to as
// many as the board has cells.
pub spec fn Batch.can_move(self, lane: Lane) -> Bool {
  @outcome(lane) is none and @has_stone(lane) and 0 < @legal_count(lane) <= @game.rules.cells.size
}

pub spec fn Batch.legal_count(self, lane: Lane) -> Int {
  ranking.rank_of(@legal_cells(lane), @game.layout.grouping.groups * @game.layout.grouping.slots)
}

pub spec fn Batch.drawn_rank(self, lane: Lane) -> Int { numbers.value(@ranks.latest(), lane) }

// Says that a game's last choice was the one of these cells that has this rank, and no other.
pub spec fn Batch.chose_by_rank(self, legal: [Bool], rank: Int, lane: Lane) -> Bool {
  @boards[lane / half.lanes].chooser.chose_by_rank(legal, rank, lane % half.lanes)
}

// Says that a game drew a rank below its number of picks, and chose just the pick of that rank.
internal spec fn Batch.drew_among(self, picked: Picks, lane: Lane) -> Bool {
  count = picks.count_of(picked.picked, lane)
  count == 0
    or (@drawn_rank(lane) < count
      and @chose_by_rank(picks.column(picked.picked, lane), @drawn_rank(lane), lane))
}

// Says that a game's last choice was the cell of this name, and no other.
pub spec fn Batch.chose_only(self, name: Cell, lane: Lane) -> Bool {
  @game.numbered.positions.get(name) is some(position) and every cell: Size {
    @boards[lane / half.lanes].chooser.chose(cell, lane % half.lanes) == (cell == position)
  }
}

spec fn Batch.overflows(self, lane: Lane) -> Bool {
  @boards[lane / half.lanes].overflows(@game, @mover, lane % half.lanes)
}
