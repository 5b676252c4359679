// The terms in which claims describe a board.
part of board

pub spec fn Board.is_for(self, game: Game) -> Bool {
  layout = game.layout
  @chooser.grouping == layout.grouping
    and @chooser.totals.digits == layout.digits
    and @chooser.totals.upkeep == layout.upkeep
    and layout.stone_planes().end() <= @registers.size
    and layout.span(:chosen).0 <= @registers.size
}

pub spec fn Board.taken_cells(self, game: Game, lane: Int) -> [Bool] {
  opaque

  claim result.size == game.cell_count()
  claim every cell, is_taken in result {
    is_taken == (game.layout.stone_planes().on(@registers, cell, lane) != (false, false))
  }

  range_list(0, game.cell_count())
    .map(cell => game.layout.stone_planes().on(@registers, cell, lane) != (false, false))
}

// The cells that the mover can play in one game. Unless they're read off the stones, they're
// whatever the compiled rules have left in the legal plane.
pub spec fn Board.legal_cells(self, game: Game, mover: Player, lane: Int) -> [Bool] {
  layout = game.layout
  if layout.upkeep is not :recounted {
    return open_cells(@taken_cells(game, lane), layout.grouping.slots, layout.upkeep)
  }

  (from, to) = layout.span(layout.legal_for(mover))
  if from <= to <= @registers.size { half.column(@registers[from..to], lane) } else { [] }
}

// Says that one game's totals are those of its legal cells. A count could only overflow if the
// compiled rules made a plane's padding legal.
pub spec fn Board.is_counted(self, game: Game, mover: Player, lane: Int) -> Bool {
  if game.layout.upkeep is not :recounted { return @is_kept_up(game, lane) }
  @overflows(game, mover, lane) or @chooser.has_counted(@legal_cells(game, mover, lane), lane)
}

pub spec fn Board.overflows(self, game: Game, mover: Player, lane: Int) -> Bool {
  grouping = game.layout.grouping
  game.layout.upkeep is :recounted
    and rank_of(@legal_cells(game, mover, lane), grouping.groups * grouping.slots)
      >= 1 << game.layout.digits
}

// Says that one game's totals are right for its stones, unless they're to be counted afresh anyway.
pub spec fn Board.is_kept_up(self, game: Game, lane: Int) -> Bool {
  game.layout.upkeep is :recounted or @chooser.has_followed(@taken_cells(game, lane), lane)
}

pub spec fn Board.count(self, lane: Int) -> Int {
  @chooser.totals.before(@chooser.grouping.groups, lane)
}

// Says that this is a cell's rank, if the totals are right and there are digits enough for it.
pub spec fn Board.is_rank(
  self,
  rank: Int,
  game: Game,
  mover: Player,
  cell: Int,
  lane: Int,
) -> Bool {
  exact = rank_of(@legal_cells(game, mover, lane), cell)
  rank == exact
    or exact >= 1 << game.layout.digits
    or not @is_counted(game, mover, lane)
    or @overflows(game, mover, lane)
}

// Says that a game that was ready to move chose the legal cell of its rank, and that the totals are
// still right, both there and in a game that didn't move.
pub spec fn Board.has_played(
  self,
  earlier: Board,
  game: Game,
  mover: Player,
  ranks: [Row],
  side: Side,
  is_moving: Bool,
  lane: Int,
) -> Bool {
  if not earlier.is_counted(game, mover, lane) or earlier.overflows(game, mover, lane) {
    return true
  }

  if not is_moving { return @is_kept_up(game, lane) }
  rank = numbers.value(ranks, side * half.lanes + lane)
  not earlier.chooser.can_take(ranks, side, lane)
    or (@chooser.chose_by_rank(earlier.legal_cells(game, mover, lane), rank, lane)
      and @is_kept_up(game, lane))
}

// Says that one game has the same stones as it had on the earlier board.
pub spec fn Board.rests(self, earlier: Board, game: Game, lane: Int) -> Bool {
  planes = game.layout.stone_planes()
  every cell in 0..planes.cells {
    planes.on(@registers, cell, lane) == planes.on(earlier.registers, cell, lane)
  }
}

// Says that all of the stones are the same, and so are the last choices.
pub spec fn Board.keeps(self, earlier: Board, game: Game) -> Bool {
  @chooser.in_group() == earlier.chooser.in_group()
    and @chooser.in_slot == earlier.chooser.in_slot
    and every lane in 0..half.lanes { @rests(earlier, game, lane) }
}

// Says whether a player has a stone on a cell of this name, among those before the end.
spec fn Board.holds(self, game: Game, player: Player, name: Cell, end: Int, lane: Int) -> Bool {
  any cell in 0..min(end, game.rules.cells.size) {
    pair = game.layout.stone_planes().on(@registers, cell, lane)
    game.rules.cells[cell] == name and if player is :first { pair.0 } else { pair.1 }
  }
}

spec fn Board.owner(self, game: Game, name: Cell, end: Int, lane: Int) -> Player? {
  if @holds(game, :second, name, end, lane) { return :second }
  if @holds(game, :first, name, game.cell_count(), lane) { :first } else { none }
}

// Says that a lane has the stones and the totals that another lane has on the other board.
pub spec fn Board.is_like(self, other: Board, game: Game, from: Int, lane: Int) -> Bool {
  planes = game.layout.stone_planes()
  @chooser.totals.are_like(other.chooser.totals, from, lane) and every cell in 0..planes.cells {
    planes.on(@registers, cell, lane) == planes.on(other.registers, cell, from)
  }
}
