// Works out which cells a player picks among. It only reads the boards that it's given.
import ../game/rules { Player }
import ../game/style { Style }
import ../sliced/half { Half, Side }
import ../sliced/picks { Picks }
import ../sliced/ranking
import ../sliced/row { Lane, Row, is_set }
import ./board { Board }
import ./compiler { Game }
import ./supply_left { SupplyAhead }
import ./threats { Threats }
import ./trials

// It goes by the threats, if it's given them, and otherwise by trials. A lane that isn't one of
// these picks among all of its legal cells. Its count still affects the draw.
internal fn picks_for(
  boards: [Board; 2],
  game: Game,
  mover: Player,
  style: Style,
  supplies: [SupplyAhead; 2],
  lanes: Row,
  by_threats: read Frozen<Threats>?,
) -> Picks {
  proved require every board in boards { board.is_for(game) }
  claim result.legal.size == game.cell_count()
  claim every lane: Lane { are_legal(result.legal, boards, game, mover, lane) }

  var picks = Picks(legal_cells(boards, game, mover))
  if style is :random { return picks }

  winning = joined(side => match by_threats {
    some(known) => known.winning(boards[side], game, mover, supplies[side])
    none => trials.winning(boards[side], game, mover, supplies[side], half.of(lanes, side))
  })

  winless = picks.prefer(winning, lanes)
  if style is :greedy { return picks }

  safe = joined(side => match by_threats {
    some(known) => known.safe(boards[side], game, mover, supplies[side])
    none => trials.safe(boards[side], game, mover, supplies[side], half.of(winless, side))
  })

  _ = picks.prefer(safe, winless)
  picks
}

// Says that these are one game's legal cells, if its totals have been kept up.
pub spec fn are_legal(
  cells: [Row],
  boards: [Board; 2],
  game: Game,
  mover: Player,
  lane: Lane,
) -> Bool {
  (board, seat) = (boards[lane / half.lanes], lane % half.lanes)
  not board.is_kept_up(game, seat) or every cell in 0..cells.size {
    is_set(cells[cell], lane) == ranking.is_legal(board.legal_cells(game, mover, seat), cell)
  }
}

simd fn legal_cells(boards: [Board; 2], game: Game, mover: Player) -> List<Row> {
  proved require every board in boards { board.is_for(game) }
  claim result.size == game.cell_count()
  claim every lane: Lane { are_legal(result, boards, game, mover, lane) }

  var cells = List.filled(game.cell_count(), row.zeros)
  for cell, edit lanes in cells {
    invariant every lane: Lane { are_legal(cells[..cell], boards, game, mover, lane) }

    lanes = half.join(boards[0].legal(game, mover, cell), boards[1].legal(game, mover, cell))
  }

  cells
}

inline fn joined(cells_of: fn(Side) -> List<Half>) -> List<Row> {
  (low, high) = (cells_of(0), cells_of(1))
  List.filled_by(low.size, cell => half.join(low[cell], high[cell]))
}
