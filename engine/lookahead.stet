// Works out which cells a player picks among. It only reads the boards that it's given.
//
// There are two ways to find the winning and safe moves, and this module chooses between them.
// Trials play each move on a copy of the board, which is always right but slow. Threats are read
// off the patterns, which is quick, but they see neither flips nor a player who has no open cell.
import ../game/rules { Player }
import ../game/style { Style, Styles }
import ../sliced/half { Half, Side }
import ../sliced/picks { Picks }
import ../sliced/ranking
import ../sliced/row { Lane, Row, is_set }
import ./board { Board }
import ./compiler { Game }
import ./supply_left { SupplyAhead }
import ./threats { Threats }
import ./trials

// A survey's batches all share its threats. It has none if they would never be used.
pub type Lookahead { threats: Frozen<Threats>? }

pub fn Lookahead.new(game: Game, styles: Styles) -> Lookahead {
  if styles == Styles {} or always_needs_trials(game) { return Lookahead { threats: none } }
  Lookahead { threats: Frozen.of(Threats(game)) }
}

// These are the rules that README.md calls slow.
fn always_needs_trials(game: Game) -> Bool {
  not game.rules.flips.is_empty() or (being_stuck_matters(game) and can_be_blocked_out(game))
}

// Other rules need them only where a move and its reply could fill the board.
fn needs_trials_now(game: Game, empty_cells: Int) -> Bool {
  being_stuck_matters(game) and empty_cells <= 2
}

// A draw makes no move winning or unsafe.
fn being_stuck_matters(game: Game) -> Bool { game.rules.when_stuck is not :draw }

// Says whether a player could have no open cell before the board is full.
fn can_be_blocked_out(game: Game) -> Bool {
  match game.legality {
    :any_empty_cell | :plain_gravity(_) => false
    :only_closing(_) | :found_each_turn => true
  }
}

// A lane that isn't one of these picks among all of its legal cells. Its count still affects the
// draw.
internal fn Lookahead.picks(
  self,
  boards: [Board; 2],
  game: Game,
  mover: Player,
  style: Style,
  supplies: [SupplyAhead; 2],
  empty_cells: Int,
  lanes: Row,
) -> Picks {
  proved require every board in boards { board.is_for(game) }
  claim result.legal.size == game.cell_count()
  claim every lane: Lane { are_legal(result.legal, boards, game, mover, lane) }

  var picks = Picks(legal_cells(boards, game, mover))
  if style is :random { return picks }

  by_threats: read Frozen<Threats>? = if needs_trials_now(game, empty_cells) {
    none
  } else {
    @threats
  }

  winning = joined(side => match by_threats {
    some(known) => known.winning(boards[side], game, mover, supplies[side])
    none => trials.winning(boards[side], game, mover, supplies[side], half.of(lanes, side))
  })

  winless = picks.prefer(winning, lanes)
  if style is :greedy { return picks }

  safe = joined(side => match by_threats {
    some(known) => known.safe(boards[side], game, mover, supplies[side])
    none => trials.safe(boards[side], game, mover, supplies[side], half.of(winless, side))
  })

  _ = picks.prefer(safe, winless)
  picks
}

// Says that these are one game's legal cells, if its totals have been kept up.
pub spec fn are_legal(
  cells: [Row],
  boards: [Board; 2],
  game: Game,
  mover: Player,
  lane: Lane,
) -> Bool {
  (board, seat) = (boards[lane / half.lanes], lane % half.lanes)
  not board.is_kept_up(game, seat) or every cell in 0..cells.size {
    is_set(cells[cell], lane) == ranking.is_legal(board.legal_cells(game, mover, seat), cell)
  }
}

simd fn legal_cells(boards: [Board; 2], game: Game, mover: Player) -> List<Row> {
  proved require every board in boards { board.is_for(game) }
  claim result.size == game.cell_count()
  claim every lane: Lane { are_legal(result, boards, game, mover, lane) }

  var cells = List.filled(game.cell_count(), row.zeros)
  for cell, edit lanes in cells {
    invariant every lane: Lane { are_legal(cells[..cell], boards, game, mover, lane) }

    lanes = half.join(boards[0].legal(game, mover, cell), boards[1].legal(game, mover, cell))
  }

  cells
}

inline fn joined(cells_of: fn(Side) -> List<Half>) -> List<Row> {
  (low, high) = (cells_of(0), cells_of(1))
  List.filled_by(low.size, cell => half.join(low[cell], high[cell]))
}
