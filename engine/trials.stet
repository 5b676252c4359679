// Finds the winning moves and the safe ones under any rules, by playing each move on a copy of the
// board. The games try their moves by rank, so there are only as many trials as the most that any
// one of them has.
import ../game/rules { Player }
import ../sliced/half { Half }
import ../sliced/numbers
import ../sliced/row { Row, both, either, without }
import ./board { Board }
import ./compiler { Game }
import ./endings { when_opponent_is_stuck }
import ./supply_left { HasSupply, SupplyAhead }

// Returns, for each cell, those of these lanes in which a move there wins. The mover's legal cells
// have to have been found.
internal fn winning(
  board: Board,
  game: Game,
  mover: Player,
  supply: SupplyAhead,
  lanes: Half,
) -> List<Half> {
  proved require board.is_for(game)

  var cells = List.filled(game.cell_count(), half.zeros())
  try_each(board, game, mover, supply.after_move, lanes, trial => trial.mark(edit cells, trial.won))
  cells
}

// The same, for the moves that are safe.
internal fn safe(
  board: Board,
  game: Game,
  mover: Player,
  supply: SupplyAhead,
  lanes: Half,
) -> List<Half> {
  proved require board.is_for(game)

  var cells = List.filled(game.cell_count(), half.zeros())
  try_each(board, game, mover, supply.after_move, lanes, trial => {
    var unsafe = trial.lost
    try_each(trial.board, game, mover.other(), supply.after_reply, trial.replying, reply => {
      unsafe = either(unsafe, reply.won)
    })

    trial.mark(edit cells, without(lanes, unsafe))
  })

  cells
}

// A board straight after a move, with the opponent's legal cells found. It gives the lanes in which
// the mover has won, those in which it has lost, and those in which the opponent is next to move.
data Trial { board: Board, won: Half, lost: Half, replying: Half }

inline fn try_each(
  board: Board,
  game: Game,
  mover: Player,
  has_supply: HasSupply,
  lanes: Half,
  visit: fn(Trial),
) {
  proved require board.is_for(game)

  var ranks = List.filled(game.layout.digits, row.zeros), trying = half.join(lanes, half.zeros())
  numbers.store_side(edit ranks, 0, board.chooser.totals.overall())
  for _ in 0..game.cell_count() {
    trying = without(trying, numbers.decrement(edit ranks, trying))
    if not row.has_any(trying) { return }
    visit(try_move(copy board, game, mover, has_supply, ranks, half.of(trying, 0)))
  }
}

simd fn try_move(
  take board: Board,
  game: Game,
  mover: Player,
  has_supply: HasSupply,
  ranks: [Row],
  lanes: Half,
) -> Trial {
  proved require board.is_for(game)
  claim result.board.is_for(game)

  by_pattern = both(lanes, board.play(game, mover, ranks, 0, lanes))
  going_on = without(lanes, by_pattern)
  replying = both(both(going_on, has_supply.opponent), board.find_any_move(game, mover.other()))
  var stuck = without(going_on, replying)
  if game.rules.passes and stuck != half.zeros() {
    stuck = without(stuck, both(has_supply.mover, board.would_have_move(game, mover)))
  }

  (won, lost) = when_opponent_is_stuck(board, game, mover, stuck)
  Trial { board, won: either(by_pattern, won), lost, replying }
}

// Adds each of these lanes to the cell that it tried, if it tried one.
simd fn Trial.mark(self, edit cells: [Half], lanes: Half) {
  (choice, slots) = (@board.chooser, @board.chooser.grouping.slots)
  for cell, edit marked in cells {
    tried = both(half.get(choice.in_group(), cell / slots), half.get(choice.in_slot, cell % slots))
    marked = either(marked, both(tried, lanes))
  }
}
