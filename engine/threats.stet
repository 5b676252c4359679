// Reads the winning moves and the safe ones off the patterns, without trying any. A player's threat
// is a cell that's the last one it lacks of some pattern. If stones run out, they do so whichever
// cell is played. lookahead.stet says when that's all there is to know.
import ../game/numbered { distinct }
import ../game/rules { Player }
import ../sliced/half { Half }
import ../sliced/row { both, either, inverse, without }
import ./board { Board }
import ./compiler { Game }
import ./endings { when_opponent_is_stuck }
import ./blocking { Blocking }
import ./supply_left { HasSupply, SupplyAhead }

// Each player's patterns, as the positions of their cells, with none listed twice.
pub type Threats { first: List<List<Size>>, second: List<List<Size>>, blocking: Blocking }

pub fn Threats.new(game: Game) -> Threats {
  Threats {
    first: patterns_for(game, :first),
    second: patterns_for(game, :second),
    blocking: Blocking(game),
  }
}

fn patterns_for(game: Game, player: Player) -> List<List<Size>> {
  game.numbered.patterns.filter_map(pattern => {
    if pattern.only_for == player.other() { return none }
    distinct(game.numbered.cells(pattern))
  })
}

// Returns, for each cell, the lanes in which a move there wins. It means nothing for a cell that
// has a stone.
internal simd fn Threats.winning(
  self,
  board: Board,
  game: Game,
  mover: Player,
  supply: SupplyAhead,
) -> List<Half> {
  var cells = @of_player(board, game, mover)
  ending = run_out(game, supply.after_move)
  if ending == half.zeros() { return cells }

  // The move's own stone isn't on the board yet, and breaks a tie.
  (won, lost) = when_opponent_is_stuck(board, game, mover, ending)
  won_anyway = if game.rules.when_stuck is :most_stones { without(ending, lost) } else { won }
  for edit lanes in cells { lanes = either(lanes, won_anyway) }

  cells
}

// Returns the lanes in which a move ends the game, because the opponent has no stone to reply with.
inline fn run_out(game: Game, has_supply: HasSupply) -> Half {
  (mover, opponent) = (has_supply.mover, has_supply.opponent)
  inverse(if game.rules.passes { either(opponent, mover) } else { opponent })
}

simd fn Threats.of_player(self, board: Board, game: Game, player: Player) -> List<Half> {
  var cells = List.filled(game.cell_count(), half.zeros())
  own = board.all_held(game, player)
  for pattern in if player is :first { @first[..] } else { @second[..] } {
    var lacks_one = half.zeros(), lacks_two = half.zeros()
    for cell in pattern {
      lacks = inverse(half.get(own, cell))
      lacks_two = either(lacks_two, both(lacks_one, lacks))
      lacks_one = either(lacks_one, lacks)
    }

    for cell in pattern { cells[cell] = either(cells[cell], inverse(lacks_two)) }
  }

  cells
}

// Finds the moves that leave the opponent no threat to play. It finds none if the opponent has no
// stone, or wins by any reply, since no move is then safer than another.
internal simd fn Threats.safe(
  self,
  board: Board,
  game: Game,
  mover: Player,
  supply: SupplyAhead,
) -> List<Half> {
  // A move and its reply leave the lead in stones as it is.
  (doomed, _) =
    when_opponent_is_stuck(board, game, mover.other(), run_out(game, supply.after_reply))
  can_matter = without(supply.after_move.opponent, doomed)
  opponent = mover.other()
  @blocking.shutting_out(board, game, opponent, @of_player(board, game, opponent), can_matter)
}
