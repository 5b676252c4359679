// Reads the winning moves and the safe ones off the patterns, without trying any. That's only right
// where nothing flips and nobody can lack an open cell within two moves. A player's threat is then
// a cell that's the last one it lacks of some pattern. If stones run out, they do so whichever cell
// is played.
import ../game/rules { Pattern, Player }
import ../sliced/half { Half }
import ../sliced/row { both, either, inverse, without }
import ./board { Board }
import ./compiler { Game }
import ./stock { Outlook, Stocked }
import ./trials { when_opponent_is_stuck }

// Each player's patterns, as the positions of their cells, with none listed twice.
pub type Threats { first: List<List<Size>>, second: List<List<Size>> }

// A move and its reply have to leave a cell, or a full board could end the game.
pub const fewest_empty = 3

// Returns none if stones can flip, or anything but gravity can close a cell.
pub fn Threats.of(game: Game) -> Threats? {
  if game.layout.upkeep is :recounted or not game.rules.flips.is_empty() { return none }
  Threats { first: patterns_for(game, :first), second: patterns_for(game, :second) }
}

fn patterns_for(game: Game, player: Player) -> List<List<Size>> {
  game.rules.patterns.filter_map(pattern => {
    if pattern.only_for == player.other() { return none }
    var cells =
      pattern.cells.map(cell => game.positions.get(cell) else panic("the rules were checked"))
    cells.sort()
    cells.dedup()
    cells
  })
}

// Returns, for each cell, the lanes in which a move there wins. It means nothing for a cell that
// has a stone.
internal simd fn Threats.winning(
  self,
  board: Board,
  game: Game,
  mover: Player,
  outlook: Outlook,
) -> List<Half> {
  var cells = @of_player(board, game, mover)
  ending = run_out(game, outlook.after_move)
  if ending == half.zeros() { return cells }

  // The move's own stone isn't on the board yet, and breaks a tie.
  (won, lost) = when_opponent_is_stuck(board, game, mover, ending)
  won_anyway = if game.rules.when_stuck is :most_stones { without(ending, lost) } else { won }
  for edit lanes in cells { lanes = either(lanes, won_anyway) }

  cells
}

// Returns the lanes in which a move ends the game, because the opponent has no stone to reply with.
inline fn run_out(game: Game, stocked: Stocked) -> Half {
  inverse(
    if game.rules.passes { either(stocked.opponent, stocked.mover) } else { stocked.opponent }
  )
}

simd fn Threats.of_player(self, board: Board, game: Game, player: Player) -> List<Half> {
  var cells = List.filled(game.start.size, half.zeros())
  for pattern in if player is :first { @first[..] } else { @second[..] } {
    var lacks_one = half.zeros(), lacks_two = half.zeros()
    for cell in pattern {
      lacks = inverse(board.held(game, player, cell))
      lacks_two = either(lacks_two, both(lacks_one, lacks))
      lacks_one = either(lacks_one, lacks)
    }

    for cell in pattern { cells[cell] = either(cells[cell], inverse(lacks_two)) }
  }

  cells
}

// Finds the moves that leave the opponent no threat to play. Such a move fills the only one that's
// open, if there is one, and doesn't open another above it. It finds none if the opponent has no
// stone, or wins by any reply, since no move is then safer than another.
internal simd fn Threats.safe(
  self,
  board: Board,
  game: Game,
  mover: Player,
  outlook: Outlook,
) -> List<Half> {
  proved require board.is_for(game)

  // A move and its reply leave the lead in stones as it is.
  (doomed, _) =
    when_opponent_is_stuck(board, game, mover.other(), run_out(game, outlook.after_reply))
  can_matter = without(outlook.after_move.opponent, doomed)
  threats = @of_player(board, game, mover.other())
  var one_open = half.zeros(), two_open = half.zeros()
  for cell, threat in threats {
    open = both(threat, board.legal(game, mover.other(), cell))
    two_open = either(two_open, both(one_open, open))
    one_open = either(one_open, open)
  }

  var cells = List.filled(threats.size, half.zeros())
  for cell, edit safe in cells {
    safe = both(can_matter, without(either(threats[cell], inverse(one_open)), two_open))
    above = cell + game.layout.grouping.slots
    if game.layout.upkeep is :raised and above < threats.size {
      safe = without(safe, threats[above])
    }
  }

  cells
}
