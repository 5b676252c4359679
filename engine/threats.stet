// Reads the winning moves and the safe ones off the patterns, without trying any. That's only right
// where nothing flips and nobody can be stuck within two moves. A player's threat is then a cell
// that's the last one it lacks of some pattern.
import ../game/rules { Pattern, Player, Supply }
import ../sliced/half { Half }
import ../sliced/row { both, either, inverse, without }
import ./board { Board }
import ./compiler { Game }

// Each player's patterns, as the positions of their cells, with none listed twice.
pub type Threats { first: List<List<Size>>, second: List<List<Size>> }

// A move and its reply have to leave a cell, or a full board could end the game.
pub const fewest_empty = 3

// Returns none if stones can flip or run out, or anything but gravity can close a cell.
pub fn Threats.of(game: Game) -> Threats? {
  if game.layout.upkeep is :recounted or not game.rules.flips.is_empty() { return none }
  if game.rules.supply != Supply {} { return none }
  Threats { first: patterns_for(game, :first), second: patterns_for(game, :second) }
}

fn patterns_for(game: Game, player: Player) -> List<List<Size>> {
  game.rules.patterns.filter_map(pattern => {
    if pattern.only_for == player.other() { return none }
    var cells =
      pattern.cells.map(cell => game.positions.get(cell) else panic("the rules were checked"))
    cells.sort()
    cells.dedup()
    cells
  })
}

// Returns, for each cell, the lanes in which a move there wins. It means nothing for a cell that
// has a stone.
internal simd fn Threats.winning(self, board: Board, game: Game, player: Player) -> List<Half> {
  var cells = List.filled(game.start.size, half.zeros())
  for pattern in if player is :first { @first[..] } else { @second[..] } {
    var lacks_one = half.zeros(), lacks_two = half.zeros()
    for cell in pattern {
      lacks = inverse(board.held(game, player, cell))
      lacks_two = either(lacks_two, both(lacks_one, lacks))
      lacks_one = either(lacks_one, lacks)
    }

    for cell in pattern { cells[cell] = either(cells[cell], inverse(lacks_two)) }
  }

  cells
}

// The same, for the moves that leave the opponent no threat to play. Such a move fills the only one
// that's open, if there is one, and doesn't open another above it.
internal simd fn Threats.safe(self, board: Board, game: Game, mover: Player) -> List<Half> {
  proved require board.is_for(game)

  threats = @winning(board, game, mover.other())
  var one_open = half.zeros(), two_open = half.zeros()
  for cell, threat in threats {
    open = both(threat, board.legal(game, mover.other(), cell))
    two_open = either(two_open, both(one_open, open))
    one_open = either(one_open, open)
  }

  var cells = List.filled(threats.size, half.zeros())
  for cell, edit safe in cells {
    safe = without(either(threats[cell], inverse(one_open)), two_open)
    above = cell + game.layout.grouping.slots
    if game.layout.upkeep is :raised and above < threats.size {
      safe = without(safe, threats[above])
    }
  }

  cells
}
