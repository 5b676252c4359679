// Has the referee check the games of boards that are too large for the other tests.
import sixtyfour { Grid, Plan, Rules, Styles }
import ../game/classics { careful, connect_four, gomoku, in_a_row, obstruction, reversi, supplied }
import ../test/support/surveys { check_every_game, check_every_pick }

pub fn run() {
  check_random_games()
  check_careful_games()
  check_styles()
}

// Logs the name too, so that a failure shows which game it came from.
fn plan_for(name: Str, games: Size, styles: Styles = Styles {}) -> Plan {
  Log.line("{name}")
  Plan { games, seed: 1, styles }
}

// Counts of this many cells take 32 digits.
fn huge_board() -> Grid { Grid(129, 128) }

fn check_random_games() {
  check_every_game(gomoku(19), plan_for("Gomoku 19x19", 400))
  check_every_game(in_a_row(Grid(23, 23), 6), plan_for("Six in a row on 23x23", 50))

  wide = Grid(520, 4)
  stacked = Rules { ..in_a_row(wide, 4), blocks: wide.gravity() }
  check_every_game(stacked, plan_for("Connect Four on 520x4", 10))

  huge = huge_board()
  check_every_game(in_a_row(huge, 3), plan_for("Three in a row on 129x128", 2))

  counted = Rules { cells: huge.cells(), when_stuck: :most_stones }
  blocks = huge.neighbor_blocks(:any_stone, :with_diagonals)
  check_every_game(Rules { ..counted, blocks }, plan_for("Obstruction 129x128", 2))

  // The second player plays on alone, and has enough stones to need 14 digits.
  boxed = supplied(Rules { ..counted, passes: true }, 300, 600)
  check_every_game(boxed, plan_for("Supplies on 129x128", 2))
}

fn check_careful_games() {
  check_every_game(gomoku(19), plan_for("Careful Gomoku 19x19", 20, careful))
  check_every_game(reversi(), plan_for("Careful Reversi", 8, careful))

  huge = huge_board()
  three = in_a_row(huge, 3)
  check_every_game(three, plan_for("Careful three in a row on 129x128", 2, careful))

  blocks = huge.neighbor_blocks(:opposing_stone, :orthogonal)
  check_every_game(Rules { ..three, blocks }, plan_for("Careful blocks on 129x128", 2, careful))

  boxed = supplied(Rules { ..gomoku(19), passes: true, when_stuck: :loses }, 25, 26)
  check_every_game(boxed, plan_for("Careful Gomoku 19x19 with supplies", 20, careful))
}

fn check_styles() {
  check_every_pick(connect_four(), plan_for("Connect Four", 100, careful))
  check_every_pick(obstruction(), plan_for("Obstruction", 10, careful))
  check_every_pick(reversi(), plan_for("Reversi", 4, careful))
  check_every_pick(supplied(reversi(), 25, 26), plan_for("Reversi with supplies", 2, careful))
  check_every_pick(gomoku(11), plan_for("Gomoku 11x11", 1, careful))

  greedy = Styles { first: :greedy, second: :greedy }
  check_every_pick(gomoku(15), plan_for("Gomoku 15x15", 2, greedy))

  board = Grid(8, 8)
  blocks = board.gravity() + board.neighbor_blocks(:opposing_stone, :orthogonal)[..60]
  mixed = Rules { ..in_a_row(board, 4), blocks, passes: true }
  check_every_pick(mixed, plan_for("Mixed blocks", 20, careful))
}
