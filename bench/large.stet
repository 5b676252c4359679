// Surveys boards that are too large for the other tests, and has the referee check every game that
// was counted.
import sixtyfour { Grid, Plan, Rules, Styles, Supply, Tally }
import ../game/classics { connect_four, gomoku, in_a_row, obstruction, reversi }

fn check(name: Str, rules: Rules, games: Size, styles: Styles = Styles {}) {
  game = sixtyfour.compile(rules)
  plan = Plan { games, seed: 1, styles }
  var number = 0
  for opening in sixtyfour.survey(game, plan).openings {
    var refereed = Tally {}
    for _ in 0..opening.tally.games() {
      playout = sixtyfour.extract(game, plan, number)
      position = sixtyfour.replay(rules, playout.moves)
      if playout.moves[0] != opening.cell
          or position.stones != playout.stones
          or position.outcome != playout.outcome {
        panic("{name}: the referee disputes game {number}")
      }

      refereed.add(Tally {
        first_wins: Int(position.outcome == :won_by(:first)),
        second_wins: Int(position.outcome == :won_by(:second)),
        draws: Int(position.outcome == :draw),
        lengths: List.filled_by(rules.cells.size + 1, length => Int(length == playout.moves.size)),
      })

      number += 1
    }

    if refereed != opening.tally { panic("{name}: {opening.cell} counted other games") }
  }
}

// The referee tries every reply to every move, so this is too slow for the very largest boards.
fn check_picks(name: Str, rules: Rules, games: Size, styles: Styles) {
  game = sixtyfour.compile(rules)
  for number in 0..games {
    moves = sixtyfour.extract(game, Plan { games, seed: 1, styles }, number).moves
    var position = sixtyfour.replay(rules, moves[..1])
    for cell in moves[1..] {
      if not position.picks(rules, styles.of(position.mover)).has(cell) {
        panic("{name}: {cell} is out of style in game {number}")
      }

      position.play(rules, cell)
    }
  }
}

fn main() {
  check("Gomoku 19x19", gomoku(19), 400)
  check("Six in a row on 23x23", in_a_row(Grid(23, 23), 6), 50)

  wide = Grid(520, 4)
  check("Connect Four on 520x4", Rules { ..in_a_row(wide, 4), blocks: wide.gravity() }, 10)

  // Counts of this many cells take 32 digits.
  huge = Grid(129, 128)
  check("Three in a row on 129x128", in_a_row(huge, 3), 2)

  blocks = huge.neighbor_blocks(:any_stone, :with_diagonals)
  check("Obstruction 129x128", Rules { cells: huge.cells(), blocks, when_stuck: :most_stones }, 2)

  careful = Styles { first: :careful, second: :careful }
  check("Careful Gomoku 19x19", gomoku(19), 20, careful)
  check("Careful Reversi", reversi(), 8, careful)
  check("Careful three in a row on 129x128", in_a_row(huge, 3), 2, careful)

  snort = huge.neighbor_blocks(:opposing_stone, :orthogonal)
  check("Careful blocks on 129x128", Rules { ..in_a_row(huge, 3), blocks: snort }, 2, careful)

  // The second player plays on alone, and has enough stones to need 14 digits.
  check(
    "Supplies on 129x128",
    Rules {
      cells: huge.cells(),
      passes: true,
      when_stuck: :most_stones,
      supply: Supply { first: 300, second: 600 },
    },
    2,
  )

  supply = Supply { first: 25, second: 26 }
  boxed_gomoku = Rules { ..gomoku(19), passes: true, when_stuck: :loses, supply }
  check("Careful Gomoku 19x19 with supplies", boxed_gomoku, 20, careful)
  check_picks("Reversi with supplies", Rules { ..reversi(), supply }, 2, careful)

  check_picks("Connect Four", connect_four(), 100, careful)
  check_picks("Obstruction", obstruction(), 10, careful)
  check_picks("Reversi", reversi(), 4, careful)
  check_picks("Gomoku 11x11", gomoku(11), 1, careful)
  small = Grid(8, 8)
  mixed = small.gravity() + small.neighbor_blocks(:opposing_stone, :orthogonal)[..60]
  check_picks(
    "Mixed blocks",
    Rules { ..in_a_row(small, 4), blocks: mixed, passes: true },
    20,
    careful,
  )
  check_picks("Gomoku 15x15", gomoku(15), 2, Styles { first: :greedy, second: :greedy })
}
