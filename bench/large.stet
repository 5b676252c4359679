// Surveys boards that are too large for the other tests, and has the referee check every game that
// was counted.
import sixtyfour { Grid, Plan, Rules, Tally }
import ./games { in_a_row }

fn check(name: Str, rules: Rules, games: Size) {
  game = sixtyfour.compile(rules)
  plan = Plan { games, seed: 1 }
  var number = 0
  for opening in sixtyfour.survey(game, plan).openings {
    var refereed = Tally {}
    for _ in 0..opening.tally.games() {
      playout = sixtyfour.extract(game, plan, number)
      position = sixtyfour.replay(rules, playout.moves)
      if playout.moves[0] != opening.cell
          or position.stones != playout.stones
          or position.outcome != playout.outcome {
        panic("{name}: the referee disputes game {number}")
      }

      refereed.add(Tally {
        first_wins: Int(position.outcome == :won_by(:first)),
        second_wins: Int(position.outcome == :won_by(:second)),
        draws: Int(position.outcome == :draw),
        lengths: List.filled_by(rules.cells.size + 1, length => Int(length == playout.moves.size)),
      })

      number += 1
    }

    if refereed != opening.tally { panic("{name}: {opening.cell} counted other games") }
  }
}

fn main() {
  check("Gomoku 19x19", in_a_row(Grid(19, 19), 5), 400)
  check("Six in a row on 23x23", in_a_row(Grid(23, 23), 6), 50)

  wide = Grid(520, 4)
  check("Connect Four on 520x4", Rules { ..in_a_row(wide, 4), blocks: wide.gravity() }, 10)

  // Counts of this many cells take 32 digits.
  huge = Grid(129, 128)
  check("Three in a row on 129x128", in_a_row(huge, 3), 2)

  blocks = huge.neighbor_blocks(:any_stone, :with_diagonals)
  check("Obstruction 129x128", Rules { cells: huge.cells(), blocks, when_stuck: :most_stones }, 2)
}
