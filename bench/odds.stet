// Holds surveys of a million games for each opening to the exact odds of greedy and careful play.
import sixtyfour { Grid, Plan, Report, Rules, Styles }
import ./games { in_a_row, reversi }

// Takes the shares of the first player's wins, the second's and the draws, in percent.
fn check(report: Report, cell: Str, shares: [F64; 3]) {
  opening = report.openings.first_where(each => each.cell == cell) else panic("no opening {cell}")
  tally = opening.tally
  for i, count in [tally.first_wins, tally.second_wins, tally.draws] {
    if tally.games() != 1_000_000 or (F64(count) / 10_000.0 - shares[i]).abs() > 0.3 {
      panic("{cell}: {count} of {tally.games()} games isn't {shares[i]}%")
    }
  }
}

fn survey(rules: Rules, games: Size, styles: Styles) -> Report {
  sixtyfour.survey(sixtyfour.compile(rules), Plan { games, styles })
}

fn main() {
  tic_tac_toe = in_a_row(Grid(3, 3), 3)
  greedy = survey(tic_tac_toe, 9_000_000, Styles { first: :greedy, second: :greedy })
  check(greedy, "a1", [72.79, 23.08, 4.14])
  check(greedy, "b1", [60.32, 34.37, 5.32])
  check(greedy, "b2", [84.48, 13.49, 2.02])

  careful = survey(tic_tac_toe, 9_000_000, Styles { first: :careful, second: :careful })
  check(careful, "a1", [35.66, 12.17, 52.16])
  check(careful, "b1", [26.89, 25.89, 47.21])
  check(careful, "b2", [30.00, 4.17, 65.83])

  board = Grid(4, 4)
  small_reversi = Rules {
    ..reversi(),
    cells: board.cells(),
    flips: board.sandwich_flips(:with_diagonals),
    start: Map.of_pairs([("c2", :first), ("b3", :first), ("b2", :second), ("c3", :second)]),
  }

  careful_first = survey(small_reversi, 4_000_000, Styles { first: :careful })
  careful_second = survey(small_reversi, 4_000_000, Styles { second: :careful })
  for cell in ["b1", "a2", "d3", "c4"] {
    check(careful_first, cell, [39.02, 50.77, 10.21])
    check(careful_second, cell, [33.63, 56.75, 9.62])
  }
}
