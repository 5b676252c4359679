// Holds surveys of a million games for each opening to the exact odds of greedy and careful play,
// and of games whose stones run out.
import sixtyfour { Grid, Plan, Report, Rules, Styles, Supply }
import ../game/classics { connect_four, in_a_row, small_reversi }

// Takes the shares of the first player's wins, the second's and the draws, in percent.
fn check(report: Report, cell: Str, shares: [F64; 3]) {
  opening = report.openings.first_where(each => each.cell == cell) else panic("no opening {cell}")
  tally = opening.tally
  for i, count in [tally.first_wins, tally.second_wins, tally.draws] {
    if tally.games() != 1_000_000 or (F64(count) / 10_000.0 - shares[i]).abs() > 0.3 {
      panic("{cell}: {count} of {tally.games()} games isn't {shares[i]}%")
    }
  }
}

fn survey(rules: Rules, games: Size, styles: Styles = Styles {}) -> Report {
  sixtyfour.survey(sixtyfour.compile(rules), Plan { games, styles })
}

fn check_styles() {
  tic_tac_toe = in_a_row(Grid(3, 3), 3)
  greedy = survey(tic_tac_toe, 9_000_000, Styles { first: :greedy, second: :greedy })
  check(greedy, "a1", [72.79, 23.08, 4.14])
  check(greedy, "b1", [60.32, 34.37, 5.32])
  check(greedy, "b2", [84.48, 13.49, 2.02])

  careful = survey(tic_tac_toe, 9_000_000, Styles { first: :careful, second: :careful })
  check(careful, "a1", [35.66, 12.17, 52.16])
  check(careful, "b1", [26.89, 25.89, 47.21])
  check(careful, "b2", [30.00, 4.17, 65.83])

  careful_first = survey(small_reversi(), 4_000_000, Styles { first: :careful })
  careful_second = survey(small_reversi(), 4_000_000, Styles { second: :careful })
  for cell in ["b1", "a2", "d3", "c4"] {
    check(careful_first, cell, [39.02, 50.77, 10.21])
    check(careful_second, cell, [33.63, 56.75, 9.62])
  }
}

fn check_lengths(report: Report, shortest: Size, longest: Size) {
  lengths = report.overall.lengths
  if lengths.find_where(games => games > 0) != shortest
      or lengths.find_last_where(games => games > 0) != longest {
    panic("the games don't have from {shortest} to {longest} moves")
  }
}

fn check_supplies() {
  tic_tac_toe = in_a_row(Grid(3, 3), 3)
  three_each = survey(Rules { ..tic_tac_toe, supply: Supply { first: 3, second: 3 } }, 9_000_000)
  check(three_each, "a1", [10.71, 8.21, 81.07])
  check(three_each, "b1", [7.14, 10.00, 82.86])
  check(three_each, "b2", [14.29, 6.43, 79.29])
  check_lengths(three_each, 5, 6)

  alone =
    survey(Rules { ..tic_tac_toe, passes: true, supply: Supply { first: 0, second: 3 } }, 9_000_000)
  check(alone, "b2", [0.0, 14.29, 85.71])
  check_lengths(alone, 3, 3)

  supply = Supply { first: 4, second: 4 }
  flipped = survey(Rules { ..small_reversi(), supply }, 4_000_000)
  for cell in ["b1", "a2", "d3", "c4"] { check(flipped, cell, [18.99, 54.36, 26.65]) }
  check_lengths(flipped, 6, 8)

  plan = Plan { games: 7_000_000, after: ["a1", "b1", "a2", "b2", "a3", "b3"] }
  stacked = sixtyfour.survey(sixtyfour.compile(Rules { ..connect_four(), supply }), plan)
  check(stacked, "a4", [100.0, 0.0, 0.0])
  check(stacked, "b4", [0.0, 0.0, 100.0])
  for cell in ["c1", "d1", "e1", "f1", "g1"] { check(stacked, cell, [0.0, 14.29, 85.71]) }
}

fn main() {
  check_styles()
  check_supplies()
}
