// Holds surveys of a million games for each opening to the exact odds of greedy and careful play,
// and of games whose stones run out.
import sixtyfour { Plan, Report, Rules, Styles }
import ../game/classics { careful, connect_four, small_reversi, supplied, tic_tac_toe }
import ../test/support/surveys { survey_of }

// Takes the shares of the first player's wins, the second's and the draws, in percent.
fn check_shares(report: Report, cell: Str, shares: [F64; 3]) {
  opening = report.openings.first_where(each => each.cell == cell) else panic("no opening {cell}")
  tally = opening.tally
  for i, count in [tally.first_wins, tally.second_wins, tally.draws] {
    if tally.games() != 1_000_000 or (F64(count) / 10_000.0 - shares[i]).abs() > 0.3 {
      panic("{cell}: {count} of {tally.games()} games isn't {shares[i]}%")
    }
  }
}

fn check_styles() {
  styles = Styles { first: :greedy, second: :greedy }
  greedy = survey_of(tic_tac_toe(), Plan { games: 9_000_000, styles })
  check_shares(greedy, "a1", [72.79, 23.08, 4.14])
  check_shares(greedy, "b1", [60.32, 34.37, 5.32])
  check_shares(greedy, "b2", [84.48, 13.49, 2.02])

  both_careful = survey_of(tic_tac_toe(), Plan { games: 9_000_000, styles: careful })
  check_shares(both_careful, "a1", [35.66, 12.17, 52.16])
  check_shares(both_careful, "b1", [26.89, 25.89, 47.21])
  check_shares(both_careful, "b2", [30.00, 4.17, 65.83])

  careful_first =
    survey_of(small_reversi(), Plan { games: 4_000_000, styles: Styles { first: :careful } })
  careful_second =
    survey_of(small_reversi(), Plan { games: 4_000_000, styles: Styles { second: :careful } })
  for cell in ["b1", "a2", "d3", "c4"] {
    check_shares(careful_first, cell, [39.02, 50.77, 10.21])
    check_shares(careful_second, cell, [33.63, 56.75, 9.62])
  }
}

fn check_lengths(report: Report, shortest: Size, longest: Size) {
  lengths = report.overall.lengths
  if lengths.find_where(games => games > 0) != shortest
      or lengths.find_last_where(games => games > 0) != longest {
    panic("the games don't have from {shortest} to {longest} moves")
  }
}

fn check_supplies() {
  three_each = survey_of(supplied(tic_tac_toe(), 3, 3), Plan { games: 9_000_000 })
  check_shares(three_each, "a1", [10.71, 8.21, 81.07])
  check_shares(three_each, "b1", [7.14, 10.00, 82.86])
  check_shares(three_each, "b2", [14.29, 6.43, 79.29])
  check_lengths(three_each, 5, 6)

  passing = Rules { ..tic_tac_toe(), passes: true }
  alone = survey_of(supplied(passing, 0, 3), Plan { games: 9_000_000 })
  check_shares(alone, "b2", [0.0, 14.29, 85.71])
  check_lengths(alone, 3, 3)

  flipped = survey_of(supplied(small_reversi(), 4, 4), Plan { games: 4_000_000 })
  for cell in ["b1", "a2", "d3", "c4"] { check_shares(flipped, cell, [18.99, 54.36, 26.65]) }
  check_lengths(flipped, 6, 8)

  plan = Plan { games: 7_000_000, after: ["a1", "b1", "a2", "b2", "a3", "b3"] }
  stacked = survey_of(supplied(connect_four(), 4, 4), plan)
  check_shares(stacked, "a4", [100.0, 0.0, 0.0])
  check_shares(stacked, "b4", [0.0, 0.0, 100.0])
  for cell in ["c1", "d1", "e1", "f1", "g1"] { check_shares(stacked, cell, [0.0, 14.29, 85.71]) }
}

pub fn run() {
  check_styles()
  check_supplies()
}
