// No move is favored, so surveys of small games match their exact odds.
import ../engine/compiler { compile }
import ../game/classics { careful, supplied }
import ../game/referee { Position, replay }
import ../game/rules { Cell, Rules, WhenStuck }
import ../game/style { Styles }
import ./runner { Plan, survey }

pub fn check_odds(rules: Rules, after: [Cell], styles: Styles = Styles {}) {
  for opening in survey(compile(rules), Plan { games: 200_000, after, styles }).openings {
    var odds = Odds { lengths: List.filled(rules.cells.size + 1, 0.0) }
    add_odds(edit odds, rules, styles, replay(rules, after + [opening.cell]), 1.0)
    games = opening.tally.games()
    expect is_likely(opening.tally.first_wins, games, odds.first_wins)
    expect is_likely(opening.tally.second_wins, games, odds.second_wins)
    for length, chance in odds.lengths {
      expect is_likely(opening.tally.lengths[length], games, chance)
    }
  }
}

data Odds { first_wins: F64 = 0.0, second_wins: F64 = 0.0, lengths: List<F64> }

// Works out the exact odds, by having the referee try every game.
fn add_odds(edit odds: Odds, rules: Rules, styles: Styles, position: Position, chance: F64) {
  if position.outcome is some(outcome) {
    if outcome is :won_by(:first) { odds.first_wins += chance }
    if outcome is :won_by(:second) { odds.second_wins += chance }
    odds.lengths[position.stones.size - rules.start.size] += chance
  }

  moves = position.picks(rules, styles.of(position.mover))
  for cell in moves {
    var next = position
    next.play(rules, cell)
    add_odds(edit odds, rules, styles, next, chance / F64(moves.size))
  }
}

// Allows five standard deviations, and half a game for rounding.
fn is_likely(count: Int, games: Int, chance: F64) -> Bool {
  mean = chance * F64(games)
  (F64(count) - mean).powi(2) <= 25.0 * mean * (1.0 - chance) + 0.25
}

test "each opening's results and lengths match the exact odds" {
  check_odds(classics.tic_tac_toe(), ["a1", "b1"])
  check_odds(classics.snort(), [])
  check_odds(classics.small_reversi(), ["b1", "c1", "d1"])
}

test "greedy and careful players match the exact odds" {
  styles = each(careful, Styles { first: :greedy }, Styles { first: :greedy, second: :careful })
  check_odds(classics.tic_tac_toe(), ["a1", "b1"], styles)
  check_odds(classics.snort(), [], styles)
}

test "styles match the exact odds where stones run out" {
  rules = Rules { ..classics.tic_tac_toe(), passes: true, when_stuck: each(WhenStuck.draw, :loses) }

  check_odds(supplied(rules, 4, 3), ["a1", "b1"], careful)
}
