// A finished game never changes while its neighbors continue.
import ../game/classics { careful, each_game }
import ../game/invented
import ../game/rules { Rules }
import ../game/style { Styles }
import ../sliced/row { both }
import ./batch { Batch, live_games, plane_of, state_of }
import ./compiler { compile }

// Returns how many steps had finished games beside live ones.
fn check_finished_games_rest(rules: Rules, styles: Styles = Styles {}) -> Int {
  game = compile(rules)
  var batch = Batch(game, 2, styles: styles), mixed_steps = 0
  for _ in 0..2 * rules.cells.size + 2 {
    (live, before) = (live_games(batch), state_of(batch))
    mixed_steps += Int(live != row.zeros and live != row.ones)
    batch.step()
    for i, after in state_of(batch) {
      expect row.is_empty(row.build(k => (before[i][k] ^ after[k]) & ~live[k]))
    }

    seconds = plane_of(batch, :second)
    for position, firsts in plane_of(batch, :first) {
      expect row.is_empty(both(firsts, seconds[position]))
    }
  }

  expect batch.is_over()
  mixed_steps
}

test "a finished game never changes while its neighbors continue, or look ahead" {
  expect check_finished_games_rest(each_game(), each(Styles {}, careful)) > 0
}

test "a finished game of invented rules never changes" (seed: u64) {
  _ = check_finished_games_rest(each(invented.any_rules(seed), invented.any_grid_rules(seed)))
}

test "a game that has run out of stones never changes" (seed: u64) {
  _ = check_finished_games_rest(invented.each_supplied_game(seed))
}
