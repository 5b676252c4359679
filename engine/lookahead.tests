import ../game/classics { connect_four, snort, tic_tac_toe }
import ../game/rules { Rules, WhenStuck }
import ./compiler { compile }

fn is_slow(rules: Rules, when_stuck: WhenStuck) -> Bool {
  always_needs_trials(compile(Rules { ..rules, when_stuck }))
}

test "only flips are slow, and blocks other than plain gravity where being stuck isn't a draw" {
  when_stuck = each(WhenStuck.all)
  expect is_slow(classics.flipping_tic_tac_toe(), when_stuck)
  expect not is_slow(tic_tac_toe(), when_stuck) and not is_slow(connect_four(), when_stuck)

  reordered = Rules { ..connect_four(), cells: connect_four().cells.sorted() }
  expect is_slow(each(snort(), reordered), when_stuck) == (when_stuck is not :draw)
}
