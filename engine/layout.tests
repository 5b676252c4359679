import ../game/classics { connect_four }
import ../game/rules { Rules }

fn upkeep_of(game: Rules) -> Upkeep {
  checked = NumberedRules(game)
  Layout(checked, Recipe(checked), Goals(checked, :first)).upkeep
}

expect upkeep_of(classics.tic_tac_toe()) is :removed
expect upkeep_of(connect_four()) is :raised
expect upkeep_of(classics.snort()) is :recounted
expect upkeep_of(classics.small_reversi()) is :recounted

test "a floating stone or a missing block doesn't make stacks" {
  var game = connect_four()
  if each(true, false) { game.start["d3"] = :first } else { _ = game.blocks.pop() }
  expect upkeep_of(game) is :recounted
}
