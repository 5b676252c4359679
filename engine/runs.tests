import ../game/classics
import ../game/grid { Grid }
import ../game/rules { Flip, Pattern, Rules }

test "Connect Four's 69 patterns make 25 lines" {
  goals = Goals(NumberedRules(classics.connect_four()), :first)
  expect goals.lines.get(4)?.size == 25 and goals.others.is_empty()
  expect goals.columns(42) == 7
}

test "a missing run breaks a line, and an uneven pattern isn't in one" {
  named: List<Text> = ["c b a", "b c d", "d e f", "a b d", "c c c", "e"]
  patterns = named.map(text => Pattern { cells: text.words().map(word => Text(word)) })
  goals = Goals(NumberedRules(Rules { cells: ["a", "b", "c", "d", "e", "f"], patterns }), :first)
  expect goals.lines.values() == [[Line.of_cells(0, 3, 1), Line.of_cells(3, 5, 1)]]
  expect goals.others.size == 3
}

expect sandwich_lines(NumberedRules(classics.small_reversi()))?.size == 14

test "a line needs every one of its flips" {
  var game = classics.small_reversi()
  _ = game.flips.remove(each(0..game.flips.size))
  expect sandwich_lines(NumberedRules(game)) is none
}

test "lines that share two cells aren't flipped one after the other" {
  var game = classics.small_reversi()
  game.flips.push(Flip { at: "a1", run: ["c1"], anchor: "a2" })
  game.flips.push(Flip { at: "a2", run: ["c1"], anchor: "a1" })
  expect sandwich_lines(NumberedRules(game)) is none
}

test "a hexagon's lines are found, though they aren't evenly spaced" {
  board = Grid.drawn(["  ...", " ....", ".....", "....", "..."])
  game = Rules { cells: board.cells(), flips: board.sandwich_flips(:hexagonal) }
  expect sandwich_lines(NumberedRules(game))?.size == 15
}
