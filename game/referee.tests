import random
import ./classics {
  connect_four, flipping_tic_tac_toe, small_reversi, strip, supplied, tic_tac_toe,
}
import ./invented
import ./rules { Block, Pattern }

const row = Rules { cells: ["a", "b", "c", "d"] }

test "a pattern wins, and nothing can be played after it" {
  rules = Rules { ..row, patterns: [Pattern { cells: ["a", "b"] }] }
  expect replay(rules, ["a", "c"]).outcome is none
  expect replay(rules, ["a", "c", "b"]).outcome == :won_by(:first)
  expect replay(rules, ["a", "c", "b"]).legal_moves(rules).is_empty()
  expect replay(rules, ["a", "c", "b", "d"]) fails MoveError.game_over
  expect replay(rules, ["c", "a", "d", "b"]).outcome == :won_by(:second)
}

test "a pattern that's for one player does nothing for the other" {
  rules = Rules { ..row, patterns: [Pattern { cells: ["a"], only_for: :second }] }
  expect replay(rules, ["a"]).outcome is none
  expect replay(rules, ["b", "a"]).outcome == :won_by(:second)
}

test "a move has to be on an empty cell of the board" {
  expect replay(row, ["a", "a"]) fails MoveError.illegal("a")
  expect replay(row, ["x"]) fails MoveError.illegal("x")
}

fn refusal_of(moves: [Cell]) -> Text? {
  _ = replay(Rules { cells: ["a", "b", "c"] }, moves) catch error { return "{error}" }
  none
}

test "a refused move says why" {
  expect refusal_of(["a", "a"]) == "a isn't a legal move"
  expect refusal_of(["a", "b", "c", "a"]) == "the game is already over"
}

test "a block looks at its neighbor from the mover's side" {
  holds = each(Content.all)
  rules = Rules { ..row, blocks: [Block { cell: "b", neighbor: "a", holds }] }
  expect replay(rules, []).legal_moves(rules).has("b") == (holds is not :no_stone)
  expect replay(rules, ["a"]).legal_moves(rules).has("b") == (holds is :own_stone | :no_stone)
  expect replay(rules, ["a", "d"]).legal_moves(rules).has("b")
    == (holds is :opposing_stone | :no_stone)
}

test "a flip needs its whole run and its anchor" {
  rules = Rules { ..row, flips: [Flip { at: "a", run: ["b", "c"], anchor: "d" }] }
  expect replay(rules, ["b", "d", "c", "a"]).stones.all((_, owner) => owner is :second)
  expect replay(rules, ["d", "b", "a"]).stones.get("b") == :second

  unanchored = Rules { ..rules, start: Map.of_pairs([("b", :second), ("c", :second)]) }
  expect replay(unanchored, ["a"]).stones.get("b") == :second
}

test "one flip doesn't set off another" {
  flips = [Flip { at: "a", run: ["b"] }, Flip { at: "a", run: ["c"], anchor: "b" }]
  rules = Rules { ..row, flips, start: Map.of_pairs([("b", :second), ("c", :second)]) }
  expect replay(rules, ["a"]).stones == Map.of_pairs([("a", :first), ("b", :first), ("c", :second)])
}

test "a player with no move passes only if the rules allow it" {
  blocks = ["b", "c", "d"].map(cell => Block { cell, neighbor: "a", holds: :opposing_stone })
  expect replay(Rules { ..row, blocks }, ["a"]).outcome == :draw

  rules = Rules { ..row, blocks, passes: true, when_stuck: :loses }
  expect replay(rules, ["a"]).mover is :first
  expect replay(rules, ["a", "b", "c", "d"]).outcome == :won_by(:first)
}

fn outcome_when_full(when_stuck: WhenStuck, cells: [Cell]) -> Outcome? {
  replay(Rules { cells, when_stuck }, cells).outcome
}

test "the rules say what being stuck means" {
  expect outcome_when_full(:draw, ["a"]) == :draw
  expect outcome_when_full(:loses, ["a"]) == :won_by(:first)
  expect outcome_when_full(:wins, ["a"]) == :won_by(:second)
  expect outcome_when_full(:most_stones, ["a"]) == :won_by(:first)
  expect outcome_when_full(:most_stones, ["a", "b"]) == :draw
  expect replay(Rules { ..row, must_flip: true }, []).outcome == :draw
}

test "a replay agrees with playing one move at a time, legal or not" (seed: u64) {
  unlimited = each(invented.any_rules(seed), invented.any_grid_rules(seed))
  game = invented.with_and_without_supply(unlimited, seed)
  var position = Position { stones: game.start, mover: :first }
  position.pass_or_end_if_stuck(game)

  var rng = random.new(seed), moves = List<Cell>()
  loop {
    replayed = replay(game, moves)
    expect replayed == position and replayed.stones.keys() == position.stones.keys()

    legal = position.legal_moves(game)
    wrong = rng.choice(game.cells.filter(cell => not legal.has(cell)) + ["nowhere"]) else break
    if position.outcome is none {
      expect position.play(game, wrong) fails MoveError.illegal(_)
      expect replay(game, moves + [wrong]) fails MoveError.illegal(_)
    } else {
      expect position.play(game, wrong) fails MoveError.game_over
      expect replay(game, moves + [wrong]) fails MoveError.game_over
    }

    cell = rng.choice(legal) else break
    position.play(game, cell)
    moves.push(cell)
  }
}

fn after(rules: Rules, moves: Str) -> Position {
  replay(rules, moves.words().map(cell => copy cell))
}

fn picks_after(rules: Rules, moves: Str, style: Style) -> Text {
  after(rules, moves).picks(rules, style).join(" ")
}

test "a win comes before a block, and only a careful player blocks" {
  rules = tic_tac_toe()
  expect picks_after(rules, "a1 a2 b1 b2", each(Style.greedy, :careful)) == "c1"
  expect picks_after(rules, "a1 a2 b1 b2", :random) == "c1 c2 a3 b3 c3"
  expect picks_after(rules, "a1 b2 b1", :careful) == "c1"
  expect picks_after(rules, "a1 b2 b1", :greedy) == "c1 a2 c2 a3 b3 c3"
}

test "a careful player with no safe move picks among them all" {
  expect picks_after(tic_tac_toe(), "a1 b2 c3 c1 a3", :careful) == "b1 a2 c2 b3"
}

test "no style has a move once the game is over" {
  expect picks_after(tic_tac_toe(), "a1 a2 b1 b2 c1", each(Style.all)) == ""
}

test "a move isn't safe if it opens a winning cell above it" {
  expect picks_after(connect_four(), "c1 b1 b2 d1 c2 g1 d2", :careful) == "f1 g2 b3 c3 d3"
}

test "leaving a player stuck can win, or lose" {
  expect picks_after(strip(3, :loses), "", each(Style.greedy, :careful)) == "b1"
  expect picks_after(strip(3, :wins), "", :careful) == "a1 c1"
  expect picks_after(strip(3, :wins), "", :greedy) == "a1 b1 c1"
  expect picks_after(strip(5, :loses), "", :careful) == "c1"
  expect picks_after(strip(5, :loses), "", :greedy) == "a1 b1 c1 d1 e1"
}

test "a flip can win, for the mover or in reply" {
  expect picks_after(flipping_tic_tac_toe(), "a1 c1", :greedy) == "b1"
  expect picks_after(flipping_tic_tac_toe(), "a1", :careful) == "b1 a2 b2 c2 b3 c3"
}

test "a move that draws is safe, and so is one that makes the opponent pass" {
  // The second player wins by any move, but has none after "a". The first would then win by "b".
  patterns = row.cells.map(cell => Pattern { cells: [cell], only_for: :second })
    + [Pattern { cells: ["a", "b"] }]
  blocks = ["b", "c", "d"].map(cell => Block { cell, neighbor: "a", holds: :opposing_stone })
  rules = Rules { ..row, patterns, blocks, passes: each(false, true) }
  expect picks_after(rules, "", :careful) == "a"
}

fn left_after(rules: Rules, moves: Str) -> (Int?, Int?) {
  position = after(rules, moves)
  (position.stones_left(rules, :first), position.stones_left(rules, :second))
}

test "each move takes a stone, and the last one can still win" {
  rules = supplied(tic_tac_toe(), 3, 3)
  expect left_after(rules, "a1 b1 c1") == (1, 2)
  expect left_after(rules, "a1 a2 b1 b2 c1") == (0, 1)
  expect after(rules, "a1 a2 b1 b2 c1").outcome == :won_by(:first)
  expect after(rules, "a1 a2 b1 b2 c3 c2").outcome == :won_by(:second)

  drawn = after(rules, "a1 b1 c1 a2 b2 c2")
  expect drawn.outcome == :draw and drawn.stones.size == 6
  expect after(rules, "a1 b1 c1 a2 b2 c2 a3") fails MoveError.game_over
}

test "a player with no stones is stuck, or passes" {
  rules = supplied(tic_tac_toe(), 2, none)
  expect after(rules, "b2 a1 c3 b1").outcome == :draw

  passing = Rules { ..rules, passes: true }
  position = after(passing, "b2 a1 c3 b1")
  expect position.outcome is none and position.mover is :second
  expect after(passing, "b2 a1 c3 b1 c1").outcome == :won_by(:second)
  expect left_after(passing, "b2 a1 c3 b1 c1") == (0, none)
}

test "starting stones and flips take nothing from a supply, and give nothing back" {
  rules = supplied(small_reversi(), 4, 4)
  expect left_after(rules, "") == (4, 4)
  expect left_after(rules, "b1") == (3, 4)
  expect left_after(rules, "b1 c1") == (3, 3)
}

test "a supply can be any whole number" {
  rules = supplied(tic_tac_toe(), Int.max_value(), 0)
  expect left_after(rules, "a1") == (Int.max_value() - 1, 0)
  expect after(rules, "a1").outcome == :draw
}

test "a position that's built by hand can't overdraw a supply" {
  rules = supplied(row, 1, 1)
  expect Position { stones: Map(), mover: :first }.stones_left(rules, :first) == 1

  var position = Position { stones: Map(), mover: :first, used: Used { first: each(1, 2) } }
  expect position.stones_left(rules, :first) == 0 and position.legal_moves(rules).is_empty()
  expect position.play(rules, "a") fails MoveError.illegal("a")
}

test "without a supply, a position is just its stones, mover and outcome" {
  stones: Stones = Map.of_pairs([("a", :first), ("b", :second)])
  expect after(row, "a b") == Position { stones, mover: :first }
  expect left_after(row, "a b") == (none, none)
}

test "running out of stones can make a move winning, or leave nothing to fear" {
  expect picks_after(supplied(tic_tac_toe(), 2, 2), "a1 b2 b1", :careful) == "c1 a2 c2 a3 b3 c3"

  // The second player is stuck after any move, so completing the row is no better.
  rules = Rules { ..supplied(tic_tac_toe(), 3, 2), when_stuck: :loses }
  expect picks_after(rules, "a1 a2 b1 b2", :greedy) == "c1 c2 a3 b3 c3"
  expect picks_after(rules, "a1 b2 b1", :careful) == "c1 a2 c2 a3 b3 c3"
}
