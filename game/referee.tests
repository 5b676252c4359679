import random
import ./classics { connect_four, flipping_tic_tac_toe, strip, tic_tac_toe }
import ./invented
import ./rules { Block, Pattern }

const row = Rules { cells: ["a", "b", "c", "d"] }

test "a pattern wins, and nothing can be played after it" {
  rules = Rules { ..row, patterns: [Pattern { cells: ["a", "b"] }] }
  expect replay(rules, ["a", "c"]).outcome is none
  expect replay(rules, ["a", "c", "b"]).outcome == :won_by(:first)
  expect replay(rules, ["a", "c", "b"]).legal_moves(rules).is_empty()
  expect replay(rules, ["a", "c", "b", "d"]) fails MoveError.game_over
  expect replay(rules, ["c", "a", "d", "b"]).outcome == :won_by(:second)
}

test "a pattern that's for one player does nothing for the other" {
  rules = Rules { ..row, patterns: [Pattern { cells: ["a"], only_for: :second }] }
  expect replay(rules, ["a"]).outcome is none
  expect replay(rules, ["b", "a"]).outcome == :won_by(:second)
}

test "a move has to be on an empty cell of the board" {
  expect replay(row, ["a", "a"]) fails MoveError.illegal("a")
  expect replay(row, ["x"]) fails MoveError.illegal("x")
}

test "a block looks at its neighbor from the mover's side" {
  holds = each(Content.all)
  rules = Rules { ..row, blocks: [Block { cell: "b", neighbor: "a", holds }] }
  expect replay(rules, []).legal_moves(rules).has("b") == (holds is not :no_stone)
  expect replay(rules, ["a"]).legal_moves(rules).has("b") == (holds is :own_stone | :no_stone)
  expect replay(rules, ["a", "d"]).legal_moves(rules).has("b")
    == (holds is :opposing_stone | :no_stone)
}

test "a flip needs its whole run and its anchor" {
  rules = Rules { ..row, flips: [Flip { at: "a", run: ["b", "c"], anchor: "d" }] }
  expect replay(rules, ["b", "d", "c", "a"]).stones.all((_, owner) => owner is :second)
  expect replay(rules, ["d", "b", "a"]).stones.get("b") == :second

  unanchored = Rules { ..rules, start: Map.of_pairs([("b", :second), ("c", :second)]) }
  expect replay(unanchored, ["a"]).stones.get("b") == :second
}

test "one flip doesn't set off another" {
  flips = [Flip { at: "a", run: ["b"] }, Flip { at: "a", run: ["c"], anchor: "b" }]
  rules = Rules { ..row, flips, start: Map.of_pairs([("b", :second), ("c", :second)]) }
  expect replay(rules, ["a"]).stones == Map.of_pairs([("a", :first), ("b", :first), ("c", :second)])
}

test "a player with no move passes only if the rules allow it" {
  blocks = ["b", "c", "d"].map(cell => Block { cell, neighbor: "a", holds: :opposing_stone })
  expect replay(Rules { ..row, blocks }, ["a"]).outcome == :draw

  rules = Rules { ..row, blocks, passes: true, when_stuck: :loses }
  expect replay(rules, ["a"]).mover is :first
  expect replay(rules, ["a", "b", "c", "d"]).outcome == :won_by(:first)
}

fn outcome_when_full(when_stuck: WhenStuck, cells: [Cell]) -> Outcome? {
  replay(Rules { cells, when_stuck }, cells).outcome
}

test "the rules say what being stuck means" {
  expect outcome_when_full(:draw, ["a"]) == :draw
  expect outcome_when_full(:loses, ["a"]) == :won_by(:first)
  expect outcome_when_full(:wins, ["a"]) == :won_by(:second)
  expect outcome_when_full(:most_stones, ["a"]) == :won_by(:first)
  expect outcome_when_full(:most_stones, ["a", "b"]) == :draw
  expect replay(Rules { ..row, must_flip: true }, []).outcome == :draw
}

test "a replay agrees with playing one move at a time, legal or not" (seed: u64) {
  game = each(invented.any_rules(seed), invented.any_grid_rules(seed))
  var position = Position { stones: game.start, mover: :first }
  position.pass_or_end_if_stuck(game)

  var rng = random.new(seed), moves = List<Cell>()
  loop {
    replayed = replay(game, moves)
    expect replayed == position and replayed.stones.keys() == position.stones.keys()

    legal = position.legal_moves(game)
    wrong = rng.choice(game.cells.filter(cell => not legal.has(cell)) + ["nowhere"]) else break
    if position.outcome is none {
      expect position.play(game, wrong) fails MoveError.illegal(_)
      expect replay(game, moves + [wrong]) fails MoveError.illegal(_)
    } else {
      expect position.play(game, wrong) fails MoveError.game_over
      expect replay(game, moves + [wrong]) fails MoveError.game_over
    }

    cell = rng.choice(legal) else break
    position.play(game, cell)
    moves.push(cell)
  }
}

fn picks_after(rules: Rules, moves: Str, style: Style) -> Text {
  replay(rules, moves.words().map(cell => copy cell)).picks(rules, style).join(" ")
}

test "a win comes before a block, and only a careful player blocks" {
  rules = tic_tac_toe()
  expect picks_after(rules, "a1 a2 b1 b2", each(Style.greedy, :careful)) == "c1"
  expect picks_after(rules, "a1 a2 b1 b2", :random) == "c1 c2 a3 b3 c3"
  expect picks_after(rules, "a1 b2 b1", :careful) == "c1"
  expect picks_after(rules, "a1 b2 b1", :greedy) == "c1 a2 c2 a3 b3 c3"
}

test "a careful player with no safe move picks among them all" {
  expect picks_after(tic_tac_toe(), "a1 b2 c3 c1 a3", :careful) == "b1 a2 c2 b3"
}

test "no style has a move once the game is over" {
  expect picks_after(tic_tac_toe(), "a1 a2 b1 b2 c1", each(Style.all)) == ""
}

test "a move isn't safe if it opens a winning cell above it" {
  expect picks_after(connect_four(), "c1 b1 b2 d1 c2 g1 d2", :careful) == "f1 g2 b3 c3 d3"
}

test "leaving a player stuck can win, or lose" {
  expect picks_after(strip(3, :loses), "", each(Style.greedy, :careful)) == "b1"
  expect picks_after(strip(3, :wins), "", :careful) == "a1 c1"
  expect picks_after(strip(3, :wins), "", :greedy) == "a1 b1 c1"
  expect picks_after(strip(5, :loses), "", :careful) == "c1"
  expect picks_after(strip(5, :loses), "", :greedy) == "a1 b1 c1 d1 e1"
}

test "a flip can win, for the mover or in reply" {
  expect picks_after(flipping_tic_tac_toe(), "a1 c1", :greedy) == "b1"
  expect picks_after(flipping_tic_tac_toe(), "a1", :careful) == "b1 a2 b2 c2 b3 c3"
}

test "a move that draws is safe, and so is one that makes the opponent pass" {
  // The second player wins by any move, but has none after "a". The first would then win by "b".
  patterns = row.cells.map(cell => Pattern { cells: [cell], only_for: :second })
    + [Pattern { cells: ["a", "b"] }]
  blocks = ["b", "c", "d"].map(cell => Block { cell, neighbor: "a", holds: :opposing_stone })
  rules = Rules { ..row, patterns, blocks, passes: each(false, true) }
  expect picks_after(rules, "", :careful) == "a"
}
