import ./game/classics

// Under random play, the first player wins 737 of 1,260 games and the second wins 363.
test "a million games of tic-tac-toe give its known odds" {
  found = survey(compile(classics.tic_tac_toe()), Plan { games: 1_260_000 })
  expect (found.overall.first_wins - 737_000).abs() < 2500
  expect (found.overall.second_wins - 363_000).abs() < 2500
  expect found.most_balanced(4).map(opening => opening.cell).sorted() == ["a2", "b1", "b3", "c2"]
  expect found.most_balanced(9)[8].cell == "b2"
}

test "the referee accepts an extracted game, and no move after it" {
  game_rules = classics.connect_four()
  playout = extract(compile(game_rules), Plan { games: 7_000_000, seed: 1 }, 1_234_567)
  position = replay(game_rules, playout.moves)
  expect position.outcome == playout.outcome and position.stones == playout.stones
  expect replay(game_rules, playout.moves + ["d3"]) fails MoveError.game_over
}

test "any tally can be asked for any length, even if it has no games" {
  game = compile(classics.tic_tac_toe())
  found = survey(game, Plan { games: 5 })
  (a1, b2) = (found.openings[0].tally, found.openings[4].tally)
  expect a1.of_length(7) == 0 and b2.of_length(7) == 1 and found.overall.of_length(7) == 5
  expect a1.lengths.is_empty()
  for length in [-1, 9, 1000] {
    expect found.overall.of_length(length) == 0
    expect found.openings.all(opening => opening.tally.of_length(length) == 0)
  }

  unplayed = survey(game, Plan { games: 0 }).overall
  for length in -1..=10 { expect unplayed.of_length(length) == 0 }
}

test "games that all fill the board have its size as their mean length" {
  game = compile(Rules { cells: Grid(15, 15).cells(), when_stuck: :loses })
  found = survey(game, Plan { games: 450 })
  expect found.overall.first_wins == 450 and found.overall.of_length(225) == 450
  expect found.overall.mean_length() == 225.0
  expect found.table_text().lines().last() is some(line) and line.ends_with(" 225.00")
}

test "a tally that's added up from the openings has the overall counts, but not the wider margin" {
  found = survey(compile(classics.tic_tac_toe()), Plan { games: 5, seed: 0 })
  expect found.table_text().lines().last() is some(line) and line.words().get(6) == "180.42%"

  var summed = Tally {}
  for opening in found.openings { summed.add(opening.tally) }
  for total in [summed, found.overall] {
    expect total.games() == 5 and total.first_wins == 5 and total.of_length(7) == 5
  }

  expect summed.margin()?.to_fixed(4) == "0.8042"
}

test "the table lines up by the width that a name is shown in" {
  game = compile(Rules { cells: ["東", "b"], patterns: [Pattern { cells: ["東"] }] })
  expect survey(game, Plan { games: 200 }).table_text().lines() == [
    "opening  games    first   second  drawn      edge  margin  moves",
    "東         100  100.00%    0.00%  0.00%   100.00%   5.79%   1.00",
    "b          100    0.00%  100.00%  0.00%  -100.00%   5.79%   2.00",
    "all        200   50.00%   50.00%  0.00%     0.00%  13.79%   1.50",
  ]
}
