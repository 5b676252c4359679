import ./game/classics

// Under random play, the first player wins 737 of 1,260 games and the second wins 363.
test "a million games of tic-tac-toe give its known odds" {
  found = survey(compile(classics.tic_tac_toe()), Plan { games: 1_260_000 })
  expect (found.overall.first_wins - 737_000).abs() < 2500
  expect (found.overall.second_wins - 363_000).abs() < 2500
  expect found.most_balanced(4).map(opening => opening.cell).sorted() == ["a2", "b1", "b3", "c2"]
  expect found.most_balanced(9)[8].cell == "b2"
}

test "the referee accepts an extracted game, and no move after it" {
  game_rules = classics.connect_four()
  playout = extract(compile(game_rules), Plan { games: 7_000_000, seed: 1 }, 1_234_567)
  position = replay(game_rules, playout.moves)
  expect position.outcome == playout.outcome and position.stones == playout.stones
  expect replay(game_rules, playout.moves + ["d3"]) fails MoveError.game_over
}

test "any tally can be asked for any length, even if it has no games" {
  game = compile(classics.tic_tac_toe())
  found = survey(game, Plan { games: 5 })
  (a1, b2) = (found.openings[0].tally, found.openings[4].tally)
  expect a1.of_length(7) == 0 and b2.of_length(7) == 1 and found.overall.of_length(7) == 5
  expect a1.lengths.is_empty()
  for length in [-1, 9, 1000] {
    expect found.overall.of_length(length) == 0
    expect found.openings.all(opening => opening.tally.of_length(length) == 0)
  }

  unplayed = survey(game, Plan { games: 0 }).overall
  for length in -1..=10 { expect unplayed.of_length(length) == 0 }
}
