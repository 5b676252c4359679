// A game in which neither player can move ends on time, and alike by either `StuckCheck`.
import ../game/classics { supplied }
import ../game/invented
import ../game/referee
import ../game/rules { Block, Rules }
import ./compiler { compile }

test "a game of Reversi has its result straight after its last move" {
  game = compile(classics.small_reversi())
  var batch = Batch(game, 1), moves = List.filled(row.lanes, List<Cell>())
  for steps in 1..=12 {
    batch.step()
    for lane, edit played in moves {
      if batch.last_move(lane) is some(cell) { played.push(cell) }
    }

    if steps == 7 {
      expect moves[447].join(" ") == "a2 a3 a4 a1 c1 d4" and batch.outcome(447) == :won_by(:first)
      expect batch.tally() is Tally { first_wins: 3, second_wins: 0, draws: 0, .. }
    }
  }

  expect moves[1].join(" ") == "d3 d2 b1 b4 d1 a1 c4 d4 a2 a3 a4 c1"
  expect batch.outcome(1) == :won_by(:second)
  expect batch.tally() is Tally { first_wins: 118, second_wins: 342, draws: 82, .. }
  expect List.filled_by(row.lanes, lane => batch.outcome(lane)).count(found => found is none) == 482
}

test "a reseeded batch still has each result straight after the last move" {
  game = compile(classics.small_reversi())
  var batch = Batch(game, 5).reseeded(1)
  for _ in 0..12 { batch.step() }
  expect batch.tally() is Tally { first_wins: 118, second_wins: 342, draws: 82, .. }
}

test "a move that's played everywhere can end some games and not others" {
  // The first player's last stone goes on c, and then the second can play d only if it holds a.
  blocks = [
    Block { cell: "c", neighbor: "a", holds: :no_stone },
    Block { cell: "c", neighbor: "b", holds: :no_stone },
    Block { cell: "d", neighbor: "c", holds: :no_stone },
    Block { cell: "d", neighbor: "a", holds: :opposing_stone },
  ]

  game_rules = Rules { cells: ["a", "b", "c", "d"], blocks, passes: true, when_stuck: :loses }
  game = compile(supplied(game_rules, 2, none))
  var batch = Batch(game, 1)
  for _ in 0..2 { batch.step() }
  batch.play_everywhere("c")
  expect 0 < batch.tally().games() < row.lanes
  for lane in 0..row.lanes {
    is_stuck = batch.stones(lane).get("a") == :first
    expect batch.outcome(lane) == if is_stuck { Outcome.won_by(:first) } else { none }
  }
}

// Each item of `plays` makes a move everywhere, if it names one that's common, and otherwise steps.
test "after any step or move, a batch's results and its tally are the referee's" (
  seed: u64,
  plays: [u8?; 24],
) {
  passing = Rules { ..each(invented.any_rules(seed), invented.any_small_rules(seed)), passes: true }
  game = compile(invented.with_and_without_supply(passing, seed))
  var batch = Batch(game, 1), positions = List.filled(16, referee.replay(game.rules, []))
  for choice in plays {
    common = batch.common_moves()
    if choice is some(number) and not common.is_empty() {
      batch.play_everywhere(common[number % common.size])
    } else {
      batch.step()
    }

    for lane, edit position in positions {
      if batch.last_move(lane) is some(cell) { position.play(game.rules, cell) }
      expect batch.outcome(lane) == position.outcome
    }

    total = batch.tally(positions.size)
    expect total.first_wins == positions.count(position => position.outcome == :won_by(:first))
    expect total.second_wins == positions.count(position => position.outcome == :won_by(:second))
    expect total.draws == positions.count(position => position.outcome == :draw)
  }
}

test "games of Reversi end alike whether they're stepped or finished, at once or partway" {
  game = compile(classics.small_reversi())
  var batch = Batch(game, 1)
  steps = each(0, 12, 16)
  for _ in 0..steps {
    expect not batch.is_over()
    batch.step()
  }

  if steps < 16 { batch.finish() }
  expect batch.is_over()
  lengths: List<Int> = [0, 0, 0, 0, 0, 0, 3, 2, 0, 19, 27, 67, 906, 0, 0, 0, 0]
  expect batch.tally() == Tally { first_wins: 339, second_wins: 575, draws: 110, lengths }
}
