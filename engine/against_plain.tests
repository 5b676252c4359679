// A seed plays the same games as it does in the plain batch, which compiles nothing.
import ../game/classics { careful, each_game, supplied }
import ../game/grid { Grid }
import ../game/invented
import ../game/rules { Block, Content, Player, Rules, Stones, WhenStuck }
import ../game/style { Styles }
import ../sliced/dice { Dice }
import ../sliced/row
import ./batch { Batch, Snapshot, live_games, plane_of, play_out, some_lanes }
import ./compiler { compile }
import ./plain { PlainBatch }

fn match_plain_batch(rules: Rules, seed: Int, styles: Styles = Styles {}) {
  game = compile(rules)
  var batch = Batch(game, seed, 0, styles), expected = PlainBatch(rules, seed, 0, styles)
  while not row.is_empty(expected.live) { step_both(edit batch, edit expected) }
  match_stones(batch, expected)

  // A survey's way of playing gives the same tallies, however the batch was last left.
  start = Snapshot.of(Batch(game, seed, 0, styles))
  var reused = start.batch(game, Dice(seed, 0))
  for (lanes, enough_empty) in [(1, 0), (600, 8), (row.lanes, 0)] {
    expect play_out(edit reused.value, lanes, enough_empty) == batch.tally(lanes)
    start.restore(edit reused.value, Dice(seed, 0))
  }

  for lane in 0..row.lanes { expect batch.outcome(lane) == expected.outcome(lane) }
  for lane in some_lanes {
    stones = batch.stones(lane)
    expect stones.size == expected.stones.count((_, lanes) => row.has(lanes, lane))
    expect stones.all((cell, owner) => row.has(expected.held(owner, cell), lane))
  }
}

fn step_both(edit batch: Batch, edit expected: PlainBatch) {
  batch.step()
  expected.step()
  expect live_games(batch) == expected.live
  for lane in some_lanes {
    chosen = expected.chosen.filter((_, lanes) => row.has(lanes, lane))
    expect batch.last_move(lane) == chosen.keys().first()
  }
}

fn match_stones(batch: Batch, expected: PlainBatch) {
  for player in Player.all {
    expect plane_of(batch, player) == expected.rules.cells.map(cell => expected.held(player, cell))
  }
}

// Each kind of rule.

test "well-known games match the plain batch, in each style" {
  match_plain_batch(each_game(), 1, each(Styles {}, careful, Styles { second: :greedy }))
}

test "neighbors that block or flip match the plain batch" {
  board = each(Grid(8, 3), Grid.drawn(["  ...", " ....", ".....", "....", "..."]))
  blocks = each([], board.neighbor_blocks(each(Content.all), :with_diagonals))
  flips = each([], board.neighbor_flips(:hexagonal), board.sandwich_flips(:hexagonal))
  match_plain_batch(Rules { cells: board.cells(), blocks, flips, passes: true }, 4)
}

test "full boards end as in the plain batch, after most other games are won" {
  board = Grid(4, 4)
  rules = Rules {
    cells: board.cells(),
    patterns: board.lines(4, :with_diagonals),
    flips: each([], board.neighbor_flips(:orthogonal), board.sandwich_flips(:orthogonal)),
    blocks: each([], board.gravity()),
    passes: each(false, true),
    when_stuck: each(WhenStuck.all),
  }

  match_plain_batch(rules, 5)
}

test "games that are all passes for one player still end within the limit on steps" {
  // Whoever takes the key is the only one who can play the other cells.
  others = List.filled_by(each(0..8), i => "c{i}")
  blocks = others.flat_map(cell => [
    Block { cell, neighbor: "key", holds: :no_stone },
    Block { cell, neighbor: "key", holds: :opposing_stone },
  ])

  rules = Rules { cells: others + ["key", "spare"], blocks, passes: true }
  match_plain_batch(rules, 1)
  game = compile(rules)
  var batch = Batch(game, 1)
  batch.finish()
  expect batch.tally().lengths.last() == row.lanes
}

// Each size of board.

test "large boards match the plain batch" {
  board = each(Grid(15, 15), Grid(33, 4), Grid(4, 21))
  patterns = board.lines(5, :with_diagonals)
  match_plain_batch(Rules { cells: board.cells(), patterns, blocks: each([], board.gravity()) }, 2)
}

test "diagonals of five and six match the plain batch, on boards of every width" {
  board = Grid(each(1..=17), 6)
  patterns = board.lines(each(5, 6), :with_diagonals)
  match_plain_batch(Rules { cells: board.cells(), patterns, blocks: each([], board.gravity()) }, 8)
}

test "Reversi along a line of any size matches the plain batch" {
  board = Grid(each(3..=21), 1)
  flips = board.sandwich_flips(:orthogonal)
  var start: Stones = Map()
  for i, cell in board.cells() {
    if i % 3 != 2 { start[cell] = Player.all[i % 2] }
  }

  match_plain_batch(Rules { ..classics.small_reversi(), cells: board.cells(), flips, start }, 3)
  match_plain_batch(Rules { cells: board.cells(), flips, when_stuck: :most_stones }, 3)
}

test "boards whose counts take 9 digits, or 14, match the plain batch" {
  set_time_limit(120s)
  board = each(Grid(16, 16), Grid(19, 19), Grid(32, 16))

  // Any block but gravity has the legal cells counted afresh on each turn.
  blocks = each([], board.neighbor_blocks(:opposing_stone, :orthogonal))
  patterns = board.lines(5, :with_diagonals)
  match_plain_batch(Rules { cells: board.cells(), patterns, blocks, when_stuck: :most_stones }, 6)
}

// A whole game there is too slow for the plain batch, so optimized_tests/large.stet plays those.
test "first moves match the plain batch, as counts fall from one number of digits to the next" {
  set_time_limit(120s)
  cells = List.filled_by(each(257, 513, 16_385), i => "c{i}")
  blocks: List<Block> = each([], [Block { cell: "c0", neighbor: "c1", holds: :any_stone }])
  game = compile(Rules { cells, blocks })
  var batch = Batch(game, 7), expected = PlainBatch(game.rules, 7)
  for _ in 0..4 { step_both(edit batch, edit expected) }
  match_stones(batch, expected)
}

// Stones that run out.

test "stones that run out after a fold match the plain batch" {
  (first, second) = each((12, 12), (13, 11), (10, 15))
  rules = Rules {
    ..classics.connect_four(),
    passes: each(false, true),
    when_stuck: each(WhenStuck.all),
  }

  match_plain_batch(supplied(rules, first, second), 1)
}

test "a careful player sees who runs out first, and how that ends the game" {
  set_time_limit(120s)
  (first, second) = each((3, 2), (3, 3), (3, 4), (3, 5), (4, 3), (5, 2), (1, 3))
  rules = Rules {
    ..each(classics.tic_tac_toe(), classics.flipping_tic_tac_toe()),
    passes: each(false, true),
    when_stuck: each(WhenStuck.all),
  }

  match_plain_batch(supplied(rules, first, second), 1, careful)
}

test "a careful player sees who runs out, where passes leave each game its own number of stones" {
  (first, second) = each((4, 4), (6, 5), (3, 7))
  match_plain_batch(supplied(classics.small_reversi(), first, second), 1, careful)
}

test "a careful player counts the starting stones, to see who has the most when stones run out" {
  set_time_limit(120s)
  board = Grid(4, 3)
  rules = Rules {
    cells: board.cells(),
    patterns: board.lines(3, :with_diagonals),
    blocks: each([], board.gravity()),
    start: Map.of_pairs([("a1", each(Player.all))]),
    passes: each(false, true),
    when_stuck: :most_stones,
  }

  match_plain_batch(supplied(rules, 3, each(1..=5)), 1, careful)
}

// Invented games. Each test gets as many inputs as its time allows, so merging these would try
// fewer of each kind.

test "invented rules match the plain batch" (rules_seed: u64, seed: Int) {
  match_plain_batch(invented.any_rules(rules_seed), seed)
}

test "invented grids match the plain batch" (rules_seed: u64, seed: Int) {
  match_plain_batch(invented.any_grid_rules(rules_seed), seed)
}

test "wide invented grids match the plain batch" (rules_seed: u64, seed: Int) {
  match_plain_batch(invented.any_wide_rules(rules_seed), seed)
}

test "long flips that start or end alike match the plain batch" (rules_seed: u64, seed: Int) {
  match_plain_batch(invented.any_long_flips(rules_seed, 18), seed)
}

test "invented supplies match the plain batch" (rules_seed: u64, seed: Int) {
  match_plain_batch(invented.each_supplied_game(rules_seed), seed)
  match_plain_batch(invented.with_any_supply(invented.any_grid_rules(rules_seed), rules_seed), seed)
}

test "any styles match the plain batch in invented games, with and without supplies" (
  rules_seed: u64,
  seed: Int,
  styles: Styles,
) {
  rules = each(
    invented.any_rules(rules_seed),
    invented.any_small_rules(rules_seed),
    invented.each_supplied_game(rules_seed),
  )

  match_plain_batch(rules, seed, styles)
}

test "threats that are read off any patterns match the plain batch" (
  rules_seed: u64,
  seed: Int,
  styles: Styles,
) {
  match_plain_batch(invented.any_patterns(rules_seed), seed, styles)
}

test "careful players match the plain batch under any blocks" (rules_seed: u64, seed: Int) {
  rules = invented.with_and_without_supply(invented.any_blocks(rules_seed), rules_seed)
  match_plain_batch(rules, seed, careful)
}
