import ../game/classics { careful, supplied }
import ../game/grid { Grid }
import ../game/invented
import ../game/referee
import ../game/rules { Block, Content, Pattern, Rules, WhenStuck }
import ../game/style { Style }
import ../sliced/samples { in_lane }
import ./compiler { compile }
import ./plain { PlainBatch }

// Has the referee follow some of a batch's games, and compares them after every step.
fn follow(game_rules: Rules, lanes: [Int], styles: Styles = Styles {}) {
  game = compile(game_rules)
  var batch = Batch(game, 1, styles: styles), lengths = List.filled(lanes.size, 0)
  var positions = List.filled(lanes.size, referee.replay(game_rules, [])), firsts = copy lengths
  while not batch.is_over() {
    expect not row.is_empty(batch.moving)
    (before, picks) = (copy batch, batch.picks())
    batch.step()
    for i, lane in lanes {
      edit position = positions[i]
      expect (batch.last_move(lane) is not none)
        == (position.outcome is none and position.mover == before.mover)
      if batch.last_move(lane) is some(cell) {
        expect before.legal_names(lane) == position.legal_moves(game_rules)
        offered = position.picks(game_rules, styles.of(position.mover))
        expect names_of(picks.picked, game_rules, lane) == offered and offered.has(cell)
        position.play(game_rules, cell)
        lengths[i] += 1
        firsts[i] += Int(before.mover is :first)
      }

      expect batch.stones(lane) == position.stones and batch.outcome(lane) == position.outcome
    }
  }

  for i, lane in lanes {
    expect batch.outcome(lane) is not none and batch.outcome(lane) == positions[i].outcome
    expect in_lane(batch.lengths, lane) == lengths[i]
    if game_rules.supply.first is some(stones) { expect firsts[i] <= stones }
    if game_rules.supply.second is some(stones) { expect lengths[i] - firsts[i] <= stones }
  }
}

fn Batch.legal_names(self, lane: Lane) -> List<Cell> {
  var cells = List<Cell>()
  for position, cell in @game.rules.cells {
    if half.has(@boards[lane / half.lanes].legal(@game, @mover, position), lane % half.lanes) {
      cells.push(cell)
    }
  }

  cells
}

fn names_of(cells: [Row], game_rules: Rules, lane: Lane) -> List<Cell> {
  List
    .filled_by(cells.size, i => i)
    .filter(i => row.has(cells[i], lane))
    .map(i => game_rules.cells[i])
}

fn Batch.plane(self, player: Player) -> List<Row> {
  List.filled_by(@game.rules.cells.size, cell => {
    half.join(@boards[0].held(@game, player, cell), @boards[1].held(@game, player, cell))
  })
}

// These reach from the first lane to the last.
const some_lanes: List<Int> = List.filled_by(12, i => 93 * i)

test "the referee agrees with every lane of tic-tac-toe" {
  follow(classics.tic_tac_toe(), List.filled_by(row.lanes, lane => lane))
}

test "the referee agrees on gravity, blocks, flips and passes" {
  follow(
    each(classics.connect_four(), classics.snort(), classics.small_reversi()),
    List.filled_by(94, i => 11 * i),
  )
}

test "the referee agrees on invented games" (seed: u64) {
  follow(each(invented.any_rules(seed), invented.any_grid_rules(seed)), some_lanes)
}

fn step_both(edit batch: Batch, edit expected: PlainBatch) {
  batch.step()
  expected.step()
  expect batch.standings.live == expected.live
  for lane in some_lanes {
    chosen = expected.chosen.filter((_, lanes) => row.has(lanes, lane))
    expect batch.last_move(lane) == chosen.keys().first()
  }
}

fn match_stones(batch: Batch, expected: PlainBatch) {
  for player in Player.all {
    expect batch.plane(player) == expected.rules.cells.map(cell => expected.held(player, cell))
  }
}

fn match_plain_batch(game_rules: Rules, seed: Int, styles: Styles = Styles {}) {
  game = compile(game_rules)
  var batch = Batch(game, seed, 0, styles), expected = PlainBatch(game_rules, seed, 0, styles)
  while not row.is_empty(expected.live) { step_both(edit batch, edit expected) }
  match_stones(batch, expected)

  // A survey's way of playing gives the same tallies, however the batch was last left.
  start = Snapshot.of(Batch(game, seed, 0, styles))
  var reused = start.batch(game, Dice(seed, 0))
  for (lanes, enough_empty) in [(1, 0), (600, 8), (row.lanes, 0)] {
    expect play_out(edit reused.value, lanes, enough_empty) == batch.tally(lanes)
    start.restore(edit reused.value, Dice(seed, 0))
  }

  for lane in 0..row.lanes { expect batch.outcome(lane) == expected.outcome(lane) }
  for lane in some_lanes {
    stones = batch.stones(lane)
    expect stones.size == expected.stones.count((_, lanes) => row.has(lanes, lane))
    expect stones.all((cell, owner) => row.has(expected.held(owner, cell), lane))
  }
}

test "a seed plays the same well-known games as the plain batch" {
  match_plain_batch(each(classics.connect_four(), classics.snort(), classics.small_reversi()), 1)
}

test "and the same games on a large board" {
  board = each(Grid(15, 15), Grid(33, 4), Grid(4, 21))
  patterns = board.lines(5, :with_diagonals)
  match_plain_batch(Rules { cells: board.cells(), patterns, blocks: each([], board.gravity()) }, 2)
}

test "and where counts take 9 digits, or 14" {
  set_time_limit(120s)
  board = each(Grid(16, 16), Grid(19, 19), Grid(32, 16))

  // Any block but gravity has the legal cells counted afresh on each turn.
  blocks = each([], board.neighbor_blocks(:opposing_stone, :orthogonal))
  patterns = board.lines(5, :with_diagonals)
  match_plain_batch(Rules { cells: board.cells(), patterns, blocks, when_stuck: :most_stones }, 6)
}

// A whole game there is too slow for the plain batch, so test/optimized/large.stet plays those.
test "and the same first moves, as counts fall from one number of digits to the next" {
  set_time_limit(120s)
  cells = List.filled_by(each(257, 513, 16_385), i => "c{i}")
  blocks: List<Block> = each([], [Block { cell: "c0", neighbor: "c1", holds: :any_stone }])
  game = compile(Rules { cells, blocks })
  var batch = Batch(game, 7), expected = PlainBatch(game.rules, 7)
  for _ in 0..4 { step_both(edit batch, edit expected) }
  match_stones(batch, expected)
}

test "and on boards of every width, with diagonals of five and six" {
  board = Grid(each(1..=17), 6)
  patterns = board.lines(each(5, 6), :with_diagonals)
  match_plain_batch(Rules { cells: board.cells(), patterns, blocks: each([], board.gravity()) }, 8)
}

test "and the same games of Reversi along a line of any size" {
  board = Grid(each(3..=21), 1)
  flips = board.sandwich_flips(:orthogonal)
  var start: Stones = Map()
  for i, cell in board.cells() {
    if i % 3 != 2 { start[cell] = Player.all[i % 2] }
  }

  match_plain_batch(Rules { ..classics.small_reversi(), cells: board.cells(), flips, start }, 3)
  match_plain_batch(Rules { cells: board.cells(), flips, when_stuck: :most_stones }, 3)
}

test "and the same games where neighbors block or flip" {
  board = each(Grid(8, 3), Grid.drawn(["  ...", " ....", ".....", "....", "..."]))
  blocks = each([], board.neighbor_blocks(each(Content.all), :with_diagonals))
  flips = each([], board.neighbor_flips(:hexagonal), board.sandwich_flips(:hexagonal))
  match_plain_batch(Rules { cells: board.cells(), blocks, flips, passes: true }, 4)
}

test "and the same endings, for games that fill the board after most others are won" {
  board = Grid(4, 4)
  game_rules = Rules {
    cells: board.cells(),
    patterns: board.lines(4, :with_diagonals),
    flips: each([], board.neighbor_flips(:orthogonal), board.sandwich_flips(:orthogonal)),
    blocks: each([], board.gravity()),
    passes: each(false, true),
    when_stuck: each(WhenStuck.all),
  }

  match_plain_batch(game_rules, 5)
}

test "and the same invented games" (rules_seed: u64, seed: Int) {
  match_plain_batch(invented.any_rules(rules_seed), seed)
}

test "and the same games on invented grids" (rules_seed: u64, seed: Int) {
  match_plain_batch(invented.any_grid_rules(rules_seed), seed)
}

test "and on wide invented grids" (rules_seed: u64, seed: Int) {
  match_plain_batch(invented.any_wide_rules(rules_seed), seed)
}

test "and where long flips start or end alike" (rules_seed: u64, seed: Int) {
  match_plain_batch(invented.any_long_flips(rules_seed, 18), seed)
}

test "a reseeded batch carries on from the same boards with its new stream" {
  game = compile(classics.connect_four())
  var batch = Batch(game, 1), expected = Batch(game, 2, 3)
  batch.play_everywhere("d1")
  expected.play_everywhere("d1")
  expected.finish()

  var other = batch.reseeded(2, 3)
  other.finish()
  expect other.record() == expected.record()
}

test "a batch can be reseeded in place, or played on beside a reseeded copy" {
  game = compile(classics.connect_four())
  var batch = Batch(game, 1)
  batch.step()
  var other = batch.reseeded(2)
  batch = batch.reseeded(2)
  while not batch.is_over() {
    batch.step()
    other.step()
  }

  expect other.record() == batch.record()
}

test "a formula that both blocks and wins is worked out again after the move" {
  patterns = ["a", "b"].map(cell => Pattern { cells: [cell] })
  blocks = ["a", "b"].map(neighbor => Block { cell: "c", neighbor, holds: :own_stone })
  follow(Rules { cells: ["a", "b", "c"], patterns, blocks }, some_lanes)
}

test "a move that's only legal in some games can't be played everywhere" {
  game = compile(classics.tic_tac_toe())
  var batch = Batch(game, 1)
  batch.step()
  before = batch.record()
  expect batch.common_moves().is_empty()
  expect batch.play_everywhere("b2") fails :illegal("b2")
  expect batch.record() == before
}

test "no move can be played everywhere once some games are over" {
  game = compile(Rules {
    cells: ["a", "b", "c"],
    patterns: [Pattern { cells: ["a"] }],
    blocks: [Block { cell: "c", neighbor: "b", holds: :no_stone }],
  })

  var batch = Batch(game, 1)
  expect batch.common_moves() == ["a", "b"]
  batch.step()
  won = Tally { first_wins: 514, lengths: [0, 514, 0, 0] }
  expect batch.tally() == won
  for lane in 0..row.lanes {
    expect batch.outcome(lane) is not none or batch.legal_names(lane).has("c")
  }

  expect batch.common_moves().is_empty()
  expect batch.play_everywhere("c") fails :illegal("c")
  expect batch.tally() == won
}

// Everything that's kept about the games: their boards, lengths and results.
fn Batch.record(self) -> List<Row> {
  var rows = @lengths + @plane(:first) + @plane(:second)
  rows.extend([@standings.live, @standings.first_won, @standings.second_won, @standings.drawn])
  rows
}

// Returns how many steps had finished games beside live ones.
fn check_finished_games_rest(game_rules: Rules, styles: Styles = Styles {}) -> Int {
  game = compile(game_rules)
  var batch = Batch(game, 2, styles: styles), mixed_steps = 0
  for _ in 0..2 * game_rules.cells.size + 2 {
    (live, before) = (batch.standings.live, batch.record())
    mixed_steps += Int(live != row.zeros and live != row.ones)
    batch.step()
    for i, after in batch.record() {
      expect row.is_empty(row.build(k => (before[i][k] ^ after[k]) & ~live[k]))
    }

    seconds = batch.plane(:second)
    for position, firsts in batch.plane(:first) {
      expect row.is_empty(both(firsts, seconds[position]))
    }
  }

  expect batch.is_over()
  mixed_steps
}

test "a finished game never changes while its neighbors continue" {
  game_rules = each(
    classics.tic_tac_toe(),
    classics.connect_four(),
    classics.snort(),
    classics.small_reversi(),
  )
  expect check_finished_games_rest(game_rules) > 0
}

test "nor does a finished game of invented rules" (seed: u64) {
  _ = check_finished_games_rest(each(invented.any_rules(seed), invented.any_grid_rules(seed)))
}

test "games that are all passes for one player still end within the limit on steps" {
  // Whoever takes the key is the only one who can play the other cells.
  others = List.filled_by(each(0..8), i => "c{i}")
  blocks = others.flat_map(cell => [
    Block { cell, neighbor: "key", holds: :no_stone },
    Block { cell, neighbor: "key", holds: :opposing_stone },
  ])

  game_rules = Rules { cells: others + ["key", "spare"], blocks, passes: true }
  match_plain_batch(game_rules, 1)
  game = compile(game_rules)
  var batch = Batch(game, 1)
  batch.finish()
  expect batch.tally().lengths.last() == row.lanes
}

test "games of Reversi end alike whether they're stepped or finished, at once or partway" {
  game = compile(classics.small_reversi())
  var batch = Batch(game, 1)
  steps = each(0, 12, 16)
  for _ in 0..steps {
    expect not batch.is_over()
    batch.step()
  }

  if steps < 16 { batch.finish() }
  expect batch.is_over()
  lengths: List<Int> = [0, 0, 0, 0, 0, 0, 3, 2, 0, 19, 27, 67, 906, 0, 0, 0, 0]
  expect batch.tally() == Tally { first_wins: 339, second_wins: 575, draws: 110, lengths }
}

test "a reseeded batch still has each result straight after the last move" {
  game = compile(classics.small_reversi())
  var batch = Batch(game, 5).reseeded(1)
  for _ in 0..12 { batch.step() }
  expect batch.tally() is Tally { first_wins: 118, second_wins: 342, draws: 82, .. }
}

test "a game of Reversi has its result straight after its last move" {
  game = compile(classics.small_reversi())
  var batch = Batch(game, 1), moves = List.filled(row.lanes, List<Cell>())
  for steps in 1..=12 {
    batch.step()
    for lane, edit played in moves {
      if batch.last_move(lane) is some(cell) { played.push(cell) }
    }

    if steps == 7 {
      expect moves[447].join(" ") == "a2 a3 a4 a1 c1 d4" and batch.outcome(447) == :won_by(:first)
      expect batch.tally() is Tally { first_wins: 3, second_wins: 0, draws: 0, .. }
    }
  }

  expect moves[1].join(" ") == "d3 d2 b1 b4 d1 a1 c4 d4 a2 a3 a4 c1"
  expect batch.outcome(1) == :won_by(:second)
  expect batch.tally() is Tally { first_wins: 118, second_wins: 342, draws: 82, .. }
  expect List.filled_by(row.lanes, lane => batch.outcome(lane)).count(found => found is none) == 482
}

// Each item of `plays` makes a move everywhere, if it names one that's common, and otherwise steps.
test "after any step or move, a batch's results and its tally are the referee's" (
  seed: u64,
  plays: [u8?; 24],
) {
  passing = Rules { ..each(invented.any_rules(seed), invented.any_small_rules(seed)), passes: true }
  game = compile(each(passing, invented.with_any_supply(passing, seed)))
  var batch = Batch(game, 1), positions = List.filled(16, referee.replay(game.rules, []))
  for choice in plays {
    common = batch.common_moves()
    if choice is some(number) and not common.is_empty() {
      batch.play_everywhere(common[number % common.size])
    } else {
      batch.step()
    }

    for lane, edit position in positions {
      if batch.last_move(lane) is some(cell) { position.play(game.rules, cell) }
      expect batch.outcome(lane) == position.outcome
    }

    total = batch.tally(positions.size)
    expect total.first_wins == positions.count(position => position.outcome == :won_by(:first))
    expect total.second_wins == positions.count(position => position.outcome == :won_by(:second))
    expect total.draws == positions.count(position => position.outcome == :draw)
  }
}

test "a move that's played everywhere can end some games and not others" {
  // The first player's last stone goes on c, and then the second can play d only if it holds a.
  blocks = [
    Block { cell: "c", neighbor: "a", holds: :no_stone },
    Block { cell: "c", neighbor: "b", holds: :no_stone },
    Block { cell: "d", neighbor: "c", holds: :no_stone },
    Block { cell: "d", neighbor: "a", holds: :opposing_stone },
  ]

  game_rules = Rules { cells: ["a", "b", "c", "d"], blocks, passes: true, when_stuck: :loses }
  game = compile(supplied(game_rules, 2, none))
  var batch = Batch(game, 1)
  for _ in 0..2 { batch.step() }
  batch.play_everywhere("c")
  expect 0 < batch.tally().games() < row.lanes
  for lane in 0..row.lanes {
    is_stuck = batch.stones(lane).get("a") == :first
    expect batch.outcome(lane) == if is_stuck { Outcome.won_by(:first) } else { none }
  }
}

fn well_known_game() -> Rules {
  each(
    classics.tic_tac_toe(),
    classics.flipping_tic_tac_toe(),
    classics.connect_four(),
    classics.snort(),
    classics.small_reversi(),
    classics.strip(9, :wins),
  )
}

test "each style picks among the referee's moves" {
  styles =
    each(Styles { first: :careful, second: :greedy }, Styles { first: :random, second: :careful })

  follow(well_known_game(), some_lanes, styles)
}

test "and does so in invented games" (seed: u64, styles: Styles) {
  follow(each(invented.any_rules(seed), invented.any_small_rules(seed)), [0, row.lanes - 1], styles)
}

test "styles play the same well-known games as the plain batch" {
  match_plain_batch(well_known_game(), 1, each(careful, Styles { second: :greedy }))
}

test "and the same invented games, in any styles" (rules_seed: u64, seed: Int, styles: Styles) {
  game_rules = each(invented.any_rules(rules_seed), invented.any_small_rules(rules_seed))
  match_plain_batch(game_rules, seed, styles)
}

test "and where threats are read off any patterns, until the board is nearly full" (
  rules_seed: u64,
  seed: Int,
  styles: Styles,
) {
  match_plain_batch(invented.any_patterns(rules_seed), seed, styles)
}

test "a pattern that names a cell twice is a threat like any other" {
  patterns = [Pattern { cells: ["a", "b", "b"] }]
  follow(Rules { cells: ["a", "b", "c", "d", "e", "f"], patterns }, some_lanes, careful)
}

test "looking ahead changes no finished game" {
  expect check_finished_games_rest(well_known_game(), careful) > 0
}

test "a careful first player always wins a strip of five from its middle, even when reseeded" {
  game = compile(classics.strip(5, :loses))
  var batch = Batch(game, 1, styles: Styles { first: :careful, second: each(Style.all) })
  if each(false, true) { batch = batch.reseeded(2) }
  batch.step()
  for lane in 0..row.lanes { expect batch.last_move(lane) == "c1" }

  batch.finish()
  expect batch.tally() == Tally { first_wins: row.lanes, lengths: [0, 0, 0, row.lanes, 0, 0] }
}

// Makes up a game of any kind, with supplies that often run out.
fn any_supplied_game(seed: u64) -> Rules {
  game_rules =
    each(invented.any_rules(seed), invented.any_small_rules(seed), invented.any_patterns(seed))
  invented.with_any_supply(game_rules, seed)
}

test "the referee agrees where stones run out" (seed: u64) {
  follow(any_supplied_game(seed), some_lanes)
}

test "and where passes leave each game with its own number of stones" {
  (first, second) = each((4, 4), (6, 5), (3, 7), (7, 2))
  follow(supplied(classics.small_reversi(), first, second), List.filled_by(94, i => 11 * i))
}

test "a seed plays the same games as the plain batch where stones run out" (
  rules_seed: u64,
  seed: Int,
) {
  match_plain_batch(any_supplied_game(rules_seed), seed)
  match_plain_batch(invented.with_any_supply(invented.any_grid_rules(rules_seed), rules_seed), seed)
}

test "and where they run out after a fold" {
  (first, second) = each((12, 12), (13, 11), (10, 15))
  game_rules = Rules {
    ..classics.connect_four(),
    passes: each(false, true),
    when_stuck: each(WhenStuck.all),
  }

  match_plain_batch(supplied(game_rules, first, second), 1)
}

test "a game that has run out of stones never changes" (seed: u64) {
  _ = check_finished_games_rest(any_supplied_game(seed))
}

test "a move that's played everywhere takes a stone, and a reseeded batch gets none back" {
  game = compile(Rules { ..supplied(classics.tic_tac_toe(), 1, 2), passes: true })
  var batch = Batch(game, 1)
  for cell in ["a1", "b1"] { batch.play_everywhere(cell) }
  batch = batch.reseeded(2)
  batch.play_everywhere("c1")
  expect batch.stones(0).get("c1") == :second
  expect batch.is_over() and batch.common_moves().is_empty()
  expect batch.play_everywhere("a2") fails :game_over
}

test "each style picks among the referee's moves where stones run out" (seed: u64, styles: Styles) {
  follow(any_supplied_game(seed), [0, row.lanes - 1], styles)
}

test "and plays the same games as the plain batch" (rules_seed: u64, seed: Int, styles: Styles) {
  match_plain_batch(any_supplied_game(rules_seed), seed, styles)
}

test "a careful player sees who runs out first, and how that ends the game" {
  set_time_limit(120s)
  (first, second) = each((3, 2), (3, 3), (3, 4), (3, 5), (4, 3), (5, 2), (1, 3))
  game_rules = Rules {
    ..each(classics.tic_tac_toe(), classics.flipping_tic_tac_toe()),
    passes: each(false, true),
    when_stuck: each(WhenStuck.all),
  }

  match_plain_batch(supplied(game_rules, first, second), 1, careful)
}

test "and does so where passes leave each game with its own number of stones" {
  (first, second) = each((4, 4), (6, 5), (3, 7))
  match_plain_batch(supplied(classics.small_reversi(), first, second), 1, careful)
}

test "and where starting stones decide who has the most when stones run out" {
  set_time_limit(120s)
  board = Grid(4, 3)
  game_rules = Rules {
    cells: board.cells(),
    patterns: board.lines(3, :with_diagonals),
    blocks: each([], board.gravity()),
    start: Map.of_pairs([("a1", each(Player.all))]),
    passes: each(false, true),
    when_stuck: :most_stones,
  }

  match_plain_batch(supplied(game_rules, 3, each(1..=5)), 1, careful)
}

fn any_blocked_game(seed: u64) -> Rules {
  game_rules = invented.any_blocks(seed)
  each(game_rules, invented.with_any_supply(game_rules, seed))
}

test "careful players pick among the referee's moves under any blocks" (seed: u64) {
  follow(any_blocked_game(seed), [0, row.lanes - 1], careful)
}

test "and play the same games as the plain batch" (rules_seed: u64, seed: Int) {
  match_plain_batch(any_blocked_game(rules_seed), seed, careful)
}
