// Tests of a batch's own calls. The rules that every batch keeps have files of their own:
// against_referee.tests, against_plain.tests, finished_games.tests and passing.tests.
import ../game/classics { supplied }
import ../game/rules { Block, Pattern, Rules }
import ../game/style { Style }
import ../sliced/samples { in_lane }
import ./compiler { compile }

// These reach from the first lane to the last.
pub const some_lanes: List<Int> = List.filled_by(12, i => 93 * i)

// What the tests in other files can see of a batch's private fields.

pub fn mover_of(batch: Batch) -> Player { batch.mover }

pub fn live_games(batch: Batch) -> Row { batch.standings.live }

pub fn moving_games(batch: Batch) -> Row { batch.moving }

pub fn length_of(batch: Batch, lane: Lane) -> Int { in_lane(batch.lengths, lane) }

pub fn picked_cells(batch: Batch) -> List<Row> { batch.picks().picked }

pub fn legal_names(batch: Batch, lane: Lane) -> List<Cell> {
  side = batch.boards[lane / half.lanes]
  var cells = List<Cell>()
  for position, cell in batch.game.rules.cells {
    if half.has(side.legal(batch.game, batch.mover, position), lane % half.lanes) {
      cells.push(cell)
    }
  }

  cells
}

pub fn plane_of(batch: Batch, player: Player) -> List<Row> {
  (game, boards) = (batch.game, batch.boards)
  List.filled_by(game.rules.cells.size, cell => {
    half.join(boards[0].held(game, player, cell), boards[1].held(game, player, cell))
  })
}

// Everything that's kept about the games: their boards, lengths and results.
pub fn state_of(batch: Batch) -> List<Row> {
  results = batch.standings
  var rows = batch.lengths + plane_of(batch, :first) + plane_of(batch, :second)
  rows.extend([results.live, results.first_won, results.second_won, results.drawn])
  rows
}

// A move that's played everywhere is made in all of the games, or in none.

test "a move that's only legal in some games can't be played everywhere" {
  game = compile(classics.tic_tac_toe())
  var batch = Batch(game, 1)
  batch.step()
  before = state_of(batch)
  expect batch.common_moves().is_empty()
  expect batch.play_everywhere("b2") fails :illegal("b2")
  expect state_of(batch) == before
}

test "no move can be played everywhere once some games are over" {
  game = compile(Rules {
    cells: ["a", "b", "c"],
    patterns: [Pattern { cells: ["a"] }],
    blocks: [Block { cell: "c", neighbor: "b", holds: :no_stone }],
  })

  var batch = Batch(game, 1)
  expect batch.common_moves() == ["a", "b"]
  batch.step()
  won = Tally { first_wins: 514, lengths: [0, 514, 0, 0] }
  expect batch.tally() == won
  for lane in 0..row.lanes {
    expect batch.outcome(lane) is not none or legal_names(batch, lane).has("c")
  }

  expect batch.common_moves().is_empty()
  expect batch.play_everywhere("c") fails :illegal("c")
  expect batch.tally() == won
}

test "a move that's played everywhere takes a stone, and a reseeded batch gets none back" {
  game = compile(Rules { ..supplied(classics.tic_tac_toe(), 1, 2), passes: true })
  var batch = Batch(game, 1)
  for cell in ["a1", "b1"] { batch.play_everywhere(cell) }
  batch = batch.reseeded(2)
  batch.play_everywhere("c1")
  expect batch.stones(0).get("c1") == :second
  expect batch.is_over() and batch.common_moves().is_empty()
  expect batch.play_everywhere("a2") fails :game_over
}

// Reseeding changes only the choices that are still to come.

test "a reseeded batch carries on from the same boards with its new stream" {
  game = compile(classics.connect_four())
  var batch = Batch(game, 1), expected = Batch(game, 2, 3)
  batch.play_everywhere("d1")
  expected.play_everywhere("d1")
  expected.finish()

  var other = batch.reseeded(2, 3)
  other.finish()
  expect state_of(other) == state_of(expected)
}

test "a batch can be reseeded in place, or played on beside a reseeded copy" {
  game = compile(classics.connect_four())
  var batch = Batch(game, 1)
  batch.step()
  var other = batch.reseeded(2)
  batch = batch.reseeded(2)
  while not batch.is_over() {
    batch.step()
    other.step()
  }

  expect state_of(other) == state_of(batch)
}

test "a careful first player always wins a strip of five from its middle, even when reseeded" {
  game = compile(classics.strip(5, :loses))
  var batch = Batch(game, 1, styles: Styles { first: :careful, second: each(Style.all) })
  if each(false, true) { batch = batch.reseeded(2) }
  batch.step()
  for lane in 0..row.lanes { expect batch.last_move(lane) == "c1" }

  batch.finish()
  expect batch.tally() == Tally { first_wins: row.lanes, lengths: [0, 0, 0, row.lanes, 0, 0] }
}
