// Plays a row's worth of games in step. It's the same player's turn in all of them, so a game whose
// player has to pass sits that turn out.
part reusing

import ../game/referee { MoveError }
import ../game/rules { Cell, Outcome, Player, Stones }
import ../sliced/dice { Dice }
import ../sliced/fold { Fold }
import ../sliced/half { Half, Side }
import ../sliced/numbers
import ../sliced/ranks { Ranks }
import ../sliced/row { Lane, LaneCount, Row, both, either, without }
import ../survey/tally { Tally }
import ./board { Board, BoardSnapshot }
import ./compiler { Game }
import ./standings { Standings }

pub type Batch {
  game: read Game,
  boards: [Board; 2],
  dice: Dice,
  ranks: Ranks,
  mover: Player,
  turns: Size = 0,
  // How many legal cells the mover has in each game, even in one that's over.
  counts: List<Row>,
  // The live games in which the mover has a legal cell, and those in which it has none.
  moving: Row,
  passing: Row,
  standings: Standings,
  // How many stones have been played in each game.
  lengths: List<Row>,
  fold: Folded? = none,
}

// The streams of one seed play independent games.
pub fn Batch.new(game: Game, seed: Int, stream: Int = 0) -> Batch {
  var batch = Batch.blank(game, Dice(seed, stream))
  for edit side in batch.boards { side.set_up(game) }
  batch.begin_turn()
  batch
}

fn Batch.blank(game: Game, take dice: Dice) -> Batch {
  Batch {
    game,
    boards: [Board.blank(game), Board.blank(game)],
    dice,
    ranks: Ranks(game.layout.digits),
    mover: :first,
    counts: List.filled(game.layout.digits, row.zeros),
    moving: row.zeros,
    passing: row.zeros,
    standings: Standings(),
    lengths: numbers.zero(game.rules.cells.size),
  }
}

// Returns the same games, to be carried on with other random choices.
pub fn Batch.reseeded(self, seed: Int, stream: Int = 0) -> Batch {
  Batch { ..self, dice: Dice(seed, stream) }
}

pub fn Batch.is_over(self) -> Bool { row.is_empty(@standings.live) }

// Makes a random move in every game that has one.
pub simd fn Batch.step(edit self) {
  // A finished game keeps its result.
  claim every lane: Lane {
    if (old self).outcome(lane) is not none { @outcome(lane) == (old self).outcome(lane) }
  } by {
    standings.outcome_stays(old @standings, @standings, lane)
  }

  @ranks.draw(edit @dice, @counts, @moving)
  if edit @fold is some(folded) {
    @end_turn(folded.play(edit @boards[0], @game, @mover, @ranks.latest(), @moving, edit @counts))
  } else {
    @end_turn(play(edit @boards, @game, @mover, @ranks.latest(), @moving))
  }
}

// Plays every game to its end.
pub fn Batch.finish(edit self) {
  claim @is_over()
  claim terminates

  for _ in 0..=compiler.most_steps(@game) {
    if @is_over() { return }
    @step()
  }

  overran()
}

pub fn overran() -> never { panic("a game outlasted its board") }

// Returns the cells that the mover can play in all of the games.
pub fn Batch.common_moves(self) -> List<Cell> {
  @game.positions.filter_map((cell, position) => if @is_common_move(position) {
    cell
  } else {
    none
  })
}

// Makes the same move in all of the games, or fails and changes nothing.
pub fn Batch.play_everywhere(edit self, cell: Cell) fails MoveError {
  if @is_over() { fail :game_over }
  position = @game.positions.get(cell) else fail :illegal(cell)
  if not @is_common_move(position) { fail :illegal(cell) }

  var ranks = List.filled(@counts.size, row.zeros)
  for side, board in @boards {
    for i, digit in board.rank_of(@game, @mover, position) {
      half.store(edit ranks[i], side * half.words, digit)
    }
  }

  @end_turn(play(edit @boards, @game, @mover, ranks, @moving))
}

// Adds up the games that have ended in the first lanes.
pub simd fn Batch.tally(self, lanes: LaneCount = row.lanes) -> Tally {
  claim if @is_over() or @standings.have_ended(lanes) { result.adds_up_to(lanes) }

  ended = without(row.first_lanes(lanes), @standings.live)
  prove if @standings.have_ended(lanes) { ended == row.first_lanes(lanes) }
  lengths = numbers.histogram(@lengths, ended, @game.rules.cells.size)
    else panic("no game has more moves than the board has cells")
  (first_wins, second_wins, draws) = @standings.totals(lanes)
  Tally { first_wins, second_wins, draws, lengths }
}

// Returns the cell that one game played in the last step, or none if it passed or was over.
pub fn Batch.last_move(self, lane: Lane) -> Cell? {
  @game.rules.cells[try @boards[lane / half.lanes].chooser.chosen(lane % half.lanes)]
}

pub fn Batch.stones(self, lane: Lane) -> Stones {
  var stones: Stones = Map()
  board = @boards[lane / half.lanes]
  for player in Player.all {
    for position, cell in @game.rules.cells {
      if half.has(board.held(@game, player, position), lane % half.lanes) { stones[cell] = player }
    }
  }

  stones
}

// Returns none until the game is over. Where the rules allow passes, that's once both players have
// been found to be stuck, which may take a step after the last move.
pub fn Batch.outcome(self, lane: Lane) -> Outcome? { @standings.outcome(lane) }

fn Batch.is_common_move(self, position: Size) -> Bool {
  @moving == row.ones and @boards.all(board => board.legal(@game, @mover, position) == half.ones())
}

// Returns the games that the move wins.
simd fn play(edit boards: [Board; 2], game: Game, mover: Player, ranks: [Row], lanes: Row) -> Row {
  var won = row.zeros
  for turn in 0..2 {
    // Starting with the board that was played last finds it still in the cache.
    side: Side = if mover is :first { turn } else { 1 - turn }
    half.store(
      edit won,
      side * half.words,
      boards[side].play(game, mover, ranks, side, half.of(lanes, side)),
    )
  }

  won
}

simd fn Batch.end_turn(edit self, won: Row) {
  claim @standings.keeps(old @standings)

  @turns += 1
  numbers.increment(edit @lengths, @moving)
  @standings.end(won, :won_by(@mover))
  @mover = @mover.other()
  @begin_turn()
}

// A turn in which every game would pass is skipped, so each step moves in at least one.
fn Batch.begin_turn(edit self) {
  claim @standings.keeps(old @standings)

  @find_moves()
  if not row.has_any(@moving) and not @is_over() {
    @mover = @mover.other()
    @find_moves()
  }
}

simd fn Batch.find_moves(edit self) {
  claim @standings.keeps(old @standings)

  for side, edit board in @boards {
    if @fold is not none { break }
    board.find_moves(@game, @mover)
    for i, digit in board.chooser.totals.overall() {
      half.store(edit @counts[i], side * half.words, digit)
    }
  }

  var has_move = row.build(_ => 0)
  for digit in @counts { has_move = either(has_move, digit) }
  stuck = without(@standings.live, has_move)
  @moving = both(@standings.live, has_move)
  if @game.rules.passes {
    // After two passes in a row, it's the opponent who was stuck first.
    @end_stuck(both(stuck, @passing), @mover.other())
    @passing = without(stuck, @passing)
  } else {
    @end_stuck(stuck, @mover)
  }
}

simd fn Batch.end_stuck(edit self, lanes: Row, stuck_player: Player) {
  claim @standings.keeps(old @standings)

  if not row.has_any(lanes) { return }
  match @game.rules.when_stuck {
    :draw => @standings.end(lanes, :draw)
    :loses => @standings.end(lanes, :won_by(stuck_player.other()))
    :wins => @standings.end(lanes, :won_by(stuck_player))
    :most_stones => {
      (ahead, behind) = @leads()
      @standings.end(both(lanes, ahead), :won_by(:first))
      @standings.end(both(lanes, behind), :won_by(:second))
      @standings.end(lanes, :draw)
    }
  }
}

// Returns the live games in which the first player has more stones, and those in which the second
// has.
inline fn Batch.leads(self) -> (Row, Row) {
  low = @boards[0].leads(@game)
  if @fold is some(folded) { return (folded.fold.undo(low.0), folded.fold.undo(low.1)) }
  high = @boards[1].leads(@game)
  (half.join(low.0, high.0), half.join(low.1, high.1))
}
