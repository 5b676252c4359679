// Plays a row's worth of games in step. It's the same player's turn in all of them, so a game whose
// player has to pass sits that turn out.
import ../game/referee { MoveError }
import ../game/rules { Cell, Outcome, Player, Stones }
import ../sliced/chooser { Chooser }
import ../sliced/dice { Dice }
import ../sliced/numbers
import ../sliced/program
import ../sliced/row { Lane, LaneCount, Row, both, without }
import ../survey/tally { Tally }
import ./compiler { Game }
import ./layout { Plane, has_pattern, stones_of }
import ./standings { Standings }

pub type Batch {
  game: read Game,
  registers: List<Row>,
  chooser: Chooser,
  dice: Dice,
  mover: Player,
  // The live games in which the mover has a legal cell, and those in which it has none.
  moving: Row,
  passing: Row,
  standings: Standings,
  // How many stones have been played in each game.
  lengths: List<Row>,
}

// The streams of one seed play independent games.
pub fn Batch.new(game: Game, seed: Int, stream: Int = 0) -> Batch {
  register_count = max(game.turn(:first).register_count, game.turn(:second).register_count)
  var registers = program.new_registers(register_count)
  for position, cell in game.rules.cells {
    owner = game.rules.start.get(cell) else continue
    registers[game.layout.register(stones_of(owner), position)] = row.ones
  }

  var batch = Batch {
    game,
    registers,
    chooser: Chooser(game.layout.plane_size),
    dice: Dice(seed, stream),
    mover: :first,
    moving: row.zeros,
    passing: row.zeros,
    standings: Standings(),
    lengths: numbers.zero(game.rules.cells.size),
  }

  batch.begin_turn()
  batch
}

// Returns the same games, to be carried on with other random choices.
pub fn Batch.reseeded(self, seed: Int, stream: Int = 0) -> Batch {
  Batch { ..self, dice: Dice(seed, stream) }
}

pub fn Batch.is_over(self) -> Bool { row.is_empty(@standings.live) }

// Makes a random move in every game that has one.
pub fn Batch.step(edit self) {
  // A finished game keeps its result.
  claim every lane: Lane {
    if (old self).outcome(lane) is not none { @outcome(lane) == (old self).outcome(lane) }
  } by {
    standings.outcome_stays(old @standings, @standings, lane)
  }

  (legal, chosen) = (@game.layout.start(:legal), @game.layout.start(:chosen))
  end = @game.layout.end(:chosen)
  @chooser.choose(edit @dice, @registers[legal..chosen], @moving, edit @registers[chosen..end])
  @make_move()
}

// Plays every game to its end.
pub fn Batch.finish(edit self) {
  claim @is_over()

  while not @is_over() { @step() }
}

// Returns the cells that the mover can play in all of the games.
pub fn Batch.common_moves(self) -> List<Cell> {
  @game.positions.filter_map((cell, position) => if @is_common_move(position) {
    cell
  } else {
    none
  })
}

// Makes the same move in all of the games, or fails and changes nothing.
pub fn Batch.play_everywhere(edit self, cell: Cell) fails MoveError {
  if @is_over() { fail :game_over }
  position = @game.positions.get(cell) else fail :illegal(cell)
  if not @is_common_move(position) { fail :illegal(cell) }
  @registers[@game.layout.start(:chosen)..@game.layout.end(:chosen)].fill(row.zeros)
  @registers[@game.layout.register(:chosen, position)] = row.ones
  @make_move()
}

// Adds up the games that have ended in the first lanes.
pub simd fn Batch.tally(self, lanes: LaneCount = row.lanes) -> Tally {
  claim if @is_over() { result.games() == lanes }

  ended = without(row.first_lanes(lanes), @standings.live)
  var lengths = List.filled(@game.rules.cells.size + 1, 0)
  for length, edit games in lengths {
    games = row.count(both(ended, numbers.equals(@lengths, length)))
  }

  (first_wins, second_wins, draws) = @standings.totals(lanes)
  Tally { first_wins, second_wins, draws, lengths }
}

// Returns the cell that one game played in the last step, or none if it passed or was over.
pub fn Batch.last_move(self, lane: Lane) -> Cell? {
  @game.rules.cells[try @plane(:chosen).find_where(lanes => row.has(lanes, lane))]
}

pub fn Batch.stones(self, lane: Lane) -> Stones {
  var stones: Stones = Map()
  for player in Player.all {
    for position, lanes in @plane(stones_of(player)) {
      if row.has(lanes, lane) { stones[@game.rules.cells[position]] = player }
    }
  }

  stones
}

// Returns none until the game is over. Where the rules allow passes, that's once both players have
// been found to be stuck, which may take a step after the last move.
pub fn Batch.outcome(self, lane: Lane) -> Outcome? { @standings.outcome(lane) }

fn Batch.plane(self, plane: Plane) -> [Row] {
  @registers[@game.layout.start(plane)..@game.layout.end(plane)]
}

fn Batch.is_common_move(self, position: Size) -> Bool {
  @moving == row.ones and @plane(:legal)[position] == row.ones
}

simd fn Batch.make_move(edit self) {
  claim @standings.keeps(old @standings)

  program.run(@game.turn(@mover).make_move, edit @registers)
  numbers.increment(edit @lengths, @moving)
  @standings.end(@registers[has_pattern], :won_by(@mover))
  @mover = @mover.other()
  @begin_turn()
}

// A turn in which every game would pass is skipped, so each step moves in at least one.
fn Batch.begin_turn(edit self) {
  claim @standings.keeps(old @standings)

  @find_moves()
  if row.is_empty(@moving) and not @is_over() {
    @mover = @mover.other()
    @find_moves()
  }
}

simd fn Batch.find_moves(edit self) {
  claim @standings.keeps(old @standings)

  program.run(@game.turn(@mover).find_legal, edit @registers)
  has_move = @chooser.count(@registers[@game.layout.start(:legal)..@game.layout.end(:legal)])
  stuck = without(@standings.live, has_move)
  @moving = both(@standings.live, has_move)
  if @game.rules.passes {
    // After two passes in a row, it's the opponent who was stuck first.
    @end_stuck(both(stuck, @passing), @mover.other())
    @passing = without(stuck, @passing)
  } else {
    @end_stuck(stuck, @mover)
  }
}

simd fn Batch.end_stuck(edit self, lanes: Row, stuck_player: Player) {
  claim @standings.keeps(old @standings)

  if row.is_empty(lanes) { return }
  match @game.rules.when_stuck {
    :draw => @standings.end(lanes, :draw)
    :loses => @standings.end(lanes, :won_by(stuck_player.other()))
    :wins => @standings.end(lanes, :won_by(stuck_player))
    :most_stones => {
      (firsts, seconds) = (numbers.count(@plane(:first)), numbers.count(@plane(:second)))
      (ahead, behind) = (numbers.is_less(seconds, firsts), numbers.is_less(firsts, seconds))
      @standings.end(both(lanes, ahead), :won_by(:first))
      @standings.end(both(lanes, behind), :won_by(:second))
      @standings.end(lanes, :draw)
    }
  }
}
