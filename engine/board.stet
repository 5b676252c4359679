// The boards of the games in one side of a batch.
import ../game/rules { Cell, Player, Stones }
import ../sliced/chooser { Chooser }
import ../sliced/fold { Fold }
import ../sliced/half { Half, HalfLane, Side, load, store }
import ../sliced/numbers
import ../sliced/program { Pass }
import ../sliced/row { Row, either, inverse, is_set, without }
import ../sliced/totals { Totals }
import ./compiler { Game }
import ./layout { Plane, stones_of }

pub type Board {
  registers: List<u64>,
  pub readonly chooser: Chooser,
  pub is_recording: Bool = true,
}

pub spec fn Board.is_for(self, game: Game) -> Bool {
  layout = game.layout
  @chooser.grouping == layout.grouping
    and @chooser.totals.digits == layout.digits
    and @chooser.totals.upkeep == layout.upkeep
    and layout.stone_planes().end() <= @registers.size
}

// Says that one game has the same stones as it had on the earlier board.
pub spec fn Board.rests(self, earlier: Board, game: Game, lane: Int) -> Bool {
  planes = game.layout.stone_planes()
  every cell in 0..planes.cells {
    planes.on(@registers, cell, lane) == planes.on(earlier.registers, cell, lane)
  }
}

// Says that all of the stones are the same, and so are the last choices.
pub spec fn Board.keeps(self, earlier: Board, game: Game) -> Bool {
  @chooser.in_group() == earlier.chooser.in_group()
    and @chooser.in_slot == earlier.chooser.in_slot
    and every lane in 0..half.lanes { @rests(earlier, game, lane) }
}

// Has room for a game, but has to be set up or restored.
pub fn Board.blank(game: Game) -> Board {
  claim result.is_for(game)

  layout = game.layout
  register_count = max(game.turn(:first).register_count, game.turn(:second).register_count)
  Board {
    registers: program.new_registers(register_count),
    chooser: Chooser(layout.grouping, layout.digits, layout.upkeep),
  }
}

pub simd fn Board.set_up(edit self, game: Game) {
  proved require @is_for(game)
  claim @is_for(game)

  layout = game.layout
  for cell, start in game.start {
    owner = start else continue
    store(edit @registers, layout.register(stones_of(owner), cell), half.ones())
  }

  for player in Player.all {
    turn = game.turn(player)
    if turn.set_up.is_empty() { continue }
    var roomy = copy @registers
    roomy.grow_to(turn.set_up_register_count * half.words, 0)
    _ = program.run(
      turn.set_up,
      @chooser,
      half.zeros(),
      edit roomy,
      proof_only(layout.stone_planes()),
    )
    @registers.copy_from(roomy[..@registers.size])
  }

  var counts = List.filled(layout.grouping.groups, 0)
  for cell in 0..game.start.size {
    counts[cell / layout.grouping.slots] += Int(half.has(@legal(game, :first, cell), 0))
  }

  @chooser.totals.start_at(counts)
}

// Works out the mover's legal cells, and counts them.
pub inline fn Board.find_moves(edit self, game: Game, mover: Player) {
  proved require @is_for(game)
  claim @is_for(game) and @keeps(old self, game)

  if game.layout.upkeep is not :recounted { return }
  _ = @run(game, game.turn(mover).find_legal, half.zeros())
  @chooser.count(plane_of(@registers, game, game.layout.legal_for(mover)))
}

// Plays the legal cell that has each of these lanes' ranks, and returns the lanes in which the
// mover then holds a pattern.
pub inline fn Board.play(
  edit self,
  game: Game,
  mover: Player,
  ranks: [Row],
  side: Side,
  lanes: Half,
) -> Half {
  proved require @is_for(game)
  claim @is_for(game)
  claim every lane in 0..half.lanes {
    is_set(lanes, lane) or (@chooser.is_idle(lane) and @rests(old self, game, lane))
  }

  if game.layout.upkeep is :recounted {
    @chooser.choose(ranks, side, lanes, plane_of(@registers, game, game.layout.legal_for(mover)))
  } else {
    own = plane_of(@registers, game, stones_of(mover))
    opposing = plane_of(@registers, game, stones_of(mover.other()))
    @chooser.choose_empty(ranks, side, lanes, own, opposing, proof_only(game.start.size))
  }

  turn = game.turn(mover)
  skipped = Int(turn.ends_by_recording and not @is_recording)
  @run(game, turn.make_move[..turn.make_move.size - skipped], lanes)
}

inline fn Board.run(edit self, game: Game, passes: [Pass], moving: Half) -> Half {
  program.run(passes, @chooser, moving, edit @registers, proof_only(game.layout.stone_planes()))
}

// A board whose games are all alike, with one word in place of each half.
pub data BoardSnapshot { registers: List<u64>, totals: List<u64> }

pub fn Board.snapshot(self) -> BoardSnapshot {
  registers = List.filled_by(@registers.size / half.words, i => @registers[i * half.words])
  BoardSnapshot { registers, totals: @chooser.totals.snapshot() }
}

pub inline fn Board.restore(edit self, snapshot: BoardSnapshot) {
  for i, word in snapshot.registers { store(edit @registers, i * half.words, half.filled(word)) }
  @chooser.totals.restore(snapshot.totals)
}

// Takes over the other board's games that the fold moves.
pub simd fn Board.fold_in(edit self, game: Game, high: Board, fold: Fold) {
  require game.layout.upkeep is not :recounted

  (start, end) = (game.layout.register(:first), game.layout.end(:second))
  fold.apply_to_all(edit @registers[start..end], high.registers[start..end])
  @chooser.totals.fold_in(high.chooser.totals, fold)
}

pub fn Board.stones(self, game: Game, lane: HalfLane) -> Stones {
  claim every name: Cell {
    result.get(name) == @owner(game, name, game.start.size, lane)
  }

  var stones: Stones = Map()
  for cell, name in game.rules.cells {
    invariant every other: Cell {
      stones.get(other) == if @holds(game, :first, other, cell, lane) { Player.first } else { none }
    }

    if half.has(@held(game, :first, cell), lane) { stones[name] = :first }
  }

  for cell, name in game.rules.cells {
    invariant every other: Cell { stones.get(other) == @owner(game, other, cell, lane) }

    if half.has(@held(game, :second, cell), lane) { stones[name] = :second }
  }

  stones
}

// Says whether a player has a stone on a cell of this name, among those before the end.
spec fn Board.holds(self, game: Game, player: Player, name: Cell, end: Int, lane: Int) -> Bool {
  any cell in 0..min(end, game.rules.cells.size) {
    pair = game.layout.stone_planes().on(@registers, cell, lane)
    game.rules.cells[cell] == name and if player is :first { pair.0 } else { pair.1 }
  }
}

spec fn Board.owner(self, game: Game, name: Cell, end: Int, lane: Int) -> Player? {
  if @holds(game, :second, name, end, lane) { return :second }
  if @holds(game, :first, name, game.start.size, lane) { :first } else { none }
}

pub proof fn stones_stay(earlier: Board, later: Board, game: Game, lane: HalfLane) {
  require later.rests(earlier, game, lane)
  claim every name: Cell {
    later.owner(game, name, game.start.size, lane)
      == earlier.owner(game, name, game.start.size, lane)
  }
}

pub inline fn Board.held(self, game: Game, player: Player, cell: Size) -> Half {
  claim every lane in 0..half.lanes {
    pair = game.layout.stone_planes().on(@registers, cell, lane)
    is_set(result, lane) == if player is :first { pair.0 } else { pair.1 }
  }

  load(@registers, game.layout.register(stones_of(player), cell))
}

pub inline fn Board.legal(self, game: Game, mover: Player, cell: Size) -> Half {
  slots = game.layout.grouping.slots
  match game.layout.upkeep {
    :recounted => load(@registers, game.layout.register(game.layout.legal_for(mover), cell))
    :raised if cell >= slots => without(@taken(game, cell - slots), @taken(game, cell))
    :raised | :removed => inverse(@taken(game, cell))
  }
}

inline fn Board.taken(self, game: Game, cell: Size) -> Half {
  either(@held(game, :first, cell), @held(game, :second, cell))
}

// Returns how many legal cells come before this one.
pub simd fn Board.rank_of(self, game: Game, mover: Player, cell: Size) -> List<Half> {
  slots = game.layout.grouping.slots
  var rank = List.filled(game.layout.digits, half.zeros())
  if cell >= slots { rank.copy_from(@chooser.totals.through(cell / slots - 1)) }
  for earlier in cell - cell % slots..cell {
    numbers.increment(edit rank, @legal(game, mover, earlier))
  }

  rank
}

// Returns the lanes in which the first player has more stones, and those in which the second has.
pub simd fn Board.leads(self, game: Game) -> (Half, Half) {
  (firsts, seconds) = (@count_stones(game, :first), @count_stones(game, :second))
  (
    numbers.is_less(seconds.overall(), firsts.overall()),
    numbers.is_less(firsts.overall(), seconds.overall()),
  )
}

fn Board.count_stones(self, game: Game, plane: Plane) -> Totals {
  stones = plane_of(@registers, game, plane)
  var totals = Totals(1, numbers.digits_for(stones.size / half.words), :recounted)
  totals.count(stones, stones.size / half.words)
  totals
}

inline fn plane_of(registers: [u64], game: Game, plane: Plane) -> [u64] {
  registers[game.layout.register(plane)..game.layout.end(plane)]
}
