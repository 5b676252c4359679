// The boards of the games in one side of a batch.
import ../game/rules { Player }
import ../sliced/chooser { Chooser }
import ../sliced/fold { Fold }
import ../sliced/half { Half, Side, load, store }
import ../sliced/numbers
import ../sliced/program { Pass }
import ../sliced/row { Row, either, inverse, without }
import ../sliced/totals { Totals }
import ./compiler { Game }
import ./layout { Plane, stones_of }

pub type Board {
  registers: List<u64>,
  pub readonly chooser: Chooser,
  pub is_recording: Bool = true,
}

// Has room for a game, but has to be set up or restored.
pub fn Board.blank(game: Game) -> Board {
  layout = game.layout
  register_count = max(game.turn(:first).register_count, game.turn(:second).register_count)
  Board {
    registers: program.new_registers(register_count),
    chooser: Chooser(layout.grouping, layout.digits, layout.upkeep),
  }
}

pub simd fn Board.set_up(edit self, game: Game) {
  layout = game.layout
  for cell, start in game.start {
    owner = start else continue
    store(edit @registers, layout.register(stones_of(owner), cell), half.ones())
  }

  for player in Player.all {
    turn = game.turn(player)
    if turn.set_up.is_empty() { continue }
    var roomy = copy @registers
    roomy.grow_to(turn.set_up_register_count * half.words, 0)
    _ = program.run(
      turn.set_up,
      @chooser,
      half.zeros(),
      edit roomy,
      proof_only(layout.stone_planes()),
    )
    @registers.copy_from(roomy[..@registers.size])
  }

  var counts = List.filled(layout.grouping.groups, 0)
  for cell in 0..game.start.size {
    counts[cell / layout.grouping.slots] += Int(half.has(@legal(game, :first, cell), 0))
  }

  @chooser.totals.start_at(counts)
}

// Works out the mover's legal cells, and counts them.
pub inline fn Board.find_moves(edit self, game: Game, mover: Player) {
  if game.layout.upkeep is not :recounted { return }
  _ = @run(game, game.turn(mover).find_legal, half.zeros())
  @chooser.count(plane_of(@registers, game, game.layout.legal_for(mover)))
}

// Plays the legal cell that has each of these lanes' ranks, and returns the lanes in which the
// mover then holds a pattern.
pub inline fn Board.play(
  edit self,
  game: Game,
  mover: Player,
  ranks: [Row],
  side: Side,
  lanes: Half,
) -> Half {
  if game.layout.upkeep is :recounted {
    @chooser.choose(ranks, side, lanes, plane_of(@registers, game, game.layout.legal_for(mover)))
  } else {
    own = plane_of(@registers, game, stones_of(mover))
    opposing = plane_of(@registers, game, stones_of(mover.other()))
    @chooser.choose_empty(ranks, side, lanes, own, opposing, proof_only(game.start.size))
  }

  turn = game.turn(mover)
  skipped = Int(turn.ends_by_recording and not @is_recording)
  @run(game, turn.make_move[..turn.make_move.size - skipped], lanes)
}

inline fn Board.run(edit self, game: Game, passes: [Pass], moving: Half) -> Half {
  program.run(passes, @chooser, moving, edit @registers, proof_only(game.layout.stone_planes()))
}

// A board whose games are all alike, with one word in place of each half.
pub data BoardSnapshot { registers: List<u64>, totals: List<u64> }

pub fn Board.snapshot(self) -> BoardSnapshot {
  registers = List.filled_by(@registers.size / half.words, i => @registers[i * half.words])
  BoardSnapshot { registers, totals: @chooser.totals.snapshot() }
}

pub inline fn Board.restore(edit self, snapshot: BoardSnapshot) {
  for i, word in snapshot.registers { store(edit @registers, i * half.words, half.filled(word)) }
  @chooser.totals.restore(snapshot.totals)
}

// Takes over the other board's games that the fold moves.
pub simd fn Board.fold_in(edit self, game: Game, high: Board, fold: Fold) {
  require game.layout.upkeep is not :recounted

  (start, end) = (game.layout.register(:first), game.layout.end(:second))
  fold.apply_to_all(edit @registers[start..end], high.registers[start..end])
  @chooser.totals.fold_in(high.chooser.totals, fold)
}

pub inline fn Board.held(self, game: Game, player: Player, cell: Size) -> Half {
  load(@registers, game.layout.register(stones_of(player), cell))
}

pub inline fn Board.legal(self, game: Game, mover: Player, cell: Size) -> Half {
  slots = game.layout.grouping.slots
  match game.layout.upkeep {
    :recounted => load(@registers, game.layout.register(game.layout.legal_for(mover), cell))
    :raised if cell >= slots => without(@taken(game, cell - slots), @taken(game, cell))
    :raised | :removed => inverse(@taken(game, cell))
  }
}

inline fn Board.taken(self, game: Game, cell: Size) -> Half {
  either(@held(game, :first, cell), @held(game, :second, cell))
}

// Returns how many legal cells come before this one.
pub simd fn Board.rank_of(self, game: Game, mover: Player, cell: Size) -> List<Half> {
  slots = game.layout.grouping.slots
  var rank = List.filled(game.layout.digits, half.zeros())
  if cell >= slots { rank.copy_from(@chooser.totals.through(cell / slots - 1)) }
  for earlier in cell - cell % slots..cell {
    numbers.increment(edit rank, @legal(game, mover, earlier))
  }

  rank
}

// Returns the lanes in which the first player has more stones, and those in which the second has.
pub simd fn Board.leads(self, game: Game) -> (Half, Half) {
  (firsts, seconds) = (@count_stones(game, :first), @count_stones(game, :second))
  (
    numbers.is_less(seconds.overall(), firsts.overall()),
    numbers.is_less(firsts.overall(), seconds.overall()),
  )
}

fn Board.count_stones(self, game: Game, plane: Plane) -> Totals {
  stones = plane_of(@registers, game, plane)
  var totals = Totals(1, numbers.digits_for(stones.size / half.words), :recounted)
  totals.count(stones, stones.size / half.words)
  totals
}

inline fn plane_of(registers: [u64], game: Game, plane: Plane) -> [u64] {
  registers[game.layout.register(plane)..game.layout.end(plane)]
}
