// The boards of the games in one side of a batch.
import ../game/rules { Player }
import ../sliced/chooser { Chooser }
import ../sliced/half { Half, Side, load, store }
import ../sliced/numbers
import ../sliced/program
import ../sliced/row { Row }
import ../sliced/totals { Totals }
import ./compiler { Game }
import ./layout { Plane, stones_of }

pub type Board { registers: List<u64>, pub readonly chooser: Chooser }

pub fn Board.new(game: Game) -> Board {
  register_count = max(game.turn(:first).register_count, game.turn(:second).register_count)
  var registers = program.new_registers(register_count)
  for cell, start in game.start {
    owner = start else continue
    store(edit registers, game.layout.register(stones_of(owner), cell), half.ones())
  }

  Board { registers, chooser: Chooser(game.layout.grouping, game.layout.digits) }
}

// Works out the mover's legal cells, and counts them.
pub inline fn Board.find_moves(edit self, game: Game, mover: Player) {
  _ = program.run(game.turn(mover).find_legal, @chooser, edit @registers)
  @chooser.count(plane_of(@registers, game, :legal))
}

// Plays the legal cell that has each of these lanes' ranks, and returns the lanes in which the
// mover then holds a pattern.
pub inline fn Board.play(
  edit self,
  game: Game,
  mover: Player,
  ranks: [Row],
  side: Side,
  lanes: Half,
) -> Half {
  @chooser.choose(ranks, side, lanes, plane_of(@registers, game, :legal))
  program.run(game.turn(mover).make_move, @chooser, edit @registers)
}

pub inline fn Board.held(self, game: Game, player: Player, cell: Size) -> Half {
  load(@registers, game.layout.register(stones_of(player), cell))
}

pub inline fn Board.legal(self, game: Game, cell: Size) -> Half {
  load(@registers, game.layout.register(:legal, cell))
}

// Returns how many legal cells come before this one.
pub simd fn Board.rank_of(self, game: Game, cell: Size) -> List<Half> {
  slots = game.layout.grouping.slots
  var rank = List.filled(game.layout.digits, half.zeros())
  if cell >= slots { rank.copy_from(@chooser.totals.through(cell / slots - 1)) }
  for earlier in cell - cell % slots..cell { numbers.increment(edit rank, @legal(game, earlier)) }
  rank
}

// Returns the lanes in which the first player has more stones, and those in which the second has.
pub simd fn Board.leads(self, game: Game) -> (Half, Half) {
  (firsts, seconds) = (@count_stones(game, :first), @count_stones(game, :second))
  (
    numbers.is_less(seconds.overall(), firsts.overall()),
    numbers.is_less(firsts.overall(), seconds.overall()),
  )
}

fn Board.count_stones(self, game: Game, plane: Plane) -> Totals {
  stones = plane_of(@registers, game, plane)
  var totals = Totals(1, numbers.digits_for(stones.size / half.words))
  totals.count(stones, stones.size / half.words)
  totals
}

inline fn plane_of(registers: [u64], game: Game, plane: Plane) -> [u64] {
  registers[game.layout.register(plane)..game.layout.end(plane)]
}
