// The boards of the games in one side of a batch.
part board_terms, proofs/board

import ../game/rules { Cell, Player, Stones }
import ../sliced/chooser { Chooser, open_cells }
import ../sliced/fold { Fold }
import ../sliced/half { Half, HalfLane, Side, has_at, load, store }
import ../sliced/numbers
import ../sliced/program { Pass }
import ../sliced/ranking { rank_of }
import ../sliced/row { Row, either, copied, inverse, is_set, without }
import ../sliced/stones
import ../sliced/totals { Totals, TotalsSnapshot }
import ./compiler { Game, Turn }
import ./layout { Plane, stones_of }

pub type Board {
  registers: List<u64>,
  pub readonly chooser: Chooser,
  // Whether to place even the stones that no rule will read, so that `stones` can show them. A
  // survey turns this off, since it only counts results and lengths, and those can't depend on such
  // stones. Under most rules every stone is read, and this changes nothing.
  pub records_stones: Bool = true,
}

// Has room for a game, but has to be set up or restored.
pub fn Board.blank(game: Game) -> Board {
  claim result.is_for(game)

  layout = game.layout
  register_count = max(game.turn(:first).register_count, game.turn(:second).register_count)
  Board {
    registers: program.new_registers(register_count),
    chooser: Chooser(layout.grouping, layout.digits, layout.upkeep),
  }
}

internal simd fn Board.set_up(edit self, game: Game) {
  proved require @is_for(game)
  claim @is_for(game) and every lane in 0..half.lanes { @is_kept_up(game, lane) }

  @place_start(game)
  layout = game.layout
  if layout.upkeep is :recounted {
    for player in Player.all { @run_once(game, game.turn(player)) }
    return
  }

  slots = layout.grouping.slots
  open = List.filled_by(game.cell_count(), cell => {
    game.numbered.start[cell] is none
      and (layout.upkeep is :removed
        or cell < slots
        or game.numbered.start[cell - slots] is not none)
  })

  @chooser.totals.start_at(open, slots)
  prove every lane in 0..half.lanes {
    open == open_cells(@taken_cells(game, lane), slots, layout.upkeep)
  }
}

inline fn Board.place_start(edit self, game: Game) {
  spec planes = game.layout.stone_planes()
  claim every lane in 0..half.lanes {
    every cell, owner in game.numbered.start {
      planes.on(@registers, cell, lane) == (owner == :first, owner == :second)
    }
  }

  for cell, owner in game.numbered.start {
    invariant every lane in 0..half.lanes {
      every done in 0..cell {
        planes.on(@registers, done, lane)
          == (game.numbered.start[done] == :first, game.numbered.start[done] == :second)
      }
    }

    half.put(
      edit @registers,
      game.layout.register(:first, cell) / half.words,
      half.all_if(owner == :first),
    )
    half.put(
      edit @registers,
      game.layout.register(:second, cell) / half.words,
      half.all_if(owner == :second),
    )
  }
}

// Setting up may need more registers than playing does.
inline fn Board.run_once(edit self, game: Game, turn: Turn) {
  if turn.set_up.is_empty() { return }
  var roomy = copy @registers
  roomy.grow_to(turn.set_up_register_count * half.words, 0)
  _ = program.run(
    turn.set_up,
    @chooser,
    half.zeros(),
    edit roomy,
    proof_only(game.layout.stone_planes()),
  )
  @registers.copy_from(roomy[..@registers.size])
}

// Works out the mover's legal cells, and counts them.
internal inline fn Board.find_moves(edit self, game: Game, mover: Player) {
  proved require @is_for(game)
  claim @is_for(game) and @keeps(old self, game)
  claim every lane in 0..half.lanes {
    if (old self).is_kept_up(game, lane) { @is_counted(game, mover, lane) }
  }

  if game.layout.upkeep is not :recounted { return }
  _ = @run(game, game.turn(mover).find_legal, half.zeros())
  @chooser.count(plane_of(@registers, game, game.layout.legal_for(mover)))
}

// Finds the player's legal cells, and returns the lanes that have any. A board knows nothing of
// supplies, so the player may still lack a stone.
internal inline fn Board.find_any_move(edit self, game: Game, player: Player) -> Half {
  proved require @is_for(game)
  claim @is_for(game)

  @find_moves(game, player)
  var found = half.zeros()
  for digit in @chooser.totals.overall() { found = either(found, digit) }

  found
}

// The same, on a copy, so that the legal cells that the board has found stay as they are.
internal inline fn Board.would_have_move(self, game: Game, player: Player) -> Half {
  proved require @is_for(game)

  var passed = copy self
  passed.find_any_move(game, player)
}

// Plays the legal cell that has each of these lanes' ranks, and returns the lanes in which the
// mover then holds a pattern.
internal inline fn Board.play(
  edit self,
  game: Game,
  mover: Player,
  ranks: [Row],
  side: Side,
  lanes: Half,
) -> Half {
  proved require @is_for(game)
  claim @is_for(game)
  claim every lane in 0..half.lanes {
    is_set(lanes, lane) or (@chooser.is_idle(lane) and @rests(old self, game, lane))
  }

  claim every lane in 0..half.lanes {
    @has_played(old self, game, mover, ranks, side, is_set(lanes, lane), lane)
  }

  @choose(game, mover, ranks, side, lanes)
  won = @run(game, game.turn(mover).move_passes(@records_stones), lanes)
  prove if game.layout.upkeep is not :recounted {
    game.layout.stone_planes().follow(old @registers, @registers, lanes, @chooser, true)
  }

  prove every lane in 0..half.lanes {
    @has_played(old self, game, mover, ranks, side, is_set(lanes, lane), lane)
  } by {
    if game.layout.upkeep is not :recounted {
      stones_follow(
        old self,
        self,
        game,
        lanes,
        numbers.value(ranks, side * half.lanes + lane),
        lane,
      )
    }
  }

  copied(won)
}

inline fn Board.choose(
  edit self,
  game: Game,
  mover: Player,
  ranks: [Row],
  side: Side,
  lanes: Half,
) {
  proved require @is_for(game)
  claim @is_for(game)
    and every lane in 0..half.lanes { is_set(lanes, lane) or @chooser.is_idle(lane) }
  claim every lane in 0..half.lanes {
    is_set(lanes, lane) or @chooser.totals.are_like((old @chooser).totals, lane, lane)
  }

  claim every lane in 0..half.lanes {
    rank = numbers.value(ranks, side * half.lanes + lane)
    if is_set(lanes, lane)
        and (old self).is_counted(game, mover, lane)
        and not (old self).overflows(game, mover, lane)
        and (old @chooser).can_take(ranks, side, lane) {
      @chooser.chose_by_rank((old self).legal_cells(game, mover, lane), rank, lane)
        and (game.layout.upkeep is :recounted
          or @chooser.chose_and_followed((old self).taken_cells(game, lane), rank, lane))
    }
  }

  if game.layout.upkeep is :recounted {
    @chooser.choose(ranks, side, lanes, plane_of(@registers, game, game.layout.legal_for(mover)))
  } else {
    own = plane_of(@registers, game, stones_of(mover))
    opposing = plane_of(@registers, game, stones_of(mover.other()))
    prove every lane in 0..half.lanes {
      chooser.taken_cells(own, opposing, game.cell_count(), lane) == @taken_cells(game, lane)
    }

    @chooser.choose_empty(ranks, side, lanes, own, opposing, proof_only(game.cell_count()))
  }
}

inline fn Board.run(edit self, game: Game, passes: [Pass], moving: Half) -> Half {
  program.run(passes, @chooser, moving, edit @registers, proof_only(game.layout.stone_planes()))
}

// A board whose games are all alike, with one word in place of each half.
pub type BoardSnapshot {
  registers: List<u64>,
  totals: TotalsSnapshot,
  pub readonly of: ProofOnly<Board>,
}
  claim identical(@totals.of, @of.chooser.totals)
  claim @registers.size == @of.registers.size / half.words
    and every i, word in @registers { word == @of.registers[i * half.words] }

pub fn Board.snapshot(self) -> BoardSnapshot {
  claim identical(result.of, self)

  registers = List.filled_by(@registers.size / half.words, i => @registers[i * half.words])
  BoardSnapshot { registers, totals: @chooser.totals.snapshot(), of: proof_only(self) }
}

internal inline fn Board.restore(edit self, snapshot: BoardSnapshot, game: ProofOnly<Game>) {
  spec is_same_game = snapshot.of.is_for(game)
  proved require @is_for(game)
  claim @is_for(game)
  claim if is_same_game {
    every lane: HalfLane { @is_like(snapshot.of, game, lane % 64, lane) }
  }

  claim every lane: HalfLane {
    every mover: Player {
      if is_same_game and snapshot.of.is_counted(game, mover, lane % 64) {
        @is_counted(game, mover, lane)
      }
    }
  } by {
    counts_carry_over(snapshot.of, lane % 64, self, lane, game, mover)
  }

  for i, word in snapshot.registers {
    invariant every w in 0..min(i * half.words, @registers.size) {
      @registers[w] == snapshot.registers[w / half.words]
    }

    store(edit @registers, i * half.words, half.filled(word))
  }

  prove every lane: HalfLane {
    every i in 0..min(@registers.size, snapshot.of.registers.size) / half.words {
      has_at(@registers, i, lane) == has_at(snapshot.of.registers, i, lane % 64)
    }
  }

  @chooser.totals.restore(snapshot.totals)
}

// Takes over the other board's games that the fold moves.
internal simd fn Board.fold_in(edit self, game: Game, high: Board, fold: Fold) {
  require game.layout.upkeep is not :recounted
  proved require @is_for(game), high.is_for(game)
  claim @is_for(game)
  claim every seat: HalfLane {
    @is_like(
      if fold.source(seat) < half.lanes { old self } else { high },
      game,
      fold.source(seat) % half.lanes,
      seat,
    )
  }

  (start, end) = (game.layout.register(:first), game.layout.end(:second))
  fold.apply_to_all(edit @registers[start..end], high.registers[start..end])
  proof half.part_is_edited(
    old @registers,
    @registers,
    start,
    (old @registers)[start..end],
    @registers[start..end],
  )
  proof half.part_is_edited(
    high.registers,
    high.registers,
    start,
    high.registers[start..end],
    high.registers[start..end],
  )
  @chooser.totals.fold_in(high.chooser.totals, fold)
}

pub fn Board.stones(self, game: Game, lane: HalfLane) -> Stones {
  claim every name: Cell {
    result.get(name) == @owner(game, name, game.cell_count(), lane)
  }

  var found: Stones = Map()
  for cell, name in game.rules.cells {
    invariant every other: Cell {
      found.get(other) == if @holds(game, :first, other, cell, lane) { Player.first } else { none }
    }

    if half.has(@held(game, :first, cell), lane) { found[name] = :first }
  }

  for cell, name in game.rules.cells {
    invariant every other: Cell { found.get(other) == @owner(game, other, cell, lane) }

    if half.has(@held(game, :second, cell), lane) { found[name] = :second }
  }

  found
}

pub inline fn Board.held(self, game: Game, player: Player, cell: Size) -> Half {
  claim every lane in 0..half.lanes {
    pair = game.layout.stone_planes().on(@registers, cell, lane)
    is_set(result, lane) == if player is :first { pair.0 } else { pair.1 }
  }

  load(@registers, game.layout.register(stones_of(player), cell))
}

// The same, for all of the cells. A loop that reads many is quicker with this.
internal inline fn Board.all_held(self, game: Game, player: Player) -> [u64] {
  from self, game

  plane_of(@registers, game, stones_of(player))
}

internal inline fn Board.legal(self, game: Game, mover: Player, cell: Size) -> Half {
  proved require @is_for(game), cell < game.cell_count()
  claim every lane in 0..half.lanes {
    if @is_kept_up(game, lane) {
      is_set(result, lane) == ranking.is_legal(@legal_cells(game, mover, lane), cell)
    }
  }

  slots = game.layout.grouping.slots
  match game.layout.upkeep {
    :recounted => load(@registers, game.layout.register(game.layout.legal_for(mover), cell))
    :raised if cell >= slots => without(@taken(game, cell - slots), @taken(game, cell))
    :raised | :removed => inverse(@taken(game, cell))
  }
}

inline fn Board.taken(self, game: Game, cell: Size) -> Half {
  either(@held(game, :first, cell), @held(game, :second, cell))
}

// Returns how many legal cells come before this one.
internal simd fn Board.rank_of(self, game: Game, mover: Player, cell: Size) -> List<Half> {
  proved require @is_for(game), cell < game.cell_count()
  claim result.size == game.layout.digits
  claim every lane in 0..half.lanes {
    @is_rank(numbers.value(result, lane), game, mover, cell, lane)
  }

  slots = game.layout.grouping.slots
  var rank = List.filled(game.layout.digits, half.zeros())
  prove every lane in 0..half.lanes { numbers.value(rank, lane) == 0 } by {
    numbers.fits_low_digits(rank, 0, rank.size, lane)
  }

  if cell >= slots { rank.copy_from(@chooser.totals.through(cell / slots - 1)) }
  for earlier in cell - cell % slots..cell {
    invariant every lane in 0..half.lanes {
      @is_rank(numbers.value(rank, lane), game, mover, earlier, lane)
    }

    numbers.increment(edit rank, @legal(game, mover, earlier))
  }

  rank
}

// Returns the lanes in which the first player has more stones, and those in which the second has.
pub simd fn Board.leads(self, game: Game) -> (Half, Half) {
  (firsts, seconds) = (@count_stones(game, :first), @count_stones(game, :second))
  (
    numbers.is_less(seconds.overall(), firsts.overall()),
    numbers.is_less(firsts.overall(), seconds.overall()),
  )
}

fn Board.count_stones(self, game: Game, plane: Plane) -> Totals {
  cells = plane_of(@registers, game, plane)
  var totals = Totals(1, numbers.digits_for(cells.size / half.words), :recounted)
  totals.count(cells, cells.size / half.words)
  totals
}

inline fn plane_of(registers: [u64], game: Game, plane: Plane) -> [u64] {
  (from, to) = game.layout.span(plane)
  registers[from..to]
}
