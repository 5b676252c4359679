// Plays a row's worth of games in step. It's the same player's turn in all of them, so a game whose
// player has to pass sits that turn out.
part passing, reusing, batch_terms, proofs/batch

import ../game/referee { MoveError }
import ../game/rules { Cell, Outcome, Player, Stones }
import ../game/style { Styles }
import ../sliced/dice { Dice }
import ../sliced/fold { Fold }
import ../sliced/half { Half, HalfLane, Side }
import ../sliced/numbers
import ../sliced/picks { Picks }
import ../sliced/ranking
import ../sliced/ranks { Ranks }
import ../sliced/row { Lane, LaneCount, Row, both, is_set, without }
import ../survey/tally { Tally }
import ./board { Board, BoardSnapshot }
import ./compiler { Game }
import ./endings
import ./lookahead { Lookahead }
import ./standings { Standings }
import ./supply_left { SupplyAhead, SupplyLeft }

pub type Batch {
  game: read Game,
  styles: Styles,
  lookahead: Lookahead,
  boards: [Board; 2],
  dice: Dice,
  ranks: Ranks,
  mover: Player,
  turns: Size = 0,
  // How many legal cells the mover has in each game, even in one that's over.
  counts: List<Row>,
  // The live games in which the mover has a legal cell and a stone for it, and those that pass.
  moving: Row,
  passing: Row,
  standings: Standings,
  // How many stones have been played in each game.
  lengths: List<Row>,
  // The first player's, and the second's.
  supplies: [SupplyLeft; 2],
  fold: Folded? = none,
  stuck_check: StuckCheck,
} where counts.size == ranks.digits
  claim every board in @boards { board.is_for(@game) }
  claim @standings.are_live(@moving)
  claim @counts.size == @game.layout.digits
  claim @fold is none or @styles == Styles {}
  claim every pub method {
    if (old self).is_ready() { @is_ready() }
  }

// The streams of one seed play independent games, if they differ by less than 2^62.
pub fn Batch.new(game: Game, seed: Int, stream: Int = 0, styles: Styles = Styles {}) -> Batch {
  claim result.is_ready()

  // Each game starts with the whole of each supply that could run out.
  claim every lane: Lane {
    every player: Player {
      if game.rules.supply.of(player) is some(stones) and stones < game.rules.cells.size {
        result.stones_left(player, lane) == stones
      }
    }
  }

  var batch = Batch.blank(game, styles, Lookahead(game, styles), Dice(seed, stream), :at_once)
  batch.boards[0].set_up(game)
  batch.boards[1].set_up(game)
  batch.begin_turn()
  batch
}

fn Batch.blank(
  game: Game,
  styles: Styles,
  take lookahead: Lookahead,
  take dice: Dice,
  stuck_check: StuckCheck,
) -> Batch {
  (supply, cells) = (game.rules.supply, game.rules.cells.size)
  Batch {
    game,
    styles,
    lookahead,
    boards: [Board.blank(game), Board.blank(game)],
    dice,
    ranks: Ranks(game.layout.digits),
    mover: :first,
    counts: List.filled(game.layout.digits, row.zeros),
    moving: row.zeros,
    passing: row.zeros,
    standings: Standings(),
    lengths: numbers.zero(cells),
    supplies: [SupplyLeft(supply.first, cells), SupplyLeft(supply.second, cells)],
    stuck_check,
  }
}

// Returns the same games, to be carried on with other random choices.
pub fn Batch.reseeded(take self, seed: Int, stream: Int = 0) -> Batch {
  claim if @is_ready() { result.is_ready() }
  claim identical(result.supplies, @supplies)

  Batch { ..self, dice: Dice(seed, stream) }
}

pub fn Batch.is_over(self) -> Bool { row.is_empty(@standings.live) }

// Makes a move in the mover's style, in every game that has one.
pub simd fn Batch.step(edit self) {
  // A finished game keeps its result, its length and its stones.
  claim every lane: Lane {
    if (old self).outcome(lane) is not none { @outcome(lane) == (old self).outcome(lane) }
  } by {
    standings.outcome_stays(old @standings, @standings, lane)
  }

  claim every lane: Lane {
    if (old self).outcome(lane) is not none { @length(lane) == (old self).length(lane) }
  }

  claim every lane: Lane {
    if (old self).outcome(lane) is not none and not @is_folded() {
      @stones(lane) == (old self).stones(lane) and @last_move(lane) is none
    }
  } by {
    spec side = lane / half.lanes
    prove not is_set(old @moving, lane)
    board.stones_stay((old @boards)[side], @boards[side], @game, lane % half.lanes)
    same_owners(@stones(lane), (old self).stones(lane))
  }

  claim @is_folded() == (old self).is_folded()

  // Each move is paid for, and nobody plays a stone that it doesn't have.
  claim every lane: Lane {
    if (old self).is_ready() {
      @has_paid(old self, lane) and (is_set(old @moving, lane) or @sat_out(old self, lane))
    }
  }

  claim every lane: Lane {
    if (old self).is_ready() and not (old self).has_stone(lane) { @sat_out(old self, lane) }
  }

  // A game that can move draws a rank below its count, and chooses just the cell of that rank. A
  // random player counts its legal cells, and any other counts its picks.
  claim every lane: Lane {
    if (old self).is_ready() and (old self).can_move(lane) {
      if @styles.of(old @mover) is :random {
        @drawn_rank(lane) < (old self).legal_count(lane)
          and @chose_by_rank((old self).legal_cells(lane), @drawn_rank(lane), lane)
      } else {
        @drew_among((old self).picks(), lane)
      }
    }
  }

  proof standings.live_games_have_no_outcome(@standings, @moving)
  if @styles.of(@mover) is not :random { return @play_pick() }

  @ranks.draw(edit @dice, @counts, @moving)
  if edit @fold is some(folded) {
    @end_turn(folded.play(edit @boards[0], @game, @mover, @ranks.latest(), @moving, edit @counts))
  } else {
    won = play(edit @boards, @game, @mover, @ranks.latest(), @moving)
    proof if (old self).is_ready() { ranks_are_played(old self, self, @ranks.latest()) }
    @end_turn(won)
  }
}

// Draws among the mover's picks, and plays each one by its rank among the legal cells.
fn Batch.play_pick(edit self) {
  proved require not @is_folded()
  claim @standings.keeps(old @standings) and not @is_folded()
  claim if (old self).is_ready() { @is_ready() }
  claim every lane: Lane { is_set(old @moving, lane) or @sat_out(old self, lane) }
  claim every lane: Lane {
    if (old self).is_ready() { @has_paid(old self, lane) }
  }

  claim every lane: Lane {
    if (old self).is_ready() and (old self).can_move(lane) { @drew_among((old self).picks(), lane) }
  }

  (picked, digits) = (@picks(), @game.layout.digits)
  counts = picked.counts(digits)
  @ranks.draw(edit @dice, counts, @moving)
  ranks = picked.legal_ranks(@ranks.latest(), digits)
  proof if (old self).is_ready() { picks_are_ranked(old self, picked, counts, @ranks, ranks) }
  won = play(edit @boards, @game, @mover, ranks, @moving)
  proof if (old self).is_ready() { ranks_are_played(old self, self, ranks) }
  @end_turn(won)
  prove every lane: Lane {
    if (old self).is_ready() and (old self).can_move(lane) { @drew_among(picked, lane) }
  } by {
    standings.live_games_have_no_outcome(old @standings, old @moving)
    unfold is_counted(old @boards, @game, old @mover, old @counts, lane)
    prove is_set(old @moving, lane) and not (old self).overflows(lane)
    prove @chose_by_rank((old self).legal_cells(lane), numbers.value(ranks, lane), lane)
  }
}

fn Batch.picks(self) -> Picks {
  // They're some of a live game's legal cells, and there's at least one if it has any.
  claim result.legal.size == @game.cell_count()
  claim every lane: Lane {
    if @is_ready() and is_set(@standings.live, lane) { result.are_from(@legal_cells(lane), lane) }
  }

  supplies = SupplyAhead.of_sides(@supply_of(@mover), @supply_of(@mover.other()))
  @lookahead.picks(@boards, @game, @mover, @styles.of(@mover), supplies, @empty_cells(), @moving)
}

inline fn Batch.supply_of(self, player: Player) -> read SupplyLeft {
  @supplies[Int(player is :second)]
}

// Returns how many cells are empty in each live game, provided that they've all passed alike.
inline fn Batch.empty_cells(self) -> Int {
  @game.rules.cells.size - @game.rules.start.size - @turns
}

// Plays every game to its end.
pub fn Batch.finish(edit self) {
  claim @is_over()
  claim terminates

  // Nobody can read a result until all of the games are over.
  @stuck_check = :at_second_pass
  for _ in 0..=compiler.most_steps(@game) {
    if @is_over() { return }
    @step()
  }

  overran()
}

pub fn overran() -> never { panic("a game outlasted its board") }

// Returns the cells that the mover can play in all of the games.
pub fn Batch.common_moves(self) -> List<Cell> {
  @game.numbered.positions.filter_map((cell, position) => if @is_common_move(position) {
    cell
  } else {
    none
  })
}

// Makes the same move in all of the games, or fails and changes nothing.
pub fn Batch.play_everywhere(edit self, cell: Cell) fails MoveError {
  claim if fails { identical(self, old self) }

  // It's refused once any game is over, and otherwise each game chooses that cell and no other.
  claim every lane: Lane {
    if (old self).outcome(lane) is not none { fails }
  }

  claim every lane: Lane {
    if succeeds and (old self).is_ready() and (old self).can_move(lane) { @chose_only(cell, lane) }
  }

  // It takes one of the mover's stones in each game, and is refused if any game has none.
  claim every lane: Lane {
    if succeeds and (old self).is_ready() {
      is_set(old @moving, lane) and (old self).has_stone(lane) and @has_paid(old self, lane)
    }
  }

  if @is_over() { fail :game_over }
  position = @game.numbered.positions.get(cell) else fail :illegal(cell)
  if not @is_common_move(position) { fail :illegal(cell) }

  proof standings.live_games_have_no_outcome(@standings, @moving)
  prove every lane: Lane { is_set(@moving, lane) }
  ranks = @ranks_of(position)
  prove every lane: Lane {
    if @is_ready() and not @overflows(lane) {
      numbers.value(ranks, lane) < numbers.value(@counts, lane)
    }
  } by {
    standings.live_games_have_no_outcome(@standings, @moving)
    unfold is_counted(@boards, @game, @mover, @counts, lane)
    ranking.ranks_rise(
      @legal_cells(lane),
      position,
      @game.layout.grouping.groups * @game.layout.grouping.slots,
    )
  }

  won = play(edit @boards, @game, @mover, ranks, @moving)
  proof if (old self).is_ready() { ranks_are_played(old self, self, ranks) }
  @end_turn(won)
  prove every lane: Lane {
    if (old self).is_ready() and (old self).can_move(lane) { @chose_only(cell, lane) }
  } by {
    spec legal = (old self).legal_cells(lane)
    rank_is_exact(old self, position, numbers.value(ranks, lane), lane)
    rank_names_cell(self, legal, cell, position, lane)
  }
}

fn Batch.ranks_of(self, position: Size) -> List<Row> {
  proved require position < @game.cell_count()
  claim result.size == @counts.size
  claim every lane: Lane {
    @boards[lane / half.lanes].is_rank(
      numbers.value(result, lane),
      @game,
      @mover,
      position,
      lane % half.lanes,
    )
  }

  var ranks = List.filled(@counts.size, row.zeros)
  numbers.store_side(edit ranks, 0, @boards[0].rank_of(@game, @mover, position))
  numbers.store_side(edit ranks, 1, @boards[1].rank_of(@game, @mover, position))
  ranks
}

// Adds up the games that have ended in the first lanes.
pub simd fn Batch.tally(self, lanes: LaneCount = row.lanes) -> Tally {
  claim if @is_over() or @standings.have_ended(lanes) { result.adds_up_to(lanes) }
  claim @is_tallied(result, lanes)

  ended = without(row.first_lanes(lanes), @standings.live)
  prove if @standings.have_ended(lanes) { ended == row.first_lanes(lanes) }
  lengths = numbers.histogram(@lengths, ended, @game.rules.cells.size)
    else panic("no game has more moves than the board has cells")
  prove every length, games in lengths { games == @games_of_length(length, lanes) } by {
    ended_games_are_counted(self, lanes, ended, length)
  }

  (first_wins, second_wins, draws) = @standings.totals(lanes)
  Tally { first_wins, second_wins, draws, lengths }
}

// Returns the cell that one game played in the last step, or none if it passed or was over.
pub fn Batch.last_move(self, lane: Lane) -> Cell? {
  @game.rules.cells[try @boards[lane / half.lanes].chooser.chosen(lane % half.lanes)]
}

pub fn Batch.stones(self, lane: Lane) -> Stones {
  @boards[lane / half.lanes].stones(@game, lane % half.lanes)
}

// Returns none until the game is over.
pub fn Batch.outcome(self, lane: Lane) -> Outcome? { @standings.outcome(lane) }

fn Batch.is_common_move(self, position: Size) -> Bool {
  proved require position < @game.cell_count()
  claim if result {
    every lane: Lane { is_set(@moving, lane) }
  }

  claim if result and @is_ready() {
    every lane: Lane {
      is_set(@moving, lane) and ranking.is_legal(@legal_cells(lane), position)
    }
  }

  @moving == row.ones and @boards.all(board => board.legal(@game, @mover, position) == half.ones())
}

// Returns the games that the move wins.
simd fn play(edit boards: [Board; 2], game: Game, mover: Player, ranks: [Row], lanes: Row) -> Row {
  proved require every board in boards { board.is_for(game) }
  claim every board in boards { board.is_for(game) }
  claim every lane: Lane {
    is_set(lanes, lane)
      or (rest(boards, old boards, game, lane)
        and boards[lane / half.lanes].chooser.is_idle(lane % half.lanes))
  }

  claim every side in 0..2 {
    every lane in 0..half.lanes {
      boards[side].has_played(
        (old boards)[side],
        game,
        mover,
        ranks,
        side,
        is_set(lanes, side * half.lanes + lane),
        lane,
      )
    }
  }

  var won = row.zeros
  for turn in 0..2 {
    // Starting with the board that was played last finds it still in the cache.
    side: Side = if mover is :first { turn } else { 1 - turn }
    half.store(
      edit won,
      side * half.words,
      boards[side].play(game, mover, ranks, side, half.of(lanes, side)),
    )
  }

  won
}

simd fn Batch.end_turn(edit self, won: Row) {
  claim @keeps(old self)
  claim if (old self).is_kept_up() { @is_ready() }
  claim every lane: Lane {
    is_set(old @moving, lane) or @length(lane) == (old self).length(lane)
  }

  claim every lane: Lane {
    if not is_set(old @moving, lane) or (old self).has_stone(lane) { @has_paid(old self, lane) }
  }

  @turns += 1
  numbers.increment(edit @lengths, @moving)
  @supplies[Int(@mover is :second)].spend(@moving)
  @moving = row.build(_ => 0)
  @standings.end(won, :won_by(@mover))
  @mover = @mover.other()
  @begin_turn()
}

// A turn in which every game would pass is skipped, so each step moves in at least one.
simd fn Batch.begin_turn(edit self) {
  claim @keeps(old self)
  claim if (old self).is_kept_up() { @is_ready() }

  @find_moves()
  if row.has_any(@moving) { return @pass_or_end_stuck(@stuck_check) }

  // Any second pass comes within this step, so no batch gains by looking sooner.
  @pass_or_end_stuck(:at_second_pass)
  if @is_over() { return }

  @mover = @mover.other()
  @find_moves()
  @pass_or_end_stuck(:at_second_pass)
}

simd fn Batch.find_moves(edit self) {
  claim @keeps(old self)
  claim if (old self).is_kept_up() { @is_ready() }

  if @fold is none { count_moves(edit @boards, @game, @mover, edit @counts) }

  // A game without a stone keeps its count, since the draw reads the counts of idle games too.
  @moving = @supply_of(@mover).can_play(both(@standings.live, numbers.is_positive(@counts)))
  prove every lane: Lane {
    is_set(@moving, lane)
      == (is_set(@standings.live, lane) and numbers.value(@counts, lane) > 0 and @has_stone(lane))
  }
}

inline fn count_moves(edit boards: [Board; 2], game: Game, mover: Player, edit counts: [Row]) {
  proved require every board in boards { board.is_for(game) }
  claim every side, board in boards { board.is_for(game) and board.keeps((old boards)[side], game) }

  claim every lane: Lane {
    is_counted(boards, game, mover, counts, lane)
      or not (old boards)[lane / half.lanes].is_kept_up(game, lane % half.lanes)
  }

  for side, edit board in boards {
    board.find_moves(game, mover)
    numbers.store_side(edit counts, side, board.chooser.totals.overall())
  }
}
