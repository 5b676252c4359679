// What a survey does with a batch: it plays one after another in the same memory, and only keeps
// their tallies. These aren't methods, since the package's callers would see those.
part of batch

// A batch in which no random move has been made, so that its games are all alike.
pub type Snapshot {
  board: BoardSnapshot,
  mover: Player,
  turns: Size,
  counts: List<Row>,
  moving: Row,
  passing: Row,
  standings: Standings,
  lengths: List<Row>,
}
  claim @standings.are_live(@moving)

pub fn Snapshot.of(batch: Batch) -> Snapshot {
  Snapshot {
    board: batch.boards[0].snapshot(),
    mover: batch.mover,
    turns: batch.turns,
    counts: batch.counts,
    moving: batch.moving,
    passing: batch.passing,
    standings: batch.standings,
    lengths: batch.lengths,
  }
}

// The box aligns the batch's rows to the cache's lines, which the stack doesn't.
pub fn Snapshot.batch(self, game: Game, dice: Dice) -> Box<Batch> {
  from game

  var batch = Box.of(Batch.blank(game, dice))
  @restore(edit batch.value, dice)
  batch
}

// The batch has to be of the same game.
pub simd fn Snapshot.restore(self, edit batch: Batch, dice: Dice) {
  for edit side in batch.boards { side.restore(@board) }
  batch.dice = dice.held()
  batch.ranks.reset()
  batch.mover = @mover
  batch.turns = @turns
  batch.counts.copy_from(@counts)
  batch.moving = @moving
  batch.passing = @passing
  batch.standings = @standings
  batch.lengths.copy_from(@lengths)
  batch.fold = none
}

// Plays the games in the first lanes to their ends, and adds them up. That gives what `finish` and
// `tally` would, but it's quicker, since it needn't keep the boards of finished games. So the
// batch is only fit to be restored afterward.
//
// Folding costs as much as a few turns, so it's only done while enough cells are empty.
pub simd fn play_out(edit batch: Batch, lanes: LaneCount, enough_empty: Size = 8) -> Tally {
  claim result.adds_up_to(lanes)

  for edit side in batch.boards { side.is_recording = false }
  for _ in 0..=compiler.most_steps(batch.game) {
    if batch.standings.have_ended(lanes) { return batch.tally(lanes) }
    empty = batch.game.rules.cells.size - batch.game.rules.start.size - batch.turns
    if empty >= enough_empty { batch.try_folding() }
    batch.step()
  }

  overran()
}

inline fn Batch.try_folding(edit self) {
  // Each live game gets a seat of its own, with its stones and totals.
  claim if @fold is some(folded) and old @fold is none {
    every lane: Lane {
      seat = folded.fold.seat(lane)
      if is_set(@standings.live, lane) {
        seat >= 0
          and folded.fold.source(seat) == lane
          and @boards[0].is_like((old @boards)[lane / half.lanes], @game, lane % half.lanes, seat)
      }
    }
  }

  if @fold is not none or @game.layout.upkeep is :recounted { return }
  fold = Fold.of(@standings.live) else return
  @boards[0].fold_in(@game, @boards[1], fold)
  @fold = Folded {
    fold,
    ranks: @counts,
    live: fold.apply(half.of(@moving, 0), half.of(@moving, 1)),
  }
}

// The first board has all of the live games, and the low halves of `ranks` are their ranks there.
data Folded { fold: Fold, ranks: List<Row>, live: Half }

// The draw also reads the counts of finished games, whose totals are gone, so this keeps them
// itself.
simd fn Folded.play(
  edit self,
  edit board: Board,
  game: Game,
  mover: Player,
  ranks: [Row],
  lanes: Row,
  edit counts: [Row],
) -> Row {
  proved require board.is_for(game)
  claim board.is_for(game)

  for i, digit in ranks {
    half.store(edit @ranks[i], 0, @fold.apply(half.of(digit, 0), half.of(digit, 1)))
  }

  won = board.play(game, mover, @ranks[..ranks.size], 0, @live)
  @live = without(@live, won)  // If any game gets stuck, all of them do.
  if game.layout.upkeep is :raised {
    in_group = board.chooser.in_group()
    _ = numbers.decrement(edit counts, @fold.undo(half.load(in_group, in_group.size - half.words)))
  } else {
    _ = numbers.decrement(edit counts, lanes)
  }

  @fold.undo(won)
}
