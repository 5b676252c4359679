// What a survey does with a batch: it plays one after another in the same memory, and only keeps
// their tallies. These aren't methods, since the package's callers would see those.
part of batch

// A batch in which no random move has been made, so that its games are all alike.
pub type Snapshot {
  styles: Styles,
  lookahead: Lookahead,
  board: BoardSnapshot,
  mover: Player,
  turns: Size,
  counts: List<Row>,
  moving: Row,
  passing: Row,
  standings: Standings,
  lengths: List<Row>,
  supplies: [SupplyLeft; 2],
}
  claim @standings.are_live(@moving)

// Says that restoring it gives a batch of this game that's ready.
pub spec fn Snapshot.is_ready(self, game: Game) -> Bool {
  @board.of.is_for(game) and every lane: Lane {
    if is_set(@standings.live, lane) {
      @board.of.is_counted(game, @mover, lane % 64)
        and numbers.value(@counts, lane) == @board.of.count(lane % 64)
        and is_set(@moving, lane)
          == (numbers.value(@counts, lane) > 0
            and @supplies[Int(@mover is :second)].left(lane) != 0)
    }
  }
}

// All that it keeps comes from the first word's games, so its parts can't disagree.
pub fn Snapshot.of(batch: Batch) -> Snapshot {
  claim if batch.is_ready() { result.is_ready(batch.game) }
  claim every lane: Lane {
    every i, kept in result.supplies { kept.left(lane) == batch.supplies[i].left(lane % 64) }
  }

  counts = batch.counts.map(digit => row.like_first(digit))
  prove every lane: Lane {
    numbers.value(counts, lane) == numbers.value(batch.counts, lane % 64)
  }

  Snapshot {
    styles: batch.styles,
    lookahead: batch.lookahead,
    board: batch.boards[0].snapshot(),
    mover: batch.mover,
    turns: batch.turns,
    counts,
    moving: row.like_first(batch.moving),
    passing: row.like_first(batch.passing),
    standings: batch.standings.like_first(),
    lengths: batch.lengths.map(digit => row.like_first(digit)),
    supplies: [batch.supplies[0].like_first(), batch.supplies[1].like_first()],
  }
}

// The box aligns the batch's rows to the cache's lines, which the stack doesn't.
pub fn Snapshot.batch(self, game: Game, dice: Dice) -> Box<Batch> {
  from game
  claim if @is_ready(game) { result.value.is_ready() }

  var batch = Box.of(Batch.blank(game, @styles, @lookahead, dice, :at_second_pass))
  @restore(edit batch.value, dice)
  batch
}

pub spec fn Snapshot.suits(self, batch: Batch) -> Bool { @is_ready(batch.game) }

pub simd fn Snapshot.restore(self, edit batch: Batch, dice: Dice) {
  claim if @suits(old batch) { batch.is_ready() }
  claim identical(batch.supplies, @supplies)

  // Nothing is left of the stones of the games that were played in it before.
  claim if @suits(old batch) {
    every side in batch.boards {
      every lane: HalfLane { side.is_like(@board.of, batch.game, lane % 64, lane) }
    }
  }

  batch.boards[0].restore(@board, proof_only(batch.game))
  batch.boards[1].restore(@board, proof_only(batch.game))
  batch.dice = dice.copied()
  batch.ranks.reset()
  batch.mover = @mover
  batch.turns = @turns
  batch.counts.copy_from(@counts)
  batch.moving = @moving
  batch.passing = @passing
  batch.standings = @standings
  batch.lengths.copy_from(@lengths)
  batch.supplies[0].restore(@supplies[0])
  batch.supplies[1].restore(@supplies[1])
  batch.fold = none
  prove every lane: Lane {
    if @suits(old batch) and is_set(@standings.live, lane) {
      is_counted(batch.boards, batch.game, @mover, batch.counts, lane)
    }
  } by {
    prove lane % half.lanes % 64 == lane % 64
  }
}

// Plays the games in the first lanes to their ends, and adds them up. That gives what `finish` and
// `tally` would, but it's quicker, since it needn't keep the boards of finished games, or stones
// that no rule reads. So the batch is only fit to be restored afterward.
//
// Folding costs as much as a few turns, so it's only done while enough cells are empty.
pub simd fn play_out(edit batch: Batch, lanes: LaneCount, enough_empty: Size = 8) -> Tally {
  claim result.adds_up_to(lanes) and batch.is_tallied(result, lanes)
  claim before Batch.step(games) {
    if (old batch).is_ready() { games.is_ready() or games.is_folded() }
  }

  batch.stop_recording_stones()
  for _ in 0..=compiler.most_steps(batch.game) {
    if batch.standings.have_ended(lanes) { return batch.tally(lanes) }
    if batch.empty_cells() >= enough_empty { batch.try_folding() }
    batch.step()
  }

  overran()
}

inline fn Batch.stop_recording_stones(edit self) {
  claim if (old self).is_ready() { @is_ready() }

  @boards[0].records_stones = false
  @boards[1].records_stones = false
}

inline fn Batch.try_folding(edit self) {
  claim identical(@standings, old @standings) and @lengths == old @lengths

  // Each live game gets a seat of its own, with its stones and totals.
  claim if @fold is some(folded) and old @fold is none {
    every lane: Lane {
      seat = folded.fold.seat(lane)
      if is_set(@standings.live, lane) {
        seat >= 0
          and folded.fold.source(seat) == lane
          and @boards[0].is_like((old @boards)[lane / half.lanes], @game, lane % half.lanes, seat)
      }
    }
  }

  // Looking ahead reads both boards, so only random players' games are folded.
  if @fold is not none or @game.layout.upkeep is :recounted or @styles != Styles {} { return }
  fold = Fold.of(@standings.live) else return
  @boards[0].fold_in(@game, @boards[1], fold)
  @fold = Folded {
    fold,
    ranks: @counts,
    live: fold.apply(half.of(@moving, 0), half.of(@moving, 1)),
  }
}

// The first board has all of the live games, and the low halves of `ranks` are their ranks there.
data Folded { fold: Fold, ranks: List<Row>, live: Half }

// The draw also reads the counts of finished games, whose totals are gone, so this keeps them
// itself.
simd fn Folded.play(
  edit self,
  edit board: Board,
  game: Game,
  mover: Player,
  ranks: [Row],
  lanes: Row,
  edit counts: [Row],
) -> Row {
  proved require board.is_for(game)
  claim board.is_for(game)

  for i, digit in ranks {
    half.store(edit @ranks[i], 0, @fold.apply(half.of(digit, 0), half.of(digit, 1)))
  }

  won = board.play(game, mover, @ranks[..ranks.size], 0, @live)
  @live = without(@live, won)  // If any game gets stuck, all of them do.
  if game.layout.upkeep is :raised {
    in_group = board.chooser.in_group()
    _ = numbers.decrement(edit counts, @fold.undo(half.load(in_group, in_group.size - half.words)))
  } else {
    _ = numbers.decrement(edit counts, lanes)
  }

  @fold.undo(won)
}
