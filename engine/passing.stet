// What becomes of a game whose mover has no move: it passes, or it ends.
part of batch

// With passes, a game is over when neither player can move. A batch has two ways to find that out.
//
// They give the same results. A game that passes keeps its stones and its length, and takes the
// same part in the draw as one that's over, so its neighbors choose alike. It then ends with the
// same player stuck. All that differs is the step at which its result appears.
type StuckCheck =
  // Look for the opponent's moves as soon as a game would pass, which takes a copy of each board.
  // A caller's batch does this, since its results can be read after any step.
  | at_once
  // Let the game pass, and end it if it would pass again. Surveys, `extract` and `finish` do this,
  // since it's quicker and they only give final results.
  | at_second_pass

// Follows `find_moves`, and settles each live game that isn't moving.
inline fn Batch.pass_or_end_stuck(edit self, check: StuckCheck) {
  claim @keeps(old self)
  claim if (old self).is_ready() { @is_ready() }
  claim every lane: Lane {
    is_set(old @standings.live, lane) or not is_set(@standings.live, lane)
  }

  stuck = without(@standings.live, @moving)
  if not row.has_any(stuck) {
    @passing = row.build(_ => 0)
    return
  }

  if not @game.rules.passes { return @end_stuck(stuck, @mover) }
  match check {
    :at_once => {
      @passing = @where_opponent_can_move(stuck)
      @end_stuck(without(stuck, @passing), @mover)
    }
    :at_second_pass => {
      // The opponent passed on the last turn, and so was stuck first.
      @end_stuck(both(stuck, @passing), @mover.other())
      @passing = without(stuck, @passing)
    }
  }
}

// Returns those of these lanes in which the opponent would have a move, if the mover passed.
simd fn Batch.where_opponent_can_move(self, lanes: Row) -> Row {
  opponent = @mover.other()
  has_cell = half.join(
    @boards[0].would_have_move(@game, opponent),
    @boards[1].would_have_move(@game, opponent),
  )

  both(lanes, @supply_of(opponent).can_play(has_cell))
}

simd fn Batch.end_stuck(edit self, lanes: Row, stuck_player: Player) {
  proved require every k in 0..row.words { lanes[k] & @moving[k] == 0 }
  claim @standings.keeps(old @standings)

  if not row.has_any(lanes) { return }
  (first, second) = endings.winners<row.words>(@game, stuck_player, () => @leads())
  @standings.end_with_winners(lanes, first, second)
}

// Returns the live games in which the first player has more stones, and those in which the second
// has.
inline fn Batch.leads(self) -> (Row, Row) {
  low = @boards[0].leads(@game)
  if @fold is some(folded) { return (folded.fold.undo(low.0), folded.fold.undo(low.1)) }
  high = @boards[1].leads(@game)
  (half.join(low.0, high.0), half.join(low.1, high.1))
}
