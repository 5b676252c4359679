part of batch

proof fn same_owners(a: Stones, b: Stones) {
  require every name: Cell { a.get(name) == b.get(name) }
  claim a == b
}

proof fn ranks_are_played(before: Batch, after: Batch, ranks: [Row]) {
  spec game = before.game

  require before.is_ready(), not after.is_folded()
  require identical(after.game, game), after.standings.live == before.standings.live
  require every side in 0..2 {
    every seat in 0..half.lanes {
      after.boards[side].has_played(
        before.boards[side],
        game,
        before.mover,
        ranks,
        side,
        is_set(before.moving, side * half.lanes + seat),
        seat,
      )
    }
  }

  require every lane: Lane {
    count = numbers.value(before.counts, lane)
    not is_set(before.moving, lane)
      or before.overflows(lane)
      or count == 0
      or numbers.value(ranks, lane) < count < 1 << ranks.size
  }

  claim after.is_kept_up()
  claim every lane: Lane {
    if before.can_move(lane) {
      numbers.value(ranks, lane) < before.legal_count(lane)
        and after.chose_by_rank(before.legal_cells(lane), numbers.value(ranks, lane), lane)
    }
  }

  prove every lane: Lane {
    if is_set(before.standings.live, lane) {
      after.boards[lane / half.lanes].is_kept_up(game, lane % half.lanes)
        and (not before.can_move(lane)
          or (numbers.value(ranks, lane) < before.legal_count(lane)
            and after.chose_by_rank(before.legal_cells(lane), numbers.value(ranks, lane), lane)))
    }
  } by {
    spec side = lane / half.lanes
    spec seat = lane % half.lanes
    prove after.boards[side].has_played(
      before.boards[side],
      game,
      before.mover,
      ranks,
      side,
      is_set(before.moving, lane),
      seat,
    )
  }
}

proof fn ended_games_are_counted(batch: Batch, lanes: LaneCount, ended: Row, length: Int) {
  spec counted = row.first_lanes(lanes)

  require every k in 0..row.words { ended[k] == counted[k] & ~batch.standings.live[k] }

  claim numbers.lanes_with(batch.lengths, ended, length) == batch.games_of_length(length, lanes)

  standings.live_games_have_no_outcome(batch.standings, batch.moving)
  prove every lane: Lane {
    is_set(ended, lane) == (lane < lanes and batch.outcome(lane) is not none)
  } by {
    prove is_set(counted, lane) == (lane < lanes)
    prove is_set(ended, lane) == (is_set(counted, lane) and not is_set(batch.standings.live, lane))
  }

  unfold numbers.lanes_with(batch.lengths, ended, length)
}
