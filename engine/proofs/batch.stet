part of batch

proof fn same_owners(a: Stones, b: Stones) {
  require every name: Cell { a.get(name) == b.get(name) }
  claim a == b
}

proof fn ranks_are_played(before: Batch, after: Batch, ranks: [Row]) {
  spec game = before.game

  require before.is_ready(), not after.is_folded()
  require identical(after.game, game), after.standings.live == before.standings.live
  require every side in 0..2 {
    every seat in 0..half.lanes {
      after.boards[side].has_played(
        before.boards[side],
        game,
        before.mover,
        ranks,
        side,
        is_set(before.moving, side * half.lanes + seat),
        seat,
      )
    }
  }

  require every lane: Lane {
    count = numbers.value(before.counts, lane)
    not is_set(before.moving, lane)
      or before.overflows(lane)
      or count == 0
      or numbers.value(ranks, lane) < count < 1 << ranks.size
  }

  claim after.is_kept_up()
  claim every lane: Lane {
    if before.can_move(lane) {
      numbers.value(ranks, lane) < before.legal_count(lane)
        and after.chose_by_rank(before.legal_cells(lane), numbers.value(ranks, lane), lane)
    }
  }

  prove every lane: Lane {
    if is_set(before.standings.live, lane) {
      after.boards[lane / half.lanes].is_kept_up(game, lane % half.lanes)
        and (not before.can_move(lane)
          or (numbers.value(ranks, lane) < before.legal_count(lane)
            and after.chose_by_rank(before.legal_cells(lane), numbers.value(ranks, lane), lane)))
    }
  } by {
    spec side = lane / half.lanes
    spec seat = lane % half.lanes
    prove after.boards[side].has_played(
      before.boards[side],
      game,
      before.mover,
      ranks,
      side,
      is_set(before.moving, lane),
      seat,
    )
  }
}

proof fn picks_are_ranked(batch: Batch, picked: Picks, counts: [Row], drawn: Ranks, ranks: [Row]) {
  spec digits = batch.game.layout.digits
  spec end = batch.game.layout.grouping.groups * batch.game.layout.grouping.slots

  require batch.is_ready(), picked.legal.size <= end
  require every lane: Lane {
    count = picks.count_of(picked.picked, lane)
    not is_set(batch.moving, lane)
      or (picked.are_from(batch.legal_cells(lane), lane)
        and (count >= 1 << digits or numbers.value(counts, lane) == count)
        and (numbers.value(counts, lane) == 0 or drawn.is_below(numbers.value(counts, lane), lane))
        and picked.is_legal_rank(
          numbers.value(ranks, lane),
          numbers.value(drawn.latest(), lane),
          picked.legal.size,
          digits,
          lane,
        ))
  }

  claim every lane: Lane {
    (rank, drawn_rank) = (numbers.value(ranks, lane), numbers.value(drawn.latest(), lane))
    count = picks.count_of(picked.picked, lane)
    if is_set(batch.moving, lane) and not batch.overflows(lane) {
      rank < numbers.value(batch.counts, lane)
        and (count == 0
          or (drawn_rank < count and every cell in 0..end {
            ranking.has_rank(batch.legal_cells(lane), cell, rank)
              == ranking.has_rank(picks.column(picked.picked, lane), cell, drawn_rank)
          }))
    }
  } by {
    standings.live_games_have_no_outcome(batch.standings, batch.moving)
    unfold is_counted(batch.boards, batch.game, batch.mover, batch.counts, lane)
    if is_set(batch.moving, lane) and not batch.overflows(lane) {
      prove batch.legal_count(lane) == numbers.value(batch.counts, lane)
      picks.picks_are_fewer(picked, batch.legal_cells(lane), end, lane)
      picks.ranks_agree(
        picked,
        batch.legal_cells(lane),
        end,
        numbers.value(ranks, lane),
        numbers.value(drawn.latest(), lane),
        digits,
        lane,
      )
    }
  }
}

proof fn ended_games_are_counted(batch: Batch, lanes: LaneCount, ended: Row, length: Int) {
  spec counted = row.first_lanes(lanes)

  require every k in 0..row.words { ended[k] == counted[k] & ~batch.standings.live[k] }

  claim numbers.lanes_with(batch.lengths, ended, length) == batch.games_of_length(length, lanes)

  standings.live_games_have_no_outcome(batch.standings, batch.moving)
  prove every lane: Lane {
    is_set(ended, lane) == (lane < lanes and batch.outcome(lane) is not none)
  }

  unfold numbers.lanes_with(batch.lengths, ended, length)
}

proof fn rank_names_cell(batch: Batch, legal: [Bool], name: Cell, position: Size, lane: Lane) {
  spec rank = ranking.rank_of(legal, position)

  require batch.game.numbered.positions.get(name) == position, ranking.is_legal(legal, position)
  require batch.chose_by_rank(legal, rank, lane)

  claim batch.chose_only(name, lane)

  prove every cell: Size { ranking.has_rank(legal, cell, rank) == (cell == position) } by {
    ranking.ranks_pair_off(legal, cell, position, rank)
  }
}

proof fn rank_is_exact(batch: Batch, position: Size, rank: Int, lane: Lane) {
  spec grouping = batch.game.layout.grouping

  require batch.is_ready(), batch.can_move(lane), position < batch.game.cell_count()
  require batch.boards[lane / half.lanes].is_rank(
    rank,
    batch.game,
    batch.mover,
    position,
    lane % half.lanes,
  )

  claim rank == ranking.rank_of(batch.legal_cells(lane), position)

  standings.live_games_have_no_outcome(batch.standings, batch.moving)
  unfold is_counted(batch.boards, batch.game, batch.mover, batch.counts, lane)
  ranking.ranks_rise(batch.legal_cells(lane), position, grouping.groups * grouping.slots)
  prove batch.legal_count(lane) == numbers.value(batch.counts, lane)
}
