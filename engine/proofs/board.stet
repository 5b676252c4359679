part of board

proof fn stones_follow(
  earlier: Board,
  later: Board,
  game: Game,
  lanes: Half,
  rank: Int,
  lane: Int,
) {
  spec taken = earlier.taken_cells(game, lane)
  spec slots = game.layout.grouping.slots
  spec legal = open_cells(taken, slots, game.layout.upkeep)

  require 0 <= lane < half.lanes, earlier.is_for(game), later.is_for(game)
  require game.layout.stone_planes()
    .follow(earlier.registers, later.registers, lanes, later.chooser, true)

  claim if earlier.chooser.has_followed(taken, lane)
      and later.chooser.chose_and_followed(taken, rank, lane)
      and 0 <= rank < earlier.count(lane) {
    later.is_kept_up(game, lane)
  } by {
    ranking.rank_is_taken(legal, game.layout.grouping.groups * slots, rank)
    prove every cell in 0..taken.size {
      if ranking.has_rank(legal, cell, rank) {
        later.taken_cells(game, lane) == taken.with_item_at(cell, true)
      }
    } by {
      prove every other in 0..taken.size {
        later.chooser.chose(other, lane) == (other == cell)
      } by {
        ranking.ranks_pair_off(legal, cell, other, rank)
      }
    }
  }

  claim if earlier.chooser.has_followed(taken, lane) and earlier.count(lane) <= 0 {
    earlier.chooser.totals.are_zero(lane)
  } by {
    prove every group in 0..=game.layout.grouping.groups {
      earlier.chooser.totals.before(group, lane) == 0
    } by {
      ranking.ranks_rise(legal, group * slots, game.layout.grouping.groups * slots)
    }
  }

  claim if later.chooser.is_idle(lane) { later.taken_cells(game, lane) == taken }
}

pub proof fn stones_stay(earlier: Board, later: Board, game: Game, lane: HalfLane) {
  require later.rests(earlier, game, lane)
  claim every name: Cell {
    later.owner(game, name, game.start.size, lane)
      == earlier.owner(game, name, game.start.size, lane)
  }
}
