part of board

proof fn stones_follow(
  earlier: Board,
  later: Board,
  game: Game,
  lanes: Half,
  rank: Int,
  lane: Int,
) {
  spec taken = earlier.taken_cells(game, lane)
  spec slots = game.layout.grouping.slots
  spec legal = open_cells(taken, slots, game.layout.upkeep)

  require 0 <= lane < half.lanes, earlier.is_for(game), later.is_for(game)
  require game.layout.stone_planes()
    .follow(earlier.registers, later.registers, lanes, later.chooser, true)

  claim if earlier.chooser.has_followed(taken, lane)
      and later.chooser.chose_and_followed(taken, rank, lane)
      and 0 <= rank < earlier.count(lane) {
    later.is_kept_up(game, lane)
  } by {
    ranking.rank_is_taken(legal, game.layout.grouping.groups * slots, rank)
    prove every cell in 0..taken.size {
      if ranking.has_rank(legal, cell, rank) {
        later.taken_cells(game, lane) == taken.with_item_at(cell, true)
      }
    } by {
      prove every other in 0..taken.size {
        later.chooser.chose(other, lane) == (other == cell)
      } by {
        ranking.ranks_pair_off(legal, cell, other, rank)
      }
    }
  }

  claim if later.chooser.is_idle(lane) { later.taken_cells(game, lane) == taken }
}

pub proof fn stones_stay(earlier: Board, later: Board, game: Game, lane: HalfLane) {
  require later.rests(earlier, game, lane)
  claim every name: Cell {
    later.owner(game, name, game.cell_count(), lane)
      == earlier.owner(game, name, game.cell_count(), lane)
  }
}

proof fn counts_carry_over(a: Board, in_a: Int, b: Board, in_b: Int, game: Game, mover: Player) {
  require a.is_for(game), b.is_for(game), b.is_like(a, game, in_a, in_b)
  require every i in 0..game.layout.span(:chosen).0 / half.words {
    has_at(b.registers, i, in_b) == has_at(a.registers, i, in_a)
  }

  claim if a.is_counted(game, mover, in_a) { b.is_counted(game, mover, in_b) }

  spec from = game.layout.span(game.layout.legal_for(mover)).0
  spec to = game.layout.span(game.layout.legal_for(mover)).1
  half.part_is_edited(a.registers, a.registers, from, a.registers[from..to], a.registers[from..to])
  half.part_is_edited(b.registers, b.registers, from, b.registers[from..to], b.registers[from..to])
  prove b.taken_cells(game, in_b) == a.taken_cells(game, in_a)
  prove b.legal_cells(game, mover, in_b) == a.legal_cells(game, mover, in_a)
}
