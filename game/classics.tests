// Well-known games, for the other tests to share.
import ./grid { Grid }
import ./rules { Rules, StoneCount, Supply, WhenStuck }

pub fn tic_tac_toe() -> Rules {
  board = Grid(3, 3)
  Rules { cells: board.cells(), patterns: board.lines(3, :with_diagonals) }
}

pub fn connect_four() -> Rules {
  board = Grid(7, 6)
  Rules { cells: board.cells(), patterns: board.lines(4, :with_diagonals), blocks: board.gravity() }
}

// On so small a board, passes are common.
pub fn small_reversi() -> Rules {
  board = Grid(4, 4)
  Rules {
    cells: board.cells(),
    flips: board.sandwich_flips(:with_diagonals),
    start: Map.of_pairs([("b2", :first), ("c3", :first), ("b3", :second), ("c2", :second)]),
    must_flip: true,
    passes: true,
    when_stuck: :most_stones,
  }
}

pub fn snort() -> Rules {
  board = Grid(3, 3)
  blocks = board.neighbor_blocks(:opposing_stone, :orthogonal)
  Rules { cells: board.cells(), blocks, when_stuck: :loses }
}

// Any stone blocks the cells beside it.
pub fn strip(cells: Size, when_stuck: WhenStuck) -> Rules {
  board = Grid(cells, 1)
  Rules { cells: board.cells(), blocks: board.neighbor_blocks(:any_stone, :orthogonal), when_stuck }
}

// A move also flips each opposing stone beside it.
pub fn flipping_tic_tac_toe() -> Rules {
  Rules { ..tic_tac_toe(), flips: Grid(3, 3).neighbor_flips(:orthogonal) }
}

pub fn supplied(game: Rules, first: StoneCount?, second: StoneCount?) -> Rules {
  Rules { ..game, supply: Supply { first, second } }
}
