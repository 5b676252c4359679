// Well-known games, for the tests and benchmarks to share. The package itself doesn't use them.
import ./grid { Grid }
import ./rules { Rules, StoneCount, Stones, Supply, WhenStuck }
import ./style { Styles }

pub const careful = Styles { first: :careful, second: :careful }

pub fn in_a_row(board: Grid, length: Int) -> Rules {
  Rules { cells: board.cells(), patterns: board.lines(length, :with_diagonals) }
}

pub fn tic_tac_toe() -> Rules { in_a_row(Grid(3, 3), 3) }

pub fn gomoku(side: Size) -> Rules { in_a_row(Grid(side, side), 5) }

pub fn connect_four() -> Rules {
  board = Grid(7, 6)
  Rules { ..in_a_row(board, 4), blocks: board.gravity() }
}

pub fn reversi() -> Rules {
  reversi_on(
    Grid(8, 8),
    Map.of_pairs([("d5", :first), ("e4", :first), ("d4", :second), ("e5", :second)]),
  )
}

// On so small a board, passes are common.
pub fn small_reversi() -> Rules {
  reversi_on(
    Grid(4, 4),
    Map.of_pairs([("c2", :first), ("b3", :first), ("b2", :second), ("c3", :second)]),
  )
}

fn reversi_on(board: Grid, take start: Stones) -> Rules {
  Rules {
    cells: board.cells(),
    flips: board.sandwich_flips(:with_diagonals),
    start,
    must_flip: true,
    passes: true,
    when_stuck: :most_stones,
  }
}

// Nobody may play beside a stone, and whoever can't move loses.
pub fn obstruction() -> Rules {
  board = Grid(8, 8)
  blocks = board.neighbor_blocks(:any_stone, :with_diagonals)
  Rules { cells: board.cells(), blocks, when_stuck: :loses }
}

// The same, but only an opposing stone closes the cells beside it.
pub fn snort() -> Rules {
  board = Grid(3, 3)
  blocks = board.neighbor_blocks(:opposing_stone, :orthogonal)
  Rules { cells: board.cells(), blocks, when_stuck: :loses }
}

// Any stone blocks the cells beside it.
pub fn strip(cells: Size, when_stuck: WhenStuck) -> Rules {
  board = Grid(cells, 1)
  Rules { cells: board.cells(), blocks: board.neighbor_blocks(:any_stone, :orthogonal), when_stuck }
}

// A move also flips each opposing stone beside it.
pub fn flipping_tic_tac_toe() -> Rules {
  Rules { ..tic_tac_toe(), flips: Grid(3, 3).neighbor_flips(:orthogonal) }
}

// Four in a row on a hexagon of 61 cells, where a move flips the stones that it touches.
pub fn hexagon() -> Rules {
  board = Grid.drawn([
    "    .....",
    "   ......",
    "  .......",
    " ........",
    ".........",
    "........",
    ".......",
    "......",
    ".....",
  ])

  Rules {
    cells: board.cells(),
    patterns: board.lines(4, :hexagonal),
    flips: board.neighbor_flips(:hexagonal),
  }
}

pub fn supplied(game: Rules, first: StoneCount?, second: StoneCount?) -> Rules {
  Rules { ..game, supply: Supply { first, second } }
}
