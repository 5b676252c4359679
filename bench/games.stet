// The games that the benchmarks time. It also shows how to describe each of them.
import sixtyfour { Grid, Rules }

pub fn in_a_row(board: Grid, length: Int) -> Rules {
  Rules { cells: board.cells(), patterns: board.lines(length, :with_diagonals) }
}

pub fn connect_four() -> Rules {
  board = Grid(7, 6)
  Rules { ..in_a_row(board, 4), blocks: board.gravity() }
}

// Nobody may play beside a stone, and whoever can't move loses.
pub fn obstruction() -> Rules {
  board = Grid(8, 8)
  blocks = board.neighbor_blocks(:any_stone, :with_diagonals)
  Rules { cells: board.cells(), blocks, when_stuck: :loses }
}

pub fn reversi() -> Rules {
  board = Grid(8, 8)
  Rules {
    cells: board.cells(),
    flips: board.sandwich_flips(:with_diagonals),
    start: Map.of_pairs([("d5", :first), ("e4", :first), ("d4", :second), ("e5", :second)]),
    must_flip: true,
    passes: true,
    when_stuck: :most_stones,
  }
}

// Four in a row on a hexagon of 61 cells, where a move flips the stones that it touches.
pub fn hexagon() -> Rules {
  board = Grid.drawn([
    "    .....",
    "   ......",
    "  .......",
    " ........",
    ".........",
    "........",
    ".......",
    "......",
    ".....",
  ])

  Rules {
    cells: board.cells(),
    patterns: board.lines(4, :hexagonal),
    flips: board.neighbor_flips(:hexagonal),
  }
}
