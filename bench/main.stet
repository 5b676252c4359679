// Times surveys of several kinds of game. It also shows how to describe each of them.
import sixtyfour { Grid, Plan, Rules }
import unicode

fn in_a_row(board: Grid, length: Int) -> Rules {
  Rules { cells: board.cells(), patterns: board.lines(length, :with_diagonals) }
}

fn connect_four() -> Rules {
  board = Grid(7, 6)
  Rules { ..in_a_row(board, 4), blocks: board.gravity() }
}

// Nobody may play beside a stone, and whoever can't move loses.
fn obstruction() -> Rules {
  board = Grid(8, 8)
  blocks = board.neighbor_blocks(:any_stone, :with_diagonals)
  Rules { cells: board.cells(), blocks, when_stuck: :loses }
}

fn reversi() -> Rules {
  board = Grid(8, 8)
  Rules {
    cells: board.cells(),
    flips: board.sandwich_flips(:with_diagonals),
    start: Map.of_pairs([("d5", :first), ("e4", :first), ("d4", :second), ("e5", :second)]),
    must_flip: true,
    passes: true,
    when_stuck: :most_stones,
  }
}

fn time(name: Str, rules: Rules, games: Size) -> List<Text> {
  start = Clock.monotonic()
  overall = sixtyfour.survey(sixtyfour.compile(rules), Plan { games }).overall
  seconds = (Clock.monotonic() - start).float_seconds()
  [
    name,
    overall.first_wins.with_commas(),
    overall.second_wins.with_commas(),
    overall.draws.with_commas(),
    (F64(games) / seconds / 1e6).to_fixed(2),
  ]
}

fn main() {
  rows: List<List<Text>> = [
    ["game", "first", "second", "drawn", "million games/s"],
    time("Tic-tac-toe", in_a_row(Grid(3, 3), 3), 500_000_000),
    time("Connect Four", connect_four(), 50_000_000),
    time("Obstruction 8x8", obstruction(), 50_000_000),
    time("Reversi 8x8", reversi(), 5_000_000),
    time("Gomoku 15x15", in_a_row(Grid(15, 15), 5), 2_000_000),
  ]
  Console.print(unicode.format_table(rows, [:left, :right, :right, :right, :right]))
}
