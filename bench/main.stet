// Times surveys of several kinds of game.
import sixtyfour { Grid, Plan, Rules }
import unicode
import ./games { connect_four, in_a_row, obstruction, reversi }

fn time(name: Str, rules: Rules, games: Size) -> List<Text> {
  start = Clock.monotonic()
  overall = sixtyfour.survey(sixtyfour.compile(rules), Plan { games }).overall
  seconds = (Clock.monotonic() - start).float_seconds()
  [
    name,
    overall.first_wins.with_commas(),
    overall.second_wins.with_commas(),
    overall.draws.with_commas(),
    (F64(games) / seconds / 1e6).to_fixed(2),
  ]
}

fn main() {
  rows: List<List<Text>> = [
    ["game", "first", "second", "drawn", "million games/s"],
    time("Tic-tac-toe", in_a_row(Grid(3, 3), 3), 500_000_000),
    time("Connect Four", connect_four(), 50_000_000),
    time("Obstruction 8x8", obstruction(), 50_000_000),
    time("Reversi 8x8", reversi(), 5_000_000),
    time("Gomoku 15x15", in_a_row(Grid(15, 15), 5), 2_000_000),
  ]
  Console.print(unicode.format_table(rows, [:left, :right, :right, :right, :right]))
}
