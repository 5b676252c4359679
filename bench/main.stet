// Times surveys of several kinds of game.
import sixtyfour { Plan, Rules, Style, Styles, Supply }
import unicode
import ../game/classics { connect_four, gomoku, obstruction, reversi, tic_tac_toe }

fn time(name: Str, rules: Rules, games: Size, style: Style = :random) -> List<Text> {
  plan = Plan { games, styles: Styles { first: style, second: style } }
  start = Clock.monotonic()
  overall = sixtyfour.survey(sixtyfour.compile(rules), plan).overall
  seconds = (Clock.monotonic() - start).float_seconds()
  [
    name,
    style.name,
    overall.first_wins.with_commas(),
    overall.second_wins.with_commas(),
    overall.draws.with_commas(),
    (F64(games) / seconds / 1e6).to_fixed(3),
  ]
}

fn main() {
  var rows: List<List<Text>> = [
    ["game", "style", "first", "second", "drawn", "million games/s"],
    time("Tic-tac-toe", tic_tac_toe(), 500_000_000),
    time("Connect Four", connect_four(), 50_000_000),
    time("Obstruction 8x8", obstruction(), 50_000_000),
    time("Reversi 8x8", reversi(), 5_000_000),
    time("Gomoku 15x15", gomoku(15), 2_000_000),
  ]

  for style in [Style.greedy, :careful] {
    rows += [
      time("Tic-tac-toe", tic_tac_toe(), 50_000_000, style),
      time("Connect Four", connect_four(), 1_000_000, style),
      time("Obstruction 8x8", obstruction(), 100_000, style),
      time("Reversi 8x8", reversi(), 100_000, style),
      time("Gomoku 15x15", gomoku(15), 1_000_000, style),
    ]
  }

  boxed = Rules { ..gomoku(15), supply: Supply { first: 50, second: 50 } }
  for style in Style.all {
    rows.push(time("Gomoku, 50 stones each", boxed, 1_000_000, style))
  }

  Console.print(unicode.format_table(rows, [:left, :left, :right, :right, :right, :right]))
}
