// A designer's study, from describing the rules to printing the tables. Each part's time is logged,
// so that what's printed is the same on every run.
import sixtyfour { Grid, Plan, Rules }
import ../game/classics { connect_four, gomoku, hexagon, in_a_row, obstruction, reversi }

fn study_deeply(name: Str, rules: Rules, games: Size) {
  start = Clock.monotonic()
  game = sixtyfour.compile(rules)
  plan = Plan { games, seed: 1 }
  Console.print("{name}\n{sixtyfour.survey(game, plan).table_text()}")

  surveyed = Clock.monotonic()
  for i in 0..200 {
    playout = sixtyfour.extract(game, plan, i * (games / 200))
    position = sixtyfour.replay(rules, playout.moves)
    agrees = position.outcome == playout.outcome and position.stones == playout.stones
    Console.print("{playout.moves.join(" ")}: {if agrees { "agreed" } else { "disputed" }}")
  }

  replayed = Clock.monotonic()
  Log.line("{name}: {(surveyed - start).ms()} ms, and {(replayed - surveyed).ms()} ms to replay")
}

fn sweep() {
  start = Clock.monotonic()
  for columns in 4..=12 {
    for rows in 4..=12 {
      board = Grid(columns, rows)
      for length in [4, 5] {
        for has_gravity in [false, true] {
          var rules = in_a_row(board, length)
          if has_gravity { rules.blocks = board.gravity() }
          report = sixtyfour.survey(sixtyfour.compile(rules), Plan { games: 100_000, seed: 1 })
          Console.print("{length} in a row on {columns}x{rows}, gravity: {has_gravity}")
          Console.print(report.table_text())
        }
      }
    }
  }

  Log.line("The sweep: {(Clock.monotonic() - start).ms()} ms")
}

fn replies() {
  start = Clock.monotonic()
  rules = gomoku(9)
  game = sixtyfour.compile(rules)
  for cell in rules.cells {
    report = sixtyfour.survey(game, Plan { games: 100_000, seed: 1, after: [cell] })
    Console.print("Replies to {cell}\n{report.table_text()}")
  }

  Log.line("The replies: {(Clock.monotonic() - start).ms()} ms")
}

fn main() {
  study_deeply("Connect Four", connect_four(), 100_000_000)
  study_deeply("Obstruction 8x8", obstruction(), 100_000_000)
  study_deeply("Reversi 8x8", reversi(), 20_000_000)
  study_deeply("Hexagon", hexagon(), 20_000_000)
  study_deeply("Gomoku 15x15", gomoku(15), 10_000_000)
  study_deeply("Gomoku 19x19", gomoku(19), 2_000_000)
  sweep()
  replies()
}
