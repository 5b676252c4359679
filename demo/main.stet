// Is the first move too strong in Connect Four, and which opening is fairest?
import sixtyfour { Grid, Plan, Rules }

fn main() {
  board = Grid(7, 6)
  rules = Rules {
    cells: board.cells(),
    patterns: board.lines(4, :with_diagonals),
    blocks: board.gravity(),
  }

  game = sixtyfour.compile(rules)
  plan = Plan { games: 7_000_000, seed: 1 }
  report = sixtyfour.survey(game, plan)
  Console.print(report.table_text())

  fairest = report.most_balanced(2).map(opening => opening.cell)
  Console.print("Most balanced: {fairest.join(", ")}")

  // Pull out one of those games, and have the plain referee check it.
  playout = sixtyfour.extract(game, plan, 1_234_567)
  position = sixtyfour.replay(rules, playout.moves)
  Console.print("One game: {playout.moves.join(" ")}")
  Console.print("The referee agrees: {position.outcome == playout.outcome}")
}
