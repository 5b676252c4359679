// How does Connect Four look when both players take a win and don't give one away?
import sixtyfour { Grid, Plan, Rules, Styles }

fn main() {
  board = Grid(7, 6)
  rules = Rules {
    cells: board.cells(),
    patterns: board.lines(4, :with_diagonals),
    blocks: board.gravity(),
  }

  styles = Styles { first: :careful, second: :careful }
  report = sixtyfour.survey(sixtyfour.compile(rules), Plan { games: 700_000, seed: 1, styles })
  Console.print(report.table_text())

  // Ask the plain referee what a style picks among.
  position = sixtyfour.replay(rules, ["c1", "b1", "b2", "d1", "c2", "g1", "d2"])
  Console.print("Careful picks among: {position.picks(rules, :careful).join(" ")}")
}
