// Counts how often the overall margin holds the true edge, in games where one region's openings are
// much better than another's.
import sixtyfour { Grid, Pattern, Plan, Rules, Supply }
import ../game/classics { gomoku }
import ../test/support/surveys { survey_of }

fn check_confidence(name: Str, rules: Rules, true_edge: F64, games: Size) {
  game = sixtyfour.compile(rules)
  var held = 0
  for seed in 0..1000 {
    overall = sixtyfour.survey(game, Plan { games, seed }).overall
    (edge, margin) =
      (overall.edge() else panic("no edge"), overall.margin() else panic("no margin"))
    held += Int((edge - true_edge).abs() <= margin)
  }

  if held < 930 {
    panic("{name}: the margin of {games} games holds for {held} seeds of 1,000")
  }
}

// The openings in the lower half win at once, and the others lose.
fn halves() -> Rules {
  cells = Grid(10, 10).cells()
  patterns = cells[..50].map(cell => Pattern { cells: [cell] })
  Rules { cells, patterns, when_stuck: :loses, supply: Supply { first: 1 } }
}

// Each player starts with every other cell of one half of the board.
fn camps() -> Rules {
  board = Grid(19, 19)
  var rules = Rules {
    cells: board.cells(),
    flips: board.neighbor_flips(:orthogonal),
    when_stuck: :most_stones,
    supply: Supply { first: 5, second: 5 },
  }

  for number, cell in board.cells() {
    if number % 2 == 0 {
      rules.start[cell] = if number < 180 { :first } else { :second }
    }
  }

  rules
}

// Where each opening has many games, the odd ones hardly widen the margin.
fn check_large_survey() {
  table_text = survey_of(gomoku(15), Plan { games: 1_000_000, seed: 1 }).table_text()
  last_line = table_text.lines().last() else panic("no table")
  if last_line.words().list() is not ["all", _, _, _, _, "1.78%", "0.20%" | "0.21%" | "0.22%", _] {
    panic("Gomoku: {last_line}")
  }
}

pub fn run() {
  check_large_survey()
  for games in [30, 50, 150, 250] { check_confidence("Halves", halves(), 0.0, games) }
  for games in [50, 250] { check_confidence("Camps", camps(), -0.087, games) }
}
