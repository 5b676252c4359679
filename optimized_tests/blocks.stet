// Checks that gravity or a few blocks don't make greedy and careful surveys much slower.
import random { Rng }
import sixtyfour { Block, Content, Grid, Plan, Rules, Style, Styles, Supply }
import ../game/classics { careful, connect_four, gomoku, in_a_row }
import ../test/support/surveys { survey_of }

fn time(rules: Rules, games: Size, styles: Styles) -> Duration {
  start = Clock.monotonic()
  _ = survey_of(rules, Plan { games, seed: 1, styles })
  Clock.monotonic() - start
}

// Other programs can only add to a time, so this compares the best of a few tries, or of many
// if they're short.
fn check_speed(name: Str, rules: Rules, plain: Rules, games: Size, styles: Styles = careful) {
  var best = Duration.from_seconds(3600), plain_best = best
  var tries = 0
  while tries < 3 or plain_best * tries < 30ms {
    tries += 1
    plain_best = min(plain_best, time(plain, games, styles))
    best = min(best, time(rules, games, styles))
  }

  Console.print("{name}: {best.ms()} ms, against {plain_best.ms()} ms")
  if best > plain_best * 5 { panic("{name} is over five times as slow") }
}

fn check_counts(rules: Rules, games: Size, counts: (Int, Int, Int)) {
  found = survey_of(rules, Plan { games, seed: 1, styles: careful }).overall
  if (found.first_wins, found.second_wins, found.draws) != counts {
    panic("the games have changed")
  }
}

fn with_block(rules: Rules) -> Rules {
  Rules { ..rules, blocks: [Block { cell: "a1", neighbor: "b1", holds: :any_stone }] }
}

// Makes up a game on a rectangle, and the same with holes, reordered cells and gravity or blocks.
fn check_invented(seed: Int) {
  var rng = random.stream(seed, 0)
  (columns, rows, length) = (rng.between(6, 11), rng.between(6, 11), rng.between(4, 5))
  var plain = Rules { ..in_a_row(Grid(columns, rows), length), passes: rng.chance(0.5) }
  if rng.chance(0.4) {
    plain.supply = Supply { first: rng.between(5, 40), second: rng.between(5, 40) }
  }

  drawing = List.filled_by(
    rows,
    _ => List.filled_by(columns, _ => if rng.chance(0.03) { " " } else { "." }).join(""),
  )
  board = Grid.drawn(drawing.map(line => line[..]))
  var rules = Rules {
    ..plain,
    cells: board.cells(),
    patterns: board.lines(length, :with_diagonals),
  }

  if rng.chance(0.5) { rng.shuffle(edit rules.cells) }
  if rng.chance(0.3) {
    plain.blocks = Grid(columns, rows).gravity()
    rules.blocks = board.gravity()
  }

  for _ in 0..rng.below(5) { rules.blocks.push(any_block(edit rng, rules.cells)) }

  style = if rng.chance(0.5) { Style.greedy } else { :careful }
  check_speed("Game {seed}", rules, plain, 20_000, Styles { first: style, second: style })
}

fn any_block(edit rng: Rng, cells: [Text]) -> Block {
  pair = rng.sample(cells, 2)
  Block { cell: pair[0], neighbor: pair[1], holds: Content.all[rng.below(Content.all.size)] }
}

pub fn run() {
  for seed in 0..40 { check_invented(seed) }

  chipped = Grid.drawn([" ......", ".......", ".......", ".......", ".......", "......."])
  without_corner = Rules { ..in_a_row(chipped, 4), blocks: chipped.gravity() }
  check_counts(without_corner, 700_000, (334_602, 289_282, 76_116))
  check_speed("Connect Four without a6", without_corner, connect_four(), 700_000)

  sorted = Rules { ..connect_four(), cells: connect_four().cells.sorted() }
  check_speed("Connect Four, sorted by name", sorted, connect_four(), 700_000)

  check_counts(with_block(gomoku(9)), 81_000, (34_356, 31_304, 15_340))
  check_counts(with_block(gomoku(11)), 121, (62, 56, 3))
  for (size, games) in [(9, 81_000), (11, 121), (15, 225)] {
    check_speed("Gomoku of {size} with a block", with_block(gomoku(size)), gomoku(size), games)
  }
}
