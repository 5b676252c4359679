# sixtyfour

Is the first move too strong on this board? This Stet package helps the designer of a two-player placement game find out. You describe the rules, and it plays millions of games. It reports the results for each opening move, with the games' lengths and the most balanced starts.

**These aren't the odds of best play.** The players move at random, or look no further than one reply ahead, so they walk into any deeper trap. The odds show a board's bias.

## Survey a game

Add the package with `stet add PATH/TO/THIS/FOLDER games/sixtyfour`. This program surveys Connect Four:

```stet
import games/sixtyfour { Grid, Plan, Rules }

fn main() {
  board = Grid(7, 6)
  rules = Rules {
    cells: board.cells(),
    patterns: board.lines(4, :with_diagonals),
    blocks: board.gravity(),
  }

  game = sixtyfour.compile(rules)
  plan = Plan { games: 7_000_000, seed: 1 }
  report = sixtyfour.survey(game, plan)
  Console.print(report.table_text())

  fairest = report.most_balanced(2).map(opening => opening.cell)
  Console.print("Most balanced: {fairest.join(", ")}")

  // Pull out one of those games, and have the plain referee check it.
  playout = sixtyfour.extract(game, plan, 1_234_567)
  position = sixtyfour.replay(rules, playout.moves)
  Console.print("One game: {playout.moves.join(" ")}")
  Console.print("The referee agrees: {position.outcome == playout.outcome}")
}
```

It prints:

```text
opening      games   first  second  drawn    edge  margin  moves
a1       1,000,000  51.06%  48.68%  0.26%   2.38%   0.20%  21.65
b1       1,000,000  54.22%  45.52%  0.26%   8.69%   0.20%  21.39
c1       1,000,000  57.23%  42.51%  0.26%  14.73%   0.19%  21.16
d1       1,000,000  63.99%  35.76%  0.25%  28.23%   0.19%  20.78
e1       1,000,000  57.35%  42.40%  0.25%  14.95%   0.19%  21.15
f1       1,000,000  54.11%  45.63%  0.25%   8.48%   0.20%  21.40
g1       1,000,000  51.02%  48.72%  0.26%   2.30%   0.20%  21.64
all      7,000,000  55.57%  44.18%  0.26%  11.39%   0.07%  21.31

Most balanced: g1, a1
One game: b1 g1 f1 b2 b3 b4 b5 e1 b6 d1 a1 e2 c1 g2 a2 f2 g3 a3 g4 c2 e3 f3 a4 g5 a5 a6 e4 e5 e6 f4 c3 c4 f5 g6 c5 d2
The referee agrees: true
```

To try it in this folder, run `stet build demo/main.stet -o tmp/demo && tmp/demo`.

A survey shares the plan's games equally among the legal openings. To compare the replies to a line of play instead, give the plan those moves, as in `Plan { games: 1_000_000, after: ["d1"] }`. The *referee* is a separate, plain implementation of the rules, which plays one game at a time.

## Read the report

`edge` is the first player's share of wins less the second's, `margin` is its 95% margin of error, and `moves` is the mean length of a game. A margin from fewer than 30 games is only rough. Openings whose edges are about a margin apart, as a1 and g1 are, can't be told apart.

The `all` line estimates the mean of the openings' true edges. **Its margin is wider when the games don't divide evenly among the openings,** since those that get an extra game may all be good ones. It grows by at most the number of openings divided by the number of games. To avoid that, ask for a multiple of the number of openings. An opening's own margin is never widened.

Each line is a `Tally`, in `report.openings` or `report.overall`, with methods such as `edge()` and `margin()`. Its `lengths` lists how many games had each number of moves, from 0 to the number of cells. **That list is empty for an opening with no games,** and so is the overall one in a survey of none. It's safer to call `of_length(n)`, which answers for any n, with 0 where there were no such games.

## Describe your game

A cell is a name, so a board can have any shape. `Grid(columns, rows)` names its cells as in chess and writes the usual rules for you, with `:orthogonal`, `:hexagonal` or `:with_diagonals` neighbors. `Grid.drawn(["...", ". .", "..."])` makes a board with holes. In a drawing, each character that a person sees (a Unicode grapheme cluster) is one column, however wide it's shown. A plain space is a hole, and anything else is a cell.

| Field of `Rules` | What it says | From a `Grid` |
|-|-|-|
| `cells` | Where stones can go | `cells()` |
| `patterns` | Sets of cells that win, for either player or `only_for` one | `lines(length, adjacency)` |
| `flips` | A move `at` a cell turns over a `run` of opposing stones, perhaps only if the mover holds an `anchor` | `neighbor_flips(adjacency)`, `sandwich_flips(adjacency)` |
| `blocks` | A `cell` is closed while its `neighbor` holds an `:own_stone`, an `:opposing_stone`, `:any_stone` or `:no_stone` | `neighbor_blocks(holds, adjacency)`, `gravity()` |
| `start` | Stones that are already on the board | |
| `supply` | How many stones each player may play, as in `Supply { first: 50, second: 49 }`. One that's left out has no limit | |
| `must_flip` | A move has to flip something | |
| `passes` | A player with no move passes, if the opponent has one | |
| `when_stuck` | Otherwise the game ends: it's a `:draw`, that player `:loses` or `:wins`, or `:most_stones` wins | |

Each move takes one stone from the mover's supply, including a plan's `after` moves and its openings. Starting stones, flips and passes take none, and give none back. A player who has run out has no move, and so passes or is stuck, but a pattern that's made with the last stone still wins. `position.stones_left(rules, :first)` asks the referee how many are left, and is `none` if there's no limit.

`compile` and `replay` fail on malformed rules, such as those that name an unknown cell. For more examples, game/classics.stet describes Reversi, Obstruction, Gomoku and a game on a hexagon.

## Choose how the players move

Random players often pass up a win. A plan can give each player a better style:

| Style | It picks evenly among |
|-|-|
| `:random`, the default | All legal moves |
| `:greedy` | The winning moves, or else all legal moves |
| `:careful` | The winning moves, or else the safe moves, or else all legal moves |

A move is *winning* if it ends the game with a win for the mover, in any way that the rules allow, including someone running out of stones. It's *safe* unless the opponent has then won, or is next to move and has a winning move. So a move that draws is safe, and so is one that makes the opponent pass.

This is demo/styles.stet, in which both players are careful:

```stet
import games/sixtyfour { Grid, Plan, Rules, Styles }

fn main() {
  board = Grid(7, 6)
  rules = Rules {
    cells: board.cells(),
    patterns: board.lines(4, :with_diagonals),
    blocks: board.gravity(),
  }

  styles = Styles { first: :careful, second: :careful }
  report = sixtyfour.survey(sixtyfour.compile(rules), Plan { games: 700_000, seed: 1, styles })
  Console.print(report.table_text())

  // Ask the plain referee what a style picks among.
  position = sixtyfour.replay(rules, ["c1", "b1", "b2", "d1", "c2", "g1", "d2"])
  Console.print("Careful picks among: {position.picks(rules, :careful).join(" ")}")
}
```

```text
opening    games   first  second   drawn    edge  margin  moves
a1       100,000  45.51%  44.53%   9.96%   0.98%   0.59%  30.20
b1       100,000  46.52%  43.42%  10.06%   3.10%   0.59%  29.71
c1       100,000  47.10%  42.15%  10.75%   4.95%   0.58%  29.39
d1       100,000  52.08%  37.90%  10.02%  14.17%   0.58%  28.74
e1       100,000  47.18%  42.47%  10.35%   4.71%   0.59%  29.34
f1       100,000  46.75%  43.11%  10.13%   3.64%   0.59%  29.69
g1       100,000  45.68%  44.34%   9.98%   1.34%   0.59%  30.21
all      700,000  47.26%  42.56%  10.18%   4.70%   0.22%  29.61

Careful picks among: f1 g2 b3 c3 d3
```

Draws rise from 0.3% to 10%, and the center's edge halves. A plan's `after` moves and its openings are played whatever the styles, so even a losing opening gets its share.

## How long it takes

These are games a second on four cores, from bench/main.stet on a busy, shared Xeon with AVX-512. With only AVX2, expect about 40% of them.

| Game | Random | Greedy | Careful |
|-|-:|-:|-:|
| Tic-tac-toe | 1,800,000,000 | 270,000,000 | 160,000,000 |
| Connect Four | 225,000,000 | 21,000,000 | 9,000,000 |
| Gomoku 15x15 | 11,000,000 | 690,000 | 240,000 |
| Obstruction 8x8 | 320,000,000 | 2,100,000 | 78,000 |
| Reversi 8x8 | 27,000,000 | 670,000 | 50,000 |

A game's time grows with the square of its cells. Games are played 1,024 at a time, so an opening with one game takes nearly as long as one with a thousand. Its tally takes 8 bytes for each cell, so a report on every opening of 100x100 takes 800 MB. Flips other than single neighbors or whole lines of up to 19 cells are about three times slower than Reversi's.

**Just two kinds of rules are slow for greedy and careful players,** because each move has to be tried:
- Rules with any `flips` are slow, as Reversi's are.
- Rules with any `blocks` are slow if `when_stuck` isn't `:draw`, as in Obstruction. The exception is plain gravity on a whole rectangle, whose cells are listed row by row from the bottom, with no starting stone above an empty cell.

Under those rules, a greedy game's time grows with the cube of its cells, and a careful one's with the fourth power. For example, 1,024 careful games of Obstruction take 7 seconds on 16x16, and nearly 3 minutes on 24x24. Under any others, gravity or a few blocks make a survey take up to about twice as long as on a plain rectangle, and at most five times.

## What's proved, and what's only tested

**These things are proved,** for any rules:
- A report's wins, losses and draws add up to the games that you asked for, and so do its lengths. Its overall counts are the sums of the openings', whose shares differ by at most one game.
- A finished game keeps its result and its length while the others continue.
- The referee accepts just the moves that it lists as legal. It refuses a move after the end, off the board, on a stone or beyond the mover's supply, and a refusal changes nothing.
- In the referee's games, a move fills its own cell and no other, and takes one stone from the mover's supply. A stone only changes hands to the mover.
- The moves that the referee lists for a style are legal, and there's one whenever any move is legal.
- `replay` agrees with making each move by `Position.play`. Neither it nor `of_length` ever panics.
- `compile`, `replay`, `extract` and `Batch.finish` always end, and so does each core's job in a survey.

**Three more are proved for `extract` and your own batches,** and for a survey up to a shortcut that it may take in the last moves of random games:
- A finished game's stones never change.
- A player draws one of as many numbers as it has moves to pick among, and plays just the move with that number. So fair draws favor no move. Each of those moves is one that the engine takes to be legal, provided that it finds no more of them than the board has cells.
- Each move takes one of the mover's stones, and a player who has none left doesn't move.

**Everything else is only tested, including that a report gives the right odds for your rules:**
- Tests of particular positions show that the referee follows this page. The engine's legal moves, flips, passes, winners and styles are then compared with the referee's at each step, in well-known games and thousands of invented ones.
- Extracted games are replayed by the referee and added up to their reports, on boards of up to 129x128.
- Surveys, with their shortcuts, are compared with a slow engine that compiles nothing.
- The random draws pass chi-squared tests, and surveys match the exact odds of small games.
- Edges and the order of balance are checked on examples, and margins hold the true edge about 95% of the time.
- A seed gives the same report on any number of cores, and the same as in earlier versions.

Apart from those of `replay` and `of_length`, the proofs don't rule out a panic. `extract` panics on a number outside its plan. The engine also checks itself as it runs, and no input is known to fail those checks.

## Step through games yourself

`sixtyfour.Batch(game, seed)` starts 1,024 games, and `Batch(game, seed, styles: styles)` gives their players styles. `step()` makes a move in each game that has one, and `play_everywhere(cell)` makes the same move in all of them. A game's number in the batch is its *lane*, and you can ask for `last_move(lane)`, `stones(lane)` and `outcome(lane)`. A game has its outcome straight after its last move, and `tally()` counts all that are over.

## Inside the engine

Each word holds one cell from 64 games. A batch has two boards of 8 words each, which is one AVX-512 vector. On each turn, every game draws a *rank*, which is a place in its list of legal cells. Running totals find the group of cells that has that rank, and masks find the slot in the group. A straight list of bitwise operations then places and flips stones and looks for patterns. `game.listing(:first)` shows that list.

The compiler looks for these shapes in the rules, whether or not a `Grid` wrote them, and turns anything else into ordinary ANDs and ORs:

| Rules | What they become |
|-|-|
| Any empty cell is legal, or there's only gravity on a rectangle | Totals that follow each move, with nothing to count |
| Three to six in a row, evenly spaced in the list of cells | One scan of each line, and of only the row that was played in where it can |
| Whole lines of sandwich flips, of up to 19 cells | One pass along each line to find moves, and one to flip |
| Flips of single neighbors, and blocks that never lift | One mask for each cell, made from the chosen group and slot |

Where totals follow the moves, a survey of random players also *folds* a batch, by moving its last live games onto one board. That's the shortcut at which three of the proofs stop.

The proofs rest on a few checks at run time, each of which panics if it fails:
- `compile` checks that its operations can only place the chosen stone or flip stones.
- A game has no more moves than its board has cells, and ends within about twice that many steps.
- A draw succeeds within 1,024 tries. Fair dice would miss that less than once in 2^1000 draws.
- About 155 indexes, sums and sizes are checked, which `stet add` calls unproved guards.

| Folder | What's there |
|-|-|
| game/ | The rules and the referee |
| sliced/ | Bit-sliced arithmetic, choice and operations |
| engine/ | The compiler and batches. recipe.stet chooses how rules are compiled, lookahead.stet how players look ahead, and passing.stet how stuck games end |
| survey/ | The work across cores, and the reports |
| test/ | Test scripts and shared checks. Most tests are beside the code |
| optimized_tests/ | Tests that need an optimized build, which test/answers.sh and test/speed.sh run |
| bench/ | Benchmarks |

The referee, its `Replay`, the plain batch in engine/plain.tests and the spec functions look like copies of what they check. Keep them apart from it, or one slip would change both.

To check a change, run `stet prove --thorough` and then `stet test --thorough --scripts`. With nothing cached, each takes about five minutes on four cores. To read a file without its proofs, run `stet doc FILE --code`.
