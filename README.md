# sixtyfour

Is the first move too strong on this board? Describe a two-player placement game, and this Stet package compiles its rules into straight lists of bitwise operations and plays millions of random games. It reports the results by opening move, with game lengths and the most balanced starts. The players move at random, or look up to one reply ahead. Either way, the odds show a board's bias, and not who wins with best play.

## Start here

Add the package with `stet add PATH/TO/THIS/FOLDER games/sixtyfour`, and write:

```stet
import games/sixtyfour { Grid, Plan, Rules }

fn main() {
  board = Grid(7, 6)
  rules = Rules {
    cells: board.cells(),
    patterns: board.lines(4, :with_diagonals),
    blocks: board.gravity(),
  }

  game = sixtyfour.compile(rules)
  plan = Plan { games: 7_000_000, seed: 1 }
  report = sixtyfour.survey(game, plan)
  Console.print(report.table_text())

  fairest = report.most_balanced(2).map(opening => opening.cell)
  Console.print("Most balanced: {fairest.join(", ")}")

  // Pull out one of those games, and have the plain referee check it.
  playout = sixtyfour.extract(game, plan, 1_234_567)
  position = sixtyfour.replay(rules, playout.moves)
  Console.print("One game: {playout.moves.join(" ")}")
  Console.print("The referee agrees: {position.outcome == playout.outcome}")
}
```

```text
opening      games   first  second  drawn    edge  margin  moves
a1       1,000,000  51.06%  48.68%  0.26%   2.38%   0.20%  21.65
b1       1,000,000  54.22%  45.52%  0.26%   8.69%   0.20%  21.39
c1       1,000,000  57.23%  42.51%  0.26%  14.73%   0.19%  21.16
d1       1,000,000  63.99%  35.76%  0.25%  28.23%   0.19%  20.78
e1       1,000,000  57.35%  42.40%  0.25%  14.95%   0.19%  21.15
f1       1,000,000  54.11%  45.63%  0.25%   8.48%   0.20%  21.40
g1       1,000,000  51.02%  48.72%  0.26%   2.30%   0.20%  21.64
all      7,000,000  55.57%  44.18%  0.26%  11.39%   0.07%  21.31

Most balanced: g1, a1
One game: b1 g1 f1 b2 b3 b4 b5 e1 b6 d1 a1 e2 c1 g2 a2 f2 g3 a3 g4 c2 e3 f3 a4 g5 a5 a6 e4 e5 e6 f4 c3 c4 f5 g6 c5 d2
The referee agrees: true
```

`edge` is the first player's share of wins less the second's, `margin` is its 95% margin of error, and `moves` is the mean length. A margin from fewer than 30 games is only rough. Openings whose edges are about a margin apart, as a1 and g1 are, can't be told apart. Each line is a `Tally`, in `report.openings` or `report.overall`. Its `of_length(n)` says how many games had n moves, and is 0 where there were none, even if n is negative or longer than the board. Its `lengths` lists those counts, but **that list is empty for an opening with no games,** and so is the overall one in a survey of none.

The true edge of the `all` line is the mean of the openings' true edges. **Its margin is wider when the games don't divide evenly among the openings,** since those that get an extra game may all be good ones. It grows by at most the number of openings divided by the number of games, so it only matters where each opening has few. To avoid that, ask for a multiple of the number of openings. `report.overall.margin()` is the same number, and an opening's own margin is never widened.

That program is the demo: `stet build demo/main.stet -o tmp/demo && tmp/demo`.

## Styles of play

Random players often pass up a win. A plan can give each player a better style:

| Style | It picks evenly among |
|-|-|
| `:random`, the default | All legal moves |
| `:greedy` | The winning moves, or else all legal moves |
| `:careful` | The winning moves, or else the safe moves, or else all legal moves |

A move is *winning* if it ends the game with a win for the mover, in any way that the rules allow. It's *safe* unless the opponent has then won, or is next to move and has a winning move.

```stet
import games/sixtyfour { Grid, Plan, Rules, Styles }

fn main() {
  board = Grid(7, 6)
  rules = Rules {
    cells: board.cells(),
    patterns: board.lines(4, :with_diagonals),
    blocks: board.gravity(),
  }

  styles = Styles { first: :careful, second: :careful }
  report = sixtyfour.survey(sixtyfour.compile(rules), Plan { games: 700_000, seed: 1, styles })
  Console.print(report.table_text())

  // Ask the plain referee what a style picks among.
  position = sixtyfour.replay(rules, ["c1", "b1", "b2", "d1", "c2", "g1", "d2"])
  Console.print("Careful picks among: {position.picks(rules, :careful).join(" ")}")
}
```

```text
opening    games   first  second   drawn    edge  margin  moves
a1       100,000  45.51%  44.53%   9.96%   0.98%   0.59%  30.20
b1       100,000  46.52%  43.42%  10.06%   3.10%   0.59%  29.71
c1       100,000  47.10%  42.15%  10.75%   4.95%   0.58%  29.39
d1       100,000  52.08%  37.90%  10.02%  14.17%   0.58%  28.74
e1       100,000  47.18%  42.47%  10.35%   4.71%   0.59%  29.34
f1       100,000  46.75%  43.11%  10.13%   3.64%   0.59%  29.69
g1       100,000  45.68%  44.34%   9.98%   1.34%   0.59%  30.21
all      700,000  47.26%  42.56%  10.18%   4.70%   0.22%  29.61

Careful picks among: f1 g2 b3 c3 d3
```

That's demo/styles.stet. Draws rise from 0.3% to 10%, and the center's edge halves. **These are still not the odds of best play,** since a careful player walks into any trap that's more than one reply deep.

A plan's `after` moves and its openings are played whatever the styles, so even a losing opening gets its share.

## Describing a game

A cell is a name, so a board can have any shape. `Grid(columns, rows)` names its cells as in chess and writes the usual rules for you, with `:orthogonal`, `:hexagonal` or `:with_diagonals` neighbors. `Grid.drawn(["...", ". .", "..."])` makes a board with holes. In a drawing, each character that a person sees (a Unicode grapheme cluster) is one column, however wide it's shown. A plain space is a hole, and anything else is a cell.

| Field of `Rules` | What it says | From a `Grid` |
|-|-|-|
| `cells` | Where stones can go | `cells()` |
| `patterns` | Sets of cells that win, for either player or `only_for` one | `lines(length, adjacency)` |
| `flips` | A move `at` a cell turns over a `run` of opposing stones, perhaps only if the mover holds an `anchor` | `neighbor_flips(adjacency)`, `sandwich_flips(adjacency)` |
| `blocks` | A `cell` is closed while its `neighbor` holds an `:own_stone`, an `:opposing_stone`, `:any_stone` or `:no_stone` | `neighbor_blocks(holds, adjacency)`, `gravity()` |
| `start` | Stones that are already on the board | |
| `supply` | How many stones each player may play, as in `Supply { first: 50, second: 49 }`. One that's left out has no limit | |
| `must_flip` | A move has to flip something | |
| `passes` | A player with no move passes, if the opponent has one | |
| `when_stuck` | Otherwise the game ends: it's a `:draw`, that player `:loses` or `:wins`, or `:most_stones` wins | |

Each move takes one stone from the mover's supply, including a plan's `after` moves and its openings. Starting stones, flips and passes take none. A player who has run out has no move, and so passes or is stuck, but a pattern that's made with the last stone still wins. Greedy and careful players see that coming. `position.stones_left(rules, :first)` asks the referee how many are left, and is `none` if there's no limit.

game/classics.stet describes Reversi, Obstruction, Gomoku and a game on a hexagon this way. You can also:
- compare the replies to a line of play, with `Plan { games: 1_000_000, after: ["d1"] }`
- read the compiled operations, with `game.listing(:first)`
- run games yourself, with `sixtyfour.Batch(game, seed)` and its `step()`, `last_move(lane)`, `stones(lane)` and `outcome(lane)`. `Batch(game, seed, styles: styles)` gives its players styles. Straight after any `step()` or `play_everywhere(cell)`, each game's `outcome` is the referee's, and `tally()` counts every game that's over.

## How it works

Each word holds one cell from 64 games. A batch has two boards of 8 words each, which is one AVX-512 vector. On each turn, every game draws a rank below its number of legal cells, by rejection. Running totals find the group of cells that has that rank, and masks find the slot in the group. A list of operations then places and flips stones and looks for patterns. Finished games are masked out of the choice, and so are those whose mover has no stones left.

The compiler looks for these shapes in the rules, whether or not a `Grid` wrote them, and turns anything else into ordinary ANDs and ORs:

| Rules | What they become |
|-|-|
| Any empty cell is legal, or there's only gravity on a rectangle | Totals that follow each move, with nothing to count |
| Three to six in a row, evenly spaced in the list of cells | One scan of each line, and of only the row that was played in where it can |
| Whole lines of sandwich flips, of up to 19 cells | One pass along each line to find moves, and one to flip |
| Flips of single neighbors, and blocks that never lift | One mask for each cell, made from the chosen group and slot |

Where totals follow the moves, a survey also folds a batch's last live games onto one board.

A greedy or careful player narrows the legal cells to its picks, and draws a rank among those. Where it can, it reads the picks off the patterns that lack one stone, and the blocks on the cells that they lack. Under the slow rules below, it tries each move and each reply on copies of the board. So it does for a board's last two cells, unless being stuck is a draw. Greedy and careful batches aren't folded.

game/ has the rules and the plain referee, sliced/ the bit-sliced arithmetic, choice and operations, engine/ the compiler and batches, and survey/ the work across cores and the reports.

Millions of random games a second, from bench/main.stet on a busy, shared Xeon with AVX-512. When it's quiet, it's about half as fast again.

| Game | One core | Four cores |
|-|-:|-:|
| Tic-tac-toe | 450 | 1,800 |
| Connect Four | 60 | 225 |
| Obstruction 8x8 | 85 | 320 |
| Reversi 8x8 | 7.5 | 27 |
| Gomoku 15x15 | 2.9 | 11 |

bench/study.stet is a whole study: 290 million games in 411 surveys, and 1,200 replays. It takes 3 to 5 seconds there, and peaks at 6 MB.

With only AVX2, expect about 40% of those speeds. Flips that fit none of the shapes are about three times slower than Reversi's. Every turn visits the whole board, so a game's time grows with the square of its cells. An opening that gets any games costs most of a batch of 1,024, and its tally takes 8 bytes for each cell of the board. So a report on every opening of 100x100 takes 800 MB.

Games a second on four cores, with both players in one style, from the same program:

| Game | Greedy | Careful | So, with careful players |
|-|-:|-:|-|
| Tic-tac-toe | 270,000,000 | 160,000,000 | |
| Connect Four | 21,000,000 | 9,000,000 | A million games in 0.11 s |
| Gomoku 15x15 | 690,000 | 240,000 | A million in 4 s |
| Obstruction 8x8 | 2,100,000 | 78,000 | 100,000 in 1.3 s |
| Reversi 8x8 | 670,000 | 50,000 | 100,000 in 2 s |

**Just two kinds of rules are slow for greedy and careful players,** because their moves have to be tried:
- Rules with any `flips`, such as Reversi's.
- Rules with any `blocks`, if `when_stuck` isn't `:draw`, such as Obstruction's. The exception is plain gravity on a whole rectangle, whose cells are listed row by row from the bottom, with no starting stone above an empty cell.

All others are quick. So where nothing flips and being stuck is a draw, you can have any blocks, on any shape of board, with passes and supplies. With gravity or a few blocks, a survey takes up to about twice as long as on a plain rectangle, and test/optimized/blocks.stet holds it to five times.

Under the slow rules, a greedy game's time grows with the cube of its cells, and a careful one's with the fourth power. One careful batch of Obstruction takes 7 seconds on 16x16, and nearly 3 minutes on 24x24.

## What's proved

The proofs are about keeping count and choosing moves. **That a report gives the right odds for your rules is only tested.** Three limits apply throughout:
- Nothing proves that a batch follows your rules: which cells are legal, whose stone is placed, what flips, who passes and who wins. For a batch, "legal" below means what the engine takes to be legal, provided that it marks no more cells than the board has.
- A survey of random players may *fold* a batch, which moves its last live games onto one board and drops the finished boards. The choices, supplies and results after that are only tested. `extract` never folds, and nor does a `Batch` of yours.
- Unless it says otherwise, each proof is about the calls that return, and doesn't rule out a panic.

**The referee**
- `Position.play` accepts just the moves that `legal_moves` offers, and a refusal changes nothing.
- It refuses a move after the end, off the board or on a stone. It refuses any other only if the mover has no stones left, or the rules have `must_flip` or a block on that cell.
- A move fills its own cell and no other, and a stone only changes hands to the mover.
- `replay` gives the same position or the same failure as making each move by `play`. It never panics and always ends, on any rules and moves.
- `picks` lists only legal moves, and at least one if there are any. It lists none once the game is over.

That `play` reads blocks, flips, passes and endings as this page describes is only tested, and so is that `picks` finds the winning and safe moves.

**A supply**
- The referee refuses a mover who has no stones left. A move takes exactly one of the mover's, and none of the opponent's. No replayed game uses more than a supply.
- A new batch gives each game the whole of each supply, and reseeding gives no stones back. A supply that could fill the whole board isn't counted.
- A step or `play_everywhere` takes one of the mover's stones in each game that moves, and no others. A game whose mover has none stays as it is, with the same board and length.

That a supply that's too large to run out changes no game is only tested.

**A report**
- The overall wins, losses and draws add up to the games requested, and so do the lengths.
- The overall wins, losses, draws and count of each length are the sums of the openings'.
- The openings' shares differ by at most one game, and each opening's results and lengths both add up to its share.
- `of_length` never panics. It gives the entry in `lengths`, or 0 if there's none.
- A batch's tally counts each finished game under the result and the length that the batch recorded for it.

That the right games are counted is only tested: that a valid plan is accepted, that the openings are the legal moves, and that each game starts with the plan's `after` moves and the opening that it's counted under, and is played in the plan's styles. So is that `extract` returns those same games, with their moves.

**A finished game**
- In any style, a step never changes a finished game's result or length. Until a fold, it doesn't change its stones or choose a cell for it either.
- Looking ahead can't change any game, finished or live. It gets the batch read-only, which Stet's compiler checks.

**A choice**

A game chooses by drawing a *rank*, which is a place in the list of its legal cells.
- Each legal cell has exactly one rank, and each rank below their count has exactly one cell. So fair ranks make a fair choice.
- At each step, a live game that has a legal cell, and a stone for it, draws such a rank. It chooses that cell, and no other.
- A greedy or careful player does the same among its picks. They're all legal, and there's at least one if any cell is legal.
- `play_everywhere` chooses the named cell in each game, and no other. It's refused once any game is over.

That the ranks are equally likely is only tested, and so is that the picks are the right ones for the style.

**A survey's shortcuts**
- A survey reuses a batch by restoring a saved start. The batch then has the saved stones, supplies and counts of legal cells, whatever it played before.
- A fold gives each live game a place of its own, with its stones and its counts of legal cells. What's read back from that place goes to the game that it came from.

**Ending**
- `compile`, `extract` and `Batch.finish` always end, though that may be by one of the panics below. So do a survey's setup and each of its jobs. The parallel loops that hand out those jobs are outside the proof.

## What's checked at run time

Each of these panics if it fails, and no input is known to make one fail.
- `compile` checks that its operations can only place the chosen stone or flip stones. The proofs about stones and choices rest on that check.
- A game has no more moves than its board has cells, and ends within about twice that many steps. The proofs about lengths and ending rest on that.
- A draw succeeds within 1,024 tries. Fair dice would miss that less than once in 2^1000 draws.
- About 155 indexes, sums and sizes are checked, which `stet add` calls unproved guards. Some 20 are the referee's, and are proved never to fail in `replay`. Most of the others say that compiled operations stay inside their registers, or that a board fits in 32-bit positions.

`compile` and `replay` fail on rules that name an unknown cell or are otherwise malformed. `extract` panics on a number outside its plan.

## What's only tested

- The compiled operations follow the rules. The referee checks the engine's legal cells, board and results at each step, on well-known games and on randomly invented rules.
- A style's picks are the referee's, at each step of well-known and invented games. Surveys in each style match the exact odds of small games, with a million games for each opening in test/optimized/odds.stet.
- Picks under blocks of every kind are held to the referee and the plain batch, on invented games.
- Supplies are held to the referee and the plain batch in every style, on well-known and invented games, and to exact odds in test/optimized/odds.stet.
- The number of operations stays in proportion to the rules, however long their flips.
- Extracted games replay legally, to the same board and result, and are the ones that the report counted. test/optimized/large.stet checks that on boards from 19x19 to 129x128.
- A seed plays the same games as a plain batch that compiles nothing (engine/plain.tests). `survey` and `extract` are both held to it, with and without folds. Batches are compared on whole games of up to 512 cells, on the first moves of 16,385, and on diagonals of five and six.
- Greedy and careful players are held to that plain batch too, on boards of up to 42 cells.
- A seed plays the same games as it did before the engine was tuned, by checksums of 441 surveys (survey/recorded.tests). Another 147 record the games of a careful player and a greedy one.
- Draws pass chi-squared tests with every number of digits, and surveys match the exact odds of small games.
- The ranking and edges are right, and a margin holds the true edge about 95% of the time, by the exact odds of surveys of up to 100 games. The overall margin does so for openings of any odds, however the games divide, and in two lopsided games in test/optimized/margins.stet.
- A seed gives the same report on any number of cores, with random or careful players.

To read a file without its proofs, run `stet doc FILE --code`.
With nothing cached, `stet prove` takes about eleven minutes on four cores.
