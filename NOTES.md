# Notes

## Open questions
None.

## Rules that must always hold
1. Any game that was counted can be pulled out, and the plain referee replays it legally to the same board and result.
2. A finished game never changes while its neighbors continue.
3. After the opening, every move of every counted game is one that its player's style picks among, by the plain referee, and none of those moves is favored. For a random player, those are all of the legal moves.
4. Wins, losses and draws add up to the games that I asked for. So do the lengths, and so do the openings.
5. The same rules, styles and seed give me the same report, on any number of cores.
6. No call hangs.
7. Looking ahead leaves no trace in any game, finished or live.
8. A seed plays the same games from one version to the next.
9. No player ever plays more stones than its supply.
10. A supply that's too large to run out changes nothing: each seed plays the same games as without it.
11. The overall margin holds the true edge, which is the mean of the openings' true edges, about 95% of the time or more, for any rules and any number of games from 30 up.
12. A batch and the referee always agree on which games are over, and how they ended, straight after any step or `play_everywhere`.

## Other rules
- There are two players, and a report's wins and losses are the first player's.
- The most balanced opening has the smallest gap between the two players' shares of wins, so one that is always drawn is perfectly balanced.
- Each word holds one cell of 64 games, and a batch runs several words side by side.
- A tally's `of_length(n)` answers for any n, with 0 where no game had that length.
- A tally's `lengths` has an entry for every length up to the number of cells. But it's empty for an opening with no games, to save memory, and for the overall tally of a survey of none.
- A player's style is random unless it's named. A greedy player picks among the winning moves, or else all legal moves. A careful one picks among the winning moves, or else the safe ones, or else all legal moves.
- A move is winning if the game is over straight after it and the mover has won, in any way.
- A move is safe unless, straight after it, the opponent has won, or is next to move and has a winning move. So a move that draws is safe, and so is one that makes the opponent pass.
- Where nothing flips and being stuck is a draw, greedy and careful surveys stay quick under any blocks. With gravity or a few blocks, they take at most five times as long as on a plain rectangle.
- A style belongs to its player, whatever passes or fixed moves came before, and a reseeded batch keeps its styles.
- A plan's fixed moves and openings, and a batch's `play_everywhere`, are played whatever the styles.
- The referee lists a style's moves in the board's order, and none once the game is over.
- Every legal opening gets an equal share of the games, even one that the style would never pick. The odd ones go to openings that the seed picks, with none favored.
- The overall margin is widened by the most that uneven shares could tilt the edge, even if that takes it past 100%. The overall tally keeps that in `uneven_games`, which `add` adds up, so a tally that a caller sums from the openings has the counts but not the wider margin.
- An opening that got no games shows dashes in the table, and isn't ranked. Equally balanced openings keep the board's order.
- The first player is always the one who starts the game, even where `after` or a pass gives the opening to the second.
- A game's length counts the stones played, including `after`, but not passes or starting stones.
- A pass is never a choice, so lists of moves leave it out. If neither player can move, the stuck one is the one whose turn it is.
- A supply is a whole number from 0 up, and a player whose supply is left out has no limit. Its type rules out a negative one, so that isn't a `RulesError`.
- Each move takes one stone from the mover's supply, including a plan's fixed moves and openings, and `play_everywhere`. Starting stones, flips and passes take none, and give none back.
- A player with no stones left has no legal move, and so passes or is stuck like any other. A pattern that's made with the last stone still wins.
- Greedy and careful players see the supplies, so a move can be winning or unsafe because someone then runs out.
- A position that's built by hand has full supplies, unless it says how many stones were used.
- A move's flips are all judged on the board before it, so there are no chain reactions. Flipped stones can complete a pattern, and a pattern wins before anyone is found to be stuck.
- A block lasts only while its condition holds, so a flip can lift it. It stops moves, and not flips.
- Rules are refused if they have no cells, two cells of one name, an unknown cell, an empty pattern, a flip with no run or a repeated cell, or a start that's already won.
- `listing` shows what the compiler makes today, so its text may change between versions. It leaves out what's done once before the first turn.
- Importing the package doesn't make a program prove the package's claims.
- A batch's streams repeat every 2^62.
- A survey of a game that's already over fails with `game_over`.
