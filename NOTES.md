# Notes

## Open questions
- The spec doesn't say how many players there are. There are two, and a report's wins and losses are the first player's.
- It doesn't define "most balanced". Here that is the smallest gap between the two players' shares of wins, so an opening that is always drawn is perfectly balanced.
- It speaks of sixty-four games in step. Each word does hold one cell of 64 games, but a batch runs several words side by side, since a processor's vectors make that much faster.
- It doesn't say whether a seed has to play the same games from one version to the next. Here it does. That has a price: a batch's games share their tries at a draw, so a finished game's lane can't be given a new one. If seeds may change, surveys could be faster.
- It doesn't say how large a board may be. A tally's `lengths` has an entry for every length up to the number of cells, so a report's memory grows with the square of the cells. Ending each list at its longest game would save most of that where games are short, but callers could no longer index it by any length.

## Rules that must always hold
1. Any game that was counted can be pulled out, and the plain referee replays it legally to the same board and result.
2. A finished game never changes while its neighbors continue.
3. Random choice favors no legal cell, and never picks any other.
4. Wins, losses and draws add up to the games that I asked for. So do the lengths, and so do the openings.
5. The same rules and seed give me the same report, on any number of cores.
6. No call hangs.

## Other rules
- Every legal opening gets an equal share of the games. The odd ones go to openings that the seed picks, with none favored.
- An opening that got no games shows dashes in the table, and isn't ranked. Equally balanced openings keep the board's order.
- The first player is always the one who starts the game, even where `after` or a pass gives the opening to the second.
- A game's length counts the stones played, including `after`, but not passes or starting stones.
- A pass is never a choice, so lists of moves leave it out. If neither player can move, the stuck one is the one whose turn it is.
- A move's flips are all judged on the board before it, so there are no chain reactions. Flipped stones can complete a pattern, and a pattern wins before anyone is found to be stuck.
- A block lasts only while its condition holds, so a flip can lift it. It stops moves, and not flips.
- Rules are refused if they have no cells, two cells of one name, an unknown cell, an empty pattern, a flip with no run or a repeated cell, or a start that's already won.
- `listing` shows what the compiler makes today, so its text may change between versions. It leaves out what's done once before the first turn.
- Importing the package doesn't make a program prove the package's claims.
- A batch's streams repeat every 2^62.
- A survey of a game that's already over fails with `game_over`.
