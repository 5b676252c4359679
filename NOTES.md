# Notes

## Open questions
None.

## Rules that must always hold
1. The engine and the plain referee agree. Any game that was counted can be pulled out, and replays legally to the same board and result. Straight after any step or `play_everywhere`, they agree on which of a batch's games are over, and how they ended.
2. A finished game never changes while its neighbors continue, and looking ahead leaves no trace in any game.
3. After the opening, every move of every counted game is one that its player's style picks among, by the referee, and none of those moves is favored.
4. Wins, losses and draws add up to the games that I asked for. So do the lengths, and so do the openings.
5. The same rules and plan give me the same games and report, on any number of cores and from one version to the next.
6. No player ever plays more stones than its supply, and a supply that's too large to run out changes no game.
7. The overall margin holds the true edge about 95% of the time or more, for any rules and any number of games from 30 up.
8. No call hangs.

## Other rules
- Rules are refused if they have no cells, two cells of one name, an unknown cell, an empty pattern, a flip with no run or a repeated cell, or a start that's already won. A negative supply isn't a `RulesError`, since its type rules that out.
- A move's flips are all judged on the board before it, so there are no chain reactions. Flipped stones can complete a pattern, and a pattern wins before anyone is found to be stuck.
- A block lasts only while its condition holds, so a flip can lift it. It stops moves, and not flips.
- A pass is never a choice, so lists of moves leave it out. If neither player can move, the stuck one is the one whose turn it is.
- A game's length counts the stones played, including `after`, but not passes or starting stones.
- The first player is always the one who starts the game, even where `after` or a pass gives the opening to the second. Styles go by that, and a report's wins and losses are that player's.
- A survey of a game that's already over fails with `game_over`.
- When the games don't divide evenly, the odd ones go to openings that the seed picks, with none favored.
- The overall margin is widened by the most that uneven shares could tilt the edge, even past 100%. The overall tally keeps that in `uneven_games`, which `add` adds up, so a tally that's summed from the openings has the counts but not the wider margin.
- The most balanced opening has the edge nearest to zero, even if it's always drawn, and ties keep the board's order. One that got no games isn't ranked, and shows dashes in the table.
- The referee lists a style's moves in the board's order, and none once the game is over.
- A position that's built by hand has full supplies, unless it says how many stones were used.
- `play_everywhere` plays its move whatever the styles, and takes a stone for it. It's refused once any game is over.
- A reseeded batch keeps its styles, and gets no stones back. A batch's streams repeat every 2^62.
- `listing` leaves out what's done once before the first turn, and its text may change between versions.
- Importing the package doesn't make a program prove the package's claims.
