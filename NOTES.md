# Notes

## Open questions
- The spec doesn't say how many players there are. There are two, and a report's wins and losses are the first player's.
- It doesn't define "most balanced". Here that is the smallest gap between the two players' shares of wins, so an opening that is always drawn is perfectly balanced.
- It speaks of sixty-four games in step. Each word does hold one cell of 64 games, but a batch runs several words side by side, since a processor's vectors make that much faster.

## Rules that must always hold
1. Any game that was counted can be pulled out, and the plain referee replays it legally to the same board and result.
2. A finished game never changes while its neighbors continue.
3. Random choice favors no legal cell, and never picks any other.
4. Wins, losses and draws add up to the games that I asked for.
5. The same rules and seed give me the same report, on any number of cores.
