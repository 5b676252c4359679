# Reviews

## 2027-01-08, at e26c21d

**No bug found.**

### What I tried
All of it was through a separate project that imports the package.
- About 50,000 invented games, on grids of up to 24x24 and long strips. They mixed holes, reordered cells, one-sided and wrapping patterns, every kind of flip and block, starting stones, passes, `after` moves and supplies from 0 up. The referee replayed 4.5 million extracted games to the same boards and results, and they added up to their reports.
- In 200,000 positions of those games, the moves that a batch's 1,024 games made were exactly the referee's picks, in each style. On boards of under 40 cells, a supply that was just enough changed no report.
- 600 surveys of five small games, against exact odds from a separate Python program that shares nothing with the referee. They covered five supplies, passes, each `when_stuck` and three pairs of styles. No impossible result or length came up, and the worst of 17,000 counts was 3.8 standard deviations out, which is what chance gives. Smaller runs of them printed the same under valgrind, which has no AVX-512.
- No games, fewer games than openings, the extreme seeds and supplies, and stepping a finished batch. Reversi up to 40x40, five in a row on 300x300, boards of 70,000x1 and 1x5,000, and 250,000 patterns.

### For the owner to decide
None of these gives a wrong report. Times are on four cores.
1. **One block makes careful players thousands of times slower, with no warning.** Five in a row on 15x15, with two careful players and `games: 225`, takes 0.3 s. Add `Block { cell: "a1", neighbor: "b1", holds: :any_stone }`, and I stopped it after about three minutes. Four games took 29 s, and one `extract` 21 s, so the 225 would take 20 minutes or more. README.md names this cost, but only shows it for Obstruction. Should such a survey be quicker?
2. **Asking for fewer games doesn't make a large board quick,** since an opening with one game costs most of a batch, as README.md says. Five in a row takes 12 s for 100 games on 100x100, and 130 s for one game on 300x300. So one game for each opening of 100x100 would take about 20 minutes.
3. **Gravity isn't always on the quick path.** README.md says that picks are read off the patterns "where nothing flips and only gravity closes cells". That also needs a full rectangle, listed row by row. Careful Connect Four takes 0.06 s for 700,000 games, and 0.8 s with a corner missing or its cells sorted by name.
4. **With passes, `Batch.outcome` can be a step late.** In a batch of 4x4 Reversi with seed 1, after the twelfth step, it's `none` for 483 games that the referee says are over. Its comment says so, but README.md and NOTES.md don't. It only matters to someone who steps a batch and stops before `is_over()`.

## 2027-01-08, second review, at 87b443d

**Two bugs, both in surveys that have few games for each opening.** I found no game that was played or counted wrongly.

### Bugs
1. **The `all` line's margin can be far too small, so a fair game looks certainly unfair.**
   - **Input.** The lower 50 cells win at once, and any other opening loses, so the true edge is exactly 0.
     ```stet
     cells = Grid(10, 10).cells()
     patterns = cells.first_items(50).map(cell => Pattern { cells: [cell] })
     rules = Rules { cells, patterns, when_stuck: :loses, supply: Supply { first: 1 } }
     report = sixtyfour.survey(sixtyfour.compile(rules), Plan { games: 50, seed: 9 })
     ```
   - **Right answer.** For about 95% of seeds, `report.overall` has an edge within its margin of 0. README.md calls it a "95% margin of error", and only warns about fewer than 30 games.
   - **What it did.** It gave an edge of 100.00%, with a margin of 11.31%. Seed 0 gave -60.00%, with 24.51%. Of seeds 0 to 999, the margin held the true edge for 278. With 150 games it held for 487, and with 250 for 624.
   - **A game with real play shows it too.** On `Grid(19, 19)`, start with a stone on every even-numbered cell, counting from 0: the first player's below 180, and the second's from there. Add `neighbor_flips(:orthogonal)`, `:most_stones` and five stones each. Two million games give an edge of -8.8%. The margin held that for 686 seeds of 1,000 with 50 games, 758 with 100, and 891 with 250. With two stones each, the edge is -18.9%, and the counts are 406, 515 and 762.
   - **How far it reaches.** I saw it only where one region's openings are much better than another's, and there were a few games for each opening, or fewer. With 400 openings that included 2,200 games, where the margin held for 209 seeds of 300. The first example is fine with 100 games or 1,050, and so was five in a row on 15x15 with 50, 100 and 300.
2. **An opening that got no games has an empty `lengths`.** This one is minor.
   - **Input.** Survey tic-tac-toe with `Plan { games: 5 }`, and read `opening.tally.lengths[9]` for each opening.
   - **Right answer.** 0 for an opening with no games. NOTES.md says that "a tally's `lengths` has an entry for every length up to the number of cells".
   - **What it did.** The lists of a1, b1, c1 and a2 were empty, where the others had 10 entries, and the caller panicked with an index out of range. With `games: 0`, the overall list is empty too. A comment on `Tally` allows this, so it may be NOTES.md that's wrong.

### What else I tried
All of it was through a separate project that imports the package, and none of it went wrong.
- 60,500 invented games on boards that no `Grid` writes: one to four dimensions, some wrapped, with leaping lines, long-range blocks, runs with and without anchors, and supplies. Each batch mixed `step`, `play_everywhere`, refused moves, `reseeded`, `common_moves` and partial tallies, and 7.5 million of their moves were checked by the referee. Each game was also listed, and surveyed if it had an opening, four at a time, and its extracted games added up to its report.
- Supplies of 511 to 513 and of 16,383 and 16,384, where the counters change size.
- Times with one thing changed: Reversi on 19x19 and 20x20, shuffled cells, doubled patterns, and careful players with a supply and passes. Also non-attacking queens on 20x20, arithmetic progressions in 1,000 cells, and the referee's careful `picks` on 19x19. The slowest survey took 6 s.
- Neighboring seeds and streams, including negative ones: 65,536 games of five in a row all began differently.
- Cells with empty, wide or unprintable names, in the table.
- README.md's second example prints the same by `stet run` and by a caller's `stet release`.

### For the owner to decide
- **`Grid.drawn` counts code points.** The emoji ⬜️ is two of them (U+2B1C U+FE0F), so a row of two makes four cells, with no warning. Should a cell be a character that a person sees?
