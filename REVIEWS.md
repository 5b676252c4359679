# Reviews

## 2027-01-08, at e26c21d

**No bug found.**

### What I tried
All of it was through a separate project that imports the package.
- About 50,000 invented games, on grids of up to 24x24 and long strips. They mixed holes, reordered cells, one-sided and wrapping patterns, every kind of flip and block, starting stones, passes, `after` moves and supplies from 0 up. The referee replayed 4.5 million extracted games to the same boards and results, and they added up to their reports.
- In 200,000 positions of those games, the moves that a batch's 1,024 games made were exactly the referee's picks, in each style. On boards of under 40 cells, a supply that was just enough changed no report.
- 600 surveys of five small games, against exact odds from a separate Python program that shares nothing with the referee. They covered five supplies, passes, each `when_stuck` and three pairs of styles. No impossible result or length came up, and the worst of 17,000 counts was 3.8 standard deviations out, which is what chance gives. Smaller runs of them printed the same under valgrind, which has no AVX-512.
- No games, fewer games than openings, the extreme seeds and supplies, and stepping a finished batch. Reversi up to 40x40, five in a row on 300x300, boards of 70,000x1 and 1x5,000, and 250,000 patterns.

### For the owner to decide
None of these gives a wrong report. Times are on four cores.
1. **One block makes careful players thousands of times slower, with no warning.** Five in a row on 15x15, with two careful players and `games: 225`, takes 0.3 s. Add `Block { cell: "a1", neighbor: "b1", holds: :any_stone }`, and I stopped it after about three minutes. Four games took 29 s, and one `extract` 21 s, so the 225 would take 20 minutes or more. README.md names this cost, but only shows it for Obstruction. Should such a survey be quicker?
2. **Asking for fewer games doesn't make a large board quick,** since an opening with one game costs most of a batch, as README.md says. Five in a row takes 12 s for 100 games on 100x100, and 130 s for one game on 300x300. So one game for each opening of 100x100 would take about 20 minutes.
3. **Gravity isn't always on the quick path.** README.md says that picks are read off the patterns "where nothing flips and only gravity closes cells". That also needs a full rectangle, listed row by row. Careful Connect Four takes 0.06 s for 700,000 games, and 0.8 s with a corner missing or its cells sorted by name.
4. **With passes, `Batch.outcome` can be a step late.** In a batch of 4x4 Reversi with seed 1, after the twelfth step, it's `none` for 483 games that the referee says are over. Its comment says so, but README.md and NOTES.md don't. It only matters to someone who steps a batch and stops before `is_over()`.
