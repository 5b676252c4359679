fn opening(cell: Cell, first_wins: Int, second_wins: Int, draws: Int) -> Opening {
  Opening { cell, tally: Tally { first_wins, second_wins, draws } }
}

test "the most balanced openings come first, whoever they favor" {
  found = Report {
    overall: Tally {},
    openings: [
      opening("lost", 0, 10, 0),
      opening("unplayed", 0, 0, 0),
      opening("ahead", 60, 40, 0),
      opening("behind", 4, 6, 0),
      opening("drawn", 0, 0, 10),
    ],
  }

  expect found.most_balanced(9).map(start => start.cell) == ["drawn", "ahead", "behind", "lost"]
  expect found.most_balanced(1).map(start => start.cell) == ["drawn"]
  expect found.most_balanced(0).is_empty()
}

test "the margin shrinks with more games, and one game settles nothing" {
  expect Tally { first_wins: 4999, second_wins: 4999 }.margin()?.to_fixed(4) == "0.0196"
  expect Tally { first_wins: 1 }.margin() is some(margin) and margin > 1.0
}

test "the table shows each opening, with dashes where there were no games" {
  played = Tally { first_wins: 500, second_wins: 300, draws: 200, lengths: [0, 0, 750, 250] }
  openings = [Opening { cell: "a1", tally: played }, opening("b1", 0, 0, 0)]
  expect Report { overall: played, openings }.table_text().lines() == [
    "opening  games   first  second   drawn    edge  margin  moves",
    "a1       1,000  50.00%  30.00%  20.00%  20.00%   5.44%   2.25",
    "b1           0       -       -       -       -       -      -",
    "all      1,000  50.00%  30.00%  20.00%  20.00%   5.44%   2.25",
  ]
}
