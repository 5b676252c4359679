import ./classics
import ./referee { Position, replay }
import ./rules { Rules }

expect Grid(2, 2).cells() == ["a1", "b1", "a2", "b2"]
expect Grid(28, 1).cells()[25..] == ["z1", "aa1", "ab1"]
expect Grid(0, 3).cells().is_empty()

expect Grid(3, 3).lines(3, :orthogonal).size == 6
expect Grid(3, 3).lines(3, :hexagonal).size == 7
expect Grid(3, 3).lines(4, :with_diagonals).is_empty()
expect Grid(7, 6).lines(4, :with_diagonals).size == 69

test "nothing reaches across a hole" {
  ring = Grid.drawn([".. ", ". .", "..."])
  expect ring.cells() == ["a1", "b1", "c1", "a2", "c2", "a3", "b3"]
  expect ring.lines(3, :with_diagonals).map(line => line.cells.join(" "))
    == ["a1 b1 c1", "a1 a2 a3"]
  expect ring.gravity().map(block => block.cell) == ["a2", "c2", "a3"]
}

test "each character that a person sees is one column of a drawing" {
  mark = each(
    "\u{2B1C}\u{FE0F}",                     // A white square, shown as an emoji.
    "e\u{301}",                             // A letter with an accent.
    "\u{1F1EF}\u{1F1F5}",                   // A flag.
    "\u{1F469}\u{1F3FD}\u{200D}\u{1F680}",  // An astronaut, joined from three emoji.
    "\u{1112}\u{1161}\u{11AB}",             // A Korean syllable, in its parts.
    " \u{301}",                             // An accent on a space.
    "\u{3000}",                             // A wide space.
    "\t",
  )

  expect Grid.drawn([mark.repeat(2)]).cells() == ["a1", "b1"]
  expect Grid.drawn(["{mark} ."]).cells() == ["a1", "c1"]
  expect Grid.drawn([mark.repeat(3), "{mark} {mark}", mark.repeat(3)]).cells()
    == ["a1", "b1", "c1", "a2", "c2", "a3", "b3", "c3"]
}

test "a hexagonal cell has six neighbors" {
  flips = Grid(3, 3).neighbor_flips(:hexagonal).filter(flip => flip.at == "b2")
  expect flips.flat_map(flip => flip.run).sorted() == ["a1", "a2", "b1", "b3", "c2", "c3"]
}

fn moves_after(game: Rules, moves: [Cell]) -> Text {
  replay(game, moves).legal_moves(game).join(" ")
}

expect moves_after(classics.connect_four(), ["d1"]) == "a1 b1 c1 e1 f1 g1 d2"
expect moves_after(classics.snort(), ["b2"]) == "a1 c1 a3 c3"
expect moves_after(classics.small_reversi(), []) == "b1 a2 d3 c4"

test "Reversi has the published number of games at each depth" {
  reversi = classics.reversi()
  var positions: List<Position> = [replay(reversi, [])]
  for expected in [4, 12, 56, 244] {
    positions = positions.flat_map(position => position.legal_moves(reversi).map(cell => {
      var next = position
      next.play(reversi, cell)
      next
    }))

    expect positions.size == expected
  }
}

expect Grid(3, 3).lines(Int.max_value(), :with_diagonals).is_empty()

test "a grid with no columns is made at once, however many rows it has" {
  expect Grid(0, 1 << 56).cells().is_empty()
}

test "a long strip's neighbors are found within a test's limits" {
  strip = Grid(50_000, 1)
  expect strip.neighbor_blocks(:any_stone, :orthogonal).size == 2 * 49_999
  expect strip.neighbor_flips(:orthogonal).size == 2 * 49_999
}

test "the time to make a grid and find its neighbors goes by its cells" {
  breadth = each(0..=2)
  length = if breadth == 0 { 1 << 56 } else { 30_000 }
  board = if each(true, false) { Grid(breadth, length) } else { Grid(length, breadth) }
  expect board.cells().size == breadth * length

  // Each pair of cells that touch is listed from both sides.
  across = max(0, breadth - 1)
  pairs = breadth * (length - 1) + across * length + 2 * across * (length - 1)
  expect board.neighbor_blocks(:any_stone, :with_diagonals).size == 2 * pairs
  expect board.neighbor_flips(:with_diagonals).size == 2 * pairs
  expect board.lines(2, :with_diagonals).size == pairs
}
