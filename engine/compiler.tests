import random
import ../game/classics
import ../game/grid { Grid }
import ../game/invented
import ../game/rules { Block, Flip, Pattern }
import ../sliced/half
import ../sliced/program { Ops }
import ./board { Board }

expect compile(Rules { cells: [] }) fails :no_cells

test "a small game compiles to these operations" {
  game = compile(Rules {
    cells: ["a", "b"],
    patterns: [Pattern { cells: ["a", "b"] }],
    flips: [Flip { at: "b", run: ["a"] }],
    blocks: [Block { cell: "b", neighbor: "a", holds: :own_stone }],
  })

  expect game.listing(:second) == """
    legal[a] = ~0 & ~(second[a] | first[a])
    legal[b] = ~0 & ~(second[b] | first[b])
    legal[b] = legal[b] & ~(second[a] | 0)
    choose
    group0.. = the choice's groups and slots
    flip first[a].. where group0 & [slot1 0 0 0 0 0 0 0]
    second[a].. |= choice
    sum |= second[a] & second[b]
    """
}

test "Reversi's operations grow with its cells, and not with its flips" {
  side = each(6, 10)
  board = Grid(side, side)

  // With one flip left out, the rest are compiled to ordinary operations.
  flips = copy board.sandwich_flips(:with_diagonals)[each(0, 1)..]
  game = compile(Rules { ..classics.small_reversi(), cells: board.cells(), flips })
  expect game.listing(:first).lines().size < 38 * side * side
}

test "a long flip takes a few operations for each of its cells" {
  cells = List.filled_by(400, i => "c{i}")
  game = compile(Rules { cells, flips: [Flip { at: cells[0], run: cells[1..] }] })
  expect game.listing(:first).lines().size < 8 * cells.size
}

test "Reversi along a line that's too long to scan compiles within a test's limits" {
  board = Grid(220, 1)
  flips = board.sandwich_flips(:orthogonal)
  game = compile(Rules { cells: board.cells(), flips, must_flip: true })
  expect game.listing(:first).lines().size < 12 * 220
}

test "no game takes more than a few operations for each cell that its rules name" (seed: u64) {
  game_rules = each(
    invented.any_rules(seed),
    invented.any_grid_rules(seed),
    invented.any_long_flips(seed, 150),
  )

  named = game_rules.cells.size
    + game_rules.patterns.sum(pattern => pattern.cells.size)
    + game_rules.flips.sum(flip => flip.run.size + 2)
    + 2 * game_rules.blocks.size
  expect compile(game_rules).listing(each(Player.all)).lines().size <= 4 * named + 4
}

test "a turn in which nothing is chosen changes no stone, on any board" (seed: u64) {
  game = compile(invented.any_rules(seed))
  turn = game.turn(each(Player.all))
  (start, end) = (game.layout.register(:first), game.layout.end(:second))
  var rng = random.new(1), registers = program.new_registers(turn.register_count)
  for edit stones in registers[start..end] { stones = rng.next() }
  before = copy registers[start..end]
  (passes, unchosen) = (turn.find_legal + turn.make_move, Board.blank(game).chooser)
  _ = program.run(
    passes,
    unchosen,
    half.ones(),
    edit registers,
    proof_only(game.layout.stone_planes()),
  )
  expect registers[start..end] == before
  expect half.load(registers, zeros) == half.zeros() and half.load(registers, ones) == half.ones()
}

test "any game's operations can be listed" (seed: u64) {
  game = compile(each(invented.any_rules(seed), invented.any_grid_rules(seed)))
  expect game.listing(each(Player.all)).lines().has("choose")
}

test "a turn isn't safe if it could overwrite a stone, or never places one" {
  game = compile(classics.tic_tac_toe())
  turn = game.turn(:first)
  (own, opposing) = (game.layout.register(:first), game.layout.register(:second))
  harmful: Pass = each(
    Pass.mark(opposing),
    :unpack(own),
    :place(own + half.words),
    :ops(Ops([:and2(opposing, ones, ones)])),
    :ops(Ops([:transfer(own, opposing + half.words, ones)])),
  )

  expect turn.respects_stones(game.layout)
  expect not Turn { ..turn, make_move: turn.make_move + [harmful] }.respects_stones(game.layout)
  expect not Turn { ..turn, find_legal: [:place(own)] }.respects_stones(game.layout)
  expect not Turn { ..turn, make_move: [] }.respects_stones(game.layout)
}
