// Makes up games that no designer would, with every kind of rule mixed together.
import random { Rng }
import ./grid { Adjacency, Grid }
import ./rules {
  Block, Cell, Content, Flip, Pattern, Player, Rules, StoneCount, Stones, Supply, WhenStuck,
}

pub fn any_rules(seed: u64) -> Rules {
  var rng = random.new(seed)
  cells = List.filled_by(rng.between(1, 16), i => "c{i}")
  var game = Rules {
    cells,
    must_flip: rng.chance(0.25),
    passes: rng.chance(0.5),
    when_stuck: one_of(edit rng, WhenStuck.all),
  }

  occupied = rng.sample(cells, rng.below(cells.size / 2 + 2))
  game.start = any_owners(edit rng, occupied)

  for _ in 0..rng.below(cells.size + 1) {
    (cell, neighbor) = (one_of(edit rng, cells), one_of(edit rng, cells))
    game.blocks.push(Block { cell, neighbor, holds: one_of(edit rng, Content.all) })
  }

  for _ in 0..rng.below(8 * (cells.size - 1) + 1) { game.flips.push(any_flip(edit rng, cells)) }

  for _ in 0..rng.below(6) {
    named = rng.sample(cells, rng.between(1, 8))
    add_pattern(edit rng, edit game, named)
  }

  game
}

// Makes up a game on a grid. Many have a flaw, such as a hole or a missing rule, so that they only
// look regular.
pub fn any_grid_rules(seed: u64) -> Rules {
  var rng = random.new(seed)
  (long, short) = (rng.between(2, 11), rng.between(1, 4))
  rules_on_grid(edit rng, long, short)
}

// The same, on a grid that has room for diagonals of five or more.
pub fn any_wide_rules(seed: u64) -> Rules {
  var rng = random.new(seed)
  (long, short) = (rng.between(6, 9), rng.between(5, 7))
  rules_on_grid(edit rng, long, short)
}

// The same, on a grid that's small enough to try every reply to every move.
pub fn any_small_rules(seed: u64) -> Rules {
  var rng = random.new(seed)
  (long, short) = (rng.between(2, 5), rng.between(1, 3))
  rules_on_grid(edit rng, long, short)
}

// Makes up a game whose flips run along a few strands of cells, so that many of them start or end
// alike. Most of a strand starts as one player's, or a long run would never be flipped.
pub fn any_long_flips(seed: u64, cell_count: Size) -> Rules {
  var rng = random.new(seed)
  var game = Rules {
    cells: List.filled_by(cell_count, i => "c{i}"),
    must_flip: rng.chance(0.3),
    passes: true,
    when_stuck: :most_stones,
  }

  for _ in 0..rng.between(1, 3) {
    named = rng.sample(game.cells, rng.between(cell_count / 2, cell_count))
    (ends, strand) = (named[..4], named[4..])
    owner = one_of(edit rng, Player.all)
    for cell in strand {
      if rng.chance(0.9) { game.start[cell] = owner }
    }

    for _ in 0..rng.between(1, 12) {
      game.flips.push(Flip {
        at: one_of(edit rng, ends[..2]),
        run: strand[rng.below(3)..strand.size - rng.below(3)],
        anchor: if rng.chance(0.6) { one_of(edit rng, ends[2..]) } else { none },
      })
    }
  }

  game
}

// Makes up a game with nothing but patterns of any shape, starting stones and perhaps gravity.
pub fn any_patterns(seed: u64) -> Rules {
  var rng = random.new(seed)
  board = Grid(rng.between(1, 4), rng.between(1, 4))
  var game = Rules {
    cells: board.cells(),
    blocks: if rng.chance(0.5) { board.gravity() } else { [] },
    passes: rng.chance(0.5),
    when_stuck: one_of(edit rng, WhenStuck.all),
  }

  occupied = game.cells.first_items(rng.below(4))
  game.start = any_owners(edit rng, occupied)

  for _ in 0..rng.below(10) {
    named = List.filled_by(rng.between(1, 6), _ => one_of(edit rng, game.cells))
    add_pattern(edit rng, edit game, named)
  }

  game
}

// Makes up a game in which nothing flips and being stuck is a draw. Its short patterns make many
// threats at once, and its blocks are of every kind, often with several on one cell or one pair.
pub fn any_blocks(seed: u64) -> Rules {
  var rng = random.new(seed)
  board = any_grid(edit rng, rng.between(2, 5), rng.between(1, 3))
  var game = Rules { cells: board.cells(), passes: rng.chance(0.5) }
  if rng.chance(0.3) { game.blocks += board.gravity() }
  if rng.chance(0.3) {
    game.blocks += board.neighbor_blocks(one_of(edit rng, Content.all), :orthogonal)
  }

  for _ in 0..rng.below(game.cells.size + 1) {
    (cell, neighbor) = (one_of(edit rng, game.cells), one_of(edit rng, game.cells))
    for _ in 0..rng.between(1, 2) {
      game.blocks.push(Block { cell, neighbor, holds: one_of(edit rng, Content.all) })
    }
  }

  occupied = rng.sample(game.cells, rng.below(3))
  game.start = any_owners(edit rng, occupied)

  for _ in 0..rng.below(2 * game.cells.size) {
    named = rng.sample(game.cells, rng.between(2, 4))
    add_pattern(edit rng, edit game, named)
  }

  rng.shuffle(edit game.cells)
  game
}

// Gives a game supplies that often run out. They have a stream of their own, so the same seed can
// make up the game too.
pub fn with_any_supply(game: Rules, seed: u64) -> Rules {
  var rng = random.stream(seed, 1)
  most = (game.cells.size - game.start.size) / 2 + 1
  first = rng.between(0, most)

  // A game ends differently if the second player runs out just before the first, or just after.
  second = if rng.chance(0.5) { max(0, first + rng.between(-2, 1)) } else { rng.between(0, most) }
  supply = Supply { first: or_no_limit(edit rng, first), second: or_no_limit(edit rng, second) }
  Rules { ..game, supply }
}

// Runs a test with a few kinds of game, whose supplies often run out.
pub fn each_supplied_game(seed: u64) -> Rules {
  with_any_supply(each(any_rules(seed), any_small_rules(seed), any_patterns(seed)), seed)
}

// Runs a test with the game as it is, and again with supplies.
pub fn with_and_without_supply(game: Rules, seed: u64) -> Rules {
  each(game, with_any_supply(game, seed))
}

fn or_no_limit(edit rng: Rng, stones: StoneCount) -> StoneCount? {
  if rng.chance(0.2) { none } else { stones }
}

fn rules_on_grid(edit rng: Rng, long: Size, short: Size) -> Rules {
  board = any_grid(edit rng, long, short)
  adjacency = one_of(edit rng, Adjacency.all)
  var game = Rules {
    cells: board.cells(),
    passes: rng.chance(0.5),
    when_stuck: one_of(edit rng, WhenStuck.all),
  }

  for _ in 0..rng.below(3) { game.patterns += board.lines(rng.between(2, 7), adjacency) }
  if rng.chance(0.3) { game.blocks += board.gravity() }
  while rng.chance(0.3) {
    game.blocks += board.neighbor_blocks(one_of(edit rng, Content.all), adjacency)
  }

  if rng.chance(0.2) { game.flips += board.neighbor_flips(adjacency) }
  if rng.chance(0.3) { game.flips += board.sandwich_flips(adjacency) }
  game.must_flip = not game.flips.is_empty() and rng.chance(0.4)
  if game.must_flip or rng.chance(0.3) {
    occupied = rng.sample(game.cells, rng.below(game.cells.size / 2 + 2))
    game.start = any_owners(edit rng, occupied)
  }

  if rng.chance(0.4) { add_flaws(edit rng, edit game) }
  game.patterns.retain(pattern => pattern.cells.any(cell => not game.start.has(cell)))
  game
}

fn any_grid(edit rng: Rng, long: Size, short: Size) -> Grid {
  (columns, rows) = if rng.chance(0.5) { (long, short) } else { (short, long) }
  var drawing = List.filled(rows, ".".repeat(columns))
  if rng.chance(0.2) { drawing[rng.below(rows)].insert(rng.below(columns), " ") }
  Grid.drawn(drawing.map(line => line[..]))
}

fn add_flaws(edit rng: Rng, edit game: Rules) {
  disturb(edit rng, edit game.patterns)
  disturb(edit rng, edit game.flips)
  disturb(edit rng, edit game.blocks)
  if rng.chance(0.2) { rng.shuffle(edit game.cells) }
  if rng.chance(0.2) { game.cells.reverse() }
  if not game.patterns.is_empty() and rng.chance(0.3) {
    game.patterns[rng.below(game.patterns.size)].only_for = one_of(edit rng, Player.all)
  }
}

// May lose a rule, repeat one or change their order.
fn disturb<T: Copy>(edit rng: Rng, edit items: List<T>) {
  if items.size < 2 { return }
  if rng.chance(0.5) { _ = items.remove(rng.below(items.size)) }
  if rng.chance(0.5) { items.push(one_of(edit rng, items)) }
  if rng.chance(0.3) { rng.shuffle(edit items) }
}

fn any_owners(edit rng: Rng, cells: [Cell]) -> Stones {
  Map.of(cells, cell => (cell, one_of(edit rng, Player.all)))
}

// The pattern may be for just one player. It's left out if the starting stones could have made it.
fn add_pattern(edit rng: Rng, edit game: Rules, cells: [Cell]) {
  only_for: Player? = if rng.chance(0.3) { one_of(edit rng, Player.all) } else { none }
  if cells.any(cell => not game.start.has(cell)) { game.patterns.push(Pattern { cells, only_for }) }
}

fn any_flip(edit rng: Rng, cells: [Cell]) -> Flip {
  var named = rng.sample(cells, rng.between(2, 5))
  anchor = if named.size > 2 and rng.chance(0.6) { named.pop() } else { none }
  Flip { at: named[0], run: named[1..], anchor }
}

fn one_of<T: Copy>(edit rng: Rng, items: [T]) -> T { items[rng.below(items.size)] }

test "invented rules are valid" (seed: u64) {
  any_rules(seed).validate()
  any_grid_rules(seed).validate()
  any_wide_rules(seed).validate()
  any_long_flips(seed, 18).validate()
  any_patterns(seed).validate()
  any_small_rules(seed).validate()
  any_blocks(seed).validate()
}
