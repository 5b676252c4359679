// Makes up games that no designer would, with every kind of rule mixed together.
import random { Rng }
import ./rules { Block, Cell, Content, Flip, Pattern, Player, Rules, WhenStuck }

pub fn any_rules(seed: u64) -> Rules {
  var rng = random.new(seed)
  cells = List.filled_by(rng.between(1, 16), i => "c{i}")
  var game = Rules {
    cells,
    must_flip: rng.chance(0.25),
    passes: rng.chance(0.5),
    when_stuck: one_of(edit rng, WhenStuck.all),
  }

  for cell in rng.sample(cells, rng.below(cells.size / 2 + 2)) {
    game.start[cell] = one_of(edit rng, Player.all)
  }

  for _ in 0..rng.below(cells.size + 1) {
    (cell, neighbor) = (one_of(edit rng, cells), one_of(edit rng, cells))
    game.blocks.push(Block { cell, neighbor, holds: one_of(edit rng, Content.all) })
  }

  for _ in 0..rng.below(8 * (cells.size - 1) + 1) { game.flips.push(any_flip(edit rng, cells)) }

  for _ in 0..rng.below(6) {
    pattern = Pattern {
      cells: rng.sample(cells, rng.between(1, 8)),
      only_for: if rng.chance(0.3) { one_of(edit rng, Player.all) } else { none },
    }

    if pattern.cells.any(cell => not game.start.has(cell)) { game.patterns.push(pattern) }
  }

  game
}

fn any_flip(edit rng: Rng, cells: [Cell]) -> Flip {
  var named = rng.sample(cells, rng.between(2, 5))
  anchor = if named.size > 2 and rng.chance(0.6) { named.pop() } else { none }
  Flip { at: named[0], run: named[1..], anchor }
}

fn one_of<T: Copy>(edit rng: Rng, items: [T]) -> T { items[rng.below(items.size)] }

test "invented rules are valid" (seed: u64) { any_rules(seed).validate() }
