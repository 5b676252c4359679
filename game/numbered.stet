// Rules that have been checked, with each cell's name replaced by its position in the list of
// cells. Looking up a name costs more than anything that's then done with the cell, so it's done
// once.
import ./rules { Block, Cell, Content, Flip, Pattern, Player, Rules, RulesError, Stones }

// Where a rule's cells are in the list that all of the rules share.
data Span { start: Size, end: Size }

pub type NumberedPattern { cells: Span, pub readonly only_for: Player? }
pub type NumberedFlip { pub readonly at: Size, run: Span, pub readonly anchor: Size? }
pub data NumberedBlock { cell: Size, neighbor: Size, holds: Content }

pub type NumberedRules {
  pub readonly positions: Map<Cell, Size>,
  // The owner of each cell before the first move.
  pub readonly start: List<Player?> = [],
  pub readonly patterns: List<NumberedPattern> = [],
  pub readonly flips: List<NumberedFlip> = [],
  pub readonly blocks: List<NumberedBlock> = [],
  pub readonly must_flip: Bool,
  pub readonly counts_stones: Bool,
  listed: List<Size> = [],
}

// Says that these are the designer's rules, in the same order.
pub spec fn NumberedRules.stands_for(self, rules: Rules) -> Bool {
  is_index_of(@positions, rules.cells)
    and are_owners(@start, rules.start, rules.cells)
    and are_blocks(@blocks, rules.blocks, rules.cells)
    and are_flips(@flips, @listed, rules.flips, rules.cells)
    and are_patterns(@patterns, @listed, rules.patterns, rules.cells)
}

spec fn is_named(cell: Size, name: Cell, names: [Cell]) -> Bool {
  cell < names.size and names[cell] == name
}

spec fn is_index_of(positions: Map<Cell, Size>, names: [Cell]) -> Bool {
  (every cell, name in names { positions.get(name) == cell })
    and every name, cell in positions { is_named(cell, name, names) }
}

pub spec fn are_owners(owners: [Player?], stones: Stones, names: [Cell]) -> Bool {
  owners.size == names.size and every cell, name in names { owners[cell] == stones.get(name) }
}

spec fn Span.lists(self, listed: [Size], cells: [Cell], names: [Cell]) -> Bool {
  @start + cells.size == @end
    and @end <= listed.size
    and every i, name in cells { is_named(listed[@start + i], name, names) }
}

spec fn are_blocks(blocks: [NumberedBlock], named: [Block], names: [Cell]) -> Bool {
  blocks.size == named.size and every i, block in blocks {
    is_named(block.cell, named[i].cell, names)
      and is_named(block.neighbor, named[i].neighbor, names)
      and block.holds == named[i].holds
  }
}

spec fn are_flips(flips: [NumberedFlip], listed: [Size], named: [Flip], names: [Cell]) -> Bool {
  flips.size == named.size and every i, flip in flips {
    is_named(flip.at, named[i].at, names)
      and flip.run.lists(listed, named[i].run, names)
      and match flip.anchor {
        some(cell) => cell < names.size and named[i].anchor == names[cell]
        none => named[i].anchor is none
      }
  }
}

spec fn are_patterns(
  patterns: [NumberedPattern],
  listed: [Size],
  named: [Pattern],
  names: [Cell],
) -> Bool {
  patterns.size == named.size and every i, pattern in patterns {
    pattern.only_for == named[i].only_for and pattern.cells.lists(listed, named[i].cells, names)
  }
}

// Fails with the first mistake in the description, if it has any.
pub fn NumberedRules.new(rules: Rules) -> NumberedRules fails RulesError {
  claim if succeeds { result.stands_for(rules) }

  if rules.cells.is_empty() { fail :no_cells }
  var numbered = NumberedRules {
    positions: index_of(rules.cells),
    must_flip: rules.must_flip,
    counts_stones: rules.when_stuck is :most_stones,
  }

  numbered.start = numbered.owners(rules)
  numbered.add_blocks(rules)
  numbered.add_flips(rules)
  numbered.add_patterns(rules)
  numbered
}

fn index_of(names: [Cell]) -> Map<Cell, Size> fails RulesError {
  claim if succeeds { is_index_of(result, names) }

  var positions = Map<Cell, Size>()
  for cell, name in names {
    if positions.get_or_insert(name, cell) != cell { fail :duplicate_cell(name) }
  }

  positions
}

pub fn NumberedRules.cell_count(self) -> Size { @start.size }

pub spec fn NumberedRules.has_flip(self, flip: NumberedFlip) -> Bool {
  flip.run.start <= flip.run.end <= @listed.size
}

pub fn NumberedRules.cells(self, pattern: NumberedPattern) -> [Size] {
  @listed[pattern.cells.start..pattern.cells.end]
}

pub fn NumberedRules.run(self, flip: NumberedFlip) -> [Size] {
  @listed[flip.run.start..flip.run.end]
}

// Rules may name a cell more than once. This lists each just once, in order.
pub fn distinct(take cells: List<Size>) -> List<Size> {
  cells.sort()
  cells.dedup()
  cells
}

internal fn NumberedRules.is_won_by(
  self,
  pattern: NumberedPattern,
  player: Player,
  owners: [Player?],
) -> Bool {
  pattern.only_for != player.other() and @cells(pattern).all(cell => owners[cell] == player)
}

inline fn NumberedRules.position(self, cell: Cell) -> Size fails RulesError {
  @positions.get(cell) else fail :unknown_cell(cell)
}

fn NumberedRules.owners(self, rules: Rules) -> List<Player?> fails RulesError {
  proved require is_index_of(@positions, rules.cells)
  claim if succeeds { are_owners(result, rules.start, rules.cells) }

  for cell, _ in rules.start { _ = @position(cell) }
  rules.cells.map(cell => copy rules.start.get(cell))
}

fn NumberedRules.list(edit self, cells: [Cell], rules: ProofOnly<Rules>) -> Span fails RulesError {
  proved require is_index_of(@positions, rules.cells)
  claim if succeeds { result.lists(@listed, cells, rules.cells) }
  claim @listed.size >= (old @listed).size and every i, cell in old @listed { @listed[i] == cell }

  start = @listed.size
  for cell in cells { @listed.push(@position(cell)) }

  Span { start, end: @listed.size }
}

fn NumberedRules.add_blocks(edit self, rules: Rules) fails RulesError {
  proved require is_index_of(@positions, rules.cells), @blocks.is_empty()
  claim if succeeds { are_blocks(@blocks, rules.blocks, rules.cells) }

  for block in rules.blocks {
    (cell, neighbor) = (@position(block.cell), @position(block.neighbor))
    @blocks.push(NumberedBlock { cell, neighbor, holds: block.holds })
  }
}

fn NumberedRules.add_flips(edit self, rules: Rules) fails RulesError {
  proved require is_index_of(@positions, rules.cells), @flips.is_empty()
  claim if succeeds { are_flips(@flips, @listed, rules.flips, rules.cells) }

  var last_named_by = List.filled(rules.cells.size, -1)
  for number, flip in rules.flips {
    (at, run) = (@position(flip.at), @list(flip.run, proof_only(rules)))
    anchor = flip.anchor.map(cell => @position(cell))
    last_named_by[at] = number
    for cell in @listed[run.start..run.end] {
      if replace(edit last_named_by[cell], number) == number { fail :malformed_flip(flip) }
    }

    if flip.run.is_empty() or (anchor is some(cell) and last_named_by[cell] == number) {
      fail :malformed_flip(flip)
    }

    @flips.push(NumberedFlip { at, run, anchor })
  }
}

fn NumberedRules.add_patterns(edit self, rules: Rules) fails RulesError {
  proved require is_index_of(@positions, rules.cells),
    @patterns.is_empty(),
    @start.size == rules.cells.size
  proved require are_flips(@flips, @listed, rules.flips, rules.cells)
  claim if succeeds {
    are_patterns(@patterns, @listed, rules.patterns, rules.cells)
  }

  claim if succeeds { are_flips(@flips, @listed, rules.flips, rules.cells) }

  for named in rules.patterns {
    cells = @list(named.cells, proof_only(rules))
    pattern = NumberedPattern { cells, only_for: named.only_for }
    if named.cells.is_empty() { fail :empty_pattern }
    for player in Player.all {
      if @is_won_by(pattern, player, @start) { fail :won_at_start(player) }
    }

    @patterns.push(pattern)
  }
}
