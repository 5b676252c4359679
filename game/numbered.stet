// Rules that have been checked, with each cell's name replaced by its position in the list of
// cells. Looking up a name costs more than anything that's then done with the cell, so it's done
// once.
import ./rules { Cell, Content, Flip, Pattern, Player, Rules, RulesError }

// Where a rule's cells are in the list that all of the rules share.
data Span { start: Size, end: Size }

pub type NumberedPattern { cells: Span, pub readonly only_for: Player? }
pub type NumberedFlip { pub readonly at: Size, run: Span, pub readonly anchor: Size? }
pub data NumberedBlock { cell: Size, neighbor: Size, holds: Content }

pub type NumberedRules {
  pub readonly positions: Map<Cell, Size> = Map(),
  // The owner of each cell before the first move.
  pub readonly start: List<Player?> = [],
  pub readonly patterns: List<NumberedPattern> = [],
  pub readonly flips: List<NumberedFlip> = [],
  pub readonly blocks: List<NumberedBlock> = [],
  pub readonly must_flip: Bool,
  pub readonly counts_stones: Bool,
  listed: List<Size> = [],
}

// Fails with the first mistake in the description, if it has any.
pub fn NumberedRules.new(rules: Rules) -> NumberedRules fails RulesError {
  if rules.cells.is_empty() { fail :no_cells }
  var numbered = NumberedRules {
    must_flip: rules.must_flip,
    counts_stones: rules.when_stuck is :most_stones,
  }

  for position, cell in rules.cells {
    if numbered.positions.get_or_insert(cell, position) != position { fail :duplicate_cell(cell) }
  }

  numbered.start.grow_to(rules.cells.size, none)
  for cell, owner in rules.start { numbered.start[numbered.position(cell)] = owner }
  numbered.blocks = rules.blocks.map(block => NumberedBlock {
    cell: numbered.position(block.cell),
    neighbor: numbered.position(block.neighbor),
    holds: block.holds,
  })

  numbered.add_flips(rules.flips)
  for pattern in rules.patterns { numbered.add_pattern(pattern) }
  numbered
}

pub fn NumberedRules.cell_count(self) -> Size { @start.size }

pub fn NumberedRules.cells(self, pattern: NumberedPattern) -> [Size] {
  @listed[pattern.cells.start..pattern.cells.end]
}

pub fn NumberedRules.run(self, flip: NumberedFlip) -> [Size] {
  @listed[flip.run.start..flip.run.end]
}

internal fn NumberedRules.is_won_by(
  self,
  pattern: NumberedPattern,
  player: Player,
  owners: [Player?],
) -> Bool {
  pattern.only_for != player.other() and @cells(pattern).all(cell => owners[cell] == player)
}

inline fn NumberedRules.position(self, cell: Cell) -> Size fails RulesError {
  @positions.get(cell) else fail :unknown_cell(cell)
}

fn NumberedRules.list(edit self, cells: [Cell]) -> Span fails RulesError {
  start = @listed.size
  for cell in cells { @listed.push(@position(cell)) }
  Span { start, end: @listed.size }
}

fn NumberedRules.add_flips(edit self, flips: [Flip]) fails RulesError {
  var last_named_by = List.filled(@cell_count(), -1)
  for number, flip in flips {
    (at, run) = (@position(flip.at), @list(flip.run))
    anchor = flip.anchor.map(cell => @position(cell))
    last_named_by[at] = number
    for cell in @listed[run.start..run.end] {
      if replace(edit last_named_by[cell], number) == number { fail :malformed_flip(flip) }
    }

    if flip.run.is_empty() or (anchor is some(cell) and last_named_by[cell] == number) {
      fail :malformed_flip(flip)
    }

    @flips.push(NumberedFlip { at, run, anchor })
  }
}

fn NumberedRules.add_pattern(edit self, named: Pattern) fails RulesError {
  pattern = NumberedPattern { cells: @list(named.cells), only_for: named.only_for }
  if named.cells.is_empty() { fail :empty_pattern }
  for player in Player.all {
    if @is_won_by(pattern, player, @start) { fail :won_at_start(player) }
  }

  @patterns.push(pattern)
}
