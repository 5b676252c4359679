// Settles how a game's legal cells are found and how its stones are flipped. The layout and the
// compiled turns both follow the one recipe, so each pass has the registers that it needs.
import ../game/numbered { NumberedRules }
import ../game/rules { Player }
import ../sliced/sandwiches { Listed }
import ../sliced/totals { Upkeep }
import ./links { Link }
import ./runs { sandwich_lines }

pub data Recipe { legality: Legality, flipping: Flipping }

pub type Legality =
  | any_empty_cell
  // The lowest empty cell in each of a whole rectangle's columns, of which there are this many.
  | plain_gravity(Size)
  // A closed cell never opens again, so the legal cells are found once and each move closes some.
  | only_closing(ClosedTo)
  | found_each_turn

// If a stone can close a cell to just one of the players, each needs its own legal cells.
pub type ClosedTo = both_alike | each_apart

pub type Flipping =
  | no_flips
  // Each flip is of one stone, and needs no anchor.
  | captures(List<Link>)
  // Whole lines of flips, as in Reversi.
  | sandwiches(List<Listed>)
  | any_runs

pub fn Recipe.new(rules: NumberedRules) -> Recipe {
  claim result.legality.suits(rules)

  Recipe { legality: legality_of(rules), flipping: flipping_of(rules) }
}

fn legality_of(rules: NumberedRules) -> Legality {
  claim result.suits(rules)

  if rules.blocks.is_empty() and not rules.must_flip { return :any_empty_cell }
  if stacked_columns(rules) is some(columns) { return :plain_gravity(columns) }
  if not links.only_closes(rules) { return :found_each_turn }

  are_alike = rules.blocks.all(block => block.holds is :any_stone)
  :only_closing(if are_alike { :both_alike } else { :each_apart })
}

fn flipping_of(rules: NumberedRules) -> Flipping {
  if rules.flips.is_empty() { return :no_flips }
  if links.captures(rules) is some(captured) { return :captures(captured) }
  if sandwich_lines(rules) is some(lines) { return :sandwiches(sandwiches.by_line_size(lines)) }
  :any_runs
}

// Returns how the chooser keeps its counts of the legal cells.
pub fn Legality.upkeep(self) -> Upkeep {
  match self {
    :any_empty_cell => :removed
    :plain_gravity(_) => :raised
    :only_closing(_) | :found_each_turn => :recounted
  }
}

// Says that gravity is only taken to be plain where the starting stones are stacked.
pub spec fn Legality.suits(self, rules: NumberedRules) -> Bool {
  :plain_gravity(columns) = self else return true
  columns > 0 and are_stacks(rules.start, rules.cell_count() / columns, columns)
}

// Says that the cells make a rectangle, in which no stone floats.
pub spec fn are_stacks(owners: [Player?], groups: Int, slots: Size) -> Bool {
  owners.size == groups * slots and every cell in slots..owners.size {
    owners[cell] is none or owners[cell - slots] is not none
  }
}

// Returns the number of columns, if the board is a rectangle and its only limit on moves is
// gravity.
fn stacked_columns(rules: NumberedRules) -> Size? {
  claim if result is some(slots) {
    slots > 0 and are_stacks(rules.start, rules.cell_count() / slots, slots)
  }

  first = try rules.blocks.first()
  columns = first.cell - first.neighbor
  if rules.must_flip or columns <= 0 or rules.cell_count() % columns != 0 { return none }

  var is_supported = List.filled_by(rules.cell_count(), cell => cell < columns)
  for block in rules.blocks {
    invariant every cell in columns..is_supported.size {
      not is_supported[cell] or rules.start[cell] is none or rules.start[cell - columns] is not none
    }

    if block.holds is not :no_stone or block.cell - block.neighbor != columns { return none }
    if rules.start[block.cell] is not none and rules.start[block.neighbor] is none { return none }
    is_supported[block.cell] = true
  }

  if is_supported.has(false) { none } else { columns }
}
