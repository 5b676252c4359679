// Says which register holds what, and how the cells are grouped for choosing among them.
import ../game/numbered { NumberedRules }
import ../game/rules { Player }
import ../sliced/chooser { Grouping }
import ../sliced/half
import ../sliced/numbers { Digits }
import ../sliced/program { Register }
import ../sliced/stones { StonePlanes, constants }
import ../sliced/totals { Upkeep }
import ./links
import ./runs { Goals }

// Each plane has a register for every cell. The first two hold the players' stones. The second
// player shares `legal`, unless both have to be kept from turn to turn.
pub table Plane {
  first
  second
  legal
  second_legal
  chosen
}

pub fn stones_of(player: Player) -> Plane {
  if player is :first { :first } else { :second }
}

pub type Layout {
  pub readonly grouping: Grouping,
  // Unless the legal cells are recounted, they're read off the stones and have no plane.
  pub readonly upkeep: Upkeep,
  // How many digits it takes to count the legal cells.
  pub readonly digits: Digits,
  // A plane is padded to whole groups and a multiple of eight, by cells that are never chosen.
  plane_size: u32,
  // Each plane's first register, and then the end of the last. A plane that isn't needed is empty.
  bounds: [Register; Plane.all.size + 1],
}
  claim @grouping.groups * @grouping.slots <= @plane_size and @plane_size % 8 == 0
  claim every i in 0..=2 { @bounds[i] == (constants + i * @plane_size) * half.words }
  claim every i in 2..Plane.all.size {
    is_plane_size(Int(@bounds[i + 1]) - @bounds[i], @plane_size, i == 2 and @upkeep is :recounted)
  }

spec fn is_plane_size(words: Int, plane_size: Int, is_needed: Bool) -> Bool {
  words == plane_size * half.words or (words == 0 and not is_needed)
}

pub fn Layout.new(rules: NumberedRules, goals: Goals) -> Layout {
  claim rules.cell_count() <= result.grouping.groups * result.grouping.slots
  claim result.upkeep is :raised or rules.cell_count() < 1 << result.digits
  claim if result.upkeep is :raised {
    are_stacks(rules.start, result.grouping.groups, result.grouping.slots)
  }

  cells = rules.cell_count()
  columns = stacked_columns(rules)
  upkeep: Upkeep = if columns is not none {
    :raised
  } else if rules.blocks.is_empty() and not rules.must_flip {
    :removed
  } else {
    :recounted
  }

  // Runs are cheapest to find if each of the board's rows is a group, unless it's a very short one.
  var slots = columns else cells.isqrt().round_up(8)
  if upkeep is :removed and goals.columns(cells) is some(width) and width >= min(4, cells.isqrt()) {
    slots = width
  }

  plane_size = u32(cells.round_up(slots).round_up(8))
  var bounds = [program.register(constants); Plane.all.size + 1]
  for i, plane in Plane.all {
    invariant every j in 0..=min(i, 2) { bounds[j] == (constants + j * plane_size) * half.words }
    invariant every j in 2..i {
      is_plane_size(Int(bounds[j + 1]) - bounds[j], plane_size, j == 2 and upkeep is :recounted)
    }

    is_needed = match plane {
      :first | :second => true
      :legal => upkeep is :recounted
      :second_legal =>
        links.only_closes(rules) and rules.blocks.any(block => block.holds is not :any_stone)
      :chosen => links.captures(rules) is none
    }

    bounds[i + 1] = bounds[i] + program.register(if is_needed { plane_size } else { 0 })
  }

  Layout {
    grouping: Grouping { groups: cells.ceil_div(slots), slots },
    upkeep,
    digits: numbers.digits_for(columns else cells),
    plane_size,
    bounds,
  }
}

// Says that the cells make a rectangle, in which no stone floats.
pub spec fn are_stacks(owners: [Player?], groups: Int, slots: Size) -> Bool {
  owners.size == groups * slots and every cell in slots..owners.size {
    owners[cell] is none or owners[cell - slots] is not none
  }
}

// Returns the number of columns, if the board is a rectangle and its only limit on moves is
// gravity.
fn stacked_columns(rules: NumberedRules) -> Size? {
  claim if result is some(slots) {
    slots > 0 and are_stacks(rules.start, rules.cell_count() / slots, slots)
  }

  first = try rules.blocks.first()
  columns = first.cell - first.neighbor
  if rules.must_flip or columns <= 0 or rules.cell_count() % columns != 0 { return none }

  var is_supported = List.filled_by(rules.cell_count(), cell => cell < columns)
  for block in rules.blocks {
    invariant every cell in columns..is_supported.size {
      not is_supported[cell] or rules.start[cell] is none or rules.start[cell - columns] is not none
    }

    if block.holds is not :no_stone or block.cell - block.neighbor != columns { return none }
    if rules.start[block.cell] is not none and rules.start[block.neighbor] is none { return none }
    is_supported[block.cell] = true
  }

  if is_supported.has(false) { none } else { columns }
}

pub fn Layout.stone_planes(self) -> StonePlanes { StonePlanes { cells: @plane_size } }

pub inline fn Layout.register(self, plane: Plane, cell: Size = 0) -> Register {
  @bounds[Int(plane)] + program.register(cell)
}

pub inline fn Layout.span(self, plane: Plane) -> (Register, Register) {
  (@bounds[Int(plane)], @end(plane))
}

pub inline fn Layout.end(self, plane: Plane) -> Register { @bounds[Int(plane) + 1] }

pub inline fn Layout.legal_for(self, player: Player) -> Plane {
  if player is :second and @end(:second_legal) > @end(:legal) { :second_legal } else { :legal }
}

// After the planes, there's room for a copy of the choice.
pub fn Layout.in_group(self, group: Size) -> Register { @end(:chosen) + program.register(group) }

pub fn Layout.in_slot(self, slot: Size) -> Register { @in_group(@grouping.groups + slot) }

// The compiler's working registers come after this many.
pub fn Layout.size(self) -> Size { @in_slot(@grouping.slots) / half.words }

pub fn Layout.name(self, register: Register, cells: [Text]) -> Text {
  if register == program.zeros { return "0" }
  if register == program.ones { return "~0" }
  for plane in Plane.all {
    if register < @end(plane) {
      return "{plane.name}[{cells[(register - @register(plane)) / half.words]}]"
    }
  }

  if register < @in_slot(0) { return "group{(register - @in_group(0)) / half.words}" }
  if register / half.words < @size() { return "slot{(register - @in_slot(0)) / half.words}" }
  "t{register / half.words - @size()}"
}
