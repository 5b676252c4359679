// Says which register holds what, and how the cells are grouped for choosing among them.
import ../game/numbered { NumberedRules }
import ../game/rules { Player }
import ../sliced/chooser { Grouping }
import ../sliced/half
import ../sliced/numbers { Digits }
import ../sliced/program { Register }
import ../sliced/stones { StonePlanes, constants }
import ../sliced/totals { Upkeep }
import ./recipe { Recipe, are_stacks }
import ./runs { Goals }

// Each plane has a register for every cell. The first two hold the players' stones. The second
// player shares `legal`, unless both have to be kept from turn to turn.
pub table Plane {
  first
  second
  legal
  second_legal
  chosen
}

pub fn stones_of(player: Player) -> Plane {
  if player is :first { :first } else { :second }
}

pub type Layout {
  pub readonly grouping: Grouping,
  // Unless the legal cells are recounted, they're read off the stones and have no plane.
  pub readonly upkeep: Upkeep,
  // How many digits it takes to count the legal cells.
  pub readonly digits: Digits,
  // A plane is padded to whole groups and a multiple of eight, by cells that are never chosen.
  plane_size: u32,
  // Each plane's first register, and then the end of the last. A plane that isn't needed is empty.
  bounds: [Register; Plane.all.size + 1],
}
  claim @grouping.groups * @grouping.slots <= @plane_size and @plane_size % 8 == 0
  claim every i in 0..=2 { @bounds[i] == (constants + i * @plane_size) * half.words }
  claim every i in 2..Plane.all.size {
    is_plane_size(Int(@bounds[i + 1]) - @bounds[i], @plane_size, i == 2 and @upkeep is :recounted)
  }

spec fn is_plane_size(words: Int, plane_size: Int, is_needed: Bool) -> Bool {
  words == plane_size * half.words or (words == 0 and not is_needed)
}

internal fn Layout.new(rules: NumberedRules, recipe: Recipe, goals: Goals) -> Layout {
  proved require recipe.legality.suits(rules)
  claim result.upkeep == recipe.legality.upkeep()
  claim rules.cell_count() <= result.grouping.groups * result.grouping.slots
  claim result.upkeep is :raised or rules.cell_count() < 1 << result.digits
  claim if result.upkeep is :raised {
    are_stacks(rules.start, result.grouping.groups, result.grouping.slots)
  }

  (cells, upkeep) = (rules.cell_count(), recipe.legality.upkeep())
  columns: Size? = if recipe.legality is :plain_gravity(count) { count } else { none }

  // Runs are cheapest to find if each of the board's rows is a group, unless it's a very short one.
  var slots = columns else cells.isqrt().round_up(8)
  if upkeep is :removed and goals.columns(cells) is some(width) and width >= min(4, cells.isqrt()) {
    slots = width
  }

  plane_size = u32(cells.round_up(slots).round_up(8))
  var bounds = [program.register(constants); Plane.all.size + 1]
  for i, plane in Plane.all {
    invariant every j in 0..=min(i, 2) { bounds[j] == (constants + j * plane_size) * half.words }
    invariant every j in 2..i {
      is_plane_size(Int(bounds[j + 1]) - bounds[j], plane_size, j == 2 and upkeep is :recounted)
    }

    is_needed = match plane {
      :first | :second => true
      :legal => upkeep is :recounted
      :second_legal => recipe.legality is :only_closing(:each_apart)
      :chosen => recipe.flipping is :sandwiches(_) | :any_runs
    }

    bounds[i + 1] = bounds[i] + program.register(if is_needed { plane_size } else { 0 })
  }

  Layout {
    grouping: Grouping { groups: cells.ceil_div(slots), slots },
    upkeep,
    digits: numbers.digits_for(columns else cells),
    plane_size,
    bounds,
  }
}

pub fn Layout.stone_planes(self) -> StonePlanes { StonePlanes { cells: @plane_size } }

pub inline fn Layout.register(self, plane: Plane, cell: Size = 0) -> Register {
  @bounds[Int(plane)] + program.register(cell)
}

pub inline fn Layout.span(self, plane: Plane) -> (Register, Register) {
  (@bounds[Int(plane)], @end(plane))
}

pub inline fn Layout.end(self, plane: Plane) -> Register { @bounds[Int(plane) + 1] }

pub inline fn Layout.legal_for(self, player: Player) -> Plane {
  if player is :second and @end(:second_legal) > @end(:legal) { :second_legal } else { :legal }
}

// After the planes, there's room for a copy of the choice.
pub fn Layout.in_group(self, group: Size) -> Register { @end(:chosen) + program.register(group) }

pub fn Layout.in_slot(self, slot: Size) -> Register { @in_group(@grouping.groups + slot) }

// The compiler's working registers come after this many.
pub fn Layout.size(self) -> Size { @in_slot(@grouping.slots) / half.words }

pub fn Layout.name(self, register: Register, cells: [Text]) -> Text {
  if register == program.zeros { return "0" }
  if register == program.ones { return "~0" }
  for plane in Plane.all {
    if register < @end(plane) {
      return "{plane.name}[{cells[(register - @register(plane)) / half.words]}]"
    }
  }

  if register < @in_slot(0) { return "group{(register - @in_group(0)) / half.words}" }
  if register / half.words < @size() { return "slot{(register - @in_slot(0)) / half.words}" }
  "t{register / half.words - @size()}"
}
