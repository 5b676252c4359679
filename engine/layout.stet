// Says which register holds what, for a board of a given size.
import ../game/rules { Player }
import ../sliced/numbers
import ../sliced/program { Register }

// The games in which the mover holds a winning pattern.
pub const has_pattern: Register = program.ones + 1

// Each plane has a register for every cell. The first two hold the players' stones.
pub table Plane {
  first
  second
  legal
  chosen
}

pub fn stones_of(player: Player) -> Plane {
  if player is :first { :first } else { :second }
}

// A plane is padded to whole groups, by registers that stay empty.
pub type Layout { pub readonly plane_size: Size }

pub fn Layout.new(cells: Size) -> Layout {
  Layout { plane_size: cells.round_up(numbers.group_size) }
}

pub fn Layout.start(self, plane: Plane) -> Size { has_pattern + 1 + Int(plane) * @plane_size }

pub fn Layout.end(self, plane: Plane) -> Size { @start(plane) + @plane_size }

pub fn Layout.register(self, plane: Plane, cell: Size) -> Register {
  Register(@start(plane) + cell)
}

// The compiler's working registers come after this many.
pub fn Layout.size(self) -> Size { @end(:chosen) }

pub fn Layout.name(self, register: Register, cells: [Text]) -> Text {
  if register == program.zeros { return "0" }
  if register == program.ones { return "~0" }
  if register == has_pattern { return "has_pattern" }
  for plane in Plane.all {
    if register < @end(plane) { return "{plane.name}[{cells[register - @start(plane)]}]" }
  }

  "t{register - @size()}"
}
