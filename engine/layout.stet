// Says which register holds what, for a board of a given size.
import ../game/rules { Player }
import ../sliced/chooser { Grouping }
import ../sliced/half
import ../sliced/numbers
import ../sliced/program { Register }

// Each plane has a register for every cell. The first two hold the players' stones.
pub table Plane {
  first
  second
  legal
  chosen
}

pub fn stones_of(player: Player) -> Plane {
  if player is :first { :first } else { :second }
}

// The program's two constants come before the planes.
const constants = 2

pub type Layout {
  pub readonly grouping: Grouping,
  // How many digits it takes to count the legal cells.
  pub readonly digits: Size,
  // A plane is padded to whole groups, by cells that are never legal.
  plane_size: u32,
}

pub fn Layout.new(cells: Size) -> Layout {
  slots = cells.isqrt().round_up(8)
  Layout {
    grouping: Grouping { groups: cells.ceil_div(slots), slots },
    digits: numbers.digits_for(cells),
    plane_size: u32(cells.round_up(slots)),
  }
}

pub inline fn Layout.register(self, plane: Plane, cell: Size = 0) -> Register {
  program.register(constants + Int(plane) * @plane_size + cell)
}

pub inline fn Layout.end(self, plane: Plane) -> Register { @register(plane, @plane_size) }

// The compiler's working registers come after this many.
pub fn Layout.size(self) -> Size { constants + Plane.all.size * @plane_size }

pub fn Layout.name(self, register: Register, cells: [Text]) -> Text {
  if register == program.zeros { return "0" }
  if register == program.ones { return "~0" }
  for plane in Plane.all {
    if register < @end(plane) {
      return "{plane.name}[{cells[(register - @register(plane)) / half.words]}]"
    }
  }

  "t{register / half.words - @size()}"
}
