// Where a program's registers keep the players' stones, and what may happen to them there.
import ./chooser { Chooser }
import ./half { Half, has_at }
import ./program { Register }
import ./row { is_set }

// The program's two constants come before the planes.
pub const constants = 2

// Two planes side by side, with this many cells in each.
pub data StonePlanes { cells: Size }

pub fn StonePlanes.first(self) -> Int { constants * half.words }

pub fn StonePlanes.second(self) -> Int { (constants + @cells) * half.words }

pub fn StonePlanes.end(self) -> Int { (constants + 2 * @cells) * half.words }

// Says whether these registers are one cell's, in either order.
pub fn StonePlanes.are_pair(self, a: Register, b: Register) -> Bool {
  (low, high) = (Int(min(a, b)), Int(max(a, b)))
  low % half.words == 0 and @first() <= low < @second() and high - low == @cells * half.words
}

pub fn StonePlanes.are_planes(self, a: Register, b: Register) -> Bool {
  min(a, b) == @first() and max(a, b) == @second()
}

// Says that the planes have room for any choice, and the registers have room for the planes.
pub spec fn StonePlanes.fit(self, choice: Chooser, registers: [u64]) -> Bool {
  choice.grouping.groups * choice.grouping.slots <= @cells and @end() <= registers.size
}

// Whether each player has a stone on a cell, in one game.
pub spec fn StonePlanes.on(self, registers: [u64], cell: Int, lane: Int) -> (Bool, Bool) {
  (has_at(registers, constants + cell, lane), has_at(registers, constants + @cells + cell, lane))
}

// Says that stones have at most changed hands, and only in these lanes.
pub spec fn StonePlanes.only_flip(self, before: [u64], after: [u64], lanes: Half) -> Bool {
  every lane in 0..half.lanes {
    every cell in 0..@cells {
      is_flip(@on(before, cell, lane), @on(after, cell, lane), is_set(lanes, lane))
    }
  }
}

// The same, except that the chosen cells have stones if they've been placed.
pub spec fn StonePlanes.follow(
  self,
  before: [u64],
  after: [u64],
  lanes: Half,
  choice: Chooser,
  is_placed: Bool,
) -> Bool {
  every lane in 0..half.lanes {
    every cell in 0..@cells {
      now = @on(after, cell, lane)
      if is_placed and choice.chose(cell, lane) {
        now.0 or now.1
      } else {
        is_flip(@on(before, cell, lane), now, is_set(lanes, lane))
      }
    }
  }
}

pub spec fn is_flip(before: (Bool, Bool), after: (Bool, Bool), is_moving: Bool) -> Bool {
  if is_moving { (after.0 or after.1) == (before.0 or before.1) } else { after == before }
}

pub proof fn planes_are_slices(planes: StonePlanes, r: [u64]) {
  require planes.end() <= r.size

  spec firsts = r[planes.first()..planes.second()]
  spec seconds = r[planes.second()..planes.end()]
  claim every lane in 0..half.lanes {
    every cell in 0..planes.cells {
      planes.on(r, cell, lane) == (has_at(firsts, cell, lane), has_at(seconds, cell, lane))
    }
  }
}
