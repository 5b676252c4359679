// Lines of cells that are evenly spaced in a plane, as a grid's rows, columns and diagonals are.
import ./half

// All three are counted in words.
pub data Line { first: u32, last: u32, step: u32 } where step > 0 and first <= last

pub fn Line.of_cells(first: Size, last: Size, step: Size) -> Line {
  require first <= last < 1 << 29 and 0 < step < 1 << 29

  Line {
    first: u32(first * half.words),
    last: u32(last * half.words),
    step: u32(step * half.words),
  }
}

pub fn Line.size(self) -> Size { (@last - @first) / @step + 1 }

pub fn Line.cells(self) -> List<u32> { List.filled_by(@size(), i => @first + u32(i) * @step) }

// Returns the end of this many cells. The prover can tell that each of them comes before it.
pub inline fn Line.end(self, size: Size) -> Int { Int(@first) + (size - 1) * @step + half.words }

// Lines of one size, which are worked on by straight code for just that size.
pub data Bundle { size: Size, lines: List<Line> } where 3 <= size <= longest_line

pub const longest_line = 19

pub fn bundles(lines: [Line]) -> List<Bundle> {
  lines.group_by(line => line.size()).map((size, same) => Bundle { size, lines: same })
}

// Passes on a line's size as a constant, so that `work` is compiled separately for each.
pub inline fn by_size(size: Size, work: fn(Size)) {
  match size {
    3 => work(3)
    4 => work(4)
    5 => work(5)
    6 => work(6)
    7 => work(7)
    8 => work(8)
    9 => work(9)
    10 => work(10)
    11 => work(11)
    12 => work(12)
    13 => work(13)
    14 => work(14)
    15 => work(15)
    16 => work(16)
    17 => work(17)
    18 => work(18)
    19 => work(19)
    else => panic("longer and shorter lines are compiled another way")
  }
}
