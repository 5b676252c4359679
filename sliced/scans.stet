// Looks for runs of set cells along lines, and loads each cell once however many runs it's in.
import ./chooser { Chooser }
import ./half { Half, load, store }
import ./lines { Bundle, Line, by_size, longest_line }
import ./placing { is_placed, is_placing }
import ./row { both, either, copied, majority, select }

// Each length has its own code, so only the usual ones are scanned for.
pub type RunLength = Int where 3 <= it <= 6

// Where to look for runs. No line may be shorter than a run, or longer than `longest_line`.
pub type Scan =
  | along(List<Bundle>)
  // Across the group that was chosen, as the chooser saw the mover's stones, with the chosen one.
  | across_group
  // Along each slot, adding the chosen cells to the plane on the way.
  | while_placing

// Cuts long lines into pieces, which overlap so that no run is lost.
pub fn Scan.of_lines(whole: [Line], length: RunLength) -> Scan {
  var pieces = List<Line>()
  for line in whole {
    for start in 0..=line.size() - length by longest_line - length + 1 {
      first = line.first + u32(start) * line.step
      steps = u32(min(longest_line, line.size() - start) - 1)
      pieces.push(Line { first, last: first + steps * line.step, step: line.step })
    }
  }

  :along(lines.bundles(pieces))
}

// Returns the lanes that have a run.
pub inline fn Scan.run(self, length: RunLength, choice: Chooser, edit plane: [u64]) -> Half {
  claim if self is :while_placing {
    is_placed(old plane, plane, choice)
  } else {
    plane == old plane
  }

  match length {
    3 => @run_with<3>(choice, edit plane)
    4 => @run_with<4>(choice, edit plane)
    5 => @run_with<5>(choice, edit plane)
    else => @run_with<6>(choice, edit plane)
  }
}

simd fn Scan.run_with<length>(self, choice: Chooser, edit plane: [u64]) -> Half {
  claim if self is :while_placing {
    is_placed(old plane, plane, choice)
  } else {
    plane == old plane
  }

  var found = half.zeros()
  match self {
    :along(bundles) => {
      for bundle in bundles {
        by_size(bundle.size, size => {
          for line in bundle.lines {
            cells = plane[line.first..line.end(size)]
            scan<length>(edit found, size, i => load(cells, i * line.step))
          }
        })
      }
    }
    :across_group => by_size(choice.grouping.slots, size => {
      (own, chosen) =
        (choice.own_in_group[..size * half.words], choice.in_slot[..size * half.words])
      scan<length>(
        edit found,
        size,
        i => either(load(own, i * half.words), load(chosen, i * half.words)),
      )
    })
    :while_placing => by_size(choice.grouping.groups, size => {
      place_and_scan<length>(edit found, size, choice, edit plane)
    })
  }

  copied(found)
}

inline fn place_and_scan<length>(edit found: Half, size: Size, choice: Chooser, edit plane: [u64]) {
  require size == choice.grouping.groups, size <= longest_line
  require size * choice.in_slot.size <= plane.size
  claim is_placed(old plane, plane, choice)

  (groups, in_slot) = (choice.in_group()[..size * half.words], choice.in_slot[..])
  for slot in 0..in_slot.size / half.words {
    spec before = plane
    lanes = load(in_slot, slot * half.words)
    scan<length>(edit found, size, group => {
      invariant is_placing(before, plane, choice, slot, slot + 1, min(group, size))

      at = group * in_slot.size + slot * half.words
      cell = either(load(plane, at), both(lanes, load(groups, group * half.words)))
      store(edit plane, at, cell)
      cell
    })
  }
}

// Asks for each cell once, in order. With a constant size, the cells stay in registers.
inline fn scan<length>(edit found: Half, size: Size, cell: fn(Int) -> Half) {
  var cells = [[u64(0); half.words]; longest_line + 2]
  for i in 0..longest_line {
    if i < size { cells[i] = cell(i) }
  }

  // Three runs that start side by side share all but two of their cells.
  for triple in 0..(longest_line - length) / 3 + 1 {
    i = 3 * triple
    var runs = select(cells[i + length], cells[i + length + 1], cells[i])
    runs = majority(cells[i + 1], cells[i + length], runs)
    var shared = half.ones()
    for j in 2..length { shared = both(shared, cells[i + j]) }
    if i + length <= size { found = either(found, both(shared, runs)) }
  }
}
