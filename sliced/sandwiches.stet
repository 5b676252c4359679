// Reversi's rule, a line at a time: a move flips each run of opposing stones that ends at one of
// the mover's.
import ./half { Half, load, store }
import ./lines { by_size, longest_line }
import ./row { both, either, held, without }

// Lines of one size, with their cells listed one line after another and counted in words.
pub type Listed { pub readonly size: Size, pub readonly cells: List<u32>, reach: Size }
  where cells.all(cell => cell + half.words <= reach)

// Each line needs from 3 to `longest_line` cells.
pub fn by_line_size(all: [List<Size>]) -> List<Listed> {
  all.group_by(line => line.size).map((size, same) => {
    cells = same.flatten().map(cell => u32(cell * half.words))
    Listed { size, reach: Int(cells.max() else 0) + half.words, cells }
  })
}

inline fn each_line(all: [Listed], plane_size: Size, work: fn(Size, [u32])) {
  for listed in all {
    if listed.reach > plane_size { panic("a line leaves the plane") }
    by_size(listed.size, size => {
      for line in 0..listed.cells.size / size { work(size, listed.cells.chunk(line, size)) }
    })
  }
}

// Sets the legal plane to the empty cells where a move would flip something.
pub simd fn find(along: [Listed], own: [u64], opposing: [u64], edit legal: [u64]) {
  require opposing.size == own.size, legal.size == own.size

  for cell in 0..legal.size / half.words { store(edit legal, cell * half.words, half.zeros()) }
  each_line(along, own.size, (size, at) => {
    var ours = [[u64(0); half.words]; longest_line], theirs = [[u64(0); half.words]; longest_line]

    // Whether the cells just before each one, and then just after it, are a run with its anchor.
    var before = [[u64(0); half.words]; longest_line], run = half.zeros()
    for i in 0..longest_line {
      if i < size {
        (ours[i], theirs[i]) = (load(own, at[i]), load(opposing, at[i]))
        before[i] = held(run)
        if i > 0 { run = both(theirs[i], either(ours[i - 1], run)) }
      }
    }

    var after = half.zeros()
    for i in reverse 0..longest_line {
      if i < size {
        flips = without(either(before[i], after), ours[i])
        store(edit legal, at[i], either(load(legal, at[i]), without(flips, theirs[i])))
        if i + 1 < size { after = both(theirs[i], either(ours[i + 1], after)) }
      }
    }
  })
}

// Flips what the chosen cells sandwich. No two lines may share more than one cell, or the flips of
// one could change those of the other.
pub simd fn flip(along: [Listed], chosen: [u64], edit own: [u64], edit opposing: [u64]) {
  require own.size == chosen.size, opposing.size == chosen.size

  each_line(along, own.size, (size, at) => {
    var ours = [[u64(0); half.words]; longest_line], theirs = [[u64(0); half.words]; longest_line]

    // Whether each cell is in a run that has an anchor before it, and then after it.
    var follows = [[u64(0); half.words]; longest_line], leads = [[u64(0); half.words]; longest_line]
    ours[0] = load(own, at[0])
    for i in 1..longest_line {
      if i < size { ours[i] = load(own, at[i]) }
      if i < size - 1 {
        theirs[i] = load(opposing, at[i])
        follows[i] = both(theirs[i], either(ours[i - 1], follows[i - 1]))
      }
    }

    var flips_back = [[u64(0); half.words]; longest_line]
    for i in reverse 1..longest_line - 1 {
      if i < size - 1 {
        leads[i] = both(theirs[i], either(ours[i + 1], leads[i + 1]))
        flips_back[i] = both(follows[i], either(load(chosen, at[i + 1]), flips_back[i + 1]))
      }
    }

    var flips_on = half.zeros()
    for i in 1..longest_line - 1 {
      if i < size - 1 {
        flips_on = both(leads[i], either(load(chosen, at[i - 1]), flips_on))
        store(edit own, at[i], either(either(ours[i], flips_on), flips_back[i]))
      }
    }
  })

  for cell in 0..own.size / half.words {
    at = cell * half.words
    store(edit opposing, at, without(load(opposing, at), load(own, at)))
  }
}
