// Reversi's rule, a line at a time: a move flips each run of opposing stones that ends at one of
// the mover's.
import ./half { Half, has_at, load, store }
import ./lines { by_size, longest_line }
import ./row { both, either, copied, is_set, without }
import ./stones { is_flip }

// Lines of one size, with their cells listed one line after another and counted in words.
pub type Listed { pub readonly size: Size, pub readonly cells: List<u32>, reach: Size }
  where size > 0 and cells.all(cell => cell + half.words <= reach)
  claim every cell in @cells { cell % half.words == 0 }

// Each line needs from 3 to `longest_line` cells.
pub fn by_line_size(all: [List<Size>]) -> List<Listed> {
  all.group_by(line => line.size).map((size, same) => {
    cells = same.flatten().map(cell => u32(cell * half.words))
    Listed { size, reach: Int(cells.max() else 0) + half.words, cells }
  })
}

inline fn each_line(all: [Listed], plane_size: Size, work: fn(Size, [u32])) {
  for listed in all {
    if listed.reach > plane_size { panic("a line leaves the plane") }
    by_size(listed.size, size => {
      for line in 0..listed.cells.size / size { work(size, listed.cells.chunk(line, size)) }
    })
  }
}

// Sets the legal plane to the empty cells where a move would flip something.
pub simd fn find(along: [Listed], own: [u64], opposing: [u64], edit legal: [u64]) {
  require opposing.size == own.size, legal.size == own.size

  for cell in 0..legal.size / half.words { store(edit legal, cell * half.words, half.zeros()) }
  each_line(along, own.size, (size, at) => {
    var ours = [[u64(0); half.words]; longest_line], theirs = [[u64(0); half.words]; longest_line]

    // Whether the cells just before each one, and then just after it, are a run with its anchor.
    var before = [[u64(0); half.words]; longest_line], run = half.zeros()
    for i in 0..longest_line {
      if i < size {
        (ours[i], theirs[i]) = (load(own, at[i]), load(opposing, at[i]))
        before[i] = copied(run)
        if i > 0 { run = both(theirs[i], either(ours[i - 1], run)) }
      }
    }

    var after = half.zeros()
    for i in reverse 0..longest_line {
      if i < size {
        flips = without(either(before[i], after), ours[i])
        store(edit legal, at[i], either(load(legal, at[i]), without(flips, theirs[i])))
        if i + 1 < size { after = both(theirs[i], either(ours[i + 1], after)) }
      }
    }
  })
}

// Flips what the chosen cells sandwich. No two lines may share more than one cell, or the flips of
// one could change those of the other.
pub simd fn flip(
  along: [Listed],
  chosen: [u64],
  lanes: Half,
  edit own: [u64],
  edit opposing: [u64],
) {
  require own.size == chosen.size, opposing.size == chosen.size
  claim every lane in 0..half.lanes {
    every cell in 0..own.size / half.words {
      before = (has_at(old own, cell, lane), has_at(old opposing, cell, lane))
      is_flip(before, (has_at(own, cell, lane), has_at(opposing, cell, lane)), is_set(lanes, lane))
    }
  }

  moving = copied(lanes)
  each_line(along, own.size, (size, at) => {
    flip_line(size, at, chosen, moving, edit own, opposing)
  })

  for cell in 0..own.size / half.words {
    invariant every lane in 0..half.lanes {
      every i in 0..own.size / half.words {
        has_at(opposing, i, lane)
          == (has_at(old opposing, i, lane)
            and not (i < cell and has_at(own, i, lane) and is_set(lanes, lane)))
      }
    }

    half.put(
      edit opposing,
      cell,
      without(half.get(opposing, cell), both(half.get(own, cell), moving)),
    )
  }
}

// Says that the mover has lost nothing, and has only gained opposing stones in these lanes.
spec fn only_gains(before: [u64], after: [u64], opposing: [u64], lanes: Half) -> Bool {
  every lane in 0..half.lanes {
    every cell in 0..after.size / half.words {
      has_at(after, cell, lane) == has_at(before, cell, lane)
        or (has_at(after, cell, lane) and has_at(opposing, cell, lane) and is_set(lanes, lane))
    }
  }
}

// Says that each of a line's cells is only set where it has an opposing stone, in these lanes.
spec fn are_opposing(cells: [Half], at: [u32], opposing: [u64], lanes: Half) -> Bool {
  every lane in 0..half.lanes {
    every i in 0..min(cells.size, at.size) {
      if is_set(cells[i], lane) {
        has_at(opposing, at[i] / half.words, lane) and is_set(lanes, lane)
      }
    }
  }
}

// Gives the mover the flipped stones of one line, but leaves them with the opponent too.
inline fn flip_line(
  size: Size,
  at: [u32],
  chosen: [u64],
  lanes: Half,
  edit own: [u64],
  opposing: [u64],
) {
  proved require at.size == size, every cell in at { cell % half.words == 0 }
  claim only_gains(old own, own, opposing, lanes)

  var ours = [[u64(0); half.words]; longest_line], theirs = [[u64(0); half.words]; longest_line]

  // Whether each cell is in a run that has an anchor before it, and then after it.
  var follows = [[u64(0); half.words]; longest_line], leads = [[u64(0); half.words]; longest_line]
  ours[0] = load(own, at[0])
  for i in 1..longest_line {
    invariant are_opposing(theirs, at, opposing, lanes), are_opposing(follows, at, opposing, lanes)
    invariant every lane in 0..half.lanes {
      every j in 1..min(i, size) {
        is_set(ours[j], lane) == has_at(own, at[j] / half.words, lane)
      }
    }

    if i < size { ours[i] = load(own, at[i]) }
    if i < size - 1 {
      theirs[i] = both(load(opposing, at[i]), lanes)
      follows[i] = both(theirs[i], either(ours[i - 1], follows[i - 1]))
    }
  }

  var flips_back = [[u64(0); half.words]; longest_line]
  for i in reverse 1..longest_line - 1 {
    invariant are_opposing(leads, at, opposing, lanes),
      are_opposing(flips_back, at, opposing, lanes)

    if i < size - 1 {
      leads[i] = both(theirs[i], either(ours[i + 1], leads[i + 1]))
      flips_back[i] = both(follows[i], either(load(chosen, at[i + 1]), flips_back[i + 1]))
    }
  }

  var flips_on = half.zeros()
  for i in 1..longest_line - 1 {
    invariant only_gains(old own, own, opposing, lanes)

    if i < size - 1 {
      flips_on = both(leads[i], either(load(chosen, at[i - 1]), flips_on))
      store(edit own, at[i], either(either(ours[i], flips_on), flips_back[i]))
    }
  }
}
