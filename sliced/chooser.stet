// Picks the legal cell that has a given rank in each lane, with no branch on any one game. The
// cells come in groups of equal size, so a choice is a group and a slot in that group.
import ./half { Half, HalfLane, Side, load, store }
import ./numbers { Digits }
import ./row { Row, both, either, held, inverse, xor }
import ./totals { Found, Totals, Upkeep }

pub data Grouping { groups: Size, slots: Size }

pub type Chooser {
  pub readonly grouping: Grouping,
  // Of the legal cells.
  pub totals: Totals,
  found: Found,
  // For each slot, whether the mover has a stone there in the lane's group. Only `choose_empty`
  // sets it.
  pub readonly own_in_group: List<u64>,
  // For each slot, the lanes that chose it. This means nothing in a lane that's in no group.
  // While a choice is being made, it says whether the slot is legal in the lane's group.
  pub readonly in_slot: List<u64>,
}

pub fn Chooser.new(grouping: Grouping, digits: Digits, upkeep: Upkeep) -> Chooser {
  slot_digits = max(3, u64(grouping.slots - 1).bit_width())
  Chooser {
    grouping,
    totals: Totals(grouping.groups, digits, upkeep),
    found: Found {
      in_group: half.list(grouping.groups),
      rank: List.filled(slot_digits, half.zeros()),
    },
    own_in_group: half.list(grouping.slots),
    in_slot: half.list(grouping.slots),
  }
}

// For each group, the lanes that chose it.
pub inline fn Chooser.in_group(self) -> [u64] { @found.in_group }

pub inline fn Chooser.count(edit self, legal: [u64]) { @totals.count(legal, @grouping.slots) }

// Chooses among the cells that were just counted, in these lanes and no others.
pub inline fn Chooser.choose(edit self, ranks: [Row], side: Side, lanes: Half, legal: [u64]) {
  @totals.find(ranks, side, lanes, edit @found)
  merge_groups(legal, @found.in_group, edit @in_slot)
  @pick_slot()
}

// The same, for totals that follow their cells, and so need no list of the legal ones. If cells are
// removed, any empty one is legal. If they're raised, it's the first empty one in each slot.
pub inline fn Chooser.choose_empty(
  edit self,
  ranks: [Row],
  side: Side,
  lanes: Half,
  own: [u64],
  opposing: [u64],
) {
  @totals.find(ranks, side, lanes, edit @found)
  for first in 0..@grouping.slots by 8 {
    match @grouping.slots - first {
      1 => @merge_stones<1>(first, own, opposing)
      2 => @merge_stones<2>(first, own, opposing)
      3 => @merge_stones<3>(first, own, opposing)
      4 => @merge_stones<4>(first, own, opposing)
      5 => @merge_stones<5>(first, own, opposing)
      6 => @merge_stones<6>(first, own, opposing)
      7 => @merge_stones<7>(first, own, opposing)
      else => @merge_stones<8>(first, own, opposing)
    }
  }

  @pick_slot()
}

simd fn Chooser.merge_stones<slots>(edit self, first: Size, own: [u64], opposing: [u64]) {
  require opposing.size == own.size

  (in_group, size, step) = (@found.in_group[..], slots * half.words, @in_slot.size)
  var ours = [[u64(0); half.words]; slots], others = [[u64(0); half.words]; slots]
  var at = first * half.words
  edit options = @in_slot[at..at + size]
  edit own_in_group = @own_in_group[at..at + size]
  if @totals.upkeep is :raised {
    // In a stack, a cell is legal if exactly one of it and the cell below has a stone.
    var above = half.zeros()
    at += @grouping.groups * step
    for group in reverse 0..in_group.size / half.words {
      at -= step
      lanes = load(in_group, group * half.words)
      (mine, theirs, near) = (own[at..at + size], opposing[at..at + size], either(lanes, above))
      for i in 0..slots {
        stone = load(mine, i * half.words)
        ours[i] = either(ours[i], both(lanes, stone))
        others[i] = xor(others[i], both(near, either(stone, load(theirs, i * half.words))))
      }

      above = held(lanes)
    }

    for i in 0..slots { store(edit options, i * half.words, xor(others[i], above)) }
  } else {
    for group in 0..in_group.size / half.words {
      lanes = load(in_group, group * half.words)
      (mine, theirs) = (own[at..at + size], opposing[at..at + size])
      for i in 0..slots {
        ours[i] = either(ours[i], both(lanes, load(mine, i * half.words)))
        others[i] = either(others[i], both(lanes, load(theirs, i * half.words)))
      }

      at += step
    }

    for i in 0..slots {
      store(edit options, i * half.words, inverse(either(ours[i], others[i])))
    }
  }

  for i in 0..slots { store(edit own_in_group, i * half.words, ours[i]) }
}

inline fn Chooser.pick_slot(edit self) {
  match @found.rank.size {
    3 => pick_with<3>(@found.rank, edit @in_slot)
    4 => pick_with<4>(@found.rank, edit @in_slot)
    5 => pick_with<5>(@found.rank, edit @in_slot)
    else => pick(edit @found.rank, edit @in_slot)
  }
}

// Returns the position of the cell that a lane chose.
pub fn Chooser.chosen(self, lane: HalfLane) -> Size? {
  group = try first_with(@found.in_group, lane)
  group * @grouping.slots + try first_with(@in_slot, lane)
}

fn first_with(halves: [u64], lane: HalfLane) -> Size? {
  for i in 0..halves.size / half.words {
    if (halves[i * half.words + lane / 64] >> (lane % 64)) & 1 == 1 { return i }
  }

  none
}

// Takes each lane's cells from its own group, so that the search from slot to slot is only done
// once.
simd fn merge_groups(cells: [u64], in_group: [u64], edit merged: [u64]) {
  for block in 0..merged.size / (8 * half.words) {
    var sums = [[u64(0); half.words]; 8], at = block * 8 * half.words
    for group in 0..in_group.size / half.words {
      (lanes, eight) = (load(in_group, group * half.words), cells[at..at + 8 * half.words])
      for i in 0..8 {
        sums[i] = either(sums[i], both(lanes, load(eight, i * half.words)))
      }

      at += merged.size
    }

    for i in 0..8 { store(edit merged, (block * 8 + i) * half.words, sums[i]) }
  }
}

// Each legal cell takes one from the rank, and the one that finds it at zero is picked. The rank
// then wraps around, and too few cells are left to bring it to zero again.
simd fn pick(edit rank: [Half], edit in_slot: [u64]) {
  for at in 0..in_slot.size by half.words {
    store(edit in_slot, at, numbers.decrement(edit rank, load(in_slot, at)))
  }
}

// The same, for a rank that's small enough to stay in registers.
simd fn pick_with<digits>(rank: [Half], edit in_slot: [u64]) {
  require rank.size >= digits

  var left = [[u64(0); half.words]; digits]
  for i in 0..digits { left[i] = held(rank[i]) }
  for slot in 0..in_slot.size / half.words {
    var borrow = load(in_slot, slot * half.words)
    for i in 0..digits {
      left[i] = xor(left[i], borrow)
      borrow = both(borrow, left[i])
    }

    store(edit in_slot, slot * half.words, borrow)
  }
}
