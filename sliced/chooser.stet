// Picks the legal cell that has a given rank in each lane, with no branch on any one game. The
// cells come in groups of equal size, so a choice is a group and a slot in that group.
part merging, proofs/chooser

import ./fixed
import ./half { Count, Half, HalfLane, Side, column, has_at }
import ./numbers { Digits, value }
import ./ranking { has_rank, is_legal, rank_of }
import ./row { Row, both, either, copied, inverse, is_set, xor }
import ./totals { Found, Totals, Upkeep }

pub data Grouping { groups: Count, slots: Count }

pub type Chooser {
  pub readonly grouping: Grouping,
  // Of the legal cells.
  pub totals: Totals,
  found: Found,
  // For each slot, whether the mover has a stone there in the lane's group. Only `choose_empty`
  // sets it.
  pub readonly own_in_group: List<u64>,
  // For each slot, the lanes that chose it. This means nothing in a lane that's in no group.
  // While a choice is being made, it says whether the slot is legal in the lane's group.
  pub readonly in_slot: List<u64>,
}
  where totals.groups == grouping.groups
    and found.in_group.size == grouping.groups * half.words
    and in_slot.size == grouping.slots * half.words
    and own_in_group.size == in_slot.size
  claim @grouping.slots <= 1 << @found.rank.size

pub fn Chooser.new(grouping: Grouping, digits: Digits, upkeep: Upkeep) -> Chooser {
  slot_digits = max(3, u64(grouping.slots - 1).bit_width())
  Chooser {
    grouping,
    totals: Totals(grouping.groups, digits, upkeep),
    found: Found {
      in_group: half.list(grouping.groups),
      rank: List.filled(slot_digits, half.zeros()),
    },
    own_in_group: half.list(grouping.slots),
    in_slot: half.list(grouping.slots),
  }
}

// For each group, the lanes that chose it.
pub inline fn Chooser.in_group(self) -> [u64] { @found.in_group }

// Says whether a lane's choice includes this cell.
pub spec fn Chooser.chose(self, cell: Int, lane: Int) -> Bool {
  claim if result { cell < @grouping.groups * @grouping.slots }

  cell >= 0
    and has_at(@found.in_group, cell / @grouping.slots, lane)
    and has_at(@in_slot, cell % @grouping.slots, lane)
}

pub spec fn Chooser.is_idle(self, lane: Int) -> Bool { @found.has_no_group(lane) }

// Says that a lane chose the legal cell that has this rank, and no other cell.
pub spec fn Chooser.chose_by_rank(self, legal: [Bool], rank: Int, lane: Int) -> Bool {
  every cell in 0..@grouping.groups * @grouping.slots {
    @chose(cell, lane) == has_rank(legal, cell, rank)
  }
}

pub spec fn Chooser.has_counted(self, legal: [Bool], lane: Int) -> Bool {
  @totals.are_of(legal, @grouping.slots, lane)
}

// What `Ranks.draw` claims of a lane's rank, if it's given the lane's overall total.
pub spec fn Chooser.can_take(self, ranks: [Row], side: Side, lane: Int) -> Bool {
  value(ranks, side * half.lanes + lane) < @totals.before(@grouping.groups, lane) < 1 << ranks.size
}

pub inline fn Chooser.count(edit self, legal: [u64]) {
  claim every lane in 0..half.lanes {
    cells = column(legal, lane)
    if rank_of(cells, @grouping.groups * @grouping.slots) < 1 << @totals.digits {
      @has_counted(cells, lane)
    }
  }

  @totals.count(legal, @grouping.slots)
}

// Chooses among the cells that were just counted, in these lanes and no others.
pub inline fn Chooser.choose(edit self, ranks: [Row], side: Side, lanes: Half, legal: [u64]) {
  claim every lane in 0..half.lanes { is_set(lanes, lane) or @is_idle(lane) }
  claim every lane in 0..half.lanes {
    is_set(lanes, lane) or @totals.are_like(old @totals, lane, lane)
  }

  claim every lane in 0..half.lanes {
    cells = column(legal, lane)
    if is_set(lanes, lane)
        and (old self).has_counted(cells, lane)
        and (old self).can_take(ranks, side, lane) {
      @chose_by_rank(cells, value(ranks, side * half.lanes + lane), lane)
    }
  }

  @totals.find(ranks, side, lanes, edit @found)
  merge_groups(legal, @found.in_group, edit @in_slot)
  spec merged = self
  @pick_slot()
  prove every lane in 0..half.lanes {
    cells = column(legal, lane)
    if is_set(lanes, lane)
        and (old self).has_counted(cells, lane)
        and (old self).can_take(ranks, side, lane) {
      @chose_by_rank(cells, value(ranks, side * half.lanes + lane), lane)
    }
  } by {
    counts_can_be_searched(old @totals, column(legal, lane), @grouping.slots, ranks.size, lane)
    choice_is_right(
      old @totals,
      merged,
      self,
      column(legal, lane),
      value(ranks, side * half.lanes + lane),
      lane,
    )
  }
}

// Which of its first cells have a stone, in one game.
pub spec fn taken_cells(own: [u64], opposing: [u64], cells: Size, lane: Int) -> [Bool] {
  opaque

  claim result.size == cells
  claim every i, is_taken in result {
    is_taken == (has_at(own, i, lane) or has_at(opposing, i, lane))
  }

  range_list(0, cells).map(i => has_at(own, i, lane) or has_at(opposing, i, lane))
}

// If cells are removed, any empty one is legal. If they're raised, it also has to be on the floor
// or on a stone.
pub spec fn open_cells(taken: [Bool], slots: Size, upkeep: Upkeep) -> [Bool] {
  opaque

  claim result.size == taken.size
  claim every i, is_open in result {
    is_open == (not taken[i] and (upkeep is not :raised or i < slots or taken[i - slots]))
  }

  range_list(0, taken.size)
    .map(i => not taken[i] and (upkeep is not :raised or i < slots or taken[i - slots]))
}

// Says that the totals are those of a board's open cells, and that any stacks fill a rectangle from
// the floor up.
pub spec fn Chooser.has_followed(self, taken: [Bool], lane: Int) -> Bool {
  slots = @grouping.slots
  @has_counted(open_cells(taken, slots, @totals.upkeep), lane) and match @totals.upkeep {
    :recounted => false
    :removed => true
    :raised => taken.size == @grouping.groups * slots
      and every i in slots..taken.size { taken[i - slots] or not taken[i] }
  }
}

// The same, for totals that follow their cells, and so need no list of the legal ones.
pub inline fn Chooser.choose_empty(
  edit self,
  ranks: [Row],
  side: Side,
  lanes: Half,
  own: [u64],
  opposing: [u64],
  cells: ProofOnly<Size>,
) {
  require opposing.size == own.size
  claim every lane in 0..half.lanes { is_set(lanes, lane) or @is_idle(lane) }
  claim every lane in 0..half.lanes {
    is_set(lanes, lane) or @totals.are_like(old @totals, lane, lane)
  }

  claim every lane in 0..half.lanes {
    taken = taken_cells(own, opposing, cells, lane)
    if is_set(lanes, lane)
        and (old self).has_followed(taken, lane)
        and (old self).can_take(ranks, side, lane) {
      @chose_and_followed(taken, value(ranks, side * half.lanes + lane), lane)
    }
  }

  @totals.find(ranks, side, lanes, edit @found)
  merge_stones(
    PlanePair { own, opposing, is_stacked: @totals.upkeep is :raised },
    @found.in_group,
    edit @in_slot,
    edit @own_in_group,
  )
  spec merged = self
  @pick_slot()
  prove every lane in 0..half.lanes {
    taken = taken_cells(own, opposing, cells, lane)
    if is_set(lanes, lane)
        and (old self).has_followed(taken, lane)
        and (old self).can_take(ranks, side, lane) {
      @chose_and_followed(taken, value(ranks, side * half.lanes + lane), lane)
    }
  } by {
    spec stones = taken_cells(own, opposing, cells, lane)
    spec legal = open_cells(stones, @grouping.slots, @totals.upkeep)
    spec rank = value(ranks, side * half.lanes + lane)
    counts_can_be_searched(old @totals, legal, @grouping.slots, ranks.size, lane)
    choice_is_right(old @totals, merged, self, legal, rank, lane)
    totals_follow(old self, self, stones, rank, lane)
  }
}

// Says that a lane chose the open cell of this rank, and that the totals are right for the board
// that has a stone there.
pub spec fn Chooser.chose_and_followed(self, taken: [Bool], rank: Int, lane: Int) -> Bool {
  legal = open_cells(taken, @grouping.slots, @totals.upkeep)
  @chose_by_rank(legal, rank, lane) and every cell in 0..taken.size {
    if has_rank(legal, cell, rank) { @has_followed(taken.with_item_at(cell, true), lane) }
  }
}

// Returns the position of the cell that a lane chose.
pub fn Chooser.chosen(self, lane: HalfLane) -> Size? {
  claim if result is some(cell) { @chose(cell, lane) }
  claim if result is none {
    every cell: Size { not @chose(cell, lane) }
  }

  group = try first_with(@found.in_group, lane)
  group * @grouping.slots + try first_with(@in_slot, lane)
}

fn first_with(halves: [u64], lane: HalfLane) -> Size? {
  claim if result is some(i) { has_at(halves, i, lane) }
  claim if result is none {
    every i in 0..halves.size / half.words { not has_at(halves, i, lane) }
  }

  for i in 0..halves.size / half.words {
    if (halves[i * half.words + lane / 64] >> (lane % 64)) & 1 == 1 { return i }
  }

  none
}

inline fn Chooser.pick_slot(edit self) {
  claim is_pick(old @in_slot, old @found.rank, @in_slot) and @found.in_group == old @found.in_group

  match @found.rank.size {
    3 => pick_with<3>(@found.rank, edit @in_slot)
    4 => pick_with<4>(@found.rank, edit @in_slot)
    5 => pick_with<5>(@found.rank, edit @in_slot)
    else => pick(edit @found.rank, edit @in_slot)
  }
}

// Each legal cell takes one from the rank, and the one that finds it at zero is picked. The rank
// then wraps around, and too few cells are left to bring it to zero again.
simd fn pick(edit rank: [Half], edit in_slot: [u64]) {
  proved require in_slot.size / half.words <= 1 << rank.size
  claim is_pick(old in_slot, old rank, in_slot)

  for slot in 0..in_slot.size / half.words {
    invariant is_picking(old in_slot, old rank, in_slot, rank, slot)

    half.put(edit in_slot, slot, numbers.decrement(edit rank, half.get(in_slot, slot)))
  }
}

// The same, for a rank that's small enough to stay in registers.
simd fn pick_with<digits>(rank: [Half], edit in_slot: [u64]) {
  require rank.size == digits
  proved require in_slot.size / half.words <= 1 << digits
  claim is_pick(old in_slot, rank, in_slot)

  var left = [[u64(0); half.words]; digits]
  fixed.load(edit left, rank)
  for slot in 0..in_slot.size / half.words {
    invariant is_picking(old in_slot, rank, in_slot, left, slot)

    half.put(edit in_slot, slot, fixed.decrement(edit left, half.get(in_slot, slot)))
  }
}
