part of chooser

// A lane's group if it's in exactly one, or else -1.
spec fn sole_group(in_group: [u64], lane: Int) -> Int {
  opaque

  claim result == -1 or is_sole(in_group, result, lane)
  claim every group in 0..in_group.size / half.words {
    if is_sole(in_group, group, lane) { result == group }
  }

  for group in 0..in_group.size / half.words {
    invariant every earlier in 0..group { not is_sole(in_group, earlier, lane) }

    if is_sole(in_group, group, lane) { return group }
  }

  -1
}

spec fn is_sole(in_group: [u64], group: Int, lane: Int) -> Bool {
  has_at(in_group, group, lane) and every other in 0..in_group.size / half.words {
    has_at(in_group, other, lane) == (other == group)
  }
}

spec fn PlanePair.has(self, cell: Int, lane: Int) -> Bool {
  has_at(@own, cell, lane) or has_at(@opposing, cell, lane)
}

spec fn PlanePair.looks_legal(self, cell: Int, slots: Int, lane: Int) -> Bool {
  @has(cell, lane) != (not @is_stacked or cell < slots or @has(cell - slots, lane))
}

spec fn PlanePair.are_merged(
  self,
  merged: [u64],
  from: Int,
  to: Int,
  in_group: [u64],
  lane: Int,
) -> Bool {
  (group, slots) = (sole_group(in_group, lane), merged.size / half.words)
  group < 0 or every slot in from..to {
    has_at(merged, slot, lane) == @looks_legal(group * slots + slot, slots, lane)
  }
}

// Says that each lane picked the option that has its rank, and no other.
spec fn is_pick(options: [u64], rank: [Half], picked: [u64]) -> Bool {
  every lane in 0..half.lanes {
    every slot in 0..options.size / half.words {
      has_at(picked, slot, lane) == has_rank(column(options, lane), slot, value(rank, lane))
    }
  }
}

// Describes a pick that has got as far as this slot.
spec fn is_picking(options: [u64], rank: [Half], picked: [u64], left: [Half], end: Int) -> Bool {
  every lane in 0..half.lanes {
    exact = value(rank, lane) - rank_of(column(options, lane), end)
    value(left, lane) == (if exact < 0 { exact + (1 << rank.size) } else { exact })
      and every slot in 0..options.size / half.words {
        has_at(picked, slot, lane)
          == if slot < end {
            has_rank(column(options, lane), slot, value(rank, lane))
          } else {
            has_at(options, slot, lane)
          }
      }
  }
}

proof fn counts_can_be_searched(
  counts: Totals,
  legal: [Bool],
  slots: Size,
  digits: Size,
  lane: Int,
) {
  require counts.are_of(legal, slots, lane), counts.before(counts.groups, lane) < 1 << digits
  claim counts.can_find(digits, lane)

  prove every group in 0..=counts.groups {
    every earlier in 0..=group { counts.before(earlier, lane) <= counts.before(group, lane) }
  } by {
    ranking.ranks_rise(legal, earlier * slots, group * slots)
  }
}

// Finding a group, merging it and picking a slot add up to choosing by rank.
proof fn choice_is_right(
  counts: Totals,
  merged: Chooser,
  picked: Chooser,
  legal: [Bool],
  rank: Int,
  lane: Int,
) {
  spec slots = merged.grouping.slots

  require 0 <= lane < half.lanes,
    picked.grouping == merged.grouping,
    counts.groups == merged.grouping.groups
  require counts.are_of(legal, slots, lane), merged.found.has(counts, rank, lane)
  require shows_group(merged.in_slot, 0, slots, merged.found.in_group, legal, lane)
  require is_pick(merged.in_slot, merged.found.rank, picked.in_slot)
  require picked.found.in_group == merged.found.in_group

  claim picked.chose_by_rank(legal, rank, lane)

  prove every cell in 0..counts.groups * slots {
    picked.chose(cell, lane) == has_rank(legal, cell, rank)
  } by {
    spec group = cell / slots
    spec first = group * slots
    ranking.ranks_rise(legal, first, cell)
    ranking.ranks_rise(legal, cell, first + slots)
    if counts.holds(group, rank, lane) {
      one_group_holds(counts, legal, slots, group, rank, lane)
      prove is_sole(merged.found.in_group, group, lane)
      ranks_in_group(legal, column(merged.in_slot, lane), first, cell % slots)
      no_ranks_past_the_end(legal, cell, first + slots)
    }
  }
}

proof fn one_group_holds(
  counts: Totals,
  legal: [Bool],
  slots: Size,
  group: Int,
  rank: Int,
  lane: Int,
) {
  require counts.are_of(legal, slots, lane),
    0 <= group < counts.groups,
    counts.holds(group, rank, lane)
  claim every other in 0..counts.groups { counts.holds(other, rank, lane) == (other == group) } by {
    ranking.ranks_rise(legal, (group + 1) * slots, other * slots)
  }
}

// The options may go on past the last cell, since a group may be padded.
proof fn ranks_in_group(legal: [Bool], options: [Bool], first: Int, slot: Int) {
  require slot >= 0,
    every i in 0..slot {
      first + i >= legal.size or is_legal(options, i) == is_legal(legal, first + i)
    }

  spec sum = rank_of(legal, first) + rank_of(options, slot)
  claim sum >= rank_of(legal, first + slot)
  claim if first + slot <= legal.size { sum == rank_of(legal, first + slot) }

  if slot > 0 { ranks_in_group(legal, options, first, slot - 1) }
}

proof fn no_ranks_past_the_end(legal: [Bool], from: Int, to: Int) {
  decreases max(0, to - from)
  claim if legal.size <= from <= to { rank_of(legal, to) == rank_of(legal, from) }

  if from < to { no_ranks_past_the_end(legal, from, to - 1) }
}

proof fn totals_follow(before: Chooser, after: Chooser, taken: [Bool], rank: Int, lane: Int) {
  spec slots = before.grouping.slots
  spec upkeep = before.totals.upkeep
  spec legal = open_cells(taken, slots, upkeep)

  require after.grouping == before.grouping, after.totals.upkeep == upkeep
  require before.has_followed(taken, lane), after.totals.follow(before.totals, rank, lane)

  claim every cell in 0..taken.size {
    if has_rank(legal, cell, rank) { after.has_followed(taken.with_item_at(cell, true), lane) }
  } by {
    spec next = open_cells(taken.with_item_at(cell, true), slots, upkeep)
    prove every group in 0..=after.totals.groups {
      after.totals.before(group, lane) == rank_of(next, group * slots)
    } by {
      ranks_after_move(taken, slots, upkeep, cell, group * slots)
      ranking.ranks_rise(legal, cell, group * slots)
      ranking.ranks_rise(legal, cell, (group - 1) * slots)
      ranking.ranks_rise(legal, (group - 1) * slots, cell)
      prove group == 0
        or after.totals.before(group, lane) == before.totals.followed(group - 1, rank, lane)
    }
  }
}

// A move closes its cell, and in a stack it opens the one above.
proof fn ranks_after_move(taken: [Bool], slots: Size, upkeep: Upkeep, cell: Int, end: Int) {
  spec legal = open_cells(taken, slots, upkeep)

  require slots > 0, is_legal(legal, cell)
  require upkeep is not :raised
    or (end <= taken.size and every i in slots..taken.size { taken[i - slots] or not taken[i] })

  claim rank_of(open_cells(taken.with_item_at(cell, true), slots, upkeep), end)
    == rank_of(legal, end) - Int(cell < end) + Int(upkeep is :raised and cell + slots < end)

  if end > 0 { ranks_after_move(taken, slots, upkeep, cell, end - 1) }
}
