// Searches the totals for a rank in each lane.
part of totals

// Finds the group that holds the cell of each lane's rank, and that cell's rank within the group.
// Only the given lanes are in any group. The ranks may leave out digits that none of those lanes'
// totals reach.
pub inline fn Totals.find(edit self, ranks: [Row], side: Side, lanes: Half, edit found: Found) {
  require ranks.size == numbers.at_least(min(ranks.size, @digits))
  require found.in_group.size == @groups * half.words
  claim every lane in 0..half.lanes {
    if not is_set(lanes, lane) {
      found.has_no_group(lane) and @stay(old self, lane)
    } else if (old self).can_find(ranks.size, lane) {
      rank = value(ranks, side * half.lanes + lane)
      found.has(old self, rank, lane) and @follow(old self, rank, lane)
    } else {
      true
    }
  }

  match ranks.size {
    3 => @find_with<3>(ranks, side, lanes, edit found)
    4 => @find_with<4>(ranks, side, lanes, edit found)
    5 => @find_with<5>(ranks, side, lanes, edit found)
    6 => @find_with<6>(ranks, side, lanes, edit found)
    7 => @find_with<7>(ranks, side, lanes, edit found)
    8 => @find_with<8>(ranks, side, lanes, edit found)
    9 => @find_with<9>(ranks, side, lanes, edit found)
    14 => @find_with<14>(ranks, side, lanes, edit found)
    else => @find_with<32>(ranks, side, lanes, edit found)
  }
}

// `in_group` has a half for each group, with the lanes whose cell is in it. `rank` only
// needs enough digits for one group.
pub data Found { in_group: List<u64>, rank: List<Half> }

pub spec fn Found.has_no_group(self, lane: Int) -> Bool {
  every group in 0..@in_group.size / half.words { not has_at(@in_group, group, lane) }
}

// Says that a lane's totals never fall from one group to a later one, and fit in these digits.
pub spec fn Totals.can_find(self, digits: Int, lane: Int) -> Bool {
  digits >= 0 and every group in 0..=@groups {
    @before(group, lane) < 1 << digits
      and every earlier in 0..group { @before(earlier, lane) <= @before(group, lane) }
  }
}

pub spec fn Totals.holds(self, group: Int, rank: Int, lane: Int) -> Bool {
  @before(group, lane) <= rank < @before(group + 1, lane)
}

// Says that a lane is in just the group that holds its rank, and has what's left of the rank.
pub spec fn Found.has(self, totals: Totals, rank: Int, lane: Int) -> Bool {
  every group in 0..totals.groups {
    left = rank - totals.before(group, lane)
    has_at(@in_group, group, lane) == totals.holds(group, rank, lane)
      and (not totals.holds(group, rank, lane)
        or left >= 1 << @rank.size
        or value(@rank, lane) == left)
  }
}

pub spec fn Totals.stay(self, earlier: Totals, lane: Int) -> Bool {
  every group in 0..earlier.groups { @before(group + 1, lane) == earlier.before(group + 1, lane) }
}

// Says that these totals have followed the cell of this rank.
pub spec fn Totals.follow(self, earlier: Totals, rank: Int, lane: Int) -> Bool {
  every group in 0..earlier.groups {
    @before(group + 1, lane) == earlier.followed(group, rank, lane)
  }
}

pub spec fn Totals.followed(self, group: Int, rank: Int, lane: Int) -> Int {
  @before(group + 1, lane) - Int(match @upkeep {
    :recounted => false
    :removed => rank < @before(group + 1, lane)
    :raised => @holds(group, rank, lane)
  })
}

simd fn Totals.find_with<digits>(
  edit self,
  ranks: [Row],
  side: Side,
  lanes: Half,
  edit found: Found,
) {
  require ranks.size == digits, digits <= @digits, found.in_group.size == @groups * half.words
  claim every lane in 0..half.lanes {
    if not is_set(lanes, lane) {
      found.has_no_group(lane) and @stay(old self, lane)
    } else if (old self).can_find(ranks.size, lane) {
      rank = value(ranks, side * half.lanes + lane)
      found.has(old self, rank, lane) and @follow(old self, rank, lane)
    } else {
      true
    }
  }

  var rank = [[u64(0); half.words]; digits], passed = [[u64(0); half.words]; digits]
  load_rank(edit rank, ranks, side, lanes)

  @search(rank, edit passed, edit found.in_group, found.rank.size > 4)
  rank_in_group(edit found.rank, edit rank, passed)
}

// The other lanes get the largest rank, which is below no total.
inline fn load_rank<digits>(edit rank: [Half; digits], ranks: [Row], side: Side, lanes: Half) {
  require ranks.size == digits
  claim every lane in 0..half.lanes {
    value(rank, lane)
      == if is_set(lanes, lane) {
        value(ranks, side * half.lanes + lane)
      } else {
        (1 << digits) - 1
      }
  } by {
    if is_set(lanes, lane) {
      numbers.same_digits(rank, lane, ranks, side * half.lanes + lane, digits)
    } else {
      numbers.all_ones_is_largest(rank, digits, lane)
    }
  }

  for i in 0..digits {
    invariant every j in 0..i {
      every lane in 0..half.lanes {
        is_set(rank[j], lane)
          == (is_set(ranks[j], side * half.lanes + lane) or not is_set(lanes, lane))
      }
    }

    rank[i] = either(half.of(ranks[i], side), inverse(lanes))
  }
}

// Marks each lane's group, and leaves the total before that group in `passed`. Unless groups are
// wide, only four digits of that are needed.
inline fn Totals.search<digits>(
  edit self,
  rank: [Half; digits],
  edit passed: [Half; digits],
  edit in_group: [u64],
  is_wide: Bool,
) {
  require digits <= @digits, in_group.size == @groups * half.words
  proved require every lane in 0..half.lanes { value(passed, lane) == 0 }
  claim every lane in 0..half.lanes {
    every group in 0..@groups {
      if has_at(in_group, group, lane) { value(rank, lane) < (1 << digits) - 1 }
    }
  }

  claim every lane in 0..half.lanes {
    if value(rank, lane) == (1 << digits) - 1 { @stay(old self, lane) }
  }

  claim every lane in 0..half.lanes {
    if (old self).can_find(digits, lane) {
      @has_searched(
        old self,
        @groups,
        value(rank, lane),
        value(passed, lane),
        in_group,
        is_wide,
        lane,
      )
    }
  }

  var was_below = half.zeros()
  for group in 0..in_group.size / half.words {
    invariant every lane in 0..half.lanes {
      if value(rank, lane) == (1 << digits) - 1 { @stay(old self, lane) }
    }

    invariant every lane in 0..half.lanes {
      if (old self).can_find(digits, lane) {
        is_set(was_below, lane) == (value(rank, lane) < (old self).before(group, lane))
          and (is_set(was_below, lane)
            or agree(value(passed, lane), (old self).before(group, lane), is_wide))
          and @has_searched(
            old self,
            group,
            value(rank, lane),
            value(passed, lane),
            in_group,
            is_wide,
            lane,
          )
      }
    }

    spec earlier = @sums
    at = group * @digits
    prove @sums[at..at + @digits] == (old @sums)[at..at + @digits]
    prove every lane in 0..half.lanes {
      value(@sums[at..at + @digits], lane) == (old self).before(group + 1, lane)
    }

    is_below = pass(edit @sums[at..at + @digits], rank, edit passed, was_below, @upkeep, is_wide)
    prove every lane in 0..half.lanes {
      value(@sums[at..at + @digits], lane) == @before(group + 1, lane)
    }

    proof only_one_sum_changes(earlier, @sums, @digits, group)
    here = without(is_below, was_below)
    prove every lane in 0..half.lanes {
      is_set(here, lane) == (is_set(is_below, lane) and not is_set(was_below, lane))
    }

    prove every lane in 0..half.lanes {
      if (old self).can_find(digits, lane) {
        is_set(here, lane) == (old self).holds(group, value(rank, lane), lane)
          and @before(group + 1, lane) == (old self).followed(group, value(rank, lane), lane)
      }
    }

    half.put(edit in_group, group, here)
    was_below = copied(is_below)
  }
}

// Returns the lanes whose rank is below one group's total. The others have passed it.
inline fn pass<digits>(
  edit sum: [Half],
  rank: [Half; digits],
  edit passed: [Half; digits],
  was_below: Half,
  upkeep: Upkeep,
  is_wide: Bool,
) -> Half {
  require digits <= sum.size
  claim every lane in 0..half.lanes {
    if is_set(result, lane) { value(rank, lane) < (1 << digits) - 1 }
  }

  claim every lane in 0..half.lanes {
    is_set(result, lane) or value(sum, lane) == value(old sum, lane)
  } by {
    high_part_stays(old sum, sum, digits, sum.size, lane)
  }

  claim every lane in 0..half.lanes {
    total = value(old sum, lane)
    is_below = value(rank, lane) < total
    is_lowered =
      is_below and (upkeep is :removed or (upkeep is :raised and not is_set(was_below, lane)))
    if total < 1 << digits {
      is_set(result, lane) == is_below
        and value(sum, lane) == total - Int(is_lowered)
        and agree(
          value(passed, lane),
          if is_below { value(old passed, lane) } else { total },
          is_wide,
        )
    }
  } by {
    low_part_changes(old sum, sum, digits, lane)
  }

  var low = [[u64(0); half.words]; digits]
  fixed.load(edit low, sum[..digits])
  below = fixed.is_less(rank, low)
  keep_or_take(edit passed, below, low, is_wide)
  if upkeep is not :recounted {
    _ = fixed.decrement(edit low, lowered(below, was_below, upkeep))
    fixed.store(edit sum[..digits], low)
  }

  prove sum[..digits] == low
  copied(below)
}

// A cell that's raised still counts in the totals of all later groups.
inline fn lowered(is_below: Half, was_below: Half, upkeep: Upkeep) -> Half {
  claim every lane in 0..half.lanes {
    is_set(result, lane)
      == (is_set(is_below, lane) and not (upkeep is :raised and is_set(was_below, lane)))
  }

  without(
    is_below,
    both(was_below, half.filled(if upkeep is :raised { u64.max_value() } else { 0 })),
  )
}

inline fn keep_or_take<digits>(
  edit passed: [Half; digits],
  kept: Half,
  total: [Half; digits],
  is_wide: Bool,
) {
  claim every lane in 0..half.lanes {
    agree(
      value(passed, lane),
      if is_set(kept, lane) { value(old passed, lane) } else { value(total, lane) },
      is_wide,
    )
  } by {
    if is_set(kept, lane) {
      digits_agree(passed, old passed, is_wide, lane)
    } else {
      digits_agree(passed, total, is_wide, lane)
    }
  }

  for i in 0..min(4, digits) {
    invariant has_taken(passed, old passed, total, kept, i)

    passed[i] = select(kept, passed[i], total[i])
  }

  if not is_wide { return }
  for i in 4..digits {
    invariant has_taken(passed, old passed, total, kept, i)

    passed[i] = select(kept, passed[i], total[i])
  }
}

inline fn rank_in_group<digits>(
  edit left: [Half],
  edit rank: [Half; digits],
  passed: [Half; digits],
) {
  claim every lane in 0..half.lanes {
    every total in 0..=value(old rank, lane) {
      rest = value(old rank, lane) - total
      if agree(value(passed, lane), total, left.size > 4) and rest < 1 << left.size {
        value(left, lane) == rest
      }
    }
  } by {
    small_difference(old rank, passed, rank, total, left.size, lane)
  }

  fixed.subtract(edit rank, passed)
  fixed.resize(edit left, rank)
}
