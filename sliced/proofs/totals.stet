part of totals

spec fn bit(bits: Half, lane: Int) -> Int { Int(is_set(bits, lane)) }

spec fn count_four(bits: [u64], first: Int, lane: Int) -> Int {
  Int(has_at(bits, first, lane))
    + Int(has_at(bits, first + 1, lane))
    + Int(has_at(bits, first + 2, lane))
    + Int(has_at(bits, first + 3, lane))
}

spec fn count_eight(bits: [u64], lane: Int) -> Int {
  opaque

  claim 0 <= result <= 8

  count_four(bits, 0, lane) + count_four(bits, 4, lane)
}

// Says that this many cells are set before the end, if that many can be counted at all.
spec fn is_count(sum: Int, cells: [u64], end: Int, digits: Int, lane: Int) -> Bool {
  require digits >= 0

  count = rank_of(column(cells, lane), end)
  sum == count or count >= 1 << digits
}

proof fn next_eight(cells: [u64], cell: Int, lane: Int) {
  require 0 <= cell, (cell + 8) * half.words <= cells.size, 0 <= lane < half.lanes

  spec eight = cells[cell * half.words..(cell + 8) * half.words]
  claim rank_of(column(cells, lane), cell + 8)
    == rank_of(column(cells, lane), cell) + count_eight(eight, lane)

  prove every i in 0..8 {
    has_at(eight, i, lane) == ranking.is_legal(column(cells, lane), cell + i)
  }
}

spec fn low_three(number: [Half], lane: Int) -> Int {
  require number.size >= 3

  bit(number[0], lane) + 2 * bit(number[1], lane) + 4 * bit(number[2], lane)
}

// Whether adding a small number carries into this digit.
spec fn carries(number: [Half], added: Int, digit: Int, lane: Int) -> Bool {
  require 0 <= digit <= number.size

  low_value(number, digit, lane) + added >= 1 << digit
}

proof fn digits_of_sum(before: [Half], after: [Half], added: Int, digits: Int, lane: Int) {
  require 3 <= digits <= before.size, digits <= after.size, 0 <= added <= 8
  require low_three(after, lane) == (low_three(before, lane) + added) % 8
  require every i in 3..digits {
    is_set(after[i], lane) == (is_set(before[i], lane) != carries(before, added, i, lane))
  }

  spec sum = low_value(before, digits, lane) + added
  claim low_value(after, digits, lane) == if sum < 1 << digits { sum } else { sum - (1 << digits) }

  if digits > 3 { digits_of_sum(before, after, added, digits - 1, lane) }
}

proof fn only_one_sum_changes(earlier: [Half], later: [Half], digits: Int, group: Int) {
  require digits > 0, group >= 0, later.size == earlier.size
  require every i in 0..later.size {
    group * digits <= i < (group + 1) * digits or later[i] == earlier[i]
  }

  claim every lane in 0..half.lanes {
    every other in 0..=later.size {
      other == group + 1
        or sum_before(later, digits, other, lane) == sum_before(earlier, digits, other, lane)
    }
  }
}

spec fn agree(a: Int, b: Int, is_wide: Bool) -> Bool {
  if is_wide { a == b } else { a % 16 == b % 16 }
}

// Describes a search that has got as far as this group.
spec fn Totals.has_searched(
  self,
  earlier: Totals,
  end: Int,
  rank: Int,
  passed: Int,
  in_group: [u64],
  is_wide: Bool,
  lane: Int,
) -> Bool {
  every group in 0..end {
    has_at(in_group, group, lane) == earlier.holds(group, rank, lane)
      and (not earlier.holds(group, rank, lane)
        or agree(passed, earlier.before(group, lane), is_wide))
      and @before(group + 1, lane) == earlier.followed(group, rank, lane)
  }
}

spec fn has_taken(now: [Half], before: [Half], total: [Half], kept: Half, end: Int) -> Bool {
  before.size == now.size and total.size == now.size and every i in 0..now.size {
    every lane in 0..half.lanes {
      is_set(now[i], lane)
        == if i < end and not is_set(kept, lane) {
          is_set(total[i], lane)
        } else {
          is_set(before[i], lane)
        }
    }
  }
}

proof fn digits_agree(a: [Half], b: [Half], is_wide: Bool, lane: Int) {
  require a.size == b.size
  require every i in 0..a.size {
    (i >= 4 and not is_wide) or is_set(a[i], lane) == is_set(b[i], lane)
  }

  claim agree(value(a, lane), value(b, lane), is_wide)

  numbers.four_low_digits(a, a.size, lane)
}

proof fn low_part_changes(before: [Half], after: [Half], digits: Int, lane: Int) {
  require 0 <= digits <= before.size, after.size == before.size
  require every i in digits..after.size { after[i] == before[i] }
  claim if value(before, lane) < 1 << digits {
    value(before, lane) == value(before[..digits], lane)
      and value(after, lane) == value(after[..digits], lane)
  }

  numbers.fits_low_digits(before, digits, before.size, lane)
}

proof fn high_part_stays(before: [Half], after: [Half], digits: Int, end: Int, lane: Int) {
  require 0 <= digits <= end <= before.size, after.size == before.size
  require every i in digits..after.size { after[i] == before[i] }
  claim low_value(after, end, lane) - value(after[..digits], lane)
    == low_value(before, end, lane) - value(before[..digits], lane)

  if end > digits { high_part_stays(before, after, digits, end - 1, lane) }
}

proof fn small_difference(
  rank: [Half],
  passed: [Half],
  left: [Half],
  total: Int,
  size: Int,
  lane: Int,
) {
  require passed.size == rank.size, left.size == rank.size, size >= 0
  require every low in 0..=rank.size { numbers.is_difference(rank, passed, left, low, lane) }

  spec rest = value(rank, lane) - total
  claim if total >= 0 and agree(value(passed, lane), total, size > 4) and 0 <= rest < 1 << size {
    low_value(left, min(left.size, size), lane) == rest
  }

  spec known = if size > 4 { left.size } else { min(4, left.size) }
  if total >= 0 and agree(value(passed, lane), total, size > 4) and 0 <= rest < 1 << size {
    numbers.four_low_digits(rank, rank.size, lane)
    numbers.four_low_digits(passed, passed.size, lane)
    numbers.fits_low_digits(left, min(left.size, size), known, lane)
  }
}

proof fn same_totals(a: Totals, in_a: Int, b: Totals, in_b: Int) {
  require a.groups == b.groups, a.digits == b.digits
  require every i, digit in a.sums { is_set(digit, in_a) == is_set(b.sums[i], in_b) }
  claim a.are_like(b, in_b, in_a)
}
