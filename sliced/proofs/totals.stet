part of totals

spec fn bit(bits: Half, lane: Int) -> Int { Int(is_set(bits, lane)) }

spec fn count_four(bits: [u64], first: Int, lane: Int) -> Int {
  Int(has_at(bits, first, lane))
    + Int(has_at(bits, first + 1, lane))
    + Int(has_at(bits, first + 2, lane))
    + Int(has_at(bits, first + 3, lane))
}

spec fn count_eight(bits: [u64], lane: Int) -> Int {
  opaque

  claim 0 <= result <= 8

  count_four(bits, 0, lane) + count_four(bits, 4, lane)
}

// Says that this many cells are set before the end, if that many can be counted at all.
spec fn is_count(sum: Int, cells: [u64], end: Int, digits: Int, lane: Int) -> Bool {
  require digits >= 0

  count = rank_of(column(cells, lane), end)
  sum == count or count >= 1 << digits
}

proof fn next_eight(cells: [u64], cell: Int, lane: Int) {
  require 0 <= cell, (cell + 8) * half.words <= cells.size, 0 <= lane < half.lanes

  spec eight = cells[cell * half.words..(cell + 8) * half.words]
  claim rank_of(column(cells, lane), cell + 8)
    == rank_of(column(cells, lane), cell) + count_eight(eight, lane)

  prove every i in 0..8 {
    has_at(eight, i, lane) == ranking.is_legal(column(cells, lane), cell + i)
  }

  unfold rank_of(column(cells, lane), cell + 8) 8
  unfold count_eight(eight, lane)
}

spec fn low_three(number: [Half], lane: Int) -> Int {
  require number.size >= 3

  bit(number[0], lane) + 2 * bit(number[1], lane) + 4 * bit(number[2], lane)
}

// Whether adding a small number carries into this digit.
spec fn carries(number: [Half], added: Int, digit: Int, lane: Int) -> Bool {
  require 0 <= digit <= number.size

  low_value(number, digit, lane) + added >= 1 << digit
}

proof fn digits_of_sum(before: [Half], after: [Half], added: Int, digits: Int, lane: Int) {
  require 3 <= digits <= before.size, digits <= after.size, 0 <= added <= 8
  require low_three(after, lane) == (low_three(before, lane) + added) % 8
  require every i in 3..digits {
    is_set(after[i], lane) == (is_set(before[i], lane) != carries(before, added, i, lane))
  }

  spec sum = low_value(before, digits, lane) + added
  claim low_value(after, digits, lane) == if sum < 1 << digits { sum } else { sum - (1 << digits) }

  if digits > 3 {
    digits_of_sum(before, after, added, digits - 1, lane)
  } else {
    unfold low_value(before, 3, lane) 4
    unfold low_value(after, 3, lane) 4
  }
}

proof fn only_one_sum_changes(earlier: [Half], later: [Half], digits: Int, group: Int) {
  require digits > 0, group >= 0, later.size == earlier.size
  require every i in 0..later.size {
    group * digits <= i < (group + 1) * digits or later[i] == earlier[i]
  }

  claim every lane in 0..half.lanes {
    every other in 0..=later.size {
      other == group + 1
        or sum_before(later, digits, other, lane) == sum_before(earlier, digits, other, lane)
    }
  } by {
    sum_stays(earlier, later, digits, group, other, lane)
  }
}

proof fn sum_stays(earlier: [Half], later: [Half], digits: Int, group: Int, other: Int, lane: Int) {
  require digits > 0, group >= 0, later.size == earlier.size
  require every i in 0..later.size {
    group * digits <= i < (group + 1) * digits or later[i] == earlier[i]
  }

  claim other == group + 1
    or sum_before(later, digits, other, lane) == sum_before(earlier, digits, other, lane)

  spec end = other * digits
  if other != group + 1 and digits <= end <= later.size {
    prove end <= group * digits or end - digits >= (group + 1) * digits
    prove later[end - digits..end] == earlier[end - digits..end]
  }
}
