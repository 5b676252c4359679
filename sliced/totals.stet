// Running totals of the cells that are set in each lane, taken at the end of each group of cells.
part finding, proofs/totals

import ./fixed
import ./fold { Fold }
import ./half { Count, Half, HalfLane, Side, column, has_at, load, store }
import ./numbers { Digits, low_value, value }
import ./ranking { rank_of }
import ./row { Row, both, either, copied, inverse, is_set, majority, select, without, xor }

// What becomes of a cell that's found. It may be `removed`, or `raised` to the next group, and the
// totals then follow it. Otherwise they have to be `recounted`.
pub type Upkeep = recounted | removed | raised

pub type Totals {
  pub readonly groups: Count,
  pub readonly digits: Digits,
  pub readonly upkeep: Upkeep,
  sums: List<Half>,
} where sums.size == groups * digits

pub fn Totals.new(groups: Count, digits: Digits, upkeep: Upkeep) -> Totals {
  Totals { groups, digits, upkeep, sums: row.buffer(groups * digits, half.zeros()) }
}

// A lane's total for the groups that come before this one.
pub spec fn Totals.before(self, group: Int, lane: Int) -> Int {
  sum_before(@sums, @digits, group, lane)
}

spec fn sum_before(sums: [Half], digits: Int, group: Int, lane: Int) -> Int {
  end = group * digits
  if 0 < digits <= end <= sums.size { value(sums[end - digits..end], lane) } else { 0 }
}

// Says that a lane's totals are right for these cells.
pub spec fn Totals.are_of(self, cells: [Bool], group_size: Int, lane: Int) -> Bool {
  every group in 0..=@groups { @before(group, lane) == rank_of(cells, group * group_size) }
}

// Gives every lane the totals of these cells.
pub inline fn Totals.start_at(edit self, cells: [Bool], group_size: Count) {
  claim every lane in 0..half.lanes { @are_of(cells, group_size, lane) }

  var total = 0
  for group in 0..@groups {
    invariant every lane in 0..half.lanes {
      every done in 0..=group { @before(done, lane) == rank_of(cells, done * group_size) }
    }

    for cell in group * group_size..(group + 1) * group_size {
      invariant total == rank_of(cells, cell)

      total += Int(cell < cells.size and cells[cell])
    }

    spec earlier = @sums
    numbers.fill(edit @sums[group * @digits..(group + 1) * @digits], total)
    proof only_one_sum_changes(earlier, @sums, @digits, group)
  }
}

// Returns how many cells are set in this group and the ones before it.
pub inline fn Totals.through(self, group: Size) -> [Half] {
  require group < @groups
  claim result.size == @digits
  claim every lane in 0..half.lanes { value(result, lane) == @before(group + 1, lane) }

  @sums[group * @digits..(group + 1) * @digits]
}

pub inline fn Totals.overall(self) -> [Half] {
  claim result.size == @digits
  claim every lane in 0..half.lanes { value(result, lane) == @before(@groups, lane) }

  @sums[@sums.size - @digits..]
}

// Where every word has the same totals, the first of each digit is enough to restore them.
pub type TotalsSnapshot { words: List<u64>, pub readonly of: ProofOnly<Totals> }
  claim @words.size == @of.sums.size and every i, word in @words { word == @of.sums[i][0] }

pub fn Totals.snapshot(self) -> TotalsSnapshot {
  claim identical(result.of, self)

  TotalsSnapshot { words: @sums.map(digit => digit[0]), of: proof_only(self) }
}

pub inline fn Totals.restore(edit self, snapshot: TotalsSnapshot) {
  require snapshot.words.size == @sums.size
  claim every lane: HalfLane {
    if snapshot.of.groups == @groups and snapshot.of.digits == @digits {
      @are_like(snapshot.of, lane % 64, lane)
    }
  } by {
    same_totals(self, lane, snapshot.of, lane % 64)
  }

  for i, edit digit in @sums {
    invariant every j in 0..i {
      every k in 0..half.words { @sums[j][k] == snapshot.words[j] }
    }

    digit = half.filled(snapshot.words[i])
  }
}

// Says that a lane has the totals that another lane has in the other.
pub spec fn Totals.are_like(self, other: Totals, from: Int, lane: Int) -> Bool {
  every group in 0..=@groups { @before(group, lane) == other.before(group, from) }
}

pub inline fn Totals.fold_in(edit self, high: Totals, fold: Fold) {
  require high.groups == @groups, high.digits == @digits
  claim every seat: HalfLane {
    @are_like(
      if fold.source(seat) < half.lanes { old self } else { high },
      fold.source(seat) % half.lanes,
      seat,
    )
  } by {
    same_totals(
      self,
      seat,
      if fold.source(seat) < half.lanes { old self } else { high },
      fold.source(seat) % half.lanes,
    )
  }

  for i, edit digit in @sums { digit = fold.apply(digit, high.sums[i]) }
}

// Counts the cells afresh. They have to fill the groups exactly.
pub inline fn Totals.count(edit self, cells: [u64], group_size: Count) {
  require group_size % 8 == 0
  claim every lane in 0..half.lanes {
    legal = column(cells, lane)
    if rank_of(legal, @groups * group_size) < 1 << @digits { @are_of(legal, group_size, lane) }
  }

  match @digits {
    3 => @count_with<3>(cells, group_size)
    4 => @count_with<4>(cells, group_size)
    5 => @count_with<5>(cells, group_size)
    6 => @count_with<6>(cells, group_size)
    7 => @count_with<7>(cells, group_size)
    8 => @count_with<8>(cells, group_size)
    9 => @count_with<9>(cells, group_size)
    14 => @count_with<14>(cells, group_size)
    else => @count_with<32>(cells, group_size)
  }
}

simd fn Totals.count_with<digits>(edit self, cells: [u64], group_size: Count) {
  require group_size % 8 == 0, @digits == digits
  claim every lane in 0..half.lanes {
    legal = column(cells, lane)
    if rank_of(legal, @groups * group_size) < 1 << digits { @are_of(legal, group_size, lane) }
  } by {
    prove every group in 0..=@groups {
      rank_of(column(cells, lane), group * group_size)
        <= rank_of(column(cells, lane), @groups * group_size)
    } by {
      ranking.ranks_rise(column(cells, lane), group * group_size, @groups * group_size)
    }
  }

  var total = [[u64(0); half.words]; digits], cell: Size = 0

  edit sums = @sums[..]
  for group in 0..sums.size / digits {
    invariant cell == group * group_size
    invariant every lane in 0..half.lanes {
      is_count(value(total, lane), cells, cell, digits, lane)
    }

    invariant every lane in 0..half.lanes {
      every done in 0..=group {
        is_count(sum_before(sums, digits, done, lane), cells, done * group_size, digits, lane)
      }
    }

    for block in 0..group_size / 8 {
      invariant cell == group * group_size + 8 * block

      eight = cells[cell * half.words..(cell + 8) * half.words]
      prove every lane in 0..half.lanes {
        rank_of(column(cells, lane), cell + 8)
          == rank_of(column(cells, lane), cell) + count_eight(eight, lane)
      } by {
        next_eight(cells, cell, lane)
      }

      add_eight(edit total, eight)
      cell += 8
    }

    fixed.store(edit sums[group * digits..(group + 1) * digits], total)
  }
}

// Takes eight cells at a time through carry-save adders, as in Harley and Seal's bit count.
inline fn add_eight<digits>(edit total: [Half; digits], eight: [u64]) {
  require eight.size == 8 * half.words
  claim every lane in 0..half.lanes {
    sum = value(old total, lane) + count_eight(eight, lane)
    if sum < 1 << digits { value(total, lane) == sum }
  } by {
    digits_of_sum(old total, total, count_eight(eight, lane), digits, lane)
  }

  (ones, twos, fours, eights) = carry_save(total[0], total[1], total[2], eight)
  total[0] = copied(ones)
  total[1] = copied(twos)
  total[2] = copied(fours)
  var carry = copied(eights)
  prove every lane in 0..half.lanes {
    low_value(old total, 3, lane) == low_three(old total, lane)
  } by {
    unfold low_value(old total, 3, lane) 4
  }

  for i in 3..digits {
    invariant total[0] == ones and total[1] == twos and total[2] == fours
    invariant every j in i..digits { total[j] == (old total)[j] }
    invariant every lane in 0..half.lanes {
      is_set(carry, lane) == carries(old total, count_eight(eight, lane), i, lane)
    }

    invariant every j in 3..i {
      every lane in 0..half.lanes {
        is_set(total[j], lane)
          == (is_set((old total)[j], lane) != carries(old total, count_eight(eight, lane), j, lane))
      }
    }

    total[i] = xor(total[i], carry)
    carry = without(carry, total[i])
  }
}

// Adds eight bits to a number of three digits, and returns the four digits of the sum.
inline fn carry_save(
  ones: Half,
  twos: Half,
  fours: Half,
  eight: [u64],
) -> (Half, Half, Half, Half) {
  require eight.size == 8 * half.words
  claim every lane in 0..half.lanes {
    bit(result.0, lane)
        + 2 * bit(result.1, lane)
        + 4 * bit(result.2, lane)
        + 8 * bit(result.3, lane)
      == bit(ones, lane) + 2 * bit(twos, lane) + 4 * bit(fours, lane) + count_eight(eight, lane)
  }

  var low = copied(ones), middle = copied(twos), high = copied(fours)
  first = add_four(edit low, edit middle, eight, 0)
  second = add_four(edit low, edit middle, eight, 4)
  carry = add_two(edit high, first, second)
  (copied(low), copied(middle), copied(high), copied(carry))
}

// Adds four of the bits to a number of two digits, and returns the carry.
inline fn add_four(edit ones: Half, edit twos: Half, bits: [u64], first: Size) -> Half {
  require (first + 4) * half.words <= bits.size
  claim every lane in 0..half.lanes {
    bit(ones, lane) + 2 * bit(twos, lane) + 4 * bit(result, lane)
      == bit(old ones, lane) + 2 * bit(old twos, lane) + count_four(bits, first, lane)
  }

  at = first * half.words
  a = add_two(edit ones, load(bits, at), load(bits, at + half.words))
  b = add_two(edit ones, load(bits, at + 2 * half.words), load(bits, at + 3 * half.words))
  add_two(edit twos, a, b)
}

// Adds two bits to a digit, and returns the carry.
inline fn add_two(edit digit: Half, a: Half, b: Half) -> Half {
  claim every lane in 0..half.lanes {
    bit(digit, lane) + 2 * bit(result, lane) == bit(old digit, lane) + bit(a, lane) + bit(b, lane)
  }

  carry = majority(digit, a, b)
  digit = xor(xor(digit, a), b)
  carry
}
