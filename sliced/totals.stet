// Running totals of the cells that are set in each lane, taken at the end of each group of cells.
import ./fold { Fold }
import ./half { Half, Side, load, store }
import ./row { Row, both, either, held, inverse, majority, select, without, xor }

// What becomes of a cell that's found. It may be `removed`, or `raised` to the next group, and the
// totals then follow it. Otherwise they have to be `recounted`.
pub type Upkeep = recounted | removed | raised

pub type Totals { pub readonly digits: Size, pub readonly upkeep: Upkeep, numbers: List<Half> }

pub fn Totals.new(groups: Size, digits: Size, upkeep: Upkeep) -> Totals {
  Totals { digits, upkeep, numbers: row.buffer(groups * digits, half.zeros()) }
}

// Gives every lane these counts for its groups.
pub inline fn Totals.start_at(edit self, counts: [Int]) {
  var total = 0
  for group, count in counts {
    total += count
    for i, edit digit in @numbers.chunk(group, @digits) {
      digit = if (total >> i) & 1 == 1 { half.ones() } else { half.zeros() }
    }
  }
}

// Returns how many cells are set in this group and the ones before it.
pub inline fn Totals.through(self, group: Size) -> [Half] { @numbers.chunk(group, @digits) }

pub inline fn Totals.overall(self) -> [Half] { @numbers.last_items(@digits) }

// Where every lane has the same totals, a word of each digit is enough to restore them.
pub fn Totals.snapshot(self) -> List<u64> { @numbers.map(digit => digit[0]) }

pub inline fn Totals.restore(edit self, snapshot: [u64]) {
  for i, edit digit in @numbers { digit = half.filled(snapshot[i]) }
}

pub inline fn Totals.fold_in(edit self, high: Totals, fold: Fold) {
  for i, edit digit in @numbers { digit = fold.apply(digit, high.numbers[i]) }
}

// Counts the cells afresh. They have to fill the groups exactly.
pub inline fn Totals.count(edit self, cells: [u64], group_size: Size) {
  match @digits {
    3 => count_with<3>(cells, group_size, edit @numbers)
    4 => count_with<4>(cells, group_size, edit @numbers)
    5 => count_with<5>(cells, group_size, edit @numbers)
    6 => count_with<6>(cells, group_size, edit @numbers)
    7 => count_with<7>(cells, group_size, edit @numbers)
    8 => count_with<8>(cells, group_size, edit @numbers)
    9 => count_with<9>(cells, group_size, edit @numbers)
    14 => count_with<14>(cells, group_size, edit @numbers)
    else => count_with<32>(cells, group_size, edit @numbers)
  }
}

// Takes eight cells at a time through carry-save adders, as in Harley and Seal's bit count.
simd fn count_with<digits>(cells: [u64], group_size: Size, edit numbers: [Half]) {
  require group_size % 8 == 0

  var total = [[u64(0); half.words]; digits], at = 0
  for group in 0..numbers.size / digits {
    for _ in 0..group_size / 8 {
      eight = cells[at..at + 8 * half.words]
      at += eight.size
      var twos = [[u64(0); half.words]; 4]
      for i in 0..4 {
        (a, b) = (load(eight, 2 * i * half.words), load(eight, (2 * i + 1) * half.words))
        twos[i] = add_two(edit total[0], a, b)
      }

      fours = add_two(edit total[1], twos[0], twos[1])
      more_fours = add_two(edit total[1], twos[2], twos[3])
      var carry = add_two(edit total[2], fours, more_fours)
      for i in 3..digits {
        total[i] = xor(total[i], carry)
        carry = without(carry, total[i])
      }
    }

    edit kept = numbers.chunk(group, digits)
    for i in 0..digits { kept[i] = held(total[i]) }
  }
}

// Adds two bits to a digit, and returns the carry.
inline fn add_two(edit digit: Half, a: Half, b: Half) -> Half {
  carry = majority(digit, a, b)
  digit = xor(xor(digit, a), b)
  carry
}

// Finds the group that holds the cell of each lane's rank, and that cell's rank within the group.
// Only the given lanes are in any group. The ranks may leave out digits that none of those lanes'
// totals reach.
pub inline fn Totals.find(edit self, ranks: [Row], side: Side, lanes: Half, edit found: Found) {
  match ranks.size {
    3 => @find_with<3>(ranks, side, lanes, edit found)
    4 => @find_with<4>(ranks, side, lanes, edit found)
    5 => @find_with<5>(ranks, side, lanes, edit found)
    6 => @find_with<6>(ranks, side, lanes, edit found)
    7 => @find_with<7>(ranks, side, lanes, edit found)
    8 => @find_with<8>(ranks, side, lanes, edit found)
    9 => @find_with<9>(ranks, side, lanes, edit found)
    14 => @find_with<14>(ranks, side, lanes, edit found)
    else => @find_with<32>(ranks, side, lanes, edit found)
  }
}

// `in_group` has a half for each group, with the lanes whose cell is in it. `rank` only
// needs enough digits for one group.
pub data Found { in_group: List<u64>, rank: List<Half> }

simd fn Totals.find_with<digits>(
  edit self,
  ranks: [Row],
  side: Side,
  lanes: Half,
  edit found: Found,
) {
  require ranks.size == digits, digits <= @digits

  var rank = [[u64(0); half.words]; digits], passed = [[u64(0); half.words]; digits]

  // The other lanes get the largest rank, which is below no total.
  for i in 0..digits { rank[i] = either(half.of(ranks[i], side), inverse(lanes)) }

  // A cell that's raised still counts in the totals of all later groups.
  is_raised = if @upkeep is :raised { half.ones() } else { half.zeros() }
  var was_below = half.zeros(), at = 0
  for group in 0..found.in_group.size / half.words {
    edit total = @numbers[at..at + digits]
    at += @digits
    var is_below = half.zeros()
    for i in 0..digits { is_below = majority(inverse(rank[i]), total[i], is_below) }
    for i in 0..min(4, digits) { passed[i] = select(is_below, passed[i], total[i]) }
    if found.rank.size > 4 {
      for i in 4..digits { passed[i] = select(is_below, passed[i], total[i]) }
    }

    store(edit found.in_group, group * half.words, without(is_below, was_below))
    if @upkeep is not :recounted {
      var borrow = without(is_below, both(was_below, is_raised))
      for i in 0..digits {
        before = held(total[i])
        total[i] = xor(before, borrow)
        borrow = without(borrow, before)
      }
    }

    was_below = held(is_below)
  }

  var borrow = half.zeros()
  for i in 0..digits {
    if i < found.rank.size { found.rank[i] = xor(xor(rank[i], passed[i]), borrow) }
    borrow = majority(inverse(rank[i]), passed[i], borrow)
  }

  for i in digits..found.rank.size { found.rank[i] = half.zeros() }
}
