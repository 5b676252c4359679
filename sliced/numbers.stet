// Arithmetic on a separate number in each lane. A number is a list of rows, one for each of its
// binary digits, lowest first.
import ./row { Lane, Row, both, either }

// Rows are counted seven at a time, since that's the most that three digits can hold.
pub const group_size = 7

// A number from 0 to 7.
pub type Small = [Row; 3]

// Returns enough digits to reach the limit. The busiest loops have a version for each answer.
pub fn digits_for(limit: Size) -> Size {
  needed = u32(limit).bit_width()
  if needed <= 9 { max(3, needed) } else if needed <= 14 { 14 } else { 32 }
}

pub fn zero(limit: Size) -> List<Row> { List.filled(digits_for(limit), row.zeros) }

pub fn in_lane(number: [Row], lane: Lane) -> Int {
  var value = 0
  for digit in reverse number { value = 2 * value + Int(row.has(digit, lane)) }
  value
}

// Counts how many of a group's rows are set in each lane.
pub inline fn count_group(group: [Row]) -> Small {
  require group.size == group_size

  (low_a, twos_a) = full_add(group[0], group[1], group[2])
  (low_b, twos_b) = full_add(group[3], group[4], group[5])
  (units, twos_c) = full_add(low_a, low_b, group[6])
  (twos, fours) = full_add(twos_a, twos_b, twos_c)
  [units, twos, fours]
}

// Counts how many of these rows are set in each lane.
pub inline fn count(rows: [Row]) -> List<Row> {
  require rows.size % group_size == 0

  var total = zero(rows.size)
  for group in rows.chunks(group_size) { add(edit total, count_group(group)) }
  total
}

// The sum wraps around if the number has too few digits for it.
pub inline fn add(edit number: [Row], small: Small) {
  require number.size >= 3

  var carry = row.zeros
  for i in 0..3 { (number[i], carry) = full_add(number[i], small[i], carry) }
  increment(edit number[3..], carry)
}

// Adds one in these lanes.
pub inline fn increment(edit number: [Row], lanes: Row) {
  var carry = lanes
  for edit digit in number { (digit, carry) = full_add(digit, row.zeros, carry) }
}

// Returns the lanes that went below zero, in which the number has wrapped around.
pub inline fn subtract(edit number: [Row], small: Small) -> Row {
  require number.size >= 3

  var borrow = row.zeros
  for i in 0..3 {
    (number[i], borrow) = full_subtract(number[i], small[i], borrow)
  }

  for edit digit in number[3..] { (digit, borrow) = full_subtract(digit, row.zeros, borrow) }
  borrow
}

// Returns the lanes in which a is less than b.
pub inline fn is_less(a: [Row], b: [Row]) -> Row {
  require a.size == b.size

  var borrow = row.zeros
  for i in 0..a.size { borrow = full_subtract(a[i], b[i], borrow).1 }
  borrow
}

// Returns the lanes in which the number is this value.
pub inline fn equals(number: [Row], value: Size) -> Row {
  var same = row.ones, rest = value
  for digit in number {
    wanted: u64 = if rest % 2 == 1 { u64.max_value() } else { 0 }
    same = row.build(k => same[k] & ~(digit[k] ^ wanted))
    rest /= 2
  }

  if rest == 0 { same } else { row.zeros }
}

// Returns the sum's digit and the carry.
inline fn full_add(a: Row, b: Row, c: Row) -> (Row, Row) {
  (row.build(k => a[k] ^ b[k] ^ c[k]), row.build(k => majority(a[k], b[k], c[k])))
}

// Returns the digit of a - b - c and the borrow.
inline fn full_subtract(a: Row, b: Row, c: Row) -> (Row, Row) {
  (row.build(k => a[k] ^ b[k] ^ c[k]), row.build(k => majority(~a[k], b[k], c[k])))
}

inline fn majority(a: u64, b: u64, c: u64) -> u64 { (a & b) | (c & (a ^ b)) }
