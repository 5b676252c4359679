// Arithmetic on a separate number in each lane. A number is a list of rows, or of halves of rows,
// with one for each of its binary digits, lowest first. A result wraps around if it has too few
// digits.
import ./row { Lane, Row, both, held, inverse, majority, without, xor }

// Returns enough digits to reach the limit. The busiest loops have a version for each answer.
pub fn digits_for(limit: Size) -> Size {
  needed = u32(limit).bit_width()
  if needed <= 9 { max(3, needed) } else if needed <= 14 { 14 } else { 32 }
}

pub fn zero(limit: Size) -> List<Row> { List.filled(digits_for(limit), row.zeros) }

pub fn in_lane(number: [Row], lane: Lane) -> Int {
  var value = 0
  for digit in reverse number { value = 2 * value + Int(row.has(digit, lane)) }
  value
}

// Adds one in these lanes.
pub inline fn increment<n>(edit number: [[u64; n]], lanes: [u64; n]) {
  var carry = held(lanes)
  for edit digit in number {
    before = held(digit)
    digit = xor(before, carry)
    carry = both(carry, before)
  }
}

// Takes one away in these lanes, and returns those that were at zero.
pub inline fn decrement<n>(edit number: [[u64; n]], lanes: [u64; n]) -> [u64; n] {
  var borrow = held(lanes)
  for edit digit in number {
    before = held(digit)
    digit = xor(before, borrow)
    borrow = without(borrow, before)
  }

  held(borrow)
}

// Returns the lanes in which a is less than b.
pub inline fn is_less<n>(a: [[u64; n]], b: [[u64; n]]) -> [u64; n] {
  require a.size == b.size

  var borrow = [u64(0); n]
  for i in 0..a.size { borrow = majority(inverse(a[i]), b[i], borrow) }
  held(borrow)
}

// Returns the lanes in which the number is this value.
pub inline fn equals(number: [Row], value: Size) -> Row {
  var same = row.ones, rest = value
  for digit in number {
    wanted: u64 = if rest % 2 == 1 { u64.max_value() } else { 0 }
    same = row.build(k => same[k] & ~(digit[k] ^ wanted))
    rest /= 2
  }

  if rest == 0 { same } else { row.zeros }
}

// Returns how many of these lanes have each value up to the limit, or none if any is above it.
pub inline fn histogram(number: [Row], lanes: Row, limit: Size) -> List<Int>? {
  claim if result is some(counts) { counts.sum() == row.size_of(lanes) }

  var uncounted = held(lanes), counts = List.filled(limit + 1, 0)
  for value in 0..counts.size {
    invariant counts.sum() + row.size_of(uncounted) == row.size_of(lanes)
    invariant every later in value..counts.size { counts[later] == 0 }

    these = both(uncounted, equals(number, value))
    counts[value] = row.count(these)
    proof row.sizes_add(uncounted, these, without(uncounted, these), row.words)
    uncounted = without(uncounted, these)
    if not row.has_any(uncounted) { return counts }
  }

  none
}
