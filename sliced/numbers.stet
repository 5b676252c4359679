// Arithmetic on a separate number in each lane. A number is a list of rows, or of halves of rows,
// with one for each of its binary digits, lowest first. A result wraps around if it has too few
// digits.
part proofs/numbers

import ./counting
import ./half { Half, Side }
import ./row { Lane, Row, both, copied, inverse, is_set, majority, without, xor }

// How many digits a number may have. The busiest loops have a version for each.
pub type Digits = Int where 3 <= it <= 9 or it == 14 or it == 32

// Returns enough digits to reach the limit.
pub fn digits_for(limit: Size) -> Digits {
  claim limit < 1 << result

  at_least(u32(limit).bit_width())
}

pub inline fn at_least(needed: Int) -> Digits {
  require needed <= 32

  if needed <= 9 { max(3, needed) } else if needed <= 14 { 14 } else { 32 }
}

pub fn zero(limit: Size) -> List<Row> { List.filled(digits_for(limit), row.zeros) }

// What the first digits of a number come to in one lane.
pub spec fn low_value<n>(number: [[u64; n]], digits: Int, lane: Int) -> Int {
  require 0 <= digits <= number.size
  claim 0 <= result < 1 << digits

  if digits == 0 { return 0 }
  low_value(number, digits - 1, lane)
    + if is_set(number[digits - 1], lane) { 1 << (digits - 1) } else { 0 }
}

pub spec fn value<n>(number: [[u64; n]], lane: Int) -> Int { low_value(number, number.size, lane) }

// Gives every lane the same value.
pub inline fn fill<n>(edit number: [[u64; n]], wanted: Size) {
  require number.size <= 32, wanted < 1 << number.size
  claim every lane in 0..64 * n { value(number, lane) == wanted } by {
    digits_of_value(number, wanted, number.size, lane)
  }

  var rest = wanted
  for i, edit digit in number {
    invariant rest == halved(wanted, i)
    invariant every j in 0..i {
      every lane in 0..64 * n { is_set(number[j], lane) == (halved(wanted, j) % 2 == 1) }
    }

    digit = row.of_size<n>(_ => if rest % 2 == 1 { u64.max_value() } else { 0 })
    rest /= 2
  }
}

// Adds one in these lanes.
pub inline fn increment<n>(edit number: [[u64; n]], lanes: [u64; n]) {
  claim every lane in 0..64 * n {
    sum = value(old number, lane) + Int(is_set(lanes, lane))
    value(number, lane) == if sum < 1 << number.size { sum } else { 0 }
  } by {
    digits_of_increment(old number, number, lanes, number.size, lane)
  }

  var carry = copied(lanes)
  for i, edit digit in number {
    invariant every lane in 0..64 * n { is_set(carry, lane) == carries(old number, lanes, i, lane) }

    before = copied(digit)
    digit = xor(before, carry)
    carry = both(carry, before)
  }
}

pub spec fn is_decrement<n>(
  before: [[u64; n]],
  after: [[u64; n]],
  lanes: [u64],
  wrapped: [u64],
  lane: Int,
) -> Bool {
  exact = value(before, lane) - Int(is_set(lanes, lane))
  is_set(wrapped, lane) == (exact < 0)
    and value(after, lane) == if exact < 0 { (1 << before.size) - 1 } else { exact }
}

// Takes one away in these lanes, and returns those that were at zero.
pub inline fn decrement<n>(edit number: [[u64; n]], lanes: [u64; n]) -> [u64; n] {
  claim every lane in 0..64 * n { is_decrement(old number, number, lanes, result, lane) } by {
    digits_of_decrement(old number, number, lanes, number.size, lane)
  }

  var borrow = copied(lanes)
  for i, edit digit in number {
    invariant is_decrementing(old number, number, lanes, borrow, i)

    before = copied(digit)
    digit = xor(before, borrow)
    borrow = without(borrow, before)
  }

  copied(borrow)
}

// Says that c is a less b, as far as these low digits go.
pub spec fn is_difference<n>(
  a: [[u64; n]],
  b: [[u64; n]],
  c: [[u64; n]],
  digits: Int,
  lane: Int,
) -> Bool {
  require 0 <= digits <= a.size, digits <= b.size, digits <= c.size

  exact = low_value(a, digits, lane) - low_value(b, digits, lane)
  low_value(c, digits, lane) == if exact < 0 { exact + (1 << digits) } else { exact }
}

// Returns the lanes in which a is less than b.
pub inline fn is_less<n>(a: [[u64; n]], b: [[u64; n]]) -> [u64; n] {
  require a.size == b.size
  claim every lane in 0..64 * n { is_set(result, lane) == (value(a, lane) < value(b, lane)) }

  var borrow = [u64(0); n]
  for i in 0..a.size {
    invariant every lane in 0..64 * n {
      is_set(borrow, lane) == (low_value(a, i, lane) < low_value(b, i, lane))
    }

    borrow = majority(inverse(a[i]), b[i], borrow)
  }

  copied(borrow)
}

// Returns the lanes in which the number is this value.
pub inline fn equals(number: [Row], wanted: Size) -> Row {
  claim every lane: Lane { is_set(result, lane) == (value(number, lane) == wanted) }

  var same = row.ones, rest = wanted
  for i, digit in number {
    invariant 0 <= wanted - (rest << i) < 1 << i
    invariant every lane: Lane {
      is_set(same, lane) == (low_value(number, i, lane) == wanted - (rest << i))
    }

    bit: u64 = if rest % 2 == 1 { u64.max_value() } else { 0 }
    same = row.build(k => same[k] & ~(digit[k] ^ bit))
    rest /= 2
  }

  if rest == 0 { same } else { row.zeros }
}

pub spec fn lanes_with(number: [Row], lanes: Row, wanted: Int) -> Int {
  opaque

  range_list(0, row.lanes).count(lane => is_set(lanes, lane) and value(number, lane) == wanted)
}

proof fn bits_count_lanes(number: [Row], lanes: Row, wanted: Int, bits: Row) {
  require every lane: Lane {
    is_set(bits, lane) == (is_set(lanes, lane) and value(number, lane) == wanted)
  }

  claim row.size_of(bits) == lanes_with(number, lanes, wanted)

  counting.size_counts_lanes(bits)
}

// Returns how many of these lanes have each value up to the limit, or none if any is above it.
pub inline fn histogram(number: [Row], lanes: Row, limit: Size) -> List<Int>? {
  claim if result is some(counts) { counts.sum() == row.size_of(lanes) }
  claim if result is some(counts) {
    counts.size == limit + 1
      and every at, count in counts { count == lanes_with(number, lanes, at) }
  }

  var uncounted = copied(lanes), counts = List.filled(limit + 1, 0)
  for at in 0..counts.size {
    invariant counts.sum() + row.size_of(uncounted) == row.size_of(lanes)

    // The smaller values have their final counts, and only their lanes have been taken.
    invariant every done in 0..at { counts[done] == lanes_with(number, lanes, done) }
    invariant every lane: Lane {
      is_set(uncounted, lane) == (is_set(lanes, lane) and value(number, lane) >= at)
    }

    these = take_lanes(edit uncounted, equals(number, at))
    counts[at] = row.count(these)
    proof bits_count_lanes(number, lanes, at, these)
    if not row.has_any(uncounted) {
      prove every later in at + 1..counts.size { lanes_with(number, lanes, later) == 0 } by {
        bits_count_lanes(number, lanes, later, uncounted)
      }

      return counts
    }
  }

  none
}

// Removes these lanes, and returns those of them that were there.
inline fn take_lanes(edit from: Row, lanes: Row) -> Row {
  claim row.size_of(result) + row.size_of(from) == row.size_of(old from)
  claim every lane: Lane {
    is_set(result, lane) == (is_set(old from, lane) and is_set(lanes, lane))
      and is_set(from, lane) == (is_set(old from, lane) and not is_set(lanes, lane))
  }

  taken = both(from, lanes)
  from = without(from, lanes)
  proof row.sizes_add(old from, taken, from, row.words)
  copied(taken)
}

// Returns the lanes in which the number isn't zero.
pub inline fn is_positive(number: [Row]) -> Row {
  claim every lane: Lane { is_set(result, lane) == (value(number, lane) > 0) }

  var any_set = row.build(_ => 0)
  for i, digit in number {
    invariant every lane: Lane { is_set(any_set, lane) == (low_value(number, i, lane) > 0) }

    any_set = row.either(any_set, digit)
  }

  copied(any_set)
}

// Stores the digits of one side's numbers in those of whole rows.
pub inline fn store_side(edit whole: [Row], side: Side, part: [Half]) {
  require part.size == whole.size
  claim every lane: Lane {
    value(whole, lane)
      == if lane / half.lanes == side {
        value(part, lane % half.lanes)
      } else {
        value(old whole, lane)
      }
  } by {
    if lane / half.lanes == side {
      same_digits(whole, lane, part, lane % half.lanes, whole.size)
    } else {
      same_digits(whole, lane, old whole, lane, whole.size)
    }
  }

  for i, digit in part {
    invariant every j in 0..whole.size {
      every k in 0..row.words {
        whole[j][k]
          == if j < i and k / half.words == side {
            part[j][k % half.words]
          } else {
            (old whole)[j][k]
          }
      }
    }

    half.store(edit whole[i], side * half.words, digit)
  }
}
