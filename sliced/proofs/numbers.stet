part of numbers

// Whether taking one away borrows from this digit.
spec fn borrows<n>(number: [[u64; n]], lanes: [u64], digit: Int, lane: Int) -> Bool {
  require 0 <= digit <= number.size

  is_set(lanes, lane) and low_value(number, digit, lane) == 0
}

// Describes a decrement that has got as far as this digit.
pub spec fn is_decrementing<n>(
  before: [[u64; n]],
  now: [[u64; n]],
  lanes: [u64],
  borrow: [u64],
  digit: Int,
) -> Bool {
  0 <= digit <= before.size
    and now.size == before.size
    and (every i in digit..now.size { now[i] == before[i] })
    and (every lane in 0..64 * n { is_set(borrow, lane) == borrows(before, lanes, digit, lane) })
    and every i in 0..digit {
      every lane in 0..64 * n {
        is_set(now[i], lane) == (is_set(before[i], lane) != borrows(before, lanes, i, lane))
      }
    }
}

pub proof fn digits_of_decrement<n>(
  before: [[u64; n]],
  after: [[u64; n]],
  lanes: [u64],
  digits: Int,
  lane: Int,
) {
  require 0 <= digits <= before.size, digits <= after.size
  require every j in 0..digits {
    is_set(after[j], lane) == (is_set(before[j], lane) != borrows(before, lanes, j, lane))
  }

  claim low_value(after, digits, lane)
    == if borrows(before, lanes, digits, lane) {
      (1 << digits) - 1
    } else {
      low_value(before, digits, lane) - Int(is_set(lanes, lane))
    }

  if digits > 0 { digits_of_decrement(before, after, lanes, digits - 1, lane) }
}

pub proof fn fits_low_digits<n>(number: [[u64; n]], low: Int, digits: Int, lane: Int) {
  require 0 <= low <= digits <= number.size

  spec fits = low_value(number, digits, lane) < 1 << low
  claim fits == every i in low..digits { not is_set(number[i], lane) }
  claim if fits {
    low_value(number, digits, lane) == low_value(number, low, lane)
  }

  if digits > low { fits_low_digits(number, low, digits - 1, lane) }
}

pub proof fn same_digits<m, n>(a: [[u64; m]], in_a: Int, b: [[u64; n]], in_b: Int, digits: Int) {
  require 0 <= digits <= a.size, digits <= b.size
  require every i in 0..digits { is_set(a[i], in_a) == is_set(b[i], in_b) }
  claim low_value(a, digits, in_a) == low_value(b, digits, in_b)

  if digits > 0 { same_digits(a, in_a, b, in_b, digits - 1) }
}

pub spec fn difference_digit<n>(a: [[u64; n]], b: [[u64; n]], i: Int, lane: Int) -> Bool {
  require 0 <= i < a.size, i < b.size

  (is_set(a[i], lane) != is_set(b[i], lane)) != (low_value(a, i, lane) < low_value(b, i, lane))
}

pub proof fn digits_of_difference<n>(
  a: [[u64; n]],
  b: [[u64; n]],
  c: [[u64; n]],
  digits: Int,
  lane: Int,
) {
  require 0 <= digits <= a.size, digits <= b.size, digits <= c.size
  require every i in 0..digits { is_set(c[i], lane) == difference_digit(a, b, i, lane) }
  claim is_difference(a, b, c, digits, lane)

  if digits > 0 { digits_of_difference(a, b, c, digits - 1, lane) }
}

pub proof fn four_low_digits<n>(number: [[u64; n]], digits: Int, lane: Int) {
  require digits <= number.size
  claim if digits >= 4 {
    low_value(number, digits, lane) % 16 == low_value(number, 4, lane) and (1 << digits) % 16 == 0
  }

  if digits > 4 { four_low_digits(number, digits - 1, lane) }
}

pub proof fn all_ones_is_largest<n>(number: [[u64; n]], digits: Int, lane: Int) {
  require 0 <= digits <= number.size, every i in 0..digits { is_set(number[i], lane) }
  claim low_value(number, digits, lane) == (1 << digits) - 1

  if digits > 0 { all_ones_is_largest(number, digits - 1, lane) }
}

spec fn halved(whole: Size, times: Int) -> Int {
  claim result >= 0

  if times <= 0 { whole } else { halved(whole, times - 1) / 2 }
}

proof fn digits_of_value<n>(number: [[u64; n]], whole: Size, digits: Int, lane: Int) {
  require 0 <= digits <= number.size
  require every i in 0..digits { is_set(number[i], lane) == (halved(whole, i) % 2 == 1) }
  claim low_value(number, digits, lane) + halved(whole, digits) * (1 << digits) == whole
  claim if whole < 1 << digits { low_value(number, digits, lane) == whole }

  if digits > 0 { digits_of_value(number, whole, digits - 1, lane) }
}

// Whether adding one carries into this digit.
spec fn carries<n>(number: [[u64; n]], lanes: [u64], digit: Int, lane: Int) -> Bool {
  require 0 <= digit <= number.size

  is_set(lanes, lane) and low_value(number, digit, lane) == (1 << digit) - 1
}

proof fn digits_of_increment<n>(
  before: [[u64; n]],
  after: [[u64; n]],
  lanes: [u64],
  digits: Int,
  lane: Int,
) {
  require 0 <= digits <= before.size, digits <= after.size
  require every j in 0..digits {
    is_set(after[j], lane) == (is_set(before[j], lane) != carries(before, lanes, j, lane))
  }

  claim low_value(after, digits, lane)
    == if carries(before, lanes, digits, lane) {
      0
    } else {
      low_value(before, digits, lane) + Int(is_set(lanes, lane))
    }

  if digits > 0 { digits_of_increment(before, after, lanes, digits - 1, lane) }
}
