// Arithmetic on numbers that have a fixed count of digits, for the busiest loops. Such a number
// stays in the processor's registers, unless it's passed as a slice, as it would be to `numbers`.
import ./numbers { low_value, value }
import ./row { both, copied, inverse, is_set, majority, xor }

pub inline fn load<digits, n>(edit number: [[u64; n]; digits], from: [[u64; n]]) {
  require from.size == digits
  claim number == from

  for i in 0..digits { number[i] = copied(from[i]) }
}

pub inline fn store<digits, n>(edit to: [[u64; n]], number: [[u64; n]; digits]) {
  require to.size == digits
  claim to == number

  for i in 0..digits { to[i] = copied(number[i]) }
}

// Takes one away in these lanes, and returns those that were at zero.
pub inline fn decrement<digits, n>(edit number: [[u64; n]; digits], lanes: [u64; n]) -> [u64; n] {
  claim every lane in 0..64 * n {
    numbers.is_decrement(old number, number, lanes, result, lane)
  } by {
    numbers.digits_of_decrement(old number, number, lanes, digits, lane)
  }

  var borrow = copied(lanes)
  for i in 0..digits {
    invariant numbers.is_decrementing(old number, number, lanes, borrow, i)

    number[i] = xor(number[i], borrow)
    borrow = both(borrow, number[i])
  }

  copied(borrow)
}

// Returns the lanes in which a is less than b.
pub inline fn is_less<digits, n>(a: [[u64; n]; digits], b: [[u64; n]; digits]) -> [u64; n] {
  claim every lane in 0..64 * n { is_set(result, lane) == (value(a, lane) < value(b, lane)) }

  var borrow = [u64(0); n]
  for i in 0..digits {
    invariant every lane in 0..64 * n {
      is_set(borrow, lane) == (low_value(a, i, lane) < low_value(b, i, lane))
    }

    borrow = majority(inverse(a[i]), b[i], borrow)
  }

  copied(borrow)
}

// Takes b from a. The low digits come out right, whatever the high ones hold.
pub inline fn subtract<digits, n>(edit a: [[u64; n]; digits], b: [[u64; n]; digits]) {
  claim every lane in 0..64 * n {
    every low in 0..=digits { numbers.is_difference(old a, b, a, low, lane) }
  }

  var borrow = [u64(0); n]
  for i in 0..digits {
    invariant every j in i..digits { a[j] == (old a)[j] }
    invariant every lane in 0..64 * n {
      is_set(borrow, lane) == (low_value(old a, i, lane) < low_value(b, i, lane))
    }

    invariant every j in 0..i {
      every lane in 0..64 * n {
        is_set(a[j], lane) == numbers.difference_digit(old a, b, j, lane)
      }
    }

    before = copied(a[i])
    a[i] = xor(xor(before, b[i]), borrow)
    borrow = majority(inverse(before), b[i], borrow)
  }
}

// Stores a number in one that may have more digits, or fewer.
pub inline fn resize<digits, n>(edit to: [[u64; n]], number: [[u64; n]; digits]) {
  spec low = min(digits, (old to).size)
  claim every lane in 0..64 * n { value(to, lane) == low_value(number, low, lane) } by {
    numbers.same_digits(to, lane, number, lane, low)
    numbers.fits_low_digits(to, low, to.size, lane)
  }

  for i in 0..digits {
    invariant every j in 0..min(i, to.size) { to[j] == number[j] }

    if i < to.size { to[i] = copied(number[i]) }
  }

  for i in digits..to.size { to[i] = row.of_size<n>(_ => 0) }
}
