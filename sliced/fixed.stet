// Arithmetic on numbers that have a fixed count of digits, for the busiest loops. Such a number
// stays in the processor's registers, unless it's passed as a slice, as it would be to `numbers`.
import ./numbers { low_value, value }
import ./row { both, held, inverse, is_set, majority, xor }

pub inline fn load<digits, n>(edit number: [[u64; n]; digits], from: [[u64; n]]) {
  require from.size == digits
  claim number == from

  for i in 0..digits {
    invariant every j in 0..i { number[j] == from[j] }

    number[i] = held(from[i])
  }
}

pub inline fn store<digits, n>(edit to: [[u64; n]], number: [[u64; n]; digits]) {
  require to.size == digits
  claim to == number

  for i in 0..digits {
    invariant every j in 0..i { to[j] == number[j] }

    to[i] = held(number[i])
  }
}

// Takes one away in these lanes, and returns those that were at zero.
pub inline fn decrement<digits, n>(edit number: [[u64; n]; digits], lanes: [u64; n]) -> [u64; n] {
  claim every lane in 0..64 * n {
    numbers.is_decrement(old number, number, lanes, result, lane)
  } by {
    numbers.digits_of_decrement(old number, number, lanes, digits, lane)
  }

  var borrow = held(lanes)
  for i in 0..digits {
    invariant numbers.is_decrementing(old number, number, lanes, borrow, i)

    number[i] = xor(number[i], borrow)
    borrow = both(borrow, number[i])
  }

  held(borrow)
}

// Returns the lanes in which a is less than b.
pub inline fn is_less<digits, n>(a: [[u64; n]; digits], b: [[u64; n]; digits]) -> [u64; n] {
  claim every lane in 0..64 * n { is_set(result, lane) == (value(a, lane) < value(b, lane)) }

  var borrow = [u64(0); n]
  for i in 0..digits {
    invariant every lane in 0..64 * n {
      is_set(borrow, lane) == (low_value(a, i, lane) < low_value(b, i, lane))
    }

    borrow = majority(inverse(a[i]), b[i], borrow)
  }

  held(borrow)
}
