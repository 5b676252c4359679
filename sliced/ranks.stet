// Draws which of its legal cells each game will play, as a rank from 0.
import ./dice { Dice }
import ./fixed
import ./numbers { Digits, value }
import ./row { Row, both, either, inverse, is_set, majority, select, xor }

// More than half of a lane's tries succeed, so fair dice need this many less than once in 2^1000
// draws.
const most_tries = 1024

pub type Ranks {
  drawn: List<Row>,
  highest: List<Row>,
  pub readonly digits: Digits,
  digits_in_use: Digits,
} where drawn.size == digits and highest.size == digits and digits_in_use <= digits

pub fn Ranks.new(digits: Digits) -> Ranks {
  Ranks {
    drawn: List.filled(digits, row.zeros),
    highest: List.filled(digits, row.ones),
    digits,
    digits_in_use: digits,
  }
}

// Returns the last draw, without the digits that none of its lanes' counts reached.
pub inline fn Ranks.latest(self) -> [Row] { @drawn[..@digits_in_use] }

// Says that a lane's rank is below this count, and that `latest` has enough digits for the count.
pub spec fn Ranks.is_below(self, count: Int, lane: Int) -> Bool {
  value(@latest(), lane) < count < 1 << @latest().size
}

pub inline fn Ranks.reset(edit self) {
  @drawn.fill(row.zeros)
  @highest.fill(row.ones)
}

// Gives each of these lanes a rank below its count, which mustn't be 0, all equally likely. A lane
// takes as many random digits as its highest rank has, and tries again if the result is too large.
// Anything that reused a rejected result, or settled for one after some tries, would be biased.
//
// Any other lane starts with its last rank less its last count, and also tries again if that's too
// large. Its rank is never used, but its tries use up rolls, and so affect the games a seed plays.
pub inline fn Ranks.draw(edit self, edit dice: Dice, counts: [Row], lanes: Row) {
  require counts.size == @digits
  claim every lane in 0..row.lanes {
    if is_set(lanes, lane) and value(counts, lane) > 0 { @is_below(value(counts, lane), lane) }
  }

  match @digits {
    3 => @draw_with<3>(edit dice, counts, lanes)
    4 => @draw_with<4>(edit dice, counts, lanes)
    5 => @draw_with<5>(edit dice, counts, lanes)
    6 => @draw_with<6>(edit dice, counts, lanes)
    7 => @draw_with<7>(edit dice, counts, lanes)
    8 => @draw_with<8>(edit dice, counts, lanes)
    9 => @draw_with<9>(edit dice, counts, lanes)
    14 => @draw_with<14>(edit dice, counts, lanes)
    else => @draw_with<32>(edit dice, counts, lanes)
  }
}

simd fn Ranks.draw_with<digits>(edit self, edit dice: Dice, counts: [Row], lanes: Row) {
  require counts.size == digits, @digits == digits
  claim every lane in 0..row.lanes {
    if is_set(lanes, lane) and value(counts, lane) > 0 { @is_below(value(counts, lane), lane) }
  }

  var drawn = [[u64(0); row.words]; digits], highest = [[u64(0); row.words]; digits]
  var carry = row.build(_ => 0)
  for i in 0..digits {
    (last, minus_count) = (@drawn[i], inverse(@highest[i]))
    drawn[i] = xor(xor(last, minus_count), carry)
    carry = majority(last, minus_count, carry)
  }

  fixed.load(edit highest, counts)
  _ = fixed.decrement(edit highest, row.build(_ => u64.max_value()))
  fixed.store(edit @highest, highest)
  prove every lane in 0..row.lanes {
    value(counts, lane) == 0 or value(highest, lane) == value(counts, lane) - 1
  }

  width = trim(edit highest, edit drawn, lanes)
  @digits_in_use = digits_of(counts, width, lanes)
  redraw(edit drawn, edit dice, highest, width, lanes)
  fixed.store(edit @drawn, drawn)

  prove every lane in 0..row.lanes {
    if value(drawn, lane) < 1 << @digits_in_use { value(@latest(), lane) == value(drawn, lane) }
  } by {
    numbers.fits_low_digits(drawn, @digits_in_use, digits, lane)
    numbers.same_digits(@latest(), lane, drawn, lane, @digits_in_use)
  }
}

// Clears the digits that none of these lanes' highest ranks reach, and returns how many are left.
inline fn trim<digits>(edit highest: [Row; digits], edit drawn: [Row; digits], lanes: Row) -> Size {
  claim result <= digits
  claim every lane in 0..row.lanes {
    if is_set(lanes, lane) {
      value(highest, lane) == value(old highest, lane) and value(highest, lane) < 1 << result
    }
  } by {
    numbers.same_digits(highest, lane, old highest, lane, digits)
    numbers.fits_low_digits(highest, result, digits, lane)
  }

  var width: Size = 0
  for i in reverse 0..digits {
    invariant width == 0 or i < width <= digits
    invariant every j in 0..max(i, width) { highest[j] == (old highest)[j] }
    invariant every j in max(i, width)..digits {
      every k in 0..row.words { highest[j][k] == 0 and (old highest)[j][k] & lanes[k] == 0 }
    }

    if width == 0 and row.has_any(both(highest[i], lanes)) { width = i + 1 }
    if width == 0 {
      drawn[i] = row.build(_ => 0)
      highest[i] = row.build(_ => 0)
    }
  }

  width
}

// A count that's a power of two has one more digit than its highest rank.
inline fn digits_of(counts: [Row], width: Size, lanes: Row) -> Digits {
  require width <= counts.size <= 32
  claim result <= numbers.at_least(counts.size)
  claim every lane in 0..row.lanes {
    if is_set(lanes, lane) and value(counts, lane) <= 1 << width {
      value(counts, lane) < 1 << result
    }
  } by {
    numbers.fits_low_digits(counts, width, counts.size, lane)
    numbers.fits_low_digits(counts, min(width + 1, counts.size), counts.size, lane)
  }

  needs_another = width < counts.size and row.has_any(both(counts[width], lanes))
  numbers.at_least(width + Int(needs_another))
}

// Draws in these lanes, and then again in any lane that's above its highest rank.
inline fn redraw<digits>(
  edit drawn: [Row; digits],
  edit dice: Dice,
  highest: [Row; digits],
  width: Size,
  lanes: Row,
) {
  claim every lane in 0..row.lanes { value(drawn, lane) <= value(highest, lane) }

  var reached = row.build(_ => 0), in_use = [[u64(0); row.words]; digits]
  for i in reverse 0..digits {
    reached = either(reached, highest[i])
    in_use[i] = row.copied(reached)
  }

  var rolling = dice.copied(), waiting = row.copied(lanes)
  for _ in 0..most_tries {
    for i in reverse 0..digits {
      if i < width {
        drawn[i] = select(waiting, both(rolling.roll(), in_use[i]), drawn[i])
      }
    }

    waiting = fixed.is_less(highest, drawn)
    if not row.has_any(waiting) {
      prove every lane in 0..row.lanes { not is_set(waiting, lane) }
      dice = rolling.copied()
      return
    }
  }

  panic("the dice are stuck")
}
