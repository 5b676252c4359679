// Draws which of its legal cells each game will play, as a rank from 0.
import ./dice { Dice }
import ./numbers
import ./row { Row, both, either, inverse, majority, select, without, xor }

// More than half of a lane's tries succeed, so fair dice need this many less than once in 2^1000
// draws.
const most_tries = 1024

// Both are numbers with as many digits as `numbers.digits_for` gives.
pub type Ranks { drawn: List<Row>, highest: List<Row>, digits_in_use: Size = 0 }
  where highest.size == drawn.size

pub fn Ranks.new(digits: Size) -> Ranks {
  Ranks { drawn: List.filled(digits, row.zeros), highest: List.filled(digits, row.ones) }
}

// Returns the last draw, without the digits that none of its lanes' counts reached.
pub inline fn Ranks.latest(self) -> [Row] { @drawn[..@digits_in_use] }

pub inline fn Ranks.reset(edit self) {
  @drawn.fill(row.zeros)
  @highest.fill(row.ones)
}

// Gives each of these lanes a rank below its count, which mustn't be 0, all equally likely. A lane
// takes as many random digits as its highest rank has, and tries again if the result is too large.
// Anything that reused a rejected result, or settled for one after some tries, would be biased.
//
// Any other lane starts with its last rank less its last count, and also tries again if that's too
// large. Its rank is never used, but its tries use up rolls, and so affect the games a seed plays.
pub inline fn Ranks.draw(edit self, edit dice: Dice, counts: [Row], lanes: Row) {
  match counts.size {
    3 => @draw_with<3>(edit dice, counts, lanes)
    4 => @draw_with<4>(edit dice, counts, lanes)
    5 => @draw_with<5>(edit dice, counts, lanes)
    6 => @draw_with<6>(edit dice, counts, lanes)
    7 => @draw_with<7>(edit dice, counts, lanes)
    8 => @draw_with<8>(edit dice, counts, lanes)
    9 => @draw_with<9>(edit dice, counts, lanes)
    14 => @draw_with<14>(edit dice, counts, lanes)
    else => @draw_with<32>(edit dice, counts, lanes)
  }
}

simd fn Ranks.draw_with<digits>(edit self, edit dice: Dice, counts: [Row], lanes: Row) {
  require counts.size == digits, @drawn.size == digits

  var drawn = [[u64(0); row.words]; digits], highest = [[u64(0); row.words]; digits]
  var carry = row.build(_ => 0), borrow = row.build(_ => u64.max_value())
  for i in 0..digits {
    (last, minus_count) = (@drawn[i], inverse(@highest[i]))
    drawn[i] = xor(xor(last, minus_count), carry)
    carry = majority(last, minus_count, carry)

    highest[i] = xor(counts[i], borrow)
    borrow = without(borrow, counts[i])
    @highest[i] = row.held(highest[i])
  }

  var width = 0, reached = row.build(_ => 0), in_use = [[u64(0); row.words]; digits]
  for i in reverse 0..digits {
    if width == 0 and row.has_any(both(highest[i], lanes)) { width = i + 1 }
    if width == 0 {
      drawn[i] = row.build(_ => 0)
      highest[i] = row.build(_ => 0)
    }

    reached = either(reached, highest[i])
    in_use[i] = row.held(reached)
  }

  needs_another = width < digits and row.has_any(both(counts[width], lanes))
  @digits_in_use = numbers.digits_for((1 << (width + Int(needs_another))) - 1)

  var rolling = dice.held(), waiting = row.held(lanes)
  for tries in 1..=most_tries {
    for i in reverse 0..digits {
      if i < width {
        drawn[i] = select(waiting, both(rolling.roll(), in_use[i]), drawn[i])
      }
    }

    waiting = row.build(_ => 0)
    for i in 0..digits { waiting = majority(inverse(highest[i]), drawn[i], waiting) }
    if not row.has_any(waiting) { break }
    if tries == most_tries { panic("the dice are stuck") }
  }

  for i in 0..digits { @drawn[i] = row.held(drawn[i]) }
  dice = rolling.held()
}
