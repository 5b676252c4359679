// Random bits, a row at a time. Each word of the row has its own xoshiro256++ generator. Every bit
// goes to a different game, so a generator with weak low bits, such as xoshiro256+, wouldn't do.
import random
import ./row { Row }

// In place of the published generator's third word, this keeps what its second will be next. That
// gives the same bits, and saves an operation.
pub type Dice { a: Row, b: Row, next_b: Row, d: Row }

// The streams of one seed are independent of each other, if they differ by less than 2^62.
pub fn Dice.new(seed: Int, stream: Int) -> Dice {
  var source = random.stream(seed, stream)
  Dice.from_state(
    row.build(_ => source.next()),
    row.build(_ => source.next()),
    row.build(_ => source.next()),
    row.build(_ => source.next()),
  )
}

fn Dice.from_state(a: Row, b: Row, c: Row, d: Row) -> Dice {
  Dice { a, b, next_b: row.build(k => a[k] ^ b[k] ^ c[k]), d }
}

pub inline fn Dice.roll(edit self) -> Row {
  bits = row.build(k => (@a[k] +% @d[k]).rotate_left(23) +% @a[k])
  mixed = row.build(k => @d[k] ^ @b[k])
  @a = row.build(k => @a[k] ^ mixed[k])
  later_b = row.build(k => (@b[k] <<% 17) ^ @b[k] ^ @a[k])
  @b = row.build(k => @next_b[k])
  @next_b = row.build(k => later_b[k])
  @d = row.build(k => mixed[k].rotate_left(45))
  bits
}

// Returns a copy that can stay in the processor's registers.
pub inline fn Dice.copied(self) -> Dice {
  Dice { a: row.copied(@a), b: row.copied(@b), next_b: row.copied(@next_b), d: row.copied(@d) }
}
