// Random bits, a row at a time. Each word of the row has its own xoshiro256++ generator. Every bit
// goes to a different game, so a generator with weak low bits, such as xoshiro256+, wouldn't do.
import random
import ./row { Row }

pub type Dice { a: Row, b: Row, c: Row, d: Row }

// The streams of one seed are independent of each other.
pub fn Dice.new(seed: Int, stream: Int) -> Dice {
  var source = random.stream(seed, stream)
  Dice {
    a: row.build(_ => source.next()),
    b: row.build(_ => source.next()),
    c: row.build(_ => source.next()),
    d: row.build(_ => source.next()),
  }
}

pub inline fn Dice.roll(edit self) -> Row {
  bits = row.build(k => (@a[k] +% @d[k]).rotate_left(23) +% @a[k])
  c = row.build(k => @c[k] ^ @a[k])
  d = row.build(k => @d[k] ^ @b[k])
  @a = row.build(k => @a[k] ^ d[k])
  @c = row.build(k => c[k] ^ (@b[k] <<% 17))
  @b = row.build(k => @b[k] ^ c[k])
  @d = row.build(k => d[k].rotate_left(45))
  bits
}
