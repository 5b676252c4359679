// A straight list of bitwise operations on rows, and the loop that runs one.
import ./row { Row, both, either, without }

// The position of a row in the list that a program runs on.
pub type Register = u32

// No program writes to these two.
pub const zeros: Register = 0
pub const ones: Register = 1

// Most rules have the form "all of these, or all of those". So `all1` to `all5` each AND their
// registers and OR the result into an accumulator, which never leaves the processor, and `store`
// empties that into a register. An operation that writes a register names that one first.
pub type Op =
  | all1(Register)
  | all2(Register, Register)
  | all3(Register, Register, Register)
  | all4(Register, Register, Register, Register)
  | all5(Register, Register, Register, Register, Register)
  | store(Register)
  | and_or(Register, Register, Register, Register)
  | and_nor(Register, Register, Register, Register)
  // ORs this many consecutive registers into as many others.
  | or_each(Register, Register, u32)

pub fn new_registers(count: Size) -> List<Row> {
  require count > ones

  var registers = List.filled(count, row.zeros)
  registers[ones] = row.ones
  registers
}

// Rows are passed to helpers so that their bounds are checked before the loop over their words.
// With a check inside that loop, each result takes a trip through the stack.
pub simd fn run(ops: [Op], edit r: [Row]) {
  var sum = row.zeros
  for op in ops {
    match op {
      :all1(a) => sum = either(sum, r[a])
      :all2(a, b) => sum = either(sum, both(r[a], r[b]))
      :all3(a, b, c) => sum = either(sum, both(both(r[a], r[b]), r[c]))
      :all4(a, b, c, d) => sum = either(sum, both(both(r[a], r[b]), both(r[c], r[d])))
      :all5(a, b, c, d, e) =>
        sum = either(sum, both(both(both(r[a], r[b]), both(r[c], r[d])), r[e]))
      :store(to) => {
        r[to] = row.build(k => sum[k])  // Assigning it whole would keep the sum in memory.
        sum = row.zeros
      }
      :and_or(to, a, b, c) => r[to] = either(both(r[a], r[b]), r[c])
      :and_nor(to, a, b, c) => r[to] = without(r[a], either(r[b], r[c]))
      :or_each(to, from, count) => {
        for i in 0..Int(count) { r[to + i] = either(r[to + i], r[from + i]) }
      }
    }
  }
}

pub fn Op.describe(self, name: fn(Register) -> Text) -> Text {
  match self {
    :all1(a) => "sum |= {name(a)}"
    :all2(a, b) => "sum |= {name(a)} & {name(b)}"
    :all3(a, b, c) => "sum |= {name(a)} & {name(b)} & {name(c)}"
    :all4(a, b, c, d) => "sum |= {name(a)} & {name(b)} & {name(c)} & {name(d)}"
    :all5(a, b, c, d, e) => "sum |= {name(a)} & {name(b)} & {name(c)} & {name(d)} & {name(e)}"
    :store(to) => "{name(to)} = sum; sum = 0"
    :and_or(to, a, b, c) => "{name(to)} = ({name(a)} & {name(b)}) | {name(c)}"
    :and_nor(to, a, b, c) => "{name(to)} = {name(a)} & ~({name(b)} | {name(c)})"
    :or_each(to, from, count) => "{name(to)}.. |= {name(from)}.., {count} registers"
  }
}
