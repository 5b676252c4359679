// A straight list of bitwise operations, and the loop that runs one.
import ./chooser { Chooser }
import ./half { Half, load, store }
import ./lines { Bundle }
import ./placing { place }
import ./row { both, either, copied, without }
import ./sandwiches { Listed }
import ./scans { RunLength, Scan }
import ./spreads { Spread, span_size }
import ./stones { StonePlanes }

// A half in the list of words that a program runs on, given by the position of its first word.
pub type Register = u32

// No program writes to these two.
pub const zeros: Register = 0
pub const ones: Register = half.words

// Most rules have the form "all of these, or all of those". So `all1` to `all5` each AND their
// registers and OR the result into an accumulator, which never leaves the processor, and `store`
// empties that into a register. An operation that writes a register names that one first.
pub type Op =
  | all1(Register)
  | all2(Register, Register)
  | all3(Register, Register, Register)
  | all4(Register, Register, Register, Register)
  | all5(Register, Register, Register, Register, Register)
  // ORs all four into the accumulator.
  | any4(Register, Register, Register, Register)
  | store(Register)
  | and2(Register, Register, Register)
  | or3(Register, Register, Register, Register)
  | and_or(Register, Register, Register, Register)
  | and_nor(Register, Register, Register, Register)
  // Moves a stone to the first register from the second, in the third's lanes that are moving.
  | transfer(Register, Register, Register)

// The same few operations, on many registers. A plane is given by its first register, and has one
// for each of the chooser's cells.
pub type Pass =
  | ops(Ops)
  // Sets a plane to the chosen cells.
  | mark(Register)
  // Adds the chosen cells to a plane.
  | place(Register)
  // ORs into the accumulator the lanes in which a plane has a run.
  | runs(Register, RunLength, Scan)
  // Sets the third plane to the moves that would flip something along these lines.
  | find_sandwiches(Planes, List<Listed>)
  // Flips what the third plane's cells sandwich.
  | flip_sandwiches(Planes, List<Listed>)
  // Copies the choice's groups and then its slots to registers, for a spread to read.
  | unpack(Register)
  | clear(Register, Spread)
  // Moves the cells that are reached to the first plane from the second.
  | capture(Register, Register, Spread)

// The players' stones, side by side in either order, and a later plane. The size of each is in
// words.
pub data Planes { own: Register, opposing: Register, third: Register, size: u32 }

inline fn Planes.open(self, edit r: [u64], work: fn(edit [u64], edit [u64], edit [u64])) {
  require Int(min(@own, @opposing)) + 2 * @size <= @third and Int(@third) + @size <= r.size

  size = @size
  r.edit_split(@third, (edit stones, edit third) => {
    stones[min(@own, @opposing)..].edit_split(size, (edit low, edit high) => {
      if @own < @opposing {
        work(edit low, edit high[..size], edit third[..size])
      } else {
        work(edit high[..size], edit low, edit third[..size])
      }
    })
  })
}

inline fn Planes.find_sandwiches(self, along: [Listed], edit r: [u64]) {
  claim every w in 0..min(@third, r.size) { r[w] == (old r)[w] }

  @open(
    edit r,
    (edit own, edit opposing, edit legal) => sandwiches.find(along, own, opposing, edit legal),
  )
}

inline fn Planes.flip_sandwiches(
  self,
  along: [Listed],
  moving: Half,
  edit r: [u64],
  stone_planes: ProofOnly<StonePlanes>,
) {
  claim if @respect(stone_planes) { stone_planes.only_flip(old r, r, moving) }

  @open(edit r, (edit own, edit opposing, edit chosen) => {
    sandwiches.flip(along, chosen, moving, edit own, edit opposing)
  })
}

// Knowing how far the operations reach saves checking each index as they run.
pub type Ops { pub readonly list: List<Op>, reach: Size } where list.all(op => op.reach() <= reach)

pub fn Ops.new(take list: List<Op>) -> Ops {
  var reach = 0
  for op in list { reach = max(reach, op.reach()) }
  Ops { list, reach }
}

fn Op.reach(self) -> Size {
  half.words + Int(match self {
    :all1(a) | :store(a) => a
    :all2(a, b) => max(a, b)
    :all3(a, b, c) | :and2(a, b, c) | :transfer(a, b, c) => max(max(a, b), c)
    :all4(a, b, c, d)
      | :any4(a, b, c, d)
      | :or3(a, b, c, d)
      | :and_or(a, b, c, d)
      | :and_nor(a, b, c, d) => max(max(a, b), max(c, d))
    :all5(a, b, c, d, e) => max(max(max(a, b), max(c, d)), e)
  })
}

pub fn register(number: Size) -> Register { Register(number * half.words) }

pub fn new_registers(count: Size) -> List<u64> {
  var registers = half.list(count)
  store(edit registers, ones, half.ones())
  registers
}

// Says whether a pass is of a form that can only place the chosen stone, or flip stones.
pub fn Pass.respects(self, stone_planes: StonePlanes) -> Bool {
  match self {
    :ops(ops) => ops.list.all(op => op.respects(stone_planes))
    :mark(to) | :unpack(to) | :clear(to, _) => to >= stone_planes.end()
    :place(plane) | :runs(plane, _, _) =>
      plane == stone_planes.first() or plane == stone_planes.second()
    :find_sandwiches(planes, _) | :flip_sandwiches(planes, _) => planes.respect(stone_planes)
    :capture(own, opposing, spread) =>
      stone_planes.are_planes(own, opposing) and spread.spans.size * span_size <= stone_planes.cells
  }
}

fn Planes.respect(self, stone_planes: StonePlanes) -> Bool {
  stone_planes.are_planes(@own, @opposing)
    and @size == stone_planes.cells * half.words
    and @third >= stone_planes.end()
}

fn Op.respects(self, stone_planes: StonePlanes) -> Bool {
  match self {
    :all1(_)
      | :all2(_, _)
      | :all3(_, _, _)
      | :all4(_, _, _, _)
      | :all5(_, _, _, _, _)
      | :any4(_, _, _, _) => true
    :store(to)
      | :and2(to, _, _)
      | :or3(to, _, _, _)
      | :and_or(to, _, _, _)
      | :and_nor(to, _, _, _) => to >= stone_planes.end()
    :transfer(to, from, _) => stone_planes.are_pair(to, from)
  }
}

pub fn Pass.places(self) -> Bool { self is :place(_) | :runs(_, _, :while_placing) }

// Returns what's left in the accumulator. Stones are only flipped in the moving lanes.
pub inline fn run(
  passes: [Pass],
  choice: Chooser,
  moving: Half,
  edit registers: [u64],
  stone_planes: ProofOnly<StonePlanes>,
) -> Half {
  spec respects_stones = stone_planes.fit(choice, old registers)
    and every pass in passes { pass.respects(stone_planes) }
  claim if respects_stones {
    stone_planes.follow(old registers, registers, moving, choice, any pass in passes {
      pass.places()
    })
  }

  var sum = half.zeros()
  spec var is_placed = false
  for done, pass in passes {
    invariant is_placed == any i in 0..done { passes[i].places() }
    invariant if respects_stones {
      stone_planes.follow(old registers, registers, moving, choice, is_placed)
    }

    pass.run(choice, moving, edit registers, edit sum, stone_planes)
    spec is_placed = is_placed or pass.places()
  }

  copied(sum)
}

inline fn Pass.run(
  self,
  choice: Chooser,
  moving: Half,
  edit r: [u64],
  edit sum: Half,
  stone_planes: ProofOnly<StonePlanes>,
) {
  claim if stone_planes.fit(choice, old r) and @respects(stone_planes) {
    stone_planes.follow(old r, r, moving, choice, @places())
  }

  match self {
    :ops(ops) => sum = either(sum, ops.run(moving, edit r, stone_planes))
    :mark(plane) => place(choice, edit r[plane..], adds: false)
    :place(plane) => { place(choice, edit r[plane..], adds: true) }
    :runs(plane, length, scan) => {
      sum = either(sum, scan.run(length, choice, edit r[plane..]))
      proof if plane % half.words == 0 {
        half.part_is_edited(old r, r, plane, (old r)[plane..], r[plane..])
      }
    }
    :find_sandwiches(planes, along) => planes.find_sandwiches(along, edit r)
    :flip_sandwiches(planes, along) => planes.flip_sandwiches(along, moving, edit r, stone_planes)
    :unpack(to) => {
      copy_halves(choice.in_group(), edit r[to..])
      copy_halves(choice.in_slot, edit r[to + choice.in_group().size..])
    }
    :clear(plane, spread) => spread.clear(plane, edit r)
    :capture(own, opposing, spread) => spread.capture(own, opposing, moving, edit r, stone_planes)
  }
}

inline fn copy_halves(from: [u64], edit to: [u64]) {
  edit room = to[..from.size]
  for i in 0..from.size / half.words {
    store(edit room, i * half.words, load(from, i * half.words))
  }
}

pub simd fn Ops.run(
  self,
  moving: Half,
  edit r: [u64],
  stone_planes: ProofOnly<StonePlanes>,
) -> Half {
  spec respects_stones = every op in @list { op.respects(stone_planes) }
  claim if respects_stones { stone_planes.only_flip(old r, r, moving) }

  if r.size < @reach { panic("the operations need more registers") }
  var sum = half.zeros()
  for op in @list {
    invariant if respects_stones { stone_planes.only_flip(old r, r, moving) }

    match op {
      :all1(a) => sum = either(sum, load(r, a))
      :all2(a, b) => sum = either(sum, pair(r, a, b))
      :all3(a, b, c) => sum = either(sum, both(pair(r, a, b), load(r, c)))
      :all4(a, b, c, d) => sum = either(sum, both(both(pair(r, a, b), load(r, c)), load(r, d)))
      :all5(a, b, c, d, e) =>
        sum = either(sum, both(both(pair(r, a, b), load(r, c)), pair(r, d, e)))
      :any4(a, b, c, d) => sum = either(either(sum, union(r, a, b)), union(r, c, d))
      :store(to) => {
        store(edit r, to, sum)
        sum = half.zeros()
      }
      :and2(to, a, b) => store(edit r, to, pair(r, a, b))
      :or3(to, a, b, c) => store(edit r, to, either(union(r, a, b), load(r, c)))
      :transfer(to, from, a) => {
        lanes = both(pair(r, a, from), moving)
        store(edit r, to, either(load(r, to), lanes))
        store(edit r, from, without(load(r, from), lanes))
      }
      :and_or(to, a, b, c) => store(edit r, to, either(pair(r, a, b), load(r, c)))
      :and_nor(to, a, b, c) => store(edit r, to, without(load(r, a), union(r, b, c)))
    }
  }

  copied(sum)
}

inline fn pair(r: [u64], a: Register, b: Register) -> Half { both(load(r, a), load(r, b)) }

inline fn union(r: [u64], a: Register, b: Register) -> Half { either(load(r, a), load(r, b)) }

// Returns a line for each operation.
pub fn Pass.describe(self, name: fn(Register) -> Text) -> List<Text> {
  match self {
    :ops(ops) => ops.list.map(op => op.describe(name))
    :mark(plane) => ["{name(plane)}.. = choice"]
    :place(plane) => ["{name(plane)}.. |= choice"]
    :runs(plane, length, :along(bundles)) =>
      describe_lines(plane, bundles, name).map(line => "sum |= {length} in a row of {line}")
    :runs(plane, length, :across_group) => [
      "sum |= {length} in a row across the chosen group of {name(plane)}..",
    ]
    :runs(plane, length, :while_placing) => [
      "{name(plane)}.. |= choice; sum |= {length} in a row along each slot",
    ]
    :find_sandwiches(planes, along) =>
      describe_listed(planes.third, along, name).map(line => "find sandwiches for {line}")
    :flip_sandwiches(planes, along) =>
      describe_listed(planes.opposing, along, name).map(line => "flip sandwiches in {line}")
    :unpack(to) => ["{name(to)}.. = the choice's groups and slots"]
    :clear(plane, spread) => spread.describe(plane, name).map(cells => "clear {cells}")
    :capture(_, opposing, spread) => spread.describe(opposing, name).map(cells => "flip {cells}")
  }
}

fn describe_lines(plane: Register, bundles: [Bundle], name: fn(Register) -> Text) -> List<Text> {
  bundles
    .flat_map(bundle => bundle.lines)
    .map(line => { line.cells().map(cell => name(plane + cell)).join(" ") })
}

fn describe_listed(plane: Register, along: [Listed], name: fn(Register) -> Text) -> List<Text> {
  along.flat_map(listed => {
    listed.cells.chunks(listed.size).map(line => line.map(cell => name(plane + cell)).join(" "))
  })
}

fn Op.describe(self, name: fn(Register) -> Text) -> Text {
  match self {
    :all1(a) => "sum |= {name(a)}"
    :all2(a, b) => "sum |= {name(a)} & {name(b)}"
    :all3(a, b, c) => "sum |= {name(a)} & {name(b)} & {name(c)}"
    :all4(a, b, c, d) => "sum |= {name(a)} & {name(b)} & {name(c)} & {name(d)}"
    :all5(a, b, c, d, e) => "sum |= {name(a)} & {name(b)} & {name(c)} & {name(d)} & {name(e)}"
    :any4(a, b, c, d) => "sum |= {name(a)} | {name(b)} | {name(c)} | {name(d)}"
    :store(to) => "{name(to)} = sum; sum = 0"
    :and2(to, a, b) => "{name(to)} = {name(a)} & {name(b)}"
    :or3(to, a, b, c) => "{name(to)} = {name(a)} | {name(b)} | {name(c)}"
    :transfer(to, from, a) => "{name(to)} |= {name(a)}; {name(from)} &= ~{name(a)}"
    :and_or(to, a, b, c) => "{name(to)} = ({name(a)} & {name(b)}) | {name(c)}"
    :and_nor(to, a, b, c) => "{name(to)} = {name(a)} & ~({name(b)} | {name(c)})"
  }
}
