// Changes the cells that the chosen one is linked to, such as its neighbors. Since a choice is a
// group and a slot, that takes a few operations for each cell, however many links it has.
import ./half { Half, load, store }
import ./program { Register }
import ./row { both, either, without }

pub const span_size = 8

// Reaches each cell of a span in the lanes that are set in both `groups` and that cell's `slots`.
pub data Reach { groups: Register, slots: [Register; span_size] }

// Has a list for each span of a plane.
pub type Spread { pub readonly spans: List<List<Reach>>, end: Size }
  where spans.all(span => span.all(reach => reach.fits(end)))

fn Reach.fits(self, end: Size) -> Bool {
  Int(@groups) + half.words <= end and @slots.all(slots => Int(slots) + half.words <= end)
}

// None of its registers may reach past the end.
pub fn Spread.new(take spans: List<List<Reach>>, end: Size) -> Spread { Spread { spans, end } }

// Clears the cells that are reached.
pub simd fn Spread.clear(self, plane: Register, edit r: [u64]) {
  @each_span(edit r, (edit words, at, reached) => {
    edit cells = words[plane + at..plane + at + span_size * half.words]
    for i in 0..span_size {
      store(edit cells, i * half.words, without(load(cells, i * half.words), reached[i]))
    }
  })
}

// Moves the opposing stones that are reached to the mover's plane.
pub simd fn Spread.capture(self, own: Register, opposing: Register, edit r: [u64]) {
  @each_span(edit r, (edit words, at, reached) => {
    var taken = [[u64(0); half.words]; span_size]
    edit theirs = words[opposing + at..opposing + at + span_size * half.words]
    for i in 0..span_size {
      stone = load(theirs, i * half.words)
      taken[i] = both(stone, reached[i])
      store(edit theirs, i * half.words, without(stone, reached[i]))
    }

    edit ours = words[own + at..own + at + span_size * half.words]
    for i in 0..span_size {
      store(edit ours, i * half.words, either(load(ours, i * half.words), taken[i]))
    }
  })
}

inline fn Spread.each_span(self, edit r: [u64], change: fn(edit [u64], Int, [Half; span_size])) {
  if r.size < @end { panic("the spread needs more registers") }
  for number, span in @spans {
    var reached = [[u64(0); half.words]; span_size]
    for reach in span {
      groups = load(r, reach.groups)
      for i in 0..span_size {
        reached[i] = either(reached[i], both(groups, load(r, reach.slots[i])))
      }
    }

    change(edit r, number * span_size * half.words, reached)
  }
}

pub fn Spread.describe(self, plane: Register, name: fn(Register) -> Text) -> List<Text> {
  var lines = List<Text>()
  for number, span in @spans {
    first = name(plane + u32(number * span_size * half.words))
    for reach in span {
      lines.push(
        "{first}.. where {name(reach.groups)} & [{reach.slots.map(slots => name(slots)).join(" ")}]"
      )
    }
  }

  lines
}
