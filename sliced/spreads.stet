// Changes the cells that the chosen one is linked to, such as its neighbors. Since a choice is a
// group and a slot, that takes a few operations for each cell, however many links it has.
import ./half { Half, has_at, load }
import ./program { Register }
import ./row { both, either, copied, is_set, without }
import ./stones { StonePlanes }

pub const span_size = 8
const span_words = span_size * half.words

// Reaches each cell of a span in the lanes that are set in both `groups` and that cell's `slots`.
pub data Reach { groups: Register, slots: [Register; span_size] }

// Has a list for each span of a plane.
pub type Spread { pub readonly spans: List<List<Reach>>, end: Size }
  where spans.all(span => span.all(reach => reach.fits(end)))

fn Reach.fits(self, end: Size) -> Bool {
  Int(@groups) + half.words <= end and @slots.all(slots => Int(slots) + half.words <= end)
}

// None of its registers may reach past the end.
pub fn Spread.new(take spans: List<List<Reach>>, end: Size) -> Spread { Spread { spans, end } }

// Clears the cells that are reached.
pub simd fn Spread.clear(self, plane: Register, edit r: [u64]) {
  claim every w in 0..min(plane, r.size) { r[w] == (old r)[w] }

  @check_room(r)
  for number in 0..@spans.size {
    var reached = [[u64(0); half.words]; span_size]
    @reach(number, r, edit reached)
    at = plane + number * span_words
    edit cells = r[at..at + span_words]
    for i in 0..span_size {
      half.put(edit cells, i, without(half.get(cells, i), reached[i]))
    }
  }
}

// Moves the opposing stones that are reached to the mover's plane, in these lanes.
pub simd fn Spread.capture(
  self,
  own: Register,
  opposing: Register,
  lanes: Half,
  edit r: [u64],
  planes: ProofOnly<StonePlanes>,
) {
  spec fits = planes.are_planes(own, opposing) and @spans.size * span_size <= planes.cells
  claim if fits { planes.only_flip(old r, r, lanes) }

  @check_room(r)
  moving = copied(lanes)
  for number in 0..@spans.size {
    var taken = [[u64(0); half.words]; span_size]
    @reach(number, r, edit taken)
    remove(edit r, opposing + number * span_words, moving, edit taken)
    add(edit r, own + number * span_words, taken)
  }
}

inline fn Spread.check_room(self, r: [u64]) {
  if r.size < @end { panic("the spread needs more registers") }
}

inline fn Spread.reach(self, span: Size, r: [u64], edit reached: [Half; span_size]) {
  require span < @spans.size, @end <= r.size

  for reach in @spans[span] {
    groups = load(r, reach.groups)
    for i in 0..span_size {
      reached[i] = either(reached[i], both(groups, load(r, reach.slots[i])))
    }
  }
}

// Removes a span's stones that are reached in these lanes, and leaves just those in `reached`.
inline fn remove(edit r: [u64], at: Int, lanes: Half, edit reached: [Half; span_size]) {
  claim if at % half.words == 0 {
    every lane in 0..half.lanes {
      every cell in 0..r.size / half.words {
        if spans(at, reached, cell, lane) {
          is_set(lanes, lane) and has_at(old r, cell, lane) and not has_at(r, cell, lane)
        } else {
          has_at(r, cell, lane) == has_at(old r, cell, lane)
        }
      }
    }
  }

  claim 0 <= at <= r.size - span_words

  edit cells = r[at..at + span_words]
  spec before = cells
  for i in 0..span_size {
    invariant every lane in 0..half.lanes {
      every j in 0..span_size {
        if j < i and is_set(reached[j], lane) {
          is_set(lanes, lane) and has_at(before, j, lane) and not has_at(cells, j, lane)
        } else {
          has_at(cells, j, lane) == has_at(before, j, lane)
        }
      }
    }

    stone = half.get(cells, i)
    reached[i] = both(both(stone, lanes), reached[i])
    half.put(edit cells, i, without(stone, reached[i]))
  }

  spec after = cells
  proof if at % half.words == 0 { half.part_is_edited(old r, r, at, before, after) }
}

inline fn add(edit r: [u64], at: Int, gained: [Half; span_size]) {
  claim if at % half.words == 0 {
    every lane in 0..half.lanes {
      every cell in 0..r.size / half.words {
        has_at(r, cell, lane) == (has_at(old r, cell, lane) or spans(at, gained, cell, lane))
      }
    }
  }

  claim 0 <= at <= r.size - span_words

  edit cells = r[at..at + span_words]
  spec before = cells
  for i in 0..span_size {
    invariant every lane in 0..half.lanes {
      every j in 0..span_size {
        has_at(cells, j, lane) == (has_at(before, j, lane) or (j < i and is_set(gained[j], lane)))
      }
    }

    half.put(edit cells, i, either(half.get(cells, i), gained[i]))
  }
}

// Says whether a span that starts at this word has a cell, and it's set in the lane.
spec fn spans(at: Int, span: [Half], cell: Int, lane: Int) -> Bool {
  span.get(cell - at / half.words) is some(bits) and is_set(bits, lane)
}

pub fn Spread.describe(self, plane: Register, name: fn(Register) -> Text) -> List<Text> {
  var lines = List<Text>()
  for number, span in @spans {
    first = name(plane + u32(number * span_size * half.words))
    for reach in span {
      lines.push(
        "{first}.. where {name(reach.groups)} & [{reach.slots.map(slots => name(slots)).join(" ")}]"
      )
    }
  }

  lines
}
