// Half of a row, which is one of the widest vectors. A batch keeps a separate board for each side
// of its rows, since a board of that width fits in the fastest cache.
import ./row { Row }

pub const words = row.words / 2
pub const lanes = 64 * words

pub type Half = [u64; words]

// A number of halves. There can't be more, since a register is a word's position in 32 bits.
pub type Count = Int where 1 <= it <= 1 << 29
pub type Side = Int where 0 <= it < 2
pub type HalfLane = Int where 0 <= it < lanes

pub inline fn zeros() -> Half { row.of_size<words>(_ => 0) }

pub inline fn ones() -> Half { row.of_size<words>(_ => u64.max_value()) }

pub inline fn of(whole: Row, side: Side) -> Half {
  claim every lane in 0..lanes {
    row.is_set(result, lane) == row.is_set(whole, side * lanes + lane)
  }

  claim every k in 0..words { result[k] == whole[words * side + k] }

  load(whole, words * side)
}

pub inline fn join(low: Half, high: Half) -> Row {
  claim every lane in 0..row.lanes {
    row.is_set(result, lane) == row.is_set(if lane < lanes { low } else { high }, lane % lanes)
  }

  var whole = [u64(0); row.words]
  for k in 0..words { whole[k] = low[k] }
  for k in 0..words { whole[words + k] = high[k] }
  whole
}

pub inline fn has(bits: Half, lane: HalfLane) -> Bool { (bits[lane / 64] >> (lane % 64)) & 1 == 1 }

// Halves are kept in plain lists of words, and found by their first word. A processor can scale
// such an index as it loads, whereas the position of a whole half would have to be shifted first.
pub inline fn load(from: [u64], at: Int) -> Half {
  bits = from[at..at + words]
  row.of_size<words>(k => bits[k])
}

pub inline fn store(edit to: [u64], at: Int, bits: Half) {
  edit place = to[at..at + words]
  for k in 0..words { place[k] = bits[k] }
}

// These are `load` and `store`, by a half's own position.
pub inline fn get(halves: [u64], i: Size) -> Half {
  require i < halves.size / words
  claim every lane in 0..lanes { row.is_set(result, lane) == has_at(halves, i, lane) }

  load(halves, i * words)
}

pub inline fn put(edit halves: [u64], i: Size, bits: Half) {
  require i < halves.size / words
  claim every lane in 0..lanes {
    every j in 0..halves.size / words {
      has_at(halves, j, lane)
        == if j == i { row.is_set(bits, lane) } else { has_at(old halves, j, lane) }
    }
  }

  store(edit halves, i * words, bits)
}

// Stores the sums one after another, inverted in these lanes.
pub inline fn put_all<n>(edit to: [u64], first: Size, sums: [Half; n], inverted: Half) {
  require first + n <= to.size / words
  claim every lane in 0..lanes {
    every j in 0..to.size / words {
      has_at(to, j, lane)
        == if first <= j < first + n {
          row.is_set(sums[j - first], lane) != row.is_set(inverted, lane)
        } else {
          has_at(old to, j, lane)
        }
    }
  }

  for i in 0..n {
    invariant every lane in 0..lanes {
      every j in 0..to.size / words {
        has_at(to, j, lane)
          == if first <= j < first + i {
            row.is_set(sums[j - first], lane) != row.is_set(inverted, lane)
          } else {
            has_at(old to, j, lane)
          }
      }
    }

    put(edit to, first + i, row.xor(sums[i], inverted))
  }
}

pub inline fn some_of(halves: [u64], first: Size, count: Size) -> [u64] {
  claim result.size == count * words
  claim every lane in 0..lanes {
    every i in 0..count { has_at(result, i, lane) == has_at(halves, first + i, lane) }
  }

  halves[first * words..(first + count) * words]
}

pub fn list(count: Count) -> List<u64> {
  claim result.size == words * count

  row.buffer(words * count, u64(0))
}

pub inline fn filled(word: u64) -> Half { row.of_size<words>(_ => word) }

pub inline fn all_if(is_full: Bool) -> Half {
  claim every lane in 0..lanes { row.is_set(result, lane) == is_full }

  filled(if is_full { u64.max_value() } else { 0 })
}

// Says whether a lane is set in one of a list's halves.
pub spec fn has_at(halves: [u64], i: Int, lane: Int) -> Bool {
  0 <= lane < lanes
    and 0 <= i < halves.size / words
    and (halves[i * words + lane / 64] >> (lane % 64)) & 1 == 1
}

// What one game sees of a list of halves.
pub spec fn column(halves: [u64], lane: Int) -> [Bool] {
  opaque

  claim result.size == halves.size / words
  claim every i, is_set in result { is_set == has_at(halves, i, lane) }

  range_list(0, halves.size / words).map(i => has_at(halves, i, lane))
}

// Relates the halves of a list to those of a part of it that has been edited.
pub proof fn part_is_edited(before: [u64], after: [u64], from: Int, old_part: [u64], part: [u64]) {
  spec to = from + part.size

  require 0 <= from, to <= after.size, before.size == after.size, from % words == 0
  require to % words == 0 or to == after.size
  require old_part == before[from..to], part == after[from..to]
  require every w in 0..after.size { from <= w < to or after[w] == before[w] }

  claim every lane in 0..lanes {
    every i in 0..after.size / words {
      if from <= i * words < to {
        has_at(after, i, lane) == has_at(part, i - from / words, lane)
          and has_at(before, i, lane) == has_at(old_part, i - from / words, lane)
      } else {
        has_at(after, i, lane) == has_at(before, i, lane)
      }
    }
  }
}
