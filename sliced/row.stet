// A row holds one bit from each game of a batch, with 64 games in each of its words. A game's place
// in the row is its lane.

// Enough words to fill two of the widest vectors. Changing this changes which games a seed plays.
pub const words = 16
pub const lanes = 64 * words

pub type Row = [u64; words]
pub type Word = Int where 0 <= it < words
pub type Lane = Int where 0 <= it < lanes
pub type LaneCount = Int where 0 <= it <= lanes

pub const zeros: Row = [0; words]
pub const ones: Row = [u64.max_value(); words]

// Inside a `simd fn`, this becomes a few vector instructions.
pub inline fn build(word: fn(Word) -> u64) -> Row {
  var row = [u64(0); words]  // A copy of `zeros` would be loaded from memory.
  for k in 0..words { row[k] = word(k) }
  row
}

// These work on a row or on a part of one.
pub inline fn both<n>(a: [u64; n], b: [u64; n]) -> [u64; n] { of_size<n>(k => a[k] & b[k]) }

pub inline fn either<n>(a: [u64; n], b: [u64; n]) -> [u64; n] { of_size<n>(k => a[k] | b[k]) }

pub inline fn without<n>(a: [u64; n], b: [u64; n]) -> [u64; n] { of_size<n>(k => a[k] & ~b[k]) }

pub inline fn xor<n>(a: [u64; n], b: [u64; n]) -> [u64; n] { of_size<n>(k => a[k] ^ b[k]) }

pub inline fn inverse<n>(a: [u64; n]) -> [u64; n] { of_size<n>(k => ~a[k]) }

// Takes a's bit in these lanes, and b's in the others.
pub inline fn select<n>(mask: [u64; n], a: [u64; n], b: [u64; n]) -> [u64; n] {
  of_size<n>(k => b[k] ^ (mask[k] & (a[k] ^ b[k])))
}

pub inline fn majority<n>(a: [u64; n], b: [u64; n], c: [u64; n]) -> [u64; n] {
  of_size<n>(k => (a[k] & b[k]) | (c[k] & (a[k] | b[k])))
}

// Copies a word at a time. Assigning a whole array would keep it in memory, and not in registers.
pub inline fn copied<n>(a: [u64; n]) -> [u64; n] { of_size<n>(k => a[k]) }

pub inline fn of_size<n>(word: fn(Int) -> u64) -> [u64; n] {
  var bits = [u64(0); n]
  for k in 0..n { bits[k] = word(k) }
  bits
}

pub fn first_lanes(size: LaneCount) -> Row {
  claim every k in 0..words { result[k].count_ones() == (size - 64 * k).clamp(0, 64) }
  claim size_of(result) == size
  claim every lane: Lane { is_set(result, lane) == (lane < size) }

  build(k => low_bits(size - 64 * k))
}

inline fn low_bits(size: Int) -> u64 {
  claim result.count_ones() == size.clamp(0, 64) by bits
  claim every bit in 0..64 { ((result >> bit) & 1 == 1) == (bit < size) }

  if size >= 64 { u64.max_value() } else if size > 0 { (u64(1) << size) - 1 } else { 0 }
}

pub inline fn has(row: Row, lane: Lane) -> Bool { (row[lane / 64] >> (lane % 64)) & 1 == 1 }

// The same as `has`, for a row or a part of one.
pub spec fn is_set(bits: [u64], lane: Int) -> Bool {
  0 <= lane < 64 * bits.size and (bits[lane / 64] >> (lane % 64)) & 1 == 1
}

// Repeats a row's first word.
pub fn like_first(whole: Row) -> Row {
  claim every k in 0..words { result[k] == whole[0] }
  claim every lane: Lane { is_set(result, lane) == is_set(whole, lane % 64) }

  build(_ => whole[0])
}

pub inline fn is_empty(row: Row) -> Bool {
  claim result == every k in 0..words { row[k] == 0 }

  var seen: u64 = 0
  for k in 0..words { seen |= row[k] }
  seen == 0
}

// The opposite of `is_empty`, in the form that becomes a single vector comparison.
pub inline fn has_any(row: Row) -> Bool {
  claim result == not is_empty(row)

  var found: u8 = 0
  for k in 0..8 {
    found |= if row[k] | row[k + 8] != 0 { u8(1) << k } else { 0 }
  }

  found != 0
}

// The number of lanes that are set.
pub spec fn size_of(row: [u64]) -> Int { row.sum(word => word.count_ones()) }

pub inline fn count(row: Row) -> Int {
  claim result == size_of(row)

  var total = 0
  for k in 0..words { total += row[k].count_ones() }

  total
}

pub proof fn sizes_add(whole: Row, a: Row, b: Row, end: Int) {
  require 0 <= end <= words
  require every k in 0..words { a[k] & b[k] == 0 and a[k] | b[k] == whole[k] }
  claim size_of(a[..end]) + size_of(b[..end]) == size_of(whole[..end])

  if end > 0 {
    sizes_add(whole, a, b, end - 1)
    disjoint_counts_add(a[end - 1], b[end - 1])
  }
}

pub proof fn disjoint_counts_add(a: u64, b: u64) {
  require a & b == 0
  claim a.count_ones() + b.count_ones() == (a | b).count_ones() by bits
}

// Returns a filled list whose capacity is a power of two. With so few sizes, a board can reuse the
// memory that one of another shape has freed.
pub fn buffer<T: Plain>(size: Size, item: T) -> List<T> {
  claim result.size == size

  var items = List<T>()
  items.reserve_exact(1 << u64(max(1, size) - 1).bit_width())
  items.grow_to(size, item)
  items
}
