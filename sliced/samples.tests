// Makes rows for the other tests.
import ./half { HalfLane }
import ./numbers
import ./row { Lane, Row }

pub fn number_of(limit: Size, value: fn(Lane) -> Int) -> List<Row> {
  var number = numbers.zero(limit)
  for lane in 0..row.lanes {
    for i, edit digit in number {
      digit[lane / 64] |= u64((value(lane) >> i) & 1) << (lane % 64)
    }
  }

  number
}

pub fn halves_where(count: Size, is_set: fn(Int, HalfLane) -> Bool) -> List<u64> {
  var halves = half.list(count)
  for i in 0..count {
    for lane in 0..half.lanes {
      if is_set(i, lane) { halves[i * half.words + lane / 64] |= u64(1) << (lane % 64) }
    }
  }

  halves
}

// Returns the positions of the halves that have this lane.
pub fn set_in(halves: [u64], lane: HalfLane) -> List<Int> {
  List
    .filled_by(halves.size / half.words, i => i)
    .filter(i => half.has(half.load(halves, i * half.words), lane))
}

pub fn in_lane(number: [Row], lane: Lane) -> Int {
  var sum = 0
  for digit in reverse number { sum = 2 * sum + Int(row.has(digit, lane)) }
  sum
}
