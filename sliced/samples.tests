// Makes rows for the other tests.
import ./numbers
import ./row { Lane, Row }

pub fn number_of(limit: Size, value: fn(Lane) -> Int) -> List<Row> {
  var number = numbers.zero(limit)
  for lane in 0..row.lanes {
    for i, edit digit in number {
      digit[lane / 64] |= u64((value(lane) >> i) & 1) << (lane % 64)
    }
  }

  number
}
