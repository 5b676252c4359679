import ./chooser { Grouping }
import ./samples { halves_where }

test "a run of each length is found at each place in a line, and no shorter one is" {
  length: RunLength = each(3..=6)
  size = length + each(0..22)

  // Each lane sets one stretch of the line, which takes every other cell. The rest are all set.
  var plane = halves_where(2 * size + 2, (cell, lane) => {
    cell % 2 == 0 or cell / 2 >= size or lane % 32 <= cell / 2 < lane % 32 + lane / 32
  })

  unused = Chooser(Grouping { groups: 1, slots: 8 }, 3, :recounted)
  found = Scan.of_lines([Line.of_cells(1, 2 * size - 1, 2)], length).run(length, unused, edit plane)
  for lane in 0..half.lanes {
    expect half.has(found, lane) == (min(lane / 32, size - lane % 32) >= length)
  }
}
