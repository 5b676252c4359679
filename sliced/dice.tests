test "each word follows the published sequence of xoshiro256++" {
  var dice = Dice.from_state([1; row.words], [2; row.words], [3; row.words], [4; row.words])
  for expected in [u64(41_943_041), 58_720_359, 3_588_806_011_781_223, 3_591_011_842_654_386] {
    expect dice.roll() == [expected; row.words]
  }
}

test "no two words, streams or seeds share their bits" {
  var seen = Set<u64>()
  for seed in -2..2 {
    for stream in 0..4 {
      var dice = Dice(seed, stream)
      for _ in 0..4 { seen.extend(dice.roll()) }
    }
  }

  expect seen.size == 4 * 4 * 4 * row.words
}
