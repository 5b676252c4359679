import ./dice { Dice }

test "folding and unfolding gives back every lane that's needed" (seed: Int) {
  var dice = Dice(seed, 0)
  random_half = half.of(dice.roll(), 0)
  needed = each(
    both(both(dice.roll(), dice.roll()), dice.roll()),
    half.join(random_half, row.of_size<half.words>(k => ~random_half[k].reverse_bits())),
    half.join(half.zeros(), half.ones()),
    half.join(half.ones(), half.zeros()),
  )

  fold = Fold.of(needed) else panic("no word needs more than 64 lanes")
  bits = dice.roll()
  folded = fold.apply(half.of(bits, 0), half.of(bits, 1))
  expect both(fold.undo(folded), needed) == both(bits, needed)

  var lows = bits[..half.words].repeat(16)
  fold.apply_to_all(edit lows, bits[half.words..].repeat(16))
  expect lows == folded.repeat(16)
}

expect Fold.of(row.first_lanes(half.lanes + 1)) is none
