// The results of a set of games.

pub data Tally {
  first_wins: Int = 0,
  second_wins: Int = 0,
  draws: Int = 0,
  // `lengths[n]` games lasted n moves. Passes and starting stones aren't moves.
  lengths: List<Int> = [],
}

pub fn Tally.games(self) -> Int { @first_wins + @second_wins + @draws }

pub fn Tally.add(edit self, other: Tally) {
  @first_wins += other.first_wins
  @second_wins += other.second_wins
  @draws += other.draws
  @lengths.grow_to(other.lengths.size, 0)
  for length, games in other.lengths { @lengths[length] += games }
}
