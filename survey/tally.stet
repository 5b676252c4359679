// The results of a set of games.

pub data Tally {
  first_wins: Int = 0,
  second_wins: Int = 0,
  draws: Int = 0,
  // `lengths[n]` games lasted n moves. Passes and starting stones aren't moves. The list may be
  // empty if there were no games, so `of_length` is the safe way to read it.
  lengths: List<Int> = [],
  // In a report's overall tally, how many games the openings got above or below an equal share, in
  // all, rounded up.
  uneven_games: Int = 0,
}

pub fn Tally.games(self) -> Int { @first_wins + @second_wins + @draws }

// Says that it has this many games, whether they're counted by result or by length.
pub spec fn Tally.adds_up_to(self, games: Int) -> Bool {
  @first_wins + @second_wins + @draws == games and @lengths.sum() == games
}

// Returns how many games lasted this many moves, which may be any number.
pub fn Tally.of_length(self, length: Int) -> Int {
  claim never panics
  claim every n, games in @lengths { n != length or result == games }
  claim result == 0 or 0 <= length < @lengths.size

  if 0 <= length < @lengths.size { @lengths[length] } else { 0 }
}

pub fn Tally.add(edit self, other: Tally) {
  claim @first_wins == old @first_wins + other.first_wins
  claim @second_wins == old @second_wins + other.second_wins
  claim @draws == old @draws + other.draws
  claim @uneven_games == old @uneven_games + other.uneven_games
  claim every n: Size {
    @of_length(n) == (old self).of_length(n) + other.of_length(n)
  }

  claim @lengths.sum() == (old @lengths).sum() + other.lengths.sum()

  @first_wins += other.first_wins
  @second_wins += other.second_wins
  @draws += other.draws
  @uneven_games += other.uneven_games
  @lengths.reserve_exact(max(0, other.lengths.size - @lengths.size))
  @lengths.grow_to(other.lengths.size, 0)
  for length, games in other.lengths {
    invariant @lengths.sum() == (old @lengths).sum() + other.lengths[..length].sum()

    @lengths[length] += games
  }
}

// Returns the first player's share of wins less the second's, from -1 to 1. Like the other
// measures, it's none if there were no games.
pub fn Tally.edge(self) -> F64? { @per_game(F64(@first_wins - @second_wins)) }

// Returns how far `edge` may be from its true value, with about 95% confidence. It counts one more
// win for each player, as Bonett and Price do, so that a few equal results don't look certain.
pub fn Tally.margin(self) -> F64? {
  edge = try @edge()
  games = F64(@games()) + 2.0
  (first, second) = ((F64(@first_wins) + 1.0) / games, (F64(@second_wins) + 1.0) / games)
  half_width = 1.96 * ((first + second - (first - second).powi(2)) / games).sqrt()

  // Those two wins also pull the middle of their interval from `edge` toward zero.
  pull = (edge - (first - second)).abs()

  // The true edge counts the openings equally. Each uneven game can tilt `edge` by a win or a loss.
  half_width + pull + F64(@uneven_games) / F64(@games())
}

pub fn Tally.mean_length(self) -> F64? {
  var moves = 0.0
  for length, games in @lengths { moves += F64(length) * F64(games) }
  @per_game(moves)
}

internal fn Tally.per_game(self, total: F64) -> F64? {
  if @games() == 0 { none } else { total / F64(@games()) }
}
