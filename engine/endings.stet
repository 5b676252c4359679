// What `when_stuck` means, for a batch that ends its games and for a player who looks ahead.
import ../game/rules { Player }
import ../sliced/half { Half }
import ../sliced/row { both, inverse }
import ./board { Board }
import ./compiler { Game }

// Returns the lanes that the first player would win, and those that the second would, if their
// games ended with this player stuck. The rest would be drawn. `leads` gives the lanes in which
// each has more stones, and is only called if that matters.
internal inline fn winners<n>(
  game: Game,
  stuck_player: Player,
  leads: fn() -> ([u64; n], [u64; n]),
) -> ([u64; n], [u64; n]) {
  match game.rules.when_stuck {
    :draw => all_won_by<n>(none)
    :loses => all_won_by<n>(stuck_player.other())
    :wins => all_won_by<n>(stuck_player)
    :most_stones => leads()
  }
}

inline fn all_won_by<n>(winner: Player?) -> ([u64; n], [u64; n]) {
  nowhere = row.of_size<n>(_ => 0)
  match winner {
    some(:first) => (inverse(nowhere), nowhere)
    some(:second) => (nowhere, inverse(nowhere))
    none => (nowhere, nowhere)
  }
}

// Returns those of these lanes that the mover has won, and those that it has lost.
internal inline fn when_opponent_is_stuck(
  board: Board,
  game: Game,
  mover: Player,
  lanes: Half,
) -> (Half, Half) {
  if lanes == half.zeros() { return (lanes, lanes) }
  (first, second) = winners<half.words>(game, mover.other(), () => board.leads(game))
  (won, lost) = if mover is :first { (first, second) } else { (second, first) }
  (both(lanes, won), both(lanes, lost))
}
