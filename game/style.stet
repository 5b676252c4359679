// How far a player looks ahead. Whichever moves it's left with, it picks among them evenly.
import ./rules { Player }

// A `random` player picks among all legal moves. A `greedy` one takes a win if it has one. So does
// a `careful` one, which otherwise keeps to the safe moves, if there are any.
pub type Style = random | greedy | careful

pub data Styles { first: Style = :random, second: Style = :random }

pub fn Styles.of(self, player: Player) -> Style {
  if player is :first { @first } else { @second }
}
