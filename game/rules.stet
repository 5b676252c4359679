// How a designer describes a game. Two players take turns to put a stone on an empty cell.
import ./numbered { NumberedRules }

// A cell goes by its name, such as "b2".
pub type Cell = Text

pub type Player = first | second

pub fn Player.other(self) -> Player {
  if self is :first { :second } else { :first }
}

pub type Outcome = won_by(Player) | draw

// Says who owns each cell that has a stone.
pub type Stones = Map<Cell, Player>

// A player wins by holding all of these cells.
pub data Pattern { cells: List<Cell>, only_for: Player? = none }

// A stone that's put on `at` turns over the whole run, if the opponent holds all of it and the
// mover holds the anchor, where there is one. Every flip is judged on the board as it was before
// the move, so one never sets off another.
pub data Flip { at: Cell, run: List<Cell>, anchor: Cell? = none }

// What's on a cell, as the player who is about to move sees it.
pub type Content = own_stone | opposing_stone | any_stone | no_stone

// The cell can't be played for as long as its neighbor holds this. Any cell can be the neighbor.
pub data Block { cell: Cell, neighbor: Cell, holds: Content }

// How a game ends when the player whose turn it is has no move. `loses` and `wins` are what
// happens to that player.
pub type WhenStuck = draw | loses | wins | most_stones

pub type StoneCount = Int where it >= 0

// How many stones each player may play, where none means no limit. Only a move takes one, and a
// player who has run out has no move.
pub data Supply { first: StoneCount? = none, second: StoneCount? = none }

pub fn Supply.of(self, player: Player) -> StoneCount? {
  if player is :first { @first } else { @second }
}

pub data Rules {
  cells: List<Cell>,
  patterns: List<Pattern> = [],
  flips: List<Flip> = [],
  blocks: List<Block> = [],
  start: Stones = Map(),
  // A move is legal only if it flips something.
  must_flip: Bool = false,
  // A player with no move passes, provided that the opponent has one.
  passes: Bool = false,
  when_stuck: WhenStuck = :draw,
  supply: Supply = Supply {},
}

pub type RulesError =
  | no_cells
  | duplicate_cell(Cell)
  | unknown_cell(Cell)
  | empty_pattern
  | malformed_flip(Flip)
  | won_at_start(Player)

pub RulesError is Shown {
  fn text(self) -> Text {
    match self {
      :no_cells => "the board has no cells"
      :duplicate_cell(cell) => "two cells are named {cell}"
      :unknown_cell(cell) => "the board has no cell named {cell}"
      :empty_pattern => "a winning pattern has no cells"
      :malformed_flip(flip) => "a flip at {flip.at} has an empty run, or names a cell twice"
      :won_at_start(player) => "the {player.name} player has won before the first move"
    }
  }
}

// Fails with the first mistake in the description, if it has any.
pub fn Rules.validate(self) fails RulesError { _ = NumberedRules(self) }

internal fn Pattern.is_won_by(self, player: Player, stones: Stones) -> Bool {
  @only_for != player.other() and @cells.all(cell => stones.get(cell) == player)
}
