// Works out what a move does to the opponent's choice of cells, where nothing flips. A stone then
// stays where it is, so a cell that it closes never opens again.
import ../game/numbered { NumberedBlock, distinct }
import ../game/rules { Content, Player }
import ../sliced/half { Half }
import ../sliced/numbers
import ../sliced/row { both, either, inverse, without }
import ./board { Board }
import ./compiler { Game }

// A game's blocks, arranged by which cells a move closes or opens.
pub type Blocking {
  // The blocks that a stone brings about, which are all but those of `:no_stone`.
  closings: List<NumberedBlock>,
  // For each cell, those that a move there takes from the opponent. It's none if no move takes
  // more than its own.
  taken_by: List<List<Size>>?,
  supported: List<Supported>,
}

// A cell that's closed until each of its supports has a stone. A move on the last of them opens it
// to the opponent, unless that move also takes it. The openers are the supports that don't.
data Supported { cell: Size, supports: List<Size>, openers: List<Size> }

pub fn Blocking.new(game: Game) -> Blocking {
  var closings = List<NumberedBlock>(), supports_of = List.filled(game.cell_count(), List<Size>())
  var taken_by = List<List<Size>>.filled_by(game.cell_count(), cell => [cell])
  for block in game.numbered.blocks {
    if block.holds is :no_stone {
      supports_of[block.cell].push(block.neighbor)
    } else {
      closings.push(block)
      if block.holds is not :own_stone { taken_by[block.neighbor].push(block.cell) }
    }
  }

  for edit cells in taken_by { cells = distinct(cells) }
  var supported = List<Supported>()
  for cell, listed in supports_of {
    supports = distinct(listed)
    openers = supports.filter(support => not taken_by[support].has(cell))
    if not supports.is_empty() { supported.push(Supported { cell, supports, openers }) }
  }

  takes_others = taken_by.any(cells => cells.size > 1)
  Blocking { closings, taken_by: if takes_others { taken_by } else { none }, supported }
}

// Returns, for each cell, those of these lanes in which a move there leaves the opponent none of
// its targets to play. Such a move takes all that are open, and opens no other. It means nothing
// for a cell that has a stone.
internal simd fn Blocking.shutting_out(
  self,
  board: Board,
  game: Game,
  opponent: Player,
  take targets: List<Half>,
  lanes: Half,
) -> List<Half> {
  var moves = List.filled(targets.size, lanes)
  if lanes == half.zeros() or targets.all(target => target == half.zeros()) { return moves }

  seen = Seen {
    own: board.all_held(game, opponent),
    opposing: board.all_held(game, opponent.other()),
  }

  for cell, edit target in targets { target = both(target, seen.has(cell, :no_stone)) }
  for block in @closings {
    targets[block.cell] = without(targets[block.cell], seen.has(block.neighbor, block.holds))
  }

  for supported in @supported {
    var lacks_one = half.zeros(), lacks_two = half.zeros()
    for support in supported.supports {
      lacks = seen.has(support, :no_stone)
      lacks_two = either(lacks_two, both(lacks_one, lacks))
      lacks_one = either(lacks_one, lacks)
    }

    opened = without(targets[supported.cell], lacks_two)
    for opener in supported.openers { moves[opener] = without(moves[opener], opened) }
    targets[supported.cell] = without(targets[supported.cell], lacks_one)
  }

  match @taken_by {
    some(taken_by) => keep_if_taking_all(edit moves, targets, taken_by)
    none => keep_if_filling_all(edit moves, targets)
  }

  moves
}

// The stones, as one player sees them.
data Seen { own: [u64], opposing: [u64] }

inline fn Seen.has(self, cell: Size, content: Content) -> Half {
  (own, opposing) = (half.get(@own, cell), half.get(@opposing, cell))
  match content {
    :own_stone => own
    :opposing_stone => opposing
    :any_stone => either(own, opposing)
    :no_stone => inverse(either(own, opposing))
  }
}

// Keeps the moves that take as many open targets as there are.
inline fn keep_if_taking_all(edit moves: [Half], open: [Half], taken_by: [List<Size>]) {
  var total = List.filled(numbers.digits_for(open.size), half.zeros())
  for target in open { numbers.increment(edit total, target) }
  while total.last() == half.zeros() { _ = total.pop() }

  var left = copy total
  for cell, edit move in moves {
    for i, edit digit in left { digit = row.copied(total[i]) }
    for taken in taken_by[cell] { _ = numbers.decrement(edit left, open[taken]) }
    for digit in left { move = without(move, digit) }
  }
}

// The same, where a move only takes its own cell, so that there's no need to count past two.
inline fn keep_if_filling_all(edit moves: [Half], open: [Half]) {
  var one_open = half.zeros(), two_open = half.zeros()
  for target in open {
    two_open = either(two_open, both(one_open, target))
    one_open = either(one_open, target)
  }

  for cell, edit move in moves {
    move = both(move, without(either(open[cell], inverse(one_open)), two_open))
  }
}
