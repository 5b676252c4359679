// The plain implementation: one game, one cell at a time, straight from the designer's rules. It's
// what the bit-sliced engine is checked against, so the two must not share code for playing.
part replaying

import ./numbered { NumberedRules, are_owners }
import ./rules { Cell, Content, Flip, Outcome, Player, Rules, StoneCount, Stones, WhenStuck }
import ./style { Style }

pub data Position {
  stones: Stones,
  mover: Player,
  // This is none until the game is over.
  outcome: Outcome? = none,
  used: Used = Used {},
}

// How many stones each player has taken from its supply. It stays 0 for one who has no limit.
pub data Used { first: StoneCount = 0, second: StoneCount = 0 }

pub fn Used.by(self, player: Player) -> StoneCount {
  if player is :first { @first } else { @second }
}

pub type MoveError = game_over | illegal(Cell)

pub MoveError is Shown {
  fn text(self) -> Text {
    match self {
      :game_over => "the game is already over"
      :illegal(cell) => "{cell} isn't a legal move"
    }
  }
}

// Returns none if the player has no limit.
pub fn Position.stones_left(self, rules: Rules, player: Player) -> StoneCount? {
  // A position from other rules may have used more than these give.
  max(try rules.supply.of(player) - @used.by(player), 0)
}

pub fn Position.legal_moves(self, rules: Rules) -> List<Cell> {
  if @outcome is not none or not @has_stone(rules, @mover) { return [] }
  rules.cells.filter(cell => can_play(rules, @stones, @mover, cell))
}

// Returns the moves that the mover picks among if it plays in this style, in the board's order.
pub fn Position.picks(self, rules: Rules, style: Style) -> List<Cell> {
  // No style makes an illegal move, or is left without a move while there's a legal one.
  claim every cell in result { @legal_moves(rules).has(cell) }
  claim result.is_empty() == @legal_moves(rules).is_empty()
  claim if @outcome is not none { result.is_empty() }

  legal = @legal_moves(rules)
  if style is :random { return legal }

  winning = legal.filter(cell => @is_winning(rules, cell))
  if not winning.is_empty() { return winning }
  if style is :greedy { return legal }

  safe = legal.filter(cell => @is_safe(rules, cell))
  if safe.is_empty() { legal } else { safe }
}

fn Position.is_winning(self, rules: Rules, cell: Cell) -> Bool {
  @after(rules, cell).outcome == :won_by(@mover)
}

fn Position.is_safe(self, rules: Rules, cell: Cell) -> Bool {
  (next, opponent) = (@after(rules, cell), @mover.other())
  if next.outcome == :won_by(opponent) { return false }
  next.mover != opponent or not next.legal_moves(rules).any(reply => next.is_winning(rules, reply))
}

fn Position.after(self, rules: Rules, cell: Cell) -> Position {
  played(self, rules, cell) catch _ { panic("only legal moves are tried") }
}

pub fn Position.play(edit self, rules: Rules, cell: Cell) fails MoveError {
  // Nobody plays on after the end, off the board or on top of a stone.
  claim if old @outcome is not none { fails }
  claim if not rules.cells.has(cell) or (old @stones).has(cell) { fails }
  claim if fails { identical(self, old self) }

  // A move needs one of the mover's stones, and takes just that one.
  claim if (old self).stones_left(rules, old @mover) == 0 { fails }
  claim every player: Player {
    if succeeds {
      match (old self).stones_left(rules, player) {
        some(left) => @stones_left(rules, player) == left - Int(player == old @mover)
        none => @stones_left(rules, player) is none
      }
    }
  }

  // It accepts just the moves that `legal_moves` offers. While the mover has a stone, only a block
  // or `must_flip` closes a cell.
  claim succeeds == (old self).legal_moves(rules).has(cell)
  claim if old @outcome is none and rules.cells.has(cell) and not (old @stones).has(cell) {
    succeeds
      or (old self).stones_left(rules, old @mover) == 0
      or rules.must_flip
      or any block in rules.blocks { block.cell == cell }
  }

  // A move fills its own cell and no other, and a stone only ever changes hands to the mover.
  claim if succeeds {
    @stones.get(cell) == old @mover and every other: Cell {
      other == cell
        or @stones.get(other) == (old @stones).get(other)
        or ((old @stones).has(other) and @stones.get(other) == old @mover)
    }
  }

  if @outcome is not none { fail :game_over }
  if not rules.cells.has(cell) or not can_play(rules, @stones, @mover, cell) { fail :illegal(cell) }
  if not @has_stone(rules, @mover) { fail :illegal(cell) }

  @use_stone(rules)
  flips = flips_made(rules.flips, @stones, @mover, cell)
  @stones = placed(replace(edit @stones, Map()), @mover, cell, flips)

  // Only the mover has gained stones, so nobody else can have completed a pattern.
  if rules.patterns.any(pattern => pattern.is_won_by(@mover, @stones)) {
    @outcome = :won_by(@mover)
  } else {
    @mover = @mover.other()
    @pass_or_end_if_stuck(rules)
  }
}

fn Position.has_stone(self, rules: Rules, player: Player) -> Bool {
  @stones_left(rules, player) != 0
}

fn Position.use_stone(edit self, rules: Rules) {
  if rules.supply.of(@mover) is none { return }
  if @mover is :first { @used.first += 1 } else { @used.second += 1 }
}

fn flips_made(flips: [Flip], stones: Stones, player: Player, cell: Cell) -> List<Flip> {
  flips.filter(flip => flip.at == cell and can_flip(flip, stones, player))
}

// Gives the player the cell, and the runs of these flips.
fn placed(take stones: Stones, player: Player, cell: Cell, flips: [Flip]) -> Stones {
  claim every other: Cell {
    result.get(other) == if is_taken(other, cell, flips) { player } else { stones.get(other) }
  }

  spec before = stones
  stones[cell] = player
  for i, flip in flips {
    invariant every other: Cell {
      stones.get(other)
        == if is_taken(other, cell, flips[..i]) { player } else { before.get(other) }
    }

    spec earlier = stones
    for j, flipped in flip.run {
      invariant every other: Cell {
        stones.get(other) == if flip.run[..j].has(other) { player } else { earlier.get(other) }
      }

      stones[flipped] = player
    }
  }

  stones
}

spec fn is_taken(cell: Cell, move: Cell, flips: [Flip]) -> Bool {
  cell == move or any flip in flips { flip.run.has(cell) }
}

fn Position.pass_or_end_if_stuck(edit self, rules: Rules) {
  if @has_move(rules, @mover) { return }
  if rules.passes and @has_move(rules, @mover.other()) {
    @mover = @mover.other()
    return
  }

  @outcome = @outcome_when_stuck(rules.when_stuck)
}

fn Position.outcome_when_stuck(self, when_stuck: WhenStuck) -> Outcome {
  match when_stuck {
    :draw => :draw
    :loses => :won_by(@mover.other())
    :wins => :won_by(@mover)
    :most_stones => by_most_stones(@stones)
  }
}

fn by_most_stones(stones: Stones) -> Outcome {
  firsts = stones.count((_, owner) => owner is :first)
  seconds = stones.size - firsts
  if firsts == seconds {
    :draw
  } else {
    :won_by(if firsts > seconds { :first } else { :second })
  }
}

fn Position.has_move(self, rules: Rules, player: Player) -> Bool {
  @has_stone(rules, player) and rules.cells.any(cell => can_play(rules, @stones, player, cell))
}

fn can_play(rules: Rules, stones: Stones, player: Player, cell: Cell) -> Bool {
  if stones.has(cell) { return false }
  if rules.blocks.any(
    block => block.cell == cell and is_met(block.holds, stones.get(block.neighbor), player)
  ) {
    return false
  }

  not rules.must_flip or rules.flips.any(flip => flip.at == cell and can_flip(flip, stones, player))
}

fn is_met(content: Content, owner: Player?, player: Player) -> Bool {
  match content {
    :own_stone => owner == player
    :opposing_stone => owner == player.other()
    :any_stone => owner is not none
    :no_stone => owner is none
  }
}

fn can_flip(flip: Flip, stones: Stones, player: Player) -> Bool {
  if flip.anchor is some(anchor) and stones.get(anchor) != player { return false }
  flip.run.all(cell => stones.get(cell) == player.other())
}
