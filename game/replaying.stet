// Replays a whole game. `Position.play` searches all of the rules for each move, whereas this first
// sorts them by cell.
part of referee

type Replay {
  rules: read Rules,
  numbered: NumberedRules,
  position: Position,
  owners: List<Player?>,
  flips_at: List<List<NumberedFlip>>,
  // The neighbors that can close each cell, and what they have to hold.
  blocks_on: List<List<(Size, Content)>>,
  patterns: List<NumberedPattern>,
}

// Plays these moves from the start. A pass is never a choice, so it isn't written down.
pub fn replay(rules: Rules, moves: [Cell]) -> Position {
  var game = Replay(rules, moves)
  game.pass_or_end_if_stuck()
  for cell in moves { game.play(cell) }
  take game.position
}

fn Replay.new(rules: Rules, moves: [Cell]) -> Replay {
  numbered = NumberedRules(rules)
  var flips_at = List.filled(rules.cells.size, List<NumberedFlip>())
  for flip in numbered.flips { flips_at[flip.at].push(flip) }
  var blocks_on = List.filled(rules.cells.size, List<(Size, Content)>())
  for block in numbered.blocks { blocks_on[block.cell].push((block.neighbor, block.holds)) }

  // A pattern can only be completed if each of its cells gets a stone at some point.
  var gets_stone = numbered.start.map(owner => owner is not none)
  for name in moves {
    if numbered.positions.get(name) is some(cell) { gets_stone[cell] = true }
  }

  patterns =
    numbered.patterns.filter(pattern => numbered.cells(pattern).all(cell => gets_stone[cell]))
  position = Position { stones: rules.start, mover: :first }
  Replay { rules, position, owners: numbered.start, flips_at, blocks_on, patterns, numbered }
}

fn Replay.play(edit self, name: Cell) fails MoveError {
  mover = @position.mover
  if @position.outcome is not none { fail :game_over }
  cell: Size = @numbered.positions.get(name) else fail :illegal(name)
  if not @can_play(mover, cell) { fail :illegal(name) }

  flips = @flips_at[cell].filter(flip => @can_flip(mover, flip))
  @owners[cell] = mover
  @position.stones[name] = mover
  for flip in flips {
    for flipped in @numbered.run(flip) {
      @owners[flipped] = mover
      @position.stones[@rules.cells[flipped]] = mover
    }
  }

  if @patterns.any(pattern => @numbered.is_won_by(pattern, mover, @owners)) {
    @position.outcome = :won_by(mover)
  } else {
    @position.mover = mover.other()
    @pass_or_end_if_stuck()
  }
}

fn Replay.pass_or_end_if_stuck(edit self) {
  if @has_move(@position.mover) { return }
  if @rules.passes and @has_move(@position.mover.other()) {
    @position.mover = @position.mover.other()
  } else {
    @position.outcome = @position.outcome_when_stuck(@rules.when_stuck)
  }
}

fn Replay.has_move(self, player: Player) -> Bool {
  for cell in 0..@owners.size {
    if @can_play(player, cell) { return true }
  }

  false
}

fn Replay.can_play(self, player: Player, cell: Size) -> Bool {
  @owners[cell] is none
    and not @blocks_on[cell].any(((neighbor, holds)) => is_met(holds, @owners[neighbor], player))
    and (not @rules.must_flip or @flips_at[cell].any(flip => @can_flip(player, flip)))
}

fn Replay.can_flip(self, player: Player, flip: NumberedFlip) -> Bool {
  if flip.anchor is some(anchor) and @owners[anchor] != player { return false }
  @numbered.run(flip).all(cell => @owners[cell] == player.other())
}
