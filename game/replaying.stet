// Replays a whole game. `Position.play` searches all of the rules for each move, whereas this first
// sorts them by cell. It's proved to give the same answers.
part of referee

// Flips, blocks and patterns go by their positions in the rules' lists.
type Replay {
  rules: read Rules,
  numbered: NumberedRules,
  position: Position,
  owners: List<Player?>,
  flips_at: List<List<Size>>,
  blocks_on: List<List<Size>>,
  // The patterns that these moves could complete.
  patterns: List<Size>,
  moves: ProofOnly<List<Cell>>,
}
  where rules.cells.size == owners.size
    and flips_at.size == owners.size
    and blocks_on.size == owners.size
  claim @numbered.stands_for(@rules)
  claim are_owners(@owners, @position.stones, @rules.cells)
  claim is_sorted_by_cell(@flips_at, @numbered.flips.map(flip => flip.at), @owners.size)
  claim is_sorted_by_cell(@blocks_on, @numbered.blocks.map(block => block.cell), @owners.size)
  claim every cell: Cell {
    if @position.stones.has(cell) { gets_stone(@rules, @moves, cell) }
  }
  claim has_possible_patterns(@patterns, @rules, @moves)

// What `replay` has to do: make each move by `Position.play`.
pub fn replay_plainly(game_rules: Rules, moves: [Cell]) -> Position {
  game_rules.validate()
  var position = started(game_rules)
  for cell in moves { position = played(position, game_rules, cell) }
  position
}

fn started(rules: Rules) -> Position {
  var position = Position { stones: rules.start, mover: :first }
  position.pass_or_end_if_stuck(rules)
  position
}

fn played(take position: Position, rules: Rules, cell: Cell) -> Position fails MoveError {
  position.play(rules, cell)
  position
}

// Says that no move is off the board, on a starting stone or on an earlier move.
pub spec fn are_on_empty_cells(rules: Rules, moves: [Cell]) -> Bool {
  every i, cell in moves {
    rules.cells.has(cell) and not gets_stone(rules, moves[..i], cell)
  }
}

// Says that nobody has used more than its supply. If both have one, each move used a stone.
pub spec fn Position.is_within_supply(self, rules: Rules, moves: Int) -> Bool {
  (every player: Player {
    if rules.supply.of(player) is some(stones) { @used.by(player) <= stones }
  })
    and (rules.supply.first is none
      or rules.supply.second is none
      or @used.first + @used.second == moves)
}

// Plays these moves from the start. A pass is never a choice, so it isn't written down.
pub fn replay(game_rules: Rules, moves: [Cell]) -> Position {
  claim same as replay_plainly
  claim if succeeds { are_on_empty_cells(game_rules, moves) }
  claim if succeeds { result.is_within_supply(game_rules, moves.size) }

  var game = Replay(game_rules, NumberedRules(game_rules), moves)
  game.pass_or_end_if_stuck()
  for done, cell in moves {
    invariant identical(game.rules, game_rules) and game.moves == moves
    invariant identical(game.position, replay_plainly.after(done).position)
    invariant are_on_empty_cells(game_rules, moves[..done])
    invariant game.position.is_within_supply(game_rules, done)
    invariant every other: Cell {
      if gets_stone(game_rules, moves[..done], other) { game.position.stones.has(other) }
    }

    game.play(cell)
  }

  take game.position
}

fn Replay.new(rules: Rules, take numbered: NumberedRules, moves: [Cell]) -> Replay {
  proved require numbered.stands_for(rules)
  claim identical(result.rules, rules) and result.moves == moves
  claim identical(result.position, Position { stones: rules.start, mover: :first })

  Replay {
    rules,
    position: Position { stones: rules.start, mover: :first },
    owners: numbered.start,
    flips_at: sort_by_cell(numbered.flips.map(flip => flip.at), rules.cells.size),
    blocks_on: sort_by_cell(numbered.blocks.map(block => block.cell), rules.cells.size),
    patterns: possible_patterns(rules, numbered, moves),
    moves: proof_only(moves),
    numbered,
  }
}

// Each cell's list has the numbers of the rules that are about it, in order.
spec fn is_sorted_by_cell(lists: [List<Size>], cells: [Size], cell_count: Int) -> Bool {
  lists.size == cell_count and every cell, list in lists { list == places_of(cell, cells) }
}

spec fn places_of(cell: Int, cells: [Size]) -> [Int] {
  claim every i in result { 0 <= i < cells.size and cells[i] == cell }
  claim every i, other in cells { other != cell or result.has(i) }

  last = cells.last() else return []
  places_of(cell, cells[..cells.size - 1]) + if last == cell { [cells.size - 1] } else { [] }
}

fn sort_by_cell(cells: [Size], cell_count: Size) -> List<List<Size>> {
  proved require every cell in cells { cell < cell_count }
  claim is_sorted_by_cell(result, cells, cell_count)

  var lists = List.filled(cell_count, List<Size>())
  for number, cell in cells { lists[cell].push(number) }

  lists
}

spec fn gets_stone(rules: Rules, moves: [Cell], cell: Cell) -> Bool {
  rules.start.has(cell) or moves.has(cell)
}

// A pattern can only be completed if each of its cells gets a stone at some point.
spec fn has_possible_patterns(numbers: [Size], rules: Rules, moves: [Cell]) -> Bool {
  (every number in numbers { number < rules.patterns.size })
    and every number, pattern in rules.patterns {
      numbers.has(number) or any cell in pattern.cells { not gets_stone(rules, moves, cell) }
    }
}

fn possible_patterns(rules: Rules, numbered: NumberedRules, moves: [Cell]) -> List<Size> {
  proved require numbered.stands_for(rules)
  claim has_possible_patterns(result, rules, moves)

  var is_filled = numbered.start.map(owner => owner is not none)
  for done, name in moves {
    invariant every i, cell in rules.cells {
      is_filled[i] == gets_stone(rules, moves[..done], cell)
    }

    if numbered.positions.get(name) is some(cell) { is_filled[cell] = true }
  }

  var possible = List<Size>()
  for number, pattern in numbered.patterns {
    invariant every i in 0..number {
      possible.has(i) or any cell in rules.patterns[i].cells { not gets_stone(rules, moves, cell) }
    }

    if numbered.cells(pattern).all(cell => is_filled[cell]) { possible.push(number) }
  }

  possible
}

fn Replay.play(edit self, name: Cell) fails MoveError {
  proved require @moves.has(name)
  claim if played(old @position, @rules, name) returns next {
    succeeds and identical(@position, next)
  }

  claim if played(old @position, @rules, name) fails problem { fails problem }

  // Nobody plays on after the end, off the board or on top of a stone.
  claim if old @position.outcome is not none { fails }
  claim if not @rules.cells.has(name) or (old @position.stones).has(name) { fails }
  claim if succeeds {
    every other: Cell {
      @position.stones.has(other) == (other == name or (old @position.stones).has(other))
    }
  }

  claim every done: Size {
    if succeeds and (old @position).is_within_supply(@rules, done) {
      @position.is_within_supply(@rules, done + 1)
    }
  }

  mover = @position.mover
  if @position.outcome is not none { fail :game_over }
  cell: Size = @numbered.positions.get(name) else fail :illegal(name)
  if not @can_play(mover, cell) or not @position.has_stone(@rules, mover) { fail :illegal(name) }

  @position.use_stone(@rules)
  @place(cell)
  if @has_won(mover) {
    @position.outcome = :won_by(mover)
  } else {
    @position.mover = mover.other()
    @pass_or_end_if_stuck()
  }
}

fn Replay.place(edit self, cell: Size) {
  spec rules = old @rules
  spec before = old @position
  spec name = rules.cells[cell]

  require cell < @owners.size
  proved require @moves.has(@rules.cells[cell])
  claim identical(
    @position.stones,
    placed(
      before.stones,
      before.mover,
      name,
      flips_made(rules.flips, before.stones, before.mover, name),
    ),
  )

  mover = @position.mover
  (numbers, flips) = @flips_made(mover, cell)
  take_cells(edit @owners, @numbered, mover, cell, numbers)
  @position.stones = placed(replace(edit @position.stones, Map()), mover, @rules.cells[cell], flips)
}

fn take_cells(
  edit owners: [Player?],
  numbered: NumberedRules,
  player: Player,
  cell: Size,
  flips: [Size],
) {
  require cell < owners.size
  proved require every number in flips {
    number < numbered.flips.size
      and numbered.has_flip(numbered.flips[number])
      and every flipped in numbered.run(numbered.flips[number]) { flipped < owners.size }
  }

  claim every other, owner in owners {
    owner
      == if other == cell
          or any number in flips { numbered.run(numbered.flips[number]).has(other) } {
            player
          } else {
            (old owners)[other]
          }
  }

  owners[cell] = player
  for number in flips {
    spec earlier = owners
    run = numbered.run(numbered.flips[number])
    for j, flipped in run {
      invariant every other, owner in owners {
        owner == if run[..j].has(other) { player } else { earlier[other] }
      }

      owners[flipped] = player
    }
  }
}

// Returns their numbers, and the flips themselves.
fn Replay.flips_made(self, player: Player, cell: Size) -> (List<Size>, List<Flip>) {
  require cell < @owners.size
  claim result.1 == flips_made(@rules.flips, @position.stones, player, @rules.cells[cell])
  claim result.0.size == result.1.size
  claim every i, number in result.0 {
    number < @rules.flips.size and result.1.get(i) == @rules.flips[number]
  }

  var numbers = List<Size>(), flips = List<Flip>()
  for done, number in @flips_at[cell] {
    invariant flips == those_made(@flips_at[cell][..done], @rules.flips, @position.stones, player)
    invariant numbers.size == flips.size
    invariant every i, kept in numbers {
      kept < @rules.flips.size and flips[i] == @rules.flips[kept]
    }

    if @can_flip(player, number) {
      numbers.push(number)
      flips.push(@rules.flips[number])
    }
  }

  proof no_flip_is_missed(
    @rules.flips,
    @numbered.flips.map(flip => flip.at),
    @position.stones,
    player,
    cell,
    @rules.cells[cell],
  )
  (numbers, flips)
}

spec fn those_made(numbers: [Int], flips: [Flip], stones: Stones, player: Player) -> [Flip] {
  last = numbers.last() else return []
  those_made(numbers[..numbers.size - 1], flips, stones, player)
    + if 0 <= last < flips.size and can_flip(flips[last], stones, player) {
      [flips[last]]
    } else {
      []
    }
}

proof fn no_flip_is_missed(
  flips: [Flip],
  ats: [Size],
  stones: Stones,
  player: Player,
  cell: Size,
  name: Cell,
) {
  require ats.size <= flips.size, every i, at in ats { (at == cell) == (flips[i].at == name) }
  claim those_made(places_of(cell, ats), flips, stones, player)
    == flips[..ats.size].filter(flip => flip.at == name and can_flip(flip, stones, player))

  if ats.size > 0 {
    no_flip_is_missed(flips, ats[..ats.size - 1], stones, player, cell, name)
  }
}

fn Replay.pass_or_end_if_stuck(edit self) {
  if @has_move(@position.mover) { return }
  if @rules.passes and @has_move(@position.mover.other()) {
    @position.mover = @position.mover.other()
  } else {
    @position.outcome = @position.outcome_when_stuck(@rules.when_stuck)
  }
}

fn Replay.has_won(self, player: Player) -> Bool {
  claim result == @rules.patterns.any(pattern => pattern.is_won_by(player, @position.stones))

  @patterns.any(number => @holds_pattern(player, number))
}

fn Replay.holds_pattern(self, player: Player, number: Size) -> Bool {
  proved require number < @rules.patterns.size
  claim result == @rules.patterns[number].is_won_by(player, @position.stones)

  @numbered.is_won_by(@numbered.patterns[number], player, @owners)
}

fn Replay.has_move(self, player: Player) -> Bool {
  claim result == @position.has_move(@rules, player)

  if not @position.has_stone(@rules, player) { return false }
  for cell in 0..@owners.size {
    if @can_play(player, cell) { return true }
  }

  false
}

fn Replay.can_play(self, player: Player, cell: Size) -> Bool {
  require cell < @owners.size
  claim result == can_play(@rules, @position.stones, player, @rules.cells[cell])

  @owners[cell] is none
    and not @blocks_on[cell].any(number => @is_blocked(player, number))
    and (not @rules.must_flip or @flips_at[cell].any(number => @can_flip(player, number)))
}

fn Replay.is_blocked(self, player: Player, number: Size) -> Bool {
  proved require number < @rules.blocks.size

  block = @numbered.blocks[number]
  is_met(block.holds, @owners[block.neighbor], player)
}

fn Replay.can_flip(self, player: Player, number: Size) -> Bool {
  proved require number < @rules.flips.size
  claim result == can_flip(@rules.flips[number], @position.stones, player)

  flip = @numbered.flips[number]
  if flip.anchor is some(anchor) and @owners[anchor] != player { return false }
  @numbered.run(flip).all(cell => @owners[cell] == player.other())
}
