// A batch that's played straight from the rules, a cell at a time, with nothing compiled. It
// settles which games a seed plays, so the fast engine has to match it move for move. They share no
// code for playing or for drawing.
import random
import ../game/rules { Cell, Flip, Outcome, Player, Rules }
import ../game/style { Styles }
import ../sliced/row { Lane, Row, both, either, without }

// A number in each lane, as binary digits from the lowest. Sums wrap around.
type Number = List<Row>

pub data PlainBatch {
  rules: Frozen<Rules>,
  styles: Styles,
  // The state of a xoshiro256++ generator for each word of a row.
  generators: List<List<u64>>,
  stones: Map<(Player, Cell), Row> = Map(),
  chosen: Map<Cell, Row> = Map(),
  mover: Player = :first,
  live: Row = row.ones,
  moving: Row = row.zeros,
  endings: List<(Row, Outcome)> = [],
  legal: List<Row> = [],
  rank: Number,
  // How many stones have been played.
  length: Number,
  // How many of those each player has played.
  played: Map<Player, Number>,
}

pub fn PlainBatch.new(
  rules: Rules,
  seed: Int,
  stream: Int = 0,
  styles: Styles = Styles {},
) -> PlainBatch {
  var source = random.stream(seed, stream), generators = List.filled(row.words, List<u64>())
  for _ in 0..4 {
    for edit state in generators { state.push(source.next()) }
  }

  zero = count(rules.cells.map(_ => row.zeros))
  played = Map.of(Player.all, player => (player, zero))
  var batch = PlainBatch {
    rules: Frozen.of(rules),
    styles,
    generators,
    rank: zero,
    length: zero,
    played,
  }

  for cell, owner in rules.start { batch.stones[(owner, cell)] = row.ones }
  batch.begin_turn()
  batch
}

pub fn PlainBatch.step(edit self) {
  picks = @picks()
  @draw(picks)
  var searching = @moving
  for i, cell in @rules.cells {
    ran_out = decrement(edit @rank, picks[i])
    @chosen[cell] = both(searching, ran_out)
    searching = without(searching, ran_out)
  }

  @play_chosen()
}

// The move has to be legal in all of the games.
pub fn PlainBatch.play_everywhere(edit self, cell: Cell) {
  @chosen = Map.of_pairs([(cell, row.ones)])
  @play_chosen()
}

// A game that isn't moving keeps all of its legal cells.
fn PlainBatch.picks(self) -> List<Row> {
  style = if @mover is :first { @styles.first } else { @styles.second }
  if style is :random { return @legal }

  winning = @winning_moves()
  safe = List.filled_by(@legal.size, i => if style is :careful { @is_safe(i) } else { row.zeros })
  (can_win, can_be_safe) = (any_of(winning), any_of(safe))
  List.filled_by(@legal.size, i => {
    row.select(can_win, winning[i], row.select(can_be_safe, safe[i], @legal[i]))
  })
}

fn PlainBatch.winning_moves(self) -> List<Row> {
  List.filled_by(@legal.size, i => @after(i).map(next => next.won_by(@mover)) else row.zeros)
}

fn PlainBatch.is_safe(self, i: Size) -> Row {
  next = @after(i) else return row.zeros
  unsafe = either(next.won_by(@mover.other()), any_of(next.winning_moves()))
  without(both(@moving, @legal[i]), unsafe)
}

// Returns just the games that can play this cell, straight after they have, if there are any.
fn PlainBatch.after(self, i: Size) -> PlainBatch? {
  lanes = both(@moving, @legal[i])
  if row.is_empty(lanes) { return none }

  chosen = Map.of_pairs([(@rules.cells[i], lanes)])
  var next = PlainBatch { ..self, chosen, live: lanes, endings: [] }
  next.place_chosen()
  next.find_moves()
  next
}

fn PlainBatch.won_by(self, player: Player) -> Row {
  any_of(@endings.filter(((_, outcome)) => outcome == :won_by(player)).map(((lanes, _)) => lanes))
}

fn PlainBatch.play_chosen(edit self) {
  @place_chosen()
  @begin_turn()
}

fn PlainBatch.place_chosen(edit self) {
  increment(edit @length, @moving)
  increment(edit @played[@mover], @moving)
  var gains = @chosen.map((cell, lanes) => (cell, lanes))
  for flip in @rules.flips {
    lanes = both(@can_flip(flip), @chosen.get(flip.at) else row.zeros)
    for cell in flip.run { gains.push((cell, lanes)) }
  }

  for (cell, lanes) in gains {
    @stones[(@mover, cell)] = either(@held(@mover, cell), lanes)
    @stones[(@mover.other(), cell)] = without(@held(@mover.other(), cell), lanes)
  }

  var won = row.zeros
  for pattern in @rules.patterns {
    if pattern.only_for != @mover.other() { won = either(won, @all_held(@mover, pattern.cells)) }
  }

  @end(won, :won_by(@mover))
  @mover = @mover.other()
}

pub fn PlainBatch.held(self, player: Player, cell: Cell) -> Row {
  @stones.get((player, cell)) else row.zeros
}

pub fn PlainBatch.outcome(self, lane: Lane) -> Outcome? {
  (try @endings.first_where(((lanes, _)) => row.has(lanes, lane))).1
}

pub fn PlainBatch.length_of(self, lane: Lane) -> Int {
  var length = 0
  for i, digit in @length { length += Int(row.has(digit, lane)) << i }
  length
}

fn PlainBatch.all_held(self, player: Player, cells: [Cell]) -> Row {
  var lanes = row.ones
  for cell in cells { lanes = both(lanes, @held(player, cell)) }
  lanes
}

fn PlainBatch.can_flip(self, flip: Flip) -> Row {
  is_anchored = flip.anchor.map(anchor => @held(@mover, anchor)) else row.ones
  both(is_anchored, @all_held(@mover.other(), flip.run))
}

fn PlainBatch.can_play(self, cell: Cell) -> Row {
  var lanes = if @rules.must_flip { row.zeros } else { row.ones }
  for flip in @rules.flips {
    if @rules.must_flip and flip.at == cell { lanes = either(lanes, @can_flip(flip)) }
  }

  for block in @rules.blocks {
    if block.cell != cell { continue }
    (own, opposing) = (@held(@mover, block.neighbor), @held(@mover.other(), block.neighbor))
    lanes = match block.holds {
      :own_stone => without(lanes, own)
      :opposing_stone => without(lanes, opposing)
      :any_stone => without(lanes, either(own, opposing))
      :no_stone => both(lanes, either(own, opposing))
    }
  }

  without(lanes, either(@held(:first, cell), @held(:second, cell)))
}

// Returns the games in which the mover has played its whole supply.
fn PlainBatch.run_out(self) -> Row {
  limit = if @mover is :first { @rules.supply.first } else { @rules.supply.second }
  var rest: Int = limit else return row.zeros
  var lanes = row.ones
  for digit in @played[@mover] {
    lanes = if rest % 2 == 1 { both(lanes, digit) } else { without(lanes, digit) }
    rest /= 2
  }

  if rest == 0 { lanes } else { row.zeros }
}

fn PlainBatch.end(edit self, lanes: Row, outcome: Outcome) {
  if not row.is_empty(both(@live, lanes)) { @endings.push((both(@live, lanes), outcome)) }
  @live = without(@live, lanes)
}

fn PlainBatch.begin_turn(edit self) {
  @find_moves()
  if row.is_empty(@moving) and not row.is_empty(@live) {
    @mover = @mover.other()
    @find_moves()
  }
}

fn PlainBatch.legal_cells(self) -> List<Row> { @rules.cells.map(cell => @can_play(cell)) }

fn PlainBatch.find_moves(edit self) {
  @legal = @legal_cells()
  @moving = both(@live, without(any_of(@legal), @run_out()))
  var stuck = without(@live, @moving)
  if @rules.passes and not row.is_empty(stuck) {
    passed = PlainBatch { ..self, mover: @mover.other() }
    stuck = without(stuck, without(any_of(passed.legal_cells()), passed.run_out()))
  }

  match @rules.when_stuck {
    :draw => {}
    :loses => @end(stuck, :won_by(@mover.other()))
    :wins => @end(stuck, :won_by(@mover))
    :most_stones => {
      totals = Player.all.map(player => count(@rules.cells.map(cell => @held(player, cell))))
      @end(both(stuck, is_above(totals[0], totals[1])), :won_by(:first))
      @end(both(stuck, is_above(totals[1], totals[0])), :won_by(:second))
    }
  }

  @end(stuck, :draw)
}

fn PlainBatch.draw(edit self, picks: [Row]) {
  var highest = count(picks)
  _ = decrement(edit highest, row.ones)
  width = 1 + (highest.find_last_where(digit => not row.is_empty(both(digit, @moving))) else -1)
  @rank[width..].fill(row.zeros)

  var waiting = @moving
  while not row.is_empty(waiting) {
    var in_use = row.zeros
    for i in reverse 0..width {
      in_use = either(in_use, highest[i])
      bits = row.build(k => next_word(edit @generators[k]))
      @rank[i] = either(both(both(bits, in_use), waiting), without(@rank[i], waiting))
    }

    waiting = is_above(@rank[..width], highest[..width])
  }
}

fn next_word(edit state: [u64]) -> u64 {
  (word, shifted) = ((state[0] +% state[3]).rotate_left(23) +% state[0], state[1] <<% 17)
  state[2] ^= state[0]
  state[3] ^= state[1]
  state[1] ^= state[2]
  state[0] ^= state[3]
  state[2] ^= shifted
  state[3] = state[3].rotate_left(45)
  word
}

fn any_of(rows: [Row]) -> Row {
  var found = row.zeros
  for lanes in rows { found = either(found, lanes) }
  found
}

fn count(rows: [Row]) -> Number {
  var total = List.filled(u64(rows.size).bit_width(), row.zeros)
  for lanes in rows { increment(edit total, lanes) }
  total
}

fn increment(edit number: Number, lanes: Row) {
  var carry = lanes
  for edit digit in number {
    (digit, carry) = (row.build(k => digit[k] ^ carry[k]), both(digit, carry))
  }
}

// Takes one away in these lanes, and returns those that were at zero.
fn decrement(edit number: Number, lanes: Row) -> Row {
  var borrow = lanes
  for edit digit in number {
    (digit, borrow) = (row.build(k => digit[k] ^ borrow[k]), without(borrow, digit))
  }

  borrow
}

fn is_above(a: [Row], b: [Row]) -> Row {
  var above = row.zeros
  for i in 0..a.size {
    above = without(either(above, without(a[i], b[i])), without(b[i], a[i]))
  }

  above
}
