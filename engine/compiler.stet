// Compiles a designer's rules into programs of bitwise operations.
part flips

import ../game/numbered { NumberedBlock, NumberedRules }
import ../game/rules { Content, Player, Rules, RulesError }
import ../sliced/circuit { Circuit, Term, alone }
import ../sliced/half
import ../sliced/lines { longest_line }
import ../sliced/program { Pass, Planes, Register, ones, zeros }
import ../sliced/scans { Scan }
import ./layout { Layout, Plane, stones_of }
import ./links { compile_spread }
import ./recipe { Legality, Recipe, are_stacks }
import ./runs { Goals, columns_of, remove_all, rows_of }

// One player's turn. A legal plane is filled either by `find_legal` on every turn, or by `set_up`
// just once. When a cell has been chosen, `make_move` flips and places stones, and leaves the
// mover's wins in the accumulator. It reuses what `find_legal` worked out, and changes nothing in a
// lane where nothing was chosen.
pub data Turn {
  set_up: List<Pass> = [],
  set_up_register_count: Size = 0,
  find_legal: List<Pass> = [],
  make_move: List<Pass> = [],
  // The last pass of `make_move` places a stone that no rule will read, just to record the move.
  ends_by_recording: Bool = false,
  register_count: Size = 0,
}

// Returns the passes that a board has to run to make a move.
internal inline fn Turn.move_passes(self, records_stones: Bool) -> [Pass] {
  @make_move[..@make_move.size - Int(@ends_by_recording and not records_stones)]
}

// Says whether the turn's only effects on the stones can be to place the chosen one, and to flip.
internal fn Turn.respects_stones(self, layout: Layout) -> Bool {
  planes = layout.stone_planes()
  @register_count * half.words >= layout.end(:chosen)
    and @set_up.all(pass => pass.respects(planes) and not pass.places())
    and @find_legal.all(pass => pass.respects(planes) and not pass.places())
    and @make_move.all(pass => pass.respects(planes))
    and @make_move.any(pass => pass.places())
}

// Rules that have been checked and compiled.
pub type Game {
  pub readonly rules: Rules,
  internal readonly numbered: NumberedRules,
  internal readonly legality: Legality,
  internal readonly layout: Layout,
  turns: [Turn; 2],
}
  claim @rules.cells.size == @numbered.cell_count()
  claim every name, cell in @numbered.positions { @rules.cells.get(cell) == name }
  claim @numbered.cell_count() <= @layout.grouping.groups * @layout.grouping.slots
  claim @layout.upkeep is :raised or @numbered.cell_count() < 1 << @layout.digits
  claim if @layout.upkeep is :raised {
    are_stacks(@numbered.start, @layout.grouping.groups, @layout.grouping.slots)
  }
  claim every turn in @turns { @layout.upkeep is :recounted or not turn.ends_by_recording }
  claim every turn in @turns { turn.respects_stones(@layout) }

pub fn compile(rules: Rules) -> Game fails RulesError {
  numbered = NumberedRules(rules)
  goals = Goals(numbered, :first)
  is_symmetric = numbered.patterns.all(pattern => pattern.only_for is none)
  second_goals = if is_symmetric { copy goals } else { Goals(numbered, :second) }
  recipe = Recipe(numbered)
  layout = Layout(numbered, recipe, goals)
  turns = [
    compile_turn(numbered, recipe, goals, View { layout, mover: :first }),
    compile_turn(numbered, recipe, second_goals, View { layout, mover: :second }),
  ]

  // The proofs about playing rest on this check, and not on how the turns were made.
  if not turns.all(turn => turn.respects_stones(layout)) {
    panic("a compiled turn could overwrite stones")
  }

  Game { rules, numbered, legality: recipe.legality, layout, turns }
}

internal fn Game.turn(self, player: Player) -> read Turn { @turns[Int(player is :second)] }

internal inline fn Game.cell_count(self) -> Size { @numbered.cell_count() }

// Each move fills a cell, and a game ends at its second pass in a row.
pub fn most_steps(game: Game) -> Int { 2 * game.rules.cells.size + 1 }

// Returns the operations of one player's turn, one to a line.
pub fn Game.listing(self, player: Player) -> Text {
  turn = @turn(player)
  (@describe(turn.find_legal) + ["choose"] + @describe(turn.make_move)).join("\n")
}

fn Game.describe(self, passes: [Pass]) -> List<Text> {
  passes.flat_map(pass => pass.describe(register => @layout.name(register, @rules.cells)))
}

// Finds a cell's registers, as the mover sees them.
data View { layout: Layout, mover: Player }

fn View.own(self, cell: Size = 0) -> Register { @layout.register(stones_of(@mover), cell) }

fn View.opposing(self, cell: Size = 0) -> Register {
  @layout.register(stones_of(@mover.other()), cell)
}

fn View.legal(self, cell: Size) -> Register { @layout.register(@layout.legal_for(@mover), cell) }

fn View.planes(self, third: Plane) -> Planes {
  size = @layout.end(third) - @layout.register(third)
  Planes { own: @own(), opposing: @opposing(), third: @layout.register(third), size }
}

// The passes run in the order in which they're compiled. They share one circuit, which works out
// each formula only once, so a later pass may read what an earlier one left in a register.
fn compile_turn(rules: NumberedRules, recipe: Recipe, goals: Goals, view: View) -> Turn {
  proved require view.layout.upkeep == recipe.legality.upkeep()
  claim view.layout.upkeep is :recounted or not result.ends_by_recording

  var circuit = Circuit(view.layout.size())
  var turn = Turn { ends_by_recording: never_reads_stones(rules, recipe) }
  match recipe.legality {
    // The chooser reads these off the stones.
    :any_empty_cell | :plain_gravity(_) => {}
    :found_each_turn => turn.find_legal = find_legal(edit circuit, rules, recipe, view)
    :only_closing(_) => {
      // This runs before the first move only, so no turn may reuse its formulas.
      var once = Circuit(view.layout.size())
      turn.set_up = find_legal(edit once, rules, recipe, view)
      turn.set_up_register_count = once.register_count
    }
  }

  // Flips are judged on the board before the move, so they come before the stone is placed.
  turn.make_move = flip_runs(edit circuit, rules, recipe, view)
  turn.make_move += capture_and_close(edit circuit, rules, recipe, view)

  // Patterns are judged on the board after it, when no earlier formula can be relied on.
  circuit.forget()
  turn.make_move += place_and_find_runs(rules, goals, view)
  turn.make_move += find_other_patterns(edit circuit, rules, goals, view)

  turn.register_count = circuit.register_count
  turn
}

// Says whether games can be played to their results by the legal cells alone, as in Obstruction.
fn never_reads_stones(rules: NumberedRules, recipe: Recipe) -> Bool {
  recipe.legality is :only_closing(_)
    and recipe.flipping is :no_flips
    and rules.patterns.is_empty()
    and not rules.counts_stones
}

fn find_legal(
  edit circuit: Circuit,
  rules: NumberedRules,
  recipe: Recipe,
  view: View,
) -> List<Pass> {
  var passes = List<Pass>()
  if rules.must_flip and recipe.flipping is :sandwiches(along) {
    passes.push(:find_sandwiches(view.planes(:legal), along))
  } else {
    emit_legality(edit circuit, rules, view)
  }

  emit_blocks(edit circuit, rules, view)
  passes + circuit.take_passes()
}

// Makes the flips that depend on other stones. They read the move from the `chosen` plane.
fn flip_runs(
  edit circuit: Circuit,
  rules: NumberedRules,
  recipe: Recipe,
  view: View,
) -> List<Pass> {
  mark = Pass.mark(view.layout.register(:chosen))
  match recipe.flipping {
    :no_flips | :captures(_) => []
    :sandwiches(along) => [mark, :flip_sandwiches(view.planes(:chosen), along)]
    :any_runs => {
      emit_flips(edit circuit, rules, view)
      [mark] + circuit.take_passes()
    }
  }
}

// Makes the changes that depend only on which cell was chosen. The choice is unpacked first, the
// circuit then takes unions of its groups and slots, and all of the spreads read those.
fn capture_and_close(
  edit circuit: Circuit,
  rules: NumberedRules,
  recipe: Recipe,
  view: View,
) -> List<Pass> {
  var spreads = List<Pass>()
  if recipe.flipping is :captures(captured) {
    spread = compile_spread(edit circuit, view.layout, captured)
    spreads.push(:capture(view.own(), view.opposing(), spread))
  }

  if recipe.legality is :only_closing(_) { spreads += close_cells(edit circuit, rules, view) }
  if spreads.is_empty() { return [] }
  [Pass.unpack(view.layout.in_group(0))] + circuit.take_passes() + spreads
}

fn close_cells(edit circuit: Circuit, rules: NumberedRules, view: View) -> List<Pass> {
  var seen_as = Map<Plane, Content>()
  seen_as[view.layout.legal_for(view.mover)] = :own_stone
  seen_as[view.layout.legal_for(view.mover.other())] = :opposing_stone
  seen_as.map((plane, stone) => {
    spread = compile_spread(edit circuit, view.layout, links.closed_by(rules, stone))
    Pass.clear(view.layout.register(plane), spread)
  })
}

fn emit_legality(edit circuit: Circuit, rules: NumberedRules, view: View) {
  flips_enough = if rules.must_flip {
    would_flip(edit circuit, rules, view)
  } else {
    List.filled(rules.cell_count(), ones)
  }

  for cell, lanes in flips_enough {
    circuit.emit(:and_nor(view.legal(cell), lanes, view.own(cell), view.opposing(cell)))
  }
}

fn emit_blocks(edit circuit: Circuit, rules: NumberedRules, view: View) {
  for cell, blocks in rules.blocks.group_by(block => block.cell) {
    blocked = circuit.any_of(blocks.flat_map(block => block_terms(edit circuit, view, block)))
    legal = view.legal(cell)
    circuit.emit(:and_nor(legal, legal, blocked, zeros))
  }
}

fn block_terms(edit circuit: Circuit, view: View, block: NumberedBlock) -> List<Term> {
  (own, opposing) = (view.own(block.neighbor), view.opposing(block.neighbor))
  match block.holds {
    :own_stone => [[own]]
    :opposing_stone => [[opposing]]
    :any_stone => [[circuit.any_of([[own], [opposing]])]]
    :no_stone => [[circuit.and_nor(ones, own, opposing)]]
  }
}

fn place_and_find_runs(rules: NumberedRules, goals: Goals, view: View) -> List<Pass> {
  (cells, grouping) = (rules.cell_count(), view.layout.grouping)
  (groups, slots) = (grouping.groups, grouping.slots)
  chooser_sees_stones = view.layout.upkeep is not :recounted and rules.flips.is_empty()
  var passes: List<Pass> = [:place(view.own())]
  for length, all_lines in goals.lines {
    var lines = copy all_lines
    if passes[0] is :place(_)
        and groups <= longest_line
        and remove_all(edit lines, columns_of(cells, slots)) {
      passes[0] = :runs(view.own(), length, :while_placing)
    }

    if chooser_sees_stones
        and slots <= longest_line
        and remove_all(edit lines, rows_of(cells, slots)) {
      passes.push(:runs(view.own(), length, :across_group))
    }

    if not lines.is_empty() {
      passes.push(:runs(view.own(), length, Scan.of_lines(lines, length)))
    }
  }

  passes
}

fn find_other_patterns(
  edit circuit: Circuit,
  rules: NumberedRules,
  goals: Goals,
  view: View,
) -> List<Pass> {
  circuit.accumulate(goals.others.map(pattern => rules.cells(pattern).map(cell => view.own(cell))))
  circuit.take_passes()
}
