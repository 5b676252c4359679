// Compiles a designer's rules into programs of bitwise operations.
import ../game/rules { Block, Cell, Player, Rules, RulesError }
import ../sliced/circuit { Circuit, Term }
import ../sliced/program { Op, Register, ones, zeros }
import ./layout { Layout, Plane, has_pattern, stones_of }

// One player's turn. `find_legal` fills the legal plane. Once the chosen plane has been set,
// `make_move` places and flips stones, and sets `has_pattern`. It reuses what `find_legal` worked
// out, and leaves the stones alone in a lane where nothing was chosen.
pub data Turn { find_legal: List<Op>, make_move: List<Op>, register_count: Size }

// Rules that have been checked and compiled.
pub type Game {
  pub readonly rules: Rules,
  internal positions: Map<Cell, Size>,
  internal layout: Layout,
  turns: [Turn; 2],
}

pub fn compile(rules: Rules) -> Game fails RulesError {
  rules.validate()
  var positions = Map<Cell, Size>()
  for position, cell in rules.cells { positions[cell] = position }
  layout = Layout(rules.cells.size)
  turns = [
    compile_turn(rules, View { positions, layout, mover: :first }),
    compile_turn(rules, View { positions, layout, mover: :second }),
  ]
  Game { rules, positions, layout, turns }
}

internal fn Game.turn(self, player: Player) -> read Turn { @turns[Int(player is :second)] }

// Returns the operations of one player's turn, one to a line.
pub fn Game.listing(self, player: Player) -> Text {
  var lines = List<Text>()
  turn = @turn(player)
  for op in turn.find_legal { lines.push(@describe(op)) }
  lines.push("choose")
  for op in turn.make_move { lines.push(@describe(op)) }
  lines.join("\n")
}

fn Game.describe(self, op: Op) -> Text {
  op.describe(register => @layout.name(register, @rules.cells))
}

// Finds a cell's registers, as the mover sees them.
data View { positions: Map<Cell, Size>, layout: Layout, mover: Player }

fn View.register(self, plane: Plane, cell: Cell) -> Register {
  @layout.register(plane, @positions.get(cell) else panic("valid rules only name their own cells"))
}

fn View.own(self, cell: Cell) -> Register { @register(stones_of(@mover), cell) }

fn View.opposing(self, cell: Cell) -> Register { @register(stones_of(@mover.other()), cell) }

fn compile_turn(rules: Rules, view: View) -> Turn {
  var circuit = Circuit(view.layout.size())
  emit_legality(edit circuit, rules, view)
  find_legal = circuit.take_ops()
  emit_move(edit circuit, rules, view)
  circuit.forget()
  emit_patterns(edit circuit, rules, view)
  Turn { find_legal, make_move: circuit.take_ops(), register_count: circuit.register_count }
}

fn emit_legality(edit circuit: Circuit, rules: Rules, view: View) {
  blocks = rules.blocks.group_by(block => block.cell)
  flips = rules.flips.group_by(flip => flip.at)
  for cell in rules.cells {
    var flips_enough = ones
    if rules.must_flip {
      terms = (flips.get(cell) else []).map(flip => run_term(view, flip.run, flip.anchor))
      flips_enough = circuit.factored(terms)
    }

    (legal, own, opposing) = (view.register(:legal, cell), view.own(cell), view.opposing(cell))
    if blocks.get(cell) is some(its_blocks) {
      blocked = circuit.any_of(its_blocks.flat_map(block => block_terms(edit circuit, view, block)))
      open = circuit.and_nor(flips_enough, own, opposing)
      circuit.emit(:and_nor(legal, open, blocked, zeros))
    } else {
      circuit.emit(:and_nor(legal, flips_enough, own, opposing))
    }
  }
}

fn block_terms(edit circuit: Circuit, view: View, block: Block) -> List<Term> {
  (own, opposing) = (view.own(block.neighbor), view.opposing(block.neighbor))
  match block.holds {
    :own_stone => [[own]]
    :opposing_stone => [[opposing]]
    :any_stone => [[circuit.any_of([[own], [opposing]])]]
    :no_stone => [[circuit.and_nor(ones, own, opposing)]]
  }
}

// True where the opponent holds the run, and the mover holds the anchor if there is one.
fn run_term(view: View, run: [Cell], anchor: Cell?) -> Term {
  var term = run.map(cell => view.opposing(cell))
  if anchor is some(cell) { term.push(view.own(cell)) }
  term
}

fn emit_move(edit circuit: Circuit, rules: Rules, view: View) {
  // Every flip is worked out before any stone changes.
  flipped = ways_to_flip(rules, view)
    .map((cell, ways) => { (cell, is_flipped(edit circuit, view.opposing(cell), ways)) })

  for (cell, lanes) in flipped {
    circuit.emit(:and_or(view.own(cell), view.own(cell), ones, lanes))
    circuit.emit(:and_nor(view.opposing(cell), view.opposing(cell), lanes, zeros))
  }

  first = rules.cells[0]
  circuit.emit(:or_each(view.own(first), view.register(:chosen, first), u32(rules.cells.size)))
}

// A flip as one stone of its run sees it: what has to be true from there back to the move, and from
// there on to the anchor.
data Way { to_move: Term, to_anchor: Term }

fn ways_to_flip(rules: Rules, view: View) -> Map<Cell, List<Way>> {
  var ways = Map<Cell, List<Way>>()
  for flip in rules.flips {
    var to_move: Term = [view.register(:chosen, flip.at)]
    for i, cell in flip.run {
      to_anchor = run_term(view, flip.run[i + 1..], flip.anchor)
      ways.get_or_insert(cell, []).push(Way { to_move, to_anchor })
      to_move.insert(0, view.opposing(cell))
    }
  }

  ways
}

// Along a line, any move on one side of a stone goes with any anchor on the other. Grouping the
// ways by their two halves finds that, and leaves one term for each direction.
fn is_flipped(edit circuit: Circuit, stone: Register, ways: [Way]) -> Register {
  var moves_by_anchors = Map<Register, List<Term>>()
  for to_move, same_move in ways.group_by(way => way.to_move) {
    is_anchored = circuit.factored(same_move.map(way => way.to_anchor))
    moves_by_anchors.get_or_insert(is_anchored, []).push(to_move)
  }

  terms = moves_by_anchors.map((is_anchored, moves) => {
    term: Term = [stone, is_anchored, circuit.factored(moves)]
    term
  })

  circuit.any_of(terms)
}

fn emit_patterns(edit circuit: Circuit, rules: Rules, view: View) {
  patterns = rules.patterns.filter(pattern => (pattern.only_for else view.mover) == view.mover)
  held = circuit.any_of(patterns.map(pattern => pattern.cells.map(cell => view.own(cell))))
  circuit.emit(:and_or(has_pattern, held, ones, zeros))
}
