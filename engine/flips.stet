// Compiles flips of any shape. Those that start or end alike share their operations, so all of the
// runs along a line become one chain in each direction.
part of compiler

// A stone partway along some runs, and how they can go on from it: to an anchor, which is `ones` if
// they need none, or to one of the next stages.
data Stage { cell: Size, anchors: List<Register>, next: List<Size> }

// Each path from one of a cell's `first` stages to an anchor is a flip at that cell. A stage is
// listed after all that can follow it.
data Paths { stages: List<Stage>, first: List<List<Size>> }

fn Paths.new(rules: NumberedRules, view: View) -> Paths {
  // Runs that start alike share a branch of a tree. The first nodes are the cells that are played.
  roots = rules.cell_count()
  var nodes = Map<(Size, Size), Size>(), anchors = Map<Size, List<Register>>()
  for flip in rules.flips {
    var node = flip.at
    for cell in rules.run(flip) { node = nodes.get_or_insert((node, cell), roots + nodes.size) }
    anchors.get_or_insert(node, []).push(flip.anchor.map(cell => view.own(cell)) else ones)
  }

  // Branches that end alike are then merged, starting from their tips.
  var stages = Map<Stage, Size>(), next = List.filled(roots + nodes.size, List<Size>())
  for entry in reverse nodes.entry_list() {
    ((parent, cell), node) = (entry.key, entry.value)
    stage = Stage { cell, anchors: (anchors.get(node) else []).sorted(), next: next[node].sorted() }
    next[parent].push(stages.get_or_insert(stage, stages.size))
  }

  Paths { stages: stages.keys(), first: next[..roots] }
}

// For each stage, returns the term that's true where the opponent holds it, and the rest of a run
// from there has its stones and its anchor.
fn Paths.anchored(self, edit circuit: Circuit, view: View) -> List<Term> {
  var terms = List<Term>()
  for stage in @stages {
    ways_on = stage.anchors.map(anchor => alone(anchor)) + stage.next.map(next => terms[next])
    terms.push([view.opposing(stage.cell), circuit.any_of(ways_on)])
  }

  terms
}

// For each cell, returns a register that's true where a move there would flip something.
fn would_flip(edit circuit: Circuit, rules: NumberedRules, view: View) -> List<Register> {
  paths = Paths(rules, view)
  anchored = paths.anchored(edit circuit, view)
  paths.first.map(stages => circuit.any_of(stages.map(stage => anchored[stage])))
}

fn emit_flips(edit circuit: Circuit, rules: NumberedRules, view: View) {
  paths = Paths(rules, view)
  var ways_in = List.filled(paths.stages.size, List<Term>())
  for cell, stages in paths.first {
    for stage in stages { ways_in[stage].push([view.layout.register(:chosen, cell)]) }
  }

  // A stone is flipped where the move's run reaches it, and goes on to an anchor.
  anchored = paths.anchored(edit circuit, view)
  var ways_to_flip = Map<Size, List<Term>>()
  for i, stage in reverse paths.stages {
    reached = circuit.any_of(ways_in[i])
    for next in stage.next { ways_in[next].push([view.opposing(stage.cell), reached]) }
    ways_to_flip.get_or_insert(stage.cell, []).push(anchored[i] + [reached])
  }

  // Every flip is worked out before any stone changes.
  for (cell, lanes) in ways_to_flip.map((cell, ways) => (cell, circuit.any_of(ways))) {
    circuit.emit(:transfer(view.own(cell), view.opposing(cell), lanes))
  }
}
