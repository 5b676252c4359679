// Finds the rules by which a move affects other cells whatever else is on the board, and compiles
// them.
import ../game/numbered { NumberedRules }
import ../game/rules { Content }
import ../sliced/circuit { Circuit, Term, alone }
import ../sliced/program { Register }
import ../sliced/spreads { Reach, Spread, span_size }
import ./layout { Layout }

// A move on one cell affects another.
pub data Link { from: Size, to: Size }

// Says whether a cell that's closed can never open again.
pub fn only_closes(rules: NumberedRules) -> Bool {
  not rules.must_flip and rules.blocks.all(block => match block.holds {
    :any_stone => true
    :own_stone | :opposing_stone => rules.flips.is_empty()
    :no_stone => false
  })
}

// Returns the cells that a stone closes for a player, who sees it as this.
pub fn closed_by(rules: NumberedRules, stone: Content) -> List<Link> {
  var closed = List.filled_by(rules.cell_count(), cell => Link { from: cell, to: cell })
  for block in rules.blocks {
    if block.holds is :any_stone or block.holds == stone {
      closed.push(Link { from: block.neighbor, to: block.cell })
    }
  }

  closed
}

// Returns the stones that a move flips, if each flip is of one stone and needs no anchor.
pub fn captures(rules: NumberedRules) -> List<Link>? {
  if rules.flips.any(flip => flip.anchor is not none or rules.run(flip).size > 1) { return none }
  rules.flips.map(flip => Link { from: flip.at, to: rules.run(flip)[0] })
}

// The spread reads unions of the choice's groups and slots, which this adds to the circuit.
pub fn compile_spread(edit circuit: Circuit, layout: Layout, links: [Link]) -> Spread {
  slot_count = layout.grouping.slots
  var spans = List<List<Reach>>()
  for number, into_span in links.group_by(link => link.to / span_size) {
    var groups_by_slots = Map<[Register; span_size], List<Term>>()
    for group, from_group in into_span.group_by(link => link.from / slot_count) {
      var slots = [program.zeros; span_size]
      for cell, into_cell in from_group.group_by(link => link.to % span_size) {
        slots[cell] =
          circuit.any_of(into_cell.map(link => alone(layout.in_slot(link.from % slot_count))))
      }

      groups_by_slots.get_or_insert(slots, []).push(alone(layout.in_group(group)))
    }

    spans.grow_to(number + 1, [])
    spans[number] =
      groups_by_slots.map((slots, groups) => Reach { groups: circuit.any_of(groups), slots })
  }

  Spread(spans, program.register(circuit.register_count))
}
