// A batch's legal cells, picks, stones, results and lengths are the referee's, at every step.
import ../game/classics { careful, each_game, supplied }
import ../game/invented
import ../game/referee
import ../game/rules { Block, Cell, Pattern, Rules }
import ../game/style { Styles }
import ../sliced/row { Lane, Row }
import ./batch { Batch, legal_names, length_of, mover_of, moving_games, picked_cells, some_lanes }
import ./compiler { compile }

const many_lanes: List<Int> = List.filled_by(94, i => 11 * i)

// Has the referee follow some of a batch's games, and compares them after every step.
fn match_referee(rules: Rules, lanes: [Int], styles: Styles = Styles {}) {
  game = compile(rules)
  var batch = Batch(game, 1, styles: styles), lengths = List.filled(lanes.size, 0)
  var positions = List.filled(lanes.size, referee.replay(rules, [])), firsts = copy lengths
  while not batch.is_over() {
    expect not row.is_empty(moving_games(batch))
    (before, picks) = (copy batch, picked_cells(batch))
    batch.step()
    for i, lane in lanes {
      edit position = positions[i]
      expect (batch.last_move(lane) is not none)
        == (position.outcome is none and position.mover == mover_of(before))
      if batch.last_move(lane) is some(cell) {
        expect legal_names(before, lane) == position.legal_moves(rules)
        offered = position.picks(rules, styles.of(position.mover))
        expect names_of(picks, rules, lane) == offered and offered.has(cell)
        position.play(rules, cell)
        lengths[i] += 1
        firsts[i] += Int(mover_of(before) is :first)
      }

      expect batch.stones(lane) == position.stones and batch.outcome(lane) == position.outcome
    }
  }

  for i, lane in lanes {
    expect batch.outcome(lane) is not none and batch.outcome(lane) == positions[i].outcome
    expect length_of(batch, lane) == lengths[i]
    if rules.supply.first is some(stones) { expect firsts[i] <= stones }
    if rules.supply.second is some(stones) { expect lengths[i] - firsts[i] <= stones }
  }
}

fn names_of(cells: [Row], rules: Rules, lane: Lane) -> List<Cell> {
  List.filled_by(cells.size, i => i).filter(i => row.has(cells[i], lane)).map(i => rules.cells[i])
}

// Random players.

test "the referee agrees with every lane of tic-tac-toe" {
  match_referee(classics.tic_tac_toe(), List.filled_by(row.lanes, lane => lane))
}

test "the referee agrees on gravity, blocks, flips and passes" {
  match_referee(
    each(classics.connect_four(), classics.snort(), classics.small_reversi()),
    many_lanes,
  )
}

test "the referee agrees where passes leave each game with its own number of stones" {
  (first, second) = each((4, 4), (6, 5), (3, 7), (7, 2))
  match_referee(supplied(classics.small_reversi(), first, second), many_lanes)
}

test "a formula that both blocks and wins is worked out again after the move" {
  patterns = ["a", "b"].map(cell => Pattern { cells: [cell] })
  blocks = ["a", "b"].map(neighbor => Block { cell: "c", neighbor, holds: :own_stone })
  match_referee(Rules { cells: ["a", "b", "c"], patterns, blocks }, some_lanes)
}

test "the referee agrees on invented games" (seed: u64) {
  match_referee(each(invented.any_rules(seed), invented.any_grid_rules(seed)), some_lanes)
}

test "the referee agrees on invented games whose stones run out" (seed: u64) {
  match_referee(invented.each_supplied_game(seed), some_lanes)
}

// Players who look ahead.

test "each style's picks are the referee's in well-known games" {
  styles =
    each(Styles { first: :careful, second: :greedy }, Styles { first: :random, second: :careful })

  match_referee(each_game(), some_lanes, styles)
}

test "each style's picks are the referee's in invented games" (seed: u64, styles: Styles) {
  match_referee(
    each(invented.any_rules(seed), invented.any_small_rules(seed)),
    [0, row.lanes - 1],
    styles,
  )
}

test "each style's picks are the referee's where stones run out" (seed: u64, styles: Styles) {
  match_referee(invented.each_supplied_game(seed), [0, row.lanes - 1], styles)
}

test "careful picks are the referee's under any blocks" (seed: u64) {
  rules = invented.with_and_without_supply(invented.any_blocks(seed), seed)
  match_referee(rules, [0, row.lanes - 1], careful)
}

test "a pattern that names a cell twice is a threat like any other" {
  patterns = [Pattern { cells: ["a", "b", "b"] }]
  match_referee(Rules { cells: ["a", "b", "c", "d", "e", "f"], patterns }, some_lanes, careful)
}
