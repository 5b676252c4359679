// A survey counts and extracts the very games that the plain batch plays.
import random
import ../engine/compiler { compile }
import ../engine/plain { PlainBatch }
import ../game/classics { supplied }
import ../game/grid { Grid }
import ../game/invented
import ../game/referee { replay }
import ../game/rules { Cell, Pattern, Rules, WhenStuck }
import ../game/style { Styles }
import ../sliced/row { lanes }
import ../test/support/surveys { check_picks, refereed }
import ./runner { Plan, extract, jobs_per_opening, survey }
import ./tally { Tally }

// `survey` and `extract` play by different paths, so this holds both to plain batches, which have
// no folds or snapshots. It compares every tally, and the last game of each batch.
fn match_plain_survey(rules: Rules, plan: Plan) {
  game = compile(rules)
  openings = survey(game, plan).openings
  var counted = 0
  for i, opening in openings {
    var total = Tally {}
    for number in 0..opening.tally.games().ceil_div(lanes) {
      count = min(lanes, opening.tally.games() - number * lanes)
      var games = PlainBatch(rules, plan.seed, 1 + number * openings.size + i, plan.styles)
      moves = finish_plainly(edit games, plan.after + [opening.cell], count - 1)
      for lane in 0..count { count_plainly(games, lane, edit total) }

      counted += count
      expect extract(game, plan, counted - 1).moves == moves
      _ = refereed(game, plan, counted - 1, opening.cell)
      if plan.styles != Styles {} { check_picks(game, plan, counted - 1) }
    }

    expect total == opening.tally
  }
}

// Plays one of a survey's batches to its end, and returns the moves of one of its games.
fn finish_plainly(edit games: PlainBatch, first_moves: [Cell], lane: Int) -> List<Cell> {
  var moves = copy first_moves
  for cell in first_moves { games.play_everywhere(cell) }
  while not row.is_empty(games.live) {
    games.step()
    moves += games.chosen.filter((_, chosen_by) => row.has(chosen_by, lane)).keys()
  }

  moves
}

fn count_plainly(games: PlainBatch, lane: Int, edit total: Tally) {
  total.first_wins += Int(games.outcome(lane) == :won_by(:first))
  total.second_wins += Int(games.outcome(lane) == :won_by(:second))
  total.draws += Int(games.outcome(lane) == :draw)
  total.lengths.grow_to(games.rules.cells.size + 1, 0)
  total.lengths[games.length_of(lane)] += 1
}

// Starts after some random moves. It's none if the game is over before it begins.
pub fn any_plan(rules: Rules, seed: Int) -> Plan? {
  var position = replay(rules, []), after = List<Cell>(), rng = random.stream(seed, 0)
  for _ in 0..rng.below(rules.cells.size / 2 + 1) {
    cell = try rng.choice(position.legal_moves(rules))
    var next = position
    next.play(rules, cell)
    if next.outcome is not none { break }
    position = next
    after.push(cell)
  }

  openings = position.legal_moves(rules).size
  if openings == 0 { none } else { Plan { games: min(openings, 6) * (lanes + 99), seed, after } }
}

test "a survey of invented rules plays the plain games, with and without supplies" (
  rules_seed: u64,
  seed: Int,
) {
  set_time_limit(120s)
  unlimited = each(invented.any_rules(rules_seed), invented.any_grid_rules(rules_seed))
  rules = invented.with_and_without_supply(unlimited, rules_seed)
  if any_plan(rules, seed) is some(plan) { match_plain_survey(rules, plan) }
}

test "a survey in any styles plays the plain games" (rules_seed: u64, seed: Int, styles: Styles) {
  set_time_limit(120s)
  rules = each(invented.any_rules(rules_seed), invented.any_small_rules(rules_seed))
  if any_plan(rules, seed) is some(plan) {
    match_plain_survey(rules, Plan { ..plan, games: plan.games / 200, styles })
  }
}

test "a survey whose last games are folded, and then fill the board, plays the plain games" {
  board = Grid(5, 5)
  rules = Rules {
    cells: board.cells(),
    // Most games are soon won by one of these, and the rest can't be won at all.
    patterns: ["a1", "b1", "c1", "d1"].map(cell => Pattern { cells: [cell], only_for: :second }),
    flips: each([], board.neighbor_flips(:orthogonal)),
    blocks: each([], board.gravity()),
    when_stuck: each(WhenStuck.all),
  }

  match_plain_survey(rules, Plan { games: 5 * lanes, seed: 9 })
}

test "a survey that plays several batches in the same memory plays the plain games" {
  board = Grid(3, 5)
  rules = Rules {
    cells: board.cells(),
    patterns: board.lines(3, :hexagonal),
    blocks: board.gravity(),
  }

  match_plain_survey(rules, Plan { games: 3 * (each(1, 2) * jobs_per_opening + 2) * lanes - 5 })
}

test "each batch that's played in the same memory starts with its own stones" {
  board = Grid(3, 3)
  rules = Rules { ..supplied(classics.tic_tac_toe(), 3, 4), blocks: board.gravity(), passes: true }

  match_plain_survey(rules, Plan { games: 3 * (jobs_per_opening + 2) * lanes })
}
