// No player plays more stones than its supply, and one that can't run out changes nothing.
import ../engine/compiler { compile }
import ../game/classics { supplied }
import ../game/grid { Grid }
import ../game/invented
import ../game/rules { Cell, Rules, WhenStuck }
import ../game/style { Styles }
import ./against_plain { any_plan }
import ./odds { check_odds }
import ./runner { Plan, extract, survey }
import ./tally { Tally }

// Returns the lengths that any of the games had.
fn lengths_of(total: Tally) -> List<Int> {
  List.filled_by(total.lengths.size, length => length).filter(length => total.lengths[length] > 0)
}

test "with three stones each, tic-tac-toe takes 5 or 6 moves" {
  rules = supplied(classics.tic_tac_toe(), 3, 3)
  expect lengths_of(survey(compile(rules), Plan { games: 9000 }).overall) == [5, 6]
  check_odds(rules, ["b2"])
}

test "a player with no limit plays on while the other passes" {
  rules = Rules { ..supplied(classics.tic_tac_toe(), 2, none), passes: true }
  expect survey(compile(rules), Plan { games: 90_000 }).overall.second_wins == 90_000
}

test "whoever runs out first is the one who's stuck" {
  (first, length, is_first_stuck) = each((2, 4, true), (3, 5, false))
  when_stuck = each(WhenStuck.loses, :wins)
  rules = supplied(Rules { cells: Grid(6, 1).cells(), when_stuck }, first, 2)
  total = survey(compile(rules), Plan { games: 6000 }).overall
  expect lengths_of(total) == [length] and total.draws == 0
  expect total.first_wins == if is_first_stuck == (when_stuck is :wins) { 6000 } else { 0 }
}

test "a plan's moves and its opening take stones too" {
  game = compile(supplied(classics.connect_four(), 4, 4))
  after: List<Cell> = ["a1", "b1", "a2", "b2", "a3", "b3"]
  openings = survey(game, Plan { games: 7000, after }).openings
  expect openings.size == 7
  for opening in openings {
    expect lengths_of(opening.tally) == [if opening.cell == "a4" { 7 } else { 8 }]
    expect opening.tally.first_wins == if opening.cell == "a4" { 1000 } else { 0 }
    expect (opening.tally.draws == 1000) == (opening.cell == "b4")
  }

  expect survey(game, Plan { games: 1, after: after + ["c1", "d1"] }) fails :game_over
}

test "a first player with no stones ends the game, or leaves it all to the second" {
  rules = supplied(classics.tic_tac_toe(), 0, 3)
  expect survey(compile(rules), Plan { games: 9 }) fails :game_over

  passing = Rules { ..rules, passes: true }
  found = survey(compile(passing), Plan { games: 9000 })
  expect found.openings.size == 9 and lengths_of(found.overall) == [3]
  check_odds(passing, [])
  expect survey(compile(supplied(passing, 0, 0)), Plan { games: 9 }) fails :game_over
}

test "a supply that's too large to run out changes no game" (
  rules_seed: u64,
  seed: Int,
  styles: Styles,
) {
  rules = each(invented.any_rules(rules_seed), invented.any_patterns(rules_seed))
  plan = Plan { ..any_plan(rules, seed) else return, styles: each(Styles {}, styles) }

  // The first of these is just enough, and may be used up by the last move.
  empty = rules.cells.size - rules.start.size
  enough = if rules.passes { (empty, empty) } else { ((empty + 1) / 2, empty / 2) }
  (first, second) = each(enough, (Int.max_value(), 1_000_000))
  (game, limited) = (compile(rules), compile(supplied(rules, first, second)))
  expect survey(limited, plan) == survey(game, plan)
  expect extract(limited, plan, plan.games - 1) == extract(game, plan, plan.games - 1)
}
