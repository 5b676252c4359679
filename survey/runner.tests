// Tests of how a plan's games are shared out and counted. The other rules that a survey keeps have
// files of their own in this folder.
import ../engine/compiler { compile }
import ../game/classics { careful }
import ../game/invented
import ../game/referee { replay }
import ../game/rules { Rules }
import ../sliced/statistics { looks_uniform }

fn check_totals(found: Report, games: Int) {
  expect found.overall.first_wins + found.overall.second_wins + found.overall.draws == games
  expect found.overall.lengths.sum() == games
  expect found.openings.sum(opening => opening.tally.games()) == games
  for opening in found.openings {
    expect opening.tally.lengths.sum() == opening.tally.games()
    expect opening.tally.games() - games / found.openings.size is 0 | 1
  }
}

// The games add up, and each legal opening gets an equal share.

test "wins, losses and draws add up to the games requested" {
  games = each(0, 1, 8, 63, 64, 65, 9 * lanes - 1, 9 * lanes, 9 * lanes + 1, 9 * 64 * lanes + 5)
  check_totals(survey(compile(classics.tic_tac_toe()), Plan { games }), games)
}

test "the openings of invented rules are their legal moves, and add up to the games requested" (
  rules_seed: u64,
  games: u16,
  seed: Int,
) {
  game_rules = invented.any_rules(rules_seed)
  moves = replay(game_rules, []).legal_moves(game_rules)
  if moves.is_empty() {
    expect survey(compile(game_rules), Plan { games, seed }) fails MoveError.game_over
    return
  }

  found = survey(compile(game_rules), Plan { games, seed })
  expect found.openings.map(opening => opening.cell) == moves
  check_totals(found, games)
}

test "the odd games favor no opening" {
  var counts = List.filled(7, 0)
  for seed in 0..7000 {
    for opening, share in share_out(1, 7, seed) { counts[opening] += share }
  }

  expect looks_uniform(counts)
}

test "an opening that a careful player would never pick still gets its share" {
  after: List<Cell> = ["c1", "b1", "b2", "d1", "c2", "g1", "d2"]
  found = survey(compile(classics.connect_four()), Plan { games: 7000, after, styles: careful })
  expect found.openings.map(opening => opening.tally.games()) == List.filled(7, 1000)
  expect found.openings[..2].map(opening => opening.cell) == ["a1", "e1"]
  for opening in found.openings[..2] {
    expect opening.tally.first_wins == 1000 and opening.tally.lengths[9] == 1000
  }
}

test "the moves before the opening have to be legal, and leave one to make" {
  game = compile(classics.tic_tac_toe())
  won: List<Cell> = ["a1", "a2", "b1", "b2", "c1"]
  expect survey(game, Plan { games: 1, after: ["z9"] }) fails :illegal("z9")
  expect survey(game, Plan { games: 1, after: ["a1", "a1"] }) fails :illegal("a1")
  expect survey(game, Plan { games: 1, after: won }) fails :game_over
  expect survey(game, Plan { games: 1, after: won + ["c2"] }) fails :game_over
}

// A seed settles the games, and each batch has choices of its own.

test "the seed settles the report" {
  game = compile(classics.connect_four())
  plan = Plan { games: 20_000, seed: -5 }
  expect survey(game, plan) == survey(game, plan)
  expect survey(game, plan) != survey(game, Plan { ..plan, seed: -4 })
}

test "no two batches make the same run of choices" {
  game = compile(Rules { cells: classics.small_reversi().cells })
  plan = Plan { games: 48 * lanes }
  var runs = Set<List<Int>>()
  for number in 0..plan.games by lanes {
    // A move's rank is how many of the cells that were still free come before it on the board.
    places = extract(game, plan, number).moves[1..].filter_map(cell => game.rules.cells.find(cell))
    runs.add(List.filled_by(places.size, i => places[i..].count(later => later < places[i])))
  }

  expect runs.size == 48
}
