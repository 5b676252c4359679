// Any game that was counted can be pulled out, and the referee replays it to the same end.
import ../engine/compiler { compile }
import ../game/classics
import ../game/invented
import ../game/referee { replay }
import ../game/rules { Cell }
import ../game/style { Styles }
import ../sliced/row { lanes }
import ../test/support/surveys { check_every_game, check_every_pick, check_picks, refereed }
import ./runner { Plan, jobs_per_opening, survey }

test "the extracted games replay legally, and are the ones that the report counted" {
  rules = each(classics.tic_tac_toe(), classics.connect_four(), classics.small_reversi())
  check_every_game(rules, Plan { games: 100, seed: 3 })
}

test "games past the end of a batch are extracted as they were counted" {
  after: List<Cell> = ["a1", "b2", "c3", "b1", "b3"]
  check_every_game(classics.tic_tac_toe(), Plan { games: 4 * lanes + 70, after })
}

test "games of invented rules are extracted as they were counted" (rules_seed: u64, seed: Int) {
  rules = invented.any_rules(rules_seed)
  if replay(rules, []).outcome is none { check_every_game(rules, Plan { games: 20, seed }) }
}

test "greedy and careful games are extracted as they were counted, and keep to their styles" {
  styles = Styles { first: :careful, second: :greedy }
  (rules, plan) = each(
    (classics.tic_tac_toe(), Plan { games: 900, styles }),
    (classics.small_reversi(), Plan { games: 30, after: ["b1"], styles }),
  )

  check_every_game(rules, plan)
  check_every_pick(rules, plan)
}

test "a game deep in a large survey is the one that was counted" {
  game = compile(classics.small_reversi())
  (extra, styles) = each((0, Styles {}), (700, Styles {}), (700, Styles { second: :greedy }))
  share = (jobs_per_opening + 1) * lanes + extra
  plan = Plan { games: 4 * (share + 1), styles }
  without_last = survey(game, Plan { ..plan, games: 4 * share })
  for i, opening in survey(game, plan).openings {
    var total = copy without_last.openings[i].tally
    last = i * (share + 1) + share
    total.add(refereed(game, plan, last, opening.cell))
    expect total == opening.tally
    check_picks(game, plan, last)
  }
}
