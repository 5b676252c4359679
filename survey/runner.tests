import ../engine/compiler { compile }
import ../engine/plain { PlainBatch }
import ../game/classics { careful, supplied }
import ../game/grid { Grid }
import ../game/invented
import ../game/referee { Position, replay }
import ../game/rules { Pattern, Rules, WhenStuck }
import ../game/style { Style }
import ../sliced/statistics { looks_uniform }
import ../test/support/surveys { check_every_game, check_every_pick, check_picks, refereed }

fn check_totals(found: Report, games: Int) {
  expect found.overall.first_wins + found.overall.second_wins + found.overall.draws == games
  expect found.overall.lengths.sum() == games
  expect found.openings.sum(opening => opening.tally.games()) == games
  for opening in found.openings {
    expect opening.tally.lengths.sum() == opening.tally.games()
    expect opening.tally.games() - games / found.openings.size is 0 | 1
  }
}

test "wins, losses and draws add up to the games requested" {
  games = each(0, 1, 8, 63, 64, 65, 9 * lanes - 1, 9 * lanes, 9 * lanes + 1, 9 * 64 * lanes + 5)
  check_totals(survey(compile(classics.tic_tac_toe()), Plan { games }), games)
}

test "they add up under invented rules too" (rules_seed: u64, games: u16, seed: Int) {
  game_rules = invented.any_rules(rules_seed)
  moves = replay(game_rules, []).legal_moves(game_rules)
  if moves.is_empty() {
    expect survey(compile(game_rules), Plan { games, seed }) fails MoveError.game_over
    return
  }

  found = survey(compile(game_rules), Plan { games, seed })
  expect found.openings.map(opening => opening.cell) == moves
  check_totals(found, games)
}

test "the odd games favor no opening" {
  var counts = List.filled(7, 0)
  for seed in 0..7000 {
    for opening, share in share_out(1, 7, seed) { counts[opening] += share }
  }

  expect looks_uniform(counts)
}

test "the seed settles the report" {
  game = compile(classics.connect_four())
  plan = Plan { games: 20_000, seed: -5 }
  expect survey(game, plan) == survey(game, plan)
  expect survey(game, plan) != survey(game, Plan { ..plan, seed: -4 })
}

test "no two batches make the same run of choices" {
  game = compile(Rules { cells: classics.small_reversi().cells })
  plan = Plan { games: 48 * lanes }
  var runs = Set<List<Int>>()
  for number in 0..plan.games by lanes {
    // A move's rank is how many of the cells that were still free come before it on the board.
    places = extract(game, plan, number).moves[1..].filter_map(cell => game.rules.cells.find(cell))
    runs.add(List.filled_by(places.size, i => places[i..].count(later => later < places[i])))
  }

  expect runs.size == 48
}

test "the moves before the opening have to be legal, and leave one to make" {
  game = compile(classics.tic_tac_toe())
  won: List<Cell> = ["a1", "a2", "b1", "b2", "c1"]
  expect survey(game, Plan { games: 1, after: ["z9"] }) fails :illegal("z9")
  expect survey(game, Plan { games: 1, after: ["a1", "a1"] }) fails :illegal("a1")
  expect survey(game, Plan { games: 1, after: won }) fails :game_over
  expect survey(game, Plan { games: 1, after: won + ["c2"] }) fails :game_over
}

data Odds { first_wins: F64 = 0.0, second_wins: F64 = 0.0, lengths: List<F64> }

// Works out the exact odds, by having the referee try every game.
fn add_odds(edit odds: Odds, game_rules: Rules, styles: Styles, position: Position, chance: F64) {
  if position.outcome is some(outcome) {
    if outcome is :won_by(:first) { odds.first_wins += chance }
    if outcome is :won_by(:second) { odds.second_wins += chance }
    odds.lengths[position.stones.size - game_rules.start.size] += chance
  }

  moves = position.picks(game_rules, styles.of(position.mover))
  for cell in moves {
    var next = position
    next.play(game_rules, cell)
    add_odds(edit odds, game_rules, styles, next, chance / F64(moves.size))
  }
}

// Allows five standard deviations, and half a game for rounding.
fn is_likely(count: Int, games: Int, chance: F64) -> Bool {
  mean = chance * F64(games)
  (F64(count) - mean).powi(2) <= 25.0 * mean * (1.0 - chance) + 0.25
}

fn check_odds(game_rules: Rules, after: [Cell], styles: Styles = Styles {}) {
  for opening in survey(compile(game_rules), Plan { games: 200_000, after, styles }).openings {
    var odds = Odds { lengths: List.filled(game_rules.cells.size + 1, 0.0) }
    add_odds(edit odds, game_rules, styles, replay(game_rules, after + [opening.cell]), 1.0)
    games = opening.tally.games()
    expect is_likely(opening.tally.first_wins, games, odds.first_wins)
    expect is_likely(opening.tally.second_wins, games, odds.second_wins)
    for length, chance in odds.lengths {
      expect is_likely(opening.tally.lengths[length], games, chance)
    }
  }
}

test "each opening's results and lengths match the exact odds" {
  check_odds(classics.tic_tac_toe(), ["a1", "b1"])
  check_odds(classics.snort(), [])
  check_odds(classics.small_reversi(), ["b1", "c1", "d1"])
}

test "and so they do in other styles" {
  styles = each(careful, Styles { first: :greedy }, Styles { first: :greedy, second: :careful })
  check_odds(classics.tic_tac_toe(), ["a1", "b1"], styles)
  check_odds(classics.snort(), [], styles)
}

test "an opening that a careful player would never pick still gets its share" {
  after: List<Cell> = ["c1", "b1", "b2", "d1", "c2", "g1", "d2"]
  found = survey(compile(classics.connect_four()), Plan { games: 7000, after, styles: careful })
  expect found.openings.map(opening => opening.tally.games()) == List.filled(7, 1000)
  expect found.openings[..2].map(opening => opening.cell) == ["a1", "e1"]
  for opening in found.openings[..2] {
    expect opening.tally.first_wins == 1000 and opening.tally.lengths[9] == 1000
  }
}

test "the extracted games replay legally, and are the ones that the report counted" {
  game_rules = each(classics.tic_tac_toe(), classics.connect_four(), classics.small_reversi())
  check_every_game(game_rules, Plan { games: 100, seed: 3 })
}

test "that holds past the end of a batch" {
  after: List<Cell> = ["a1", "b2", "c3", "b1", "b3"]
  check_every_game(classics.tic_tac_toe(), Plan { games: 4 * lanes + 70, after })
}

test "and under invented rules" (rules_seed: u64, seed: Int) {
  game_rules = invented.any_rules(rules_seed)
  if replay(game_rules, []).outcome is none {
    check_every_game(game_rules, Plan { games: 20, seed })
  }
}

test "and in other styles, with every move after the opening one that its style picks among" {
  styles = Styles { first: :careful, second: :greedy }
  (game_rules, plan) = each(
    (classics.tic_tac_toe(), Plan { games: 900, styles }),
    (classics.small_reversi(), Plan { games: 30, after: ["b1"], styles }),
  )

  check_every_game(game_rules, plan)
  check_every_pick(game_rules, plan)
}

test "a game deep in a large survey is the one that was counted" {
  game = compile(classics.small_reversi())
  (extra, styles) = each((0, Styles {}), (700, Styles {}), (700, Styles { second: :greedy }))
  share = (jobs_per_opening + 1) * lanes + extra
  plan = Plan { games: 4 * (share + 1), styles }
  without_last = survey(game, Plan { ..plan, games: 4 * share })
  for i, opening in survey(game, plan).openings {
    var total = copy without_last.openings[i].tally
    last = i * (share + 1) + share
    total.add(refereed(game, plan, last, opening.cell))
    expect total == opening.tally
    check_picks(game, plan, last)
  }
}

// Plays one of a survey's batches to its end, and returns the moves of one of its games.
fn finish_plainly(edit games: PlainBatch, first_moves: [Cell], lane: Int) -> List<Cell> {
  var moves = copy first_moves
  for cell in first_moves { games.play_everywhere(cell) }
  while not row.is_empty(games.live) {
    games.step()
    moves += games.chosen.filter((_, chosen_by) => row.has(chosen_by, lane)).keys()
  }

  moves
}

fn count_plainly(games: PlainBatch, lane: Int, edit total: Tally) {
  total.first_wins += Int(games.outcome(lane) == :won_by(:first))
  total.second_wins += Int(games.outcome(lane) == :won_by(:second))
  total.draws += Int(games.outcome(lane) == :draw)
  total.lengths.grow_to(games.rules.cells.size + 1, 0)
  total.lengths[games.length_of(lane)] += 1
}

// `survey` and `extract` play by different paths, so this holds both to plain batches, which have
// no folds or snapshots. It compares every tally, and the last game of each batch.
fn match_plain_survey(game_rules: Rules, plan: Plan) {
  game = compile(game_rules)
  openings = survey(game, plan).openings
  var counted = 0
  for i, opening in openings {
    var total = Tally {}
    for number in 0..opening.tally.games().ceil_div(lanes) {
      count = min(lanes, opening.tally.games() - number * lanes)
      var games = PlainBatch(game_rules, plan.seed, 1 + number * openings.size + i, plan.styles)
      moves = finish_plainly(edit games, plan.after + [opening.cell], count - 1)
      for lane in 0..count { count_plainly(games, lane, edit total) }

      counted += count
      expect extract(game, plan, counted - 1).moves == moves
      _ = refereed(game, plan, counted - 1, opening.cell)
      if plan.styles != Styles {} { check_picks(game, plan, counted - 1) }
    }

    expect total == opening.tally
  }
}

// Starts after some random moves. It's none if the game is over before it begins.
fn any_plan(game_rules: Rules, seed: Int) -> Plan? {
  var position = replay(game_rules, []), after = List<Cell>(), rng = random.stream(seed, 0)
  for _ in 0..rng.below(game_rules.cells.size / 2 + 1) {
    cell = try rng.choice(position.legal_moves(game_rules))
    var next = position
    next.play(game_rules, cell)
    if next.outcome is not none { break }
    position = next
    after.push(cell)
  }

  openings = position.legal_moves(game_rules).size
  if openings == 0 { none } else { Plan { games: min(openings, 6) * (lanes + 99), seed, after } }
}

test "a survey of invented rules counts and extracts the plain games" (rules_seed: u64, seed: Int) {
  set_time_limit(120s)
  game_rules = each(invented.any_rules(rules_seed), invented.any_grid_rules(rules_seed))
  if any_plan(game_rules, seed) is some(plan) { match_plain_survey(game_rules, plan) }
}

test "so does one in any styles" (rules_seed: u64, seed: Int, styles: Styles) {
  set_time_limit(120s)
  game_rules = each(invented.any_rules(rules_seed), invented.any_small_rules(rules_seed))
  if any_plan(game_rules, seed) is some(plan) {
    match_plain_survey(game_rules, Plan { ..plan, games: plan.games / 200, styles })
  }
}

test "so does one whose last games are folded, and then fill the board" {
  board = Grid(5, 5)
  game_rules = Rules {
    cells: board.cells(),
    // Most games are soon won by one of these, and the rest can't be won at all.
    patterns: ["a1", "b1", "c1", "d1"].map(cell => Pattern { cells: [cell], only_for: :second }),
    flips: each([], board.neighbor_flips(:orthogonal)),
    blocks: each([], board.gravity()),
    when_stuck: each(WhenStuck.all),
  }

  match_plain_survey(game_rules, Plan { games: 5 * lanes, seed: 9 })
}

test "and one that's large enough to play several batches in the same memory" {
  board = Grid(3, 5)
  game_rules = Rules {
    cells: board.cells(),
    patterns: board.lines(3, :hexagonal),
    blocks: board.gravity(),
  }

  match_plain_survey(game_rules, Plan {
    games: 3 * (each(1, 2) * jobs_per_opening + 2) * lanes - 5,
  })
}

// Returns the lengths that any of the games had.
fn lengths_of(total: Tally) -> List<Int> {
  List.filled_by(total.lengths.size, length => length).filter(length => total.lengths[length] > 0)
}

test "with three stones each, tic-tac-toe takes 5 or 6 moves" {
  game_rules = supplied(classics.tic_tac_toe(), 3, 3)
  expect lengths_of(survey(compile(game_rules), Plan { games: 9000 }).overall) == [5, 6]
  check_odds(game_rules, ["b2"])
}

test "a player with no limit plays on while the other passes" {
  game_rules = Rules { ..supplied(classics.tic_tac_toe(), 2, none), passes: true }
  expect survey(compile(game_rules), Plan { games: 90_000 }).overall.second_wins == 90_000
}

test "whoever runs out first is the one who's stuck" {
  (first, length, is_first_stuck) = each((2, 4, true), (3, 5, false))
  when_stuck = each(WhenStuck.loses, :wins)
  game_rules = supplied(Rules { cells: Grid(6, 1).cells(), when_stuck }, first, 2)
  total = survey(compile(game_rules), Plan { games: 6000 }).overall
  expect lengths_of(total) == [length] and total.draws == 0
  expect total.first_wins == if is_first_stuck == (when_stuck is :wins) { 6000 } else { 0 }
}

test "a plan's moves and its opening take stones too" {
  game = compile(supplied(classics.connect_four(), 4, 4))
  after: List<Cell> = ["a1", "b1", "a2", "b2", "a3", "b3"]
  openings = survey(game, Plan { games: 7000, after }).openings
  expect openings.size == 7
  for opening in openings {
    expect lengths_of(opening.tally) == [if opening.cell == "a4" { 7 } else { 8 }]
    expect opening.tally.first_wins == if opening.cell == "a4" { 1000 } else { 0 }
    expect (opening.tally.draws == 1000) == (opening.cell == "b4")
  }

  expect survey(game, Plan { games: 1, after: after + ["c1", "d1"] }) fails :game_over
}

test "a first player with no stones ends the game, or leaves it all to the second" {
  game_rules = supplied(classics.tic_tac_toe(), 0, 3)
  expect survey(compile(game_rules), Plan { games: 9 }) fails :game_over

  passing = Rules { ..game_rules, passes: true }
  found = survey(compile(passing), Plan { games: 9000 })
  expect found.openings.size == 9 and lengths_of(found.overall) == [3]
  check_odds(passing, [])
  expect survey(compile(supplied(passing, 0, 0)), Plan { games: 9 }) fails :game_over
}

test "a survey counts and extracts the plain games where stones run out" (
  rules_seed: u64,
  seed: Int,
) {
  set_time_limit(120s)
  unlimited = each(invented.any_rules(rules_seed), invented.any_grid_rules(rules_seed))
  game_rules = invented.with_any_supply(unlimited, rules_seed)
  if any_plan(game_rules, seed) is some(plan) { match_plain_survey(game_rules, plan) }
}

test "each batch that's played in the same memory starts with its own stones" {
  board = Grid(3, 3)
  game_rules = Rules {
    ..supplied(classics.tic_tac_toe(), 3, 4),
    blocks: board.gravity(),
    passes: true,
  }

  match_plain_survey(game_rules, Plan { games: 3 * (jobs_per_opening + 2) * lanes })
}

test "a supply that's too large to run out changes no game" (
  rules_seed: u64,
  seed: Int,
  styles: Styles,
) {
  game_rules = each(invented.any_rules(rules_seed), invented.any_patterns(rules_seed))
  plan = Plan { ..any_plan(game_rules, seed) else return, styles: each(Styles {}, styles) }

  // The first of these is just enough, and may be used up by the last move.
  empty = game_rules.cells.size - game_rules.start.size
  enough = if game_rules.passes { (empty, empty) } else { ((empty + 1) / 2, empty / 2) }
  (first, second) = each(enough, (Int.max_value(), 1_000_000))
  (game, limited) = (compile(game_rules), compile(supplied(game_rules, first, second)))
  expect survey(limited, plan) == survey(game, plan)
  expect extract(limited, plan, plan.games - 1) == extract(game, plan, plan.games - 1)
}

test "styles match the exact odds where stones run out" {
  game_rules = Rules {
    ..classics.tic_tac_toe(),
    passes: true,
    when_stuck: each(WhenStuck.draw, :loses),
  }

  check_odds(supplied(game_rules, 4, 3), ["a1", "b1"], careful)
}

// An opening on one of these cells wins at once, and any other loses.
fn settled_by_opening(cells: List<Cell>, winners: [Cell]) -> Rules {
  patterns = winners.map(cell => Pattern { cells: [cell] })
  supplied(Rules { cells, patterns, when_stuck: :loses }, 1, none)
}

test "a fair game doesn't look certainly unfair when only its winning openings get games" {
  cells = Grid(10, 10).cells()
  found = survey(compile(settled_by_opening(cells, cells[..50])), Plan { games: 50, seed: 9 })
  expect found.overall.edge() == 1.0
  expect found.overall.margin() is some(margin) and margin >= 1.0
}

// Some neighboring openings, and the percentages of their games that are decided, and of those that
// the first player wins.
type Percent = Int where 0 <= it <= 100
type OpeningCount = Int where 1 <= it <= 60
data Region { openings: OpeningCount, decided: Percent, first: Percent }
type Regions = List<Region> where 1 <= it.size <= 4

fn Region.edge(self) -> F64 { F64(@decided * (2 * @first - 100)) / 10_000.0 }

fn Region.sample(self, games: Size, edit rng: random.Rng) -> Tally {
  decided = List.filled_by(games, _ => rng.below(100)).count(roll => roll < @decided)
  first_wins = List.filled_by(decided, _ => rng.below(100)).count(roll => roll < @first)
  Tally { first_wins, second_wins: decided - first_wins, draws: games - decided }
}

test "the overall margin holds the mean of the openings' true edges, whatever their odds" (
  regions: Regions,
  extra_games: u8,
) {
  set_time_limit(120s)
  odds = regions.flat_map(region => List.filled(region.openings, region))
  true_edge = odds.sum(region => region.edge()) / F64(odds.size)
  var held = 0, rng = random.new(1)
  for seed in 0..500 {
    shares = share_out(30 + Int(extra_games), odds.size, seed)
    overall = report.total_of(List.filled_by(odds.size, i => {
      Opening { cell: "", tally: odds[i].sample(shares[i], edit rng) }
    }))

    held += Int(
      overall.edge() is some(edge)
        and overall.margin() is some(margin)
        and (edge - true_edge).abs() <= margin
    )
  }

  // Even a margin that holds 95% of the time falls short of that in many runs of 500 seeds.
  expect held >= 450
}

// Returns how much wider a tally's margin is than its counts alone would make it.
fn widening(total: Tally) -> F64 {
  counts = Tally {
    first_wins: total.first_wins,
    second_wins: total.second_wins,
    draws: total.draws,
  }

  (total.margin() else 0.0) - (counts.margin() else 0.0)
}

test "only the overall margin is widened, by at most the openings over the games, if they don't divide" {
  (openings, games) = (each(1..=7), each(1..=15))
  cells = Grid(openings, 1).cells()
  found = survey(compile(settled_by_opening(cells, cells[..openings / 2])), Plan { games })
  expect found.openings.all(opening => widening(opening.tally) == 0.0)
  expect 0.0 <= widening(found.overall) <= F64(openings) / F64(games)
  expect (widening(found.overall) == 0.0) == (games % openings == 0)
}
