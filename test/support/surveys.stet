// Runs surveys, and has the referee check their games. Both the ordinary tests and the optimized
// ones use this, so a check that fails panics.
import sixtyfour { Cell, Game, Plan, Report, Rules, Tally, compile, extract, replay, survey }

pub fn survey_of(rules: Rules, plan: Plan) -> Report { survey(compile(rules), plan) }

// Extracts a game, has the referee replay it, and tallies what the referee saw.
pub fn refereed(game: Game, plan: Plan, number: Size, opening: Cell) -> Tally {
  playout = extract(game, plan, number)
  position = replay(game.rules, playout.moves)
  if position.stones != playout.stones or position.outcome != playout.outcome {
    panic("the referee disputes game {number}")
  }

  if playout.moves[..plan.after.size + 1] != plan.after + [opening] {
    panic("game {number} doesn't begin with the plan's moves and {opening}")
  }

  Tally {
    first_wins: Int(position.outcome == :won_by(:first)),
    second_wins: Int(position.outcome == :won_by(:second)),
    draws: Int(position.outcome == :draw),
    lengths: List.filled_by(game.rules.cells.size + 1, length => Int(length == playout.moves.size)),
  }
}

// Checks that every game replays legally, and that they add up to the report.
pub fn check_every_game(rules: Rules, plan: Plan) {
  game = compile(rules)
  var number = 0
  for opening in survey(game, plan).openings {
    var total = Tally {}
    for _ in 0..opening.tally.games() {
      total.add(refereed(game, plan, number, opening.cell))
      number += 1
    }

    if total != opening.tally { panic("{opening.cell} counted other games") }
  }
}

// Checks that each move after the opening is one that its player's style picks among. The referee
// tries every reply to every move, so this is too slow for the very largest boards.
pub fn check_picks(game: Game, plan: Plan, number: Size) {
  (rules, moves) = (game.rules, extract(game, plan, number).moves)
  var position = replay(rules, moves[..plan.after.size + 1])
  for cell in moves[plan.after.size + 1..] {
    if not position.picks(rules, plan.styles.of(position.mover)).has(cell) {
      panic("{cell} is out of style in game {number}")
    }

    position.play(rules, cell)
  }
}

pub fn check_every_pick(rules: Rules, plan: Plan) {
  game = compile(rules)
  for number in 0..plan.games { check_picks(game, plan, number) }
}
