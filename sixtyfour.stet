// Measures how fair a placement game's board and openings are, by playing millions of random games.
// Each word holds one cell from 64 separate games.

pub module

import ./engine/batch
import ./engine/compiler
import ./game/grid
import ./game/referee
import ./game/rules
import ./game/style
import ./sliced/row
import ./survey/report
import ./survey/runner
import ./survey/tally

// Describing a game.
pub type Rules = rules.Rules
pub type Cell = rules.Cell
pub type Player = rules.Player
pub type Stones = rules.Stones
pub type Pattern = rules.Pattern
pub type Flip = rules.Flip
pub type Block = rules.Block
pub type Content = rules.Content
pub type WhenStuck = rules.WhenStuck
pub type Supply = rules.Supply
pub type StoneCount = rules.StoneCount
pub type Outcome = rules.Outcome
pub type RulesError = rules.RulesError
pub type Grid = grid.Grid
pub type Adjacency = grid.Adjacency

// Describing its players.
pub type Style = style.Style
pub type Styles = style.Styles

// Playing one game by the plain referee.
pub type Position = referee.Position
pub type Used = referee.Used
pub type MoveError = referee.MoveError

// Plays these moves from the start, without any of the bit-sliced code, and fails at the first
// that isn't legal. Passes are made for you.
pub fn replay(game_rules: Rules, moves: [Cell]) -> Position fails MoveError | RulesError {
  claim same as referee.replay_plainly
  claim if succeeds { referee.are_on_empty_cells(game_rules, moves) }
  claim if succeeds { result.is_within_supply(game_rules, moves.size) }
  claim never panics
  claim terminates

  referee.replay(game_rules, moves)
}

// Compiling a game.
pub type Game = compiler.Game

// Checks the rules, and turns them into straight lists of bitwise operations.
pub fn compile(game_rules: Rules) -> Game fails RulesError {
  claim terminates

  compiler.compile(game_rules)
}

// Measuring a game.
pub type Plan = runner.Plan
pub type Report = report.Report
pub type Opening = report.Opening
pub type Tally = tally.Tally

// Plays the plan's games in its styles, on all cores, with an equal share for each legal opening.
// It fails if the plan's moves aren't legal, or leave no opening to play.
pub fn survey(game: Game, plan: Plan) -> Report fails MoveError {
  claim if succeeds {
    result.overall.first_wins + result.overall.second_wins + result.overall.draws == plan.games
  }

  claim if succeeds { result.overall.lengths.sum() == plan.games }
  claim if succeeds {
    result.sums_its_openings() and result.is_shared_equally(plan.games)
  }

  runner.survey(game, plan)
}

pub type Playout = runner.Playout

// Returns one of the very games that `survey` counts for this plan, and fails where that would.
// They're numbered from 0, opening by opening in the report's order.
pub fn extract(game: Game, plan: Plan, number: Size) -> Playout fails MoveError {
  require number < plan.games
  claim terminates

  runner.extract(game, plan, number)
}

// Stepping through a batch of games yourself.
pub type Batch = batch.Batch
pub type Lane = row.Lane
pub type LaneCount = row.LaneCount

pub const games_per_batch = row.lanes
