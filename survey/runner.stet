// Shares out the games that were asked for among the openings, and plays them on all cores.
import random
import ../engine/batch { Batch, Snapshot }
import ../engine/compiler { Game }
import ../game/referee { MoveError }
import ../game/rules { Cell, Outcome, Stones }
import ../game/style { Styles }
import ../sliced/dice { Dice }
import ../sliced/row { lanes }
import ./report { Opening, Report }
import ./tally { Tally }

pub data Plan {
  games: Size,
  seed: Int = 0,
  // Every game begins with these moves, and its opening is the one that follows them.
  after: List<Cell> = [],
  // How the players choose their moves after the opening.
  styles: Styles = Styles {},
}

// One whole game, as the bit-sliced engine played it.
pub data Playout { moves: List<Cell>, stones: Stones, outcome: Outcome }

// An opening's batches are split into at most this many jobs, for the cores to share.
internal const jobs_per_opening = 64

// Each job has to set up a batch and a tally, so openings are split less where there are many.
const enough_jobs = 512

// Settles which games a plan plays, so that they don't depend on the order that they're run in.
type Schedule {
  game: read Game,
  start: Snapshot,
  seed: Int,
  openings: List<Cell>,
  shares: List<Size>,
} where openings.size > 0 and shares.size == openings.size
  claim @start.is_ready(@game)

pub fn survey(game: Game, plan: Plan) -> Report fails MoveError {
  claim if succeeds { result.overall.adds_up_to(plan.games) }
  claim if succeeds {
    result.sums_its_openings() and result.is_shared_equally(plan.games)
  }

  schedule = Schedule(game, plan)
  var openings = List.filled_by(schedule.openings.size, i => {
    Opening {
      cell: schedule.openings[i],
      tally: if schedule.shares[i] > 0 { schedule.blank_tally() } else { Tally {} },
    }
  })

  openings.parallel_each((i, edit opening) => schedule.run_opening(i, edit opening.tally))
  proof shares_add_up(openings, schedule.shares)
  Report { overall: report.total_of(openings), openings }
}

proof fn shares_add_up(openings: [Opening], shares: [Size]) {
  require openings.size == shares.size
  require every i, opening in openings { opening.tally.adds_up_to(shares[i]) }
  claim shares.sum() == openings.sum(opening => opening.tally.lengths.sum())
  claim shares.sum()
    == openings.sum(opening => opening.tally.first_wins)
      + openings.sum(opening => opening.tally.second_wins)
      + openings.sum(opening => opening.tally.draws)

  if shares.size > 0 {
    shares_add_up(openings[..shares.size - 1], shares[..shares.size - 1])
  }
}

// A survey keeps no moves, so this plays the game's batch again and watches its lane.
pub fn extract(game: Game, plan: Plan, number: Size) -> Playout fails MoveError {
  require number < plan.games
  claim before Batch.step(games) { games.is_ready() }

  schedule = Schedule(game, plan)
  (opening, index) = schedule.locate(number)
  lane = index % lanes
  var games = schedule.open(opening, index / lanes)
  var moves = plan.after + [schedule.openings[opening]]
  for _ in 0..=compiler.most_steps(game) {
    if games.outcome(lane) is some(outcome) {
      return Playout { moves, stones: games.stones(lane), outcome }
    }

    games.step()
    if games.last_move(lane) is some(cell) { moves.push(cell) }
  }

  batch.overran()
}

fn Schedule.new(game: Game, plan: Plan) -> Schedule fails MoveError {
  claim if succeeds {
    result.shares.sum() == plan.games and result.shares.size == result.openings.size
  }

  claim if succeeds {
    result.shares.size > 0 and every share in result.shares {
      plan.games / result.shares.size <= share <= plan.games / result.shares.size + 1
    }
  }

  claim terminates

  var start = Batch(game, plan.seed, styles: plan.styles)
  for cell in plan.after { start.play_everywhere(cell) }
  openings = start.common_moves()
  if openings.is_empty() { fail :game_over }
  shares = share_out(plan.games, openings.size, plan.seed)
  Schedule { game, start: Snapshot.of(start), seed: plan.seed, openings, shares }
}

// The odd games go to a run of openings that starts at a random one, so that none is favored.
internal fn share_out(games: Size, openings: Size, seed: Int) -> List<Size> {
  require openings > 0
  claim result.size == openings and result.sum() == games
  claim every share in result { games / openings <= share <= games / openings + 1 }

  var rng = random.stream(seed, 0)
  first = rng.below(openings)
  shares = List<Size>.filled(games % openings, games.ceil_div(openings))
    + List<Size>.filled(openings - games % openings, games / openings)
  shares[first..] + shares[..first]
}

// Returns a game's opening, and its place among that opening's games.
fn Schedule.locate(self, number: Size) -> (Size, Size) {
  claim result.0 < @shares.size and result.1 < @shares[result.0]
  claim result.0 < @shares.size and @shares[..result.0].sum() + result.1 == number

  var index = number
  for opening, share in @shares {
    if index < share { return (opening, index) }
    index -= share
  }

  panic("the shares add up to the plan's games")
}

// Tallies are made by the thread that will drop them. Memory that's freed by another thread is slow
// to be reused.
fn Schedule.blank_tally(self) -> Tally {
  claim result.adds_up_to(0)

  Tally { lengths: List.filled(@game.rules.cells.size + 1, 0) }
}

fn Schedule.run_opening(self, opening: Size, edit total: Tally) {
  require opening < @openings.size
  claim if (old total).adds_up_to(0) { total.adds_up_to(@shares[opening]) }

  games = @shares[opening]
  jobs = min(jobs_per_opening, enough_jobs.ceil_div(@openings.size))
  job_size = lanes * (games / (lanes * jobs) + 1)
  var tallies = List.filled_by(games.ceil_div(job_size), _ => @blank_tally())
  tallies.parallel_each((job, edit of_job) => {
    @run_games(opening, job * job_size, min((job + 1) * job_size, games), edit of_job)
  })

  for job, of_job in tallies {
    invariant if (old total).adds_up_to(0) { total.adds_up_to(min(job * job_size, games)) }

    total.add(of_job)
  }
}

// Plays a range of an opening's games. The last batch is played whole, but only counted in part.
fn Schedule.run_games(self, opening: Size, from: Size, to: Size, edit total: Tally) {
  require opening < @openings.size, from % lanes == 0, from <= to
  claim if (old total).adds_up_to(0) { total.adds_up_to(to - from) }
  claim before batch.play_out(games) { games.is_ready() }

  // `survey` can't claim this itself, since a parallel loop would also have to be free of guards.
  claim terminates

  var next = from, games = @open(opening, from / lanes)
  opened = Snapshot.of(games.value)
  while next < to {
    // The first batch is ready as it is, and each later one can be restored in its place.
    invariant opened.suits(games.value) and (next > from or games.value.is_ready())

    if next > from {
      opened.restore(edit games.value, @dice(opening, next / lanes))
    }

    count = min(lanes, to - next)
    total.add(batch.play_out(edit games.value, count))
    next += count
  }
}

// Returns one of an opening's batches, with the opening just played.
fn Schedule.open(self, opening: Size, number: Size) -> Box<Batch> {
  require opening < @openings.size
  claim result.value.is_ready()

  var games = @start.batch(@game, @dice(opening, number))
  games.play_everywhere(@openings[opening]) catch _ { panic("every opening is a legal move") }
  games
}

// Each batch has a random stream of its own, and stream 0 is share_out's.
fn Schedule.dice(self, opening: Size, number: Size) -> Dice {
  Dice(@seed, 1 + number * @openings.size + opening)
}
