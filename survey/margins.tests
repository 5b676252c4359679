// The overall margin holds the true edge, however the games divide among the openings.
import random
import ../engine/compiler { compile }
import ../game/classics { supplied }
import ../game/grid { Grid }
import ../game/rules { Cell, Pattern, Rules }
import ./report { Opening }
import ./runner { Plan, share_out, survey }
import ./tally { Tally }

// An opening on one of these cells wins at once, and any other loses.
fn settled_by_opening(cells: List<Cell>, winners: [Cell]) -> Rules {
  patterns = winners.map(cell => Pattern { cells: [cell] })
  supplied(Rules { cells, patterns, when_stuck: :loses }, 1, none)
}

// Returns how much wider a tally's margin is than its counts alone would make it.
fn widening(total: Tally) -> F64 {
  counts = Tally {
    first_wins: total.first_wins,
    second_wins: total.second_wins,
    draws: total.draws,
  }

  (total.margin() else 0.0) - (counts.margin() else 0.0)
}

// Some neighboring openings, and the percentages of their games that are decided, and of those that
// the first player wins.
type Percent = Int where 0 <= it <= 100
type OpeningCount = Int where 1 <= it <= 60
data Region { openings: OpeningCount, decided: Percent, first: Percent }
type Regions = List<Region> where 1 <= it.size <= 4

fn Region.edge(self) -> F64 { F64(@decided * (2 * @first - 100)) / 10_000.0 }

fn Region.sample(self, games: Size, edit rng: random.Rng) -> Tally {
  decided = List.filled_by(games, _ => rng.below(100)).count(roll => roll < @decided)
  first_wins = List.filled_by(decided, _ => rng.below(100)).count(roll => roll < @first)
  Tally { first_wins, second_wins: decided - first_wins, draws: games - decided }
}

test "a fair game doesn't look certainly unfair when only its winning openings get games" {
  cells = Grid(10, 10).cells()
  found = survey(compile(settled_by_opening(cells, cells[..50])), Plan { games: 50, seed: 9 })
  expect found.overall.edge() == 1.0
  expect found.overall.margin() is some(margin) and margin >= 1.0
}

test "the overall margin holds the mean of the openings' true edges, whatever their odds" (
  regions: Regions,
  extra_games: u8,
) {
  set_time_limit(120s)
  odds = regions.flat_map(region => List.filled(region.openings, region))
  true_edge = odds.sum(region => region.edge()) / F64(odds.size)
  var held = 0, rng = random.new(1)
  for seed in 0..500 {
    shares = share_out(30 + Int(extra_games), odds.size, seed)
    overall = report.total_of(List.filled_by(odds.size, i => {
      Opening { cell: "", tally: odds[i].sample(shares[i], edit rng) }
    }))

    held += Int(
      overall.edge() is some(edge)
        and overall.margin() is some(margin)
        and (edge - true_edge).abs() <= margin
    )
  }

  // Even a margin that holds 95% of the time falls short of that in many runs of 500 seeds.
  expect held >= 450
}

test "uneven shares widen only the overall margin, by at most the openings over the games" {
  (openings, games) = (each(1..=7), each(1..=15))
  cells = Grid(openings, 1).cells()
  found = survey(compile(settled_by_opening(cells, cells[..openings / 2])), Plan { games })
  expect found.openings.all(opening => widening(opening.tally) == 0.0)
  expect 0.0 <= widening(found.overall) <= F64(openings) / F64(games)
  expect (widening(found.overall) == 0.0) == (games % openings == 0)
}
