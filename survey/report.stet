// What a survey found.
import unicode
import ../game/rules { Cell }
import ./tally { Tally }

pub data Opening { cell: Cell, tally: Tally }

// There's an opening for each legal first move, in the order of the board's cells.
pub data Report { overall: Tally, openings: List<Opening> }

// Says that no opening has two games more than another, and that each one's tally adds up.
pub spec fn Report.is_shared_equally(self, games: Int) -> Bool {
  @openings.size > 0 and every opening in @openings {
    opening.tally.adds_up_to(games / @openings.size)
      or opening.tally.adds_up_to(games / @openings.size + 1)
  }
}

// Says that each count of results or lengths in `overall` is the sum of that count in the openings.
pub spec fn Report.sums_its_openings(self) -> Bool { is_total_of(@overall, @openings) }

spec fn is_total_of(total: Tally, openings: [Opening]) -> Bool {
  total.first_wins == openings.sum(opening => opening.tally.first_wins)
    and total.second_wins == openings.sum(opening => opening.tally.second_wins)
    and total.draws == openings.sum(opening => opening.tally.draws)
    and total.lengths.sum() == openings.sum(opening => opening.tally.lengths.sum())
    and every n: Size {
      total.of_length(n) == openings.sum(opening => opening.tally.of_length(n))
    }
}

internal fn total_of(openings: [Opening]) -> Tally {
  require openings.size > 0
  claim is_total_of(result, openings)

  var total = Tally {}
  for i, opening in openings {
    invariant is_total_of(total, openings[..i])

    total.add(opening.tally)
  }

  total.uneven_games = uneven_games(openings, total.games())
  total
}

// An equal share may be a fraction, so this counts in parts of a game, with one for each opening.
fn uneven_games(openings: [Opening], games: Int) -> Int {
  parts = openings.sum(opening => (opening.tally.games() * openings.size - games).abs())
  parts.ceil_div(openings.size)
}

// Returns up to this many openings, starting with the one whose edge is nearest to zero. Ties keep
// the board's order. An opening that got no games is left out, since nothing is known about it.
pub fn Report.most_balanced(self, count: Size) -> List<Opening> {
  var ranked = @openings.filter_map(opening => ((try opening.tally.edge()).abs(), opening))
  ranked.sort_by(((gap, _)) => gap)
  ranked.first_items(count).map(((_, opening)) => opening)
}

// Returns a table with a line for each opening, and one for all of them.
pub fn Report.table_text(self) -> Text {
  var rows: List<List<Text>> = [
    ["opening", "games", "first", "second", "drawn", "edge", "margin", "moves"],
  ]
  for opening in @openings { rows.push(table_row(opening.cell, opening.tally)) }
  rows.push(table_row("all", @overall))
  unicode.format_table(rows, [:left, :right, :right, :right, :right, :right, :right, :right])
}

fn table_row(label: Str, results: Tally) -> List<Text> {
  [
    label,
    results.games().with_commas(),
    percent(results.per_game(F64(results.first_wins))),
    percent(results.per_game(F64(results.second_wins))),
    percent(results.per_game(F64(results.draws))),
    percent(results.edge()),
    percent(results.margin()),
    results.mean_length()?.to_fixed(2) else "-",
  ]
}

fn percent(share: F64?) -> Text {
  share.map(known => "{(100.0 * known).to_fixed(2)}%") else "-"
}
