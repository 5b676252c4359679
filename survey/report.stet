// What a survey found.
import unicode
import ../game/rules { Cell }
import ./tally { Tally }

pub data Opening { cell: Cell, tally: Tally }

// There's an opening for each legal first move, in the order of the board's cells.
pub data Report { overall: Tally, openings: List<Opening> }

// Returns up to this many openings, starting with the one whose edge is nearest to zero. Ties keep
// the board's order. An opening that got no games is left out, since nothing is known about it.
pub fn Report.most_balanced(self, count: Size) -> List<Opening> {
  var ranked = @openings.filter_map(opening => ((try opening.tally.edge()).abs(), opening))
  ranked.sort_by(((gap, _)) => gap)
  ranked.first_items(count).map(((_, opening)) => opening)
}

// Returns a table with a line for each opening, and one for all of them.
pub fn Report.table_text(self) -> Text {
  var rows: List<List<Text>> = [
    ["opening", "games", "first", "second", "drawn", "edge", "margin", "moves"],
  ]
  for opening in @openings { rows.push(table_row(opening.cell, opening.tally)) }
  rows.push(table_row("all", @overall))
  unicode.format_table(rows, [:left, :right, :right, :right, :right, :right, :right, :right])
}

fn table_row(label: Str, results: Tally) -> List<Text> {
  [
    label,
    results.games().with_commas(),
    percent(results.per_game(F64(results.first_wins))),
    percent(results.per_game(F64(results.second_wins))),
    percent(results.per_game(F64(results.draws))),
    percent(results.edge()),
    percent(results.margin()),
    results.mean_length()?.to_fixed(2) else "-",
  ]
}

fn percent(share: F64?) -> Text {
  share.map(known => "{(100.0 * known).to_fixed(2)}%") else "-"
}
