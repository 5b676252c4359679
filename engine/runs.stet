// Finds the patterns and flips that are runs along lines. It goes only by the cells' positions, so
// it doesn't matter whether a Grid wrote the rules.
import ../game/numbered { NumberedPattern, NumberedRules }
import ../game/rules { Player }
import ../sliced/half { Count }
import ../sliced/lines { Line, longest_line }
import ../sliced/scans { RunLength }

// A player wins with any run of a given length along one of its lines, or by one of the other
// patterns.
pub data Goals { lines: Map<RunLength, List<Line>>, others: List<NumberedPattern> }

pub fn Goals.new(rules: NumberedRules, player: Player) -> Goals {
  var goals = Goals { lines: Map(), others: [] }, firsts = Map<(RunLength, Count), List<Size>>()
  for pattern in rules.patterns {
    if pattern.only_for == player.other() { continue }
    cells = rules.cells(pattern)
    if RunLength.of(cells.size) is some(length) and spacing(cells) is some(step) {
      firsts.get_or_insert((length, step), []).push(min(cells[0], cells[length - 1]))
    } else {
      goals.others.push(pattern)
    }
  }

  for (length, step), cells in firsts {
    goals.lines.get_or_insert(length, []).append(join_runs(cells, length, step, rules.cell_count()))
  }

  goals
}

// Returns the distance from each cell to the next, if that's always the same and isn't 0.
fn spacing(cells: [Size]) -> Size? {
  step = try cells.get(1) - cells[0]
  for i in 2..cells.size {
    if cells[i] - cells[i - 1] != step { return none }
  }

  if step == 0 { none } else { step.abs() }
}

fn join_runs(firsts: [Size], length: RunLength, step: Count, cell_count: Size) -> List<Line> {
  var starts_run = List.filled(cell_count, false), joined = List<Line>()
  for first in firsts { starts_run[first] = true }
  for first in 0..cell_count {
    var next = first
    while next < cell_count and replace(edit starts_run[next], false) { next += step }
    if next > first {
      joined.push(Line.of_cells(first, next + (length - 2) * step, step))
    }
  }

  joined
}

// Returns the width of a rectangle whose every column is a line, if the cells make one.
pub fn Goals.columns(self, cell_count: Size) -> Size? {
  for _, of_length in @lines {
    for line in of_length {
      width = Int(line.step) / half.words
      if line.first == 0
          and columns_of(cell_count, width) is some(columns)
          and has_all(of_length, columns) {
        return width
      }
    }
  }

  none
}

pub fn columns_of(cell_count: Size, width: Count) -> List<Line>? {
  if cell_count % width != 0 { return none }
  List.filled_by(width, column => Line.of_cells(column, cell_count - width + column, width))
}

pub fn rows_of(cell_count: Size, width: Count) -> List<Line>? {
  if cell_count % width != 0 { return none }
  List.filled_by(cell_count / width, row => Line.of_cells(row * width, (row + 1) * width - 1, 1))
}

// Removes the wanted lines only if they're all there, and says whether it did.
pub fn remove_all(edit from: List<Line>, wanted: List<Line>?) -> Bool {
  these = wanted else return false
  if not has_all(from, these) { return false }
  from.retain(line => not these.has(line))
  true
}

fn has_all(found: [Line], wanted: [Line]) -> Bool { wanted.all(line => found.has(line)) }

// Returns the lines along which stones are sandwiched as in Reversi, if that's all that the flips
// do.
// They needn't be evenly spaced, but no two may share more than one cell.
pub fn sandwich_lines(rules: NumberedRules) -> List<List<Size>>? {
  var spans = List<List<Size>>()
  for flip in rules.flips { spans.push([flip.at] + rules.run(flip) + [try flip.anchor]) }
  spans.sort_by_int(span => -span.size)

  var unexplained = Set.of(spans), pairs = Set<(Size, Size)>(), found = List<List<Size>>()
  for line in spans {
    if not unexplained.has(line) { continue }
    if line.size > longest_line { return none }
    for from, a in line {
      for to in from + 1..line.size {
        pair = (min(a, line[to]), max(a, line[to]))
        if pairs.has(pair) { return none }
        pairs.add(pair)

        span = line[from..to + 1]
        if span.size > 2
            and not (unexplained.swap_remove(span) and unexplained.swap_remove(span.reversed())) {
          return none
        }
      }
    }

    found.push(line)
  }

  if found.is_empty() { none } else { found }
}
