// Writes the cells, patterns, flips and blocks of a board that's laid out in rows and columns.
import unicode
import ./rules { Block, Cell, Content, Flip, Pattern }

// Which cells touch. A hexagonal board is a rhombus in which a1 touches b1, a2 and b2.
pub type Adjacency = orthogonal | hexagonal | with_diagonals

// A column and a row, each counted from 0, or else the step from one cell to the next.
data Point { x: Int, y: Int }

// Cells are named as in chess, with a1 at the bottom left. The column after z is aa.
pub type Grid { names: Map<Point, Cell> }

pub fn Grid.new(columns: Size, rows: Size) -> Grid {
  var names = Map<Point, Cell>()
  for cell in 0..columns * rows {
    (x, y) = (cell % columns, cell / columns)
    names[Point { x, y }] = cell_name(x, y)
  }

  Grid { names }
}

// Makes a board of any shape from its rows, top first. Each character that a person sees is one
// column, however wide. A plain space is a hole, and anything else is a cell. No line crosses a
// hole.
pub fn Grid.drawn(rows: [Str]) -> Grid {
  var names = Map<Point, Cell>()
  for y in 0..rows.size {
    for x, mark in unicode.graphemes(rows[rows.size - 1 - y]).list() {
      if mark != " " { names[Point { x, y }] = cell_name(x, y) }
    }
  }

  Grid { names }
}

pub fn Grid.cells(self) -> List<Cell> { @names.values() }

// Returns every straight line of this many cells.
pub fn Grid.lines(self, length: Int, adjacency: Adjacency) -> List<Pattern> {
  require length >= 1

  var patterns = List<Pattern>()
  if length > @names.size { return patterns }
  steps = axes(adjacency)
  for point, _ in @names {
    for step in steps {
      if not @names.has(point.plus(step, length - 1)) { continue }
      cells = @line(point, step, length)
      if cells.size == length { patterns.push(Pattern { cells }) }
    }
  }

  patterns
}

// Stones stack up from the bottom, as in Connect Four. A hole is a floor for the cell above it.
pub fn Grid.gravity(self) -> List<Block> {
  @names.filter_map((point, cell) => {
    below = try @names.get(point.plus(Point { x: 0, y: -1 }))
    Block { cell, neighbor: below, holds: :no_stone }
  })
}

// A cell can't be played while any of its neighbors holds this.
pub fn Grid.neighbor_blocks(self, holds: Content, adjacency: Adjacency) -> List<Block> {
  var blocks = List<Block>()
  @each_ray(adjacency, 1, (cell, ray) => blocks.push(Block { cell, neighbor: ray[0], holds }))
  blocks
}

// A move flips each opposing stone that it touches.
pub fn Grid.neighbor_flips(self, adjacency: Adjacency) -> List<Flip> {
  var flips = List<Flip>()
  @each_ray(adjacency, 1, (at, run) => flips.push(Flip { at, run }))
  flips
}

// A move flips each line of opposing stones that ends at one of the mover's, as in Reversi.
pub fn Grid.sandwich_flips(self, adjacency: Adjacency) -> List<Flip> {
  var flips = List<Flip>()
  @each_ray(adjacency, @names.size, (at, ray) => {
    for end in 1..ray.size { flips.push(Flip { at, run: ray[..end], anchor: ray[end] }) }
  })

  flips
}

// Visits each cell with each ray that leaves it and isn't empty, up to a limit on its cells.
fn Grid.each_ray(self, adjacency: Adjacency, limit: Size, visit: fn(Cell, [Cell])) {
  steps = axes(adjacency).flat_map(step => [step, Point { x: -step.x, y: -step.y }])
  for point, cell in @names {
    for step in steps {
      ray = @line(point.plus(step), step, limit)
      if not ray.is_empty() { visit(cell, ray) }
    }
  }
}

// Returns up to this many cells, starting at a point and stopping at the edge or a hole.
fn Grid.line(self, from: Point, step: Point, limit: Int) -> List<Cell> {
  var cells = List<Cell>(), point = from
  if limit < @names.size { cells.reserve_exact(limit) }
  for _ in 0..limit {
    cell = @names.get(point) else break
    cells.push(cell)
    point = point.plus(step)
  }

  cells
}

// Returns one of each pair of opposite directions.
fn axes(adjacency: Adjacency) -> List<Point> {
  straight: List<Point> = [Point { x: 1, y: 0 }, Point { x: 0, y: 1 }]
  match adjacency {
    :orthogonal => straight
    :hexagonal => straight + [Point { x: 1, y: 1 }]
    :with_diagonals => straight + [Point { x: 1, y: 1 }, Point { x: -1, y: 1 }]
  }
}

fn Point.plus(self, step: Point, times: Int = 1) -> Point {
  Point { x: @x + times * step.x, y: @y + times * step.y }
}

fn cell_name(x: Size, y: Size) -> Cell {
  var name = "{y + 1}", column = x + 1
  while column > 0 {
    name = "{Char(u8('a' + (column - 1) % 26))}{name}"
    column = (column - 1) / 26
  }

  name
}
