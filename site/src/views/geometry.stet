// Where things go in the picture of the lid, in the units of its viewBox.
import ../rules/grid { Cell, Direction, Edge, Grid }

// The rim around the grid has room for its letters and numbers.
pub const rim = 48.0

// On the right it's wider, since a ring has to go round a row's reading.
pub const right_rim = 64.0

// How far the hand hole's cut edge reaches above its middle, in a cell that's 100 units wide.
pub const hole_half_height = 27.0

const grid_height = 480.0

pub data Point { x: F64, y: F64 }

pub data Geometry { grid: Grid }

pub fn Geometry.cell_size(self) -> F64 { grid_height / F64(@grid.rows) }
pub fn Geometry.grid_width(self) -> F64 { F64(@grid.columns) * @cell_size() }
pub fn Geometry.width(self) -> F64 { rim + @grid_width() + right_rim }
pub fn Geometry.height(self) -> F64 { grid_height + 2.0 * rim }

// Things that sit in a cell are drawn for one that's 100 units wide, and scaled by this.
pub fn Geometry.zoom(self) -> F64 { @cell_size() / 100.0 }

// The top left corner of the cell at this column and row.
pub fn Geometry.corner(self, column: Int, row: Int) -> Point {
  Point { x: rim + F64(column) * @cell_size(), y: rim + F64(row) * @cell_size() }
}

pub fn Geometry.center(self, cell: Cell) -> Point {
  corner = @corner(cell.column, cell.row)
  Point { x: corner.x + @cell_size() / 2.0, y: corner.y + @cell_size() / 2.0 }
}

pub fn Geometry.ends(self, edge: Edge) -> (Point, Point) {
  next = edge.continuation()
  (@corner(edge.column, edge.row), @corner(next.column, next.row))
}

// The SVG path along an edge.
pub fn Geometry.line(self, edge: Edge) -> Text {
  (start, end) = @ends(edge)
  "M{start.pair()}L{end.pair()}"
}

// The SVG transform that puts a drawing in the middle of a cell.
pub fn Geometry.place_in(self, cell: Cell) -> Text {
  "translate({@center(cell).pair()}) scale({@zoom()})"
}

// The degrees by which to turn a drawing that points right.
pub fn heading(direction: Direction) -> Int { (Int(direction) - 1) * 90 }

pub fn Point.pair(self) -> Text { "{@x.to_fixed(0)} {@y.to_fixed(0)}" }

pub fn Point.halfway_to(self, other: Point) -> Point {
  Point { x: (@x + other.x) / 2.0, y: (@y + other.y) / 2.0 }
}

// Moves the point diagonally, which takes it off a grid line of either orientation.
pub fn Point.nudged(self, amount: F64) -> Point { Point { x: @x + amount, y: @y + amount } }
