// Works out which grid lines a tap or a stroke of the pencil is meant for.
import ./grid { Cell, Edge, Grid }

// A tap counts for a line that's within this much of a cell, and a shorter stroke is just a tap.
const reach = 0.3

// A point on the lid, measured in cells from the grid's top left corner.
pub data Spot { x: F64, y: F64 }

pub data Stroke { from: Spot, to: Spot }

// Where the pointer is on the lid, and where it is on the screen, in pixels.
pub data Pointer { on_lid: Spot, screen_x: F64, screen_y: F64, cell_pixels: F64 }

// The lid can lean, settle or scroll under a still hand. So a press is a tap on what was pressed
// until the pointer has moved on the screen, and from then on it's a drag across the lid.
pub type Press { began: Pointer, dragged_to: Spot? }

pub fn Press.new(began: Pointer) -> Press { Press { began, dragged_to: none } }

pub fn Press.move_to(edit self, pointer: Pointer) {
  if @dragged_to is none and @began.is_near(pointer) { return }
  @dragged_to = pointer.on_lid
}

pub fn Press.stroke(self) -> Stroke {
  Stroke { from: @began.on_lid, to: @dragged_to else @began.on_lid }
}

fn Pointer.is_near(self, other: Pointer) -> Bool {
  max((other.screen_x - @screen_x).abs(), (other.screen_y - @screen_y).abs()) < reach * @cell_pixels
}

// A stroke is straightened, as if by a ruler, along the grid line nearest to where it began.
pub fn Stroke.edges(self, grid: Grid) -> List<Edge> {
  claim every edge in result { grid.is_inner(edge) }

  edges: List<Edge> = if @is_tap() {
    [nearest_edge(@from) else return []]
  } else if (@to.x - @from.x).abs() > (@to.y - @from.y).abs() {
    row = whole(@from.y.round())
    covered(@from.x, @to.x).map(column => Edge { column, row, orientation: :horizontal })
  } else {
    column = whole(@from.x.round())
    covered(@from.y, @to.y).map(row => Edge { column, row, orientation: :vertical })
  }

  edges.filter(edge => grid.is_inner(edge))
}

// The cell whose middle was tapped, if any.
pub fn Stroke.tapped_cell(self, grid: Grid) -> Cell? {
  cell = Cell { column: whole(@from.x), row: whole(@from.y) }
  if @is_tap() and nearest_edge(@from) is none and grid.has(cell) { cell } else { none }
}

fn Stroke.is_tap(self) -> Bool {
  max((@to.x - @from.x).abs(), (@to.y - @from.y).abs()) < reach
}

fn nearest_edge(spot: Spot) -> Edge? {
  gap_x = (spot.x - spot.x.round()).abs()
  gap_y = (spot.y - spot.y.round()).abs()
  if min(gap_x, gap_y) > reach { return none }
  if gap_x < gap_y {
    Edge { column: whole(spot.x.round()), row: whole(spot.y), orientation: :vertical }
  } else {
    Edge { column: whole(spot.x), row: whole(spot.y.round()), orientation: :horizontal }
  }
}

// The cells that a line from `a` to `b` passes, forgiving a little overshoot at each end.
fn covered(a: F64, b: F64) -> List<Int> {
  middle = (a + b) / 2.0
  first = whole(min(min(a, b) + reach, middle))
  last = whole(max(max(a, b) - reach, middle))
  var cells = List<Int>()
  for index in first..=last { cells.push(index) }
  cells
}

// Rounds down. The pointer can stray far from the lid, and past these limits is off every grid.
fn whole(position: F64) -> Int { position.floor().to_int_clamped(-1, 24) }
