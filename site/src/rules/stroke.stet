// Works out which grid lines a tap or a stroke of the pencil is meant for.
import ./grid { Cell, Edge, Grid }

// The next four are in cells. A tap counts for a line that's within this much of it.
const line_reach = 0.3

// A hand that slips less than this on the screen hasn't moved.
const slip = 0.3

// A drag ends at least this far across the lid from where it began.
const shortest_drag = 0.3

// A drag may run this far into a cell at either end, without marking that cell's side.
const overshoot = 0.3

// A point on the lid, measured in cells from the grid's top left corner.
pub data Spot { x: F64, y: F64 }

pub type Stroke = tap(Spot) | drag(from: Spot, to: Spot)

// Where the pointer is on the lid, and where it is on the screen, in pixels.
pub data Pointer { on_lid: Spot, screen_x: F64, screen_y: F64, cell_pixels: F64 }

pub type Press { began: Pointer, latest: Spot, has_hand_moved: Bool }

pub fn Press.new(began: Pointer) -> Press {
  Press { began, latest: began.on_lid, has_hand_moved: false }
}

pub fn Press.move_to(edit self, pointer: Pointer) {
  @latest = pointer.on_lid
  pixels = distance(pointer.screen_x - @began.screen_x, pointer.screen_y - @began.screen_y)
  if pixels >= slip * @began.cell_pixels { @has_hand_moved = true }
}

// A press is a tap on what was pressed, unless it passes two tests. The hand has to have moved on
// the screen, since the lid can lean, settle or scroll under a still one. And it has to be
// somewhere else on the lid, since a drag that comes back has no direction to be drawn in.
pub fn Press.stroke(self) -> Stroke {
  (from, to) = (@began.on_lid, @latest)
  is_elsewhere = distance(to.x - from.x, to.y - from.y) >= shortest_drag
  if @has_hand_moved and is_elsewhere { :drag(from, to) } else { :tap(from) }
}

fn distance(across: F64, down: F64) -> F64 { max(across.abs(), down.abs()) }

pub fn Stroke.edges(self, grid: Grid) -> List<Edge> {
  claim every edge in result { grid.is_inner(edge) }

  edges: List<Edge> = match self {
    :tap(spot) => [nearest_edge(spot) else return []]
    :drag(from, to) => ruled_edges(from, to)
  }

  edges.filter(edge => grid.is_inner(edge))
}

// The cell whose middle was tapped, if any.
pub fn Stroke.tapped_cell(self, grid: Grid) -> Cell? {
  :tap(spot) = self else return none
  cell = Cell { column: whole(spot.x), row: whole(spot.y) }
  if nearest_edge(spot) is none and grid.has(cell) { cell } else { none }
}

// A drag is straightened, as if by a ruler, along the grid line nearest to where it began.
fn ruled_edges(from: Spot, to: Spot) -> List<Edge> {
  if (to.x - from.x).abs() > (to.y - from.y).abs() {
    row = whole(from.y.round())
    covered(from.x, to.x).map(column => Edge { column, row, orientation: :horizontal })
  } else {
    column = whole(from.x.round())
    covered(from.y, to.y).map(row => Edge { column, row, orientation: :vertical })
  }
}

fn nearest_edge(spot: Spot) -> Edge? {
  gap_x = (spot.x - spot.x.round()).abs()
  gap_y = (spot.y - spot.y.round()).abs()
  if min(gap_x, gap_y) > line_reach { return none }
  if gap_x < gap_y {
    Edge { column: whole(spot.x.round()), row: whole(spot.y), orientation: :vertical }
  } else {
    Edge { column: whole(spot.x), row: whole(spot.y.round()), orientation: :horizontal }
  }
}

// The cells that a line from `a` to `b` passes.
fn covered(a: F64, b: F64) -> List<Int> {
  middle = (a + b) / 2.0
  first = whole(min(min(a, b) + overshoot, middle))
  last = whole(max(max(a, b) - overshoot, middle))
  var cells = List<Int>()
  for index in first..=last { cells.push(index) }
  cells
}

// Rounds down. The pointer can stray far from the lid, and past these limits is off every grid.
fn whole(position: F64) -> Int { position.floor().to_int_clamped(-1, 24) }
