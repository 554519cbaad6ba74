// A carton with partitions in it, and how a battery slides among them.
import ./grid { Cell, Direction, Edge, Grid }

pub data Carton { grid: Grid, partitions: Set<Edge>, hole: Cell }

pub fn Carton.is_blocked(self, cell: Cell, direction: Direction) -> Bool {
  spec next = cell.neighbor(direction)
  claim result == (not @grid.has(next) or any edge in @partitions { separates(edge, cell, next) })

  not @grid.has(cell.neighbor(direction)) or @partitions.has(cell.edge(direction))
}

// Returns where the battery comes to rest. The hand hole is in the lid, so it doesn't stop one that
// is passing under it.
pub fn Carton.slide(self, from: Cell, direction: Direction) -> Cell {
  require @grid.has(from)
  claim @grid.has(result)
  claim is_downhill(from, result, direction)
  claim @is_blocked(result, direction)
  claim every partition in @partitions { not separates(partition, from, result) }
  claim terminates

  var cell = from
  while not @is_blocked(cell, direction) {
    decreases @grid.columns + @grid.rows - cell.column * direction.dx - cell.row * direction.dy

    cell = cell.neighbor(direction)
  }

  cell
}

spec fn is_downhill(from: Cell, to: Cell, direction: Direction) -> Bool {
  match direction {
    :up => to.column == from.column and to.row <= from.row
    :down => to.column == from.column and to.row >= from.row
    :left => to.row == from.row and to.column <= from.column
    :right => to.row == from.row and to.column >= from.column
  }
}

// Whether the edge lies across the straight line between two cells.
pub spec fn separates(edge: Edge, a: Cell, b: Cell) -> Bool {
  match edge.orientation {
    :vertical => edge.row == a.row and (a.column < edge.column) != (b.column < edge.column)
    :horizontal => edge.column == a.column and (a.row < edge.row) != (b.row < edge.row)
  }
}
