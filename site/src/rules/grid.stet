// The squares of the carton's floor, and the lines between them, as seen from above.
import json { Json }

pub table Direction | dx: Int | dy: Int | arrow: Str {
  up                | 0       | -1      | "↑"
  right             | 1       | 0       | "→"
  down              | 0       | 1       | "↓"
  left              | -1      | 0       | "←"
}

pub Direction is Json

// Columns count from the left and rows from the top, starting at 0.
pub data Cell { column: Int, row: Int }

pub type Orientation = horizontal | vertical
pub Orientation is Json

// One side of a cell. It starts at the top left corner of the cell at `column` and `row`, and runs
// right or down from there. Two neighbors therefore have one name for the side that they share.
pub data Edge is Json { column: Int, row: Int, orientation: Orientation }

// The scales show whole grams of a 24 g battery, so they can tell at most 24 places apart.
pub type Span = Int where 1 <= it <= 24

pub data Grid { columns: Span, rows: Span }

pub fn Cell.neighbor(self, direction: Direction) -> Cell {
  Cell { column: @column + direction.dx, row: @row + direction.dy }
}

pub fn Cell.edge(self, side: Direction) -> Edge {
  match side {
    :up => Edge { column: @column, row: @row, orientation: :horizontal }
    :down => Edge { column: @column, row: @row + 1, orientation: :horizontal }
    :left => Edge { column: @column, row: @row, orientation: :vertical }
    :right => Edge { column: @column + 1, row: @row, orientation: :vertical }
  }
}

pub fn column_letter(column: Int) -> Text { "{Char(u8(column) + 'A')}" }

// A cell is named as on a street map, so the top left one is A1.
pub fn Cell.name(self) -> Text { "{column_letter(@column)}{@row + 1}" }

// The cells on either side of an edge, in reading order.
pub fn Edge.cells(self) -> (Cell, Cell) {
  after = Cell { column: @column, row: @row }
  (after.neighbor(if @orientation == :horizontal { :up } else { :left }), after)
}

pub fn Edge.name(self) -> Text {
  (_, cell) = @cells()
  match @orientation {
    :horizontal => "above {cell.name()}"
    :vertical => "left of {cell.name()}"
  }
}

pub fn Grid.has(self, cell: Cell) -> Bool { 0 <= cell.column < @columns and 0 <= cell.row < @rows }

// The next edge along the same straight line.
pub fn Edge.continuation(self) -> Edge {
  match @orientation {
    :horizontal => Edge { ..self, column: @column + 1 }
    :vertical => Edge { ..self, row: @row + 1 }
  }
}

// Whether the edge has a cell on both sides, so that a partition could stand there.
pub fn Grid.is_inner(self, edge: Edge) -> Bool {
  claim result == (@has(Cell { column: edge.column, row: edge.row }) and @has(edge.cells().0))

  match edge.orientation {
    :horizontal => 0 <= edge.column < @columns and 0 < edge.row < @rows
    :vertical => 0 < edge.column < @columns and 0 <= edge.row < @rows
  }
}
