import ./grid { Direction, Span }
import ./samples { at }

const floor = Grid { columns: 4, rows: 3 }

// A cell is 40 pixels wide.
fn pointer(x: F64, y: F64, screen_x: F64, screen_y: F64 = 0.0) -> Pointer {
  Pointer { on_lid: Spot { x, y }, screen_x, screen_y, cell_pixels: 40.0 }
}

// A press that goes from one spot to another, on a lid that keeps still.
fn line(x: F64, y: F64, to_x: F64, to_y: F64) -> Stroke {
  var press = Press(pointer(x, y, 40.0 * x, screen_y: 40.0 * y))
  press.move_to(pointer(to_x, to_y, 40.0 * to_x, screen_y: 40.0 * to_y))
  press.stroke()
}

test "a tap picks the nearest line, even if the hand shakes" {
  expect line(1.9, 0.5, 2.0, 0.6).edges(floor) == [at("B1").edge(:right)]
  expect line(1.8, 1.1, 1.8, 1.1).edges(floor) == [at("B1").edge(:down)]
  expect line(1.8, 1.1, 1.8, 1.1).tapped_cell(floor) is none
}

test "a tap in the middle of a cell picks the cell" {
  expect line(2.5, 1.4, 2.5, 1.4).edges(floor).is_empty()
  expect line(2.5, 1.4, 2.5, 1.4).tapped_cell(floor) == at("C2")
  expect line(-0.4, 1.5, -0.4, 1.5).tapped_cell(floor) is none
}

test "a crooked stroke that overshoots is straightened and trimmed, either way round" {
  expect line(0.8, 1.1, 3.2, 1.7).edges(floor) == [at("B2").edge(:up), at("C2").edge(:up)]
  expect line(2.9, 2.5, 3.1, 1.5).edges(floor) == [at("D2").edge(:left), at("D3").edge(:left)]
  expect line(1.3, 2.0, 1.7, 2.0).edges(floor) == [at("B3").edge(:up)]
}

test "the sides of the box can't be penciled, and nor can the floor beyond" {
  expect line(0.0, 0.0, 4.0, 0.0).edges(floor).is_empty()
  expect line(3.0, 1.0, 900.0, 1.0).edges(floor) == [at("D2").edge(:up)]
}

// How far a hand is off, in hundredths of a cell.
type Shake = Int where -19 <= it <= 19

fn near(position: F64, shake: Shake) -> F64 { position + F64(shake) / 100.0 }

test "on any grid, a tap picks the side or the cell that it's near" (
  grid: Grid,
  column: u8,
  row: u8,
  side: Direction,
  across: Shake,
  down: Shake,
) {
  cell = Cell { column: Int(column) % grid.columns, row: Int(row) % grid.rows }
  (x, y) = (near(F64(cell.column) + 0.5, across), near(F64(cell.row) + 0.5, down))
  expect line(x, y, x, y).tapped_cell(grid) == cell and line(x, y, x, y).edges(grid).is_empty()

  (side_x, side_y) = (x + F64(side.dx) / 2.0, y + F64(side.dy) / 2.0)
  tap = line(side_x, side_y, side_x, side_y)
  expect tap.tapped_cell(grid) is none
  expect tap.edges(grid) == [cell.edge(side)].filter(_ => grid.has(cell.neighbor(side)))
}

test "on any grid, a stroke from one crossing to another picks the lines between" (
  span: Span,
  lane: u8,
  from: u8,
  to: u8,
  shakes: [Shake; 4],
) {
  grid = Grid { columns: span, rows: span }
  (at_line, start, end) = (Int(lane) % (span + 1), Int(from) % (span + 1), Int(to) % (span + 1))
  if start == end { return }
  (a, b) = (near(F64(start), shakes[0]), near(F64(end), shakes[1]))
  (c, d) = (near(F64(at_line), shakes[2]), near(F64(at_line), shakes[3]))
  count = if 0 < at_line < span { (end - start).abs() } else { 0 }
  passed = List.filled_by(count, index => min(start, end) + index)
  expect line(a, c, b, d).edges(grid)
    == passed.map(column => Cell { column, row: at_line }.edge(:up))
  expect line(c, a, d, b).edges(grid)
    == passed.map(row => Cell { column: at_line, row }.edge(:left))
}

test "a press is a tap until it has moved on the screen, and then a drag unless it comes back" {
  pressed = Spot { x: 1.5, y: 1.0 }
  var press = Press(pointer(1.5, 1.0, 100.0))
  press.move_to(pointer(3.0, 2.0, 111.0))
  expect press.stroke() == :tap(pressed)
  press.move_to(pointer(1.825, 1.0, 113.0))
  expect press.stroke() == :drag(pressed, Spot { x: 1.825, y: 1.0 })
  press.move_to(pointer(3.0, 1.0, 100.0))
  expect press.stroke() == :drag(pressed, Spot { x: 3.0, y: 1.0 })
  press.move_to(pointer(1.775, 1.0, 200.0))
  expect press.stroke() == :tap(pressed)
}
