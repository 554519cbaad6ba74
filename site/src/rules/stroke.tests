import ./samples { at }

const floor = Grid { columns: 4, rows: 3 }

fn line(x: F64, y: F64, to_x: F64, to_y: F64) -> Stroke {
  Stroke { from: Spot { x, y }, to: Spot { x: to_x, y: to_y } }
}

test "a tap picks the nearest line, even if the hand shakes" {
  expect line(1.9, 0.5, 2.0, 0.6).edges(floor) == [at("B1").edge(:right)]
  expect line(1.8, 1.1, 1.8, 1.1).edges(floor) == [at("B1").edge(:down)]
  expect line(1.8, 1.1, 1.8, 1.1).tapped_cell(floor) is none
}

test "a tap in the middle of a cell picks the cell" {
  expect line(2.5, 1.4, 2.5, 1.4).edges(floor).is_empty()
  expect line(2.5, 1.4, 2.5, 1.4).tapped_cell(floor) == at("C2")
  expect line(-0.4, 1.5, -0.4, 1.5).tapped_cell(floor) is none
}

test "a crooked stroke that overshoots is straightened and trimmed, either way round" {
  expect line(0.8, 1.1, 3.2, 1.7).edges(floor) == [at("B2").edge(:up), at("C2").edge(:up)]
  expect line(2.9, 2.5, 3.1, 1.5).edges(floor) == [at("D2").edge(:left), at("D3").edge(:left)]
  expect line(1.3, 2.0, 1.7, 2.0).edges(floor) == [at("B3").edge(:up)]
}

test "the sides of the box can't be penciled, and nor can the floor beyond" {
  expect line(0.0, 0.0, 4.0, 0.0).edges(floor).is_empty()
  expect line(3.0, 1.0, 900.0, 1.0).edges(floor) == [at("D2").edge(:up)]
}
