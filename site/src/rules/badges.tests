import ./samples { at }

fn label_among(numbers: List<Int>, others: [(Str, Direction)], cell_size: CellSize) -> Text {
  stop = Stop { cell: at("B2"), direction: :right }
  var stops = Map<Stop, List<Int>>()
  stops[stop] = numbers
  for (name, direction) in others { stops[Stop { cell: at(name), direction }] = [40] }
  badge(stops, stop, cell_size).label
}

test "a shared badge is cut to its first number only where it's short of room" {
  expect label_among([15, 17, 19], [], 60) == "15,17…"
  expect label_among([15, 17, 19], [("C2", :up), ("B2", :left), ("A2", :right)], 60) == "15,17…"
  expect label_among([15, 17, 19], [("C2", :down)], 60) == "15+"
  expect label_among([15, 17, 19], [("C2", :down)], 80) == "15,17…"
  expect label_among([15, 17], [("C2", :down)], 60) == "15,17"
  expect label_among([6, 8], [("B2", :down)], 60) == "6,8"
  expect label_among([6, 8], [("B2", :down), ("C2", :down)], 60) == "6+"
}

test "a badge of one step always has just its number" {
  expect label_among([15], [("B2", :down), ("C2", :down)], 60) == "15"
}
