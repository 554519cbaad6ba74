import ./samples { at, four_by_three }

test "in an empty carton the battery slides to the side" {
  carton = four_by_three([], "D3")
  expect Direction.all.map(way => carton.slide(at("B2"), way).name()) == ["B1", "D2", "B3", "A2"]
}

test "a partition stops the battery from either side, and only in its own lane" {
  carton = four_by_three([at("B1").edge(:right), at("A3").edge(:up)], "D3")
  expect carton.slide(at("A1"), :right) == at("B1")
  expect carton.slide(at("D1"), :left) == at("C1")
  expect carton.slide(at("A1"), :down) == at("A2")
  expect carton.slide(at("A3"), :up) == at("A3")
  expect carton.slide(at("A2"), :right) == at("D2")
}

test "the battery slides straight under the hand hole" {
  expect four_by_three([], "B1").slide(at("A1"), :right) == at("D1")
}
