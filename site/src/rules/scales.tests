import ./samples { at }

const floor = Grid { columns: 4, rows: 3 }

test "the nearest scale bears the most" {
  // D1 is 7/8 of the way right, which is 21 g, and 1/6 of the way down, which is 4 g.
  expect weigh(floor, at("D1"))
    == Readings { top_left: 3, top_right: 17, bottom_left: 0, bottom_right: 4 }
  expect weigh(floor, at("B3"))
    == Readings { top_left: 3, top_right: 1, bottom_left: 12, bottom_right: 8 }
}

test "readings that no cell would give locate nothing" {
  expect locate(floor, Readings { top_left: 6, top_right: 6, bottom_left: 6, bottom_right: 6 })
    is none
}
