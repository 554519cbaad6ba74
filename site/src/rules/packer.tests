// Draws the floor, with B for the battery and O for the hand hole.
fn picture(parcel: Parcel) -> Text {
  carton = parcel.carton
  var lines: List<Text> = ["+" + "---+".repeat(carton.grid.columns)]
  for row in 0..carton.grid.rows {
    var cells = "|", below = "+"
    for column in 0..carton.grid.columns {
      cell = Cell { column, row }
      cells += if cell == parcel.start {
        " B "
      } else if cell == carton.hole {
        " O "
      } else {
        "   "
      }

      cells += if carton.is_blocked(cell, :right) { "|" } else { " " }
      below += if carton.is_blocked(cell, :down) { "---+" } else { "   +" }
    }

    lines.extend([cells, below])
  }

  lines.join("\n")
}

// Links and saved games hold only the order, so a change to the packer would spoil them.
test "an order always brings the same layout" {
  expect picture(pack(Order { size: :large, number: 1 })) == """
    +---+---+---+---+---+
    |       |           |
    +   +   +   +---+   +
    |       |     B     |
    +   +---+   +   +   +
    |                   |
    +   +   +---+   +   +
    |         O |   |   |
    +---+---+---+---+---+
    """
}

test "every order is filled, with a puzzle that suits its size" {
  set_time_limit(120s)
  order = Order {
    size: each(BoxSize.large, :huge, :enormous, :absurd),
    number: each(1, 2, 3, 4, 5, 20270108, 99_999_999),
  }

  packed = pack(order)
  expect packed.carton.grid == order.size.grid()
  expect packed.par() >= order.size.par - 1
  expect packed.carton.partitions.all(edge => packed.carton.grid.is_inner(edge))
}

test "the carton that the packer starts from always passes inspection" (size: BoxSize, seed: u32) {
  var rng = random.new(seed)
  expect plainest_parcel(size.grid(), edit rng).par() <= 3
}
