import codec
import sha256
import time { Date }

// Draws the floor, with B for the battery and O for the hand hole.
fn picture(parcel: Parcel) -> Text {
  carton = parcel.carton
  var lines: List<Text> = ["+" + "---+".repeat(carton.grid.columns)]
  for row in 0..carton.grid.rows {
    var cells = "|", below = "+"
    for column in 0..carton.grid.columns {
      cell = Cell { column, row }
      cells += if cell == parcel.start {
        " B "
      } else if cell == carton.hole {
        " O "
      } else {
        "   "
      }

      cells += if carton.is_blocked(cell, :right) { "|" } else { " " }
      below += if carton.is_blocked(cell, :down) { "---+" } else { "   +" }
    }

    lines.extend([cells, below])
  }

  lines.join("\n")
}

// Links and saved games hold only the order, so a change to the packer would spoil them.
test "an order always brings the same layout" {
  expect picture(pack(Order { size: :large, number: 1 })) == """
    +---+---+---+---+---+
    |       |           |
    +   +   +   +---+   +
    |       |     B     |
    +   +---+   +   +   +
    |                   |
    +   +   +---+   +   +
    |         O |   |   |
    +---+---+---+---+---+
    """
}

test "a Huge parcel keeps its layout" {
  expect picture(pack(Order { size: :huge, number: 7 })) == """
    +---+---+---+---+---+---+---+
    |                           |
    +   +   +   +   +   +   +   +
    |       |           |       |
    +   +   +   +   +---+---+---+
    |           |     B     |   |
    +---+---+   +---+---+---+   +
    |                       |   |
    +   +   +   +   +   +   +   +
    |             O |           |
    +---+---+---+---+---+---+---+
    """
}

test "a day's parcel keeps its layout" {
  expect picture(pack(Order.of_the_day(Date { year: 2027, month: 3, day: 1 }))) == """
    +---+---+---+---+---+---+---+---+---+
    |                         O |   |   |
    +   +   +   +   +   +   +---+   +   +
    |       |               |           |
    +   +---+   +   +   +   +   +   +---+
    |       |   |       |   |   |       |
    +   +   +   +---+---+   +   +   +   +
    |       |   |                       |
    +---+---+   +   +   +---+   +   +   +
    |           |               | B     |
    +   +   +   +   +   +   +   +   +   +
    |               |   |           |   |
    +---+---+---+---+---+---+---+---+---+
    """
}

test "an Absurd parcel keeps its layout" {
  expect picture(pack(Order { size: :absurd, number: 1 })) == """
    +---+---+---+---+---+---+---+---+---+---+---+---+
    |                 O |   |                       |
    +   +   +   +   +   +   +   +   +   +   +---+---+
    |                       |         B         |   |
    +---+   +   +   +   +   +   +   +---+---+---+   +
    |           |           |                   |   |
    +   +   +   +   +   +---+---+   +---+   +   +   +
    |                       |       |       |       |
    +   +   +   +   +   +   +   +   +   +   +   +   +
    |           |           |   |   |       |   |   |
    +   +   +   +---+---+   +   +   +   +---+   +   +
    |   |   |   |               |   |           |   |
    +   +   +   +   +   +   +   +   +   +   +---+---+
    |   |   |   |                                   |
    +   +   +   +   +---+   +   +   +---+   +   +   +
    |                                   |           |
    +---+---+---+---+---+---+---+---+---+---+---+---+
    """
}

// Stands in for the pictures of more layouts than anyone would read.
fn fingerprint(orders: [Order]) -> Text {
  codec.hex(sha256.sha256(orders.map(order => picture(pack(order))).join("\n"))[..6])
}

test "the first dozen parcels of each size keep their layouts, and so does the last" {
  set_time_limit(120s)
  (size, pinned) = each(
    (BoxSize.large, "0284073a3922"),
    (BoxSize.huge, "f9847d4a36e0"),
    (BoxSize.enormous, "7097cc81596a"),
    (BoxSize.absurd, "82c7a41bc884"),
  )
  numbers = List.filled_by(12, index => index + 1) + [99_999_999]
  expect fingerprint(numbers.map(number => Order { size, number })) == pinned
}

test "the parcels for the 28th of each month keep their layouts" {
  set_time_limit(120s)
  dates = List.filled_by(12, index => Date { year: 2027, month: index + 1, day: 28 })
  expect fingerprint(dates.map(date => Order.of_the_day(date))) == "cb8ed36a8088"
}

// How many cartons in a row come out too easy for this order.
fn false_starts(order: Order) -> Int {
  var rng = random.stream(order.number, Int(order.size)), count = 0
  while pack_once(order.size, edit rng).par() < order.size.par - 1 { count += 1 }
  count
}

// About one order in thirty has a false start. These were found by searching.
test "a parcel keeps its layout when the packer has to start over" {
  set_time_limit(120s)
  (code, starts, pinned) = each(
    ("large-19", 1, "c49af741bf73"),
    ("large-1019", 2, "def05aab510e"),
    ("large-7236", 3, "03eb6019f7d1"),
    ("large-10245459", 4, "3952252f450d"),
    ("huge-43", 1, "083f1e9a30fc"),
    ("enormous-633", 2, "6e9368974630"),
    ("enormous-20270503", 1, "50cee892d384"),
    ("absurd-3", 1, "67e407d4d971"),
  )
  order = Order.from_code(code) else panic("not an order")
  expect false_starts(order) == starts
  expect fingerprint([order]) == pinned
}

test "every order is filled, with a puzzle that suits its size" {
  set_time_limit(120s)
  order = Order {
    size: each(BoxSize.large, :huge, :enormous, :absurd),
    number: each(1, 2, 3, 4, 5, 20270108, 99_999_999),
  }

  packed = pack(order)
  expect packed.carton.grid == order.size.grid()
  expect packed.par() >= order.size.par - 1
  expect packed.carton.partitions.all(edge => packed.carton.grid.is_inner(edge))
}

test "the carton that the packer starts from always passes inspection" (size: BoxSize, seed: u32) {
  var rng = random.new(seed)
  expect plainest_parcel(size.grid(), edit rng).par() <= 3
}
