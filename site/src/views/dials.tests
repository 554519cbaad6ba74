import test_tabs { BrowserTab, css }
import ../helpers { dials, middle_of, open_parcel, placed_in }
import ../rules/game { shortest_moves }
import ../rules/order { BoxSize, Order }
import ../rules/packer

with test_tabs

// What's printed on the rim at this `x` or `y`.
fn on_rim(tab: BrowserTab, class: Str, axis: Str, position: Int) -> Text {
  tab.texts(css("{class}[{axis}='{position}']")).join(" ")
}

// In column 1 of 7, the battery is 1/14 of the way across, and 24 g / 14 is nearest to 2 g.
test "the rim of each bigger box has the shares for its own columns and rows" {
  (size, columns, rows) = each(
    (BoxSize.huge, "2g 5g 9g 12g 15g 19g 22g", "2g 7g 12g 17g 22g"),
    (BoxSize.enormous, "1g 4g 7g 9g 12g 15g 17g 20g 23g", "2g 6g 10g 14g 18g 22g"),
    (BoxSize.absurd, "1g 3g 5g 7g 9g 11g 13g 15g 17g 19g 21g 23g", "2g 5g 8g 11g 14g 17g 20g 23g"),
  )
  tab = open_parcel(Order { size, number: 1 })
  expect tab.texts(css(".column-grams")).join(" ") == columns
  expect tab.texts(css(".row-grams")).join(" ") == rows
}

test "on any box, adding up the dials and looking along the rim finds the battery" {
  ordered = Order { size: each(BoxSize.large, :huge, :enormous, :absurd), number: each(2, 3) }
  packed = packer.pack(ordered)
  tab = open_parcel(ordered)
  for move in shortest_moves(packed) {
    grams = dials(tab).words().list().filter_map(word => word.to_int())
    weighed = scales.weigh(packed.carton.grid, move.from)
    expect grams == [weighed.top_left, weighed.top_right, weighed.bottom_left, weighed.bottom_right]

    (right, bottom) = (grams[1] + grams[3], grams[2] + grams[3])
    (x, y) = middle_of(ordered.size, move.from)
    expect on_rim(tab, ".column-grams", "x", x) == "{right}g"
    expect on_rim(tab, ".row-grams", "y", y) == "{bottom}g"

    (letter, number) = (on_rim(tab, ".coordinate", "x", x), on_rim(tab, ".coordinate", "y", y))
    expect letter + number == move.from.name()
    expect tab.texts(css(".sums dd")) == [
      "{grams[1]}+{grams[3]} = {right} g", "col {letter}",
      "{grams[2]}+{grams[3]} = {bottom} g", "row {number}", "24 g",
    ]
    expect tab.attribute(css(".marker > g"), "transform") == placed_in(ordered.size, move.from)
    tab.press(move.direction.name)
  }
}

// Huge No. 7 starts at E3, where the true shares are 4.3, 7.7, 4.3 and 7.7 g. The daily parcel
// starts at H5, with 1, 5, 3 and 15 g, and Absurd No. 1 at I2, with 5.7, 13.8, 1.3 and 3.2 g.
test "each dial is at its own corner, and its needle agrees with its number" {
  (ordered, grams) = each(
    (Order { size: :huge, number: 7 }, [5, 7, 4, 8]),
    (Order { size: :enormous, number: 20270301 }, [1, 5, 3, 15]),
    (Order { size: :absurd, number: 1 }, [6, 13, 1, 4]),
  )
  tab = open_parcel(ordered)
  lid = tab.bounding_box(css("#pencil"))
  for index, corner in ["Top left", "Top right", "Bottom left", "Bottom right"] {
    dial = "[aria-label='{corner} scale: {grams[index]} g']"
    expect tab.texts(css("{dial} .grams")) == ["{grams[index]} g"]
    needle = tab.attribute(css("{dial} .needle"), "style") else ""
    expect needle.contains(" {grams[index] * 9 - 108}deg")

    box = tab.bounding_box(css(dial))
    expect (box.x > lid.x + lid.width / 2.0) == corner.ends_with("right")
    expect (box.y > lid.y + lid.height / 2.0) == corner.starts_with("Bottom")
  }
}
