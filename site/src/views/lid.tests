import test_tabs { css, wait }
import ../helpers { cut_open, open_parcel, placed_in, shortest_route, tilt }
import ../rules/order { BoxSize, Order }
import ../rules/samples { at }

with test_tabs

test "the row's ring goes round its reading, clear of the grid and of the lid's edge" {
  tab = open_parcel(Order { size: each(BoxSize.large, :absurd), number: 1 })
  tab.resize(each(1280, 390), 800)
  wait(1s)
  (lid, grid) = (tab.bounding_box(css("#pencil")), tab.bounding_box(css(".border")))
  ring = tab.bounding_box(css(".row-ring"))
  expect grid.x + grid.width + 3.0 <= ring.x and ring.x + ring.width + 3.0 <= lid.x + lid.width
  expect tab.bounding_box(css(":nth-last-child(1 of .row-grams)")).width < ring.width
}

test "on a phone, the words in Absurd's cells are as tall as the letters on its rim" {
  tab = open_parcel(Order { size: :absurd, number: 1 })
  tab.resize(390, 800)
  tilt(tab, "left")
  wait(1s)
  letter = tab.bounding_box(css(".coordinate", text: "A"))
  for word in [".start text", ".hand-hole tspan:first-child", ".hand-hole tspan:last-child"] {
    // They're in different fonts, and heights are rounded to a pixel.
    expect tab.bounding_box(css(word)).height >= letter.height - 1.0
  }
}

test "an open box marks the start, wherever the battery is and whatever else is marked" {
  tab = open_parcel(Order { size: :large, number: 1 })
  tab.click(each("Nothing", "Battery"))
  if each(true, false) { cut_open(tab) } else { tilt(tab, shortest_route) }
  expect tab.attribute(css(".start"), "transform") == placed_in(:large, at("D2"))
  expect tab.texts(css(".start text")) == ["START"]
}
