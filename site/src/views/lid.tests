import test_tabs { css, wait }
import ../helpers { cut_open, is_at, open_first, open_parcel, shortest_route, tilt }
import ../rules/order { BoxSize, Order }

with test_tabs

test "the row's ring goes round its reading, clear of the grid and of the lid's edge" {
  tab = open_parcel(Order { size: each(BoxSize.large, :absurd), number: 1 })
  tab.resize(each(1280, 390), 800)
  wait(1s)
  (lid, grid) = (tab.bounding_box(css("#pencil")), tab.bounding_box(css(".border")))
  ring = tab.bounding_box(css(".row-ring"))
  expect grid.x + grid.width + 3.0 <= ring.x and ring.x + ring.width + 3.0 <= lid.x + lid.width
  expect tab.bounding_box(css(":nth-last-child(1 of .row-grams)")).width < ring.width
}

test "an open box marks the start, wherever the battery is and whatever else is marked" {
  tab = open_first()
  tab.click(each("Nothing", "Battery"))
  if each(true, false) { cut_open(tab) } else { tilt(tab, shortest_route) }
  expect is_at(tab, ".start", "D2")
  expect tab.texts(css(".start text")) == ["START"]
}
