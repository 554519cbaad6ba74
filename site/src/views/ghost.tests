import test_tabs { css }
import ../helpers { click_lid, open_parcel, paths, pencil_marks, placed_in, plan, stops }
import ../rules/order { Order }
import ../rules/samples { at }

with test_tabs

test "the lid draws each leg, numbers each stop, and has the ghost at the last" {
  tab = open_parcel(Order { size: :large, number: 1 })
  plan(tab, "left left down left right left right left right")
  expect tab.texts(css(".ghost-stop")) == ["1,2", "3", "4,6…", "5,7…"]
  expect ["1,2", "3", "5,7…"].map(
    text => tab.attribute(css(".ghost-stop", text: text), "transform") else ""
  ) == ["translate(108 228)", "translate(108 468)", "translate(588 468)"]
  expect paths(tab, ".ghost-leg").map(path => "{path[..5]}").join(" ")
    == "M-300 M-200 M-400 M-400 M-400 M-400 M-400"
  expect tab.attribute(css(".ghost-leg:nth-child(2)"), "transform")
    == "{placed_in(:large, at("A4"))} rotate(90)"
  expect tab.attribute(css(".ghost-battery"), "transform") == placed_in(:large, at("E4"))
  expect tab.attribute(css(".marker > g"), "transform") == placed_in(:large, at("D2"))

  tab.click(each("Nothing", "Plan a route"))
  expect tab.count(css(".ghost-battery, .ghost-leg, .ghost-stop")) == 0
}

// Case 7 of "Cross out the pencil walls that the battery has gone through".
test "on a phone, a badge lies over a pencil wall, which can still be tapped through it" {
  tab = open_parcel(Order { size: :absurd, number: 3 })
  tab.resize(390, 800)
  click_lid(tab, 228.0, 78.0)
  plan(tab, "up left right left")
  expect stops(tab) == "G1 D1 L1 D1"
  badge = tab.bounding_box(css("#pencil ~ .ghost-stops > .ghost-stop", text: "2,4"))
  expect badge.overlaps(tab.bounding_box(css(".penciled")))
  expect tab.bounding_box(css(".ghost-stops")) == tab.bounding_box(css("#pencil"))
  click_lid(tab, 228.0, 61.0)
  expect pencil_marks(tab) == "No pencil marks"
}
