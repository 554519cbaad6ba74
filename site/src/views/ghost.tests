import test_tabs { css }
import ../helpers { open_parcel, paths, placed_in, plan }
import ../rules/order { Order }
import ../rules/samples { at }

with test_tabs

test "the lid draws each leg, numbers each stop, and has the ghost at the last" {
  tab = open_parcel(Order { size: :large, number: 1 })
  plan(tab, "left left down left right left right left right")
  expect tab.texts(css(".ghost-stop")) == ["1,2", "3", "4,6…", "5,7…"]
  expect ["1,2", "3", "5,7…"].map(
    text => tab.attribute(css(".ghost-stop", text: text), "transform") else ""
  ) == ["translate(108 228)", "translate(108 468)", "translate(588 468)"]
  expect paths(tab, ".ghost-leg").map(path => "{path[..5]}").join(" ")
    == "M-300 M-200 M-400 M-400 M-400 M-400 M-400"
  expect tab.attribute(css(".ghost-leg:nth-child(2)"), "transform")
    == "{placed_in(:large, at("A4"))} rotate(90)"
  expect tab.attribute(css(".ghost-battery"), "transform") == placed_in(:large, at("E4"))
  expect tab.attribute(css(".marker > g"), "transform") == placed_in(:large, at("D2"))

  tab.click(each("Nothing", "Plan a route"))
  expect tab.count(css(".ghost-battery, .ghost-leg, .ghost-stop")) == 0
}
