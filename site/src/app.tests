import test_tabs { css, open_tab, wait }
import ./helpers { shortest_route, tilt }

with test_tabs

test "the lid shows the grid and the hand hole" {
  tab = open_tab("/")
  expect tab.texts(css(".coordinate")).join("") == "ABCDE1234"
  expect tab.attribute(css(".hand-hole"), "transform") == "translate(348 468) scale(1.2)"
}

test "the carton tips the way it was last tilted, and then settles" {
  tab = open_tab("/")
  tilt(tab, "up left")
  expect tab.attribute(css(".carton"), "data-leaning") == "left"
  wait(1s)
  expect tab.attribute(css(".carton"), "data-leaning") is none
}

test "there's no more tilting once the battery is at the hand hole" {
  tab = open_tab("/")
  tilt(tab, shortest_route)
  expect tab.is_disabled("Tilt left")
}
