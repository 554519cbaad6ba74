import test_tabs { css, open_tab, wait }
import ./helpers { dials, shortest_route, tilt }

with test_tabs

test "the lid shows the grid and the hand hole" {
  tab = open_tab("/")
  expect tab.texts(css(".coordinate")).join("") == "ABCDE1234"
  expect tab.attribute(css(".hand-hole"), "transform") == "translate(348 468) scale(1.2)"
}

test "the carton tips the way it was last tilted, and then settles" {
  tab = open_tab("/")
  tilt(tab, "up left")
  expect tab.attribute(css(".carton"), "data-leaning") == "left"
  wait(1s)
  expect tab.attribute(css(".carton"), "data-leaning") is none
}

test "there's no more tilting once the battery is at the hand hole" {
  tab = open_tab("/")
  tilt(tab, shortest_route)
  expect tab.is_disabled("Tilt left")
}

test "the scales follow the battery" {
  tab = open_tab("/")

  // D2 is 7/10 of the way right and 3/8 of the way down, which puts 17 g and 9 g on those sides.
  expect dials(tab) == "4 g, 11 g, 3 g, 6 g"
  expect tab.attribute(css(".top-right svg"), "aria-label") == "Top right scale: 11 g"
  expect (tab.attribute(css(".bottom-right .needle"), "style") else "").contains("-54deg")

  // At D4, the bottom pair has 21 g.
  tilt(tab, "down")
  expect dials(tab) == "1 g, 2 g, 6 g, 15 g"
}

test "the rim says what each pair of scales reads for each column and row" {
  tab = open_tab("/")
  expect tab.texts(css(".column-grams")) == ["2g", "7g", "12g", "17g", "22g"]
  expect tab.texts(css(".row-grams")) == ["3g", "9g", "15g", "21g"]
}
