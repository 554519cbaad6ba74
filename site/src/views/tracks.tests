import test_tabs { css, open_tab }
import ../helpers { paths, tilt }

with test_tabs

test "the battery leaves tracks, which outlast starting over" {
  tab = open_tab("/")
  tilt(tab, "left right up")
  expect tab.attribute(css(".start"), "transform") == "translate(468 228) scale(1.2)"
  tab.click("Start over")
  expect paths(tab, ".track") == ["M348 228L468 228", "M468 228L588 228", "M588 108L588 228"]
  tab.click("Nothing")
  expect tab.count(css(".track, .start")) == 0
}

test "only on request are walls marked, and only the partitions that were hit" {
  tab = open_tab("/")
  tilt(tab, "up left right")
  expect tab.count(css(".bumped")) == 0
  tab.click("Walls too")
  expect paths(tab, ".bumped") == ["M408 168L528 168", "M288 168L288 288"]
}
