import test_tabs { css, open_blank_tab, open_tab }
import ../helpers { click_lid, pencil_marks, tilt }

with test_tabs

test "a click pencils in a wall, and another rubs it out" {
  tab = open_tab("/")
  click_lid(tab, 292.0, 230.0)
  expect pencil_marks(tab) == "Pencil marks: left of C2"
  expect tab.attribute(css(".penciled"), "d") == "M288 168Q292 232 288 288Q285 225 289 169"
  click_lid(tab, 280.0, 220.0)
  expect tab.count(css(".penciled")) == 0
}

test "a stroke fills the gaps in a line, and the marks outlast starting over and a reload" {
  tab = open_tab("/")
  click_lid(tab, 288.0, 230.0)
  tab.point_at(css("#pencil"), 288.0, 50.0)
  tab.pointer_down()
  tab.point_at(css("#pencil"), 300.0, 290.0)
  expect tab.count(css(".pending")) == 2
  tab.pointer_up()
  tilt(tab, "left")
  tab.click("Start over")
  tab.reload()
  expect pencil_marks(tab) == "Pencil marks: left of C2, left of C1"
}

test "a stroke that's interrupted leaves no mark, and the next one works" {
  tab = open_blank_tab()
  tab.add_touch_screen()
  tab.visit("/")
  tab.finger_down(css("#pencil"), 170.0, 288.0)
  tab.finger_move(css("#pencil"), 400.0, 288.0)
  expect tab.count(css(".pending")) == 2
  tab.cancel_touch()
  expect tab.count(css(".pending, .penciled")) == 0
  tab.finger_down(css("#pencil"), 228.0, 288.0)
  tab.finger_up()
  expect pencil_marks(tab) == "Pencil marks: above B3"
}

test "a click in the middle of a cell rings it" {
  tab = open_tab("/")
  click_lid(tab, 108.0, 348.0)
  expect tab.attribute(css(".ring"), "transform") == "translate(108 348) scale(1.2)"
  click_lid(tab, 108.0, 348.0)
  expect tab.count(css(".ring, .penciled")) == 0
}

test "a second finger doesn't take over a stroke" {
  tab = open_blank_tab()
  tab.add_touch_screen()
  tab.visit("/")
  tab.finger_down(css("#pencil"), 228.0, 288.0)
  tab.finger_down(css("#pencil"), 528.0, 468.0, finger: 2)
  tab.finger_up(finger: 2)
  tab.finger_up()
  expect pencil_marks(tab) == "Pencil marks: above B3"
}
