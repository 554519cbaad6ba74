import test_tabs { css, open_tab }
import ./helpers {
  is_at, open_first, open_parcel, pencil_marks, press_each, ring, score, shortest_route,
}
import ./rules/grid { Cell, Direction }
import ./rules/order { BoxSize, Order }

with test_tabs

test "the arrows tilt until the battery is out, and R starts over" {
  tab = open_tab("/")
  press_each(tab, "up {shortest_route} left")
  expect score(tab) == ["6", "5", "6"]
  press_each(tab, "r left")
  expect score(tab) == ["1", "5", "6"]
}

test "a key that's held down tilts once" {
  tab = open_tab("/")
  tab.key_down("left")
  tab.key_repeat("left")
  tab.key_up("left")
  expect score(tab)[0] == "1"
}

test "Shift and an arrow pencils beside the ring, or after a tilt beside the battery" {
  tab = open_tab("/")
  press_each(tab, "shift+up j j shift+down left shift+left")
  expect pencil_marks(tab) == "Pencil marks: above D2, above B3, left of C2"
  expect score(tab)[0] == "1"
}

test "with nothing marked, the keys don't give the battery away" {
  tab = open_tab("/")
  tab.click("Nothing")
  press_each(tab, "shift+down i j shift+up k l down shift+right")
  expect pencil_marks(tab) == "Pencil marks: above A2, left of C2"
}

test "the keys do nothing behind a dialog" {
  tab = open_tab("/")
  tab.click(each("How to play", "Cut it open"))
  expect tab.count(css("dialog")) == 1
  press_each(tab, "left escape down")
  expect score(tab)[0] == "1" and tab.count(css("dialog, .partition")) == 0
}

test "the ring stops at the far corner of the largest box, whose sides can't be penciled" {
  tab = open_parcel(Order { size: :absurd, number: 1 })
  press_each(tab, "l k ".repeat(12) + "shift+right shift+down shift+left shift+up")
  expect pencil_marks(tab) == "Pencil marks: left of L8, above L8"
}

test "Escape rubs out the ring, and the keys then pencil beside the battery again" {
  tab = open_first()
  press_each(tab, "j escape shift+up")
  expect tab.count(css(".ring")) == 0
  expect pencil_marks(tab) == "Pencil marks: above D2" and score(tab)[0] == "0"
}

test "the keys alone can make every mark and rub it out again, without a tilt" {
  set_time_limit(120s)
  tab = open_first()
  tab.press_in(each("Nothing", "Battery"), "enter")
  grid = BoxSize.large.grid()
  cell = Cell { column: each(0..grid.columns), row: each(0..grid.rows) }
  ring(tab, cell.name())
  expect is_at(tab, ".ring", cell.name())
  for side in Direction.all.filter(side => grid.has(cell.neighbor(side))) {
    tab.press("shift+{side.name}")
    expect pencil_marks(tab) == "Pencil marks: {cell.edge(side).name()}"
    tab.press("shift+{side.name}")
  }

  tab.press("escape")
  expect tab.count(css("#pencil > *")) == 0
  expect score(tab)[0] == "0"
}
