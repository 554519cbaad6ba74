import random
import test_tabs { BrowserTab, css, open_blank_tab, open_tab, wait }
import ../helpers {
  cell_width, click_lid, middle_of, open_first, open_parcel, pencil_marks, placed_in, tilt,
}
import ../rules/grid { Cell, Direction }
import ../rules/order { BoxSize, Order }
import ../rules/samples { at }

with test_tabs

test "a click pencils in a wall, and another rubs it out" {
  tab = open_tab("/")
  click_lid(tab, 292.0, 230.0)
  expect pencil_marks(tab) == "Pencil marks: left of C2"
  expect tab.attribute(css(".penciled"), "d") == "M288 168Q292 232 288 288Q285 225 289 169"
  click_lid(tab, 280.0, 220.0)
  expect tab.count(css(".penciled")) == 0
}

test "a stroke fills the gaps in a line, and the marks outlast starting over and a reload" {
  tab = open_tab("/")
  click_lid(tab, 288.0, 230.0)
  tab.point_at(css("#pencil"), 288.0, 50.0)
  tab.pointer_down()
  tab.point_at(css("#pencil"), 300.0, 290.0)
  expect tab.count(css(".pending")) == 2
  tab.pointer_up()
  tilt(tab, "left")
  tab.click("Start over")
  tab.reload()
  expect pencil_marks(tab) == "Pencil marks: left of C2, left of C1"
}

test "a stroke that's interrupted leaves no mark, and the next one works" {
  tab = open_blank_tab()
  tab.add_touch_screen()
  tab.visit("/")
  tab.finger_down(css("#pencil"), 170.0, 288.0)
  tab.finger_move(css("#pencil"), 400.0, 288.0)
  expect tab.count(css(".pending")) == 2
  tab.cancel_touch()
  expect tab.count(css(".pending, .penciled")) == 0
  tab.finger_down(css("#pencil"), 228.0, 288.0)
  tab.finger_up()
  expect pencil_marks(tab) == "Pencil marks: above B3"
}

test "a click in the middle of a cell rings it" {
  tab = open_tab("/")
  click_lid(tab, 108.0, 348.0)
  expect tab.attribute(css(".ring"), "transform") == "translate(108 348) scale(1.2)"
  click_lid(tab, 108.0, 348.0)
  expect tab.count(css(".ring, .penciled")) == 0
}

test "a second finger doesn't take over a stroke" {
  tab = open_blank_tab()
  tab.add_touch_screen()
  tab.visit("/")
  tab.finger_down(css("#pencil"), 228.0, 288.0)
  tab.finger_down(css("#pencil"), 528.0, 468.0, finger: 2)
  tab.finger_up(finger: 2)
  tab.finger_up()
  expect pencil_marks(tab) == "Pencil marks: above B3"
}

// A mistake in scaling is largest in the corner that's farthest from A1.
test "the pencil reaches the far corner of each bigger box, on a desk or a phone" {
  (size, corner, before_it) =
    each((BoxSize.huge, "G5", "F5"), (BoxSize.enormous, "I6", "H6"), (BoxSize.absurd, "L8", "K8"))
  tab = open_parcel(Order { size, number: 1 })
  tab.resize(each(1280, 390), 800)
  expect tab.bounding_box(css("#pencil")) == tab.bounding_box(css("svg:has(> .border)"))

  cell = F64(cell_width(size))
  (right, bottom) = (48.0 + F64(size.columns) * cell, 528.0)
  click_lid(tab, right - cell, bottom - 0.5 * cell)
  click_lid(tab, right - 0.5 * cell, bottom - 0.5 * cell)
  tab.point_at(css("#pencil"), right - 2.0 * cell, bottom - cell)
  tab.pointer_down()
  tab.point_at(css("#pencil"), right + 20.0, bottom - 0.8 * cell)
  tab.pointer_up()

  expect pencil_marks(tab) == "Pencil marks: left of {corner}, above {before_it}, above {corner}"
  expect tab.attribute(css(".ring"), "transform")
    == placed_in(size, Cell { column: size.columns - 1, row: size.rows - 1 })
  first = tab.attribute(css(".penciled:first-child"), "d") else ""
  x = (right - cell).to_fixed(0)
  expect first.starts_with("M{x} {(bottom - cell).to_fixed(0)}Q") and first.contains(" {x} 528Q")
}

// Where on the page the middle of an element is drawn just now.
fn where_seen(tab: BrowserTab, target: Str) -> (F64, F64) {
  (box, page) = (tab.bounding_box(target), tab.bounding_box(css("html")))
  (box.x + box.width / 2.0 - page.x, box.y + box.height / 2.0 - page.y)
}

fn click_where_seen(tab: BrowserTab, target: Str) {
  (x, y) = where_seen(tab, target)
  tab.point_at(css("html"), x, y)
  tab.pointer_down()
  tab.pointer_up()
}

test "a mark can be rubbed out while the box is still leaning" {
  tab = open_parcel(Order { size: :absurd, number: 1 })
  click_lid(tab, 78.0, 108.0)
  expect pencil_marks(tab) == "Pencil marks: above A2"
  tab.press("left")
  wait(300ms)
  click_where_seen(tab, css(".penciled"))
  expect tab.attribute(css(".carton"), "data-leaning") == "left"
  expect pencil_marks(tab) == "No pencil marks"
}

// The corners move the most, and the largest box has the smallest cells.
test "whichever way the box leans, the pencil picks the line that's seen under it" {
  set_time_limit(120s)
  tab = open_parcel(Order { size: :absurd, number: 1 })
  tab.resize(each(1280, 390), 800)
  direction = each("up", "right", "down", "left")
  for (x, y) in [(78.0, 108.0), (708.0, 78.0), (108.0, 498.0), (738.0, 468.0)] {
    click_lid(tab, x, y)
    tab.press(direction)
    wait(300ms)
    click_where_seen(tab, css(".penciled"))
    expect tab.attribute(css(".carton"), "data-leaning") == direction
    expect pencil_marks(tab) == "No pencil marks"
  }
}

test "a stroke goes on while the page scrolls under it, and can end off the lid" {
  tab = open_first()
  tab.resize(800, 600)
  wait(1s)
  tab.point_at(css("#pencil"), 288.0, 168.0)
  tab.pointer_down()
  tab.scroll_by(css("#pencil"), 0.0, 40.0)
  tab.point_at(css("#pencil"), 288.0, 700.0)
  tab.pointer_up()
  expect pencil_marks(tab) == "Pencil marks: left of C2, left of C3, left of C4"
}

// Where a point of the lid is seen, this long after a tilt. It's found by a mark, which is then
// rubbed out.
fn seen_after(tab: BrowserTab, direction: Str, time: Duration, x: F64, y: F64) -> (F64, F64) {
  wait(1s)
  tab.press(direction)
  tab.point_at(css("#pencil"), x, y)
  tab.pointer_down()
  tab.pointer_up()
  wait(time)
  seen = where_seen(tab, css(".penciled, .ring"))
  click_lid(tab, x, y)
  expect tab.count(css(".penciled, .ring")) == 0
  seen
}

fn ring_place(tab: BrowserTab) -> Text? {
  if tab.count(css(".ring")) == 0 { none } else { tab.attribute(css(".ring"), "transform") }
}

// Case 3 of "Five faults".
test "a click that slips a pixel as the box settles marks what was pressed" {
  (x, y, marks, ring) = each(
    (678.0, 468.0, "Pencil marks: above K8", none),
    (378.0, 468.0, "Pencil marks: above F8", none),
    (678.0, 438.0, "No pencil marks", some(placed_in(:absurd, at("K7")))),
  )
  tab = open_parcel(Order { size: :absurd, number: 3 })
  tab.resize(1280, 900)
  (seen_x, seen_y) = seen_after(tab, "up", 350ms, x, y)
  tab.press("up")
  wait(350ms)
  tab.point_at(css("html"), seen_x, seen_y)
  tab.pointer_down()
  wait(150ms)
  tab.point_at(css("html"), seen_x + 1.0, seen_y)
  tab.pointer_up()
  expect pencil_marks(tab) == marks and ring_place(tab) == ring
}

test "on a still lid, a drag pencils the lines from the one where it starts to where it ends" {
  tab = open_parcel(Order { size: :absurd, number: 3 })
  tab.resize(1280, 900)
  wait(1s)
  tab.point_at(css("#pencil"), 618.0, 468.0)
  tab.pointer_down()
  tab.point_at(css("#pencil"), 738.0, 468.0)
  tab.pointer_up()
  expect pencil_marks(tab) == "Pencil marks: above J8, above K8, above L8"
}

// A press may come before or after the box leans or settles, and the window may change as well.
test "a press that barely moves is a tap on what was pressed, however the lid moves under it" {
  set_time_limit(120s)
  size = each(BoxSize.enormous, :absurd)
  width = each(1280, 390)
  tab = open_parcel(Order { size, number: 3 })
  tab.resize(width, 700)
  var rng = random.new(width + Int(size))
  for _ in 0..8 {
    cell = Cell { column: 1 + rng.below(size.columns - 2), row: 1 + rng.below(size.rows - 2) }
    side = Direction.all.get(rng.below(5))
    (x, y) = middle_of(size, cell)
    half = cell_width(size) / 2
    (aim_x, aim_y) = (F64(x + half * (side?.dx else 0)), F64(y + half * (side?.dy else 0)))

    // The battery only goes up and down, so it's never out.
    (tilted, delay) = (["up", "down"][rng.below(2)], Duration.from_ms(rng.below(600)))
    (seen_x, seen_y) = seen_after(tab, tilted, delay, aim_x, aim_y)
    tab.press(tilted)
    wait(delay)
    tab.point_at(css("html"), seen_x, seen_y)
    tab.pointer_down()
    if rng.below(3) == 0 { tab.resize(width + 80, 800) }
    for _ in 0..2 {
      wait(Duration.from_ms(rng.below(300)))
      (slip_x, slip_y) = (F64(rng.below(7) - 3), F64(rng.below(7) - 3))
      tab.point_at(css("html"), seen_x + slip_x, seen_y + slip_y)
    }

    tab.pointer_up()
    expect (pencil_marks(tab), ring_place(tab)) == match side {
      some(pressed) => ("Pencil marks: {cell.edge(pressed).name()}", none)
      none => ("No pencil marks", placed_in(size, cell))
    }

    tab.resize(width, 700)
    click_lid(tab, aim_x, aim_y)
  }
}
