import random
import test_tabs { BrowserTab, css, open_blank_tab, open_tab, wait }
import ../helpers {
  cell_width, click_lid, click_on, is_at, middle_of, open_first, open_parcel, path_along, paths,
  pencil_marks, placed_in, point_to, spot, tilt,
}
import ../rules/grid { Cell, Direction }
import ../rules/order { BoxSize, Order }
import ../rules/samples { at }

with test_tabs

test "a click pencils in a wall, and another rubs it out" {
  tab = open_tab("/")
  (x, y) = spot(tab, "B2–C2")
  click_lid(tab, x + 4.0, y + 2.0)
  expect pencil_marks(tab) == "Pencil marks: left of C2"
  expect tab.attribute(css(".penciled"), "d") == "M288 168Q292 232 288 288Q285 225 289 169"
  click_lid(tab, x - 8.0, y - 8.0)
  expect tab.count(css(".penciled")) == 0
}

test "a stroke fills the gaps in a line, and the marks outlast starting over and a reload" {
  tab = open_tab("/")
  click_on(tab, "B2–C2")

  // It's a crooked stroke, from the top of B1–C1 to the bottom of B2–C2.
  (x, y) = spot(tab, "B2–C2")
  tab.point_at(css("#pencil"), x, y - 178.0)
  tab.pointer_down()
  tab.point_at(css("#pencil"), x + 12.0, y + 62.0)
  expect tab.count(css(".pending")) == 2
  tab.pointer_up()
  tilt(tab, "left")
  tab.click("Start over")
  tab.reload()
  expect pencil_marks(tab) == "Pencil marks: left of C2, left of C1"
}

fn touch(tab: BrowserTab, name: Str, finger: Int = 1) {
  (x, y) = spot(tab, name)
  tab.finger_down(css("#pencil"), x, y, finger: finger)
}

test "a stroke that's interrupted leaves no mark, and the next one works" {
  tab = open_blank_tab()
  tab.add_touch_screen()
  tab.visit("/")
  touch(tab, "B2–B3")
  (x, y) = spot(tab, "C2–C3")
  tab.finger_move(css("#pencil"), x, y)
  expect tab.count(css(".pending")) == 2
  tab.cancel_touch()
  expect tab.count(css(".pending, .penciled")) == 0
  touch(tab, "B2–B3")
  tab.finger_up()
  expect pencil_marks(tab) == "Pencil marks: above B3"
}

test "a click in the middle of a cell rings it" {
  tab = open_tab("/")
  click_on(tab, "A3")
  expect tab.attribute(css(".ring"), "transform") == "translate(108 348) scale(1.2)"
  click_on(tab, "A3")
  expect tab.count(css(".ring, .penciled")) == 0
}

test "a mouse that hovers lights up the line that a click would pencil, and marks nothing" {
  tab = open_first()
  wait(1s)
  point_to(tab, "B2–C2")
  expect paths(tab, ".pending") == [path_along(:large, at("B2").edge(:right))]
  if each(true, false) { point_to(tab, "C2") } else { tab.hover("Start over") }
  expect tab.count(css(".pending, .penciled, .ring")) == 0
}

fn drag_and_come_back(tab: BrowserTab, from: Str, to: Str) {
  point_to(tab, from)
  tab.pointer_down()
  point_to(tab, to)
  expect tab.count(css(".pending")) == 3
  point_to(tab, from)
  tab.pointer_up()
}

test "a drag that comes back to where it began is a tap there" {
  tab = open_first()
  wait(1s)
  drag_and_come_back(tab, "B2–C2", "B4–C4")
  expect pencil_marks(tab) == "Pencil marks: left of C2" and tab.count(css(".ring")) == 0
  drag_and_come_back(tab, "A3", "C3")
  expect pencil_marks(tab) == "Pencil marks: left of C2" and is_at(tab, ".ring", "A3")
}

test "a second finger doesn't take over a stroke" {
  tab = open_blank_tab()
  tab.add_touch_screen()
  tab.visit("/")
  touch(tab, "B2–B3")
  touch(tab, "D4–E4", finger: 2)
  tab.finger_up(finger: 2)
  tab.finger_up()
  expect pencil_marks(tab) == "Pencil marks: above B3"
}

// A mistake in scaling is largest in the corner that's farthest from A1.
test "the pencil reaches the far corner of each bigger box, on a desk or a phone" {
  (size, corner, before_it) =
    each((BoxSize.huge, "G5", "F5"), (BoxSize.enormous, "I6", "H6"), (BoxSize.absurd, "L8", "K8"))
  tab = open_parcel(Order { size, number: 1 })
  tab.resize(each(1280, 390), 800)
  expect tab.bounding_box(css("#pencil")) == tab.bounding_box(css("svg:has(> .border)"))

  cell = F64(cell_width(size))
  (right, bottom) = (48.0 + F64(size.columns) * cell, 528.0)
  click_on(tab, "{before_it}–{corner}")
  click_on(tab, corner)
  tab.point_at(css("#pencil"), right - 2.0 * cell, bottom - cell)
  tab.pointer_down()
  tab.point_at(css("#pencil"), right + 20.0, bottom - 0.8 * cell)
  tab.pointer_up()

  expect pencil_marks(tab) == "Pencil marks: left of {corner}, above {before_it}, above {corner}"
  expect is_at(tab, ".ring", corner)
  first = tab.attribute(css(".penciled:first-child"), "d") else ""
  x = (right - cell).to_fixed(0)
  expect first.starts_with("M{x} {(bottom - cell).to_fixed(0)}Q") and first.contains(" {x} 528Q")
}

// Where on the page the middle of an element is drawn just now.
fn where_seen(tab: BrowserTab, target: Str) -> (F64, F64) {
  (box, page) = (tab.bounding_box(target), tab.bounding_box(css("html")))
  (box.x + box.width / 2.0 - page.x, box.y + box.height / 2.0 - page.y)
}

fn click_where_seen(tab: BrowserTab, target: Str) {
  (x, y) = where_seen(tab, target)
  tab.point_at(css("html"), x, y)
  tab.pointer_down()
  tab.pointer_up()
}

test "a mark can be rubbed out while the box is still leaning" {
  tab = open_parcel(Order { size: :absurd, number: 1 })
  click_on(tab, "A1–A2")
  expect pencil_marks(tab) == "Pencil marks: above A2"
  tab.press("left")
  wait(300ms)
  click_where_seen(tab, css(".penciled"))
  expect tab.attribute(css(".carton"), "data-leaning") == "left"
  expect pencil_marks(tab) == "No pencil marks"
}

// The corners move the most, and the largest box has the smallest cells.
test "whichever way the box leans, the pencil picks the line that's seen under it" {
  set_time_limit(120s)
  tab = open_parcel(Order { size: :absurd, number: 1 })
  tab.resize(each(1280, 390), 800)
  direction = each("up", "right", "down", "left")
  for wall in ["A1–A2", "K1–L1", "A8–B8", "L7–L8"] {
    click_on(tab, wall)
    tab.press(direction)
    wait(300ms)
    click_where_seen(tab, css(".penciled"))
    expect tab.attribute(css(".carton"), "data-leaning") == direction
    expect pencil_marks(tab) == "No pencil marks"
  }
}

test "a stroke goes on while the page scrolls under it, and can end off the lid" {
  tab = open_first()
  tab.resize(800, 600)
  wait(1s)

  // It runs from the top of B2–C2 to well below the lid.
  (x, y) = spot(tab, "B2–C2")
  tab.point_at(css("#pencil"), x, y - 60.0)
  tab.pointer_down()
  tab.scroll_by(css("#pencil"), 0.0, 40.0)
  tab.point_at(css("#pencil"), x, 700.0)
  tab.pointer_up()
  expect pencil_marks(tab) == "Pencil marks: left of C2, left of C3, left of C4"
}

// Where a point of the lid is seen, this long after a tilt. It's found by a mark, which is then
// rubbed out.
fn seen_after(tab: BrowserTab, direction: Str, time: Duration, x: F64, y: F64) -> (F64, F64) {
  wait(1s)
  tab.press(direction)
  tab.point_at(css("#pencil"), x, y)
  tab.pointer_down()
  tab.pointer_up()
  wait(time)
  seen = where_seen(tab, css(".penciled, .ring"))
  click_lid(tab, x, y)
  expect tab.count(css(".penciled, .ring")) == 0
  seen
}

fn ring_place(tab: BrowserTab) -> Text? {
  if tab.count(css(".ring")) == 0 { none } else { tab.attribute(css(".ring"), "transform") }
}

test "a click that slips a pixel as the box settles marks what was pressed" {
  (pressed, marks, ring) = each(
    ("K7–K8", "Pencil marks: above K8", none),
    ("F7–F8", "Pencil marks: above F8", none),
    ("K7", "No pencil marks", some(placed_in(:absurd, at("K7")))),
  )
  tab = open_parcel(Order { size: :absurd, number: 3 })
  tab.resize(1280, 900)
  (x, y) = spot(tab, pressed)
  (seen_x, seen_y) = seen_after(tab, "up", 350ms, x, y)
  tab.press("up")
  wait(350ms)
  tab.point_at(css("html"), seen_x, seen_y)
  tab.pointer_down()
  wait(150ms)
  tab.point_at(css("html"), seen_x + 1.0, seen_y)
  tab.pointer_up()
  expect pencil_marks(tab) == marks and ring_place(tab) == ring
}

test "on a still lid, a drag pencils the lines from the one where it starts to where it ends" {
  tab = open_parcel(Order { size: :absurd, number: 3 })
  tab.resize(1280, 900)
  wait(1s)
  point_to(tab, "J7–J8")
  tab.pointer_down()
  point_to(tab, "L7–L8")
  tab.pointer_up()
  expect pencil_marks(tab) == "Pencil marks: above J8, above K8, above L8"
}

// A press may come before or after the box leans or settles, and the window may change as well.
test "a press that barely moves is a tap on what was pressed, however the lid moves under it" {
  set_time_limit(120s)
  size = each(BoxSize.enormous, :absurd)
  width = each(1280, 390)
  tab = open_parcel(Order { size, number: 3 })
  tab.resize(width, 700)
  var rng = random.new(width + Int(size))
  for _ in 0..8 {
    cell = Cell { column: 1 + rng.below(size.columns - 2), row: 1 + rng.below(size.rows - 2) }
    side = Direction.all.get(rng.below(5))
    (x, y) = middle_of(size, cell)
    half = cell_width(size) / 2
    (aim_x, aim_y) = (F64(x + half * (side?.dx else 0)), F64(y + half * (side?.dy else 0)))

    // The battery only goes up and down, so it's never out.
    (tilted, delay) = (["up", "down"][rng.below(2)], Duration.from_ms(rng.below(600)))
    (seen_x, seen_y) = seen_after(tab, tilted, delay, aim_x, aim_y)
    tab.press(tilted)
    wait(delay)
    tab.point_at(css("html"), seen_x, seen_y)
    tab.pointer_down()
    if rng.below(3) == 0 { tab.resize(width + 80, 800) }
    for _ in 0..2 {
      wait(Duration.from_ms(rng.below(300)))
      (slip_x, slip_y) = (F64(rng.below(7) - 3), F64(rng.below(7) - 3))
      tab.point_at(css("html"), seen_x + slip_x, seen_y + slip_y)
    }

    tab.pointer_up()
    expect (pencil_marks(tab), ring_place(tab)) == match side {
      some(pressed) => ("Pencil marks: {cell.edge(pressed).name()}", none)
      none => ("No pencil marks", placed_in(size, cell))
    }

    tab.resize(width, 700)
    click_lid(tab, aim_x, aim_y)
  }
}
