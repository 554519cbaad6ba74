// Steps that the page tests share. Most of them play Large No. 1, which is the first parcel:
//
//         A   B   C   D   E
//       +---+---+---+---+---+
//     1 |       |           |
//       +   +   +   +---+   +
//     2 |       |     B     |
//       +   +---+   +   +   +
//     3 |                   |
//       +   +   +---+   +   +
//     4 |         O |   |   |
//       +---+---+---+---+---+
//
// In the picture of its lid, the grid starts at 48, 48 and each cell is 120 wide.
import test_tabs { BrowserTab, css, open_blank_tab, wait }
import ./rules/grid { Cell, Direction, Edge }
import ./rules/order { BoxSize, Order }
import ./rules/samples { at }

pub const large_one = Order { size: :large, number: 1 }
pub const shortest_route = "left down left down right"

// The sound is off, so that a test can stay in the simulated browser, which is much quicker.
pub fn open_parcel(ordered: Order, browser: Str = "tab") -> BrowserTab {
  tab = open_blank_tab(browser: browser)
  tab.store(:local, "sound", "false")
  tab.visit("/?parcel={ordered.code()}")
  tab
}

pub fn open_first(browser: Str = "tab") -> BrowserTab { open_parcel(large_one, browser: browser) }

pub fn title(tab: BrowserTab) -> Text { tab.texts(css("aside h2")).join("") }

fn size_shown(tab: BrowserTab) -> BoxSize {
  BoxSize.from_name(title(tab).cut(' ').0.lower_ascii()) else panic("a title begins with a size")
}

pub fn cut_open(tab: BrowserTab) {
  tab.click("Cut it open")
  tab.click("Cut the tape")
}

pub fn tilt(tab: BrowserTab, directions: Str) {
  for direction in directions.words() { tab.click("Tilt {direction}") }
}

// The four readings, in reading order.
pub fn dials(tab: BrowserTab) -> Text { tab.texts(css(".scale .grams")).join(", ") }

// The tilts of this try, par and the best.
pub fn score(tab: BrowserTab) -> List<Text> { tab.texts(css(".score > :not(.in-all) dd")) }

pub fn in_all(tab: BrowserTab) -> Text { tab.texts(css(".in-all dd")).join("") }
pub fn said(tab: BrowserTab) -> Text { tab.texts(css(".commentary")).join("") }

// The delivery log's "In all" for each parcel.
pub fn logged_totals(tab: BrowserTab) -> List<Text> {
  tab.click("Delivery log")
  totals = tab.texts(css("tbody tr > :nth-child(5)"))
  tab.click("Close")
  totals
}

// The second line of the challenge.
pub fn boast(tab: BrowserTab) -> Text {
  tab.click("Challenge a friend")
  copied = tab.copied() else panic("nothing was copied")
  copied.lines()[1]
}

// Reads a wall's name, such as "C2–C3", as its first cell and the side of that cell that it's on.
fn read_wall(name: Str) -> (Cell, Direction) {
  (first, some(second)) = name.cut_text("–") else panic("a wall has two cells")
  side = Direction.all.first_where(side => at(first).neighbor(side) == at(second))
  (at(first), side else panic("a wall's cells are neighbors"))
}

// The middle of a cell such as "C2", or of a wall such as "C2–C3", in the picture of the lid.
pub fn spot(tab: BrowserTab, name: Str) -> (F64, F64) {
  (first, second) = name.cut_text("–")
  (x, y) = middle_of(size_shown(tab), at(first))
  (other_x, other_y) = middle_of(size_shown(tab), at(second else first))
  (F64(x + other_x) / 2.0, F64(y + other_y) / 2.0)
}

// Moves the pointer to the middle of a cell or a wall.
pub fn point_to(tab: BrowserTab, name: Str) {
  (x, y) = spot(tab, name)
  tab.point_at(css("#pencil"), x, y)
}

pub fn click_on(tab: BrowserTab, name: Str) {
  (x, y) = spot(tab, name)
  click_lid(tab, x, y)
}

// Waits for the carton to settle, and clicks a point in the picture of its lid.
pub fn click_lid(tab: BrowserTab, x: F64, y: F64) {
  wait(1s)
  tab.point_at(css("#pencil"), x, y)
  tab.pointer_down()
  tab.pointer_up()
}

pub fn pencil_marks(tab: BrowserTab) -> Text? { tab.attribute(css("#pencil"), "aria-label") }

// The elements that have this class have to be siblings.
pub fn attribute_of_each(tab: BrowserTab, class: Str, name: Str) -> List<Text> {
  List.filled_by(
    tab.count(css(class)),
    index => tab.attribute(css(":nth-child({index + 1} of {class})"), name) else "",
  )
}

pub fn paths(tab: BrowserTab, class: Str) -> List<Text> { attribute_of_each(tab, class, "d") }

// Whether a mark such as ".ring" is drawn in this cell.
pub fn is_at(tab: BrowserTab, mark: Str, name: Str) -> Bool {
  tab.attribute(css(mark), "transform") == placed_in(size_shown(tab), at(name))
}

pub fn press_each(tab: BrowserTab, keys: Str) {
  for key in keys.words() { tab.press(key) }
}

// Rings a cell by the keys, which first take the ring to A1 from wherever it is.
pub fn ring(tab: BrowserTab, name: Str) {
  size = size_shown(tab)
  press_each(tab, "i ".repeat(size.rows - 1) + "j ".repeat(size.columns - 1))
  press_each(tab, "l ".repeat(at(name).column) + "k ".repeat(at(name).row))
}

// Pencils or rubs out walls such as "B2–C2 C2–C3" by the keys, and leaves no ring.
pub fn pencil(tab: BrowserTab, names: Str) {
  for name in names.words() {
    (cell, side) = read_wall(name)
    ring(tab, cell.name())
    press_each(tab, "shift+{side.name} escape")
  }
}

pub fn is_planning(tab: BrowserTab) -> Bool { tab.count(css(".planning [aria-pressed=true]")) == 1 }

pub fn plan(tab: BrowserTab, directions: Str) {
  if not is_planning(tab) { tab.click("Plan a route") }
  for direction in directions.words() { tab.click("Plan a tilt {direction}") }
}

pub fn stops(tab: BrowserTab) -> Text { tab.texts(css(".steps b")).join(" ") }
pub fn plan_note(tab: BrowserTab) -> Text { tab.texts(css(".plan-note")).join("") }

// The rest say where things should be on the lid of any box, without asking the page's Geometry.
pub table cell_width(size: BoxSize) -> Int {
  :large    => 120
  :huge     => 96
  :enormous => 80
  :absurd   => 60
}

pub fn middle_of(size: BoxSize, cell: Cell) -> (Int, Int) {
  width = cell_width(size)
  (48 + cell.column * width + width / 2, 48 + cell.row * width + width / 2)
}

pub fn placed_in(size: BoxSize, cell: Cell) -> Text {
  (x, y) = middle_of(size, cell)
  "translate({x} {y}) scale({F64(cell_width(size)) / 100.0})"
}

pub fn path_along(size: BoxSize, edge: Edge) -> Text {
  width = cell_width(size)
  (x, y) = (48 + edge.column * width, 48 + edge.row * width)
  match edge.orientation {
    :horizontal => "M{x} {y}L{x + width} {y}"
    :vertical => "M{x} {y}L{x} {y + width}"
  }
}

// From the middle of the cell on one side of the edge to the middle of the one on the other.
pub fn path_across(size: BoxSize, edge: Edge) -> Text {
  (x, y) = middle_of(size, Cell { column: edge.column, row: edge.row })
  match edge.orientation {
    :horizontal => "M{x} {y - cell_width(size)}L{x} {y}"
    :vertical => "M{x - cell_width(size)} {y}L{x} {y}"
  }
}
