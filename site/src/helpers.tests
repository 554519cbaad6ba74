// Steps that the page tests share. Most of them play Large No. 1, which is the first parcel:
//
//         A   B   C   D   E
//       +---+---+---+---+---+
//     1 |       |           |
//       +   +   +   +---+   +
//     2 |       |     B     |
//       +   +---+   +   +   +
//     3 |                   |
//       +   +   +---+   +   +
//     4 |         O |   |   |
//       +---+---+---+---+---+
//
// In the picture of its lid, the grid starts at 48, 48 and each cell is 120 wide.
import test_tabs { BrowserTab, css, wait }

pub const shortest_route = "left down left down right"

pub fn tilt(tab: BrowserTab, directions: Str) {
  for direction in directions.words() { tab.click("Tilt {direction}") }
}

// The four readings, in reading order.
pub fn dials(tab: BrowserTab) -> Text { tab.texts(css(".scale .grams")).join(", ") }

pub fn score(tab: BrowserTab) -> List<Text> { tab.texts(css(".score dd")) }
pub fn said(tab: BrowserTab) -> Text { tab.texts(css(".commentary")).join("") }

// Waits for the carton to settle, and clicks a point in the picture of its lid.
pub fn click_lid(tab: BrowserTab, x: F64, y: F64) {
  wait(1s)
  tab.point_at(css("#pencil"), x, y)
  tab.pointer_down()
  tab.pointer_up()
}

pub fn pencil_marks(tab: BrowserTab) -> Text? { tab.attribute(css("#pencil"), "aria-label") }

// The shapes of the paths that have this class, which have to be siblings.
pub fn paths(tab: BrowserTab, class: Str) -> List<Text> {
  List.filled_by(
    tab.count(css(class)),
    index => tab.attribute(css(":nth-child({index + 1} of {class})"), "d") else "",
  )
}
