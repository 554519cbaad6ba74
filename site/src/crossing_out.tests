// The numbered cases are those of the ticket "Cross out the pencil walls that the battery has gone
// through".
import test_tabs { BrowserTab, css }
import ./helpers { click_lid, cut_open, open_parcel, pencil, pencil_marks, score, tilt }
import ./rules/order { Order }

with test_tabs

fn open_first() -> BrowserTab { open_parcel(Order { size: :large, number: 1 }) }

// Pencils or rubs out walls with names such as "C2–C3".
fn pencil_walls(tab: BrowserTab, names: Str) {
  for name in names.words() {
    (first, some(second)) = name.cut_text("–") else panic("a wall has two cells")
    pencil(tab, first, if first[0] == second[0] { "down" } else { "right" })
  }
}

// Where the crosses are in the picture of the lid.
fn crosses(tab: BrowserTab) -> List<Text> {
  List.filled_by(
    tab.count(css(".cross")),
    index => tab.attribute(css(":nth-child({index + 1} of .cross)"), "transform") else "",
  )
}

const on_c2_c3 = "translate(348 288)"
const on_c2_d2 = "translate(408 228)"

fn sentence(tab: BrowserTab) -> Text { tab.texts(css(".mistakes p")).join("") }
fn has_none_crossed_out(tab: BrowserTab) -> Bool { tab.count(css(".cross, .mistakes")) == 0 }

test "case 1: a wall is crossed out once the battery goes through it, and stays so" {
  tab = open_first()
  pencil_walls(tab, "B2–C2 C2–C3 A1–A2")
  tilt(tab, "left")
  expect has_none_crossed_out(tab)
  tilt(tab, "down")
  expect crosses(tab) == [on_c2_c3] and sentence(tab) == "The battery went through C2–C3."
  tab.click("Start over")
  tab.reload()
  expect crosses(tab) == [on_c2_c3] and sentence(tab) == "The battery went through C2–C3."
  expect pencil_marks(tab) == "Pencil marks: left of C2, above C3, above A2"
  expect tab.count(css(".penciled")) == 3 and tab.count(css(".wrong")) == 0
}

test "case 2: a wall across an earlier track is crossed out at once, and a tap rubs it out" {
  tab = open_first()
  tilt(tab, "left down")
  tab.click("Start over")
  click_lid(tab, 348.0, 288.0)
  expect crosses(tab) == [on_c2_c3]
  click_lid(tab, 408.0, 228.0)
  expect crosses(tab) == [on_c2_d2, on_c2_c3]
  expect sentence(tab) == "The battery went through C2–D2 and C2–C3."
  click_lid(tab, 348.0, 288.0)
  click_lid(tab, 408.0, 228.0)
  expect has_none_crossed_out(tab) and pencil_marks(tab) == "No pencil marks"
}

test "case 6: a win above par keeps the crosses, and an open box checks the marks its own way" {
  tab = open_first()
  pencil_walls(tab, "C2–C3 A1–A2")
  tilt(tab, "left up down left down right")
  expect score(tab) == ["6", "5", "6"]
  expect crosses(tab) == [on_c2_c3] and sentence(tab) == "The battery went through C2–C3."
  cut_open(tab)
  expect has_none_crossed_out(tab) and tab.count(css(".penciled.wrong")) == 2
  expect tab.is_visible("You penciled 0 of the 7 partitions, and imagined 2 more.")
}

test "with nothing marked, no wall is crossed out until the battery is marked again" {
  tab = open_first()
  tab.click("Nothing")
  pencil_walls(tab, "C2–C3")
  tilt(tab, "left down")
  expect has_none_crossed_out(tab)
  tab.click(each("Battery", "Walls too"))
  expect crosses(tab) == [on_c2_c3]
  tab.click("Nothing")
  expect has_none_crossed_out(tab) and pencil_marks(tab) == "Pencil marks: above C3"
}

test "a real wall isn't crossed out, even if a damaged save has a track through it" {
  real = `{"column":2,"row":1,"orientation":"vertical"}`
  imagined = `{"column":2,"row":2,"orientation":"horizontal"}`
  both = "[{real},{imagined}]"
  tab = open_first()
  tab.store_file("parcels/large-1", "\{\"penciled\":{both},\"findings\":\{\"crossed\":{both}\}\}")
  tab.reload()
  expect tab.count(css(".penciled")) == 2 and crosses(tab) == [on_c2_c3]
}
