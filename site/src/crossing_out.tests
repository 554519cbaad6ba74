// Pencil walls that the battery has gone through, as the lid and the slip show them.
import json
import test_tabs { BrowserTab, css, wait }
import ./helpers {
  attribute_of_each, click_on, cut_open, in_all, is_at, is_planning, open_first, paths, pencil,
  pencil_marks, plan, plan_note, score, stops, tilt,
}
import ./rules/progress { Progress }
import ./rules/samples { at }

with test_tabs

// Where the crosses are in the picture of the lid.
fn crosses(tab: BrowserTab) -> List<Text> { attribute_of_each(tab, ".cross", "transform") }

const on_c2_c3 = "translate(348 288)"
const on_c2_d2 = "translate(408 228)"

fn sentence(tab: BrowserTab) -> Text { tab.texts(css(".mistakes p")).join("") }

fn has_none_crossed_out(tab: BrowserTab) -> Bool {
  tab.count(css(".cross, .mistakes")) == 0 and not tab.is_visible("Rub them out")
}

fn saved_game(tab: BrowserTab) -> Progress {
  file = tab.stored_file("parcels/large-1") else panic("nothing was saved")
  json.decode<Progress>(file.text())
}

test "a wall is crossed out once the battery goes through it, and stays so" {
  tab = open_first()
  pencil(tab, "B2–C2 C2–C3 A1–A2")
  tilt(tab, "left")
  expect has_none_crossed_out(tab)
  tilt(tab, "down")
  expect crosses(tab) == [on_c2_c3] and sentence(tab) == "The battery went through C2–C3."
  tab.click("Start over")
  tab.reload()
  expect crosses(tab) == [on_c2_c3] and sentence(tab) == "The battery went through C2–C3."
  expect pencil_marks(tab) == "Pencil marks: left of C2, above C3, above A2"
  expect tab.count(css(".penciled")) == 3 and tab.count(css(".wrong")) == 0
}

test "a wall across an earlier track is crossed out at once, and a tap rubs it out" {
  tab = open_first()
  tilt(tab, "left down")
  tab.click("Start over")
  click_on(tab, "C2–C3")
  expect crosses(tab) == [on_c2_c3]
  click_on(tab, "C2–D2")
  expect crosses(tab) == [on_c2_d2, on_c2_c3]
  expect sentence(tab) == "The battery went through C2–D2 and C2–C3."
  click_on(tab, "C2–C3")
  click_on(tab, "C2–D2")
  expect has_none_crossed_out(tab) and pencil_marks(tab) == "No pencil marks"
}

test "the button rubs out every crossed-out wall, named or not, and nothing else" {
  tab = open_first()
  tab.click("Walls too")
  pencil(tab, "A3–A4 B3–C3 A3–B3 C2–C3 C2–D2 C3–C4 A1–A2")
  tilt(tab, "left down left down")
  expect sentence(tab) == "The battery went through C2–D2, C2–C3, A3–B3 and 2 more."
  expect crosses(tab).size == 5
  (drawn, earlier) = (paths(tab, ".bumped") + paths(tab, ".track"), saved_game(tab))
  tab.click("Rub them out")
  tab.reload()
  expect has_none_crossed_out(tab) and tab.count(css(".penciled")) == 2
  expect saved_game(tab).penciled == Set.of([at("C3").edge(:down), at("A1").edge(:down)])
  expect paths(tab, ".bumped") + paths(tab, ".track") == drawn and drawn.size == 7
  expect saved_game(tab).findings == earlier.findings and saved_game(tab).tilts == earlier.tilts
  expect is_at(tab, ".marker > g", "A4") and score(tab) == ["4", "5", "–"] and in_all(tab) == "4"
}

test "a crossed-out wall stops the ghost until it's rubbed out" {
  tab = open_first()
  pencil(tab, "B2–C2 C2–C3")
  plan(tab, "left down right")
  tab.click("Tilt for real")
  wait(3s)
  expect plan_note(tab) == "Step 2 should have ended at C2, but the scales say C3."
  expect sentence(tab) == "The battery went through C2–C3."
  tab.click("Start over")
  plan(tab, "left down")
  expect stops(tab) == "C2 C2"
  tab.click("Rub them out")
  expect stops(tab) == "C2 C4" and plan_note(tab) == "On your map, that's out in 2."
}

test "rubbing them out ends a run" {
  tab = open_first()
  tilt(tab, "left")
  tab.click("Start over")
  pencil(tab, "C2–D2")
  plan(tab, "right up down up")
  tab.click("Tilt for real")
  wait(510ms)
  tab.click("Rub them out")
  wait(2s)
  expect is_at(tab, ".marker > g", "E1") and score(tab)[0] == "2" and in_all(tab) == "3"
  expect is_planning(tab) and tab.count(css(".steps li")) == 0
  expect pencil_marks(tab) == "No pencil marks"
}

test "a win above par keeps the crosses, and an open box checks the marks its own way" {
  tab = open_first()
  pencil(tab, "C2–C3 A1–A2")
  tilt(tab, "left up down left down right")
  expect score(tab) == ["6", "5", "6"]
  expect crosses(tab) == [on_c2_c3] and sentence(tab) == "The battery went through C2–C3."
  expect tab.is_visible("Rub them out")
  cut_open(tab)
  expect has_none_crossed_out(tab) and tab.count(css(".penciled.wrong")) == 2
  expect tab.is_visible("You penciled 0 of the 7 partitions, and imagined 2 more.")
}

test "with nothing marked, no wall is crossed out until the battery is marked again" {
  tab = open_first()
  tab.click("Nothing")
  pencil(tab, "C2–C3")
  tilt(tab, "left down")
  expect has_none_crossed_out(tab)
  tab.click(each("Battery", "Walls too"))
  expect crosses(tab) == [on_c2_c3]
  tab.click("Nothing")
  expect has_none_crossed_out(tab) and pencil_marks(tab) == "Pencil marks: above C3"
}

test "a real wall isn't crossed out, even if a damaged save has a track through it" {
  real = `{"column":2,"row":1,"orientation":"vertical"}`
  imagined = `{"column":2,"row":2,"orientation":"horizontal"}`
  both = "[{real},{imagined}]"
  tab = open_first()
  tab.store_file("parcels/large-1", "\{\"penciled\":{both},\"findings\":\{\"crossed\":{both}\}\}")
  tab.reload()
  expect tab.count(css(".penciled")) == 2 and crosses(tab) == [on_c2_c3]
  tab.click("Rub them out")
  expect pencil_marks(tab) == "Pencil marks: left of C2"
}

test "the button follows another tab's play, and undoes none of it" {
  (tab, other) = (open_first(), open_first())
  pencil(tab, "C2–D2 C2–C3 B3–C3")
  tilt(tab, "left")
  pencil(other, "C2–D2 A1–A2")
  tilt(other, "down")
  expect crosses(tab) == [on_c2_c3]
  tab.click("Rub them out")
  expect saved_game(other).penciled == Set.of([at("B3").edge(:right), at("A1").edge(:down)])
  expect has_none_crossed_out(other) and score(other)[0] == "2"
}

test "rubbing them out leaves an unreadable save alone, and the keys go on working" {
  tab = open_first()
  tab.store_file("parcels/large-1", "damaged")
  pencil(tab, "C2–D2")
  tilt(tab, "left")
  tab.press_in("Rub them out", "enter")
  tab.press("down")
  expect pencil_marks(tab) == "No pencil marks" and is_at(tab, ".marker > g", "C3")
  expect tab.stored_file("parcels/large-1")?.text() == "damaged"
}

test "How to play explains the crosses" {
  tab = open_first()
  tab.click("How to play")
  expect tab.has_text(css("dialog"), "by hand or with “Rub them out”")
}

test "on a phone, the button is beside the sentence, and no name is split between lines" {
  set_time_limit(120s)
  tab = open_first()
  pencil(tab, "A3–A4 B3–C3 A3–B3 C2–C3 C2–D2")
  tilt(tab, "left down left down")
  for width in 320..=420 by 10 {
    tab.resize(width, 800)
    (words, button) = (tab.bounding_boxes(css(".mistakes span")), tab.bounding_box("Rub them out"))
    expect words.all(word => word.height == words[0].height and word.x + word.width <= button.x)
    expect not tab.overflows_horizontally(css("aside"))
  }
}
